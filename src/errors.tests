// Whole runs on files that are refused. scores.tests and caps.tests have their own errors.
import server/scenarios { CommandResult }
import ./command { check_audit, check_error }

test "a level out of sequence is reported ahead of a later control character" with scenarios {
  ann = "character Ann\nlevel 2 Warden\nlevel 3 Warden\u{200e}\n"
  check_error("game G\nclass Warden\n", ann, "ann.history:2: expected level 1, but found level 2")
}

const combat_game = """
  game G
  class C
    allows 1 talent
  all combat
    needs level 5
  talent Parry: combat

  """

test "a wide comma or an invisible character doesn't move a talent out of its group"
    with scenarios {
  (groups, found) = each(
    ("knack，combat", "`，combat`, which begins with U+FF0C"),
    ("combat\u{200b}", "`\u{200b}`, which begins with U+200B"),
  )
  check_error(
    combat_game + "talent Cleave: {groups}",
    "character Ann\nlevel 1 C\npick talent: Cleave",
    "game.rules:7: expected the end of the line, but found {found}",
  )
}

test "a comment doesn't swallow the rule on the next line" with scenarios {
  check_error(
    combat_game + "talent Cleave  # hard\r  needs Parry\n",
    "character Ann\nlevel 1 C\npick talent: Cleave",
    "game.rules:7: this comment has a line break other than LF or CR LF",
  )
}

test "a `#` in a name doesn't drop the rest of the line" with scenarios {
  game = """
    # A comment may have C# in it.
    game Coders
    levels
      allows 2 skill #each level
    class Warden
    skill C
    skill Java
      needs level 5
    """
  ann = "character Ann\nlevel 1 Warden\t# a tab will do\n  pick skill: C#, Java\n"
  error = "ann.history:3: a name can't have a `#`, and a comment needs a space before it"
  check_error(game, ann, error)
}

const unnamed_group = "no `allows` line or `all` heading names the group"

test "a misspelled group is refused" with scenarios {
  game = """
    game Tiny
    levels
      allows 1 knack
    class Warden
    talent Cleave: combat
    talent Whirl: knack, combta
    all combat
      needs level 4
    """
  ann = """
    character Ann
    level 1 Warden
      pick knack: Whirl
    """
  check_error(game, ann, "game.rules:6: {unnamed_group} combta")
}

test "a group with a Cyrillic letter is refused, ahead of an earlier idle rule" with scenarios {
  game = """
    game Tiny
    levels
      allows 1 knack
    class Warden
    talent Cleave: combat
      at 2: needs Warden
    talent Whirl: knack, \u{441}ombat
    all combat
      needs level 4
    """
  ann = """
    character Ann
    level 1 Warden
      pick knack: Whirl
    """
  check_error(game, ann, "game.rules:7: {unnamed_group} \u{441}ombat")
}

const never_applies = "this rule can never apply: its numbers count the ability's own ranks"

test "a prerequisite for a rank that a talent doesn't have is refused" with scenarios {
  game = """
    game Tiny
    levels
      allows 1 talent
    class Warden
    talent Cleave
    talent Whirl
      at 4: needs Cleave
    """
  ann = """
    character Ann
    level 1 Warden
    level 2 Warden
    level 3 Warden
    level 4 Warden
      pick talent: Whirl
    """
  check_error(game, ann, "game.rules:7: {never_applies}, and Whirl has no rank 4")
}

test "a rule under `all` is refused only if it applies to no member" with scenarios {
  game = """
    game Tiny
    levels
      allows 1 skill
    all skill
      from 3: needs level 3
      every 4: needs level 7
    skill Climb
      max 2
    skill Swim
      max 3
    class Warden
      at 5: allows 1 skill
      max 3
    """
  ann = """
    character Ann
    level 1 Warden
      pick skill: Climb
    """
  check_error(
    game,
    ann,
    "game.rules:6: {never_applies}, and nothing in the group skill has a rank 4",
  )
}

test "rules that can apply, late rules for levels and labels all load" with scenarios {
  game = """
    game Tiny
    stat Might
    levels
      max 5
      allows 3 knack
      at 9: gives +1 to Might
    class Warden
      at 20: gives +1 to Might
    all knack
      at 3: needs level 2
    talent Strong: knack, fire
      at 4, 1: gives +1 to Might
    talent Tough: knack
      every 3: needs Might >= 2
      max 3
    all Fire
    """
  ann = """
    character Ann
    level 1 Warden
      pick knack: Strong, Tough, Tough
    level 2 Warden
      pick knack: Tough
    """
  expected = """
    ILLEGAL: Ann has 1 violation of the rules of Tiny.
      level 2, line 5: can't pick Tough (knack pick)
          Tough 3 needs Might >= 2
            Might is 1 = 1 Strong

    """
  check_audit(game, ann, CommandResult { exit_code: 1, stdout: expected }, "--summary")
}

test "`costs` that don't fit come before a stray group, an idle rule and a bad history"
    with scenarios {
  game = """
    game Slips
    class Warden
    talent Whirl
      at 4: needs Warden
    talent Cleave: combta
    stat Might base 8
      starts up to 10
      costs 1, 2
    """
  ann = """
    character Ann
    level 2 Warden
    """
  check_error(game, ann, "game.rules:8: Might has `costs`, but the game has no `points`")
}
