// Whole audits that test what a trade suspends, and how that's reported.
import server/scenarios { CommandResult }
import ./command { check_audit }
import ./helpers { full_report }

test "a suspended ability that loses a second prerequisite shows both" {
  printed = full_report(
    "game G\nclass C\n  allows 3 talent\n  allows 1 retraining\ntalent A\ntalent B\ntalent X\ntalent Y\ntalent Both\n  needs A\n  needs B",
    "character H\nlevel 1 C\npick talent: A, B, Both\nretrain A to X\nlevel 2 C\nretrain B to Y",
  )
  expect printed.contains("""
      Suspended: Both
          Both needs A
            the character doesn't have A
          Both needs B
            the character doesn't have B
    """)
}

test "the summary has a note for a second lost prerequisite, and doesn't count it" with scenarios {
  game = """
    game Tiny
    levels
      allows 3 talent
      allows 2 retraining
    class Warden
    talent A
    talent B
    talent C
    talent D
    talent Both
      needs A
      needs B
    """
  ann = """
    character Ann
    level 1 Warden
      pick talent: A, B, Both
    level 2 Warden
      retrain A to C
      retrain B to D
      pick talent: C
    level 3 Warden
      pick talent: A, B
    """
  expected = """
    ILLEGAL: Ann has 2 violations of the rules of Tiny.
      level 2, line 5: giving up A suspends Both
          Both needs A
            the character doesn't have A
      level 2, line 6: note: giving up B takes another prerequisite from Both, which is suspended
          Both needs B
            the character doesn't have B
      level 2, line 7: can't pick C (talent pick)
          C can only be taken once

    """
  check_audit(game, ann, CommandResult { exit_code: 1, stdout: expected }, "--summary")
}

test "a note gives both prerequisites that one trade took" with scenarios {
  game = """
    game Tiny
    stat Might base 1
    levels
      at 1: allows 3 talent
      allows 2 retraining
    class Warden
    talent A
    talent B
      gives +2 to Might
    talent C
    talent D
    talent Both
      needs A
      needs B
      needs Might >= 3
    """
  ann = """
    character Ann
    level 1 Warden
      pick talent: A, B, Both
      retrain A to C
      retrain B to D
    """
  expected = """
    Level 1
      line 2: advanced to Warden 1
      line 3: picked A (talent pick)
      line 3: picked B (talent pick)
      line 3: picked Both (talent pick)
      line 4: retrained A to C
      line 4: VIOLATION: giving up A suspends Both
          Both needs A
            the character doesn't have A
      line 5: retrained B to D
      line 5: giving up B takes another prerequisite from Both, which is suspended
          Both needs B
            the character doesn't have B
          Both needs Might >= 3
            Might is 1 = 1 base
            before the trade it was 3 = 1 base + 2 B

      Classes:   Warden 1
      Skills:    none
      Talents:   C, D
      Suspended: Both
          Both needs A
            the character doesn't have A
          Both needs B
            the character doesn't have B
          Both needs Might >= 3
            Might is 1 = 1 base

      Might  1 = 1 base

    ILLEGAL: Ann has 1 violation of the rules of Tiny.
      level 1, line 4: giving up A suspends Both
          Both needs A
            the character doesn't have A
      level 1, line 5: note: giving up B takes another prerequisite from Both, which is suspended
          Both needs B
            the character doesn't have B
          Both needs Might >= 3
            Might is 1 = 1 base
            before the trade it was 3 = 1 base + 2 B

    """
  check_audit(game, ann, CommandResult { exit_code: 1, stdout: expected })
}

const climbing_game = """
  game G
  class C
    allows 4 talent
    allows 3 skill
    allows 2 retraining
  skill Climb
    needs Rope
    from 2: needs Chalk
  talent Rope
  talent Chalk
  talent Spare
    max 2
  """

// Climb is suspended on line 5, and its higher ranks lose another prerequisite on line 6.
const climber = """
  character H
  level 1 C
    pick talent: Rope, Chalk
    pick skill: Climb, Climb, Climb
    retrain Rope to Spare
    retrain Chalk to Spare
  """

test "the sheet shows what a higher suspended rank lacks, and each prerequisite once" {
  expect full_report(climbing_game, climber).contains("""
      Suspended: Climb 1, Climb 2, Climb 3
          Climb 1 needs Rope
            the character doesn't have Rope
          Climb 2 needs Chalk
            the character doesn't have Chalk

      Climb  0
    """)
}

test "a trade exposes a suspended ability that it takes another prerequisite from" {
  // Both are back before the level ends, so the sheet has nothing to show.
  printed = full_report(climbing_game, climber + "\npick talent: Rope, Chalk")
  expect printed.contains("""
      line 6: retrained Chalk to Spare 2
      line 6: giving up Chalk takes another prerequisite from Climb 2, which is suspended
          Climb 2 needs Chalk
            the character doesn't have Chalk
      line 7: picked Rope (talent pick)
    """)
  expect printed.contains("ILLEGAL: H has 1 violation ")
}

const cliffs_game = """
  game Cliffs
  levels
    allows 2 skill
    at 1: allows 1 talent
    allows 1 retraining
  class Warden
  talent Rope
  talent Lamp
  skill Climb: outdoor
    needs Rope
  all outdoor
    at 1: needs rope 1
    from 2: needs Rope
  """

test "a prerequisite that an ability and its group both have is named once" with scenarios {
  ann = """
    character Ann
    level 1 Warden
      pick skill: Climb
      pick talent: Rope
      pick skill: Climb
    level 2 Warden
      pick skill: Climb
      retrain Rope to Lamp
    """
  expected = """
    ILLEGAL: Ann has 2 violations of the rules of Cliffs.
      level 1, line 3: can't pick Climb (skill pick)
          Climb 1 needs Rope
            the character doesn't have Rope
      level 2, line 8: giving up Rope suspends Climb 1 to 2
          Climb 1 needs Rope
            the character doesn't have Rope

    """
  check_audit(cliffs_game, ann, CommandResult { exit_code: 1, stdout: expected }, "--summary")
  expect full_report(cliffs_game, ann).contains("""
      Suspended: Climb 1, Climb 2
          Climb 1 needs Rope
            the character doesn't have Rope

      Climb  0
    """)
}

const giants_game = """
  game Giants
  stat Might base 1
  levels
    at 1: allows 1 knack
    at 2: allows 1 gift
    from 2: allows 1 retraining
  class Warden
  class Giant
    needs Might >= 3
    allows 1 gift
  talent Strong: knack
    gives +2 to Might
  talent Calm: knack
  talent Tall: gift
  talent Loud: gift
  talent Huge: gift
    gives +2 to Might
  """

// Ann qualifies for Giant by Strong, makes these choices from line 5, and then gives up Strong.
fn giant_who(choices: Str) -> Text {
  """
    character Ann
    level 1 Warden
      pick knack: Strong
    level 2 Giant
      {choices}
    level 3 Warden
      retrain Strong to Calm
    """
}

fn giant_suspended_on(line: Int) -> CommandResult {
  stdout = """
    ILLEGAL: Ann has 2 violations of the rules of Giants.
      level 3, line {line}: giving up Strong suspends Giant 1
          Giant 1 needs Might >= 3
            Might is 1 = 1 base
            before the trade it was 5 = 1 base + 2 Strong + 2 Huge
      level 3, line {line}: giving up Strong suspends Huge
          Huge needs Giant 1
            Giant is suspended

    """
  CommandResult { exit_code: 1, stdout }
}

test "a class isn't held up by a pick that it paid for" with scenarios {
  game = giants_game.replace("  at 2: allows 1 gift\n", "")
  check_audit(game, giant_who("pick gift: Huge"), giant_suspended_on(7), "--summary")
}

test "the pick from `levels` is spent first, and can hold up a class" with scenarios {
  legal = CommandResult { stdout: "LEGAL: Ann follows the rules of Giants.\n" }
  check_audit(giants_game, giant_who("pick gift: Huge, Tall"), legal, "--summary")
}

test "a class isn't held up by the replacement for a pick that it paid for" with scenarios {
  ann = giant_who("pick gift: Tall, Loud\n  retrain Loud to Huge")
  check_audit(giants_game, ann, giant_suspended_on(8), "--summary")
}

test "a new level ends a suspension, and the violation stands" with scenarios {
  game = """
    game Return
    levels
      allows 2 talent
      allows 1 retraining
    class Warden
    talent Strong
    talent Calm
    talent Cleave
      needs Strong or level 2
    """
  ann = """
    character Ann
    level 1 Warden
      pick talent: Strong, Cleave
      retrain Strong to Calm
    level 2 Warden
    """
  expected = """
    Level 1
      line 2: advanced to Warden 1
      line 3: picked Strong (talent pick)
      line 3: picked Cleave (talent pick)
      line 4: retrained Strong to Calm
      line 4: VIOLATION: giving up Strong suspends Cleave
          Cleave needs Strong or level 2
            the character doesn't have Strong
            the character has only level 1

      Classes:   Warden 1
      Skills:    none
      Talents:   Calm
      Suspended: Cleave
          Cleave needs Strong or level 2
            the character doesn't have Strong
            the character has only level 1

    Level 2
      line 5: advanced to Warden 2
      line 5: Cleave has its prerequisites again, and is back in effect
      line 5: left 2 talent picks unspent

      Classes:   Warden 2
      Skills:    none
      Talents:   Calm, Cleave

    ILLEGAL: Ann has 1 violation of the rules of Return.
      level 1, line 4: giving up Strong suspends Cleave
          Cleave needs Strong or level 2
            the character doesn't have Strong
            the character has only level 1

    """
  check_audit(game, ann, CommandResult { exit_code: 1, stdout: expected })
}

test "suspended ranks meet no prerequisite, but count toward the maximum" with scenarios {
  game = """
    game Cliffs
    levels
      allows 2 talent
      allows 4 skill
      allows 1 retraining
    class Warden
    skill Climb
      max 3
      from 2: needs Rope
    talent Rope
    talent Lamp
    talent Leap
      needs Climb 2
    """
  ann = """
    character Ann
    level 1 Warden
      pick talent: Rope
      pick skill: Climb, Climb, Climb
      retrain Rope to Lamp
      pick talent: Leap
      pick skill: Climb
    """
  expected = """
    ILLEGAL: Ann has 3 violations of the rules of Cliffs.
      level 1, line 5: giving up Rope suspends Climb 2 to 3
          Climb 2 needs Rope
            the character doesn't have Rope
      level 1, line 6: can't pick Leap (talent pick)
          Leap needs Climb 2
            the character has only Climb 1, with 2 more suspended
      level 1, line 7: can't pick Climb (skill pick)
          Climb can't go above 3
          Climb can't gain a rank while one is suspended
          Climb 4 needs Rope
            the character doesn't have Rope

    """
  check_audit(game, ann, CommandResult { exit_code: 1, stdout: expected }, "--summary")
}

test "a suspended class's pick can't be retrained, and one too many needs no class" with scenarios {
  game = """
    game Giants
    levels
      at 1: allows 1 knack
      from 2: allows 2 retraining
    class Warden
    class Giant
      needs Strong
      allows 1 gift
    talent Strong: knack
    talent Calm: knack
    talent Tall: gift
    talent Loud: gift
    """
  ann = """
    character Ann
    level 1 Warden
      pick knack: Strong
    level 2 Giant
      pick gift: Tall
      retrain Strong to Calm
      retrain Tall to Loud
      pick gift: Loud
    """
  expected = """
    ILLEGAL: Ann has 4 violations of the rules of Giants.
      level 2, line 6: giving up Strong suspends Giant 1
          Giant 1 needs Strong
            the character doesn't have Strong
      level 2, line 6: giving up Strong suspends Tall
          Tall needs Giant 1
            Giant is suspended
      level 2, line 7: can't retrain Tall to Loud
          Loud needs Giant 1
            Giant is suspended
          a replacement is judged as if Tall were already given up
      level 2, line 8: can't pick Loud (gift pick)
          this level allows only 1 gift pick, already spent

    """
  check_audit(game, ann, CommandResult { exit_code: 1, stdout: expected }, "--summary")
}
