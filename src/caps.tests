// Whole audits that test caps.
import server/scenarios { CommandResult }
import ./command { check_audit, check_error }
import ./helpers { full_report }

const capped_game = """
  game Capped
  stat Might base 8
    cap 20
    starts up to 18
    modifier from 10 per 2
  stat Attack
    adds Might
  levels
    at 1: allows 4 talent
    from 2: allows 1 retraining
  class Warden
  talent Hillborn
    gives +2 to Might
  talent Giant
    gives +4 to Might
  talent Cleave
    needs Attack >= 5
  talent Sunder
    needs Attack >= 6
  talent Heave
    needs Might >= 20
  talent Calm
  """

test "a stat that just reaches its cap is shown as any other" with scenarios {
  ann = """
    character Ann
    start Might 18
    level 1 Warden
      pick talent: Hillborn, Cleave, Heave, Calm
    """
  expected = """
    Start
      line 2: started Might at 18

    Level 1
      line 3: advanced to Warden 1
      line 4: picked Hillborn (talent pick)
      line 4: picked Cleave (talent pick)
      line 4: picked Heave (talent pick)
      line 4: picked Calm (talent pick)

      Classes:   Warden 1
      Skills:    none
      Talents:   Hillborn, Cleave, Heave, Calm

      Might   20 = 18 start + 2 Hillborn
                modifier 5 = (20 - 10) / 2, rounded down
      Attack  5 = 5 Might (modifier of 20)

    LEGAL: Ann follows the rules of Capped.

    """
  check_audit(capped_game, ann, CommandResult { stdout: expected })
}

test "the excess over a cap is the last part of the sum" with scenarios {
  game = """
    game Capped
    stat Might base 8
      starts up to 18
      cap 20
    levels
      allows 1 talent
    class Warden
    talent Giant
      gives +4 to Might
    """
  ann = "character Ann\nstart Might 18\nlevel 1 Warden\n  pick talent: Giant\n"
  expected = """
    Start
      line 2: started Might at 18

    Level 1
      line 3: advanced to Warden 1
      line 4: picked Giant (talent pick)

      Classes:   Warden 1
      Skills:    none
      Talents:   Giant

      Might  20 = 18 start + 4 Giant - 2 over the cap

    LEGAL: Ann follows the rules of Capped.

    """
  check_audit(game, ann, CommandResult { stdout: expected })
}

test "a stat past its cap shows the excess, and meets no prerequisite above the cap" {
  printed = full_report(
    capped_game + "\ntalent Titan\n  needs Might >= 21",
    "character Ann\nstart Might 17\nlevel 1 Warden\npick talent: Hillborn, Giant, Titan",
  )
  sum = "20 = 17 start + 2 Hillborn + 4 Giant - 3 over the cap"
  expect printed.contains("  Might   {sum}\n            modifier 5 = (20 - 10) / 2, rounded down\n")
  expect printed.ends_with("Titan needs Might >= 21\n        Might is {sum}\n")
}

test "a modifier comes from the capped total" with scenarios {
  ann = """
    character Ann
    start Might 18
    level 1 Warden
      pick talent: Giant, Cleave, Sunder
    """
  expected = """
    ILLEGAL: Ann has 1 violation of the rules of Capped.
      level 1, line 4: can't pick Sunder (talent pick)
          Sunder needs Attack >= 6
            Attack is 5 = 5 Might (modifier of 20)

    """
  check_audit(capped_game, ann, CommandResult { exit_code: 1, stdout: expected }, "--summary")
}

test "a skill adds the capped total" with scenarios {
  game = """
    game Lucky
    stat Luck base 1
      starts up to 3
      cap 3
    levels
      allows 1 skill
      allows 2 talent
    class Warden
    skill Haggling
      adds Luck
    talent Charm
      gives +2 to Luck
    talent Fence
      needs Haggling >= 5
    """
  ann = """
    character Ann
    start Luck 2
    level 1 Warden
      pick skill: Haggling
      pick talent: Charm, Fence
    """
  expected = """
    ILLEGAL: Ann has 1 violation of the rules of Lucky.
      level 1, line 5: can't pick Fence (talent pick)
          Fence needs Haggling >= 5
            Haggling is 4 = 1 rank + 3 Luck

    """
  check_audit(game, ann, CommandResult { exit_code: 1, stdout: expected }, "--summary")
}

test "a bonus past the cap is kept, and makes up for one that's retrained away" with scenarios {
  ann = """
    character Ann
    start Might 17
    level 1 Warden
      pick talent: Hillborn, Giant, Heave
    level 2 Warden
      retrain Hillborn to Calm
    """
  expected = "LEGAL: Ann follows the rules of Capped.\n"
  check_audit(capped_game, ann, CommandResult { stdout: expected }, "--summary")
}

test "the total before a trade is capped too" with scenarios {
  ann = """
    character Ann
    start Might 18
    level 1 Warden
      pick talent: Giant, Cleave
    level 2 Warden
      retrain Giant to Calm
    """
  expected = """
    ILLEGAL: Ann has 1 violation of the rules of Capped.
      level 2, line 6: giving up Giant suspends Cleave
          Cleave needs Attack >= 5
            Attack is 4 = 4 Might (modifier of 18)
            before the trade it was 5 = 5 Might (modifier of 20)

    """
  check_audit(capped_game, ann, CommandResult { exit_code: 1, stdout: expected }, "--summary")
}

test "a cap below a later `starts` is refused" with scenarios {
  check_error(
    "game Capped\nstat Might base 8\n  cap 17\n  starts up to 18\nclass Warden\n",
    "character Ann\nlevel 1 Warden\n",
    "game.rules:3: `cap` can't be below the highest start of 18",
  )
}

test "a second cap, or one under a skill, is refused" with scenarios {
  (stat, ann) = ("game Capped\nstat Might base 8\n", "character Ann\nlevel 1 Warden\n")
  check_error(
    stat + "  cap 20\n  cap 22\nclass Warden\n",
    ann,
    "game.rules:4: Might already has a `cap`",
  )
  check_error(
    stat + "  cap 8\nskill Climb\n  cap 5\nclass Warden\n",
    ann,
    "game.rules:5: expected a rule, such as `needs`, `gives` or `allows`, but found `cap 5`",
  )
}
