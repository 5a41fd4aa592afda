// Whole audits that test starting scores, point buy and modifiers.
import server/scenarios { CommandResult }
import ./command { check_audit, check_error }
import ./helpers { full_report }

const dice_game = """
  game Dice
  points 12
  stat Might base 8
    starts up to 15
    costs 1, 2, 3, 4, 5, 7, 9
    modifier from 10 per 2
  stat Grace base 8
    starts up to 15
    costs 1, 2, 3, 4, 5, 7, 9
    modifier from 10 per 2
  stat Attack
    adds Might
  stat Defense base 10
    adds Grace
  levels
    allows 1 talent
  class Warden
  skill Sneak
    adds Grace
  talent Hillborn
    gives +1 to Might
  talent Cleave
    needs Might >= 13
  """

test "bought scores replace the bases, and unspent points get a note" with scenarios {
  ann = """
    character Ann
    start Might 15, Grace 9
    level 1 Warden
      pick talent: Hillborn
    """
  expected = """
    Start
      line 2: started Might at 15 (9 points)
      line 2: started Grace at 9 (1 point)
      line 1: left 2 points unspent

    Level 1
      line 3: advanced to Warden 1
      line 4: picked Hillborn (talent pick)

      Classes:   Warden 1
      Skills:    none
      Talents:   Hillborn

      Might    16 = 15 start + 1 Hillborn
                 modifier 3 = (16 - 10) / 2, rounded down
      Grace    9 = 9 start
                 modifier -1 = (9 - 10) / 2, rounded down
      Attack   3 = 3 Might (modifier of 16)
      Defense  9 = 10 base - 1 Grace (modifier of 9)
      Sneak    -1 = -1 Grace (modifier of 9)

    LEGAL: Ann follows the rules of Dice.

    """
  check_audit(dice_game, ann, CommandResult { stdout: expected })
}

test "a refused score gets only the first reason that applies" with scenarios {
  ann = """
    character Ann
    start Sneak 3, Attack 5
    start Grace 7, grace 14, GRACE 16
    start Might 16, Might 14
    level 1 Warden
      pick talent: Cleave
    """
  expected = """
    ILLEGAL: Ann has 7 violations of the rules of Dice.
      start, line 2: can't start Sneak at 3
          no stat is named Sneak
      start, line 2: can't start Attack at 5
          Attack isn't chosen at the start
      start, line 3: can't start Grace at 7
          Grace starts from 8 to 15
      start, line 3: can't start GRACE at 16
          Grace was already started at 14
      start, line 4: can't start Might at 16
          Might starts from 8 to 15
      start, line 4: can't start Might at 14
          it costs 7 points, with 5 left
      level 1, line 6: can't pick Cleave (talent pick)
          Cleave needs Might >= 13
            Might is 8 = 8 base

    """
  check_audit(dice_game, ann, CommandResult { exit_code: 1, stdout: expected }, "--summary")
}

test "a refused score spends nothing, and may be given again" with scenarios {
  ann = """
    character Ann
    start Grace 14, Might 15
    start might 13
    level 1 Warden
      pick talent: Cleave
    """
  expected = """
    Start
      line 2: started Grace at 14 (7 points)
      line 2: VIOLATION: can't start Might at 15
          it costs 9 points, with 5 left
      line 3: started Might at 13 (5 points)

    Level 1
      line 4: advanced to Warden 1
      line 5: picked Cleave (talent pick)

      Classes:   Warden 1
      Skills:    none
      Talents:   Cleave

      Might    13 = 13 start
                 modifier 1 = (13 - 10) / 2, rounded down
      Grace    14 = 14 start
                 modifier 2 = (14 - 10) / 2, rounded down
      Attack   1 = 1 Might (modifier of 13)
      Defense  12 = 10 base + 2 Grace (modifier of 14)
      Sneak    2 = 2 Grace (modifier of 14)

    ILLEGAL: Ann has 1 violation of the rules of Dice.
      start, line 2: can't start Might at 15
          it costs 9 points, with 5 left

    """
  check_audit(dice_game, ann, CommandResult { exit_code: 1, stdout: expected })
}

test "a game with points has a start, even if no score is given" with scenarios {
  game = """
    game Plain
    stat Might base 10
      costs 1, 3
      starts up to 12
      modifier from 10 per 2
    stat Grace base 6
      modifier from 10 per 3
    stat Luck base 1
    stat Dodge base 1
      adds Might, Grace, Luck
    points 1
    class Warden
    """
  ann = """
    # No scores are given.
    character Ann
    level 1 Warden
    """
  expected = """
    Start
      line 2: left 1 point unspent

    Level 1
      line 3: advanced to Warden 1

      Classes:   Warden 1
      Skills:    none
      Talents:   none

      Might  10 = 10 base
               modifier 0 = (10 - 10) / 2, rounded down
      Grace  6 = 6 base
               modifier -2 = (6 - 10) / 3, rounded down
      Luck   1 = 1 base
      Dodge  0 = 1 base - 2 Grace (modifier of 6) + 1 Luck

    LEGAL: Ann follows the rules of Plain.

    """
  check_audit(game, ann, CommandResult { stdout: expected })
}

test "a start is shown even if there's nothing to spend" {
  game = "game G\npoints 0\nstat A\n  starts up to 1\n  costs 0\nclass C"
  expect full_report(game, "character H\nlevel 1 C").starts_with("Start\n\nLevel 1\n")
}

test "a modifier is added in place of a total, and rounds down below 0" with scenarios {
  game = """
    game Mods
    bonus vigor largest
    stat Might base 6
      modifier from 10 per 2
    stat Grace base 11
      modifier from 10 per 2
    stat Attack
      adds Might, Grace
      modifier from 0 per 2
    stat Defense base 10
      adds Might
    class Warden
      allows 3 talent
    talent Belt
      gives +1 vigor to Might
    talent Grip
      needs Might >= 7
      gives +3 vigor to Might
    talent Cleave
      needs Attack >= 1
    """
  expected = """
    Level 1
      line 2: advanced to Warden 1
      line 3: picked Belt (talent pick)
      line 3: picked Grip (talent pick)
      line 3: VIOLATION: can't pick Cleave (talent pick)
          Cleave needs Attack >= 1
            Attack is -1 = -1 Might (modifier of 9)

      Classes:   Warden 1
      Skills:    none
      Talents:   Belt, Grip

      Might    9 = 6 base + 3 Grip (vigor)
                 modifier -1 = (9 - 10) / 2, rounded down
                 not counted: 1 Belt (vigor), which doesn't stack with Grip
      Grace    11 = 11 base
                 modifier 0 = (11 - 10) / 2, rounded down
      Attack   -1 = -1 Might (modifier of 9)
                 modifier -1 = (-1 - 0) / 2, rounded down
      Defense  9 = 10 base - 1 Might (modifier of 9)

    ILLEGAL: Ann has 1 violation of the rules of Mods.
      level 1, line 3: can't pick Cleave (talent pick)
          Cleave needs Attack >= 1
            Attack is -1 = -1 Might (modifier of 9)

    """
  ann = "character Ann\nlevel 1 Warden\n  pick talent: Belt, Grip, Cleave"
  check_audit(game, ann, CommandResult { exit_code: 1, stdout: expected })
}

test "nothing holds itself up through the modifier of a rolled score" with scenarios {
  game = """
    game Rolled
    bonus vigor largest
    stat Might base 3
      modifier from 10 per 2
      starts up to 18
    stat Attack
      adds Might
    levels
      at 1: allows 5 talent
      from 2: allows 1 retraining
    class Warden
    talent Belt
      gives +1 vigor to Might
    talent Grip
      gives +4 vigor to Might
    talent Cleave
      needs Attack >= 2
    talent Fury
      needs Attack >= 3
      gives +2 to Might
    talent Whirl
      needs Fury
    talent Calm
    """
  ann = """
    character Ann
    start Might 13
    level 1 Warden
      pick talent: Belt, Grip, Cleave, Fury, Whirl
    level 2 Warden
      retrain Grip to Calm
    """
  expected = """
    Start
      line 2: started Might at 13

    Level 1
      line 3: advanced to Warden 1
      line 4: picked Belt (talent pick)
      line 4: picked Grip (talent pick)
      line 4: picked Cleave (talent pick)
      line 4: picked Fury (talent pick)
      line 4: picked Whirl (talent pick)

      Classes:   Warden 1
      Skills:    none
      Talents:   Belt, Grip, Cleave, Fury, Whirl

      Might   19 = 13 start + 4 Grip (vigor) + 2 Fury
                modifier 4 = (19 - 10) / 2, rounded down
                not counted: 1 Belt (vigor), which doesn't stack with Grip
      Attack  4 = 4 Might (modifier of 19)

    Level 2
      line 5: advanced to Warden 2
      line 6: retrained Grip to Calm
      line 6: VIOLATION: giving up Grip suspends Fury
          Fury needs Attack >= 3
            Attack is 2 = 2 Might (modifier of 14)
            before the trade it was 4 = 4 Might (modifier of 19)
      line 6: VIOLATION: giving up Grip suspends Whirl
          Whirl needs Fury
            Fury is suspended

      Classes:   Warden 2
      Skills:    none
      Talents:   Belt, Cleave, Calm
      Suspended: Fury, Whirl
          Fury needs Attack >= 3
            Attack is 2 = 2 Might (modifier of 14)
          Whirl needs Fury
            Fury is suspended

      Might   14 = 13 start + 1 Belt (vigor)
                modifier 2 = (14 - 10) / 2, rounded down
      Attack  2 = 2 Might (modifier of 14)

    ILLEGAL: Ann has 2 violations of the rules of Rolled.
      level 2, line 6: giving up Grip suspends Fury
          Fury needs Attack >= 3
            Attack is 2 = 2 Might (modifier of 14)
            before the trade it was 4 = 4 Might (modifier of 19)
      level 2, line 6: giving up Grip suspends Whirl
          Whirl needs Fury
            Fury is suspended

    """
  check_audit(game, ann, CommandResult { exit_code: 1, stdout: expected })
}

test "a score after level 1 can't be parsed" with scenarios {
  ann = "character Ann\nlevel 1 Warden\n  pick talent: Cleave\nstart Might 15\n"
  error = "ann.history:4: expected `level`, `pick` or `retrain`, but found `start Might 15`"
  check_error(dice_game, ann, error)
}

test "a price for the base is one too many" with scenarios {
  game = """
    game Dice
    points 12
    stat Might base 8
      starts up to 15
      costs 0, 1, 2, 3, 4, 5, 7, 9
    class Warden
    """
  error = "game.rules:5: expected 7 costs, one for each score above the base, but found 8"
  check_error(game, "character Ann\nlevel 1 Warden\n", error)
}

test "points with nothing to buy are refused" with scenarios {
  game = """
    game Dice
    class Warden
    points 12
    stat Might base 8
      starts up to 15
    """
  ann = "character Ann\nstart Might 15\nlevel 1 Warden\n"
  check_error(game, ann, "game.rules:3: no stat has `costs` to spend these points on")
}
