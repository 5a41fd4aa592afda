// Whole audits that test how levels, picks and trades are judged.
import server/scenarios { CommandResult }
import ./command { check_audit }

test "a refused class or level allows none of its picks" with scenarios {
  game = """
    game Orders
    levels
      max 2
      allows 1 talent
    class Knight
      needs Oath
      allows 1 skill
    skill Ride
    talent Oath
    talent Calm
    """
  ann = """
    character Ann
    level 1 Knight
      pick talent: Oath
      pick skill: Ride
    level 2 Knight
      pick skill: Ride
    level 3 Knight
      pick talent: Calm
    """
  expected = """
    ILLEGAL: Ann has 4 violations of the rules of Orders.
      level 1, line 2: can't take a level of Knight
          Knight 1 needs Oath
            the character doesn't have Oath
      level 1, line 4: can't pick Ride (skill pick)
          with no class gained, this level allows no skill pick
      level 3, line 7: can't advance to level 3
          level can't go above 2
      level 3, line 8: can't pick Calm (talent pick)
          with no class gained, this level allows no talent pick

    """
  check_audit(game, ann, CommandResult { exit_code: 1, stdout: expected }, "--summary")
}

test "a refused pick gets every reason, in order" with scenarios {
  game = """
    game Lights
    levels
      allows 1 talent
      allows 1 skill
    class Warden
    skill Climb
    talent Halo
      excludes Gloom
    talent Gloom
      needs level 2
    """
  ann = """
    character Ann
    level 1 Warden
      pick talent: Halo
      pick skill: Climb, Gloom
    """
  expected = """
    ILLEGAL: Ann has 1 violation of the rules of Lights.
      level 1, line 4: can't pick Gloom (skill pick)
          this level allows only 1 skill pick, already spent
          Gloom isn't allowed for the skill pick that would pay for it
          Gloom can't be combined with Halo
          Gloom needs level 2
            the character has only level 1

    """
  check_audit(game, ann, CommandResult { exit_code: 1, stdout: expected }, "--summary")
}

test "a refused trade spends its retraining" with scenarios {
  game = """
    game Trades
    levels
      allows 2 talent
      allows 3 retraining
    class Warden
    talent Hillborn
      permanent
    talent Strong
    talent Calm
    talent Cleave
      needs Strong
    """
  ann = """
    character Ann
    level 1 Warden
      pick talent: Hillborn, Strong
      retrain Hillborn to Calm
      retrain Strong to Strong
      retrain Strong to Cleave
      retrain Strong to Calm
    """
  expected = """
    ILLEGAL: Ann has 4 violations of the rules of Trades.
      level 1, line 4: can't retrain Hillborn to Calm
          Hillborn is permanent
      level 1, line 5: can't retrain Strong to Strong
          a pick has to be traded for a different one
      level 1, line 6: can't retrain Strong to Cleave
          Cleave needs Strong
            the character doesn't have Strong
          a replacement is judged as if Strong were already given up
      level 1, line 7: can't retrain Strong to Calm
          this level allows only 3 retrainings, already spent

    """
  check_audit(game, ann, CommandResult { exit_code: 1, stdout: expected }, "--summary")
}

test "a bonus that has grown to a tie counts once the largest is retrained away" with scenarios {
  game = """
    game Armor
    bonus armor largest
    stat Defense base 10
    levels
      at 1: allows 2 talent
      from 2: allows 1 retraining
    class Monk
      gives +1 armor to Defense
    talent Hide
      gives +2 armor to Defense
    talent Mail
      gives +4 armor to Defense
    talent Calm
    """
  ann = """
    character Ann
    level 1 Monk
      pick talent: Hide, Mail
    level 2 Monk
      retrain Mail to Calm
    """
  expected = """
    Level 1
      line 2: advanced to Monk 1
      line 3: picked Hide (talent pick)
      line 3: picked Mail (talent pick)

      Classes:   Monk 1
      Skills:    none
      Talents:   Hide, Mail

      Defense  14 = 10 base + 4 Mail (armor)
                 not counted: 1 Monk (armor), which doesn't stack with Mail
                 not counted: 2 Hide (armor), which doesn't stack with Mail

    Level 2
      line 4: advanced to Monk 2
      line 5: retrained Mail to Calm

      Classes:   Monk 2
      Skills:    none
      Talents:   Hide, Calm

      Defense  12 = 10 base + 2 Monk (armor, 2 x 1)
                 not counted: 2 Hide (armor), which doesn't stack with Monk

    LEGAL: Ann follows the rules of Armor.

    """
  check_audit(game, ann, CommandResult { stdout: expected })
}
