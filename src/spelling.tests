// Whole audits that test how names are matched and printed.
import server/scenarios { CommandResult }
import ./command { check_audit }

test "a group is spelled as its first heading has it" with scenarios {
  game = """
    game Tiny
    levels
      allows 3 GRÖSSE
      allows 1 Talent
    class Warden
    talent Tall: Größe
    talent Broad: größe
    talent Quick
    """
  ann = """
    character Ann
    level 1 Warden
      pick grösse: Broad, Quick
      pick TALENT: Quick
      pick Magic: Tall
    """
  expected = """
    Level 1
      line 2: advanced to Warden 1
      line 3: picked Broad (Größe pick)
      line 3: VIOLATION: can't pick Quick (grösse pick)
          Quick isn't allowed for the Größe pick that would pay for it
      line 4: picked Quick (talent pick)
      line 5: VIOLATION: can't pick Tall (Magic pick)
          this level allows no Magic pick
          Tall isn't allowed for the Magic pick that would pay for it
      line 2: left 1 Größe pick unspent

      Classes:   Warden 1
      Skills:    none
      Talents:   Broad, Quick

    ILLEGAL: Ann has 2 violations of the rules of Tiny.
      level 1, line 3: can't pick Quick (grösse pick)
          Quick isn't allowed for the Größe pick that would pay for it
      level 1, line 5: can't pick Tall (Magic pick)
          this level allows no Magic pick
          Tall isn't allowed for the Magic pick that would pay for it

    """
  check_audit(game, ann, CommandResult { exit_code: 1, stdout: expected })
}

test "a Turkish name is the same in either case" with scenarios {
  game = """
    game Fener
    levels
      allows 1 Işık
      allows 1 İlahi
      allows 1 talent
    class Warden
    talent Halo: Işık
    talent Glow: ışık
    talent Hymn: İlahi
    talent Chant: ilahi
    talent Kılıç
    all ışık
      needs level 5
    all ilahi
      needs level 3
    """
  ann = """
    character Ann
    level 1 Warden
      pick Işık: Halo
      pick İlahi: Hymn
      pick talent: KILIÇ
    """
  expected = """
    ILLEGAL: Ann has 2 violations of the rules of Fener.
      level 1, line 3: can't pick Halo (Işık pick)
          Halo needs level 5
            the character has only level 1
      level 1, line 4: can't pick Hymn (İlahi pick)
          Hymn needs level 3
            the character has only level 1

    """
  check_audit(game, ann, CommandResult { exit_code: 1, stdout: expected }, "--summary")
}
