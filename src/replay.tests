import ./helpers { id_of }
import ./notation

const game = """
  game G
  stat Might base 1
  levels
    max 3
    allows 2 talent
  class Warden
    at 2: allows 1 skill
  class Knight
    needs Cleave
    allows 1 skill
  skill Climb
  talent Strong
    gives +1 to Might
  talent Cleave
    needs Might >= 2
  talent Sweep
    needs Cleave
  talent Calm
    excludes Strong
  """

data Audit { rules: Ruleset, character: Character, log: List<Event> }

// The steps are separated by semicolons, and the first is on line 2.
fn audit(ruleset_text: Str, steps: Str) -> Audit {
  rules = notation.parse(ruleset_text)
  var character = Character.new(), log = List<Event>()
  for level in history.parse("character C\n" + steps.replace(";", "\n")).levels {
    log.append(character.advance(rules, level))
  }

  Audit { rules, character, log }
}

fn Audit.violation_lines(self) -> List<Int> {
  @log.filter(event => event.is_violation()).map(event => event.line)
}

fn Audit.active(self, name: Str) -> Int { @character.sheet.active.of(id_of(@rules, name)) }

fn Audit.reasons_on(self, line: Int) -> List<Reason> {
  @log.flat_map(event => if event.line == line and event.outcome is :refused(_, reasons) {
    copy reasons
  } else {
    List<Reason>()
  })
}

test "a pick can rely on an earlier one of the same level" {
  found =
    audit(game, "level 1 Warden; pick talent: Strong, Cleave; level 2 Knight; pick skill: Climb")
  expect found.violation_lines() == []
    and found.active("Knight") == 1
    and found.active("Climb") == 1
}

test "a later gain doesn't excuse a mistake, and nothing can rest on the mistake" {
  found = audit(
    game,
    "level 1 Warden; pick talent: Cleave; pick talent: Strong; level 2 Warden; pick talent: Sweep",
  )
  expect found.violation_lines() == [3, 6]
  expect found.active("Strong") == 1 and found.active("Cleave") == 0 and found.active("Sweep") == 0
}

test "a refused ability can be picked again, and the first try is still a violation" {
  found =
    audit(game, "level 1 Warden; pick talent: Cleave, Strong; level 2 Warden; pick talent: Cleave")
  expect found.violation_lines() == [3] and found.active("Cleave") == 1
}

test "a refused class allows no picks, but the level's own still count" {
  found = audit(game, "level 1 Knight; pick skill: Climb; pick talent: Strong")
  expect found.violation_lines() == [2, 3]
    and found.active("level") == 1
    and found.active("Strong") == 1
  expect found.reasons_on(3)
    == [:no_slot(Shortage { slot: :pick("skill"), allowed: 0, was_class_refused: true })]
}

test "a refused pick is spent, and an unspent one lapses" {
  expect audit(game, "level 1 Warden; pick talent: Sweep, Cleave; pick talent: Strong")
      .violation_lines()
    == [3, 3, 4]
  found =
    audit(game, "level 1 Warden; level 2 Warden; pick talent: Strong, Cleave; pick talent: Sweep")
  expect found.violation_lines() == [5]
  expect found.log.has(Event { line: 2, outcome: :unspent(:pick("talent"), 2) })
}

test "an exclusion works both ways, and a talent is taken once" {
  picks = each("Strong, Calm", "Calm, Strong", "Strong, Strong")
  expect audit(game, "level 1 Warden; pick talent: {picks}").violation_lines() == [3]
}

test "a name has to be of the right kind" {
  expect audit(game, "level 1 Bard").reasons_on(2) == [:unknown("Bard")]
  expect audit(game, "level 1 Climb").reasons_on(2) is [:not_a_class(_)]
  expect audit(game, "level 1 Warden; pick talent: Fly").reasons_on(3) == [:unknown("Fly")]
  expect audit(game, "level 1 Warden; pick talent: Warden").reasons_on(3) is [:not_pickable(_)]
  expect audit(game, "level 1 Warden; pick talent: Climb").reasons_on(3) is [:not_in_group(_, _)]
}

test "every reason is given" {
  expect audit(game, "level 1 Warden; pick skill: Cleave").reasons_on(3)
    is [:no_slot(_), :not_in_group(_, _), :unmet(_, _)]
}

test "a level past the last gives nothing" {
  found =
    audit(game, "level 1 Warden; level 2 Warden; level 3 Warden; level 4 Warden; pick talent: Calm")
  expect found.violation_lines() == [5, 6]
    and found.active("level") == 3
    and found.active("Warden") == 3
}
