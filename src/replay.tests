import ./helpers { Audit, audit, id_of }

const game = """
  game G
  stat Might base 1
  levels
    max 3
    allows 2 talent
  class Warden
    at 2: allows 1 skill
  class Knight
    needs Cleave
    allows 1 skill
  skill Climb
  talent Strong
    gives +1 to Might
  talent Cleave
    needs Might >= 2
  talent Sweep
    needs Cleave
  talent Calm
    excludes Strong
  """

fn Audit.violation_lines(self) -> List<Int> {
  @log.filter(event => event.is_violation()).map(event => event.line)
}

fn Audit.active(self, name: Str) -> Int { @character.sheet.active.of(id_of(@rules, name)) }

fn Audit.reasons_on(self, line: Int) -> List<Reason> {
  @log.flat_map(event => if event.line == line and event.outcome is :refused(_, reasons) {
    copy reasons
  } else {
    List<Reason>()
  })
}

test "a pick can rely on an earlier one of the same level" {
  found =
    audit(game, "level 1 Warden; pick talent: Strong, Cleave; level 2 Knight; pick skill: Climb")
  expect found.violation_lines() == []
    and found.active("Knight") == 1
    and found.active("Climb") == 1
}

test "a later gain doesn't excuse a mistake, and nothing can rest on the mistake" {
  found = audit(
    game,
    "level 1 Warden; pick talent: Cleave; pick talent: Strong; level 2 Warden; pick talent: Sweep",
  )
  expect found.violation_lines() == [3, 6]
  expect found.active("Strong") == 1 and found.active("Cleave") == 0 and found.active("Sweep") == 0
}

test "a refused ability can be picked again, and the first try is still a violation" {
  found =
    audit(game, "level 1 Warden; pick talent: Cleave, Strong; level 2 Warden; pick talent: Cleave")
  expect found.violation_lines() == [3] and found.active("Cleave") == 1
}

test "a refused class allows no picks, but the level's own still count" {
  found = audit(game, "level 1 Knight; pick skill: Climb; pick talent: Strong")
  expect found.violation_lines() == [2, 3]
    and found.active("level") == 1
    and found.active("Strong") == 1
  expect found.reasons_on(3)
    == [:no_slot(events.Shortage { slot: :pick("skill"), allowed: 0, was_class_refused: true })]
}

test "a refused pick is spent, and an unspent one lapses" {
  expect audit(game, "level 1 Warden; pick talent: Sweep, Cleave; pick talent: Strong")
      .violation_lines()
    == [3, 3, 4]
  found =
    audit(game, "level 1 Warden; level 2 Warden; pick talent: Strong, Cleave; pick talent: Sweep")
  expect found.violation_lines() == [5]
  expect found.log.has(Event { line: 2, outcome: :unspent(:pick("talent"), 2) })
}

test "an exclusion works both ways, and a talent is taken once" {
  picks = each("Strong, Calm", "Calm, Strong", "Strong, Strong")
  expect audit(game, "level 1 Warden; pick talent: {picks}").violation_lines() == [3]
}

test "a name has to be of the right kind" {
  expect audit(game, "level 1 Bard").reasons_on(2) == [:unknown("Bard")]
  expect audit(game, "level 1 Climb").reasons_on(2) is [:not_a_class(_)]
  expect audit(game, "level 1 Warden; pick talent: Fly").reasons_on(3) == [:unknown("Fly")]
  expect audit(game, "level 1 Warden; pick talent: Warden").reasons_on(3) is [:not_pickable(_)]
  expect audit(game, "level 1 Warden; pick talent: Climb").reasons_on(3) is [:not_in_group(_, _)]
}

test "every reason is given" {
  expect audit(game, "level 1 Warden; pick skill: Cleave").reasons_on(3)
    is [:no_slot(_), :not_in_group(_, _), :unmet(_)]
}

test "a level past the last gives nothing" {
  found =
    audit(game, "level 1 Warden; level 2 Warden; level 3 Warden; level 4 Warden; pick talent: Calm")
  expect found.violation_lines() == [5, 6]
    and found.active("level") == 3
    and found.active("Warden") == 3
}

const retraining_game = """
  game G
  stat Might
  levels
    allows 4 talent
    allows 2 skill
    allows 1 combat
    from 2: allows 1 retraining
  class Warden
  class Knight
    needs Sweep
    gives +5 to Might
  skill Climb
  skill Swim
  talent Giant
    permanent
  talent Strong
    gives +2 to Might
  talent Brawny
    gives +2 to Might
  talent Cleave: combat
    needs Might >= 2
  talent Sweep: combat
    needs Cleave
  talent Leap
    needs Climb 2
  talent Veteran
    needs level 2
  talent Calm
    excludes Strong
  """

// Level 1 is on line 2, its picks are on line 3, and level 2 is on line 4.
fn retrained(picks: Str, later: Str) -> Audit {
  audit(retraining_game, "level 1 Warden; pick {picks}; level 2 Warden; {later}")
}

fn Audit.stranded(self) -> List<Text> {
  @log.filter_map(event => if event.outcome is :stranded(lost) {
    copy @rules.abilities[lost.lowest.ability].name
  } else {
    none
  })
}

test "retraining exposes the whole chain, even a class whose bonus would hold it up" {
  found = retrained("talent: Strong, Cleave, Sweep", "level 3 Knight; retrain Strong to Calm")
  expect found.stranded() == ["Cleave", "Sweep", "Knight"] and found.violation_lines() == [6, 6, 6]
  expect found.active("Calm") == 1 and found.active("Knight") == 0 and found.active("level") == 3
}

test "a replacement that meets the same prerequisite strands nothing" {
  found = retrained("talent: Strong, Cleave, Sweep", "retrain Strong to Brawny")
  expect found.violation_lines() == []
    and found.active("Sweep") == 1
    and found.active("Strong") == 0
}

test "a replacement can't rest on what's given up, and a refused trade changes nothing" {
  found = retrained("talent: Strong, Cleave", "retrain {each("Strong", "Cleave")} to Sweep")
  expect found.reasons_on(5) is [:unmet(_)] and found.stranded() == []
  expect found.active("Strong") == 1 and found.active("Cleave") == 1 and found.active("Sweep") == 0
}

test "a replacement is judged on the day of the trade" {
  expect retrained("talent: Strong", "retrain Strong to Veteran").violation_lines() == []
}

test "a later gain restores what was stranded, and the violation stands" {
  found = retrained("talent: Strong, Cleave, Sweep", "retrain Strong to Calm; pick talent: Brawny")
  expect found.violation_lines() == [5, 5] and found.active("Sweep") == 1
  expect found.log.count(event => event.line == 6 and event.outcome is :restored(_)) == 2
}

test "what's already suspended isn't reported again, and can be traded away" {
  found = retrained(
    "talent: Strong, Cleave, Sweep",
    "retrain Strong to Calm; level 3 Warden; retrain Cleave to Veteran",
  )
  expect found.violation_lines() == [5, 5] and found.active("Veteran") == 1
}

test "a skill gives up its highest rank" {
  found = retrained("skill: Climb, Climb", "pick talent: Leap; retrain Climb to Swim")
  expect found.stranded() == ["Leap"] and found.active("Climb") == 1 and found.active("Swim") == 1
}

test "a replacement has to be in the group of the pick that it takes over" {
  expect retrained("skill: Climb", "retrain Climb to Calm").reasons_on(5) is [:not_in_group(_, _)]
  found = retrained("talent: Strong", "pick combat: Cleave; retrain Cleave to Veteran")
  expect found.reasons_on(6) is [:not_in_group(_, _)]
}

test "each other mistake in a retraining is refused" {
  picks = "talent: Strong, Giant"
  expect retrained(picks, "retrain Giant to Veteran").reasons_on(5) is [:permanent(_)]
  expect retrained(picks, "retrain Brawny to Veteran").reasons_on(5) is [:not_held(_)]
  expect retrained(picks, "retrain Warden to Knight").reasons_on(5) is [:not_pickable(_)]
  expect retrained(picks, "retrain Strong to strong").reasons_on(5) == [:same_ability]
  expect retrained(picks, "retrain A to B").reasons_on(5) == [:unknown("A"), :unknown("B")]
  expect retrained(picks, "retrain Strong to Calm; retrain Calm to Brawny").reasons_on(6)
    is [:no_slot(_)]
}

const skill_game = """
  game G
  stat Might
  levels
    allows 4 talent
    allows 5 skill
    allows 2 retraining
  class Warden
  class Knight
    gives +1 to Might
  skill Climb
    needs Rope or level 3
    from 3: needs Grip or Might >= 1
    from 5: needs Chalk
  skill Lore
    permanent
  skill Swim
  talent Rope
  talent Grip
  talent Chalk
  talent Spare
    max 3
  """

// Has five ranks of Climb by line 4, so the first of `later` is on line 5.
fn climber(later: Str) -> Audit {
  audit(
    skill_game,
    "level 1 Warden; pick talent: Rope, Grip, Chalk; pick skill: Climb, Climb, Climb, Climb, Climb; {later}",
  )
}

// The lowest and highest rank of each ability that's reported as stranded on this line.
fn Audit.ranks_lost_on(self, line: Int) -> List<(Int, Int)> {
  @log.filter_map(event => if event.line == line and event.outcome is :stranded(lost) {
    (Int(lost.lowest.rank), Int(lost.highest_rank))
  } else {
    none
  })
}

fn Audit.ranks_restored_on(self, line: Int) -> List<Int> {
  @log.filter_map(event => if event.line == line and event.outcome is :restored(gain) {
    Int(gain.rank)
  } else {
    none
  })
}

test "a trade strands a skill from whichever rank loses a prerequisite" {
  (given_up, lowest) = each(("Rope", 1), ("Grip", 3), ("Chalk", 5))
  found = climber("retrain {given_up} to Spare")
  expect found.violation_lines() == [5] and found.stranded() == ["Climb"]
  expect found.ranks_lost_on(5) == [(lowest, 5)] and found.active("Climb") == lowest - 1
}

test "a second trade reports only the ranks that were still in effect" {
  found = climber("retrain Grip to Spare; retrain Rope to Spare")
  expect found.ranks_lost_on(5) == [(3, 5)] and found.ranks_lost_on(6) == [(1, 2)]
}

test "a level or a class that ends a suspension says so, and the violation stands" {
  by_class = climber("retrain Grip to Spare; level 2 Knight")
  expect by_class.ranks_restored_on(6) == [3, 4, 5] and by_class.violation_lines() == [5]

  by_level = climber("retrain Rope to Spare; level 2 Warden; level 3 Warden")
  expect by_level.ranks_restored_on(6) == [] and by_level.ranks_restored_on(7) == [1, 2, 3, 4, 5]
  expect by_level.violation_lines() == [5]
}

test "a permanent skill can't be retrained" {
  found = audit(skill_game, "level 1 Warden; pick skill: Lore, Lore; retrain Lore to Swim")
  expect found.reasons_on(4) is [:permanent(_)]
  expect found.active("Lore") == 2 and found.active("Swim") == 0
}

// Every source of Might but Strong goes back to Giant, by a pick, a prerequisite or another class.
const ring_game = """
  game G
  stat Might
  levels
    allows 3 knack
    allows 3 retraining
  class Warden
  class Giant
    needs Might >= 1
    allows 3 gift
  class Titan
    needs Tall
    allows 3 gift
  skill Heave: gift
    gives +1 to Might
  talent Huge: gift
    gives +1 to Might
  talent Tall: gift
  talent Looming: knack
    needs Tall or Heave
    gives +1 to Might
  talent Strong: knack
    gives +1 to Might
  talent Calm: knack
  """

table Boon | group: Str {
  heave    | "gift"
  huge     | "gift"
  tall     | "gift"
  looming  | "knack"
}

type Calling = warden | giant | titan
type Move = advance(Calling) | pick(Boon) | retrain(Boon, Boon)

test "no class is kept in effect by what depends on it, however indirectly" (moves: List<Move>) {
  var steps = "level 1 Warden; pick knack: Strong; level 2 Giant", level = 2
  for move in moves {
    if move is :advance(_) { level += 1 }
    steps.add(match move {
      :advance(class) => "; level {level} {class.name}"
      :pick(boon) => "; pick {boon.group}: {boon.name}"
      :retrain(given_up, boon) => "; retrain {given_up.name} to {boon.name}"
    })
  }

  expect audit(ring_game, steps).active("Giant") > 0
  found = audit(ring_game, "{steps}; level {level + 1} Warden; retrain Strong to Calm")
  expect found.active("Giant") == 0 and found.active("Titan") == 0
  expect Boon.all.all(boon => found.active(boon.name) == 0)
}
