// Which ranks of an ability a line of the ruleset applies to.
import ./source { Line, Positive }

pub type Schedule = listed(RankList) | repeating(Repeat)

// A rank that was listed twice would give its bonus twice.
pub type RankList = List<Positive> where every at, rank in it { not it[..at].has(rank) }

pub data Repeat { first: Positive, step: Positive }

// The schedule of a line that has none written.
pub const every_rank: Schedule = :repeating(Repeat { first: 1, step: 1 })

spec fn Repeat.lands_on(self, rank: Int, steps: Int) -> Bool {
  steps >= 0 and rank == @first + steps * @step
}

pub fn Schedule.includes(self, rank: Int) -> Bool {
  claim if self is :listed(ranks) {
    result == any listed in ranks { listed == rank }
  }

  claim if self is :repeating(repeat) {
    result == any steps: Int { repeat.lands_on(rank, steps) }
  }

  prove if self is :repeating(repeat) and rank >= repeat.first {
    repeat.lands_on(rank, (rank - repeat.first) / repeat.step)
      == ((rank - repeat.first) % repeat.step == 0)
  }

  match self {
    :listed(ranks) => ranks.any(listed => listed == rank)
    :repeating(repeat) => rank >= repeat.first and (rank - repeat.first) % repeat.step == 0
  }
}

// The lowest rank that it includes.
pub fn Schedule.first_rank(self) -> Positive? {
  claim if result is some(first) { @includes(first) }
  claim every rank: Int {
    if @includes(rank) { result is some(first) and first <= rank }
  }

  match self {
    :listed(ranks) => ranks.min()
    :repeating(repeat) => repeat.first
  }
}

// How many of the ranks from 1 to `top` it includes.
pub fn Schedule.count_to(self, top: Size) -> Size {
  match self {
    :listed(ranks) => ranks.count(rank => rank <= top)
    :repeating(repeat) => if top < repeat.first {
      0
    } else {
      (top - repeat.first) / repeat.step + 1
    }
  }
}

// So a bonus grows at just the ranks where a prerequisite or a pick with the same schedule applies.
pub proof fn counts_what_it_includes(schedule: Schedule, rank: Size) {
  claim schedule.count_to(0) == 0
  claim if rank > 0 {
    schedule.count_to(rank) == schedule.count_to(rank - 1) + Int(schedule.includes(rank))
  }
}

// Reads `at 1, 4:`, `every 3:`, `every 3 from 1:` or `from 2:`. None if the line has none of them.
pub fn parse(edit line: Line) -> Schedule? {
  schedule: Schedule = if line.eat("at") {
    :listed(parse_ranks(edit line))
  } else if line.eat("every") {
    step = line.positive()
    :repeating(Repeat { first: if line.eat("from") { line.positive() } else { step }, step })
  } else if line.eat("from") {
    :repeating(Repeat { first: line.positive(), step: 1 })
  } else {
    return none
  }

  line.symbol(":")
  schedule
}

fn parse_ranks(edit line: Line) -> RankList {
  var ranks = List<Positive>()
  loop {
    rank = line.positive()
    if ranks.has(rank) { fail line.error("{rank} is listed twice") }
    ranks.push(rank)
    if not line.eat_symbol(",") { return ranks }
  }
}
