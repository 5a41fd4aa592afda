// Which ranks of an ability a line of the ruleset applies to.
import ./source { Line, Positive }

pub type Schedule = listed(List<Positive>) | repeating(Repeat)

pub data Repeat { first: Positive, step: Positive }

pub fn Schedule.includes(self, rank: Int) -> Bool {
  match self {
    :listed(ranks) => ranks.any(listed => listed == rank)
    :repeating(repeat) => rank >= repeat.first and (rank - repeat.first) % repeat.step == 0
  }
}

// How many of the ranks from 1 to `top` it includes.
pub fn Schedule.count_to(self, top: Size) -> Size {
  match self {
    :listed(ranks) => ranks.count(rank => rank <= top)
    :repeating(repeat) => if top < repeat.first {
      0
    } else {
      (top - repeat.first) / repeat.step + 1
    }
  }
}

// Reads `at 1, 4:`, `every 3:`, `every 3 from 1:` or `from 2:`. With none, it's every rank.
pub fn parse(edit line: Line) -> Schedule {
  schedule: Schedule = if line.eat("at") {
    :listed(parse_ranks(edit line))
  } else if line.eat("every") {
    step = line.positive()
    :repeating(Repeat { first: if line.eat("from") { line.positive() } else { step }, step })
  } else if line.eat("from") {
    :repeating(Repeat { first: line.positive(), step: 1 })
  } else {
    return :repeating(Repeat { first: 1, step: 1 })
  }

  line.symbol(":")
  schedule
}

fn parse_ranks(edit line: Line) -> List<Positive> {
  var ranks = List<Positive>()
  loop {
    rank = line.positive()
    if ranks.has(rank) { fail line.error("{rank} is listed twice") }
    ranks.push(rank)
    if not line.eat_symbol(",") { return ranks }
  }
}
