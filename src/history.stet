// A character's history as the player wrote it. Names aren't looked up here, since picking
// something that the ruleset lacks is a violation, and the replay goes on after it.
import ./source { Amount, Line, SyntaxError }

// `line` is that of the `character` heading.
pub data History { line: Int, name: Text, scores: List<Score>, levels: List<Level> }

// What the player gives a stat to start with.
pub data Score { line: Int, stat: Text, value: Amount }

pub data Level { line: Int, class: Text, choices: List<Choice> }

pub type Choice = pick(Pick) | retrain(Trade)

// `group` names the kind of pick that's spent, so the auditor never has to guess which one it was.
pub data Pick { line: Int, group: Text, ability: Text }

pub data Trade { line: Int, given_up: Text, replacement: Text }

pub fn parse(text: Str) -> History {
  var lines = source.Reader(text)
  var heading = lines.next() else fail SyntaxError { line: 1, message: "expected `character`" }
  heading.keyword("character")
  name = heading.rest()
  if name.is_empty() { fail heading.expected("the character's name") }

  var scores = List<Score>(), levels = List<Level>()
  loop {
    var line = lines.next() else break
    if line.eat("level") {
      levels.push(parse_level(edit line, levels.size + 1))
    } else if levels.is_empty() and line.eat("start") {
      scores.push(parse_score(edit line))
      while line.eat_symbol(",") { scores.push(parse_score(edit line)) }
    } else {
      edit level = levels.last() else fail line.expected("`level 1` or `start`")
      level.choices.append(parse_choices(edit line))
    }

    line.end()
  }

  if levels.is_empty() { fail heading.error("expected `level 1` after this line") }
  History { line: heading.number, name, scores, levels }
}

fn parse_score(edit line: Line) -> Score {
  stat = line.name("a stat")
  Score { line: line.number, stat, value: line.amount() }
}

fn parse_level(edit line: Line, due: Int) -> Level {
  number = line.positive()
  if number != due {
    fail line.error("expected level {due}, but found level {number}")
  }

  Level { line: line.number, class: line.name("a class"), choices: [] }
}

fn parse_choices(edit line: Line) -> List<Choice> {
  if line.eat("pick") {
    group = line.name("the kind of pick")
    line.symbol(":")
    abilities = line.names("a skill or a talent")
    return abilities.map(ability => Choice.pick(Pick { line: line.number, group, ability }))
  }

  if not line.eat("retrain") { fail line.expected("`level`, `pick` or `retrain`") }
  given_up = line.name("the skill or talent to give up")
  line.keyword("to")
  [:retrain(Trade { line: line.number, given_up, replacement: line.name("its replacement") })]
}
