// Judges the scores that a history gives before level 1, in the order they're written.
import ./events { Event, Outcome, Reason }
import ./history { History, Score }
import ./ruleset { NumberId, Ruleset }
import ./source { Amount }

// `rules` has the scores that were accepted, so the whole replay uses them in place of the bases.
pub type Start { pub readonly rules: Ruleset, pub readonly log: List<Event> }

// The scores that have been accepted so far, and the points that they leave.
type Choices { scores: Map<NumberId, Amount> = Map(), left: Int }

pub fn Start.new(take rules: Ruleset, history: History) -> Start {
  var choices = Choices { left: rules.points else 0 }, log = List<Event>()
  for score in history.scores {
    log.push(Event { line: score.line, outcome: choices.choose(rules, score) })
  }

  if choices.left > 0 {
    log.push(Event { line: history.line, outcome: :unspent_points(choices.left) })
  }

  Start { rules: Ruleset { ..rules, scores: choices.scores }, log }
}

// A refused score gets only the first reason that applies.
fn Choices.choose(edit self, rules: Ruleset, score: Score) -> Outcome {
  id = rules.find_stat(score.stat) else return refusal(score, :no_stat(score.stat))
  stat = rules.numbers[id]
  highest = stat.highest_start else return refusal(score, :not_chosen(id))
  if @scores.get(id) is some(earlier) { return refusal(score, :already_started(id, earlier)) }
  if not (stat.base <= score.value <= highest) { return refusal(score, :out_of_range(id, highest)) }

  price = stat.price(score.value)
  if price is some(points) {
    if points > @left { return refusal(score, :too_costly(points, @left)) }
    @left -= points
  }

  @scores[id] = score.value
  :started(id, score.value, price)
}

fn refusal(score: Score, take reason: Reason) -> Outcome { :refused(:start(score), [reason]) }
