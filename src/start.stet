// Judges the scores that a history gives before level 1, in the order they're written.
import ./events { Event, Outcome, Reason }
import ./history { History, Score }
import ./legality
import ./numbers { Scores }
import ./ruleset { Ruleset }

// The scores that were accepted, and what was said of each that the history gives.
pub type Start { pub readonly scores: Scores, pub readonly log: List<Event> }

// The scores that have been accepted so far, and the points that they leave.
type Tally { scores: Scores = Map(), left: Int }

spec fn Tally.is_sound(self, rules: Ruleset) -> Bool {
  @left == legality.points_left(rules, @scores.entry_list())
    and @left >= 0
    and every id, value in @scores { legality.is_in_range(rules, id, value) }
}

pub fn Start.new(rules: Ruleset, history: History) -> Start {
  // The legal scores are accepted, and no others.
  claim result.scores.entry_list() == legality.legal_scores(rules, history.scores)

  // Each score has its event, which is a violation just if it's illegal. No other event is one.
  claim result.log.size >= history.scores.size
  claim every at, event in result.log {
    event.is_violation()
      == (at < history.scores.size and not legality.is_legal_score(rules, history.scores, at))
  }

  claim result.log.any(event => event.is_violation())
    == not legality.are_legal_scores(rules, history.scores)

  // Whatever the history says, nobody starts out of range or gets more than the points pay for.
  claim every id, value in result.scores { legality.is_in_range(rules, id, value) }
  claim legality.points_left(rules, result.scores.entry_list()) >= 0

  var tally = Tally { left: rules.points else 0 }, log = List<Event>()
  for at, score in history.scores {
    invariant tally.scores.entry_list() == legality.legal_scores(rules, history.scores[..at])
    invariant tally.is_sound(rules) and log.size == at

    // Each event so far is the verdict on the score at its position.
    invariant every done, event in log {
      event.is_violation() == not legality.is_legal_score(rules, history.scores, done)
    }

    log.push(Event { line: score.line, outcome: tally.judge(rules, score) })
  }

  if tally.left > 0 {
    log.push(Event { line: history.line, outcome: :unspent_points(tally.left) })
  }

  Start { scores: tally.scores, log }
}

// A refused score gets only the first reason that applies.
fn Tally.judge(edit self, rules: Ruleset, score: Score) -> Outcome {
  proved require @is_sound(rules)
  claim @is_sound(rules)
  claim if legality.may_start(rules, (old @scores).entry_list(), score) {
    result is :started(key, value, paid)
      and rules.find_stat(score.stat) == key
      and value == score.value
      and (paid else 0) == legality.cost_of(rules, key, value)
      and @scores.entry_list() == (old @scores).entry_list() + [MapEntry { key, value }]
  } else {
    result is :refused(_, _) and identical(self, old self)
  }

  id = rules.find_stat(score.stat) else return refusal(score, :no_stat(score.stat))
  stat = rules.numbers[id]
  highest = stat.highest_start else return refusal(score, :not_chosen(id))
  if @scores.get(id) is some(earlier) { return refusal(score, :already_started(id, earlier)) }
  if not (stat.base <= score.value <= highest) { return refusal(score, :out_of_range(id, highest)) }

  price = stat.price(score.value)
  if price is some(points) {
    if points > @left { return refusal(score, :too_costly(points, @left)) }
    @left -= points
  }

  @scores[id] = score.value
  :started(id, score.value, price)
}

fn refusal(score: Score, take reason: Reason) -> Outcome { :refused(:start(score), [reason]) }
