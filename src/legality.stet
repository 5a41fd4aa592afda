// What makes a choice legal, for the claims of src/replay.stet and src/start.stet. None of this
// runs. A choice is judged by all that the character had gained before it.
import ./history { Choice, Pick, Score, Trade }
import ./holding { Holding, Payment }
import ./numbers { Scores }
import ./ruleset { AbilityId, Gain, Kind, NumberId, Ruleset, Slot }
import ./sheet { Sheet, can_gain }
import ./source { Amount }

spec fn is_a(rules: Ruleset, id: AbilityId, kind: Kind) -> Bool {
  rules.abilities.get(Int(id)) is some(ability) and ability.kind == kind
}

pub spec fn is_skill_or_talent(rules: Ruleset, id: AbilityId) -> Bool {
  is_a(rules, id, :skill) or is_a(rules, id, :talent)
}

// A pick from `group` can pay for this ability.
pub spec fn fits(rules: Ruleset, id: AbilityId, group: Text) -> Bool {
  is_skill_or_talent(rules, id) and rules.abilities[id].groups.has(group)
}

pub spec fn may_take_class(rules: Ruleset, scores: Scores, held: [Holding], name: Str) -> Bool {
  rules.find(name) is some(class)
    and is_a(rules, class, :class)
    and can_gain(rules, scores, held, class, none)
}

// The class is judged once the level has been gained.
pub spec fn may_begin_level(rules: Ruleset, sheet: Sheet, class: Str) -> Bool {
  can_gain(rules, sheet.scores, sheet.held, rules.level(), none)
    and may_take_class(rules, sheet.scores, sheet.held + [sheet.next_rank(rules.level())], class)
}

pub spec fn may_pick(rules: Ruleset, sheet: Sheet, pick: Pick, sponsor: Gain?) -> Bool {
  opaque
  group = source.key(pick.group)
  rules.find(pick.ability) is some(ability)
    and fits(rules, ability, group)
    and can_gain(rules, sheet.scores, sheet.held, ability, Payment { group, sponsor })
}

pub spec fn may_trade(rules: Ruleset, sheet: Sheet, trade: Trade) -> Bool {
  opaque
  ability = rules.find(trade.given_up) else return false
  replacement = rules.find(trade.replacement) else return false
  highest = Gain { ability, rank: sheet.taken(ability) }
  is_skill_or_talent(rules, ability)
    and not rules.abilities[ability].is_permanent
    and highest.rank > 0
    and replacement != ability
    and sheet.payment_for(highest) is some(payment)
    and fits(rules, replacement, payment.group)
    and can_gain(rules, sheet.scores, sheet.all_but(highest), replacement, payment)
}

spec fn excludes(rules: Ruleset, id: AbilityId, other: AbilityId) -> Bool {
  rules.abilities.get(Int(id)) is some(ability) and ability.excludes.has(other)
}

// No rank is above its maximum, and no two abilities exclude each other.
pub spec fn is_within_limits(rules: Ruleset, held: [Holding]) -> Bool {
  every holding in held {
    gain = holding.gain
    rules.abilities.get(Int(gain.ability)) is some(ability)
      and gain.rank <= (ability.highest_rank() else gain.rank)
      and every other in held {
        other.gain == gain
          or not (excludes(rules, gain.ability, other.gain.ability)
            and excludes(rules, other.gain.ability, gain.ability))
      }
  }
}

// How many picks or retrainings of this kind come with a rank of a level or a class.
pub spec fn offered(rules: Ruleset, gain: Gain, slot: Slot) -> Int {
  ability = rules.abilities.get(Int(gain.ability)) else return 0
  ability.offers.sum(offer => if offer.slot == slot and offer.when.includes(gain.rank) {
    offer.count
  } else {
    0
  })
}

// The sponsor of the next pick of this kind, when `left` of them remain at a level of `class`. The
// class's own are the last to be spent.
pub spec fn sponsor_for(rules: Ruleset, class: Gain?, slot: Slot, left: Int) -> Gain? {
  payer = try class
  if 0 < left <= offered(rules, payer, slot) { payer } else { none }
}

pub spec fn slot_for(choice: Choice) -> Slot {
  match choice {
    :pick(pick) => :pick(source.key(pick.group))
    :retrain(_) => :retraining
  }
}

pub spec fn line_of(choice: Choice) -> Int {
  match choice {
    :pick(pick) => pick.line
    :retrain(trade) => trade.line
  }
}

// A stat, and the score that it was started at.
pub type Started = MapEntry<NumberId, Amount>

pub spec fn is_in_range(rules: Ruleset, id: NumberId, value: Int) -> Bool {
  rules.numbers.get(Int(id)) is some(stat)
    and stat.highest_start is some(highest)
    and stat.base <= value <= highest
}

// The base and a rolled score are free.
pub spec fn cost_of(rules: Ruleset, id: NumberId, value: Int) -> Int {
  stat = rules.numbers.get(Int(id)) else return 0
  costs = stat.costs else return 0
  costs.get(value - (stat.base + 1)) else 0
}

pub spec fn points_left(rules: Ruleset, started: [Started]) -> Int {
  (rules.points else 0) - started.sum(each => cost_of(rules, each.key, each.value))
}

pub spec fn may_start(rules: Ruleset, earlier: [Started], score: Score) -> Bool {
  rules.find_stat(score.stat) is some(id)
    and is_in_range(rules, id, score.value)
    and not earlier.any(each => each.key == id)
    and cost_of(rules, id, score.value) <= points_left(rules, earlier)
}

// The legal ones among these scores. Each is judged by the legal ones before it.
pub spec fn legal_scores(rules: Ruleset, scores: [Score]) -> [Started] {
  last = scores.last() else return []
  earlier = legal_scores(rules, scores[..scores.size - 1])
  id = rules.find_stat(last.stat) else return earlier
  if may_start(rules, earlier, last) {
    earlier + [MapEntry { key: id, value: last.value }]
  } else {
    earlier
  }
}

pub spec fn is_legal_score(rules: Ruleset, scores: [Score], at: Int) -> Bool {
  scores.get(at) is some(score) and may_start(rules, legal_scores(rules, scores[..at]), score)
}

pub spec fn are_legal_scores(rules: Ruleset, scores: [Score]) -> Bool {
  every at in 0..scores.size { is_legal_score(rules, scores, at) }
}
