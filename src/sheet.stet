// What a character has. A rank that's held but isn't active is suspended.
import ./holding { Holding, Payment, is_in_order }
import ./numbers { Scores }
import ./prerequisites
import ./ranks { Ranks }
import ./ruleset { AbilityId, Gain, Ruleset }

pub type Sheet {
  pub readonly scores: Frozen<Scores>,  // shared, so that a trade needn't copy them
  pub readonly held: List<Holding>,     // in the order they were gained
  pub readonly active: Ranks,           // the ranks that give bonuses and meet prerequisites
  counts: Ranks,                        // of `held`, which saves searching it
}
  claim every ability: AbilityId { @counts.of(ability) == ranks_among(@held, ability) }

  // The ranks of an ability run from 1 with no gaps or repeats, and only those can be in effect.
  claim is_numbered(@held) and is_in_order(@held)
  claim every ability: AbilityId { @active.of(ability) <= ranks_among(@held, ability) }

pub spec fn ranks_among(held: [Holding], ability: AbilityId) -> Int {
  held.count(holding => holding.gain.ability == ability)
}

pub spec fn times_among(held: [Holding], gain: Gain) -> Int {
  held.count(holding => holding.gain == gain)
}

spec fn is_numbered(held: [Holding]) -> Bool {
  every gain: Gain {
    times_among(held, gain) == Int(1 <= gain.rank <= ranks_among(held, gain.ability))
  }
}

pub spec fn Sheet.has(self, gain: Gain) -> Bool { times_among(@held, gain) > 0 }

pub spec fn Sheet.all_but(self, gone: Gain) -> [Holding] {
  @held.filter(holding => holding.gain != gone)
}

// The active ranks are just those that could be earned, one at a time, starting from nothing. That
// makes them the smallest set that leaves out no rank whose prerequisites are met.
pub spec fn Sheet.is_settled(self, rules: Ruleset) -> Bool {
  opaque
  prerequisites.leaves_none_out(rules, @scores, @held, @active)
    and (every other: Ranks {
      if prerequisites.leaves_none_out(rules, @scores, @held, other) { @active.is_within(other) }
    })
    and prerequisites.are_supported(rules, @scores, @held, @active)
}

pub spec fn Sheet.may_gain(self, rules: Ruleset, wanted: Holding) -> Bool {
  gain = wanted.gain
  ability = rules.abilities.get(Int(gain.ability)) else return false
  if ability.highest_rank() is some(highest) and gain.rank > highest { return false }
  @active.of(gain.ability) >= gain.rank - 1
    and prerequisites.has_prerequisites(rules, @scores, @active, wanted)
    and every holding in @held { not ability.excludes.has(holding.gain.ability) }
}

// A character who has these scores and holds just these ranks may gain the next rank of `ability`,
// with that payment.
pub spec fn can_gain(
  rules: Ruleset,
  scores: Scores,
  held: [Holding],
  ability: AbilityId,
  payment: Payment?,
) -> Bool {
  opaque
  any sheet: Sheet {
    identical(sheet.scores, scores)
      and sheet.held == held
      and sheet.is_settled(rules)
      and sheet.may_gain(rules, sheet.next_rank(ability, payment))
  }
}

pub fn Sheet.new(scores: Scores) -> Sheet {
  claim identical(result.scores, scores)
  claim every rules: Ruleset { result.is_settled(rules) }

  Sheet { scores: Frozen.of(scores), held: [], active: Ranks.new(), counts: Ranks.new() }
}

pub fn Sheet.taken(self, ability: AbilityId) -> Size { @counts.of(ability) }

pub fn Sheet.next_rank(self, ability: AbilityId, payment: Payment? = none) -> Holding {
  Holding { gain: Gain { ability, rank: @taken(ability) + 1 }, payment }
}

// None for a level or a class, and for a rank that isn't held.
pub fn Sheet.payment_for(self, gain: Gain) -> Payment? {
  claim every holding in @held {
    if holding.gain == gain { result == holding.payment }
  }

  claim @has(gain) or result is none

  (try @held.first_where(holding => holding.gain == gain)).payment
}

// This also ends any suspension that the new rank makes good.
pub fn Sheet.add(edit self, rules: Ruleset, added: Holding) {
  proved require added.gain.rank == @taken(added.gain.ability) + 1
  claim @held == old @held + [added] and identical(@scores, old @scores)
  claim if (old self).is_settled(rules) { @is_settled(rules) }

  // A gain suspends nothing, and a legal one takes effect.
  claim (old @active).is_within(@active)
  claim if (old self).may_gain(rules, added) { @is_active(added.gain) }

  spec before = @active
  @held.push(added)
  @counts.set(added.gain.ability, added.gain.rank)
  @active = prerequisites.settle(rules, @scores, @held, @active)
  prove every holding in @held {
    if prerequisites.has_prerequisites(rules, @scores, before, holding) {
      prerequisites.has_prerequisites(rules, @scores, @active, holding)
    }
  } by {
    prerequisites.gaining_loses_nothing(rules, @scores, before, @active, holding)
  }
}

// The sheet with one rank gone, and all that depended on it suspended.
pub fn Sheet.without(self, rules: Ruleset, gone: Gain) -> Sheet {
  proved require gone.rank == @taken(gone.ability)
  claim result.held == @all_but(gone) and identical(result.scores, @scores)
  claim result.is_settled(rules)

  held = @held.filter(holding => holding.gain != gone)
  proof stays_numbered(@held, gone)
  var counts = copy @counts
  if gone.rank > 0 { counts.set(gone.ability, gone.rank - 1) }
  active = prerequisites.settle(rules, @scores, held, Ranks.new())
  Sheet { scores: @scores, held, active, counts }
}

// The character still holds this rank, which was in effect on the `earlier` sheet and isn't now.
pub spec fn Sheet.has_lost(self, earlier: Sheet, gain: Gain) -> Bool {
  @has(gain) and earlier.is_active(gain) and not @is_active(gain)
}

pub spec fn Sheet.has_lost_any(self, earlier: Sheet) -> Bool {
  any holding in @held { @has_lost(earlier, holding.gain) }
}

pub spec fn Sheet.is_all_active(self) -> Bool {
  every holding in @held { @is_active(holding.gain) }
}

// For each ability that has had a rank suspended since `earlier`, the lowest such rank.
pub fn Sheet.lowest_lost(self, earlier: Sheet) -> List<Holding> {
  claim every gain: Gain {
    times_among(result, gain)
      == Int(@has_lost(earlier, gain) and gain.rank == @active.of(gain.ability) + 1)
  }

  @held.filter(holding => @is_lowest_lost(earlier, holding.gain))
}

pub fn Sheet.is_lowest_lost(self, earlier: Sheet, gain: Gain) -> Bool {
  @active.of(gain.ability) + 1 == gain.rank and earlier.is_active(gain)
}

pub fn Sheet.is_active(self, gain: Gain) -> Bool { gain.rank <= @active.of(gain.ability) }

pub fn Sheet.suspended(self) -> List<Gain> {
  claim every gain: Gain {
    result.count_of(gain) == Int(@has(gain) and not @is_active(gain))
  }

  @held.filter_map(holding => if @is_active(holding.gain) { none } else { holding.gain })
}

// What's legal depends only on what the character holds, and not on how the sheet came to be.
pub proof fn gains_decide(rules: Ruleset, sheet: Sheet, ability: AbilityId, payment: Payment?) {
  require sheet.is_settled(rules)
  claim can_gain(rules, sheet.scores, sheet.held, ability, payment)
    == sheet.may_gain(rules, sheet.next_rank(ability, payment))

  wanted = sheet.next_rank(ability, payment)
  prove every other: Sheet {
    if identical(other.scores, sheet.scores)
        and other.held == sheet.held
        and other.is_settled(rules)
        and other.may_gain(rules, other.next_rank(ability, payment)) {
      sheet.may_gain(rules, wanted)
    }
  } by {
    prerequisites.gaining_loses_nothing(rules, sheet.scores, other.active, sheet.active, wanted)
  }
}

// No class is kept in effect by a pick that depends on it. Strike out every pick that a class rank,
// or a higher one, paid for. If that rank was in effect, it can still be earned from the rest.
pub proof fn class_stands_without_its_picks(rules: Ruleset, sheet: Sheet, class: Gain) {
  require sheet.is_settled(rules), sheet.is_active(class)

  spec rest = sheet.held.filter(holding => not is_paid_by(holding, class))
  claim every earned: Ranks {
    if prerequisites.leaves_none_out(rules, sheet.scores, rest, earned) {
      earned.of(class.ability) >= class.rank
    }
  }
}

spec fn is_paid_by(holding: Holding, class: Gain) -> Bool {
  holding.payment is some(payment)
    and payment.sponsor is some(payer)
    and payer.ability == class.ability
    and payer.rank >= class.rank
}

proof fn stays_numbered(held: [Holding], gone: Gain) {
  require is_numbered(held), gone.rank == ranks_among(held, gone.ability)
  claim is_numbered(held.filter(holding => holding.gain != gone))

  rest = held.filter(holding => holding.gain != gone)
  prove every gain: Gain {
    times_among(rest, gain) == Int(1 <= gain.rank <= ranks_among(rest, gain.ability))
  } by {
    counts_without(held, gone, gain)
  }
}

proof fn counts_without(held: [Holding], gone: Gain, other: Gain) {
  spec rest = held.filter(holding => holding.gain != gone)
  claim times_among(rest, other) == if other == gone { 0 } else { times_among(held, other) }
  claim ranks_among(rest, other.ability)
    == ranks_among(held, other.ability)
      - if other.ability == gone.ability { times_among(held, gone) } else { 0 }
}
