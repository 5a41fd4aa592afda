// What a character has, and what stands in the way of the next rank of an ability. A gain that's
// on the sheet but isn't active is suspended.
import ./prerequisites { Sponsors }
import ./ranks { Ranks }
import ./ruleset { AbilityId, Gain, Prerequisite, Ruleset }

pub type Sheet {
  pub readonly gains: List<Gain>,   // in the order they were made
  pub readonly sponsors: Sponsors,  // of those that a class paid for
  pub readonly active: Ranks,       // the ranks that give bonuses and meet prerequisites
}
  // The ranks of an ability run from 1 with no gaps or repeats, and only those can be in effect.
  claim is_numbered(@gains)
  claim every ability: AbilityId { @active.of(ability) <= ranks_among(@gains, ability) }

  // A rank that's given up leaves no sponsor behind, for when it's gained again.
  claim every gain: Gain {
    if @sponsors.has(gain) { @gains.has(gain) }
  }

pub spec fn ranks_among(gains: [Gain], ability: AbilityId) -> Int {
  gains.count(gain => gain.ability == ability)
}

spec fn is_numbered(gains: [Gain]) -> Bool {
  every gain: Gain {
    gains.count_of(gain) == Int(1 <= gain.rank <= ranks_among(gains, gain.ability))
  }
}

pub type Obstacle = at_max(Int) | suspended | conflict(AbilityId) | unmet(Prerequisite)

// The active ranks are just those that could be earned, one at a time, starting from nothing. That
// makes them the smallest set that leaves out no gain whose prerequisites are met.
pub spec fn Sheet.is_settled(self, rules: Ruleset) -> Bool {
  opaque
  prerequisites.leaves_none_out(rules, @gains, @sponsors, @active)
    and (every other: Ranks {
      if prerequisites.leaves_none_out(rules, @gains, @sponsors, other) { @active.is_within(other) }
    })
    and every gain in @gains {
      if @is_active(gain) {
        prerequisites.has_prerequisites(rules, @active, gain, @sponsors.get(gain))
      }
    }
}

pub spec fn Sheet.may_gain(self, rules: Ruleset, gain: Gain, sponsor: Gain?) -> Bool {
  ability = rules.abilities.get(Int(gain.ability)) else return false
  if ability.highest_rank() is some(highest) and gain.rank > highest { return false }
  @active.of(gain.ability) >= gain.rank - 1
    and prerequisites.has_prerequisites(rules, @active, gain, sponsor)
    and every held in @gains { not ability.excludes.has(held.ability) }
}

pub spec fn Sheet.holds(self, held: [Gain], sponsors: Sponsors) -> Bool {
  @gains == held and every gain in held { @sponsors.get(gain) == sponsors.get(gain) }
}

// A character who holds just these gains, with these sponsors, may gain the next rank of `ability`.
pub spec fn can_gain(
  rules: Ruleset,
  held: [Gain],
  sponsors: Sponsors,
  ability: AbilityId,
  sponsor: Gain?,
) -> Bool {
  opaque
  any sheet: Sheet {
    sheet.holds(held, sponsors)
      and sheet.is_settled(rules)
      and sheet.may_gain(rules, sheet.next_gain(ability), sponsor)
  }
}

pub fn Sheet.new() -> Sheet {
  claim every rules: Ruleset { result.is_settled(rules) }

  Sheet { gains: [], sponsors: Map(), active: Ranks.new() }
}

pub fn Sheet.taken(self, ability: AbilityId) -> Size {
  @gains.count(gain => gain.ability == ability)
}

pub fn Sheet.next_gain(self, ability: AbilityId) -> Gain {
  Gain { ability, rank: @taken(ability) + 1 }
}

// Every reason why the character can't have this gain now, and not just the first.
pub fn Sheet.obstacles(self, rules: Ruleset, gain: Gain, sponsor: Gain?) -> List<Obstacle> {
  claim result.is_empty() == @may_gain(rules, gain, sponsor)

  ability = rules.abilities[gain.ability]
  var found = List<Obstacle>()
  if ability.highest_rank() is some(highest) and gain.rank > highest {
    found.push(:at_max(highest))
  }

  if @active.of(gain.ability) + 1 < gain.rank { found.push(:suspended) }
  for other in ability.excludes {
    if @taken(other) > 0 { found.push(:conflict(other)) }
  }

  for options in prerequisites.unmet(rules, @active, gain, sponsor) { found.push(:unmet(options)) }
  found
}

// This also ends any suspension that the gain makes good.
pub fn Sheet.add(edit self, rules: Ruleset, gain: Gain, sponsor: Gain?) {
  proved require gain == @next_gain(gain.ability)
  claim @gains == old @gains + [gain]
  claim every other: Gain {
    @sponsors.get(other) == if other == gain { sponsor } else { (old @sponsors).get(other) }
  }

  claim if (old self).is_settled(rules) { @is_settled(rules) }

  // A gain suspends nothing, and a legal one takes effect.
  claim (old @active).is_within(@active)
  claim if (old self).may_gain(rules, gain, sponsor) { @is_active(gain) }

  spec before = @active
  @gains.push(gain)
  if sponsor is some(payer) { @sponsors[gain] = payer }
  @active = prerequisites.settle(rules, @gains, @sponsors, @active)
  prove every held in @gains {
    if prerequisites.has_prerequisites(rules, before, held, @sponsors.get(held)) {
      prerequisites.has_prerequisites(rules, @active, held, @sponsors.get(held))
    }
  } by {
    prerequisites.gaining_loses_nothing(rules, before, @active, held, @sponsors.get(held))
  }
}

// The sheet with one gain gone, and all that depended on it suspended.
pub fn Sheet.without(self, rules: Ruleset, gone: Gain) -> Sheet {
  proved require gone.rank == @taken(gone.ability)
  claim result.holds(@gains.filter(gain => gain != gone), @sponsors)
  claim result.is_settled(rules)

  gains = @gains.filter(gain => gain != gone)
  proof stays_numbered(@gains, gone)
  var sponsors = copy @sponsors
  _ = sponsors.swap_remove(gone)
  Sheet { gains, sponsors, active: prerequisites.settle(rules, gains, sponsors, Ranks.new()) }
}

// The character still holds this rank, which was in effect on the `earlier` sheet and isn't now.
pub spec fn Sheet.has_lost(self, earlier: Sheet, gain: Gain) -> Bool {
  @gains.has(gain) and earlier.is_active(gain) and not @is_active(gain)
}

pub spec fn Sheet.has_lost_any(self, earlier: Sheet) -> Bool {
  any gain in @gains { @has_lost(earlier, gain) }
}

pub spec fn Sheet.is_all_active(self) -> Bool {
  every gain in @gains { @is_active(gain) }
}

// For each ability that has had a rank suspended since `earlier`, the lowest such rank.
pub fn Sheet.lowest_lost(self, earlier: Sheet) -> List<Gain> {
  claim every gain: Gain {
    result.count_of(gain)
      == Int(@has_lost(earlier, gain) and gain.rank == @active.of(gain.ability) + 1)
  }

  @gains.filter(gain => @is_lowest_lost(earlier, gain))
}

pub fn Sheet.is_lowest_lost(self, earlier: Sheet, gain: Gain) -> Bool {
  @active.of(gain.ability) + 1 == gain.rank and earlier.is_active(gain)
}

pub fn Sheet.is_active(self, gain: Gain) -> Bool { gain.rank <= @active.of(gain.ability) }

pub fn Sheet.suspended(self) -> List<Gain> {
  claim every gain: Gain {
    result.count_of(gain) == Int(@gains.has(gain) and not @is_active(gain))
  }

  @gains.filter(gain => not @is_active(gain))
}

// What's legal depends only on what the character holds, and not on how the sheet came to be.
pub proof fn gains_decide(
  rules: Ruleset,
  sheet: Sheet,
  sponsors: Sponsors,
  ability: AbilityId,
  sponsor: Gain?,
) {
  require sheet.is_settled(rules), sheet.holds(sheet.gains, sponsors)
  claim can_gain(rules, sheet.gains, sponsors, ability, sponsor)
    == sheet.may_gain(rules, sheet.next_gain(ability), sponsor)

  gain = sheet.next_gain(ability)
  prove every other: Sheet {
    if other.holds(sheet.gains, sponsors)
        and other.is_settled(rules)
        and other.may_gain(rules, other.next_gain(ability), sponsor) {
      sheet.may_gain(rules, gain, sponsor)
    }
  } by {
    prerequisites.gaining_loses_nothing(rules, other.active, sheet.active, gain, sponsor)
  }
}

// No class is kept in effect by a pick that depends on it. Strike out every pick that a class rank,
// or a higher one, paid for. If that rank was in effect, it can still be earned from the rest.
pub proof fn class_stands_without_its_picks(rules: Ruleset, sheet: Sheet, class: Gain) {
  require sheet.is_settled(rules), sheet.is_active(class)

  spec rest = sheet.gains.filter(gain => not sheet.is_paid_by(gain, class))
  claim every earned: Ranks {
    if prerequisites.leaves_none_out(rules, rest, sheet.sponsors, earned) {
      earned.of(class.ability) >= class.rank
    }
  }
}

spec fn Sheet.is_paid_by(self, gain: Gain, class: Gain) -> Bool {
  @sponsors.get(gain) is some(payer) and payer.ability == class.ability and payer.rank >= class.rank
}

proof fn stays_numbered(gains: [Gain], gone: Gain) {
  require is_numbered(gains), gone.rank == ranks_among(gains, gone.ability)
  claim is_numbered(gains.filter(gain => gain != gone))

  rest = gains.filter(gain => gain != gone)
  prove every gain: Gain {
    rest.count_of(gain) == Int(1 <= gain.rank <= ranks_among(rest, gain.ability))
  } by {
    counts_without(gains, gone, gain)
  }
}

proof fn counts_without(gains: [Gain], gone: Gain, other: Gain) {
  claim gains.filter(gain => gain != gone).count_of(other)
    == if other == gone { 0 } else { gains.count_of(other) }
  claim ranks_among(gains.filter(gain => gain != gone), other.ability)
    == ranks_among(gains, other.ability)
      - if other.ability == gone.ability { gains.count_of(gone) } else { 0 }
}
