// What a character has, and what stands in the way of the next rank of an ability. A gain that's
// on the sheet but isn't active is suspended.
import ./prerequisites { Gain }
import ./ranks { Ranks }
import ./ruleset { AbilityId, Need, Ruleset }

pub type Sheet {
  pub readonly gains: List<Gain>,  // in the order they were made
  pub readonly active: Ranks,      // the ranks that give bonuses and meet prerequisites
}

pub type Obstacle = at_max(Int) | suspended | conflict(AbilityId) | unmet(Need)

// The active ranks are just those that could be earned, one at a time, starting from nothing. That
// makes them the smallest set that leaves out no gain whose prerequisites are met.
pub spec fn Sheet.is_settled(self, rules: Ruleset) -> Bool {
  prerequisites.leaves_none_out(rules, @gains, @active) and every other: Ranks {
    if prerequisites.leaves_none_out(rules, @gains, other) { @active.is_within(other) }
  }
}

pub spec fn Sheet.may_gain(self, rules: Ruleset, gain: Gain) -> Bool {
  ability = rules.abilities.get(Int(gain.ability)) else return false
  if ability.highest_rank() is some(highest) and gain.rank > highest { return false }
  @active.of(gain.ability) >= gain.rank - 1
    and prerequisites.has_prerequisites(rules, @active, gain)
    and every held in @gains { not ability.excludes.has(held.ability) }
}

pub fn Sheet.new() -> Sheet {
  claim every rules: Ruleset { result.is_settled(rules) }

  Sheet { gains: [], active: Ranks.new() }
}

pub fn Sheet.taken(self, ability: AbilityId) -> Size {
  @gains.count(gain => gain.ability == ability)
}

pub fn Sheet.next_gain(self, ability: AbilityId) -> Gain {
  Gain { ability, rank: @taken(ability) + 1 }
}

// Every reason why the character can't have this gain now, and not just the first.
pub fn Sheet.obstacles(self, rules: Ruleset, gain: Gain) -> List<Obstacle> {
  claim result.is_empty() == @may_gain(rules, gain)

  ability = rules.abilities[gain.ability]
  var found = List<Obstacle>()
  if ability.highest_rank() is some(highest) and gain.rank > highest {
    found.push(:at_max(highest))
  }

  if @active.of(gain.ability) + 1 < gain.rank { found.push(:suspended) }
  for other in ability.excludes {
    if @taken(other) > 0 { found.push(:conflict(other)) }
  }

  for need in prerequisites.unmet(rules, @active, gain) { found.push(:unmet(need)) }
  found
}

// This also ends any suspension that the gain makes good.
pub fn Sheet.add(edit self, rules: Ruleset, gain: Gain) {
  claim @gains == old @gains + [gain]
  claim if (old self).is_settled(rules) { @is_settled(rules) }

  @gains.push(gain)
  @active = prerequisites.settle(rules, @gains, @active)
}

// The sheet with one gain gone, and all that depended on it suspended.
pub fn Sheet.without(self, rules: Ruleset, gone: Gain) -> Sheet {
  claim result.gains == @gains.filter(gain => gain != gone)
  claim result.is_settled(rules)
  claim every gain in result.gains {
    if gain.rank > 0 and result.is_active(gain) {
      prerequisites.has_prerequisites(rules, result.active, gain)
    }
  }

  gains = @gains.filter(gain => gain != gone)
  Sheet { gains, active: prerequisites.settle(rules, gains, Ranks.new()) }
}

// For each ability that has had a rank suspended since `earlier`, the lowest such rank.
pub fn Sheet.lowest_lost(self, earlier: Sheet) -> List<Gain> {
  @gains.filter(
    gain => @active.of(gain.ability) + 1 == gain.rank
      and gain.rank <= earlier.active.of(gain.ability)
  )
}

pub fn Sheet.is_active(self, gain: Gain) -> Bool { gain.rank <= @active.of(gain.ability) }

pub fn Sheet.suspended(self) -> List<Gain> { @gains.filter(gain => not @is_active(gain)) }
