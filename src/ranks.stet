// How many ranks a character has in each ability.
import ./ruleset { AbilityId }

pub type Ranks { by_ability: Map<AbilityId, Size> }

pub fn Ranks.new() -> Ranks { Ranks { by_ability: Map() } }

pub fn Ranks.of(self, ability: AbilityId) -> Size { @by_ability.get(ability) else 0 }

pub fn Ranks.set(edit self, ability: AbilityId, rank: Size) { @by_ability[ability] = rank }

pub spec fn Ranks.is_within(self, other: Ranks) -> Bool {
  every ability: AbilityId { @of(ability) <= other.of(ability) }
}
