// How many ranks a character has in each ability.
import ./ruleset { AbilityId }

// A list is much faster than a map here, and each pick looks up every rank on the sheet.
pub type Ranks { by_ability: List<Size> }

pub fn Ranks.new() -> Ranks { Ranks { by_ability: [] } }

pub fn Ranks.of(self, ability: AbilityId) -> Size { @by_ability.get(Int(ability)) else 0 }

pub fn Ranks.set(edit self, ability: AbilityId, rank: Size) {
  claim every other: AbilityId {
    @of(other) == if other == ability { rank } else { (old self).of(other) }
  }

  if Int(ability) >= @by_ability.size { @by_ability.grow_to(Int(ability) + 1, 0) }
  @by_ability[Int(ability)] = rank
}

pub spec fn Ranks.is_within(self, other: Ranks) -> Bool {
  every ability: AbilityId { @of(ability) <= other.of(ability) }
}
