// How many ranks a character has in each ability.
import ./ruleset { AbilityId }

// Each pick looks up every rank on the sheet, which is much faster in a list than in a map. The
// list is in pages so that a trade, which copies it, isn't slow in a game with very many abilities.
pub type Ranks { pages: List<List<Size>> }

const page_size = 256

pub fn Ranks.new() -> Ranks { Ranks { pages: [] } }

pub fn Ranks.of(self, ability: AbilityId) -> Size {
  page = @pages.get(Int(ability) / page_size) else return 0
  page.get(Int(ability) % page_size) else 0
}

pub fn Ranks.set(edit self, ability: AbilityId, rank: Size) {
  claim every other: AbilityId {
    @of(other) == if other == ability { rank } else { (old self).of(other) }
  }

  (number, at) = (Int(ability) / page_size, Int(ability) % page_size)
  if number >= @pages.size { @pages.grow_to(number + 1, []) }
  edit page = @pages[number]
  if at >= page.size { page.grow_to(at + 1, 0) }
  page[at] = rank
}

pub spec fn Ranks.is_within(self, other: Ranks) -> Bool {
  every ability: AbilityId { @of(ability) <= other.of(ability) }
}
