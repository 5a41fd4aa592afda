import ./ranks { Ranks }
import ./ruleset { AbilityId, Ruleset }

pub fn id_of(rules: Ruleset, name: Str) -> AbilityId { rules.find(name) else panic("no {name}") }

// One rank for each time that a name appears in `names`.
pub fn ranks_in(rules: Ruleset, names: Str) -> Ranks {
  var found = Ranks.new()
  for name in names.words() {
    found.set(id_of(rules, name), found.of(id_of(rules, name)) + 1)
  }

  found
}
