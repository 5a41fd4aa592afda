// What makes a choice legal, for the claims of src/replay.stet. None of this runs. A choice is
// judged by `held`, which is all that the character had gained before it.
import ./history { Pick }
import ./prerequisites { Gain }
import ./ruleset { AbilityId, Kind, Ruleset, Slot }
import ./sheet { can_gain }
import ./source

spec fn is_a(rules: Ruleset, id: AbilityId, kind: Kind) -> Bool {
  rules.abilities.get(Int(id)) is some(ability) and ability.kind == kind
}

pub spec fn is_skill_or_talent(rules: Ruleset, id: AbilityId) -> Bool {
  is_a(rules, id, :skill) or is_a(rules, id, :talent)
}

// A pick from `group` can pay for this ability.
pub spec fn fits(rules: Ruleset, id: AbilityId, group: Text) -> Bool {
  is_skill_or_talent(rules, id) and rules.abilities[id].groups.has(group)
}

pub spec fn may_take_class(rules: Ruleset, held: [Gain], name: Str) -> Bool {
  rules.find(name) is some(class) and is_a(rules, class, :class) and can_gain(rules, held, class)
}

pub spec fn may_pick(rules: Ruleset, held: [Gain], pick: Pick) -> Bool {
  rules.find(pick.ability) is some(ability)
    and fits(rules, ability, source.key(pick.group))
    and can_gain(rules, held, ability)
}

// How many picks or retrainings of this kind come with a rank of a level or a class.
pub spec fn offered(rules: Ruleset, gain: Gain, slot: Slot) -> Int {
  ability = rules.abilities.get(Int(gain.ability)) else return 0
  ability.offers.sum(offer => if offer.slot == slot and offer.when.includes(gain.rank) {
    offer.count
  } else {
    0
  })
}
