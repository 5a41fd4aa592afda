// What makes a choice legal, for the claims of src/replay.stet. None of this runs. A choice is
// judged by `held`, which is all that the character had gained before it.
import ./history { Choice, Pick, Trade }
import ./prerequisites { Gain }
import ./ruleset { AbilityId, Kind, Ruleset, Slot }
import ./sheet { Sheet, can_gain }
import ./source

spec fn is_a(rules: Ruleset, id: AbilityId, kind: Kind) -> Bool {
  rules.abilities.get(Int(id)) is some(ability) and ability.kind == kind
}

pub spec fn is_skill_or_talent(rules: Ruleset, id: AbilityId) -> Bool {
  is_a(rules, id, :skill) or is_a(rules, id, :talent)
}

// A pick from `group` can pay for this ability.
pub spec fn fits(rules: Ruleset, id: AbilityId, group: Text) -> Bool {
  is_skill_or_talent(rules, id) and rules.abilities[id].groups.has(group)
}

pub spec fn may_take_class(rules: Ruleset, held: [Gain], name: Str) -> Bool {
  rules.find(name) is some(class) and is_a(rules, class, :class) and can_gain(rules, held, class)
}

// The class is judged once the level has been gained.
pub spec fn may_begin_level(rules: Ruleset, sheet: Sheet, class: Str) -> Bool {
  can_gain(rules, sheet.gains, rules.level())
    and may_take_class(rules, sheet.gains + [sheet.next_gain(rules.level())], class)
}

pub spec fn may_pick(rules: Ruleset, held: [Gain], pick: Pick) -> Bool {
  opaque
  rules.find(pick.ability) is some(ability)
    and fits(rules, ability, source.key(pick.group))
    and can_gain(rules, held, ability)
}

// `paid_with` has the group of the pick that paid for each rank.
pub spec fn may_trade(
  rules: Ruleset,
  sheet: Sheet,
  paid_with: Map<Gain, Text>,
  trade: Trade,
) -> Bool {
  opaque
  ability = rules.find(trade.given_up) else return false
  replacement = rules.find(trade.replacement) else return false
  highest = Gain { ability, rank: sheet.taken(ability) }
  is_skill_or_talent(rules, ability)
    and not rules.abilities[ability].is_permanent
    and highest.rank > 0
    and replacement != ability
    and paid_with.get(highest) is some(group)
    and fits(rules, replacement, group)
    and can_gain(rules, sheet.gains.filter(gain => gain != highest), replacement)
}

spec fn excludes(rules: Ruleset, id: AbilityId, other: AbilityId) -> Bool {
  rules.abilities.get(Int(id)) is some(ability) and ability.excludes.has(other)
}

// No rank is above its maximum, and no two abilities exclude each other.
pub spec fn is_within_limits(rules: Ruleset, held: [Gain]) -> Bool {
  every gain in held {
    rules.abilities.get(Int(gain.ability)) is some(ability)
      and gain.rank <= (ability.highest_rank() else gain.rank)
      and every other in held {
        other == gain
          or not (excludes(rules, gain.ability, other.ability)
            and excludes(rules, other.ability, gain.ability))
      }
  }
}

// How many picks or retrainings of this kind come with a rank of a level or a class.
pub spec fn offered(rules: Ruleset, gain: Gain, slot: Slot) -> Int {
  ability = rules.abilities.get(Int(gain.ability)) else return 0
  ability.offers.sum(offer => if offer.slot == slot and offer.when.includes(gain.rank) {
    offer.count
  } else {
    0
  })
}

pub spec fn slot_for(choice: Choice) -> Slot {
  match choice {
    :pick(pick) => :pick(source.key(pick.group))
    :retrain(_) => :retraining
  }
}

pub spec fn line_of(choice: Choice) -> Int {
  match choice {
    :pick(pick) => pick.line
    :retrain(trade) => trade.line
  }
}
