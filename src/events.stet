// What the replay finds. An event holds the facts as they stood then, so that no later gain can
// change how it's explained.
import ./history { Pick }
import ./numbers { Breakdown }
import ./prerequisites { Gain }
import ./ruleset { AbilityId, Need, NumberId, Ruleset, Slot }
import ./sheet { Sheet }

pub data Event { line: Int, outcome: Outcome }

pub type Outcome = gained(Gain, Slot?) | refused(Attempt, List<Reason>) | unspent(Slot, Int)

pub type Attempt = level(Int) | class(Text) | pick(Pick)

pub type Reason =
  | unknown(Text)
  | not_a_class(AbilityId)
  | not_pickable(AbilityId)
  | not_in_group(AbilityId, Text)
  | no_slot(Shortage)
  | at_max(AbilityId, Int)
  | suspended(AbilityId)
  | conflict(AbilityId, AbilityId)
  | unmet(Gain, List<Lack>)  // one lack for each option of the prerequisite

pub data Shortage { slot: Slot, allowed: Int, was_class_refused: Bool }

pub type Lack = ranks(RankLack) | total(TotalLack)

pub data RankLack { ability: AbilityId, least: Int, active: Int }

pub data TotalLack { number: NumberId, least: Int, now: Breakdown }

pub fn Event.is_violation(self) -> Bool {
  match @outcome {
    :refused(_, _) => true
    :gained(_, _) | :unspent(_, _) => false
  }
}

// Why a character with this sheet can't have `gain`.
pub fn reasons_against(rules: Ruleset, current: Sheet, gain: Gain) -> List<Reason> {
  current.obstacles(rules, gain).map(obstacle => match obstacle {
    :at_max(highest) => Reason.at_max(gain.ability, highest)
    :suspended => Reason.suspended(gain.ability)
    :conflict(other) => Reason.conflict(gain.ability, other)
    :unmet(need) => Reason.unmet(gain, lacks(rules, current, need))
  })
}

fn lacks(rules: Ruleset, current: Sheet, need: Need) -> List<Lack> {
  need.options.map(test => match test {
    :ranks(ability, least) =>
      Lack.ranks(RankLack { ability, least, active: current.active.of(ability) })
    :total(number, least) =>
      Lack.total(TotalLack { number, least, now: numbers.explain(rules, current.active, number) })
  })
}
