// What the replay finds. An event holds the facts as they stood then, so that no later gain can
// change how it's explained.
import ./history { Pick, Score, Trade }
import ./holding { Holding }
import ./numbers { Breakdown }
import ./prerequisites { Lacking }
import ./ruleset { AbilityId, Gain, NumberId, Prerequisite, Ruleset, Slot }
import ./sheet { Sheet, times_among }
import ./source { Amount }

pub data Event { line: Int, outcome: Outcome }

pub type Outcome =
  | started(NumberId, Amount, Amount?)  // a score, and its price unless it was rolled
  | unspent_points(Int)
  | gained(Gain, Slot?)
  | traded(Gain, Gain)  // the first for the second
  | refused(Attempt, List<Reason>)
  | stranded(Stranded)
  | weakened(Weakened)
  | restored(Gain)
  | unspent(Slot, Int)

// Ranks of one ability that a retraining has suspended, from `lowest` up to `highest_rank`.
pub data Stranded {
  given_up: Gain,
  lowest: Gain,
  highest_rank: Size,
  unmet: List<UnmetPrerequisite>,
}

// A rank that lost prerequisites in a retraining, but would be suspended anyway. Either it already
// was, or a lower rank is too.
pub data Weakened { given_up: Gain, gain: Gain, unmet: List<UnmetPrerequisite> }

pub spec fn Stranded.covers(self, gain: Gain) -> Bool {
  gain.ability == @lowest.ability and @lowest.rank <= gain.rank <= @highest_rank
}

pub spec fn times_stranded(outcomes: [Outcome], gain: Gain) -> Int {
  outcomes.count(outcome => outcome is :stranded(lost) and lost.covers(gain))
}

// It tells the reader that this ability has lost a prerequisite.
pub spec fn Outcome.exposes(self, ability: AbilityId) -> Bool {
  match self {
    :stranded(lost) => lost.lowest.ability == ability
    :weakened(weak) => weak.gain.ability == ability
    else => false
  }
}

// It reports something that the character really lost between these two sheets.
pub spec fn Outcome.is_true_loss(self, rules: Ruleset, before: Sheet, after: Sheet) -> Bool {
  match self {
    :stranded(lost) => after.has_lost(before, lost.lowest) and not lost.unmet.is_empty()
    :weakened(weak) => any holding in after.held {
      holding.gain == weak.gain
        and prerequisites.loses_prerequisite(
          rules, after.scores, before.active, after.active, holding,
        )
    }
    else => false
  }
}

pub type Attempt = start(Score) | level(Int) | class(Text) | pick(Pick) | retrain(Trade)

pub type Reason =
  | unknown(Text)
  | not_a_class(AbilityId)
  | not_pickable(AbilityId)
  | not_in_group(AbilityId, Text)
  | no_slot(Shortage)
  | not_held(AbilityId)
  | permanent(AbilityId)
  | same_ability
  | at_max(AbilityId, Int)
  | suspended(AbilityId)
  | conflict(AbilityId, AbilityId)
  | unmet(UnmetPrerequisite)
  | no_stat(Text)
  | not_chosen(NumberId)
  | already_started(NumberId, Amount)
  | out_of_range(NumberId, Amount)  // with its highest score
  | too_costly(Amount, Int)         // the price, and the points that were left

pub data Shortage { slot: Slot, allowed: Int, was_class_refused: Bool }

// A prerequisite of `gain` that isn't met, with what each of its options lacks.
pub data UnmetPrerequisite { gain: Gain, lacks: List<Lack> }

pub type Lack = ranks(RankLack) | total(TotalLack)

pub data RankLack { least: Gain, active: Int, taken: Int }

// `before` is the number before the retraining that lowered it, if one has just done so.
pub data TotalLack { number: NumberId, least: Int, now: Breakdown, before: Breakdown? }

pub fn Event.is_violation(self) -> Bool {
  match @outcome {
    :refused(_, _) | :stranded(_) => true
    :started(_, _, _) | :unspent_points(_) => false
    :gained(_, _) | :traded(_, _) | :weakened(_) | :restored(_) | :unspent(_, _) => false
  }
}

// Whether it's listed under the verdict.
pub fn Event.is_finding(self) -> Bool { @is_violation() or @outcome is :weakened(_) }

// Every reason why a character with this sheet can't have this rank, and not just the first.
pub fn reasons_against(rules: Ruleset, current: Sheet, wanted: Holding) -> List<Reason> {
  claim result.is_empty() == current.may_gain(rules, wanted)

  gain = wanted.gain
  ability = rules.abilities[gain.ability]
  var reasons = List<Reason>()
  if ability.highest_rank() is some(highest) and gain.rank > highest {
    reasons.push(:at_max(gain.ability, highest))
  }

  if current.active.of(gain.ability) + 1 < gain.rank { reasons.push(:suspended(gain.ability)) }
  for other in ability.excludes {
    if current.taken(other) > 0 { reasons.push(:conflict(gain.ability, other)) }
  }

  for options in prerequisites.unmet(rules, current.scores, current.active, wanted) {
    reasons.push(:unmet(explain_unmet(rules, current, current, gain, options)))
  }

  reasons
}

// All that a trade took away from the abilities that the character still holds.
pub fn losses(rules: Ruleset, before: Sheet, after: Sheet, given_up: Gain) -> List<Outcome> {
  proved require after.is_settled(rules)
  claim every gain: Gain {
    times_stranded(result, gain) == Int(after.has_lost(before, gain))
  }

  claim every holding in after.held {
    if prerequisites.loses_prerequisite(rules, after.scores, before.active, after.active, holding) {
      result.any(outcome => outcome.exposes(holding.gain.ability))
    }
  }

  claim every outcome in result { outcome.is_true_loss(rules, before, after) }

  strandings = stranded(rules, before, after, given_up).map(each => Outcome.stranded(each))
  weakenings = weakened(rules, before, after, given_up).map(each => Outcome.weakened(each))
  prove every holding in after.held {
    if prerequisites.is_lowest_to_lose(
      rules, after.scores, after.held, before.active, after.active, holding,
    ) {
      (strandings + weakenings).any(outcome => outcome.exposes(holding.gain.ability))
    }
  } by {
    if prerequisites.is_lowest_to_lose(
      rules, after.scores, after.held, before.active, after.active, holding,
    ) {
      prove not prerequisites.has_prerequisites(rules, after.scores, after.active, holding)
    }
  }

  prove every holding in after.held {
    if prerequisites.loses_prerequisite(rules, after.scores, before.active, after.active, holding) {
      (strandings + weakenings).any(outcome => outcome.exposes(holding.gain.ability))
    }
  } by {
    prerequisites.some_rank_is_lowest_to_lose(
      rules, after.scores, after.held, before.active, after.active, holding.gain,
    )
  }

  strandings + weakenings
}

// Every ability that was in effect before a trade, and has a suspended rank because of it.
fn stranded(rules: Ruleset, before: Sheet, after: Sheet, given_up: Gain) -> List<Stranded> {
  // Each rank that was lost is reported once, and no other is.
  claim every gain: Gain {
    result.count(lost => lost.covers(gain)) == Int(after.has_lost(before, gain))
  }

  // No report is empty, and each names the trade and a prerequisite that's missing.
  claim every lost in result { lost.covers(lost.lowest) and lost.given_up == given_up }
  claim if after.is_settled(rules) {
    every lost in result { not lost.unmet.is_empty() }
  }

  lowest_ranks = after.lowest_lost(before)
  reports = lowest_ranks.map(lowest => Stranded {
    given_up,
    lowest: lowest.gain,
    highest_rank: min(before.active.of(lowest.gain.ability), after.taken(lowest.gain.ability)),
    unmet: prerequisites.unmet(rules, after.scores, after.active, lowest)
      .map(options => explain_unmet(rules, before, after, lowest.gain, options)),
  })

  prove every lowest in lowest_ranks {
    after.has_lost(before, lowest.gain)
      and lowest.gain.rank == after.active.of(lowest.gain.ability) + 1
  }

  prove every gain: Gain {
    reports.count(lost => lost.covers(gain)) == Int(after.has_lost(before, gain))
  } by {
    spec first = Gain { ability: gain.ability, rank: after.active.of(gain.ability) + 1 }

    // Only the report that begins at `first` can cover a rank of this ability.
    prove every at, lost in reports {
      lost.covers(gain) == (after.has_lost(before, gain) and lowest_ranks[at].gain == first)
    }

    covered_once(reports, lowest_ranks, gain, first, after.has_lost(before, gain))
  }

  reports
}

// The prerequisites that a trade took away, other than those that `stranded` names.
fn weakened(rules: Ruleset, before: Sheet, after: Sheet, given_up: Gain) -> List<Weakened> {
  proved require after.is_settled(rules)
  claim every weak in result {
    any holding in after.held {
      holding.gain == weak.gain
        and prerequisites.loses_prerequisite(
          rules, after.scores, before.active, after.active, holding,
        )
    }
  }

  claim every holding in after.held {
    if not after.is_active(holding.gain)
        and prerequisites.is_lowest_to_lose(
          rules, after.scores, after.held, before.active, after.active, holding,
        ) {
      after.has_lost(before, holding.gain) or result.any(weak => weak.gain == holding.gain)
    }
  }

  found = prerequisites.unmet_at_lowest_ranks(rules, after.scores, after.active, after.held)
  prove prerequisites.are_supported(rules, after.scores, after.held, after.active)
  proof prerequisites.finds_each_loss(
    rules, after.scores, after.held, before.active, after.active, found,
  )
  found
    .filter(lacking => not after.is_lowest_lost(before, lacking.gain))
    .map(lacking => Weakened {
      given_up,
      gain: lacking.gain,
      unmet: lost_since(rules, before, after, lacking),
    })
    .filter(weak => not weak.unmet.is_empty())
}

// Those of a rank's unmet prerequisites that were met before a trade.
fn lost_since(
  rules: Ruleset,
  before: Sheet,
  after: Sheet,
  lacking: Lacking,
) -> List<UnmetPrerequisite> {
  claim result.is_empty() == not lacking.was_met(rules, after.scores, before.active)

  lacking.unmet
    .filter(options => prerequisites.is_met(rules, after.scores, before.active, options))
    .map(options => explain_unmet(rules, before, after, lacking.gain, options))
}

// The prerequisites that keep ranks suspended on this sheet.
pub fn why_suspended(rules: Ruleset, current: Sheet) -> List<UnmetPrerequisite> {
  prerequisites.unmet_at_lowest_ranks(rules, current.scores, current.active, current.held).flat_map(
    lacking => lacking.unmet.map(
      options => explain_unmet(rules, current, current, lacking.gain, options)
    )
  )
}

fn explain_unmet(
  rules: Ruleset,
  earlier: Sheet,
  current: Sheet,
  gain: Gain,
  options: Prerequisite,
) -> UnmetPrerequisite {
  lacks = options.map(test => match test {
    :ranks(least) => {
      active = current.active.of(least.ability)
      Lack.ranks(RankLack { least, active, taken: current.taken(least.ability) })
    }
    :total(number, least) => {
      now = numbers.explain(rules, current.scores, current.active, number)
      before = numbers.explain(rules, earlier.scores, earlier.active, number)
      Lack.total(TotalLack {
        number,
        least,
        now,
        before: if before.total > now.total { before } else { none },
      })
    }
  })

  UnmetPrerequisite { gain, lacks }
}

proof fn covered_once(
  reports: [Stranded],
  lowest_ranks: [Holding],
  gain: Gain,
  first: Gain,
  is_lost: Bool,
) {
  require reports.size == lowest_ranks.size
  require every at, lost in reports {
    lost.covers(gain) == (is_lost and lowest_ranks[at].gain == first)
  }

  claim reports.count(lost => lost.covers(gain))
    == if is_lost { times_among(lowest_ranks, first) } else { 0 }

  if reports.size > 0 {
    covered_once(
      reports[..reports.size - 1],
      lowest_ranks[..reports.size - 1],
      gain,
      first,
      is_lost,
    )
  }
}
