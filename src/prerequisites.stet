// Decides which prerequisites are met, and so which of a character's gains are in effect.
import ./numbers
import ./ranks { Ranks }
import ./ruleset { AbilityId, Need, Prerequisite, Ruleset, Test }

// One rank of one ability.
pub data Gain { ability: AbilityId, rank: Size }

spec fn holds(rules: Ruleset, ranks: Ranks, test: Test) -> Bool {
  match test {
    :ranks(ability, least) => ranks.of(ability) >= least
    :total(number, least) => numbers.due_total(rules, ranks, number) >= least
  }
}

spec fn satisfies(rules: Ruleset, ranks: Ranks, need: Need, rank: Size) -> Bool {
  if need.when.includes(rank) {
    any test in need.options { holds(rules, ranks, test) }
  } else {
    true
  }
}

pub spec fn has_prerequisites(rules: Ruleset, ranks: Ranks, gain: Gain) -> Bool {
  ability = rules.abilities.get(Int(gain.ability)) else return false
  every need in ability.needs { satisfies(rules, ranks, need, gain.rank) }
}

// One of the prerequisites of `gain` was met, and no longer is.
pub spec fn loses_one(rules: Ruleset, earlier: Ranks, later: Ranks, gain: Gain) -> Bool {
  ability = rules.abilities.get(Int(gain.ability)) else return false
  any need in ability.needs {
    satisfies(rules, earlier, need, gain.rank) and not satisfies(rules, later, need, gain.rank)
  }
}

spec fn is_needed_below(rules: Ruleset, gain: Gain, options: Prerequisite) -> Bool {
  ability = rules.abilities.get(Int(gain.ability)) else return false
  any need in ability.needs {
    need.options == options and need.when.first_rank() is some(first) and first < gain.rank
  }
}

// As `loses_one`, for a prerequisite that no lower rank has.
pub spec fn loses_own(rules: Ruleset, earlier: Ranks, later: Ranks, gain: Gain) -> Bool {
  ability = rules.abilities.get(Int(gain.ability)) else return false
  any need in ability.needs {
    not is_needed_below(rules, gain, need.options)
      and satisfies(rules, earlier, need, gain.rank)
      and not satisfies(rules, later, need, gain.rank)
  }
}

// No gain is left out that's the next rank of its ability and has its prerequisites.
pub spec fn leaves_none_out(rules: Ruleset, gains: [Gain], ranks: Ranks) -> Bool {
  every gain in gains {
    not (ranks.of(gain.ability) + 1 == gain.rank and has_prerequisites(rules, ranks, gain))
  }
}

fn passes(rules: Ruleset, ranks: Ranks, test: Test) -> Bool {
  claim result == holds(rules, ranks, test)

  match test {
    :ranks(ability, least) => ranks.of(ability) >= least
    :total(number, least) => numbers.total(rules, ranks, number) >= least
  }
}

fn is_met(rules: Ruleset, ranks: Ranks, need: Need, rank: Size) -> Bool {
  claim result == satisfies(rules, ranks, need, rank)

  not need.when.includes(rank) or need.options.any(test => passes(rules, ranks, test))
}

// The prerequisites of `gain` that a character with these ranks doesn't meet.
pub fn unmet(rules: Ruleset, ranks: Ranks, gain: Gain) -> List<Prerequisite> {
  claim result.is_empty() == has_prerequisites(rules, ranks, gain)

  var found = Set<Prerequisite>()
  for need in rules.abilities[gain.ability].needs {
    if not is_met(rules, ranks, need, gain.rank) { found.add(need.options) }
  }

  found.keys()
}

// Those that no lower rank has too. Asking this of every rank finds each unmet prerequisite once.
pub fn first_unmet(rules: Ruleset, ranks: Ranks, gain: Gain) -> List<Prerequisite> {
  needs = rules.abilities[gain.ability].needs
  var found = Set<Prerequisite>()
  for need in needs {
    if need.when.first_rank() == gain.rank and not is_met(rules, ranks, need, gain.rank) {
      found.add(need.options)
    }
  }

  if found.is_empty() { return [] }
  lower = needs.filter(need => need.when.first_rank() is some(first) and first < gain.rank)
  written_below = Set.of(lower.map(need => need.options))
  found.keys().filter(options => not written_below.has(options))
}

// Those of `first_unmet` that the `earlier` ranks met.
pub fn newly_unmet(rules: Ruleset, earlier: Ranks, later: Ranks, gain: Gain) -> List<Prerequisite> {
  claim result.is_empty() == not loses_own(rules, earlier, later, gain)

  first_unmet(rules, later, gain)
    .filter(options => options.any(test => passes(rules, earlier, test)))
}

// Whether `gain` is the next rank of its ability, and has all of its prerequisites.
fn is_ready(rules: Ruleset, ranks: Ranks, gain: Gain) -> Bool {
  claim result
    == (ranks.of(gain.ability) + 1 == gain.rank and has_prerequisites(rules, ranks, gain))

  ranks.of(gain.ability) + 1 == gain.rank
    and rules.abilities[gain.ability].needs.all(need => is_met(rules, ranks, need, gain.rank))
}

// Puts gains into effect, on top of `start`, until none is ready. Each is judged only by those that
// are already in effect, so none can hold itself up. Dropping the unsupported ones from the full
// list instead would miss a talent whose own bonus meets its prerequisite.
pub fn settle(rules: Ruleset, gains: [Gain], take start: Ranks) -> Ranks {
  claim leaves_none_out(rules, gains, result)

  // It's the smallest such answer, which rules out a ring of gains that only support each other.
  claim every other: Ranks {
    if (old start).is_within(other) and leaves_none_out(rules, gains, other) {
      result.is_within(other)
    }
  }

  // Nothing is put into effect without its prerequisites.
  claim every gain in gains {
    if (old start).of(gain.ability) < gain.rank <= result.of(gain.ability) {
      has_prerequisites(rules, result, gain)
    }
  }

  // Nothing is taken out of effect, and only these gains are put into it.
  claim only_adds(gains, old start, result)

  spec first = start
  var ranks = start
  loop {
    var has_changed = false
    for at, gain in gains {
      // All that is in effect so far was earned, and `stays_earned` shows that each step keeps it
      // so.
      invariant is_earned(rules, gains, first, ranks)
      invariant has_changed or leaves_none_out(rules, gains[..at], ranks)

      if is_ready(rules, ranks, gain) {
        spec before = ranks
        ranks.set(gain.ability, gain.rank)
        proof stays_earned(rules, gains, first, before, ranks, gain)
        has_changed = true
      }
    }

    if not has_changed { return ranks }
  }
}

spec fn only_adds(gains: [Gain], start: Ranks, ranks: Ranks) -> Bool {
  start.is_within(ranks) and every ability: AbilityId {
    ranks.of(ability) == start.of(ability) or gains.has(Gain { ability, rank: ranks.of(ability) })
  }
}

spec fn is_earned(rules: Ruleset, gains: [Gain], start: Ranks, ranks: Ranks) -> Bool {
  (every other: Ranks {
    if start.is_within(other) and leaves_none_out(rules, gains, other) { ranks.is_within(other) }
  })
    and every gain in gains {
      if start.of(gain.ability) < gain.rank <= ranks.of(gain.ability) {
        has_prerequisites(rules, ranks, gain)
      }
    }
}

proof fn stays_earned(
  rules: Ruleset,
  gains: [Gain],
  start: Ranks,
  before: Ranks,
  after: Ranks,
  gain: Gain,
) {
  require is_earned(rules, gains, start, before), gains.has(gain)
  require before.of(gain.ability) + 1 == gain.rank, has_prerequisites(rules, before, gain)
  require every id: AbilityId {
    after.of(id) == if id == gain.ability { gain.rank } else { before.of(id) }
  }

  claim is_earned(rules, gains, start, after)

  prove every other: Ranks {
    if start.is_within(other) and leaves_none_out(rules, gains, other) { after.is_within(other) }
  } by {
    gaining_loses_nothing(rules, before, other, gain)
  }
}

// Gaining ranks never takes a prerequisite away.
pub proof fn gaining_loses_nothing(rules: Ruleset, fewer: Ranks, more: Ranks, gain: Gain) {
  claim if fewer.is_within(more) and has_prerequisites(rules, fewer, gain) {
    has_prerequisites(rules, more, gain)
  }

  if fewer.is_within(more) {
    prove every test: Test {
      if holds(rules, fewer, test) { holds(rules, more, test) }
    } by {
      if test is :total(number, _) { numbers.total_only_grows(rules, fewer, more, number) }
    }
  }
}

// A lost prerequisite is lost by the lowest rank that has it, too.
pub proof fn some_rank_loses_own(rules: Ruleset, earlier: Ranks, later: Ranks, gain: Gain) {
  require loses_one(rules, earlier, later, gain)
  claim any lower: Gain {
    lower.ability == gain.ability
      and 1 <= lower.rank <= gain.rank
      and loses_own(rules, earlier, later, lower)
  }

  need = rules.abilities[gain.ability].needs.first_where(
    each => satisfies(rules, earlier, each, gain.rank)
      and not satisfies(rules, later, each, gain.rank)
  ) else return
  rank = need.when.first_rank() else return
  prove loses_own(rules, earlier, later, Gain { ability: gain.ability, rank })
}
