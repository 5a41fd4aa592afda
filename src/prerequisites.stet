// Decides which prerequisites are met, and so which of a character's gains are in effect.
import ./holding { Holding }
import ./numbers
import ./ranks { Ranks }
import ./ruleset { AbilityId, Gain, Need, Prerequisite, Ruleset, Test }

spec fn holds(rules: Ruleset, ranks: Ranks, test: Test) -> Bool {
  match test {
    :ranks(least) => ranks.of(least.ability) >= least.rank
    :total(number, least) => numbers.due_total(rules, ranks, number) >= least
  }
}

spec fn satisfies(rules: Ruleset, ranks: Ranks, need: Need, rank: Size) -> Bool {
  if need.when.includes(rank) {
    any test in need.options { holds(rules, ranks, test) }
  } else {
    true
  }
}

spec fn meets(rules: Ruleset, ranks: Ranks, options: Prerequisite) -> Bool {
  any test in options { holds(rules, ranks, test) }
}

pub spec fn has_prerequisites(rules: Ruleset, ranks: Ranks, holding: Holding) -> Bool {
  ability = rules.abilities.get(Int(holding.gain.ability)) else return false
  (every need in ability.needs { satisfies(rules, ranks, need, holding.gain.rank) })
    and if holding.payment is some(payment) and payment.sponsor is some(class) {
      ranks.of(class.ability) >= class.rank
    }
}

// The rank has this prerequisite, by a line of the ruleset or by its sponsor.
spec fn is_needed(rules: Ruleset, holding: Holding, options: Prerequisite) -> Bool {
  ability = rules.abilities.get(Int(holding.gain.ability)) else return false
  (any need in ability.needs {
    need.when.includes(holding.gain.rank) and need.options == options
  })
    or (holding.payment is some(payment)
      and payment.sponsor is some(class)
      and options == [:ranks(class)])
}

spec fn is_needed_below(
  rules: Ruleset,
  held: [Holding],
  gain: Gain,
  options: Prerequisite,
) -> Bool {
  any lower in held {
    lower.gain.ability == gain.ability
      and lower.gain.rank < gain.rank
      and is_needed(rules, lower, options)
  }
}

// One of the rank's prerequisites was met, and no longer is.
pub spec fn loses_one(rules: Ruleset, earlier: Ranks, later: Ranks, holding: Holding) -> Bool {
  any options: Prerequisite {
    is_needed(rules, holding, options)
      and meets(rules, earlier, options)
      and not meets(rules, later, options)
  }
}

// The same, for a prerequisite that no lower rank has.
pub spec fn loses_own(
  rules: Ruleset,
  held: [Holding],
  earlier: Ranks,
  later: Ranks,
  holding: Holding,
) -> Bool {
  any options: Prerequisite {
    is_needed(rules, holding, options)
      and not is_needed_below(rules, held, holding.gain, options)
      and meets(rules, earlier, options)
      and not meets(rules, later, options)
  }
}

// No rank is left out that's the next of its ability and has its prerequisites.
pub spec fn leaves_none_out(rules: Ruleset, held: [Holding], ranks: Ranks) -> Bool {
  every holding in held {
    not (ranks.of(holding.gain.ability) + 1 == holding.gain.rank
      and has_prerequisites(rules, ranks, holding))
  }
}

fn passes(rules: Ruleset, ranks: Ranks, test: Test) -> Bool {
  claim result == holds(rules, ranks, test)

  match test {
    :ranks(least) => ranks.of(least.ability) >= least.rank
    :total(number, least) => numbers.total(rules, ranks, number) >= least
  }
}

fn is_met(rules: Ruleset, ranks: Ranks, need: Need, rank: Size) -> Bool {
  claim result == satisfies(rules, ranks, need, rank)

  not need.when.includes(rank) or need.options.any(test => passes(rules, ranks, test))
}

fn asks_for_sponsor(options: Prerequisite, sponsor: Gain?) -> Bool {
  options is [:ranks(class)] and sponsor == class
}

fn unmet_sponsor(ranks: Ranks, sponsor: Gain?) -> Prerequisite? {
  class = try sponsor
  if ranks.of(class.ability) >= class.rank { none } else { [:ranks(class)] }
}

// The rank's prerequisites that a character with these ranks doesn't meet. Its sponsor is last.
pub fn unmet(rules: Ruleset, ranks: Ranks, holding: Holding) -> List<Prerequisite> {
  claim result.is_empty() == has_prerequisites(rules, ranks, holding)
  claim result.all_distinct(options => options)

  gain = holding.gain
  needs = rules.abilities[gain.ability].needs
  var found = Set<Prerequisite>()
  for at, need in needs {
    invariant found.is_empty()
      == every done in needs[..at] { satisfies(rules, ranks, done, gain.rank) }

    if not is_met(rules, ranks, need, gain.rank) { found.add(need.options) }
  }

  if unmet_sponsor(ranks, holding.sponsor()) is some(options) { found.add(options) }
  found.keys()
}

// Those that no lower rank has too. Asking this of every rank finds each unmet prerequisite once.
pub fn first_unmet(
  rules: Ruleset,
  held: [Holding],
  ranks: Ranks,
  holding: Holding,
) -> List<Prerequisite> {
  claim result.all_distinct(options => options)
  claim every options: Prerequisite {
    result.has(options)
      == (is_needed(rules, holding, options)
        and not is_needed_below(rules, held, holding.gain, options)
        and not meets(rules, ranks, options))
  }

  gain = holding.gain
  needs = rules.abilities[gain.ability].needs
  var found = Set<Prerequisite>()
  for at, need in needs {
    invariant every options: Prerequisite {
      found.has(options)
        == (not meets(rules, ranks, options) and any done in needs[..at] {
          done.options == options and done.when.first_rank() == gain.rank
        })
    }

    if need.when.first_rank() == gain.rank and not is_met(rules, ranks, need, gain.rank) {
      found.add(need.options)
    }
  }

  if unmet_sponsor(ranks, holding.sponsor()) is some(options) { found.add(options) }
  if found.is_empty() { return [] }
  lower = needs.filter(need => need.when.first_rank() is some(first) and first < gain.rank)
  written_below = Set.of(lower.map(need => need.options))
  found.keys()
    .filter(options => not written_below.has(options) and not is_sponsor_below(held, gain, options))
}

fn is_sponsor_below(held: [Holding], gain: Gain, options: Prerequisite) -> Bool {
  gain.rank > 1 and held.any(lower => {
    lower.gain.ability == gain.ability
      and lower.gain.rank < gain.rank
      and asks_for_sponsor(options, lower.sponsor())
  })
}

// Those of `first_unmet` that the `earlier` ranks met.
pub fn newly_unmet(
  rules: Ruleset,
  held: [Holding],
  earlier: Ranks,
  later: Ranks,
  holding: Holding,
) -> List<Prerequisite> {
  claim result.is_empty() == not loses_own(rules, held, earlier, later, holding)

  first_unmet(rules, held, later, holding)
    .filter(options => options.any(test => passes(rules, earlier, test)))
}

// Whether the rank is the next of its ability, and has all of its prerequisites.
fn is_ready(rules: Ruleset, ranks: Ranks, holding: Holding) -> Bool {
  claim result
    == (ranks.of(holding.gain.ability) + 1 == holding.gain.rank
      and has_prerequisites(rules, ranks, holding))

  gain = holding.gain
  ranks.of(gain.ability) + 1 == gain.rank
    and rules.abilities[gain.ability].needs.all(need => is_met(rules, ranks, need, gain.rank))
    and unmet_sponsor(ranks, holding.sponsor()) is none
}

// Puts held ranks into effect, on top of `start`, until none is ready. Each is judged only by those
// that are already in effect, so none can hold itself up. Dropping the unsupported ones from the
// full list instead would miss a talent whose own bonus meets its prerequisite.
pub fn settle(rules: Ruleset, held: [Holding], take start: Ranks) -> Ranks {
  claim leaves_none_out(rules, held, result)

  // It's the smallest such answer, which rules out a ring of ranks that only support each other.
  claim every other: Ranks {
    if (old start).is_within(other) and leaves_none_out(rules, held, other) {
      result.is_within(other)
    }
  }

  // Nothing is put into effect without its prerequisites.
  claim every holding in held {
    if (old start).of(holding.gain.ability) < holding.gain.rank <= result.of(holding.gain.ability) {
      has_prerequisites(rules, result, holding)
    }
  }

  // Nothing is taken out of effect, and only these ranks are put into it.
  claim only_adds(held, old start, result)

  spec first = start
  var ranks = start
  loop {
    var has_changed = false
    for at, holding in held {
      // All that is in effect so far was earned, and `stays_earned` shows that each step keeps it
      // so.
      invariant is_earned(rules, held, first, ranks)
      invariant has_changed or leaves_none_out(rules, held[..at], ranks)

      if is_ready(rules, ranks, holding) {
        spec before = ranks
        ranks.set(holding.gain.ability, holding.gain.rank)
        proof stays_earned(rules, held, first, before, ranks, holding)
        has_changed = true
      }
    }

    if not has_changed { return ranks }
  }
}

spec fn only_adds(held: [Holding], start: Ranks, ranks: Ranks) -> Bool {
  start.is_within(ranks) and every ability: AbilityId {
    ranks.of(ability) == start.of(ability)
      or any holding in held { holding.gain == Gain { ability, rank: ranks.of(ability) } }
  }
}

spec fn is_earned(rules: Ruleset, held: [Holding], start: Ranks, ranks: Ranks) -> Bool {
  (every other: Ranks {
    if start.is_within(other) and leaves_none_out(rules, held, other) { ranks.is_within(other) }
  })
    and every holding in held {
      if start.of(holding.gain.ability) < holding.gain.rank <= ranks.of(holding.gain.ability) {
        has_prerequisites(rules, ranks, holding)
      }
    }
}

proof fn stays_earned(
  rules: Ruleset,
  held: [Holding],
  start: Ranks,
  before: Ranks,
  after: Ranks,
  holding: Holding,
) {
  require is_earned(rules, held, start, before), held.has(holding)
  require before.of(holding.gain.ability) + 1 == holding.gain.rank,
    has_prerequisites(rules, before, holding)
  require every id: AbilityId {
    after.of(id) == if id == holding.gain.ability { holding.gain.rank } else { before.of(id) }
  }

  claim is_earned(rules, held, start, after)

  prove every other: Ranks {
    if start.is_within(other) and leaves_none_out(rules, held, other) { after.is_within(other) }
  } by {
    gaining_loses_nothing(rules, before, other, holding)
  }
}

// Gaining ranks never takes a prerequisite away.
pub proof fn gaining_loses_nothing(rules: Ruleset, fewer: Ranks, more: Ranks, holding: Holding) {
  claim if fewer.is_within(more) and has_prerequisites(rules, fewer, holding) {
    has_prerequisites(rules, more, holding)
  }

  if fewer.is_within(more) {
    prove every test: Test {
      if holds(rules, fewer, test) { holds(rules, more, test) }
    } by {
      if test is :total(number, _) { numbers.total_only_grows(rules, fewer, more, number) }
    }
  }
}

// A lost prerequisite is lost by the lowest rank that has it, too.
pub proof fn some_rank_loses_own(
  rules: Ruleset,
  held: [Holding],
  earlier: Ranks,
  later: Ranks,
  gain: Gain,
) {
  claim if any lower in held {
    is_up_to(lower.gain, gain) and loses_one(rules, earlier, later, lower)
  } {
    any lower in held {
      is_up_to(lower.gain, gain) and loses_own(rules, held, earlier, later, lower)
    }
  }

  decreases gain.rank

  if gain.rank > 0 {
    some_rank_loses_own(rules, held, earlier, later, Gain { ..gain, rank: gain.rank - 1 })
  }
}

spec fn is_up_to(lower: Gain, gain: Gain) -> Bool {
  lower.ability == gain.ability and lower.rank <= gain.rank
}
