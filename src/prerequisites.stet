// Decides which prerequisites are met, and so which of a character's gains are in effect.
part lacking

import ./holding { Holding, is_in_order }
import ./numbers { Scores }
import ./ranks { Ranks }
import ./ruleset { AbilityId, Gain, Need, Prerequisite, Ruleset, Test }

spec fn holds(rules: Ruleset, scores: Scores, ranks: Ranks, test: Test) -> Bool {
  match test {
    :ranks(least) => ranks.of(least.ability) >= least.rank
    :total(number, least) => numbers.due_total(rules, scores, ranks, number) >= least
  }
}

spec fn satisfies(rules: Ruleset, scores: Scores, ranks: Ranks, need: Need, rank: Size) -> Bool {
  if need.when.includes(rank) {
    any test in need.options { holds(rules, scores, ranks, test) }
  } else {
    true
  }
}

spec fn meets(rules: Ruleset, scores: Scores, ranks: Ranks, options: [Test]) -> Bool {
  any test in options { holds(rules, scores, ranks, test) }
}

pub spec fn has_prerequisites(
  rules: Ruleset,
  scores: Scores,
  ranks: Ranks,
  holding: Holding,
) -> Bool {
  ability = rules.abilities.get(Int(holding.gain.ability)) else return false
  (every need in ability.needs { satisfies(rules, scores, ranks, need, holding.gain.rank) })
    and if holding.payment is some(payment) and payment.sponsor is some(class) {
      ranks.of(class.ability) >= class.rank
    }
}

// The rank has this prerequisite, by a line of the ruleset or by its sponsor.
spec fn is_needed(rules: Ruleset, holding: Holding, options: Prerequisite) -> Bool {
  ability = rules.abilities.get(Int(holding.gain.ability)) else return false
  (any need in ability.needs {
    need.when.includes(holding.gain.rank) and need.options == options
  })
    or (holding.payment is some(payment)
      and payment.sponsor is some(class)
      and options == [:ranks(class)])
}

// No rank is left out that's the next of its ability and has its prerequisites.
pub spec fn leaves_none_out(rules: Ruleset, scores: Scores, held: [Holding], ranks: Ranks) -> Bool {
  every holding in held {
    not (ranks.of(holding.gain.ability) + 1 == holding.gain.rank
      and has_prerequisites(rules, scores, ranks, holding))
  }
}

// Each rank that's in effect has its prerequisites.
pub spec fn are_supported(rules: Ruleset, scores: Scores, held: [Holding], ranks: Ranks) -> Bool {
  every holding in held {
    if holding.gain.rank <= ranks.of(holding.gain.ability) {
      has_prerequisites(rules, scores, ranks, holding)
    }
  }
}

fn passes(rules: Ruleset, scores: Scores, ranks: Ranks, test: Test) -> Bool {
  claim result == holds(rules, scores, ranks, test)

  match test {
    :ranks(least) => ranks.of(least.ability) >= least.rank
    :total(number, least) => numbers.total(rules, scores, ranks, number) >= least
  }
}

pub fn is_met(rules: Ruleset, scores: Scores, ranks: Ranks, options: [Test]) -> Bool {
  claim result == meets(rules, scores, ranks, options)

  options.any(test => passes(rules, scores, ranks, test))
}

// Whether `accepts` accepts all of a rank's prerequisites. It's given each with its position: the
// written ones, and then the sponsor. This builds no list, since `settle` asks about every
// suspended rank at each pick.
inline fn all_prerequisites(
  rules: Ruleset,
  holding: Holding,
  accepts: fn(Int, [Test]) -> Bool,
) -> Bool {
  needs = rules.abilities[holding.gain.ability].needs
  for at, need in needs {
    if need.when.includes(holding.gain.rank) and not accepts(at, need.options) { return false }
  }

  class = holding.sponsor() else return true
  accepts(needs.size, [:ranks(class)])
}

// Lists a rank's prerequisites, each once, and leaves out those in `except`.
fn prerequisites_of(
  rules: Ruleset,
  holding: Holding,
  except: Set<Prerequisite> = Set(),
) -> List<Prerequisite> {
  claim result.all_distinct(options => options)
  claim every options: Prerequisite {
    result.has(options) == (is_needed(rules, holding, options) and not except.has(options))
  }

  var found = Set<Prerequisite>()
  _ = all_prerequisites(rules, holding, (at, options) => {
    invariant every other: Prerequisite {
      found.has(other)
        == (not except.has(other)
          and any need in rules.abilities[holding.gain.ability].needs[..at] {
            need.when.includes(holding.gain.rank) and need.options == other
          })
    }

    if not except.has(options) { found.add(options) }
    true
  })

  found.keys()
}

// All the prerequisites of one rank that a character with these ranks doesn't meet.
pub fn unmet(rules: Ruleset, scores: Scores, ranks: Ranks, holding: Holding) -> List<Prerequisite> {
  claim result.is_empty() == has_prerequisites(rules, scores, ranks, holding)
  claim result.all_distinct(options => options)

  prerequisites_of(rules, holding).filter(options => not is_met(rules, scores, ranks, options))
}

// Whether the rank is the next of its ability, and has all of its prerequisites.
fn is_ready(rules: Ruleset, scores: Scores, ranks: Ranks, holding: Holding) -> Bool {
  claim result
    == (ranks.of(holding.gain.ability) + 1 == holding.gain.rank
      and has_prerequisites(rules, scores, ranks, holding))

  ranks.of(holding.gain.ability) + 1 == holding.gain.rank
    and all_prerequisites(rules, holding, (_, options) => is_met(rules, scores, ranks, options))
}

// Puts held ranks into effect, on top of `start`, until none is ready. Each is judged only by those
// that are already in effect, so none can hold itself up. Dropping the unsupported ones from the
// full list instead would miss a talent whose own bonus meets its prerequisite.
pub fn settle(rules: Ruleset, scores: Scores, held: [Holding], take start: Ranks) -> Ranks {
  proved require is_in_order(held)
  claim leaves_none_out(rules, scores, held, result)

  // It's the smallest such answer, which rules out a ring of ranks that only support each other.
  claim every other: Ranks {
    if (old start).is_within(other) and leaves_none_out(rules, scores, held, other) {
      result.is_within(other)
    }
  }

  // Nothing is put into effect without its prerequisites.
  claim every holding in held {
    if (old start).of(holding.gain.ability) < holding.gain.rank <= result.of(holding.gain.ability) {
      has_prerequisites(rules, scores, result, holding)
    }
  }

  // Nothing is taken out of effect, and only these ranks are put into it.
  claim only_adds(held, old start, result)

  spec first = start
  var ranks = start
  loop {
    var has_changed = false
    for at, holding in held {
      // All that is in effect so far was earned, and `stays_earned` shows that each step keeps it
      // so.
      invariant is_earned(rules, scores, held, first, ranks)
      invariant has_changed or leaves_none_out(rules, scores, held[..at], ranks)

      if is_ready(rules, scores, ranks, holding) {
        spec before = ranks
        ranks.set(holding.gain.ability, holding.gain.rank)
        proof stays_earned(rules, scores, held, first, before, ranks, holding)
        has_changed = true
      }
    }

    if not has_changed { return ranks }
  }
}

spec fn only_adds(held: [Holding], start: Ranks, ranks: Ranks) -> Bool {
  start.is_within(ranks) and every ability: AbilityId {
    ranks.of(ability) == start.of(ability)
      or any holding in held { holding.gain == Gain { ability, rank: ranks.of(ability) } }
  }
}

spec fn is_earned(
  rules: Ruleset,
  scores: Scores,
  held: [Holding],
  start: Ranks,
  ranks: Ranks,
) -> Bool {
  (every other: Ranks {
    if start.is_within(other) and leaves_none_out(rules, scores, held, other) {
      ranks.is_within(other)
    }
  })
    and every holding in held {
      if start.of(holding.gain.ability) < holding.gain.rank <= ranks.of(holding.gain.ability) {
        has_prerequisites(rules, scores, ranks, holding)
      }
    }
}

proof fn stays_earned(
  rules: Ruleset,
  scores: Scores,
  held: [Holding],
  start: Ranks,
  before: Ranks,
  after: Ranks,
  holding: Holding,
) {
  require is_earned(rules, scores, held, start, before), is_in_order(held), held.has(holding)
  require before.of(holding.gain.ability) + 1 == holding.gain.rank,
    has_prerequisites(rules, scores, before, holding)
  require every id: AbilityId {
    after.of(id) == if id == holding.gain.ability { holding.gain.rank } else { before.of(id) }
  }

  claim is_earned(rules, scores, held, start, after)

  prove every other: Ranks {
    if start.is_within(other) and leaves_none_out(rules, scores, held, other) {
      after.is_within(other)
    }
  } by {
    gaining_loses_nothing(rules, scores, before, other, holding)
  }
}

// Gaining ranks never takes a prerequisite away.
pub proof fn gaining_loses_nothing(
  rules: Ruleset,
  scores: Scores,
  fewer: Ranks,
  more: Ranks,
  holding: Holding,
) {
  claim if fewer.is_within(more) and has_prerequisites(rules, scores, fewer, holding) {
    has_prerequisites(rules, scores, more, holding)
  }

  if fewer.is_within(more) {
    prove every test: Test {
      if holds(rules, scores, fewer, test) { holds(rules, scores, more, test) }
    } by {
      if test is :total(number, _) { numbers.total_only_grows(rules, scores, fewer, more, number) }
    }
  }
}
