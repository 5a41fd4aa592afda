// Decides which prerequisites are met, and so which of a character's gains are in effect.
import ./holding { Holding, is_in_order }
import ./numbers { Scores }
import ./ranks { Ranks }
import ./ruleset { AbilityId, Gain, Need, Prerequisite, Ruleset, Test }

// Prerequisites that one rank doesn't meet.
pub data Lacking { gain: Gain, unmet: List<Prerequisite> }

// The `earlier` ranks met one of them.
pub spec fn Lacking.was_met(self, rules: Ruleset, scores: Scores, earlier: Ranks) -> Bool {
  any options in @unmet { meets(rules, scores, earlier, options) }
}

spec fn holds(rules: Ruleset, scores: Scores, ranks: Ranks, test: Test) -> Bool {
  match test {
    :ranks(least) => ranks.of(least.ability) >= least.rank
    :total(number, least) => numbers.due_total(rules, scores, ranks, number) >= least
  }
}

spec fn satisfies(rules: Ruleset, scores: Scores, ranks: Ranks, need: Need, rank: Size) -> Bool {
  if need.when.includes(rank) {
    any test in need.options { holds(rules, scores, ranks, test) }
  } else {
    true
  }
}

spec fn meets(rules: Ruleset, scores: Scores, ranks: Ranks, options: [Test]) -> Bool {
  any test in options { holds(rules, scores, ranks, test) }
}

pub spec fn has_prerequisites(
  rules: Ruleset,
  scores: Scores,
  ranks: Ranks,
  holding: Holding,
) -> Bool {
  ability = rules.abilities.get(Int(holding.gain.ability)) else return false
  (every need in ability.needs { satisfies(rules, scores, ranks, need, holding.gain.rank) })
    and if holding.payment is some(payment) and payment.sponsor is some(class) {
      ranks.of(class.ability) >= class.rank
    }
}

// The rank has this prerequisite, by a line of the ruleset or by its sponsor.
spec fn is_needed(rules: Ruleset, holding: Holding, options: Prerequisite) -> Bool {
  ability = rules.abilities.get(Int(holding.gain.ability)) else return false
  (any need in ability.needs {
    need.when.includes(holding.gain.rank) and need.options == options
  })
    or (holding.payment is some(payment)
      and payment.sponsor is some(class)
      and options == [:ranks(class)])
}

spec fn is_needed_below(
  rules: Ruleset,
  held: [Holding],
  gain: Gain,
  options: Prerequisite,
) -> Bool {
  any lower in held {
    lower.gain.ability == gain.ability
      and lower.gain.rank < gain.rank
      and is_needed(rules, lower, options)
  }
}

// The rank has this prerequisite, which isn't met, and no lower rank has it.
spec fn is_lowest_to_lack(
  rules: Ruleset,
  scores: Scores,
  held: [Holding],
  ranks: Ranks,
  holding: Holding,
  options: Prerequisite,
) -> Bool {
  is_needed(rules, holding, options)
    and not is_needed_below(rules, held, holding.gain, options)
    and not meets(rules, scores, ranks, options)
}

// One of the rank's prerequisites was met, and no longer is.
pub spec fn loses_prerequisite(
  rules: Ruleset,
  scores: Scores,
  earlier: Ranks,
  later: Ranks,
  holding: Holding,
) -> Bool {
  any options: Prerequisite {
    is_needed(rules, holding, options)
      and meets(rules, scores, earlier, options)
      and not meets(rules, scores, later, options)
  }
}

// The rank loses a prerequisite that no lower rank has.
pub spec fn is_lowest_to_lose(
  rules: Ruleset,
  scores: Scores,
  held: [Holding],
  earlier: Ranks,
  later: Ranks,
  holding: Holding,
) -> Bool {
  any options: Prerequisite {
    meets(rules, scores, earlier, options)
      and is_lowest_to_lack(rules, scores, held, later, holding, options)
  }
}

// No rank is left out that's the next of its ability and has its prerequisites.
pub spec fn leaves_none_out(rules: Ruleset, scores: Scores, held: [Holding], ranks: Ranks) -> Bool {
  every holding in held {
    not (ranks.of(holding.gain.ability) + 1 == holding.gain.rank
      and has_prerequisites(rules, scores, ranks, holding))
  }
}

// Each rank that's in effect has its prerequisites.
pub spec fn are_supported(rules: Ruleset, scores: Scores, held: [Holding], ranks: Ranks) -> Bool {
  every holding in held {
    if holding.gain.rank <= ranks.of(holding.gain.ability) {
      has_prerequisites(rules, scores, ranks, holding)
    }
  }
}

fn passes(rules: Ruleset, scores: Scores, ranks: Ranks, test: Test) -> Bool {
  claim result == holds(rules, scores, ranks, test)

  match test {
    :ranks(least) => ranks.of(least.ability) >= least.rank
    :total(number, least) => numbers.total(rules, scores, ranks, number) >= least
  }
}

pub fn is_met(rules: Ruleset, scores: Scores, ranks: Ranks, options: [Test]) -> Bool {
  claim result == meets(rules, scores, ranks, options)

  options.any(test => passes(rules, scores, ranks, test))
}

// Whether `accepts` accepts all of a rank's prerequisites. It's given each with its position: the
// written ones, and then the sponsor. This builds no list, since `settle` asks about every
// suspended rank at each pick.
inline fn all_prerequisites(
  rules: Ruleset,
  holding: Holding,
  accepts: fn(Int, [Test]) -> Bool,
) -> Bool {
  needs = rules.abilities[holding.gain.ability].needs
  for at, need in needs {
    if need.when.includes(holding.gain.rank) and not accepts(at, need.options) { return false }
  }

  class = holding.sponsor() else return true
  accepts(needs.size, [:ranks(class)])
}

// Lists a rank's prerequisites, each once, and leaves out those in `except`.
fn prerequisites_of(
  rules: Ruleset,
  holding: Holding,
  except: Set<Prerequisite> = Set(),
) -> List<Prerequisite> {
  claim result.all_distinct(options => options)
  claim every options: Prerequisite {
    result.has(options) == (is_needed(rules, holding, options) and not except.has(options))
  }

  var found = Set<Prerequisite>()
  _ = all_prerequisites(rules, holding, (at, options) => {
    invariant every other: Prerequisite {
      found.has(other)
        == (not except.has(other)
          and any need in rules.abilities[holding.gain.ability].needs[..at] {
            need.when.includes(holding.gain.rank) and need.options == other
          })
    }

    if not except.has(options) { found.add(options) }
    true
  })

  found.keys()
}

// All the prerequisites of one rank that a character with these ranks doesn't meet.
pub fn unmet(rules: Ruleset, scores: Scores, ranks: Ranks, holding: Holding) -> List<Prerequisite> {
  claim result.is_empty() == has_prerequisites(rules, scores, ranks, holding)
  claim result.all_distinct(options => options)

  prerequisites_of(rules, holding).filter(options => not is_met(rules, scores, ranks, options))
}

// What the suspended ranks lack. A prerequisite that several ranks of an ability share is given
// only for the lowest of them.
pub fn unmet_at_lowest_ranks(
  rules: Ruleset,
  scores: Scores,
  ranks: Ranks,
  held: [Holding],
) -> List<Lacking> {
  proved require is_in_order(held)
  claim result.all_distinct(lacking => lacking.gain)
  claim every lacking in result { lacking.unmet.all_distinct(options => options) }
  claim if are_supported(rules, scores, held, ranks) {
    lists_lacks(rules, scores, held, ranks, result)
  }

  var seen = Map<AbilityId, Set<Prerequisite>>(), found = List<Lacking>()
  for at, holding in held {
    // `seen` has the prerequisites of the suspended ranks so far.
    invariant every ability: AbilityId {
      every options: Prerequisite {
        (seen.get(ability) is some(below) and below.has(options))
          == is_needed_by_suspended(rules, held[..at], ranks, ability, options)
      }
    }

    invariant found.all_distinct(lacking => lacking.gain)
    invariant every lacking in found {
      lacking.unmet.all_distinct(options => options)
        and any done in held[..at] { done.gain == lacking.gain }
    }

    invariant if are_supported(rules, scores, held, ranks) {
      every gain: Gain {
        every options: Prerequisite {
          names(found, gain, options) == any done in held[..at] {
            done.gain == gain and is_lowest_to_lack(rules, scores, held, ranks, done, options)
          }
        }
      }
    }

    (ability, rank) = (holding.gain.ability, holding.gain.rank)
    if rank <= ranks.of(ability) { continue }
    edit below = seen.get_or_insert(ability, Set())
    own = prerequisites_of(rules, holding, except: below)
    below.extend(own)
    lacked = own.filter(options => not is_met(rules, scores, ranks, options))
    prove every options: Prerequisite {
      if are_supported(rules, scores, held, ranks) {
        lacked.has(options) == is_lowest_to_lack(rules, scores, held, ranks, holding, options)
      }
    } by {
      lower_ranks_come_first(rules, scores, held, ranks, at, options)
    }

    if not lacked.is_empty() { found.push(Lacking { gain: holding.gain, unmet: lacked }) }
  }

  found
}

// `found` names a rank with a prerequisite just if that rank is the lowest to lack it.
spec fn lists_lacks(
  rules: Ruleset,
  scores: Scores,
  held: [Holding],
  ranks: Ranks,
  found: [Lacking],
) -> Bool {
  every gain: Gain {
    every options: Prerequisite {
      names(found, gain, options) == any holding in held {
        holding.gain == gain and is_lowest_to_lack(rules, scores, held, ranks, holding, options)
      }
    }
  }
}

spec fn names(found: [Lacking], gain: Gain, options: Prerequisite) -> Bool {
  any lacking in found { lacking.gain == gain and lacking.unmet.has(options) }
}

spec fn is_needed_by_suspended(
  rules: Ruleset,
  held: [Holding],
  ranks: Ranks,
  ability: AbilityId,
  options: Prerequisite,
) -> Bool {
  any holding in held {
    holding.gain.ability == ability
      and holding.gain.rank > ranks.of(ability)
      and is_needed(rules, holding, options)
  }
}

// Whether the rank is the next of its ability, and has all of its prerequisites.
fn is_ready(rules: Ruleset, scores: Scores, ranks: Ranks, holding: Holding) -> Bool {
  claim result
    == (ranks.of(holding.gain.ability) + 1 == holding.gain.rank
      and has_prerequisites(rules, scores, ranks, holding))

  ranks.of(holding.gain.ability) + 1 == holding.gain.rank
    and all_prerequisites(rules, holding, (_, options) => is_met(rules, scores, ranks, options))
}

// Puts held ranks into effect, on top of `start`, until none is ready. Each is judged only by those
// that are already in effect, so none can hold itself up. Dropping the unsupported ones from the
// full list instead would miss a talent whose own bonus meets its prerequisite.
pub fn settle(rules: Ruleset, scores: Scores, held: [Holding], take start: Ranks) -> Ranks {
  proved require is_in_order(held)
  claim leaves_none_out(rules, scores, held, result)

  // It's the smallest such answer, which rules out a ring of ranks that only support each other.
  claim every other: Ranks {
    if (old start).is_within(other) and leaves_none_out(rules, scores, held, other) {
      result.is_within(other)
    }
  }

  // Nothing is put into effect without its prerequisites.
  claim every holding in held {
    if (old start).of(holding.gain.ability) < holding.gain.rank <= result.of(holding.gain.ability) {
      has_prerequisites(rules, scores, result, holding)
    }
  }

  // Nothing is taken out of effect, and only these ranks are put into it.
  claim only_adds(held, old start, result)

  spec first = start
  var ranks = start
  loop {
    var has_changed = false
    for at, holding in held {
      // All that is in effect so far was earned, and `stays_earned` shows that each step keeps it
      // so.
      invariant is_earned(rules, scores, held, first, ranks)
      invariant has_changed or leaves_none_out(rules, scores, held[..at], ranks)

      if is_ready(rules, scores, ranks, holding) {
        spec before = ranks
        ranks.set(holding.gain.ability, holding.gain.rank)
        proof stays_earned(rules, scores, held, first, before, ranks, holding)
        has_changed = true
      }
    }

    if not has_changed { return ranks }
  }
}

spec fn only_adds(held: [Holding], start: Ranks, ranks: Ranks) -> Bool {
  start.is_within(ranks) and every ability: AbilityId {
    ranks.of(ability) == start.of(ability)
      or any holding in held { holding.gain == Gain { ability, rank: ranks.of(ability) } }
  }
}

spec fn is_earned(
  rules: Ruleset,
  scores: Scores,
  held: [Holding],
  start: Ranks,
  ranks: Ranks,
) -> Bool {
  (every other: Ranks {
    if start.is_within(other) and leaves_none_out(rules, scores, held, other) {
      ranks.is_within(other)
    }
  })
    and every holding in held {
      if start.of(holding.gain.ability) < holding.gain.rank <= ranks.of(holding.gain.ability) {
        has_prerequisites(rules, scores, ranks, holding)
      }
    }
}

proof fn stays_earned(
  rules: Ruleset,
  scores: Scores,
  held: [Holding],
  start: Ranks,
  before: Ranks,
  after: Ranks,
  holding: Holding,
) {
  require is_earned(rules, scores, held, start, before), is_in_order(held), held.has(holding)
  require before.of(holding.gain.ability) + 1 == holding.gain.rank,
    has_prerequisites(rules, scores, before, holding)
  require every id: AbilityId {
    after.of(id) == if id == holding.gain.ability { holding.gain.rank } else { before.of(id) }
  }

  claim is_earned(rules, scores, held, start, after)

  prove every other: Ranks {
    if start.is_within(other) and leaves_none_out(rules, scores, held, other) {
      after.is_within(other)
    }
  } by {
    gaining_loses_nothing(rules, scores, before, other, holding)
  }
}

// Gaining ranks never takes a prerequisite away.
pub proof fn gaining_loses_nothing(
  rules: Ruleset,
  scores: Scores,
  fewer: Ranks,
  more: Ranks,
  holding: Holding,
) {
  claim if fewer.is_within(more) and has_prerequisites(rules, scores, fewer, holding) {
    has_prerequisites(rules, scores, more, holding)
  }

  if fewer.is_within(more) {
    prove every test: Test {
      if holds(rules, scores, fewer, test) { holds(rules, scores, more, test) }
    } by {
      if test is :total(number, _) { numbers.total_only_grows(rules, scores, fewer, more, number) }
    }
  }
}

// A lost prerequisite is lost by the lowest rank that has it, too.
pub proof fn some_rank_is_lowest_to_lose(
  rules: Ruleset,
  scores: Scores,
  held: [Holding],
  earlier: Ranks,
  later: Ranks,
  gain: Gain,
) {
  claim if any lower in held {
    is_up_to(lower.gain, gain) and loses_prerequisite(rules, scores, earlier, later, lower)
  } {
    any lower in held {
      is_up_to(lower.gain, gain) and is_lowest_to_lose(rules, scores, held, earlier, later, lower)
    }
  }

  decreases gain.rank

  if gain.rank > 0 {
    some_rank_is_lowest_to_lose(rules, scores, held, earlier, later, Gain {
      ..gain,
      rank: gain.rank - 1,
    })
  }
}

// A lower rank that has an unmet prerequisite is suspended, and is earlier in the list.
proof fn lower_ranks_come_first(
  rules: Ruleset,
  scores: Scores,
  held: [Holding],
  ranks: Ranks,
  at: Int,
  options: Prerequisite,
) {
  require 0 <= at < held.size, is_in_order(held)
  claim if are_supported(rules, scores, held, ranks) and not meets(rules, scores, ranks, options) {
    is_needed_below(rules, held, held[at].gain, options)
      == is_needed_by_suspended(rules, held[..at], ranks, held[at].gain.ability, options)
  }
}

// The prerequisites that were lost are those that are lacking now, and were met before.
pub proof fn finds_each_loss(
  rules: Ruleset,
  scores: Scores,
  held: [Holding],
  earlier: Ranks,
  later: Ranks,
  found: [Lacking],
) {
  require lists_lacks(rules, scores, held, later, found)
  claim every lacking in found {
    if lacking.was_met(rules, scores, earlier) {
      any holding in held {
        holding.gain == lacking.gain and loses_prerequisite(rules, scores, earlier, later, holding)
      }
    }
  }

  claim every holding in held {
    if is_lowest_to_lose(rules, scores, held, earlier, later, holding) {
      any lacking in found {
        lacking.gain == holding.gain and lacking.was_met(rules, scores, earlier)
      }
    }
  }

  prove every lacking in found {
    every options in lacking.unmet { names(found, lacking.gain, options) }
  }

  prove every holding in held {
    every options: Prerequisite {
      if is_lowest_to_lack(rules, scores, held, later, holding, options) {
        names(found, holding.gain, options)
      }
    }
  }
}

spec fn is_up_to(lower: Gain, gain: Gain) -> Bool {
  lower.ability == gain.ability and lower.rank <= gain.rank
}
