// Decides which prerequisites are met, and so which of a character's gains are in effect.
import ./numbers
import ./ranks { Ranks }
import ./ruleset { AbilityId, Gain, Need, Prerequisite, Ruleset, Test }

// A sponsor is the class rank that allowed a pick. It's a prerequisite of whatever that pick pays
// for. A pick from `levels` has none.
pub type Sponsors = Map<Gain, Gain>

spec fn holds(rules: Ruleset, ranks: Ranks, test: Test) -> Bool {
  match test {
    :ranks(least) => ranks.of(least.ability) >= least.rank
    :total(number, least) => numbers.due_total(rules, ranks, number) >= least
  }
}

spec fn satisfies(rules: Ruleset, ranks: Ranks, need: Need, rank: Size) -> Bool {
  if need.when.includes(rank) {
    any test in need.options { holds(rules, ranks, test) }
  } else {
    true
  }
}

spec fn meets(rules: Ruleset, ranks: Ranks, options: Prerequisite) -> Bool {
  any test in options { holds(rules, ranks, test) }
}

pub spec fn has_prerequisites(rules: Ruleset, ranks: Ranks, gain: Gain, sponsor: Gain?) -> Bool {
  ability = rules.abilities.get(Int(gain.ability)) else return false
  (every need in ability.needs { satisfies(rules, ranks, need, gain.rank) })
    and if sponsor is some(payer) { ranks.of(payer.ability) >= payer.rank }
}

// `gain` has this prerequisite, by a line of the ruleset or by its sponsor.
spec fn is_needed(rules: Ruleset, sponsors: Sponsors, gain: Gain, options: Prerequisite) -> Bool {
  ability = rules.abilities.get(Int(gain.ability)) else return false
  (any need in ability.needs { need.when.includes(gain.rank) and need.options == options })
    or (sponsors.get(gain) is some(payer) and options == [:ranks(payer)])
}

spec fn is_needed_below(
  rules: Ruleset,
  sponsors: Sponsors,
  gain: Gain,
  options: Prerequisite,
) -> Bool {
  any lower: Gain {
    lower.ability == gain.ability
      and 1 <= lower.rank < gain.rank
      and is_needed(rules, sponsors, lower, options)
  }
}

spec fn sponsors_lower_rank(sponsors: Sponsors, gain: Gain, options: Prerequisite) -> Bool {
  any lower: Gain {
    lower.ability == gain.ability
      and 1 <= lower.rank < gain.rank
      and asks_for_sponsor(options, sponsors.get(lower))
  }
}

// One of the prerequisites of `gain` was met, and no longer is.
pub spec fn loses_one(
  rules: Ruleset,
  sponsors: Sponsors,
  earlier: Ranks,
  later: Ranks,
  gain: Gain,
) -> Bool {
  any options: Prerequisite {
    is_needed(rules, sponsors, gain, options)
      and meets(rules, earlier, options)
      and not meets(rules, later, options)
  }
}

// The same, for a prerequisite that no lower rank has.
pub spec fn loses_own(
  rules: Ruleset,
  sponsors: Sponsors,
  earlier: Ranks,
  later: Ranks,
  gain: Gain,
) -> Bool {
  any options: Prerequisite {
    is_needed(rules, sponsors, gain, options)
      and not is_needed_below(rules, sponsors, gain, options)
      and meets(rules, earlier, options)
      and not meets(rules, later, options)
  }
}

// No gain is left out that's the next rank of its ability and has its prerequisites.
pub spec fn leaves_none_out(
  rules: Ruleset,
  gains: [Gain],
  sponsors: Sponsors,
  ranks: Ranks,
) -> Bool {
  every gain in gains {
    not (ranks.of(gain.ability) + 1 == gain.rank
      and has_prerequisites(rules, ranks, gain, sponsors.get(gain)))
  }
}

fn passes(rules: Ruleset, ranks: Ranks, test: Test) -> Bool {
  claim result == holds(rules, ranks, test)

  match test {
    :ranks(least) => ranks.of(least.ability) >= least.rank
    :total(number, least) => numbers.total(rules, ranks, number) >= least
  }
}

fn is_met(rules: Ruleset, ranks: Ranks, need: Need, rank: Size) -> Bool {
  claim result == satisfies(rules, ranks, need, rank)

  not need.when.includes(rank) or need.options.any(test => passes(rules, ranks, test))
}

fn asks_for_sponsor(options: Prerequisite, sponsor: Gain?) -> Bool {
  options is [:ranks(class)] and sponsor == class
}

fn unmet_sponsor(ranks: Ranks, sponsor: Gain?) -> Prerequisite? {
  class = try sponsor
  if ranks.of(class.ability) >= class.rank { none } else { [:ranks(class)] }
}

// The prerequisites of `gain` that a character with these ranks doesn't meet. Its sponsor is last.
pub fn unmet(rules: Ruleset, ranks: Ranks, gain: Gain, sponsor: Gain?) -> List<Prerequisite> {
  claim result.is_empty() == has_prerequisites(rules, ranks, gain, sponsor)
  claim result.all_distinct(options => options)

  needs = rules.abilities[gain.ability].needs
  var found = Set<Prerequisite>()
  for at, need in needs {
    invariant found.is_empty()
      == every done in needs[..at] { satisfies(rules, ranks, done, gain.rank) }

    if not is_met(rules, ranks, need, gain.rank) { found.add(need.options) }
  }

  if unmet_sponsor(ranks, sponsor) is some(options) { found.add(options) }
  found.keys()
}

// Those that no lower rank has too. Asking this of every rank finds each unmet prerequisite once.
pub fn first_unmet(
  rules: Ruleset,
  sponsors: Sponsors,
  ranks: Ranks,
  gain: Gain,
) -> List<Prerequisite> {
  claim result.all_distinct(options => options)
  claim every options: Prerequisite {
    result.has(options)
      == (is_needed(rules, sponsors, gain, options)
        and not is_needed_below(rules, sponsors, gain, options)
        and not meets(rules, ranks, options))
  } by {
    lower_needs(rules, sponsors, gain, options)
  }

  needs = rules.abilities[gain.ability].needs
  var found = Set<Prerequisite>()
  for at, need in needs {
    invariant every options: Prerequisite {
      found.has(options)
        == (not meets(rules, ranks, options) and any done in needs[..at] {
          done.options == options and done.when.first_rank() == gain.rank
        })
    }

    if need.when.first_rank() == gain.rank and not is_met(rules, ranks, need, gain.rank) {
      found.add(need.options)
    }
  }

  if unmet_sponsor(ranks, sponsors.get(gain)) is some(options) { found.add(options) }
  if found.is_empty() { return [] }
  lower = needs.filter(need => need.when.first_rank() is some(first) and first < gain.rank)
  written_below = Set.of(lower.map(need => need.options))
  found.keys().filter(
    options => not written_below.has(options) and not is_sponsor_below(sponsors, gain, options)
  )
}

fn is_sponsor_below(sponsors: Sponsors, gain: Gain, options: Prerequisite) -> Bool {
  claim result == sponsors_lower_rank(sponsors, gain, options)

  for rank in reverse 1..gain.rank {
    if asks_for_sponsor(options, sponsors.get(Gain { ..gain, rank })) { return true }
  }

  false
}

// Those of `first_unmet` that the `earlier` ranks met.
pub fn newly_unmet(
  rules: Ruleset,
  sponsors: Sponsors,
  earlier: Ranks,
  later: Ranks,
  gain: Gain,
) -> List<Prerequisite> {
  claim result.is_empty() == not loses_own(rules, sponsors, earlier, later, gain)

  first_unmet(rules, sponsors, later, gain)
    .filter(options => options.any(test => passes(rules, earlier, test)))
}

// Whether `gain` is the next rank of its ability, and has all of its prerequisites.
fn is_ready(rules: Ruleset, sponsors: Sponsors, ranks: Ranks, gain: Gain) -> Bool {
  claim result
    == (ranks.of(gain.ability) + 1 == gain.rank
      and has_prerequisites(rules, ranks, gain, sponsors.get(gain)))

  ranks.of(gain.ability) + 1 == gain.rank
    and rules.abilities[gain.ability].needs.all(need => is_met(rules, ranks, need, gain.rank))
    and unmet_sponsor(ranks, sponsors.get(gain)) is none
}

// Puts gains into effect, on top of `start`, until none is ready. Each is judged only by those that
// are already in effect, so none can hold itself up. Dropping the unsupported ones from the full
// list instead would miss a talent whose own bonus meets its prerequisite.
pub fn settle(rules: Ruleset, gains: [Gain], sponsors: Sponsors, take start: Ranks) -> Ranks {
  claim leaves_none_out(rules, gains, sponsors, result)

  // It's the smallest such answer, which rules out a ring of gains that only support each other.
  claim every other: Ranks {
    if (old start).is_within(other) and leaves_none_out(rules, gains, sponsors, other) {
      result.is_within(other)
    }
  }

  // Nothing is put into effect without its prerequisites.
  claim every gain in gains {
    if (old start).of(gain.ability) < gain.rank <= result.of(gain.ability) {
      has_prerequisites(rules, result, gain, sponsors.get(gain))
    }
  }

  // Nothing is taken out of effect, and only these gains are put into it.
  claim only_adds(gains, old start, result)

  spec first = start
  var ranks = start
  loop {
    var has_changed = false
    for at, gain in gains {
      // All that is in effect so far was earned, and `stays_earned` shows that each step keeps it
      // so.
      invariant is_earned(rules, gains, sponsors, first, ranks)
      invariant has_changed or leaves_none_out(rules, gains[..at], sponsors, ranks)

      if is_ready(rules, sponsors, ranks, gain) {
        spec before = ranks
        ranks.set(gain.ability, gain.rank)
        proof stays_earned(rules, gains, sponsors, first, before, ranks, gain)
        has_changed = true
      }
    }

    if not has_changed { return ranks }
  }
}

spec fn only_adds(gains: [Gain], start: Ranks, ranks: Ranks) -> Bool {
  start.is_within(ranks) and every ability: AbilityId {
    ranks.of(ability) == start.of(ability) or gains.has(Gain { ability, rank: ranks.of(ability) })
  }
}

spec fn is_earned(
  rules: Ruleset,
  gains: [Gain],
  sponsors: Sponsors,
  start: Ranks,
  ranks: Ranks,
) -> Bool {
  (every other: Ranks {
    if start.is_within(other) and leaves_none_out(rules, gains, sponsors, other) {
      ranks.is_within(other)
    }
  })
    and every gain in gains {
      if start.of(gain.ability) < gain.rank <= ranks.of(gain.ability) {
        has_prerequisites(rules, ranks, gain, sponsors.get(gain))
      }
    }
}

proof fn stays_earned(
  rules: Ruleset,
  gains: [Gain],
  sponsors: Sponsors,
  start: Ranks,
  before: Ranks,
  after: Ranks,
  gain: Gain,
) {
  require is_earned(rules, gains, sponsors, start, before), gains.has(gain)
  require before.of(gain.ability) + 1 == gain.rank,
    has_prerequisites(rules, before, gain, sponsors.get(gain))
  require every id: AbilityId {
    after.of(id) == if id == gain.ability { gain.rank } else { before.of(id) }
  }

  claim is_earned(rules, gains, sponsors, start, after)

  prove every other: Ranks {
    if start.is_within(other) and leaves_none_out(rules, gains, sponsors, other) {
      after.is_within(other)
    }
  } by {
    gaining_loses_nothing(rules, before, other, gain, sponsors.get(gain))
  }
}

// Gaining ranks never takes a prerequisite away.
pub proof fn gaining_loses_nothing(
  rules: Ruleset,
  fewer: Ranks,
  more: Ranks,
  gain: Gain,
  sponsor: Gain?,
) {
  claim if fewer.is_within(more) and has_prerequisites(rules, fewer, gain, sponsor) {
    has_prerequisites(rules, more, gain, sponsor)
  }

  if fewer.is_within(more) {
    prove every test: Test {
      if holds(rules, fewer, test) { holds(rules, more, test) }
    } by {
      if test is :total(number, _) { numbers.total_only_grows(rules, fewer, more, number) }
    }
  }
}

// A lost prerequisite is lost by the lowest rank that has it, too.
pub proof fn some_rank_loses_own(
  rules: Ruleset,
  sponsors: Sponsors,
  earlier: Ranks,
  later: Ranks,
  gain: Gain,
) {
  claim if any lower: Gain {
    is_up_to(lower, gain) and loses_one(rules, sponsors, earlier, later, lower)
  } {
    any lower: Gain {
      is_up_to(lower, gain) and loses_own(rules, sponsors, earlier, later, lower)
    }
  }

  decreases gain.rank

  if gain.rank > 0 {
    some_rank_loses_own(rules, sponsors, earlier, later, Gain { ..gain, rank: gain.rank - 1 })
  }
}

spec fn is_up_to(lower: Gain, gain: Gain) -> Bool {
  lower.ability == gain.ability and 1 <= lower.rank <= gain.rank
}

// Whether a line applies to a lower rank can be told from its first rank.
proof fn lower_needs(rules: Ruleset, sponsors: Sponsors, gain: Gain, options: Prerequisite) {
  claim if rules.abilities.get(Int(gain.ability)) is some(ability) {
    is_needed_below(rules, sponsors, gain, options)
      == (sponsors_lower_rank(sponsors, gain, options) or any need in ability.needs {
        need.options == options and need.when.first_rank() is some(first) and first < gain.rank
      })
  }

  ability = rules.abilities.get(Int(gain.ability)) else return
  prove every need in ability.needs {
    if need.when.first_rank() is some(rank) {
      is_needed(rules, sponsors, Gain { ..gain, rank }, need.options)
    }
  }
}
