// Finds what a character's suspended ranks lack, and says what it is to lose a prerequisite.
part of prerequisites

// Prerequisites that one rank doesn't meet.
pub data Lacking { gain: Gain, unmet: List<Prerequisite> }

// The `earlier` ranks met one of them.
pub spec fn Lacking.was_met(self, rules: Ruleset, scores: Scores, earlier: Ranks) -> Bool {
  any options in @unmet { meets(rules, scores, earlier, options) }
}

spec fn is_needed_below(
  rules: Ruleset,
  held: [Holding],
  gain: Gain,
  options: Prerequisite,
) -> Bool {
  any lower in held {
    lower.gain.ability == gain.ability
      and lower.gain.rank < gain.rank
      and is_needed(rules, lower, options)
  }
}

// The rank has this prerequisite, which isn't met, and no lower rank has it.
spec fn is_lowest_to_lack(
  rules: Ruleset,
  scores: Scores,
  held: [Holding],
  ranks: Ranks,
  holding: Holding,
  options: Prerequisite,
) -> Bool {
  is_needed(rules, holding, options)
    and not is_needed_below(rules, held, holding.gain, options)
    and not meets(rules, scores, ranks, options)
}

// One of the rank's prerequisites was met, and no longer is.
pub spec fn loses_prerequisite(
  rules: Ruleset,
  scores: Scores,
  earlier: Ranks,
  later: Ranks,
  holding: Holding,
) -> Bool {
  any options: Prerequisite {
    is_needed(rules, holding, options)
      and meets(rules, scores, earlier, options)
      and not meets(rules, scores, later, options)
  }
}

// The rank loses a prerequisite that no lower rank has.
pub spec fn is_lowest_to_lose(
  rules: Ruleset,
  scores: Scores,
  held: [Holding],
  earlier: Ranks,
  later: Ranks,
  holding: Holding,
) -> Bool {
  any options: Prerequisite {
    meets(rules, scores, earlier, options)
      and is_lowest_to_lack(rules, scores, held, later, holding, options)
  }
}

// What the suspended ranks lack. A prerequisite that several ranks of an ability share is given
// only for the lowest of them.
pub fn unmet_at_lowest_ranks(
  rules: Ruleset,
  scores: Scores,
  ranks: Ranks,
  held: [Holding],
) -> List<Lacking> {
  proved require is_in_order(held)
  claim result.all_distinct(lacking => lacking.gain)
  claim every lacking in result { lacking.unmet.all_distinct(options => options) }
  claim if are_supported(rules, scores, held, ranks) {
    lists_lacks(rules, scores, held, ranks, result)
  }

  var seen = Map<AbilityId, Set<Prerequisite>>(), found = List<Lacking>()
  for at, holding in held {
    // `seen` has the prerequisites of the suspended ranks so far.
    invariant every ability: AbilityId {
      every options: Prerequisite {
        (seen.get(ability) is some(below) and below.has(options))
          == is_needed_by_suspended(rules, held[..at], ranks, ability, options)
      }
    }

    invariant every lacking in found {
      lacking.unmet.all_distinct(options => options)
        and any done in held[..at] { done.gain == lacking.gain }
    }

    invariant if are_supported(rules, scores, held, ranks) {
      every gain: Gain {
        every options: Prerequisite {
          names(found, gain, options) == any done in held[..at] {
            done.gain == gain and is_lowest_to_lack(rules, scores, held, ranks, done, options)
          }
        }
      }
    }

    (ability, rank) = (holding.gain.ability, holding.gain.rank)
    if rank <= ranks.of(ability) { continue }
    edit below = seen.get_or_insert(ability, Set())
    own = prerequisites_of(rules, holding, except: below)
    below.extend(own)
    lacked = own.filter(options => not is_met(rules, scores, ranks, options))
    prove every options: Prerequisite {
      if are_supported(rules, scores, held, ranks) {
        lacked.has(options) == is_lowest_to_lack(rules, scores, held, ranks, holding, options)
      }
    } by {
      lower_ranks_come_first(rules, scores, held, ranks, at, options)
    }

    if not lacked.is_empty() { found.push(Lacking { gain: holding.gain, unmet: lacked }) }
  }

  found
}

// `found` names a rank with a prerequisite just if that rank is the lowest to lack it.
spec fn lists_lacks(
  rules: Ruleset,
  scores: Scores,
  held: [Holding],
  ranks: Ranks,
  found: [Lacking],
) -> Bool {
  every gain: Gain {
    every options: Prerequisite {
      names(found, gain, options) == any holding in held {
        holding.gain == gain and is_lowest_to_lack(rules, scores, held, ranks, holding, options)
      }
    }
  }
}

spec fn names(found: [Lacking], gain: Gain, options: Prerequisite) -> Bool {
  any lacking in found { lacking.gain == gain and lacking.unmet.has(options) }
}

spec fn is_needed_by_suspended(
  rules: Ruleset,
  held: [Holding],
  ranks: Ranks,
  ability: AbilityId,
  options: Prerequisite,
) -> Bool {
  any holding in held {
    holding.gain.ability == ability
      and holding.gain.rank > ranks.of(ability)
      and is_needed(rules, holding, options)
  }
}

// A lost prerequisite is lost by the lowest rank that has it, too.
pub proof fn some_rank_is_lowest_to_lose(
  rules: Ruleset,
  scores: Scores,
  held: [Holding],
  earlier: Ranks,
  later: Ranks,
  gain: Gain,
) {
  claim if any lower in held {
    is_up_to(lower.gain, gain) and loses_prerequisite(rules, scores, earlier, later, lower)
  } {
    any lower in held {
      is_up_to(lower.gain, gain) and is_lowest_to_lose(rules, scores, held, earlier, later, lower)
    }
  }

  decreases gain.rank

  if gain.rank > 0 {
    some_rank_is_lowest_to_lose(rules, scores, held, earlier, later, Gain {
      ..gain,
      rank: gain.rank - 1,
    })
  }
}

spec fn is_up_to(lower: Gain, gain: Gain) -> Bool {
  lower.ability == gain.ability and lower.rank <= gain.rank
}

// A lower rank that has an unmet prerequisite is suspended, and is earlier in the list.
proof fn lower_ranks_come_first(
  rules: Ruleset,
  scores: Scores,
  held: [Holding],
  ranks: Ranks,
  at: Int,
  options: Prerequisite,
) {
  require 0 <= at < held.size, is_in_order(held)
  claim if are_supported(rules, scores, held, ranks) and not meets(rules, scores, ranks, options) {
    is_needed_below(rules, held, held[at].gain, options)
      == is_needed_by_suspended(rules, held[..at], ranks, held[at].gain.ability, options)
  }
}

// The prerequisites that were lost are those that are lacking now, and were met before.
pub proof fn finds_each_loss(
  rules: Ruleset,
  scores: Scores,
  held: [Holding],
  earlier: Ranks,
  later: Ranks,
  found: [Lacking],
) {
  require lists_lacks(rules, scores, held, later, found)
  claim every lacking in found {
    if lacking.was_met(rules, scores, earlier) {
      any holding in held {
        holding.gain == lacking.gain and loses_prerequisite(rules, scores, earlier, later, holding)
      }
    }
  }

  claim every holding in held {
    if is_lowest_to_lose(rules, scores, held, earlier, later, holding) {
      any lacking in found {
        lacking.gain == holding.gain and lacking.was_met(rules, scores, earlier)
      }
    }
  }
}
