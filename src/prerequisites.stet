// Decides which prerequisites are met, and so which of a character's gains are in effect.
import ./numbers
import ./ranks { Ranks }
import ./ruleset { AbilityId, Need, Ruleset, Test }

// One rank of one ability.
pub data Gain { ability: AbilityId, rank: Size }

fn passes(rules: Ruleset, ranks: Ranks, test: Test) -> Bool {
  match test {
    :ranks(ability, least) => ranks.of(ability) >= least
    :total(number, least) => numbers.total(rules, ranks, number) >= least
  }
}

fn is_met(rules: Ruleset, ranks: Ranks, need: Need, rank: Size) -> Bool {
  not need.when.includes(rank) or need.options.any(test => passes(rules, ranks, test))
}

// The prerequisites of `gain` that a character with these ranks doesn't meet.
pub fn unmet(rules: Ruleset, ranks: Ranks, gain: Gain) -> List<Need> {
  rules.abilities[gain.ability].needs.filter(need => not is_met(rules, ranks, need, gain.rank))
}

// Whether `gain` is the next rank of its ability, and has all of its prerequisites.
fn is_ready(rules: Ruleset, ranks: Ranks, gain: Gain) -> Bool {
  ranks.of(gain.ability) + 1 == gain.rank
    and rules.abilities[gain.ability].needs.all(need => is_met(rules, ranks, need, gain.rank))
}

// Puts gains into effect, on top of `start`, until none is ready. Each is judged only by those that
// are already in effect, so none can hold itself up. Dropping the unsupported ones from the full
// list instead would miss a talent whose own bonus meets its prerequisite.
pub fn settle(rules: Ruleset, gains: [Gain], take start: Ranks) -> Ranks {
  var ranks = start
  loop {
    var has_changed = false
    for gain in gains {
      if is_ready(rules, ranks, gain) {
        ranks.set(gain.ability, gain.rank)
        has_changed = true
      }
    }

    if not has_changed { return ranks }
  }
}
