// Decides which prerequisites are met.
import ./numbers
import ./ranks { Ranks }
import ./ruleset { AbilityId, Need, Ruleset, Test }

// One rank of one ability.
pub data Gain { ability: AbilityId, rank: Size }

fn passes(rules: Ruleset, ranks: Ranks, test: Test) -> Bool {
  match test {
    :ranks(ability, least) => ranks.of(ability) >= least
    :total(number, least) => numbers.total(rules, ranks, number) >= least
  }
}

fn is_met(rules: Ruleset, ranks: Ranks, need: Need, rank: Size) -> Bool {
  not need.when.includes(rank) or need.options.any(test => passes(rules, ranks, test))
}

// The prerequisites of `gain` that a character with these ranks doesn't meet.
pub fn unmet(rules: Ruleset, ranks: Ranks, gain: Gain) -> List<Need> {
  rules.abilities[gain.ability].needs.filter(need => not is_met(rules, ranks, need, gain.rank))
}
