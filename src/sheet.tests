import ./events { reasons_against }
import ./helpers { id_of }
import ./notation

const game = """
  game G
  bonus vigor largest
  stat Might
  talent Strong
    gives +2 vigor to Might
  talent Hardy
    gives +1 vigor to Might
  talent Lift
    needs Might >= 1
  talent Cleave
    needs Might >= 2
  talent Sweep
    max 3
    at 1: needs Cleave
  talent Rage
    needs Might >= 2
    gives +2 to Might
  talent Yin
    needs Strong or Yang
  talent Yang
    needs Yin
  """

// Takes each name in turn, and gives it up if it follows a minus.
fn sheet_after(rules: Ruleset, steps: Str) -> Sheet {
  var sheet = Sheet.new(Map())
  for step in steps.words() {
    ability = id_of(rules, step.trim_prefix("-"))
    if step.starts_with("-") {
      sheet = sheet.without(rules, Gain { ability, rank: sheet.taken(ability) })
    } else {
      expect reasons_against(rules, sheet, sheet.next_rank(ability)) == []
      sheet.add(rules, sheet.next_rank(ability))
    }
  }

  sheet
}

fn suspended_after(steps: Str) -> Text {
  rules = notation.parse(game)
  sheet = sheet_after(rules, steps)
  sheet.held
    .map(holding => holding.gain)
    .filter(gain => sheet.active.of(gain.ability) < gain.rank)
    .map(gain => rules.abilities[gain.ability].name)
    .join(" ")
}

test "a loss spreads through numbers, talents and higher ranks" {
  expect suspended_after("Strong Lift Cleave Sweep Sweep -Strong") == "Lift Cleave Sweep Sweep"
}

test "the next largest bonus keeps up what it can, even if it came later" {
  expect suspended_after("Strong Lift Cleave Hardy -Strong") == "Cleave"
}

test "nothing holds itself up, alone or in a ring" {
  expect suspended_after("Strong Rage Cleave -Strong") == "Rage Cleave"
  expect suspended_after("Strong Yin Yang -Strong") == "Yin Yang"
}

test "a suspension ends when the prerequisite comes back" {
  expect suspended_after("Strong Cleave Sweep -Strong Strong") == ""
}

test "a suspended ability can't gain a rank" {
  rules = notation.parse(game)
  sheet = sheet_after(rules, "Strong Cleave Sweep -Strong")
  sweep = id_of(rules, "Sweep")
  expect reasons_against(rules, sheet, sheet.next_rank(sweep)) == [:suspended(sweep)]
}
