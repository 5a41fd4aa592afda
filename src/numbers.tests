import ./helpers { ranks_in }
import ./notation

const game = """
  game G
  bonus armor largest
  bonus dodge stacks
  stat Grace base 1
  stat Defense base 10
    adds Grace
  skill Sneak
    adds Grace
  class Monk
    every 2: gives +1 armor to Defense
  talent Hide
    gives +1 armor to Defense
  talent Mail
    gives +2 armor to Defense, Sneak
  talent Ward
    gives +2 armor to Defense
  talent Cloak
    gives +1 ARMOR to Sneak
  talent Duck
    gives +1 dodge to Defense
  talent Weave
    gives +2 dodge to Defense
    gives +1 to Grace
  """

// The total, the counted amounts, and then each bonus that was outdone, with what outdid it.
fn sum_of(number: Str, names: Str, ruleset_text: Str = game) -> Text {
  rules = notation.parse(ruleset_text)
  index = rules.numbers.find_where(each => each.name == number) else panic("no {number}")
  breakdown = explain(rules, Map(), ranks_in(rules, names), NumberId.at(rules.numbers, index))
  var text = "{breakdown.total} = {breakdown.counted.map(part => part.amount)}"
  for lost in breakdown.outdone {
    text.add(", {lost.part.amount} by {rules.abilities[lost.by].name}")
  }

  text
}

test "only the largest bonus of a type that doesn't stack counts, and only once in a tie" {
  expect sum_of("Defense", "") == "11 = [10, 1]"
  expect sum_of("Defense", "Hide") == "12 = [10, 1, 1]"
  expect sum_of("Defense", "Hide Mail") == "13 = [10, 1, 2], 1 by Mail"
  expect sum_of("Defense", "Ward Mail") == "13 = [10, 1, 2], 2 by Mail"
}

test "a bonus that grows with ranks competes as one bonus" {
  expect sum_of("Defense", "Mail Monk Monk Monk") == "13 = [10, 1, 2], 1 by Mail"
  expect sum_of("Defense", "Mail " + "Monk ".repeat(6)) == "14 = [10, 1, 3], 2 by Monk"
}

test "other bonuses, ranks and added stats all add up" {
  expect sum_of("Defense", "Mail Duck Weave") == "17 = [10, 2, 2, 1, 2]"
  expect sum_of("Sneak", "Sneak Sneak Sneak Weave Mail") == "7 = [3, 2, 2]"
}

test "bonuses to a skill stack no more than those to a stat do" {
  expect sum_of("Sneak", "Cloak") == "2 = [1, 1]"
  expect sum_of("Sneak", "Cloak Mail") == "3 = [1, 2], 1 by Mail"
}

test "a cap applies after the added stats, negative ones included" {
  capped = """
    game G
    stat Might base 6
      modifier from 10 per 2
    stat Attack base 4
      adds Might
      cap 5
    talent Keen
      gives +2 to Attack
    talent Giant
      gives +8 to Might
    """
  expect sum_of("Attack", "Keen", capped) == "4 = [4, -2, 2]"
  expect sum_of("Attack", "Giant", capped) == "5 = [4, 2, -1]"
}

expect sum_of("A", "T", "game G\nstat A\n  cap 0\ntalent T\n  gives +2 to A") == "0 = [2, -2]"
