import ./helpers { id_of, ranks_in }
import ./notation

const game = """
  game G
  stat Might base 1
  skill Climb
    adds Might
  talent Strong
    gives +1 to Might
  talent Leap
    max 2
    needs Climb 2 or Climb >= 3
    at 2: needs level 3
    at 2: needs Strong
  """

fn unmet_for_leap(rank: Size, names: Str) -> Int {
  rules = notation.parse(game)
  gain = Gain { ability: id_of(rules, "Leap"), rank }
  unmet(rules, Map(), ranks_in(rules, names), Holding { gain, payment: none }).size
}

test "any one option meets a prerequisite, by ranks or by a total" {
  expect unmet_for_leap(1, "Climb") == 1
  expect unmet_for_leap(1, "Climb Climb") == 0
  expect unmet_for_leap(1, "Climb Strong") == 0
}

test "every prerequisite of that rank has to be met" {
  expect unmet_for_leap(2, "") == 3
  expect unmet_for_leap(2, "Climb Strong level level") == 1
  expect unmet_for_leap(2, "Climb Strong level level level") == 0
}
