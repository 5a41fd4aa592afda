import ./helpers { error_of }

test "a history keeps its choices in the order they were written" {
  history = parse("""
    character Mira of the Vale  # a comment
    level 1 Warden
      pick skill: Climb, Lore
      retrain Lore to Swim
    level 2 Seer
    """)
  expect history.name == "Mira of the Vale"
  expect history.levels == [
    Level {
      line: 2,
      class: "Warden",
      choices: [
        :pick(Pick { line: 3, group: "skill", ability: "Climb" }),
        :pick(Pick { line: 3, group: "skill", ability: "Lore" }),
        :retrain(Trade { line: 4, given_up: "Lore", replacement: "Swim" }),
      ],
    },
    Level { line: 5, class: "Seer", choices: [] },
  ]
}

test "scores are kept in the order they were written" {
  history = parse("character A\nstart Might 15, Grace 0\n  START might 1000000\nlevel 1 W")
  expect history.scores == [
    Score { line: 2, stat: "Might", value: 15 },
    Score { line: 2, stat: "Grace", value: 0 },
    Score { line: 3, stat: "might", value: 1_000_000 },
  ]
}

test "a history that can't be understood is refused, with its line" {
  expect error_of(parse, "") == "1: expected `character`"
  expect error_of(parse, "game X") == "1: expected `character`, but found `game X`"
  expect error_of(parse, "character") == "1: expected the character's name"
  expect error_of(parse, "character A") == "1: expected `level 1` after this line"
  expect error_of(parse, "character A\npick a: B")
    == "2: expected `level 1` or `start`, but found `pick a: B`"
  expect error_of(parse, "character A\nlevel 1") == "2: expected a class"

  start = "character A\nlevel 1 W\n"
  expect error_of(parse, start + "level 3 W") == "3: expected level 2, but found level 3"
  expect error_of(parse, start + "level 1 W") == "3: expected level 2, but found level 1"
  expect error_of(parse, start + "pick B") == "3: expected `:`"
  expect error_of(parse, start + "pick a: B C") == "3: expected the end of the line, but found `C`"
  expect error_of(parse, start + "retrain B C") == "3: expected `to`, but found `C`"
  expect error_of(parse, start + "buy B")
    == "3: expected `level`, `pick` or `retrain`, but found `buy B`"
}

test "a start line that can't be understood is refused" {
  start = "character A\nstart"
  no_number = "2: expected a number from 0 to 1000000"
  expect error_of(parse, start) == "2: expected a stat"
  expect error_of(parse, start + " B") == no_number
  expect error_of(parse, start + " B -1") == "{no_number}, but found `-1`"
  expect error_of(parse, start + " B 1000001") == "{no_number}, but found `1000001`"
  expect error_of(parse, start + " B 1,") == "2: expected a stat"
  expect error_of(parse, start + " B 1 C 2") == "2: expected the end of the line, but found `C 2`"
  expect error_of(parse, start + " B 1") == "1: expected `level 1` after this line"
  expect error_of(parse, "character A\nlevel 1 W\nstart B 1")
    == "3: expected `level`, `pick` or `retrain`, but found `start B 1`"
}

table Flaw      | before: Str   | after: Str      | error_has: Str {
  unknown_word  | "buy "        | ""              | "found `buy"
  wrong_level   | "level 9 W #" | ""              | "level 9"
  control       | ""            | "\u{200e}"      | "control character"
  touching_hash | ""            | "#"             | "can't have a `#`"
  line_break    | ""            | " # a\u{2028}b" | "line break"
  hidden_line   | "# a\r"       | ""              | "line break"
}

test "the error is that of the first bad line, whatever follows it" (flaws: [Flaw?; 6]) {
  good = "character A\nstart B 1\nlevel 1 W\npick a: B\nlevel 2 W\nretrain B to C"
  var text = ""
  for at, line in good.lines() {
    text.add(if flaws[at] is some(flaw) { "{flaw.before}{line}{flaw.after}\n" } else { "{line}\n" })
  }

  error = error_of(parse, text)
  if flaws.find_where(flaw => flaw is not none) is some(at) and flaws[at] is some(first) {
    expect error.starts_with("{at + 1}: ") and error.contains(first.error_has)
  } else {
    expect error == "no error"
  }
}
