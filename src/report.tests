// Compares the printed report with a slow model's, on random games.
import random
import unicode
import ./helpers { full_report }
import ./history
import ./model { random_play }
import ./notation
import ./source { SyntaxError }

// A line of the report, and the lines that explain it. No rule says what order those come in, or
// the parts of a number, so both are sorted.
data Entry { headline: Text, details: List<Text> = [] }

fn entries_in(text: Str) -> List<Entry> {
  var entries = List<Entry>()
  for line in text.lines().filter(each => each != "") {
    if line.starts_with("    ") and edit entries.last() is some(last) {
      last.details.push(with_sorted_parts(line.trim()))
      last.details.sort()
    } else {
      entries.push(Entry { headline: with_sorted_parts(line) })
    }
  }

  entries
}

// Also checks that the number is the sum of the parts that are printed for it.
fn with_sorted_parts(line: Str) -> Text {
  if line.starts_with("modifier ") { return line }
  (start, some(rest)) = line.cut_text(" = ") else return line
  expect not rest.contains("+ -")
  parts = rest.replace(" - ", " + -").split_text(" + ").list().sorted()
  expect start.ends_with(" {parts.sum(part => leading_number(part))}")
  "{start} = {parts.join(" + ")}"
}

fn leading_number(text: Str) -> Int {
  text.trim().cut(' ').0.trim_suffix(":").to_int() else panic("no number begins {text}")
}

// Returns the report.
fn compare_with_model(seed: Int) -> Text {
  play = random_play(seed)
  printed = full_report(play.game.text, play.history.join("\n"))
  (found, expected) = (entries_in(printed), entries_in(play.report + play.verdict()))
  for at, entry in expected { expect found.get(at) == entry }
  expect found.size == expected.size
  printed
}

test "the report agrees with the model" (seed: Int) { _ = compare_with_model(seed) }

test "the model's games often strand abilities, and reach each rare case" {
  set_time_limit(120s)
  var printed = ""
  for seed in 0..1000 { printed.add(compare_with_model(seed)) }
  expect printed.count("VIOLATION: giving up") >= 300
  lowered = printed.lines().filter(line => line.contains("before the trade it was"))
  expect lowered.count(line => line.contains("(modifier of ")) >= 20
  expect lowered.count(line => line.ends_with(" over the cap")) >= 5
  rare_cases: List<Text> = [
    "suspends S",
    "suspends C",
    "suspends S3 3",
    " 1 to 2",
    "takes another prerequisite",
    "back in effect",
    "more suspended",
    "while one is suspended",
    "before the trade it was",
    "is permanent",
    "can't be combined",
    "can't advance to level",
    "already spent",
    "not counted",
    " = -1 N0 (modifier of ",
    " - 1 N0 (modifier of ",
    " = (-1 - ",
    " start + ",
    " - 1 over the cap",
    "  N0  0 = ",  // under a cap of 0
    "no stat is named S3",
    "isn't chosen at the start",
    "was already started",
    " starts from ",
    "it costs 1 point, with 0 left",
    " (0 points)",
    " points unspent",
    "Start\n\n",
    "\nLEGAL",
  ]

  expect rare_cases.filter(words => not printed.contains(words)) == []
}

// All that a report says before its last sheet, but for the notes on that level's unspent picks.
fn said_of_lines(printed: Str) -> Text {
  levels = printed.split_text("Level ").list()
  events = levels[levels.size - 1].cut_text("\n\n").0.lines()
  earlier = levels[..levels.size - 1].join("Level ")
  "{earlier}Level {events.filter(line => not line.ends_with(" unspent")).join("\n")}\n"
}

fn listed_violations(printed: Str) -> Text { printed.cut_text(" the rules of G.\n").1 else "" }

test "adding to a history changes nothing that was said of its earlier lines" (seed: Int, cut: u8) {
  play = random_play(seed)
  whole = full_report(play.game.text, play.history.join("\n"))
  level_1 = play.history.find_where(line => line.starts_with("level")) else panic("no level")
  last = level_1 + Int(cut) % (play.history.size - level_1)
  shorter = full_report(play.game.text, play.history[..last + 1].join("\n"))
  expect whole.starts_with(said_of_lines(shorter))
  expect listed_violations(whole).starts_with(listed_violations(shorter))
}

// The highest that a stat is after any line of a history's levels.
fn peak_of(name: Str, ruleset_text: Str, lines: [Text]) -> Int {
  written = history.parse(lines.join("\n"))
  rules = notation.parse(ruleset_text)
  scores = Start(rules, written).scores
  id = rules.find_stat(name) else panic("no {name}")
  var character = Character.new(scores), totals_seen = List<Int>()
  for whole in written.levels {
    for count in 0..=whole.choices.size {
      var partway = copy character
      _ = partway.advance(rules, history.Level { ..whole, choices: whole.choices[..count] })
      totals_seen.push(numbers.total(rules, scores, partway.sheet.active, id))
    }

    _ = character.advance(rules, whole)
  }

  totals_seen.max() else panic("no level")
}

test "the lowest caps that are never exceeded change nothing in the report" (seed: Int) {
  play = random_play(seed)
  uncapped = play.game.text.lines().filter(line => not line.starts_with("  cap ")).join("\n")
  var capped = copy uncapped
  for stat in play.game.stats {
    cap = max(peak_of(stat.name, uncapped, play.history), stat.highest else stat.base)
    heading = "stat {stat.name} base {stat.base}\n"
    capped = capped.replace(heading, "{heading}  cap {cap}\n")
  }

  expect capped.count("  cap ") == play.game.stats.size
  expect full_report(capped, play.history.join("\n"))
    == full_report(uncapped, play.history.join("\n"))
}

fn in_any_case(text: Str, edit rng: random.Rng) -> Text {
  words = text.split(' ').list()
  words
    .map(word => if rng.below(2) == 0 { word.upper_ascii() } else { word.lower_ascii() })
    .join(" ")
}

test "the case of keywords and names doesn't matter" (seed: Int) {
  play = random_play(seed)
  var rng = random.new(seed)
  ruleset_text = in_any_case(play.game.text, edit rng)
  lines = play.history.map(line => in_any_case(line, edit rng))
  expect full_report(ruleset_text, lines.join("\n")).lower_ascii()
    == full_report(play.game.text, play.history.join("\n")).lower_ascii()
}

const spellings: List<Text> = ["Größe's", "GRÖSSE'S", "größe’s", "Gro\u{308}sse's"]

fn with_groups_respelled(line: Str, spelling: Str) -> Text {
  line.replace("even", spelling).replace("talent", "TALENT").replace("skill", "Skill")
}

test "a group is printed as its first heading spells it, unless the history is quoted" (seed: Int) {
  play = random_play(seed)
  var rng = random.new(seed), ruleset_text = "", in_headings = List<Text>()
  for line in play.game.text.lines() {
    spelling = spellings[rng.below(spellings.size)]
    if line.ends_with(": even") { in_headings.push(spelling) }
    ruleset_text.add("{with_groups_respelled(line, spelling)}\n")
  }

  in_history = spellings[rng.below(spellings.size)]
  lines = play.history.map(line => with_groups_respelled(line, in_history))
  var expected = ""
  for line in full_report(play.game.text, play.history.join("\n")).lines() {
    respelled = if line.contains("can't pick") {
      with_groups_respelled(line, in_history)
    } else {
      line.replace("even", in_headings[0])
    }

    expected.add("{respelled}\n")
  }

  expect full_report(ruleset_text, lines.join("\n")) == expected
}

// Rewrites one line of the ruleset or the history, other than its title. The files may then be
// refused, but they mustn't get a different report.
fn check_not_misread(seed: Int, rewrite: fn(Str) -> Text) {
  play = random_play(seed)
  var rng = random.new(seed), lines = copy play.history
  var ruleset_lines: List<Text> = play.game.text.lines().map(line => "{line}")
  edit file = if rng.below(2) == 0 { ruleset_lines } else { lines }
  at = 1 + rng.below(file.size - 1)
  file[at] = rewrite(file[at])
  original = full_report(play.game.text, play.history.join("\n"))
  printed = full_report(ruleset_lines.join("\n"), lines.join("\n")) catch SyntaxError(_) {
    original
  }

  expect printed == original
}

// Every punctuation mark, symbol, space and invisible character beyond ASCII, but the apostrophe.
fn stray_characters() -> List<Char> {
  var found = List<Char>()
  for code in 128..0x20000 {
    c = Char.of(u32(code)) else continue
    if unicode.is_punctuation_or_symbol(c) or c.is_space() or unicode.is_default_ignorable(c) {
      if c != '’' { found.push(c) }
    }
  }

  found
}

const strays: List<Char> = stray_characters()

test "a stray character is never read as part of a name" (seed: Int, which: u16, place: u8) {
  stray = strays[Int(which) % strays.size]
  check_not_misread(seed, line => {
    at = line.size - Int(place) % (line.size + 1)
    "{line[..at]}{stray}{line[at..]}"
  })
}

// These are all that Unicode says end a line, other than LF and CR LF.
test "a line is never lost to the comment above it" (seed: Int) {
  ending = each("\r", "\u{b}", "\u{c}", "\u{85}", "\u{2028}", "\u{2029}")
  check_not_misread(seed, line => "# a note{ending}{line}")
}

fn report_or_error(ruleset_text: Str, lines: [Text]) -> Text {
  full_report(ruleset_text, lines.join("\n")) catch e { "{e.line}: {e.message}" }
}

test "a `#` hides text only if it begins its line or follows white space" (seed: Int, place: u8) {
  play = random_play(seed)
  var rng = random.new(seed)
  var files: List<List<Text>> = [play.game.text.lines().map(line => "{line}"), play.history]
  which = rng.below(2)
  at = rng.below(files[which].size)
  line = files[which][at]
  cut = Int(place) % (line.size + 1)
  spaces: List<Text> = [" ", "\t", "\u{a0}", "\u{3000}"]
  kept = line[..cut] + (spaces.get(rng.below(2 * spaces.size)) else "")

  files[which][at] = kept
  expected = if kept == "" or spaces.any(space => kept.ends_with(space)) {
    report_or_error(files[0].join("\n"), files[1])
  } else {
    "{at + 1}: a name can't have a `#`, and a comment needs a space before it"
  }

  files[which][at] = "{kept}#{line[cut..]} # C#"
  expect report_or_error(files[0].join("\n"), files[1]) == expected
}
