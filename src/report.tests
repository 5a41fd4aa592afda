// Compares the printed report with a slow model of README.md's rules, on random games. The model
// calls none of the program's code.
import random
import ./games { Condition, Game, is_in, kind_of, names, number_names }
import ./history
import ./notation

data Held { ability: Int, rank: Int, group: Text }
data Model { game: Game, level: Int = 0, held: List<Held> = [] }

fn ranks_among(held: [Held], ability: Int) -> Int { held.count(each => each.ability == ability) }

data Term { amount: Int, label: Text }
data Received { term: Term, giver: Text, type_name: Text }

// The terms that count toward a number, and a line for each bonus that doesn't.
data Sum { terms: List<Term>, left_out: List<Text> }

fn Sum.total(self) -> Int { @terms.sum(term => term.amount) }

fn Sum.text(self) -> Text {
  if @terms.is_empty() { return "0" }
  "{@total()} = {@terms.map(term => "{term.amount} {term.label}").join(" + ")}"
}

fn Model.bonuses(self, working: [Held], number: Str) -> List<Received> {
  var found = List<Received>()
  for (owner, rule) in @game.rules {
    if rule is :gives(when, gift) and gift.numbers.any(each => each == number) {
      times = working.count(each => each.ability == owner and when.covers(each.rank))
      if times == 0 { continue }
      var notes = List<Text>(), label = copy names[owner]
      if gift.type_name != "" { notes.push(gift.type_name) }
      if times > 1 { notes.push("{times} x {gift.amount}") }
      if not notes.is_empty() { label.add(" ({notes.join(", ")})") }
      term = Term { amount: gift.amount * times, label }
      found.push(Received { term, giver: names[owner], type_name: gift.type_name })
    }
  }

  found
}

fn Model.sum(self, working: [Held], number: Str) -> Sum {
  ranks = working.count(each => names[each.ability] == number)
  var terms = List<Term>(), left_out = List<Text>(), largest = Map<Text, Received>()
  terms.push(Term { amount: ranks, label: if ranks == 1 { "rank" } else { "ranks" } })
  if number == "N0" { terms.push(Term { amount: @game.base, label: "base" }) }
  if number == "N1" or number == "S3" {
    terms.push(Term { amount: @sum(working, "N0").total(), label: "N0" })
  }

  // The sort is stable, so in a tie the first in the ruleset wins.
  for bonus in @bonuses(working, number).sorted_by(each => -each.term.amount) {
    if largest.get(bonus.type_name) is some(winner) {
      left_out.push(
        "not counted: {bonus.term.amount} {bonus.term.label}, which doesn't stack with {winner.giver}"
      )
      continue
    }

    terms.push(bonus.term)
    if bonus.type_name == "armor" or bonus.type_name == "luck" { largest[bonus.type_name] = bonus }
  }

  Sum { terms: terms.filter(term => term.amount > 0), left_out }
}

fn Model.meets(self, working: [Held], condition: Condition) -> Bool {
  match condition {
    :has(other, rank) => ranks_among(working, other) >= rank
    :reaches(number, least) => @sum(working, number).total() >= least
  }
}

fn Model.failed_needs(self, working: [Held], wanted: Held) -> List<List<Condition>> {
  var failed = List<List<Condition>>()
  for (owner, rule) in @game.rules {
    if owner == wanted.ability and rule is :needs(when, options) and when.covers(wanted.rank) {
      if not options.any(option => @meets(working, option)) { failed.push(options) }
    }
  }

  failed
}

fn Model.qualifies(self, working: [Held], wanted: Held) -> Bool {
  ranks_among(working, wanted.ability) >= wanted.rank - 1
    and @failed_needs(working, wanted).is_empty()
}

// What could be earned from nothing, in as many rounds as it takes.
fn Model.working(self) -> List<Held> {
  var working = List<Held>()
  loop {
    next = @held.filter(each => not working.has(each) and @qualifies(working, each))
    if next.is_empty() { return working }
    working += next
  }
}

fn Model.highest_rank(self, ability: Int) -> Int? {
  for (owner, rule) in @game.rules {
    if owner == ability and rule is :max(highest) { return highest }
  }

  if kind_of(ability) == "talent" { 1 } else { none }
}

fn Model.clashes(self, ability: Int, other: Int) -> Bool {
  ability != other
    and (@game.rules.has((ability, :excludes(other)))
      or @game.rules.has((other, :excludes(ability))))
}

fn is_pickable(ability: Int) -> Bool { is_in(ability, "skill") or is_in(ability, "talent") }

// `group` is that of a pick, or else `level` or `class`.
fn Model.try_to_gain(edit self, ability: Int, group: Str) -> Bool {
  wanted = Held { ability, rank: ranks_among(@held, ability) + 1, group }
  if not is_in(ability, group) or (group == "even" and not is_pickable(ability)) { return false }
  if @highest_rank(ability) is some(highest) and wanted.rank > highest { return false }
  if @held.any(each => @clashes(ability, each.ability)) { return false }
  if not @qualifies(@working(), wanted) { return false }
  @held.push(wanted)
  true
}

// Returns the ranks that were in effect and no longer are, or none if the trade is refused.
fn Model.try_to_trade(edit self, given_up: Int, replacement: Int) -> List<Held>? {
  if not is_pickable(given_up) or given_up == replacement { return none }
  if @game.rules.has((given_up, :permanent)) { return none }
  var after = copy self
  removed = after.held.remove(try @held.find_last_where(each => each.ability == given_up))
  if not after.try_to_gain(replacement, removed.group) { return none }
  still_working = after.working()
  lost = @working().filter(each => each != removed and not still_working.has(each))
  @held = after.held
  lost
}

// Usually something that's within reach, or few histories would build anything to strand.
fn Model.random_wish(self, edit rng: random.Rng, group: Str) -> Int {
  for _ in 0..8 {
    wish = rng.below(names.size)
    var trial = copy self
    if trial.try_to_gain(wish, group) { return wish }
  }

  rng.below(names.size)
}

// Adds the picks and retrainings that the latest gain allows.
fn Model.add_offers(self, edit left: Map<Text, Int>) {
  gained = @held[@held.size - 1]
  for (owner, rule) in @game.rules {
    if owner == gained.ability and rule is :allows(when, count, slot) and when.covers(gained.rank) {
      left[slot] += count
    }
  }
}

fn Model.title(self, ability: Int, rank: Int) -> Text {
  if @highest_rank(ability) == 1 and rank == 1 { names[ability] } else { "{names[ability]} {rank}" }
}

// The character as it's printed after a level.
fn Model.sheet(self) -> Text {
  working = @working()
  var text = ""
  for (label, kind) in [
    ("Classes:  ", "class"),
    ("Skills:   ", "skill"),
    ("Talents:  ", "talent"),
  ] {
    var titles = List<Text>()
    for ability in 0..names.size {
      rank = ranks_among(working, ability)
      if kind_of(ability) == kind and rank > 0 { titles.push(@title(ability, rank)) }
    }

    text.add("  {label} {if titles.is_empty() { "none" } else { titles.join(", ") }}\n")
  }

  suspended = @held.filter(each => not working.has(each))
  if not suspended.is_empty() {
    text.add("  Suspended: {suspended.map(each => @title(each.ability, each.rank)).join(", ")}\n")
  }

  for each in suspended {
    if each.rank == ranks_among(working, each.ability) + 1 {
      text.add(indented(@unmet(working, working, each)))
    }
  }

  for number in number_names {
    sum = @sum(working, number)
    text.add("  {number}  {sum.text()}\n{indented(sum.left_out)}")
  }

  text
}

fn indented(details: [Text]) -> Text { details.map(detail => "      {detail}\n").join("") }

// Explains each prerequisite that `working` doesn't meet. `earlier` is what worked before a trade.
fn Model.unmet(self, earlier: [Held], working: [Held], wanted: Held) -> List<Text> {
  var details = List<Text>()
  for options in @failed_needs(working, wanted) {
    written = options.map(option => match option {
      :has(other, rank) => @title(other, rank)
      :reaches(number, least) => "{number} >= {least}"
    })

    details.push("{@title(wanted.ability, wanted.rank)} needs {written.join(" or ")}")
    for option in options {
      match option {
        :has(other, _) => details.push(@missing_ranks(working, other))
        :reaches(number, _) => {
          (was, now) = (@sum(earlier, number), @sum(working, number))
          details.push("{number} is {now.text()}")
          details += now.left_out
          if was.total() > now.total() { details.push("before the trade it was {was.text()}") }
        }
      }
    }
  }

  details
}

fn Model.missing_ranks(self, working: [Held], ability: Int) -> Text {
  (held, active) = (ranks_among(@held, ability), ranks_among(working, ability))
  if held == 0 { return "the character doesn't have {names[ability]}" }
  if active == 0 { return "{names[ability]} is suspended" }
  only = "the character has only {names[ability]} {active}"
  if active == held { only } else { "{only}, with {held - active} more suspended" }
}

// What one level's report says.
data Facts { refused: List<Int> = [], stranded: Set<(Int, Text)> = Set(), sheet: List<Entry> = [] }

// Makes one level's random choices, and adds them to the history's lines.
fn Model.play_level(edit self, edit rng: random.Rng, edit lines: List<Text>) -> Facts {
  @level += 1
  class = 1 + rng.below(2)
  lines.push("level {@level} {names[class]}")
  var facts = Facts {}, left = Map<Text, Int>()
  for slot in ["talent", "skill", "even", "retraining"] { left[slot] = 0 }
  for (ability, group) in [(0, "level"), (class, "class")] {
    if not @try_to_gain(ability, group) {
      facts.refused.push(lines.size)
      break
    }

    @add_offers(edit left)
  }

  for _ in 0..rng.below(9) {
    slot = left.keys()[rng.below(4)]
    is_allowed = left[slot] > 0
    left[slot] -= 1
    if slot != "retraining" {
      wanted = @random_wish(edit rng, slot)
      lines.push("pick {slot}: {names[wanted]}")
      if not is_allowed or not @try_to_gain(wanted, slot) { facts.refused.push(lines.size) }
      continue
    }

    anything = Held { ability: rng.below(names.size), rank: 1, group: "talent" }
    given_up = rng.choice(@held.filter(each => is_pickable(each.ability)) + [anything])
      else panic("there's at least one")
    wanted = @random_wish(edit rng, given_up.group)
    lines.push("retrain {names[given_up.ability]} to {names[wanted]}")
    if is_allowed and @try_to_trade(given_up.ability, wanted) is some(lost) {
      for each in lost { facts.stranded.add((lines.size, names[each.ability])) }
    } else {
      facts.refused.push(lines.size)
    }
  }

  Facts { ..facts, sheet: entries_in(@sheet()) }
}

// A line of the report, and the lines that explain it. No rule says what order those come in, or
// the parts of a number, so both are sorted.
data Entry { headline: Text, details: List<Text> = [] }

fn entries_in(text: Str) -> List<Entry> {
  var entries = List<Entry>()
  for line in text.lines().filter(each => each != "") {
    if line.starts_with("    ") and edit entries.last() is some(last) {
      last.details.push(with_sorted_parts(line.trim()))
      last.details.sort()
    } else {
      entries.push(Entry { headline: with_sorted_parts(line) })
    }
  }

  entries
}

// Also checks that the number is the sum of the parts that are printed for it.
fn with_sorted_parts(line: Str) -> Text {
  (start, some(rest)) = line.cut_text(" = ") else return line
  parts = rest.split_text(" + ").list().sorted()
  expect start.ends_with(" {parts.sum(part => leading_number(part))}")
  "{start} = {parts.join(" + ")}"
}

fn leading_number(text: Str) -> Int {
  text.trim().cut(' ').0.trim_suffix(":").to_int() else panic("no number begins {text}")
}

fn facts_in(printed: Str) -> Facts {
  var facts = Facts { sheet: entries_in(printed.cut_text("\n\n").1 else "") }
  for line in printed.lines() {
    if line.strip_prefix("  line ") is some(event) {
      if event.contains("VIOLATION: can't") { facts.refused.push(leading_number(event)) }
      if event.cut_text(" suspends ").1 is some(lost) {
        expect facts.stranded.add((leading_number(event), lost.cut(' ').0))
      }
    }
  }

  facts
}

// Returns how many abilities were stranded.
fn compare_with_model(seed: Int) -> Int {
  var rng = random.new(seed), lines: List<Text> = ["character C"]
  var model = Model { game: games.random_game(edit rng) }
  expected = List.filled_by(1 + rng.below(12), _ => model.play_level(edit rng, edit lines))

  rules = notation.parse(model.game.text)
  var printed = List<Facts>()
  violations = audit(
    rules,
    history.parse(lines.join("\n")),
    (character, log) => printed.push(facts_in(level(rules, character, log))),
  )
  expect printed == expected
  expect violations.size == expected.sum(facts => facts.refused.size + facts.stranded.size)
  expected.sum(facts => facts.stranded.size)
}

test "the report agrees with the model" (seed: Int) { _ = compare_with_model(seed) }

test "the model's games often strand abilities" {
  set_time_limit(120s)
  var stranded = 0
  for seed in 0..1000 { stranded += compare_with_model(seed) }
  expect stranded >= 100
}
