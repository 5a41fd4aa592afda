// Compares the printed report with a slow model of README.md's rules, on random games. The model
// calls none of the program's code.
import random
import ./games { Condition, Game, is_in, kind_of, names, number_names }
import ./history
import ./notation

data Held { ability: Int, rank: Int, group: Text }
data Model { game: Game, level: Int = 0, held: List<Held> = [] }

fn ranks_among(held: [Held], ability: Int) -> Int { held.count(each => each.ability == ability) }

fn Model.total(self, working: [Held], number: Str) -> Int {
  var total = working.count(each => names[each.ability] == number)
  if number == "N0" { total += @game.base }
  if number == "N1" or number == "S3" { total += @total(working, "N0") }
  var largest = Map<Text, Int>()
  for (owner, rule) in @game.rules {
    if rule is :gives(when, gift) and gift.numbers.any(each => each == number) {
      size = gift.amount * working.count(each => each.ability == owner and when.covers(each.rank))
      if gift.type_name == "armor" or gift.type_name == "luck" {
        largest[gift.type_name] = max(size, largest.get(gift.type_name) else 0)
      } else {
        total += size
      }
    }
  }

  total + largest.values().sum()
}

fn Model.meets(self, working: [Held], condition: Condition) -> Bool {
  match condition {
    :has(other, rank) => ranks_among(working, other) >= rank
    :reaches(number, least) => @total(working, number) >= least
  }
}

fn Model.qualifies(self, working: [Held], wanted: Held) -> Bool {
  for (owner, rule) in @game.rules {
    if owner == wanted.ability and rule is :needs(when, options) and when.covers(wanted.rank) {
      if not options.any(option => @meets(working, option)) { return false }
    }
  }

  ranks_among(working, wanted.ability) >= wanted.rank - 1
}

// What could be earned from nothing, in as many rounds as it takes.
fn Model.working(self) -> List<Held> {
  var working = List<Held>()
  loop {
    next = @held.filter(each => not working.has(each) and @qualifies(working, each))
    if next.is_empty() { return working }
    working += next
  }
}

fn Model.highest_rank(self, ability: Int) -> Int? {
  for (owner, rule) in @game.rules {
    if owner == ability and rule is :max(highest) { return highest }
  }

  if kind_of(ability) == "talent" { 1 } else { none }
}

fn Model.clashes(self, ability: Int, other: Int) -> Bool {
  ability != other
    and (@game.rules.has((ability, :excludes(other)))
      or @game.rules.has((other, :excludes(ability))))
}

fn is_pickable(ability: Int) -> Bool { is_in(ability, "skill") or is_in(ability, "talent") }

// `group` is that of a pick, or else `level` or `class`.
fn Model.try_to_gain(edit self, ability: Int, group: Str) -> Bool {
  wanted = Held { ability, rank: ranks_among(@held, ability) + 1, group }
  if not is_in(ability, group) or (group == "even" and not is_pickable(ability)) { return false }
  if @highest_rank(ability) is some(highest) and wanted.rank > highest { return false }
  if @held.any(each => @clashes(ability, each.ability)) { return false }
  if not @qualifies(@working(), wanted) { return false }
  @held.push(wanted)
  true
}

// Returns the ranks that were in effect and no longer are, or none if the trade is refused.
fn Model.try_to_trade(edit self, given_up: Int, replacement: Int) -> List<Held>? {
  if not is_pickable(given_up) or given_up == replacement { return none }
  if @game.rules.has((given_up, :permanent)) { return none }
  var after = copy self
  removed = after.held.remove(try @held.find_last_where(each => each.ability == given_up))
  if not after.try_to_gain(replacement, removed.group) { return none }
  still_working = after.working()
  lost = @working().filter(each => each != removed and not still_working.has(each))
  @held = after.held
  lost
}

// Usually something that's within reach, or few histories would build anything to strand.
fn Model.random_wish(self, edit rng: random.Rng, group: Str) -> Int {
  for _ in 0..8 {
    wish = rng.below(names.size)
    var trial = copy self
    if trial.try_to_gain(wish, group) { return wish }
  }

  rng.below(names.size)
}

// Adds the picks and retrainings that the latest gain allows.
fn Model.add_offers(self, edit left: Map<Text, Int>) {
  gained = @held[@held.size - 1]
  for (owner, rule) in @game.rules {
    if owner == gained.ability and rule is :allows(when, count, slot) and when.covers(gained.rank) {
      left[slot] += count
    }
  }
}

// What one level's report says.
data Facts {
  refused: List<Int> = [],
  stranded: Set<(Int, Text)> = Set(),
  suspended: Int = 0,
  totals: List<Int> = [],
}

// Makes one level's random choices, and adds them to the history's lines.
fn Model.play_level(edit self, edit rng: random.Rng, edit lines: List<Text>) -> Facts {
  @level += 1
  class = 1 + rng.below(2)
  lines.push("level {@level} {names[class]}")
  var facts = Facts {}, left = Map<Text, Int>()
  for slot in ["talent", "skill", "even", "retraining"] { left[slot] = 0 }
  for (ability, group) in [(0, "level"), (class, "class")] {
    if not @try_to_gain(ability, group) {
      facts.refused.push(lines.size)
      break
    }

    @add_offers(edit left)
  }

  for _ in 0..rng.below(9) {
    slot = left.keys()[rng.below(4)]
    is_allowed = left[slot] > 0
    left[slot] -= 1
    if slot != "retraining" {
      wanted = @random_wish(edit rng, slot)
      lines.push("pick {slot}: {names[wanted]}")
      if not is_allowed or not @try_to_gain(wanted, slot) { facts.refused.push(lines.size) }
      continue
    }

    anything = Held { ability: rng.below(names.size), rank: 1, group: "talent" }
    given_up = rng.choice(@held.filter(each => is_pickable(each.ability)) + [anything])
      else panic("there's at least one")
    wanted = @random_wish(edit rng, given_up.group)
    lines.push("retrain {names[given_up.ability]} to {names[wanted]}")
    if is_allowed and @try_to_trade(given_up.ability, wanted) is some(lost) {
      for each in lost { facts.stranded.add((lines.size, names[each.ability])) }
    } else {
      facts.refused.push(lines.size)
    }
  }

  working = @working()
  Facts {
    ..facts,
    suspended: @held.size - working.size,
    totals: number_names.map(number => @total(working, number)),
  }
}

fn leading_number(text: Str) -> Int {
  text.trim().cut(' ').0.trim_suffix(":").to_int() else panic("no number begins {text}")
}

// Also checks that each number is the sum of the parts that are printed for it.
fn facts_in(printed: Str) -> Facts {
  var facts = Facts {}
  for line in printed.lines() {
    if line.strip_prefix("  line ") is some(event) {
      if event.contains("VIOLATION: can't") { facts.refused.push(leading_number(event)) }
      if event.cut_text(" suspends ").1 is some(lost) {
        expect facts.stranded.add((leading_number(event), lost.cut(' ').0))
      }
    } else if line.starts_with("  Suspended:") {
      facts.suspended = line.count(",") + 1
    } else if number_names.any(name => line.starts_with("  {name} ")) {
      total = leading_number(line[4..])
      expect total == (line.cut('=').1 else "0").split('+').list().sum(part => leading_number(part))
      facts.totals.push(total)
    }
  }

  facts
}

// Returns how many abilities were stranded.
fn compare_with_model(seed: Int) -> Int {
  var rng = random.new(seed), lines: List<Text> = ["character C"]
  var model = Model { game: games.random_game(edit rng) }
  expected = List.filled_by(1 + rng.below(12), _ => model.play_level(edit rng, edit lines))

  rules = notation.parse(model.game.text)
  var printed = List<Facts>()
  violations = audit(
    rules,
    history.parse(lines.join("\n")),
    (character, log) => printed.push(facts_in(level(rules, character, log))),
  )
  expect printed == expected
  expect violations.size == expected.sum(facts => facts.refused.size + facts.stranded.size)
  expected.sum(facts => facts.stranded.size)
}

test "the report agrees with the model" (seed: Int) { _ = compare_with_model(seed) }

test "the model's games often strand abilities" {
  set_time_limit(120s)
  var stranded = 0
  for seed in 0..1000 { stranded += compare_with_model(seed) }
  expect stranded >= 100
}
