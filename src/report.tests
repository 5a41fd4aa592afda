// Compares the printed report with a slow model of README.md's rules, on random games. The model
// calls none of the program's code.
import random
import ./history
import ./notation

// A0 and A1 are classes, and the rest are talents. Those with even numbers are also in `even`.
const ability_count = 10
const stat_count = 2  // N1 adds N0

type Condition = has(Int, Int) | reaches(Int, Int) | level(Int)
data ModelBonus { stat: Int, amount: Int, type_name: Text }

data ModelAbility {
  max: Int,
  needs: List<List<Condition>>,
  bonuses: List<ModelBonus>,
  excludes: Int?,
}

data Held { ability: Int, rank: Int, group: Text }
data Model { game: List<ModelAbility>, level: Int = 0, held: List<Held> = [] }

fn random_condition(edit rng: random.Rng) -> Condition {
  match rng.below(8) {
    0 => :level(1 + rng.below(4))
    1..=4 => :has(rng.below(ability_count), 1 + rng.below(5) / 4)
    else => :reaches(rng.below(stat_count), 1 + rng.below(5))
  }
}

fn random_ability(edit rng: random.Rng, index: Int) -> ModelAbility {
  var needs = List<List<Condition>>(), bonuses = List<ModelBonus>()
  for _ in 0..(2 + rng.below(6)) / 3 {
    needs.push(List.filled_by(1 + rng.below(2), _ => random_condition(edit rng)))
  }

  type_names: List<Text> = ["", "dodge", "armor", "armor", "luck"]
  for _ in 0..rng.below(3) {
    bonuses.push(ModelBonus {
      stat: rng.below(stat_count),
      amount: 1 + rng.below(3),
      type_name: type_names[rng.below(5)],
    })
  }

  excludes: Int? = if rng.below(8) == 0 { rng.below(ability_count) } else { none }
  ModelAbility { max: if index < 2 { 9 } else { 1 + rng.below(2) }, needs, bonuses, excludes }
}

fn Model.ruleset_text(self) -> Text {
  var text = "game G\nbonus dodge stacks\nbonus armor largest\nbonus luck largest\n"
  text.add("stat N0\nstat N1\n  adds N0\nlevels\n  allows 3 talent\n  allows 2 retraining\n")
  for index, ability in @game {
    text.add(if index < 2 { "class A{index}\n  allows 1 even" } else { "talent A{index}" })
    text.add(if index >= 2 and index % 2 == 0 { ": even\n" } else { "\n" })
    text.add("  max {ability.max}\n")
    if ability.excludes is some(other) { text.add("  excludes A{other}\n") }
    for bonus in ability.bonuses {
      text.add("  gives +{bonus.amount} {bonus.type_name} to N{bonus.stat}\n")
    }

    for need in ability.needs {
      options = need.map(condition => match condition {
        :has(other, rank) => "A{other} {rank}"
        :reaches(stat, least) => "N{stat} >= {least}"
        :level(least) => "level {least}"
      })

      text.add("  needs {options.join(" or ")}\n")
    }
  }

  text
}

fn ranks_among(held: [Held], ability: Int) -> Int { held.count(each => each.ability == ability) }

fn Model.stat(self, working: [Held], stat: Int) -> Int {
  var total = if stat == 1 { @stat(working, 0) } else { 0 }
  for type_name in ["", "dodge", "armor", "luck"] {
    var sizes: List<Int> = [0]
    for index, ability in @game {
      for bonus in ability.bonuses {
        if bonus.stat == stat and bonus.type_name == type_name {
          sizes.push(bonus.amount * ranks_among(working, index))
        }
      }
    }

    total += if type_name == "armor" or type_name == "luck" {
      sizes.sorted()[sizes.size - 1]
    } else {
      sizes.sum()
    }
  }

  total
}

fn Model.qualifies(self, working: [Held], wanted: Held) -> Bool {
  ranks_among(working, wanted.ability) >= wanted.rank - 1
    and @game[wanted.ability].needs.all(need => need.any(condition => match condition {
      :has(other, rank) => ranks_among(working, other) >= rank
      :reaches(stat, least) => @stat(working, stat) >= least
      :level(least) => @level >= least
    }))
}

// What could be earned from nothing, in as many rounds as it takes.
fn Model.working(self) -> List<Held> {
  var working = List<Held>()
  loop {
    next = @held.filter(each => @qualifies(working, each))
    if next == working { return working }
    working = next
  }
}

fn Model.try_to_gain(edit self, ability: Int, group: Str) -> Bool {
  wanted = Held { ability, rank: ranks_among(@held, ability) + 1, group }
  fits = if group == "class" {
    ability < 2
  } else {
    ability >= 2 and (group == "talent" or ability % 2 == 0)
  }

  clashes = @held.any(
    each => each.ability != ability
      and (@game[ability].excludes == each.ability or @game[each.ability].excludes == ability)
  )
  if not fits or clashes or wanted.rank > @game[ability].max or not @qualifies(@working(), wanted) {
    return false
  }

  @held.push(wanted)
  true
}

// Returns the abilities that lose a rank which was in effect, or none if the trade is refused.
fn Model.try_to_trade(edit self, given_up: Int, replacement: Int) -> Set<Int>? {
  if given_up < 2 or given_up == replacement { return none }
  var after = copy self
  removed = after.held.remove(try @held.find_last_where(each => each.ability == given_up))
  if not after.try_to_gain(replacement, removed.group) { return none }
  still_working = after.working()
  lost = @working().filter(each => each != removed and not still_working.has(each))
  @held = after.held
  Set.of(lost.map(each => each.ability))
}

// Usually something that's within reach, or few histories would build anything to strand.
fn Model.random_wish(self, edit rng: random.Rng) -> Int {
  for _ in 0..5 {
    wish = rng.below(ability_count)
    var trial = copy self
    if trial.try_to_gain(wish, "talent") { return wish }
  }

  rng.below(ability_count)
}

// What one level's report says.
data Facts {
  refused: List<Int> = [],
  stranded: Set<(Int, Int)> = Set(),
  suspended: Int = 0,
  stats: List<Int> = [],
}

// Makes one level's random choices, and adds them to the history's lines.
fn Model.play_level(edit self, edit rng: random.Rng, edit lines: List<Text>) -> Facts {
  @level += 1
  class = rng.below(2)
  lines.push("level {@level} A{class}")
  var facts = Facts {}, left = Map<Text, Int>()
  has_class = @try_to_gain(class, "class")
  if not has_class { facts.refused.push(lines.size) }
  for (slot, count) in [("talent", 3), ("even", if has_class { 1 } else { 0 }), ("retraining", 2)] {
    left[slot] = count
  }

  for _ in 0..rng.below(7) {
    slot = left.keys()[rng.below(3)]
    is_allowed = left[slot] > 0
    left[slot] -= 1
    wanted = @random_wish(edit rng)
    if slot != "retraining" {
      lines.push("pick {slot}: A{wanted}")
      if not is_allowed or not @try_to_gain(wanted, slot) { facts.refused.push(lines.size) }
      continue
    }

    talents = @held.map(each => each.ability).filter(ability => ability >= 2)
    given_up = rng.choice(talents + [rng.below(ability_count)]) else panic("there's at least one")
    lines.push("retrain A{given_up} to A{wanted}")
    if is_allowed and @try_to_trade(given_up, wanted) is some(lost) {
      for ability in lost { facts.stranded.add((lines.size, ability)) }
    } else {
      facts.refused.push(lines.size)
    }
  }

  working = @working()
  Facts {
    ..facts,
    suspended: @held.size - working.size,
    stats: [@stat(working, 0), @stat(working, 1)],
  }
}

fn leading_number(text: Str) -> Int {
  text.trim().cut(' ').0.trim_suffix(":").to_int() else panic("no number begins {text}")
}

// Also checks that each number is the sum of the parts that are printed for it.
fn facts_in(printed: Str) -> Facts {
  var facts = Facts {}
  for line in printed.lines() {
    if line.strip_prefix("  line ") is some(event) {
      if event.contains("VIOLATION: can't") { facts.refused.push(leading_number(event)) }
      if event.cut_text(" suspends A").1 is some(lost) {
        expect facts.stranded.add((leading_number(event), leading_number(lost)))
      }
    } else if line.starts_with("  Suspended:") {
      facts.suspended = line.count(",") + 1
    } else if line.starts_with("  N") {
      total = leading_number(line[4..])
      expect total == (line.cut('=').1 else "0").split('+').list().sum(part => leading_number(part))
      facts.stats.push(total)
    }
  }

  facts
}

// Returns how many abilities were stranded.
fn compare_with_model(seed: Int) -> Int {
  var rng = random.new(seed), lines: List<Text> = ["character C"]
  var model = Model {
    game: List.filled_by(ability_count, index => random_ability(edit rng, index)),
  }

  expected = List.filled_by(1 + rng.below(12), _ => model.play_level(edit rng, edit lines))

  rules = notation.parse(model.ruleset_text())
  var printed = List<Facts>()
  violations = audit(
    rules,
    history.parse(lines.join("\n")),
    (character, log) => printed.push(facts_in(level(rules, character, log))),
  )
  expect printed == expected
  expect violations.size == expected.sum(facts => facts.refused.size + facts.stranded.size)
  expected.sum(facts => facts.stranded.size)
}

test "the report agrees with the model" (seed: Int) { _ = compare_with_model(seed) }

test "the model's games often strand abilities" {
  set_time_limit(120s)
  var stranded = 0
  for seed in 0..1000 { stranded += compare_with_model(seed) }
  expect stranded >= 100
}
