// Makes up small games that use all of the notation, and writes them out as rulesets. This calls
// none of the program's code.
import random

// An ability is its position here. Each class, skill or talent at an even one is also in `even`.
pub const names: List<Text> = [
  "level", "C1", "C2", "S3", "S4", "T5", "T6", "T7", "T8", "T9", "T10", "T11", "T12",
]

// N1 and S3 add N0.
pub const number_names: List<Text> = ["N0", "N1", "S3", "S4"]

pub type When = any_rank | at(List<Int>) | from(Int) | multiples(Int) | steps(Int, Int)
pub type Condition = has(Int, Int) | reaches(Text, Int)
pub data Gift { amount: Int, type_name: Text, numbers: List<Text> }

pub type Rule =
  | needs(When, List<Condition>)
  | gives(When, Gift)
  | allows(When, Int, Text)
  | max(Int)
  | excludes(Int)
  | permanent

pub data RuleLine { number: Int, owners: List<Int>, rule: Rule }

// `prices` has each score that can be bought, with the base. `modifier` has the numbers after
// `from` and `per`.
pub data Stat {
  name: Text,
  base: Int,
  highest: Int? = none,
  prices: Map<Int, Int> = Map(),
  modifier: (Int, Int)? = none,
  cap: Int? = none,
}

// `rules` lists each rule with each ability that it applies to, in the order of the text.
pub data Game {
  text: Text,
  points: Int? = none,
  stats: List<Stat> = [],
  rules: List<(Int, Rule)> = [],
  lines: List<RuleLine> = [],
}

pub fn Game.stat(self, name: Str) -> Stat? { @stats.first_where(stat => stat.name == name) }

pub table kind_of(ability: Int) -> Str {
  0     => "level"
  1..=2 => "class"
  3..=4 => "skill"
  else  => "talent"
}

pub fn is_in(ability: Int, group: Str) -> Bool {
  group == kind_of(ability) or (group == "even" and ability > 0 and ability % 2 == 0)
}

pub fn When.covers(self, rank: Int) -> Bool {
  match self {
    :any_rank => true
    :at(ranks) => ranks.has(rank)
    :from(first) => rank >= first
    :multiples(step) => rank % step == 0
    :steps(step, first) => rank >= first and rank % step == first % step
  }
}

pub fn Game.highest_rank(self, ability: Int) -> Int? {
  for (owner, rule) in @rules {
    if owner == ability and rule is :max(highest) { return highest }
  }

  if kind_of(ability) == "talent" { 1 } else { none }
}

fn Game.ever_applies(self, ability: Int, when: When) -> Bool {
  highest = @highest_rank(ability) else return true
  List.filled_by(highest, below => below + 1).any(rank => when.covers(rank))
}

// The numbers of the lines outside `levels` whose rule applies at no rank of any ability.
pub fn Game.idle_lines(self) -> List<Int> {
  @lines
    .filter(line => match line.rule {
      :needs(when, _) | :gives(when, _) | :allows(when, _, _) =>
        line.owners != [0] and not line.owners.any(owner => @ever_applies(owner, when))
      else => false
    })
    .map(line => line.number)
}

// The other lines keep their numbers.
pub fn Game.text_without(self, line_numbers: [Int]) -> Text {
  var text = ""
  for at, line in @text.lines() {
    text.add(if line_numbers.has(at + 1) { "\n" } else { "{line}\n" })
  }

  text
}

fn When.text(self) -> Text {
  match self {
    :any_rank => ""
    :at(ranks) => "at {ranks.map(rank => "{rank}").join(", ")}: "
    :from(first) => "from {first}: "
    :multiples(step) => "every {step}: "
    :steps(step, first) => "every {step} from {first}: "
  }
}

fn Rule.text(self) -> Text {
  match self {
    :needs(when, options) => {
      written = options.map(option => match option {
        :has(ability, 1) => names[ability]
        :has(ability, rank) => "{names[ability]} {rank}"
        :reaches(number, least) => "{number} >= {least}"
      })

      "{when.text()}needs {written.join(" or ")}"
    }
    :gives(when, gift) =>
      "{when.text()}gives +{gift.amount} {gift.type_name} to {gift.numbers.join(", ")}"
    :allows(when, count, slot) => "{when.text()}allows {count} {slot}"
    :max(highest) => "max {highest}"
    :excludes(other) => "excludes {names[other]}"
    :permanent => "permanent"
  }
}

fn random_when(edit rng: random.Rng) -> When {
  match rng.below(9) {
    0 => :at(rng.sample([1, 2, 3, 4, 5], 1 + rng.below(2)))
    1..=2 => :from(1 + rng.below(4))
    3 => :multiples(1 + rng.below(3))
    4 => :steps(1 + rng.below(3), 1 + rng.below(4))
    else => :any_rank
  }
}

fn random_condition(edit rng: random.Rng) -> Condition {
  match rng.below(9) {
    0 => :has(0, 1 + rng.below(4))
    1..=4 => :has(1 + rng.below(names.size - 1), 1 + rng.below(5) / 4 + rng.below(9) / 8)
    5 => :has(3 + rng.below(2), 2 + rng.below(3))  // a skill, which may be partly suspended
    else => :reaches(number_names[rng.below(4)], 1 + rng.below(6))
  }
}

fn random_need(edit rng: random.Rng) -> Rule {
  :needs(random_when(edit rng), List.filled_by(1 + rng.below(2), _ => random_condition(edit rng)))
}

fn random_bonus(edit rng: random.Rng) -> Rule {
  type_names: List<Text> = ["", "dodge", "armor", "armor", "luck"]
  gift = Gift {
    amount: 1 + rng.below(3),
    type_name: type_names[rng.below(5)],
    numbers: rng.sample(number_names, 1 + rng.below(2)),
  }

  :gives(random_when(edit rng), gift)
}

fn random_offer(edit rng: random.Rng) -> Rule {
  slots: List<Text> = ["talent", "skill", "even", "retraining"]
  :allows(random_when(edit rng), 1 + rng.below(2), slots[rng.below(4)])
}

// The rules that a class, a skill, a talent or a group can have.
fn random_rules(edit rng: random.Rng) -> List<Rule> {
  var rules = List.filled_by((2 + rng.below(6)) / 3, _ => random_need(edit rng))
  if rules.first() is some(:needs(_, options)) and rng.below(3) == 0 {
    // The same prerequisite again, unless its options come out in another order.
    rules.push(:needs(random_when(edit rng), rng.sample(options, options.size)))
  }

  for _ in 0..rng.below(3) { rules.push(random_bonus(edit rng)) }
  if rng.below(8) == 0 { rules.push(:excludes(1 + rng.below(names.size - 1))) }
  if rng.below(8) == 0 { rules.push(:permanent) }
  rules
}

fn Game.add(edit self, heading: Str, owners: [Int], rules: [Rule]) {
  @text.add("{heading}\n")
  for rule in rules {
    @text.add("  {rule.text()}\n")
    @lines.push(RuleLine { number: @text.count("\n"), owners, rule })
    for owner in owners { @rules.push((owner, rule)) }
  }
}

fn Game.add_stat(edit self, edit rng: random.Rng, name: Str) {
  var stat = Stat { name, base: rng.below(2) }, rules = List<Text>()
  if name == "N1" { rules.push("adds N0") }
  if rng.below(2) == 0 {
    highest = stat.base + 1 + rng.below(3)
    stat.highest = highest
    rules.push("starts up to {highest}")
    if rng.below(3) != 0 {
      for score in stat.base + 1..=highest { stat.prices[score] = rng.below(5) }
      rules.push("costs {stat.prices.values().map(price => "{price}").join(", ")}")
      stat.prices[stat.base] = 0
    }
  }

  if rng.below(2) == 0 {
    (from, per) = (rng.below(5), 1 + rng.below(3))
    stat.modifier = (from, per)
    rules.push("modifier from {from} per {per}")
  }

  if rng.below(3) == 0 {
    cap = (stat.highest else stat.base) + rng.below(7)
    stat.cap = cap
    rules.push("cap {cap}")
  }

  @text.add("stat {name} base {stat.base}\n")
  for rule in rng.sample(rules, rules.size) { @text.add("  {rule}\n") }
  @stats.push(stat)
}

fn Game.add_levels(edit self, edit rng: random.Rng) {
  var rules: List<Rule> = [
    :allows(:any_rank, 3, "talent"),
    :allows(:any_rank, 2, "skill"),
    :allows(:any_rank, 2, "retraining"),
    random_offer(edit rng),
  ]

  if rng.below(3) == 0 { rules.push(random_bonus(edit rng)) }
  if rng.below(3) == 0 { rules.push(:max(2 + rng.below(8))) }
  @add("levels", [0], rules)
}

fn Game.add_ability(edit self, edit rng: random.Rng, ability: Int) {
  kind = kind_of(ability)
  var heading = "{kind} {names[ability]}", rules = random_rules(edit rng)
  if is_in(ability, "even") { heading.add(": even") }
  if names[ability] == "S3" { heading.add("\n  adds N0") }

  // Skills reach the highest ranks, so they often get a prerequisite that only those can lose.
  if kind == "skill" and rng.below(2) == 0 {
    talents = List.filled_by(3, _ => Condition.has(5 + rng.below(names.size - 5), 1))
    rules.push(:needs(:from(2 + rng.below(3)), talents))
  }

  // T6 often rests on T5, by way of N0's modifier. C2 may too, and can pay for T8, which would do
  // in T5's place.
  if names[ability] == "T5" or (names[ability] == "T8" and rng.below(2) == 0) {
    rules.push(:gives(:any_rank, Gift { amount: 4, type_name: "", numbers: ["N0"] }))
  }

  if names[ability] == "T6" {
    rules.push(:needs(:any_rank, [:reaches("N1", 1 + rng.below(3))]))
  }

  if names[ability] == "C2" and rng.below(2) == 0 {
    rules.push(:needs(:from(1 + rng.below(2)), [:reaches("N0", 4)]))
  }

  if kind == "class" {
    rules += [:allows(:any_rank, 1, "even"), random_offer(edit rng)]
  }

  if rng.below(2) == 0 {
    rules.push(:max(1 + rng.below(if kind == "talent" { 4 } else { 9 })))
  }

  @add(heading, [ability], rules)
}

fn Game.add_group(edit self, edit rng: random.Rng) {
  groups: List<Text> = ["class", "skill", "talent", "even"]
  group = groups[rng.below(4)]
  var members = List<Int>(), rules = random_rules(edit rng)
  for ability in 0..names.size {
    if is_in(ability, group) { members.push(ability) }
  }

  if group == "class" { rules.push(random_offer(edit rng)) }
  @add("all {group}", members, rules)
}

// This may have rules that can never apply.
pub fn random_draft(edit rng: random.Rng) -> Game {
  var game = Game { text: "game G\n" }
  for name in ["N0", "N1"] { game.add_stat(edit rng, name) }
  if game.stats.any(stat => not stat.prices.is_empty()) {
    points = rng.below(7)
    game.points = points
    game.text.add("points {points}\n")
  }

  game.add_levels(edit rng)
  for ability in 1..names.size {
    if rng.below(12) == 0 { game.add_group(edit rng) }
    game.add_ability(edit rng, ability)
  }

  game.text.add("bonus dodge stacks\nbonus armor largest\nbonus luck largest\n")
  game
}

// A game that loads.
pub fn random_game(edit rng: random.Rng) -> Game {
  draft = random_draft(edit rng)
  idle = draft.idle_lines()
  lines = draft.lines.filter(line => not idle.has(line.number))
  rules = lines.flat_map(line => line.owners.map(owner => (owner, line.rule)))
  Game { ..draft, text: draft.text_without(idle), rules, lines }
}
