// Puts events and numbers into words.
import ./events {
  Attempt, Outcome, RankLack, Reason, Shortage, UnmetPrerequisite, Stranded, TotalLack, Weakened,
}
import ./numbers { Breakdown, Part }
import ./ruleset { AbilityId, Gain, Modifier, NumberId, Ruleset, Slot }

fn name_of(rules: Ruleset, ability: AbilityId) -> Str { rules.abilities[ability].name }

fn stat_name(rules: Ruleset, id: NumberId) -> Str { rules.numbers[id].name }

// An ability that can only be taken once is shown without its rank.
pub fn gain(rules: Ruleset, gained: Gain) -> Text {
  ability = rules.abilities[gained.ability]
  if ability.highest_rank() == 1 and gained.rank == 1 { return ability.name }
  "{ability.name} {gained.rank}"
}

// As in "10 = 10 base - 1 Grace (modifier of 9) + 1 Hide (armor)".
pub fn sum(rules: Ruleset, breakdown: Breakdown) -> Text {
  first = breakdown.counted.first() else return "{breakdown.total}"
  var text = "{breakdown.total} = {part(rules, first)}"
  for later in breakdown.counted[1..] {
    sign = if later.amount < 0 { "-" } else { "+" }
    text.add(" {sign} {part(rules, Part { ..later, amount: later.amount.abs() })}")
  }

  text
}

pub fn modifier(rule: Modifier, total: Int) -> Text {
  "modifier {rule.of(total)} = ({total} - {rule.from}) / {rule.per}, rounded down"
}

pub fn part(rules: Ruleset, shown: Part) -> Text {
  match shown.origin {
    :base => "{shown.amount} base"
    :start => "{shown.amount} start"
    :ranks => shown.amount.with_noun("rank", "ranks")
    :stat(id) => "{shown.amount} {stat_name(rules, id)}"
    :modifier(id, total) => "{shown.amount} {stat_name(rules, id)} (modifier of {total})"
    :over_cap => "{shown.amount} over the cap"
    :bonus(grant) => {
      var notes = List<Text>()
      if grant.type_name is some(type_name) { notes.push(type_name) }
      if grant.times > 1 { notes.push("{grant.times} x {grant.each}") }
      text = "{shown.amount} {name_of(rules, grant.source)}"
      if notes.is_empty() { text } else { "{text} ({notes.join(", ")})" }
    }
  }
}

// A headline, and then the lines that explain it.
pub fn outcome(rules: Ruleset, happened: Outcome) -> List<Text> {
  match happened {
    :started(id, score, none) => ["started {stat_name(rules, id)} at {score}"]
    :started(id, score, some(price)) => [
      "started {stat_name(rules, id)} at {score} ({points(price)})",
    ]
    :unspent_points(left) => ["left {points(left)} unspent"]
    :gained(gained, some(slot)) => ["picked {gain(rules, gained)} ({slot_name(rules, slot)})"]
    :gained(gained, none) => ["advanced to {gain(rules, gained)}"]
    :traded(given_up, gained) => ["retrained {gain(rules, given_up)} to {gain(rules, gained)}"]
    :refused(attempt, reasons) => refused(rules, attempt, reasons)
    :stranded(lost) => stranded(rules, lost)
    :weakened(weak) => weakened(rules, weak)
    :restored(gained) => [
      "{gain(rules, gained)} has its prerequisites again, and is back in effect",
    ]
    :unspent(slot, count) => ["left {slots(slot_name(rules, slot), count)} unspent"]
  }
}

// Only a refused pick can name a group that the ruleset lacks, and then its own spelling is used.
fn group_name(rules: Ruleset, key: Str, attempt: Attempt?) -> Text {
  if rules.group_names.get(key) is some(name) { return name }
  some(:pick(pick)) = attempt else panic("a group that's offered is in the ruleset")
  pick.group
}

fn slot_name(rules: Ruleset, slot: Slot, attempt: Attempt? = none) -> Text {
  match slot {
    :pick(group) => "{group_name(rules, group, attempt)} pick"
    :retraining => "retraining"
  }
}

fn slots(name: Str, count: Int) -> Text { count.with_noun(name, "{name}s") }

fn points(count: Int) -> Text { count.with_noun("point", "points") }

fn refused(rules: Ruleset, attempt: Attempt, reasons: [Reason]) -> List<Text> {
  var lines: List<Text> = [refusal(attempt)]
  for why in reasons { lines.append(reason(rules, attempt, why)) }
  if attempt is :retrain(trade) and reasons.any(why => why is :unmet(_) | :suspended(_)) {
    lines.push("a replacement is judged as if {trade.given_up} were already given up")
  }

  lines
}

fn refusal(attempt: Attempt) -> Text {
  match attempt {
    :start(score) => "can't start {score.stat} at {score.value}"
    :level(number) => "can't advance to level {number}"
    :class(name) => "can't take a level of {name}"
    :pick(pick) => "can't pick {pick.ability} ({pick.group} pick)"
    :retrain(trade) => "can't retrain {trade.given_up} to {trade.replacement}"
  }
}

fn stranded(rules: Ruleset, lost: Stranded) -> List<Text> {
  higher = if lost.highest_rank > lost.lowest.rank { " to {lost.highest_rank}" } else { "" }
  headline = "giving up {gain(rules, lost.given_up)} suspends {gain(rules, lost.lowest)}{higher}"
  List.filled(1, headline) + lost.unmet.flat_map(prerequisite => unmet(rules, prerequisite))
}

fn weakened(rules: Ruleset, weak: Weakened) -> List<Text> {
  // No prerequisite is left out of the note, and nor is any of its reasons.
  claim every prerequisite in weak.unmet {
    every line in unmet(rules, prerequisite) { result.has(line) }
  }

  (cause, victim) = (gain(rules, weak.given_up), gain(rules, weak.gain))
  headline = "giving up {cause} takes another prerequisite from {victim}, which is suspended"
  List.filled(1, headline) + weak.unmet.flat_map(prerequisite => unmet(rules, prerequisite))
}

fn reason(rules: Ruleset, attempt: Attempt, why: Reason) -> List<Text> {
  text: Text = match why {
    :unknown(name) => "no class, skill or talent is named {name}"
    :not_a_class(id) => "{name_of(rules, id)} isn't a class"
    :not_pickable(id) => "{name_of(rules, id)} isn't a skill or a talent"
    :not_in_group(id, group) => {
      name = group_name(rules, group, attempt)
      "{name_of(rules, id)} isn't allowed for the {name} pick that would pay for it"
    }
    :no_slot(shortage) => no_slot(rules, attempt, shortage)
    :not_held(id) => "the character doesn't have {name_of(rules, id)}"
    :permanent(id) => "{name_of(rules, id)} is permanent"
    :same_ability => "a pick has to be traded for a different one"
    :at_max(id, 1) => "{name_of(rules, id)} can only be taken once"
    :at_max(id, highest) => "{name_of(rules, id)} can't go above {highest}"
    :suspended(id) => "{name_of(rules, id)} can't gain a rank while one is suspended"
    :conflict(id, other) => "{name_of(rules, id)} can't be combined with {name_of(rules, other)}"
    :unmet(prerequisite) => return unmet(rules, prerequisite)
    :no_stat(name) => "no stat is named {name}"
    :not_chosen(id) => "{stat_name(rules, id)} isn't chosen at the start"
    :already_started(id, score) => "{stat_name(rules, id)} was already started at {score}"
    :out_of_range(id, highest) =>
      "{stat_name(rules, id)} starts from {rules.numbers[id].base} to {highest}"
    :too_costly(price, left) => "it costs {points(price)}, with {left} left"
  }

  [text]
}

fn no_slot(rules: Ruleset, attempt: Attempt, shortage: Shortage) -> Text {
  name = slot_name(rules, shortage.slot, attempt)
  level = if shortage.was_class_refused { "with no class gained, this level" } else { "this level" }
  if shortage.allowed == 0 { return "{level} allows no {name}" }
  "{level} allows only {slots(name, shortage.allowed)}, already spent"
}

// The prerequisite as the ruleset has it, and then how each of its options falls short.
pub fn unmet(rules: Ruleset, prerequisite: UnmetPrerequisite) -> List<Text> {
  options = prerequisite.lacks.map(lack => match lack {
    :ranks(short) => gain(rules, short.least)
    :total(short) => "{rules.numbers[short.number].name} >= {short.least}"
  })

  var lines: List<Text> = ["{gain(rules, prerequisite.gain)} needs {options.join(" or ")}"]
  for lack in prerequisite.lacks {
    match lack {
      :ranks(short) => lines.push("  {rank_lack(rules, short)}")
      :total(short) => lines.extend(total_lack(rules, short).map(line => "  {line}"))
    }
  }

  lines
}

fn rank_lack(rules: Ruleset, short: RankLack) -> Text {
  name = name_of(rules, short.least.ability)
  if short.taken == 0 { return "the character doesn't have {name}" }
  if short.active == 0 { return "{name} is suspended" }
  suspended = if short.taken > short.active {
    ", with {short.taken - short.active} more suspended"
  } else {
    ""
  }

  "the character has only {name} {short.active}{suspended}"
}

fn total_lack(rules: Ruleset, short: TotalLack) -> List<Text> {
  var lines: List<Text> = ["{rules.numbers[short.number].name} is {sum(rules, short.now)}"]
  lines.append(not_counted(rules, short.now))
  if short.before is some(before) { lines.push("before the trade it was {sum(rules, before)}") }
  lines
}

pub fn not_counted(rules: Ruleset, breakdown: Breakdown) -> List<Text> {
  breakdown.outdone.map(
    lost => "not counted: {part(rules, lost.part)}, which doesn't stack with {name_of(rules, lost.by)}"
  )
}
