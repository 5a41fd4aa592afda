// Replays a history, and writes the character at each level and then the verdict.
import unicode
import ./events { Event }
import ./history { History }
import ./numbers
import ./prerequisites { Gain }
import ./replay { Character }
import ./ruleset { AbilityId, Kind, NumberId, Ruleset }
import ./sheet { Sheet }
import ./wording

pub data Violation { level: Int, event: Event }

// Calls `on_level` after each level, so that a long report needn't be held in memory.
pub fn audit<E>(
  rules: Ruleset,
  history: History,
  on_level: fn(Character, [Event]) fails E,
) -> List<Violation> {
  // It returns every violation of the whole history, in order, and nothing else.
  claim if succeeds {
    replay.history_story(rules, history.levels) is some(story)
      and result.map(each => each.event) == story.log.filter(event => event.is_violation())
      and result.is_empty() == story.is_legal
  }

  // The summary hides no event that tells of a lost prerequisite.
  claim if succeeds and replay.history_story(rules, history.levels) is some(story) {
    every event in story.log {
      every ability: AbilityId {
        if event.outcome.exposes(ability) { result.map(each => each.event).has(event) }
      }
    }
  }

  var character = Character.new(), violations = List<Violation>()
  for at, level in history.levels {
    invariant character.is_sound(rules)
    invariant replay.history_story(rules, history.levels[..at]) is some(story)
      and identical(character, story.character)
      and violations.map(each => each.event) == story.log.filter(event => event.is_violation())

    spec start = character
    log = character.advance(rules, level)
    prove replay.level_story(rules, start, level.line, level.class, level.choices) is some(story)
        and log.filter(event => event.is_violation())
          == story.log.filter(event => event.is_violation()) by {
      if replay.level_story(rules, start, level.line, level.class, level.choices) is some(told) {
        prove log == told.log + log[told.log.size..]
        prove log[told.log.size..].filter(event => event.is_violation()) == []
      }
    }

    violations += violations_in(log, character.level_count)
    on_level(character, log)
  }

  proof replay.violations_decide(rules, history.levels)
  violations
}

fn violations_in(log: [Event], level_number: Int) -> List<Violation> {
  claim result.map(each => each.event) == log.filter(event => event.is_violation())

  log.filter(event => event.is_violation()).map(event => Violation { level: level_number, event })
}

pub fn level(rules: Ruleset, character: Character, log: [Event]) -> Text {
  var text = "Level {character.level_count}\n"
  for event in log {
    if event.outcome is :gained(gain, _) and gain.ability == rules.level() { continue }
    label = if event.is_violation() { "VIOLATION: " } else { "" }
    text.add(entry(rules, "line {event.line}: {label}", event))
  }

  "{text}\n{abilities(rules, character.sheet)}\n{totals(rules, character.sheet)}"
}

pub fn verdict(rules: Ruleset, history: History, violations: [Violation]) -> Text {
  claim result.starts_with(if violations.is_empty() { "LEGAL: " } else { "ILLEGAL: " })

  if violations.is_empty() {
    return "LEGAL: {history.name} follows the rules of {rules.game}.\n"
  }

  count = violations.size.with_noun("violation", "violations")
  var text = "ILLEGAL: {history.name} has {count} of the rules of {rules.game}.\n"
  for violation in violations {
    text.add(
      entry(rules, "level {violation.level}, line {violation.event.line}: ", violation.event)
    )
  }

  text
}

fn entry(rules: Ruleset, prefix: Str, event: Event) -> Text {
  "  {prefix}{wording.outcome(rules, event.outcome).join("\n      ")}\n"
}

fn abilities(rules: Ruleset, current: Sheet) -> Text {
  highest = current.gains.filter(gain => gain.rank == current.active.of(gain.ability))
  var text = ""
  for (label, kind) in [
    ("Classes:  ", Kind.class),
    ("Skills:   ", Kind.skill),
    ("Talents:  ", Kind.talent),
  ] {
    text.add(
      row(
        rules,
        label,
        highest
          .filter(gain => rules.abilities[gain.ability].kind == kind)
          .sorted_by(gain => Int(gain.ability)),
      )
    )
  }

  suspended = current.suspended()
  if not suspended.is_empty() { text.add(row(rules, "Suspended:", suspended)) }

  // This is worked out again at each level, since a later trade can take away another prerequisite.
  for gain in suspended {
    for lacks in events.still_unmet(rules, current, gain) {
      for line in wording.unmet(rules, gain, lacks) { text.add("      {line}\n") }
    }
  }

  text
}

fn row(rules: Ruleset, label: Str, gains: [Gain]) -> Text {
  if gains.is_empty() { return "  {label} none\n" }
  "  {label} {gains.map(gain => wording.gain(rules, gain)).join(", ")}\n"
}

fn totals(rules: Ruleset, current: Sheet) -> Text {
  width = rules.numbers.map(number => unicode.display_width(number.name)).max() else return ""
  var text = ""
  for id: NumberId, number in rules.numbers {
    breakdown = numbers.explain(rules, current.active, id)
    text.add("  {unicode.pad_end(number.name, width)}  {wording.sum(rules, breakdown)}\n")
    for line in wording.not_counted(rules, breakdown) {
      text.add("  {" ".repeat(width)}    {line}\n")
    }
  }

  text + "\n"
}
