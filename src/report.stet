// Replays a history, and writes the character at each level and then the verdict.
import unicode
import ./events { Event }
import ./history { History }
import ./numbers
import ./replay { Character }
import ./ruleset { AbilityId, Gain, Kind, NumberId, Ruleset }
import ./sheet { Sheet }
import ./start { Start }
import ./wording

// A violation, or a note on a lost prerequisite. One at the start has no level.
pub data Finding { level: Int?, event: Event }

pub fn count_violations(findings: [Finding]) -> Int {
  findings.count(finding => finding.event.is_violation())
}

// Calls `on_level` after each level, so that a long report needn't be held in memory.
pub fn audit<E>(
  rules: Ruleset,
  opening: Start,
  history: History,
  on_level: fn(Character, [Event]) fails E,
) -> List<Finding> {
  // It returns every finding of the whole history, in order, and nothing else.
  claim if succeeds {
    replay.history_story(rules, opening.scores, history.levels) is some(story)
      and result.map(each => each.event)
        == opening.log.filter(event => event.is_finding())
          + story.log.filter(event => event.is_finding())
      and (count_violations(result) == 0)
        == (not opening.log.any(event => event.is_violation()) and story.is_legal)
  }

  // The summary hides no event that tells of a lost prerequisite.
  claim if succeeds and replay.history_story(rules, opening.scores, history.levels) is some(story) {
    every event in story.log {
      every ability: AbilityId {
        if event.outcome.exposes(ability) { result.map(each => each.event).has(event) }
      }
    }
  }

  var character = Character.new(opening.scores), findings = findings_in(opening.log, none)
  for at, level in history.levels {
    invariant character.is_sound(rules)
    invariant replay.history_story(rules, opening.scores, history.levels[..at]) is some(story)
      and identical(character, story.character)
      and findings.map(each => each.event)
        == opening.log.filter(event => event.is_finding())
          + story.log.filter(event => event.is_finding())

    spec start = character
    log = character.advance(rules, level)
    prove replay.level_story(rules, start, level.line, level.class, level.choices) is some(story)
        and log.filter(event => event.is_finding())
          == story.log.filter(event => event.is_finding()) by {
      if replay.level_story(rules, start, level.line, level.class, level.choices) is some(told) {
        prove log == told.log + log[told.log.size..]
        prove log[told.log.size..].filter(event => event.is_finding()) == []
      }
    }

    findings += findings_in(log, character.level_count)
    on_level(character, log)
  }

  proof replay.violations_decide(rules, opening.scores, history.levels)
  proof if replay.history_story(rules, opening.scores, history.levels) is some(story) {
    findings_keep_violations(findings, opening.log, story.log)
  }

  findings
}

fn findings_in(log: [Event], level_number: Int?) -> List<Finding> {
  claim result.map(each => each.event) == log.filter(event => event.is_finding())

  log.filter(event => event.is_finding()).map(event => Finding { level: level_number, event })
}

// The section before level 1, for a history with scores or a game with points.
pub fn start_section(rules: Ruleset, opening: Start) -> Text {
  if opening.log.is_empty() and rules.points is none { return "" }
  "Start\n{entries(rules, opening.log)}\n"
}

pub fn level(rules: Ruleset, character: Character, log: [Event]) -> Text {
  text = "Level {character.level_count}\n{entries(rules, log)}"
  "{text}\n{abilities(rules, character.sheet)}\n{totals(rules, character.sheet)}"
}

fn entries(rules: Ruleset, log: [Event]) -> Text {
  var text = ""
  for event in log {
    if event.outcome is :gained(gain, _) and gain.ability == rules.level() { continue }
    label = if event.is_violation() { "VIOLATION: " } else { "" }
    text.add(entry(rules, "line {event.line}: {label}", event))
  }

  text
}

pub fn verdict(rules: Ruleset, history: History, findings: [Finding]) -> Text {
  claim result.starts_with(if count_violations(findings) == 0 { "LEGAL: " } else { "ILLEGAL: " })

  // A legal character has no notes either, since nothing of theirs was ever suspended.
  violation_count = count_violations(findings)
  if violation_count == 0 {
    return "LEGAL: {history.name} follows the rules of {rules.game}.\n"
  }

  count = violation_count.with_noun("violation", "violations")
  var text = "ILLEGAL: {history.name} has {count} of the rules of {rules.game}.\n"
  for finding in findings {
    label = if finding.event.is_violation() { "" } else { "note: " }
    stage: Text = if finding.level is some(number) { "level {number}" } else { "start" }
    text.add(entry(rules, "{stage}, line {finding.event.line}: {label}", finding.event))
  }

  text
}

fn entry(rules: Ruleset, prefix: Str, event: Event) -> Text {
  "  {prefix}{wording.outcome(rules, event.outcome).join("\n      ")}\n"
}

fn abilities(rules: Ruleset, current: Sheet) -> Text {
  highest = current.held
    .map(holding => holding.gain)
    .filter(gain => gain.rank == current.active.of(gain.ability))
  var text = ""
  for (label, kind) in [
    ("Classes:  ", Kind.class),
    ("Skills:   ", Kind.skill),
    ("Talents:  ", Kind.talent),
  ] {
    text.add(
      row(
        rules,
        label,
        highest
          .filter(gain => rules.abilities[gain.ability].kind == kind)
          .sorted_by(gain => Int(gain.ability)),
      )
    )
  }

  suspended = current.suspended()
  if not suspended.is_empty() { text.add(row(rules, "Suspended:", suspended)) }

  // This is worked out again at each level, since a later trade can take away another prerequisite.
  for prerequisite in events.why_suspended(rules, current) {
    for line in wording.unmet(rules, prerequisite) { text.add("      {line}\n") }
  }

  text
}

fn row(rules: Ruleset, label: Str, gains: [Gain]) -> Text {
  if gains.is_empty() { return "  {label} none\n" }
  "  {label} {gains.map(gain => wording.gain(rules, gain)).join(", ")}\n"
}

fn totals(rules: Ruleset, current: Sheet) -> Text {
  width = rules.numbers.map(number => unicode.display_width(number.name)).max() else return ""
  var text = ""
  for id: NumberId, number in rules.numbers {
    breakdown = numbers.explain(rules, current.scores, current.active, id)
    text.add("  {unicode.pad_end(number.name, width)}  {wording.sum(rules, breakdown)}\n")
    var notes = wording.not_counted(rules, breakdown)
    if number.modifier is some(rule) { notes.insert(0, wording.modifier(rule, breakdown.total)) }
    for line in notes { text.add("  {" ".repeat(width)}    {line}\n") }
  }

  text + "\n"
}

proof fn findings_keep_violations(findings: [Finding], first: [Event], second: [Event]) {
  require findings.map(each => each.event)
    == first.filter(event => event.is_finding()) + second.filter(event => event.is_finding())
  claim findings.any(each => each.event.is_violation())
    == (first.any(event => event.is_violation()) or second.any(event => event.is_violation()))
}
