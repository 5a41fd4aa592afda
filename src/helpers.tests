// What several files of tests share.
import ./events { Event }
import ./history
import ./notation
import ./ranks { Ranks }
import ./replay { Character }
import ./report
import ./ruleset { AbilityId, Ruleset }
import ./source { SyntaxError }
import ./start { Start }

pub fn id_of(rules: Ruleset, name: Str) -> AbilityId { rules.find(name) else panic("no {name}") }

// One rank for each time that a name appears in `names`.
pub fn ranks_in(rules: Ruleset, names: Str) -> Ranks {
  var found = Ranks.new()
  for name in names.words() {
    found.set(id_of(rules, name), found.of(id_of(rules, name)) + 1)
  }

  found
}

// The error that `parse` finds in this text, after its line.
pub fn error_of<T: Owned>(parse: fn(Str) -> T fails SyntaxError, text: Str) -> Text {
  _ = parse(text) catch e { return "{e.line}: {e.message}" }
  "no error"
}

pub data Audit { rules: Ruleset, character: Character, log: List<Event> }

// Replays a history's lines, which are separated by semicolons. The first is on line 2.
pub fn audit(ruleset_text: Str, steps: Str) -> Audit {
  rules = notation.parse(ruleset_text)
  var character = Character.new(Map()), log = List<Event>()
  for level in history.parse("character C\n" + steps.replace(";", "\n")).levels {
    log.append(character.advance(rules, level))
  }

  Audit { rules, character, log }
}

// All that the command would print.
pub fn full_report(ruleset_text: Str, history_text: Str) -> Text {
  written = history.parse(history_text)
  rules = notation.parse(ruleset_text)
  opening = Start(rules, written)
  var text = report.start_section(rules, opening)
  findings = report.audit(
    rules,
    opening,
    written,
    (character, log) => text.add(report.level(rules, character, log)),
  )
  text + report.verdict(rules, written, findings)
}
