// audit RULESET HISTORY [--summary]
import cli
import io
import system
import ./history { History }
import ./legality
import ./notation
import ./replay
import ./report
import ./ruleset { Ruleset }
import ./source { SyntaxError }
import ./start { Start }

// Replays a character's history under a ruleset, and explains every violation and every number.
// Exits with 0 if the character is legal, 1 if it isn't, and 2 if a file can't be understood.
data Options {
  ruleset: cli.File,  // the game's rules
  history: cli.File,  // the character's levels and choices
  summary: Bool,      // print only the verdict, the violations and the lost prerequisites
}

Options is cli.Cli {
  ruleset as "RULESET", history as "HISTORY", summary as "-s --summary"
}

type BadInput { message: Text }

fn load<T: Owned>(file: cli.File, parse: fn(Str) -> T fails SyntaxError) -> T {
  text = io.read_text(file.path()) catch e { fail BadInput { message: "{e.unquoted()}" } }
  parse(text) catch e {
    fail BadInput { message: "{file.text()}:{e.line}: {e.message}" }
  }
}

// Returns whether the character is legal.
fn print_audit(rules: Ruleset, character_history: History, is_summary: Bool) -> Bool {
  spec judged = Start(rules, character_history)
  claim if succeeds {
    replay.history_story(rules, judged.scores, character_history.levels) is some(story)
      and result == (legality.are_legal_scores(rules, character_history.scores) and story.is_legal)
  }

  // The verdict that's printed is the one that's returned.
  claim if succeeds {
    last report.verdict(_, _, findings) returned text
      and (report.count_violations(findings) == 0) == result
      and last io.write_stdout(printed) returned _
      and printed == text.bytes
  }

  opening = Start(rules, character_history)
  if not is_summary { io.write_stdout(report.start_section(rules, opening)) }
  findings = report.audit(rules, opening, character_history, (character, log) => {
    if not is_summary { io.write_stdout(report.level(rules, character, log)) }
  })

  io.write_stdout(report.verdict(rules, character_history, findings))
  report.count_violations(findings) == 0
}

fn complain(exit_code: u8, message: Str) -> u8 {
  io.report(exit_code, "audit: {system.unquoted_line(message)}")
}

pub fn main() -> u8 {
  // Once the command line is understood, 0 and 1 are only ever the audit's verdict.
  claim if cli.report never called {
    (result == 0) == (print_audit returned true) and (result == 1) == (print_audit returned false)
  }

  options = cli.read<Options>("audit") catch e { return cli.report(e) }
  rules = load(options.ruleset, notation.parse) catch e { return complain(2, e.message) }
  character_history = load(options.history, history.parse) catch e { return complain(2, e.message) }
  is_legal = print_audit(rules, character_history, options.summary) catch e {
    return if e.reason is :closed {
      141
    } else {
      complain(3, "the report is incomplete: {e.unquoted()}")
    }
  }

  if is_legal { 0 } else { 1 }
}
