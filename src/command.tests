// Helpers that run the real main on a simulated machine.
import server/scenarios { CommandResult, run_command }
import ./main

// The machine has these two texts as game.rules and ann.history.
pub fn with_files(game: Str, ann: Str, scene: fn()) {
  files = [("game.rules", game.bytes), ("ann.history", ann.bytes)]
  scenarios.run(main.main, autostart: false, files: files, scene)
}

pub fn check_audit(game: Str, ann: Str, expected: CommandResult, flags: Str = "") {
  with_files(game, ann, () => {
    expect run_command("game.rules ann.history {flags}") == expected
  })
}

// `error` begins with the file's name and the line.
pub fn check_error(game: Str, ann: Str, error: Str) {
  for flags in ["", "--summary"] {
    check_audit(game, ann, CommandResult { exit_code: 2, stderr: "audit: {error}\n" }, flags)
  }
}
