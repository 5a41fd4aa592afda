// Tests of the command as a whole, and of the sample files.
import tasks
import server/scenarios { CommandResult, run_command, start_command }
import ./command { check_audit, check_error, with_files }
import ./helpers { full_report }

const lanternfall: Str = embed "../examples/lanternfall.rules"
const mira: Str = embed "../examples/mira.history"
const oswin: Str = embed "../examples/oswin.history"
const saltmarch: Str = embed "../examples/saltmarch.rules"
const tam: Str = embed "../examples/tam.history"
const tiny: Str = embed "../examples/tiny.rules"
const tiny_ann: Str = embed "../examples/ann.history"
const readme: Str = embed "../README.md"

fn as_code_block(text: Str) -> Text {
  "\n\n{text.lines().map(line => if line == "" { "" } else { "    {line}" }).join("\n")}\n\n"
}

test "README.md shows its example's two files, and just what they print" with scenarios {
  printed = full_report(tiny, tiny_ann)
  check_audit(tiny, tiny_ann, CommandResult { exit_code: 1, stdout: printed })
  expect readme.contains(as_code_block(each(tiny, tiny_ann, printed)))
}

test "the report shows each level, and the next largest bonus coming back" with scenarios {
  game = """
    game Small
    bonus armor largest
    stat Defense base 10
    levels
      at 1: allows 3 talent
      at 2: allows 1 retraining
    class Guard
      gives +1 to Defense
    talent Hide
      gives +1 armor to Defense
    talent Mail
      gives +3 armor to Defense
    talent Bulwark
      needs Mail
    talent Swim
    """
  ann = """
    character Ann
    level 1 Guard
    pick talent: Hide, Mail, Bulwark
    level 2 Guard
    retrain Mail to Swim
    """
  expected = """
    Level 1
      line 2: advanced to Guard 1
      line 3: picked Hide (talent pick)
      line 3: picked Mail (talent pick)
      line 3: picked Bulwark (talent pick)

      Classes:   Guard 1
      Skills:    none
      Talents:   Hide, Mail, Bulwark

      Defense  14 = 10 base + 1 Guard + 3 Mail (armor)
                 not counted: 1 Hide (armor), which doesn't stack with Mail

    Level 2
      line 4: advanced to Guard 2
      line 5: retrained Mail to Swim
      line 5: VIOLATION: giving up Mail suspends Bulwark
          Bulwark needs Mail
            the character doesn't have Mail

      Classes:   Guard 2
      Skills:    none
      Talents:   Hide, Swim
      Suspended: Bulwark
          Bulwark needs Mail
            the character doesn't have Mail

      Defense  13 = 10 base + 2 Guard (2 x 1) + 1 Hide (armor)

    ILLEGAL: Ann has 1 violation of the rules of Small.
      level 2, line 5: giving up Mail suspends Bulwark
          Bulwark needs Mail
            the character doesn't have Mail

    """
  check_audit(game, ann, CommandResult { exit_code: 1, stdout: expected })
}

const mira_is_legal = "LEGAL: Mira Vale follows the rules of Lanternfall.\n"

test "the sample characters get their verdicts" with scenarios {
  check_audit(lanternfall, mira, CommandResult { stdout: mira_is_legal }, "--summary")
  with_files(lanternfall, oswin, () => {
    result = run_command("game.rules ann.history -s")
    expect result.exit_code == 1
    expect result.stdout.lines().filter(line => not line.starts_with("    ")) == [
      "ILLEGAL: Oswin Reed has 4 violations of the rules of Lanternfall.",
      "  level 1, line 7: can't pick Cleave (combat pick)",
      "  level 7, line 26: giving up Giant's-Grip suspends Battle-Fury",
      "  level 7, line 26: giving up Giant's-Grip suspends Cleave",
      "  level 7, line 26: giving up Giant's-Grip suspends Sweeping-Arc",
    ]
  })
}

test "the sample character with scores is legal, but not with less Might" with scenarios {
  legal = "LEGAL: Tam Eelby follows the rules of Saltmarch.\n"
  check_audit(saltmarch, tam, CommandResult { stdout: legal }, "--summary")
  expect full_report(saltmarch, tam.replace("Might 15", "Might 14")).ends_with("""
    can't pick Boathook (talent pick)
          Boathook needs Attack >= 5
            Attack is 4 = 2 Might (modifier of 15) + 2 Bargehand (2 x 1)

    """)
}

test "a file that can't be read or understood gets no verdict" with scenarios {
  with_files(lanternfall, mira, () => {
    expect run_command("game.rules nobody")
      == CommandResult { exit_code: 2, stderr: "audit: nobody: no such file or folder\n" }
    expect run_command("game.rules").exit_code == 2
  })

  check_error(mira, lanternfall, "game.rules:2: expected `game`, but found `character Mira Vale`")
  late = mira + "level 7 Warden\n"
  check_error(lanternfall, late, "ann.history:22: expected level 6, but found level 7")
}

test "a legal character is still legal with curly apostrophes" with scenarios {
  check_audit(lanternfall, mira.replace("'", "’"), CommandResult { stdout: mira_is_legal }, "-s")
}

test "a reader that goes away ends the tool with 141" with scenarios {
  with_files(lanternfall, mira, () => {
    process = start_command("game.rules ann.history")
    process.close_output()
    expect process.wait_for_exit(1m) == 141
  })
}

// Changes one byte, or cuts the text off there. The samples are ASCII.
fn damaged(text: Str, position: u16, new_byte: u8?) -> Text {
  var bytes = copy text.bytes
  index = Int(position) % bytes.size
  if new_byte is some(byte) { bytes[index] = byte } else { bytes.truncate(index) }
  bytes.utf8_lossy()
}

test "damaged input gets a report or a syntax error" (
  position: u16,
  new_byte: u8?,
  is_ruleset: Bool,
) {
  (game, player) = each((lanternfall, oswin), (saltmarch, tam))
  ruleset_text: Text = if is_ruleset { damaged(game, position, new_byte) } else { game }
  history_text: Text = if is_ruleset { player } else { damaged(player, position, new_byte) }
  _ = tasks.isolated(
    limits: tasks.Limits { cpu: :total(5s), memory: 1 << 28 },
    () => full_report(ruleset_text, history_text).size catch SyntaxError(_) { 0 },
  )
}
