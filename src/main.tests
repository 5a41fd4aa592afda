// Tests of the command as a whole, and of the sample files.
import tasks
import server/scenarios { CommandResult, run_command, start_command }
import ./command { check_audit, check_error, with_files }
import ./helpers { full_report }

const lanternfall: Str = embed "../examples/lanternfall.rules"
const mira: Str = embed "../examples/mira.history"
const oswin: Str = embed "../examples/oswin.history"
const saltmarch: Str = embed "../examples/saltmarch.rules"
const tam: Str = embed "../examples/tam.history"

test "the report shows each level, and the next largest bonus coming back" with scenarios {
  game = """
    game Small
    bonus armor largest
    stat Defense base 10
    levels
      at 1: allows 3 talent
      at 2: allows 1 retraining
    class Guard
      gives +1 to Defense
    talent Hide
      gives +1 armor to Defense
    talent Mail
      gives +3 armor to Defense
    talent Bulwark
      needs Mail
    talent Swim
    """
  ann = """
    character Ann
    level 1 Guard
    pick talent: Hide, Mail, Bulwark
    level 2 Guard
    retrain Mail to Swim
    """
  expected = """
    Level 1
      line 2: advanced to Guard 1
      line 3: picked Hide (talent pick)
      line 3: picked Mail (talent pick)
      line 3: picked Bulwark (talent pick)

      Classes:   Guard 1
      Skills:    none
      Talents:   Hide, Mail, Bulwark

      Defense  14 = 10 base + 1 Guard + 3 Mail (armor)
                 not counted: 1 Hide (armor), which doesn't stack with Mail

    Level 2
      line 4: advanced to Guard 2
      line 5: retrained Mail to Swim
      line 5: VIOLATION: giving up Mail suspends Bulwark
          Bulwark needs Mail
            the character doesn't have Mail

      Classes:   Guard 2
      Skills:    none
      Talents:   Hide, Swim
      Suspended: Bulwark
          Bulwark needs Mail
            the character doesn't have Mail

      Defense  13 = 10 base + 2 Guard (2 x 1) + 1 Hide (armor)

    ILLEGAL: Ann has 1 violation of the rules of Small.
      level 2, line 5: giving up Mail suspends Bulwark
          Bulwark needs Mail
            the character doesn't have Mail

    """
  check_audit(game, ann, CommandResult { exit_code: 1, stdout: expected })
}

const mira_is_legal = "LEGAL: Mira Vale follows the rules of Lanternfall.\n"

test "the sample characters get their verdicts" with scenarios {
  check_audit(lanternfall, mira, CommandResult { stdout: mira_is_legal }, "--summary")
  with_files(lanternfall, oswin, () => {
    result = run_command("game.rules ann.history -s")
    expect result.exit_code == 1
    expect result.stdout.lines().filter(line => not line.starts_with("    ")) == [
      "ILLEGAL: Oswin Reed has 4 violations of the rules of Lanternfall.",
      "  level 1, line 7: can't pick Cleave (combat pick)",
      "  level 7, line 26: giving up Giant's-Grip suspends Battle-Fury",
      "  level 7, line 26: giving up Giant's-Grip suspends Cleave",
      "  level 7, line 26: giving up Giant's-Grip suspends Sweeping-Arc",
    ]
  })
}

test "the sample character with scores is legal, but not with less Might" with scenarios {
  legal = "LEGAL: Tam Eelby follows the rules of Saltmarch.\n"
  check_audit(saltmarch, tam, CommandResult { stdout: legal }, "--summary")
  expect full_report(saltmarch, tam.replace("Might 15", "Might 14")).ends_with("""
    can't pick Boathook (talent pick)
          Boathook needs Attack >= 5
            Attack is 4 = 2 Might (modifier of 15) + 2 Bargehand (2 x 1)

    """)
}

test "a file that can't be read or understood gets no verdict" with scenarios {
  with_files(lanternfall, mira, () => {
    expect run_command("game.rules nobody")
      == CommandResult { exit_code: 2, stderr: "audit: nobody: no such file or folder\n" }
    expect run_command("game.rules").exit_code == 2
  })

  check_error(mira, lanternfall, "game.rules:2: expected `game`, but found `character Mira Vale`")
  late = mira + "level 7 Warden\n"
  check_error(lanternfall, late, "ann.history:22: expected level 6, but found level 7")
}

test "a legal character is still legal with curly apostrophes" with scenarios {
  check_audit(lanternfall, mira.replace("'", "’"), CommandResult { stdout: mira_is_legal }, "-s")
}

test "the summary has a note for a second lost prerequisite, and doesn't count it" with scenarios {
  game = """
    game Tiny
    levels
      allows 3 talent
      allows 2 retraining
    class Warden
    talent A
    talent B
    talent C
    talent D
    talent Both
      needs A
      needs B
    """
  ann = """
    character Ann
    level 1 Warden
      pick talent: A, B, Both
    level 2 Warden
      retrain A to C
      retrain B to D
      pick talent: C
    level 3 Warden
      pick talent: A, B
    """
  expected = """
    ILLEGAL: Ann has 2 violations of the rules of Tiny.
      level 2, line 5: giving up A suspends Both
          Both needs A
            the character doesn't have A
      level 2, line 6: note: giving up B takes another prerequisite from Both, which is suspended
          Both needs B
            the character doesn't have B
      level 2, line 7: can't pick C (talent pick)
          C can only be taken once

    """
  check_audit(game, ann, CommandResult { exit_code: 1, stdout: expected }, "--summary")
}

test "a note gives both prerequisites that one trade took" with scenarios {
  game = """
    game Tiny
    stat Might base 1
    levels
      at 1: allows 3 talent
      allows 2 retraining
    class Warden
    talent A
    talent B
      gives +2 to Might
    talent C
    talent D
    talent Both
      needs A
      needs B
      needs Might >= 3
    """
  ann = """
    character Ann
    level 1 Warden
      pick talent: A, B, Both
      retrain A to C
      retrain B to D
    """
  expected = """
    Level 1
      line 2: advanced to Warden 1
      line 3: picked A (talent pick)
      line 3: picked B (talent pick)
      line 3: picked Both (talent pick)
      line 4: retrained A to C
      line 4: VIOLATION: giving up A suspends Both
          Both needs A
            the character doesn't have A
      line 5: retrained B to D
      line 5: giving up B takes another prerequisite from Both, which is suspended
          Both needs B
            the character doesn't have B
          Both needs Might >= 3
            Might is 1 = 1 base
            before the trade it was 3 = 1 base + 2 B

      Classes:   Warden 1
      Skills:    none
      Talents:   C, D
      Suspended: Both
          Both needs A
            the character doesn't have A
          Both needs B
            the character doesn't have B
          Both needs Might >= 3
            Might is 1 = 1 base

      Might  1 = 1 base

    ILLEGAL: Ann has 1 violation of the rules of Tiny.
      level 1, line 4: giving up A suspends Both
          Both needs A
            the character doesn't have A
      level 1, line 5: note: giving up B takes another prerequisite from Both, which is suspended
          Both needs B
            the character doesn't have B
          Both needs Might >= 3
            Might is 1 = 1 base
            before the trade it was 3 = 1 base + 2 B

    """
  check_audit(game, ann, CommandResult { exit_code: 1, stdout: expected })
}

const cliffs_game = """
  game Cliffs
  levels
    allows 2 skill
    at 1: allows 1 talent
    allows 1 retraining
  class Warden
  talent Rope
  talent Lamp
  skill Climb: outdoor
    needs Rope
  all outdoor
    at 1: needs rope 1
    from 2: needs Rope
  """

test "a prerequisite that an ability and its group both have is named once" with scenarios {
  ann = """
    character Ann
    level 1 Warden
      pick skill: Climb
      pick talent: Rope
      pick skill: Climb
    level 2 Warden
      pick skill: Climb
      retrain Rope to Lamp
    """
  expected = """
    ILLEGAL: Ann has 2 violations of the rules of Cliffs.
      level 1, line 3: can't pick Climb (skill pick)
          Climb 1 needs Rope
            the character doesn't have Rope
      level 2, line 8: giving up Rope suspends Climb 1 to 2
          Climb 1 needs Rope
            the character doesn't have Rope

    """
  check_audit(cliffs_game, ann, CommandResult { exit_code: 1, stdout: expected }, "--summary")
  expect full_report(cliffs_game, ann).contains("""
      Suspended: Climb 1, Climb 2
          Climb 1 needs Rope
            the character doesn't have Rope

      Climb  0
    """)
}

const giants_game = """
  game Giants
  stat Might base 1
  levels
    at 1: allows 1 knack
    at 2: allows 1 gift
    from 2: allows 1 retraining
  class Warden
  class Giant
    needs Might >= 3
    allows 1 gift
  talent Strong: knack
    gives +2 to Might
  talent Calm: knack
  talent Tall: gift
  talent Loud: gift
  talent Huge: gift
    gives +2 to Might
  """

// Ann qualifies for Giant by Strong, makes these choices from line 5, and then gives up Strong.
fn giant_who(choices: Str) -> Text {
  """
    character Ann
    level 1 Warden
      pick knack: Strong
    level 2 Giant
      {choices}
    level 3 Warden
      retrain Strong to Calm
    """
}

fn giant_suspended_on(line: Int) -> CommandResult {
  stdout = """
    ILLEGAL: Ann has 2 violations of the rules of Giants.
      level 3, line {line}: giving up Strong suspends Giant 1
          Giant 1 needs Might >= 3
            Might is 1 = 1 base
            before the trade it was 5 = 1 base + 2 Strong + 2 Huge
      level 3, line {line}: giving up Strong suspends Huge
          Huge needs Giant 1
            Giant is suspended

    """
  CommandResult { exit_code: 1, stdout }
}

test "a class isn't held up by a pick that it paid for" with scenarios {
  game = giants_game.replace("  at 2: allows 1 gift\n", "")
  check_audit(game, giant_who("pick gift: Huge"), giant_suspended_on(7), "--summary")
}

test "the pick from `levels` is spent first, and can hold up a class" with scenarios {
  legal = CommandResult { stdout: "LEGAL: Ann follows the rules of Giants.\n" }
  check_audit(giants_game, giant_who("pick gift: Huge, Tall"), legal, "--summary")
}

test "a class isn't held up by the replacement for a pick that it paid for" with scenarios {
  ann = giant_who("pick gift: Tall, Loud\n  retrain Loud to Huge")
  check_audit(giants_game, ann, giant_suspended_on(8), "--summary")
}

test "a reader that goes away ends the tool with 141" with scenarios {
  with_files(lanternfall, mira, () => {
    process = start_command("game.rules ann.history")
    process.close_output()
    expect process.wait_for_exit(1m) == 141
  })
}

test "a suspended ability that loses a second prerequisite shows both" {
  printed = full_report(
    "game G\nclass C\n  allows 3 talent\n  allows 1 retraining\ntalent A\ntalent B\ntalent X\ntalent Y\ntalent Both\n  needs A\n  needs B",
    "character H\nlevel 1 C\npick talent: A, B, Both\nretrain A to X\nlevel 2 C\nretrain B to Y",
  )
  expect printed.contains("""
      Suspended: Both
          Both needs A
            the character doesn't have A
          Both needs B
            the character doesn't have B
    """)
}

const climbing_game = """
  game G
  class C
    allows 4 talent
    allows 3 skill
    allows 2 retraining
  skill Climb
    needs Rope
    from 2: needs Chalk
  talent Rope
  talent Chalk
  talent Spare
    max 2
  """

// Climb is suspended on line 5, and its higher ranks lose another prerequisite on line 6.
const climber = """
  character H
  level 1 C
    pick talent: Rope, Chalk
    pick skill: Climb, Climb, Climb
    retrain Rope to Spare
    retrain Chalk to Spare
  """

test "the sheet shows what a higher suspended rank lacks, and each prerequisite once" {
  expect full_report(climbing_game, climber).contains("""
      Suspended: Climb 1, Climb 2, Climb 3
          Climb 1 needs Rope
            the character doesn't have Rope
          Climb 2 needs Chalk
            the character doesn't have Chalk

      Climb  0
    """)
}

test "a trade exposes a suspended ability that it takes another prerequisite from" {
  // Both are back before the level ends, so the sheet has nothing to show.
  printed = full_report(climbing_game, climber + "\npick talent: Rope, Chalk")
  expect printed.contains("""
      line 6: retrained Chalk to Spare 2
      line 6: giving up Chalk takes another prerequisite from Climb 2, which is suspended
          Climb 2 needs Chalk
            the character doesn't have Chalk
      line 7: picked Rope (talent pick)
    """)
  expect printed.contains("ILLEGAL: H has 1 violation ")
}

// Changes one byte, or cuts the text off there. The samples are ASCII.
fn damaged(text: Str, position: u16, new_byte: u8?) -> Text {
  var bytes = copy text.bytes
  index = Int(position) % bytes.size
  if new_byte is some(byte) { bytes[index] = byte } else { bytes.truncate(index) }
  bytes.utf8_lossy()
}

test "damaged input gets a report or a syntax error" (
  position: u16,
  new_byte: u8?,
  is_ruleset: Bool,
) {
  (game, player) = each((lanternfall, oswin), (saltmarch, tam))
  ruleset_text: Text = if is_ruleset { damaged(game, position, new_byte) } else { game }
  history_text: Text = if is_ruleset { player } else { damaged(player, position, new_byte) }
  _ = tasks.isolated(
    limits: tasks.Limits { cpu: :total(5s), memory: 1 << 28 },
    () => full_report(ruleset_text, history_text).size catch SyntaxError(_) { 0 },
  )
}
