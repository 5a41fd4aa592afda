import ./helpers { audit }

const game = """
  game G
  bonus vigor largest
  stat Might base 1
  levels
    max 3
    allows 3 talent
    allows 1 retraining
  class Warden
    gives +1 vigor to Might
  class Knight
    needs Cleave
  skill Climb
  talent Giant
    permanent
  talent Strong
    gives +3 vigor to Might
  talent Cleave
    needs Might >= 4
  talent Sweep
    max 2
    needs Cleave or level 3
  talent Calm
    excludes Strong
  talent Vault
    max 2
    at 2: needs Strong
  talent Soar
    needs Vault 2
  """

// The lines that tell of the wanted events, in a replay of these steps.
fn lines_told(ruleset_text: Str, steps: Str, is_wanted: fn(events.Event) -> Bool) -> List<Text> {
  found = audit(ruleset_text, steps)
  found.log.filter(is_wanted).flat_map(event => outcome(found.rules, event.outcome))
}

// The violations on the last of these steps.
fn told(steps: Str, ruleset_text: Str = game) -> Text {
  last = steps.count(";") + 2
  lines_told(ruleset_text, steps, event => event.is_violation() and event.line == last).join("\n")
}

test "each link in a chain of losses names the one before it" {
  expect told(
    "level 1 Warden; pick talent: Strong, Cleave, Sweep; level 2 Warden; pick talent: Sweep; retrain Strong to Calm"
  ) == """
    giving up Strong suspends Cleave
    Cleave needs Might >= 4
      Might is 3 = 1 base + 2 Warden (vigor, 2 x 1)
      before the trade it was 4 = 1 base + 3 Strong (vigor)
    giving up Strong suspends Sweep 1 to 2
    Sweep 1 needs Cleave or level 3
      Cleave is suspended
      the character has only level 2
    """
}

test "each reason for a refusal has its words" {
  expect told("level 1 Bard")
    == "can't take a level of Bard\nno class, skill or talent is named Bard"
  expect told("level 1 Climb").ends_with("\nClimb isn't a class")
  expect told("level 1 Knight")
    .ends_with("\nKnight 1 needs Cleave\n  the character doesn't have Cleave")
  expect told("level 1 Knight; pick skill: Climb")
    .ends_with("\nwith no class gained, this level allows no skill pick")
  expect told("level 1 Warden; level 2 Warden; level 3 Warden; level 4 Warden")
    == "can't advance to level 4\nlevel can't go above 3"

  start = "level 1 Warden; pick talent: Strong, Giant; "
  expect told(start + "pick talent: Calm")
    == "can't pick Calm (talent pick)\nCalm can't be combined with Strong"
  expect told(start + "pick talent: Giant").ends_with("\nGiant can only be taken once")
  expect told(start + "pick talent: Warden").ends_with("\nWarden isn't a skill or a talent")
  expect told(start + "pick talent: Climb")
    .ends_with("\nClimb isn't allowed for the talent pick that would pay for it")
  expect told(start + "pick talent: Cleave, Sweep")
    .ends_with("\nthis level allows only 3 talent picks, already spent")
  expect told(start + "retrain Giant to Cleave")
    == "can't retrain Giant to Cleave\nGiant is permanent"
  expect told(start + "retrain Calm to Cleave").ends_with("\nthe character doesn't have Calm")
  expect told(start + "retrain Strong to Strong")
    .ends_with("\na pick has to be traded for a different one")
}

test "a refused replacement says what it was judged without" {
  expect told("level 1 Warden; pick talent: Strong; retrain Strong to Cleave") == """
    can't retrain Strong to Cleave
    Cleave needs Might >= 4
      Might is 2 = 1 base + 1 Warden (vigor)
    a replacement is judged as if Strong were already given up
    """
}

test "a prerequisite whose higher ranks are suspended says how many" {
  expect told(
    "level 1 Warden; pick talent: Strong, Vault, Vault; retrain Strong to Calm; level 2 Warden; pick talent: Soar"
  ).ends_with("\nSoar needs Vault 2\n  the character has only Vault 1, with 1 more suspended")
}

test "a group that nothing is in is spelled as each line has it, unless it's built in" {
  (written, shown) = each(("MAGIC", "MAGIC"), ("Retraining", "Retraining"), ("CLASS", "class"))
  expect told("level 1 Warden; pick Magic: Strong; pick {written}: Strong") == """
    can't pick Strong ({written} pick)
    this level allows no {shown} pick
    Strong isn't allowed for the {shown} pick that would pay for it
    """
}

// Prerequisites, each with the trade that takes it away. A is given up first, and then B.
table Prerequisite | written: Str    | lost_with: Str {
  first            | "A"             | "A"
  second           | "B"             | "B"
  either           | "A or B"        | "B"
  indirect         | "After-B"       | "B"
  total            | "Might >= 2"    | "B"
  kept             | "B or Warden 1" | "neither"
}

test "a violation or a note gives every prerequisite that the trade took, once" (
  more: List<Prerequisite>,
) {
  needs = more + [:first, :second]
  needy_game = """
    game G
    stat Might
    class Warden
      allows 4 talent
      allows 2 retraining
    talent A
    talent B
      gives +2 to Might
    talent After-B
      needs B
    talent Spare
      max 2
    talent Needy
    {needs.map(need => "  needs {need.written}").join("\n")}
    """
  steps =
    "level 1 Warden; pick talent: A, B, After-B, Needy; retrain A to Spare; retrain B to Spare"
  for (number, given_up) in [(4, "A"), (5, "B")] {
    lines = lines_told(needy_game, steps, event => event.line == number)
    lost = needs.filter(need => need.lost_with == given_up)
    expect lines.filter(line => line.starts_with("Needy needs "))
      == Set.of(lost).map(need => "Needy needs {need.written}")
  }
}

test "prerequisites are the same just if they're worded alike" {
  // Each is as it's written, and then as it's worded.
  needs: List<(Text, Text)> = [
    ("rope 1", "Rope"),
    ("Rope >= 1", "Rope"),
    ("Rope or Swim", "Rope or Swim 1"),
    ("Swim or Rope", "Swim 1 or Rope"),
    ("Swim", "Swim 1"),
    ("Swim 2", "Swim 2"),
    ("Swim >= 1", "Swim >= 1"),
  ]

  (first, second) = (each(needs), each(needs))
  lines = lines_told(
    "game G\nclass W\ntalent Rope\nskill Swim\ntalent T\n  needs {first.0}\n  needs {second.0}",
    "level 1 W; pick talent: T",
    _ => true,
  )
  expect lines.filter(line => line.starts_with("T needs "))
    == Set.of([first.1, second.1]).map(words => "T needs {words}")
}

const sponsor_game = """
  game G
  levels
    allows 1 knack
    at 2: allows 1 gift
  class Warden
  class Giant
    needs Strong
    allows 2 gift
    allows 3 retraining
  skill Heave: gift
  talent Strong: knack
  talent Calm: knack
  talent Tall: gift
  talent Loud: gift
    needs Giant
    needs Strong
  talent Huge: gift
    needs Strong
  """

// What the last step's violations say is needed. Of level 2's gifts, all but the first are Giant's.
fn needed_after(steps: Str) -> Text {
  lines = told("level 1 Warden; pick knack: Strong; level 2 Giant; {steps}", sponsor_game)
  lines.lines()
    .filter(line => line.contains(" needs ") and not line.starts_with("Giant"))
    .join("; ")
}

const weaken = "retrain Strong to Calm"

test "the class that allowed a pick is its last prerequisite, and is named once" {
  expect needed_after("pick gift: Tall, Huge; {weaken}") == "Huge needs Strong; Huge needs Giant 1"
  expect needed_after("pick gift: Tall, Loud; {weaken}") == "Loud needs Giant 1; Loud needs Strong"
  expect needed_after("pick gift: Heave, Heave, Heave; {weaken}") == "Heave 2 needs Giant 1"
  expect needed_after("level 3 Giant; pick gift: Tall; {weaken}") == "Tall needs Giant 2"
}

test "a refused pick uses up the one from `levels`" {
  refused_pick = each("Calm", "Unknown")
  expect needed_after("pick gift: {refused_pick}, Tall; {weaken}") == "Tall needs Giant 1"
}

test "a suspended class pays for no pick or replacement, and one pick too many needs no class" {
  expect needed_after("{weaken}; pick gift: Heave, Tall") == "Tall needs Giant 1"
  expect needed_after("pick gift: Heave, Heave; {weaken}; retrain Heave to Tall")
    == "Tall needs Giant 1"
  expect needed_after("pick gift: Heave, Heave, Heave; {weaken}; pick gift: Tall") == ""
}

test "a replacement needs the class of the pick, and not that of the retraining" {
  expect needed_after("pick gift: Heave; retrain Heave to Tall; {weaken}") == ""
  expect needed_after("pick gift: Heave, Heave; level 3 Giant; retrain Heave to Tall; {weaken}")
    == "Tall needs Giant 1"
  expect needed_after(
    "pick gift: Huge, Tall; retrain Tall to Heave; retrain Huge to Tall; {weaken}"
  ) == "Heave 1 needs Giant 1"
}
