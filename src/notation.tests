import random
import ./games
import ./helpers { error_of }

fn Ruleset.named(self, name: Str) -> Ability { @abilities[@find(name) else panic("no {name}")] }

test "abilities have groups, limits and offers" {
  rules = parse("""
    game A Small Game
    levels
      max 5
      every 2: allows 1 retraining
    all skill
      max 3
    class Warden
      allows 2 Combat
    skill Climb
    talent Cleave: combat, general
    all general
    """)
  expect rules.game == "A Small Game"
  expect rules.named("CLEAVE").groups == ["talent", "combat", "general"]
  expect rules.abilities.map(ability => ability.highest_rank() else 0) == [5, 0, 3, 1]
  expect rules.named("level").offers.map(offer => (offer.count, offer.slot)) == [(1, :retraining)]
  expect rules.named("Warden").offers.map(offer => (offer.count, offer.slot))
    == [(2, :pick("combat"))]
}

// The error in a ruleset that has `body` after its title, so from line 2.
fn error_in(body: Str) -> Text { error_of(parse, "game G\n" + body) }

expect parse("") fails SyntaxError { line: 1, message: "expected `game`" }
expect parse("game") fails SyntaxError { line: 1, message: "expected the game's name" }

test "a mistake in a heading is refused" {
  expect error_in("spell Light").starts_with("2: expected `levels`, `class`")
  expect error_in("skill A\ntalent a") == "3: the name a is already taken"
  expect error_in("talent Level") == "2: the name Level is already taken"
  expect error_in("talent Great Cleave") == "2: expected the end of the line, but found `Cleave`"
  expect error_in("talent A: skill") == "2: `skill` is built in, so it can't name a group"
  expect error_in("all combat") == "2: nothing is in the group combat"
  expect error_in("  max 3") == "2: this line is indented, but isn't under anything that has rules"
}

test "a mistake in a limit or an offer is refused" {
  expect error_in("skill A\n  max 2\nall skill\n  max 3") == "5: A already has a `max`"
  expect error_in("levels\n  allows 1 combat") == "3: nothing is in the group combat"
  expect error_in("class A\n  allows 1 class")
    == "3: the group class has no skill or talent to pick"
  expect error_in("skill A\n  allows 1 skill")
    == "3: only `levels` and classes can allow picks and retraining"
}

test "a mistake in a stat or a bonus is refused" {
  expect error_in("stat A\nskill A") == "3: the name A is already taken"
  expect error_in("bonus luck") == "2: expected `stacks` or `largest`"
  expect error_in("bonus luck stacks\nbonus Luck largest") == "3: the name Luck is already taken"
  expect error_in("stat A\n  max 3")
    == "3: expected `adds`, `starts`, `costs`, `modifier` or `cap`, but found `max 3`"

  start = "stat A\ntalent T\n  "
  expect error_in(start + "gives -1 to A") == "4: expected `+`, but found `-1 to A`"
  expect error_in(start + "gives +1 to T") == "4: no stat or skill is named T"
  expect error_in(start + "gives +1 to A, a") == "4: a is listed twice"
  expect error_in(start + "gives +1 luck to A").ends_with("no `bonus` line declares luck")
  expect error_in(start + "adds A") == "4: only stats and skills can add a stat"
}

test "a mistake in a modifier is refused" {
  start = "stat A\n  modifier "
  expect error_in(start + "from 0 per 1") == "no error"
  expect error_in(start + "from 10 per 0")
    == "3: expected a number from 1 to 1000000, but found `0`"
  expect error_in(start + "from 10") == "3: expected `per`"
  expect error_in(start + "10 per 2") == "3: expected `from`, but found `10 per 2`"
  expect error_in(start + "from 1 per 2\n  modifier from 1 per 2")
    == "4: A already has a `modifier`"
}

test "a mistake in a `starts` is refused" {
  start = "stat A base 8\n  starts "
  expect error_in(start + "up to 9") == "no error"
  expect error_in(start + "up to {each(0, 7, 8)}") == "3: `starts` has to go above the base of 8"
  expect error_in(start + "at 9") == "3: expected `up`, but found `at 9`"
  expect error_in(start + "up to 9\n  starts up to 9") == "4: A already has a `starts`"
}

test "a mistake in a `cap` is refused" {
  start = "stat A\n  cap "
  expect error_in(start + each("0", "1000000")) == "no error"
  expect error_in(start + each("", "-1", "1000001")).starts_with("3: expected a number from 0 to")
  expect error_in(start + "20 21") == "3: expected the end of the line, but found `21`"
  expect error_in(start + "0\n  cap 0") == "4: A already has a `cap`"
}

test "a cap below the base or the highest start is refused at its own line" {
  (stat, starts) = ("stat A base 8\n", "  starts up to 15\n")
  expect error_in(stat + "  cap 8") == "no error"
  expect error_in(stat + "  cap 7") == "3: `cap` can't be below the base of 8"
  expect error_in(stat + each(starts + "  cap 15", "  cap 15\n" + starts)) == "no error"

  too_low = "`cap` can't be below the highest start of 15"
  expect error_in(stat + starts + "  cap 14") == "4: {too_low}"
  expect error_in(stat + "  cap 14\n" + starts) == "3: {too_low}"
  expect error_in("stat B\n  cap 1\n" + stat + starts + "  cap 14") == "6: {too_low}"
}

expect error_in("stat Cap\n  cap 1\ntalent T\n  needs cap >= 1") == "no error"

test "a mistake in `points` or `costs` is refused" {
  (points, stat) = ("points 5\n", "stat A base 8\n  starts up to 10\n")
  expect error_in(points + stat + "  costs 1, 2") == "no error"
  expect error_in("stat A\n  costs 1000000, 0\n  starts up to 2\npoints 0") == "no error"
  expect error_in(points + stat + "  costs 1, 2\n" + points) == "6: the game already has `points`"
  expect error_in(points + stat + "  costs 1, 2\n  costs 1, 2") == "6: A already has `costs`"
  expect error_in(points + "stat A\n  costs 1") == "4: A has `costs`, but no `starts`"
  expect error_in(stat + "  costs 1, 2") == "4: A has `costs`, but the game has no `points`"
  expect error_in(stat + points) == "4: no stat has `costs` to spend these points on"
  expect error_in(points + stat + "  costs 1, -2").starts_with("5: expected a number from 0")
  expect error_in("points") == "2: expected a number from 0 to 1000000"

  (costs, count) = each(("1", 1), ("0, 1, 2", 3))
  expect error_in(points + stat + "  costs {costs}")
    == "5: expected 2 costs, one for each score above the base, but found {count}"
}

test "a heading's error comes before a rule's, but an empty group waits its turn" {
  bad_rule = "talent T\n  needs B\n"
  expect error_in(bad_rule + "talent t") == "4: the name t is already taken"
  expect error_in(bad_rule + "all stray") == "3: no class, skill or talent is named B"
  expect error_in("all stray\n" + bad_rule) == "2: nothing is in the group stray"
  expect error_in("stat A base 1\n  cap 0\n  adds B") == "3: `cap` can't be below the base of 1"
}

test "only `needs`, `gives` and `allows` take a schedule" {
  rule = each("max 3", "permanent", "excludes S", "adds A")
  expect error_in("stat A\nskill S\n  at 1: {rule}")
    == "4: expected a rule, such as `needs`, `gives` or `allows`, but found `{rule}`"
}

test "points that don't fit come before a group that nothing names" {
  expect error_in("talent T: stray\npoints 1").starts_with("3: no stat has `costs`")
}

test "a stat's rules are refused under anything else" {
  heading =
    each("levels", "class C", "skill S", "talent T", "all talent", "bonus b stacks", "points 3")
  rule = each("starts up to 3", "costs 1", "modifier from 10 per 2", "cap 20")
  expect error_in("talent Other\n{heading}\n  {rule}").starts_with("4: ")
}

test "no number can depend on itself" {
  too_deep = "a stat that's added to another number can't add one itself"
  expect error_in("stat A\n  adds A") == "3: {too_deep}"
  expect error_in("stat A\n  adds B\nstat B\n  adds C\nstat C") == "5: {too_deep}"
  expect error_in("stat B\n  adds C\nstat A\n  adds B\nstat C") == "5: {too_deep}"
  expect error_in("skill A\n  adds A") == "3: A is a skill, and only a stat can be added"
  expect error_in("skill A\n  adds B, B\nstat B") == "3: A already adds B"
}

test "a mistake in a prerequisite is refused" {
  start = "stat A\ntalent T\n  "
  expect error_in(start + "needs B") == "4: no class, skill or talent is named B"
  expect error_in(start + "needs B >= 1") == "4: no stat or skill is named B"
  expect error_in(start + "needs A 3") == "4: expected `>=` after the stat A, but found `3`"
  expect error_in(start + "needs A >= 3 or") == "4: expected a prerequisite"
  expect error_in(start + "needs A >= 3 and T")
    == "4: expected the end of the line, but found `and T`"
  expect error_in("talent T\nlevels\n  needs T") == "4: levels can't have prerequisites"
}

expect parse("game G\ntalent T\n  needs level >= 3") == parse("game G\ntalent T\n  needs level 3")

test "an exclusion is between two different abilities" {
  rules = parse("game G\ntalent A\ntalent B\nall talent\n  excludes A, B")
  expect rules.named("A").excludes.map(id => rules.abilities[id].name) == ["B"]
  expect error_in("talent T\n  excludes level") == "3: levels can't be excluded"
}

test "every name in a list counts" {
  rules = parse("""
    game G
    stat A
    stat B
    skill S
      adds A, B
    talent X
    talent Y
    talent T
      excludes X, Y
      needs X or Y or S
    """)
  expect rules.numbers[2].adds.map(id => rules.numbers[id].name) == ["A", "B"]
  expect rules.named("T").excludes.map(id => rules.abilities[id].name) == ["X", "Y"]
  expect rules.named("T").needs.map(need => need.options.size) == [3]
}

test "a name outside ASCII can be used in any case" {
  declared = "game G\nbonus Été largest\nstat Âme\nskill Épée: Élite\ntalent T\n"
  expect parse(declared + "  gives +1 ÉTÉ to ÂME\n  needs ÉPÉE\nall ÉLITE\n  adds ÂME")
    == parse(declared + "  gives +1 été to âme\n  needs épée\nall élite\n  adds âme")
}

test "names that differ only in the form of an i can't both be declared" {
  (heading, rest) = each(("talent", ""), ("stat", ""), ("bonus", " stacks"))
  expect error_in("{heading} Kır{rest}\n{heading} Kir{rest}") == "3: the name Kir is already taken"
}

test "just the rules that can never apply are refused, from the top down" (seed: Int) {
  var rng = random.new(seed)
  game = games.random_draft(edit rng)
  idle = game.idle_lines()
  for at, number in idle {
    expect error_of(parse, game.text_without(idle[..at]))
      .starts_with("{number}: this rule can never apply")
  }

  expect error_of(parse, game.text_without(idle)) == "no error"
}

test "a `max` limits a rule wherever it's written" {
  rule = each("at 5, 3:", "from 3:", "every 3:", "every 9 from 3:")
    + each(" needs level 2", " gives +1 to S", " allows 1 retraining")
  highest = each(2, 3)
  body = each(
    "class C\n  max {highest}\n\n  {rule}",
    "class C\n\n\n  {rule}\n  max {highest}",
    "class C\n\n\n  {rule}\nall class\n  max {highest}",
    "all class\n  max {highest}\nclass C\n  {rule}",
    "all class\n\n\n  {rule}\nclass C\n  max {highest}",
  )
  expect error_in(body + "\nstat S")
    .starts_with(if highest == 2 { "5: this rule can never apply" } else { "no error" })
}

// A group that some talents list, and where the ruleset names it, if anywhere.
type Mention = nowhere | in_all | under_levels | under_a_class | under_all_classes
data DrawnGroup { listed_by: [Bool; 4], mention: Mention }

fn Mention.lines(self, group: Str) -> Text {
  match self {
    :nowhere => ""
    :in_all => "all {group}\n"
    :under_levels => "levels\n  at 9: allows 1 {group}\n"
    :under_a_class => "class For-{group}\n  allows 1 {group}\n"
    :under_all_classes => "all class\n  allows 1 {group}\n"
  }
}

test "a group is refused exactly when no rule names it" (groups: [DrawnGroup; 3]) {
  var body = "", errors = List<Text>()
  for talent in 0..4 {
    var listed = List<Text>()
    for at, group in groups {
      if not group.listed_by[talent] { continue }
      listed.push("Group{at}")
      if group.mention == :nowhere {
        errors.push("{talent + 2}: no `allows` line or `all` heading names the group Group{at}")
      }
    }

    body.add("talent T{talent}{if listed.is_empty() { "" } else { ":" }} {listed.join(", ")}\n")
  }

  body.add("class C\nskill S\nlevels\n  max 2\n")
  for at, group in groups {
    if group.listed_by.has(true) { body.add(group.mention.lines("GROUP{at}")) }
  }

  expect error_in(body) == (errors.first() else "no error")
}

test "other errors come first, then a group that nothing names, and then an idle rule" {
  idle_rule = "talent T\n  at 2: needs level 2\n"
  stray_group = "{each("class", "skill", "talent")} A: stray\n"
  expect error_in(idle_rule + stray_group + "  needs B")
    == "5: no class, skill or talent is named B"
  expect error_in(idle_rule + stray_group).starts_with("4: no `allows` line")
  expect error_in(idle_rule + stray_group + "all stray").starts_with("3: this rule can never apply")
}

test "an error spells a group as its first heading does, or else as its own line does" {
  (first, later) = each(("Größe", "GRÖSSE"), ("ÉLITE", "élite"), ("Monk’s", "monk's"))
  classes = "class A: {first}, {later}\nclass B: {later}\n"
  expect error_in(classes) == "2: no `allows` line or `all` heading names the group {first}"
  expect error_in("levels\n  allows 1 {later}\n" + classes)
    == "3: the group {first} has no skill or talent to pick"
  expect error_in("all {later}\n  max 1\n  at 2: needs A\n" + classes)
    .ends_with("nothing in the group {first} has a rank 2")

  mention = each("levels\nall", "levels\n  allows 1")
  expect error_in("{mention} {first}\nall {later}") == "3: nothing is in the group {first}"
  expect error_in("{mention} SKILL") == "3: nothing is in the group skill"
  expect error_in("class A\n  allows 1 CLASS")
    == "3: the group class has no skill or talent to pick"
}
