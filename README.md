# Character Advancement Auditor

Replays a tabletop character's history under a ruleset. It prints the character at each level, with
every violation and where every number came from, and then says whether the character is legal.

    stet build
    tmp/main examples/lanternfall.rules examples/mira.history             # a legal character
    tmp/main examples/lanternfall.rules examples/oswin.history --summary  # the verdict, and why
    tmp/main examples/saltmarch.rules examples/tam.history                # point buy and modifiers

It exits with 0 if the character is legal, 1 if not, 2 if a file or the command line can't be
understood, and 3 if the report couldn't be written. A violation and a number look like this:

    line 7: VIOLATION: can't pick Cleave (combat pick)
        Cleave needs Might >= 3
          Might is 2 = 1 base + 1 Hillborn

    Might        4 = 1 base + 1 Hillborn + 2 Giant's-Grip (vigor)
                   not counted: 1 Porter's-Back (vigor), which doesn't stack with Giant's-Grip

## Writing a ruleset
[examples/lanternfall.rules](examples/lanternfall.rules) is a whole game. Here is a tiny one:

    game Tiny
    bonus vigor largest
    stat Might base 1
    levels
      at 1: allows 2 talent
      from 2: allows 1 retraining
    class Warden
      every 2: allows 1 skill
    skill Climb
      adds Might
    talent Strong
      gives +2 vigor to Might
    talent Hardy
      gives +1 vigor to Might
    talent Cleave
      needs Might >= 3

After `game`, headings start in the first column, in any order, and their rules are indented under
them. Numbers go up to 1000000.

In both files, a line's first `#` starts a comment if it begins the line or follows white space.
Anywhere else, as in `C#`, it's an error.

A name is one word that begins with a letter and may have digits, `-`, `_` and `'`. Letters and digits
can be in any script. Case doesn't matter, and `’` is the same as `'`. A file doesn't give its
language, so in names `I`, `i` and the Turkish `İ` and `ı` are all one letter. That makes `Kır` and
`Kir` one name, so declaring both is an error.

| Heading | Meaning |
|-|-|
| `levels` | Rules for the character's level, whatever the class. Each level is a rank. |
| `class Warden` | A class. Each level in it is a rank. |
| `skill Climb` | A skill. Its total is its ranks, the stats that it adds and its bonuses. |
| `talent Cleave: combat, knack` | A talent in two groups. Skills and classes can have groups too, and each is also in the group `talent`, `skill` or `class`. |
| `all combat` | Rules for every member of a group. |
| `stat Might base 1` | A number. With no `base`, it starts at 0. |
| `points 27` | What a character may spend on [starting scores](#starting-scores-point-buy-and-modifiers). Nothing goes under it. |
| `bonus armor largest` | A type of bonus of which only the largest counts, for each number. |
| `bonus dodge stacks` | A type of bonus that adds up, as bonuses with no type do. |

| Rule | Meaning |
|-|-|
| `needs Cleave or Warden 3 or Might >= 3` | A prerequisite, which any one option meets. `Climb 2` and `level 5` ask for at least that many ranks, and `Climb >= 2` for a total. To need several things, write several lines. |
| `gives +2 armor to Defense, Climb` | A bonus. The type can be left out. |
| `allows 2 combat`, `allows 1 retraining` | Picks from a group, or retrainings, to spend at that level. Only under `levels` or a class. |
| `max 3` | The highest rank. Without it a talent has one rank, and the rest have no limit. |
| `excludes Halo, Kindle` | Can't be held along with those, whichever came first. |
| `permanent` | Can't be retrained away. |
| `adds Might` | Under a stat or a skill: includes that stat, which mustn't add another itself. |
| `starts up to 15` | Under a stat: the player may choose its score, from the base up to 15. |
| `costs 1, 2, 4` | Under a stat: the whole price of each score above the base, in points. |
| `modifier from 10 per 2` | Under a stat: whatever adds it adds (total - 10) / 2, rounded down. |
| `cap 20` | Under a stat: its total [stops at 20](#caps). |

`needs`, `gives` and `allows` apply at every rank of their own ability, unless the line begins with
`at 1, 4:`, `from 2:`, `every 3:` (3, 6, 9…) or `every 3 from 1:` (1, 4, 7…). Each `gives` line is
one bonus, which grows at each of those ranks. So `every 2: gives +1 armor to Defense` is a +3 armor
bonus at rank 6.

**A rule that can never apply is refused.** That's one whose lowest rank is above its ability's
highest, wherever the `max` is written. The numbers count the ability's own ranks, so
`at 4: needs Cleave` is refused under a one-rank talent. To ask for a level, write `needs level 4`.
A rule under `all` loads if it can apply to any member. Rules under `levels` are exempt, so you can
lower that `max` to cap a campaign.

**A group that no `allows` line or `all` heading names is refused,** since it's probably misspelled.
`talent`, `skill` and `class` are exempt. To keep a group as a mere label, write `all fire` with
nothing under it. This can't catch every slip. Letters that look alike, such as a Latin and a
Cyrillic `c`, stay different, and a slip that spells another real name can't be seen.

## Writing a history
    character Ann
    level 1 Warden
      pick talent: Strong, Cleave
    level 2 Warden
      pick skill: Climb
      retrain Strong to Hardy

Levels count up from 1, and each names a class. A `pick` names the group whose pick it spends, and
gains one rank of each ability. `retrain` trades the highest rank of a skill or a talent for another
in the group that paid for it. Under Tiny, Ann is illegal: Hardy leaves her too weak for Cleave.

## Starting scores, point buy and modifiers
[examples/saltmarch.rules](examples/saltmarch.rules) and [examples/tam.history](examples/tam.history)
use all three. A stat's rules are each optional, and come in any order:

    points 12
    stat Might base 8
      starts up to 15
      costs 1, 2, 3, 4, 5, 7, 9
      modifier from 10 per 2
    stat Luck base 1
      starts up to 6

Here a Might of 15 costs 9 points, and the base costs 0. Luck has no `costs`, so it's rolled, and
spends nothing. These are errors in a ruleset:
- a second `points`, or one of the three rules twice under a stat, or under anything else
- `starts` not above the base, or `per 0`
- `costs` without `starts`, without `points`, or without just one price for each score above the base
- `points` without any `costs`

**A history gives its scores before `level 1`,** on any number of lines like `start Might 15, Luck 4`.
They run from 0 to 1000000, and are judged in the order written. An accepted score replaces the base
for the whole replay, and is shown as `15 start`. A stat with none keeps its base.

A refused score is a violation. It spends no points, and may be given again. It gets only the first
of these reasons that applies:
1. `no stat is named Climb`, for a skill too
2. `Attack isn't chosen at the start`
3. `Might was already started at 15`
4. `Might starts from 8 to 15`
5. `it costs 9 points, with 4 left`

If the history has a `start` line or the ruleset has `points`, the report opens with a `Start`
section, which lists each score and its price. Unspent points get a note there, on the `character`
line, and aren't a violation. Under the verdict, a refused score is listed after `start, line 2:`.

**A modifier** follows its stat's current total, bonuses included. It's rounded down, so a Might of 9
gives -1. Whatever `adds` the stat adds the modifier instead of the total, and so can go negative.
`needs Might >= 13` still means the total, and bonuses are still positive.

    Might    9 = 8 start + 1 Hillborn
               modifier -1 = (9 - 10) / 2, rounded down
    Attack   -1 = -1 Might (modifier of 9)
    Defense  9 = 10 base - 1 Might (modifier of 9)

## Caps
A stat can also have a cap, from 0 to 1000000, in any order with its other rules:

    stat Might base 8
      starts up to 15
      cap 20

The stat is worked out as usual, with its bonuses and any stats that it adds. If that comes to more
than the cap, its total is the cap. That's the total that the report shows, that `needs Might >= 20`
tests, that its modifier comes from, and that other numbers add. The report mentions a cap only
when it's exceeded, as the last part of the sum:

    Might  20 = 15 start + 2 Hillborn + 6 Giant - 3 over the cap

A choice that takes a stat past its cap is legal, and the character keeps the bonus. So this Might
stays at 20 if Hillborn is retrained away. A prerequisite above the cap loads, and is never met.

These are errors in a ruleset, at the `cap` line:
- a cap below the stat's base, or below its `starts up to` (equal is fine)
- a second `cap` under a stat
- `cap` under anything but a stat, a skill included

## How the replay works
- Starting scores are judged before level 1.
- The level comes first, then its class, and then the choices in the order they're written. Each is
  judged by what the character has at that moment.
- **An illegal choice is refused.** It spends its pick and gives nothing, and the replay goes on. So
  whatever relies on it is refused too. A refused class allows none of its picks.
- **A rank that's bought with a class's pick needs the class rank that allowed it.** That's a
  prerequisite like any other, listed after the written ones, as `Huge needs Giant 1`. Where `levels`
  and the class both allow a group, the picks from `levels` are spent first, in the order written,
  refused picks included. Those need no class.
- **A replacement is judged without what it replaces,** and without all that rested on that. If it's
  refused, the old pick stays. It needs the same class rank, if any, as the rank that it replaces,
  whatever allowed the retraining. So a class's picks can't be retrained while that rank is suspended.
- **A trade that takes away a prerequisite goes ahead, and is a violation** for each ability that it
  leaves unsupported, however indirectly. Those are suspended: they give no bonuses and meet no
  prerequisites. They come back when their prerequisites do, but the violation stands.
  If a rank that's suspended anyway loses another prerequisite, the trade gets a note about it.
  That's listed among the violations under the verdict, after `note:`, but isn't counted as one.
- **A refusal, a trade and a level's sheet each name an ability's prerequisite once,** however many
  lines ask for it. Two are the same if the report words them alike after "needs". So `Rope` and
  `rope 1` are the same, but `Rope or Vine` and `Vine or Rope` aren't.

## What's proved, and what's tested
These rules are proved of what the audit works out, for every ruleset and history. Reading the files
and printing the report are only tested, and the proofs say nothing of a run that crashes or runs out
of memory. [src/legality.stet](src/legality.stet) says what "legal" means in them.
- **Starting scores.** A score is accepted exactly when its stat is chosen at the start and has no
  score yet, it's in range, and the points that are left cover its price. Any other is a violation,
  and spends nothing. So accepted scores are in range, and together cost no more than the points.
  The replay uses just those scores, so a refused one changes no number.
- **Choices.** A level, class, pick or trade is accepted exactly when it's legal for the character
  just before it. That covers prerequisites, maximums, exclusions, suspended lower ranks, groups,
  `permanent`, and whether the level has such a pick or retraining left. A replacement is judged
  without the rank that it replaces. An accepted choice gains or trades just the rank that it names,
  and a refused one changes no ability.
- **Nothing later excuses a mistake.** Adding choices or levels to the end of a history doesn't change
  how its earlier lines are judged, or the reasons. Only a note on unspent picks can change, since
  another pick can spend one.
- **Numbers.** Each is the sum of its starting score (or else its base), its ranks, its added stats,
  every bonus that stacks, and just the largest of each type that doesn't. An added stat that has a
  modifier adds that, rounded down. A bonus grows at just the ranks where its `gives` line applies.
  The parts that explain a number add up to it, negative ones included, and count a type that doesn't
  stack at most once.
- **Caps.** If a stat's sum is above its cap, its total is the cap, whether it's explained, tested by a
  prerequisite, or added to another number, whole or by its modifier. It has an `over the cap` part
  exactly then.
- **Suspension.** After every level and every choice, the ranks in effect are just those held ranks
  that could be earned again from nothing, one at a time. So nothing holds itself up, alone, in a
  ring or through a modifier, and nothing is suspended without cause. A rank that comes back into
  effect is noted once, on the line that brought it back.
- **A class's picks.** A pick needs its level's class rank exactly when those from `levels` are spent and
  the class has one left, and a replacement takes that over. It counts as a prerequisite in every rule
  here. A class rank that's in effect could still be earned without any pick that it, or a higher rank
  of it, paid for.
- **Trades.** A trade names every ability that loses a prerequisite by it, even one that's already
  suspended. Its violations cover exactly the ranks that it suspends, each once. All of those
  violations and notes are in the list that the summary is printed from.
- **The verdict** is LEGAL exactly when nothing was refused and no trade suspended anything. An audit
  that finishes exits with 0 if so, and with 1 if not.
- A legal character holds nothing that's suspended, lacks a prerequisite or is above its maximum,
  and no two abilities that exclude each other.

The proofs take a few small definitions from the code on trust: how a name is looked up and when two
spellings are the same name, that a skill isn't a stat, how ranks are counted and stored, and that a
talent has one rank by default.

These are only tested:
- Reading the two files. That includes which abilities an `all` line reaches, each bonus's type and
  whether it stacks, that an exclusion works both ways, where a comment starts, which spellings are
  one name, and that a history's error is at its first bad line.
- Refusing a faulty ruleset: a rule that can never apply, a group that nothing names, an added stat
  that adds another, `points` and `costs` that don't fit, or a cap that's too low.
- Which reasons are given for a refusal, a suspension or a lost prerequisite, their order, and that
  the report gives none twice. Also the notes on unspent picks and points.
- Where each part of a number is said to come from, such as `15 start`, `1 Hillborn` or
  `(modifier of 9)`, and the `not counted` lines.
- All of the printed text but the verdict's first word. That includes showing the right abilities and
  numbers at each level, leaving out no violation or note, the signs in a sum, and the `modifier` lines.
- That a cap that's never exceeded leaves the whole report as it would be without it.

The tests compare every line of the report with an independent model's, on random games that use
each heading and rule of the notation. They also cut those histories short, change their case, put
stray characters and odd line breaks in them, damage the sample files, and run a chain of 5,000
talents, a class that paid for 5,000, a list of 1,000,000 costs, 100,000 scores and 100,000 caps, which
each take about a second or less. It's much slower to go on picking while very many abilities are
suspended for want of a total: 1,000 picks with 1,000 suspended can take about 15 seconds.
