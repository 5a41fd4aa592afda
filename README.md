# Character Advancement Auditor

This command checks a character for a tabletop role-playing game. A game's organizer gives it two
text files: a ruleset, which describes the game, and a history, which lists what the player chose at
each level. It replays the history and prints the character at each level, with every violation and
where every number came from. Then it says whether the character is legal.

## Running an audit
Run `stet build` once, which writes the program to tmp/main. Then give it a ruleset and a history:

    tmp/main examples/tiny.rules examples/ann.history

That prints this report. Ann is illegal, because a trade leaves her too weak for one of her talents.

    Level 1
      line 2: advanced to Warden 1
      line 3: picked Strong (talent pick)
      line 3: picked Cleave (talent pick)

      Classes:   Warden 1
      Skills:    none
      Talents:   Strong, Cleave

      Might  3 = 1 base + 2 Strong (vigor)
      Climb  3 = 3 Might

    Level 2
      line 4: advanced to Warden 2
      line 5: picked Climb 1 (skill pick)
      line 6: retrained Strong to Hardy
      line 6: VIOLATION: giving up Strong suspends Cleave
          Cleave needs Might >= 3
            Might is 2 = 1 base + 1 Hardy (vigor)
            before the trade it was 3 = 1 base + 2 Strong (vigor)

      Classes:   Warden 2
      Skills:    Climb 1
      Talents:   Hardy
      Suspended: Cleave
          Cleave needs Might >= 3
            Might is 2 = 1 base + 1 Hardy (vigor)

      Might  2 = 1 base + 1 Hardy (vigor)
      Climb  3 = 1 rank + 2 Might

    ILLEGAL: Ann has 1 violation of the rules of Tiny.
      level 2, line 6: giving up Strong suspends Cleave
          Cleave needs Might >= 3
            Might is 2 = 1 base + 1 Hardy (vigor)
            before the trade it was 3 = 1 base + 2 Strong (vigor)

With `--summary` or `-s`, it prints only the last part: the verdict, the violations and the lost
prerequisites. The verdict doesn't say which level it reached, so check the full report if a history
may have been cut short.

| Exit code | Meaning |
|-|-|
| 0 | The character is legal, or `--help` was asked for. |
| 1 | The character is illegal. |
| 2 | The command line is wrong, or a file can't be read or understood. There's an error on standard error, and no verdict. |
| 3 | The report couldn't be written in full, as when the disk is full. |
| 141 | Whatever was reading the report stopped early, as `head` does. There's no message. |

Any other code means that the program crashed, ran out of memory or was killed.

[examples/](examples) has two larger games. Under lanternfall.rules, mira.history is legal and
oswin.history isn't. saltmarch.rules and tam.history show starting scores.

## Writing a ruleset
A ruleset names its game, and then declares what's in it. This is examples/tiny.rules:

    game Tiny
    bonus vigor largest
    stat Might base 1
    levels
      at 1: allows 2 talent
      from 2: allows 1 retraining
    class Warden
      every 2: allows 1 skill
    skill Climb
      adds Might
    talent Strong
      gives +2 vigor to Might
    talent Hardy
      gives +1 vigor to Might
    talent Cleave
      needs Might >= 3

After `game`, headings start in the first column, in any order, and their rules are indented under
them. Numbers go up to 1000000, and are written without commas.

In both files, a line's first `#` starts a comment if it begins the line or follows white space.
Anywhere else, as in `C#`, it's an error.

A name is one word that begins with a letter and may have digits, `-`, `_` and `'`. Letters and digits
can be in any script. Case doesn't matter, and `’` is the same as `'`. A file doesn't give its
language, so in names `I`, `i` and the Turkish `İ` and `ı` are all one letter. That makes `Kır` and
`Kir` one name, so declaring both is an error. A name can't have an invisible character, even the
zero-width joiner and non-joiner that Persian and Sinhala use in ordinary words.

| Heading | Meaning |
|-|-|
| `levels` | Rules for the character's level, whatever the class. Each level is a rank. A second `levels` adds to the first, so pasting one in twice doubles its picks. |
| `class Warden` | A class. Each level in it is a rank. |
| `skill Climb` | A skill. Its total is its ranks, the stats that it adds and its bonuses. |
| `talent Cleave: combat, knack` | A talent in two groups. Skills and classes can have groups too, and each is also in the group `talent`, `skill` or `class`. |
| `all combat` | Rules for every member of a group. `needs Cleave` here also reaches Cleave if it's a member, so Cleave can never be picked, and there's no warning. |
| `stat Might base 1` | A number. With no `base`, it starts at 0. |
| `points 27` | What a character may spend on [starting scores](#starting-scores-point-buy-and-modifiers). Nothing goes under it. |
| `bonus armor largest` | A type of bonus of which only the largest counts, for each number. |
| `bonus dodge stacks` | A type of bonus that adds up, as bonuses with no type do. |

| Rule | Meaning |
|-|-|
| `needs Cleave or Warden 3 or Might >= 3` | A prerequisite, which any one option meets. `Climb 2` and `level 5` ask for at least that many ranks, and `Climb >= 2` for a total. To need several things, write several lines. |
| `gives +2 armor to Defense, Climb` | A bonus. The type can be left out. |
| `allows 2 combat`, `allows 1 retraining` | Picks from a group, or retrainings, to spend at that level. Only under `levels` or a class. |
| `max 3` | The highest rank. Without it a talent has one rank, and the rest have no limit. |
| `excludes Halo, Kindle` | Can't be held along with those, whichever came first. Nothing excludes itself, so one line under `all` can make a group exclusive. |
| `permanent` | Can't be retrained away. |
| `adds Might` | Under a stat or a skill: includes that stat, which mustn't add another itself. |
| `starts up to 15` | Under a stat: the player may choose its score, from the base up to 15. |
| `costs 1, 2, 4` | Under a stat: the whole price of each score above the base, in points. |
| `modifier from 10 per 2` | Under a stat: whatever adds it adds (total - 10) / 2, rounded down. |
| `cap 20` | Under a stat: its total [stops at 20](#caps). |

`needs`, `gives` and `allows` apply at every rank of their own ability, unless the line begins with
`at 1, 4:`, `from 2:`, `every 3:` (3, 6, 9…) or `every 3 from 1:` (1, 4, 7…). Each `gives` line is
one bonus, which grows at each of those ranks. So `every 2: gives +1 armor to Defense` is a +3 armor
bonus at rank 6.

**A rule that can never apply is refused.** That's one whose lowest rank is above its ability's
highest, wherever the `max` is written. The numbers count the ability's own ranks, so
`at 4: needs Cleave` is refused under a one-rank talent. To ask for a level, write `needs level 4`.
A rule under `all` loads if it can apply to any member, and skips the others with no warning. Rules
under `levels` are exempt, so you can lower that `max` to cap a campaign.

**A group that no `allows` line or `all` heading names is refused,** since it's probably misspelled.
`talent`, `skill` and `class` are exempt. To keep a group as a mere label, write `all fire` with
nothing under it. This can't catch every slip. Letters that look alike, such as a Latin and a
Cyrillic `c`, stay different, and a slip that spells another real name can't be seen.

## Writing a history
A history names its character, and then lists each level's class and choices. This is
examples/ann.history:

    character Ann
    level 1 Warden
      pick talent: Strong, Cleave
    level 2 Warden
      pick skill: Climb
      retrain Strong to Hardy

Levels count up from 1, and each names a class. A `pick` names the group whose pick it spends, and
gains one rank of each ability. `retrain` trades the highest rank of a skill or a talent for another
in the group that paid for it.

## Starting scores, point buy and modifiers
[examples/saltmarch.rules](examples/saltmarch.rules) and [examples/tam.history](examples/tam.history)
use all three. A stat's rules are each optional, and come in any order:

    points 12
    stat Might base 8
      starts up to 15
      costs 1, 2, 3, 4, 5, 7, 9
      modifier from 10 per 2
    stat Luck base 1
      starts up to 6

Here a Might of 15 costs 9 points, and the base costs 0. Luck has no `costs`, so it's rolled, and
spends nothing. These are errors in a ruleset:
- a second `points`, or one of the three rules twice under a stat, or under anything else
- `starts` not above the base, or `per 0`
- `costs` without `starts`, without `points`, or without just one price for each score above the base
- `points` without any `costs`

Every comma separates two prices, so `costs 500, 1,000` is read as 500, 1 and 0. If three prices are
due, that loads, and the highest score is free.

**A history gives its scores before `level 1`,** on any number of lines like `start Might 15, Luck 4`.
They run from 0 to 1000000, and are judged in the order written. An accepted score replaces the base
for the whole replay, and is shown as `15 start`. A stat with none keeps its base.

A refused score is a violation. It spends no points, and may be given again. It gets only the first
of these reasons that applies:
1. `no stat is named Climb`, for a skill too
2. `Attack isn't chosen at the start`
3. `Might was already started at 15`
4. `Might starts from 8 to 15`
5. `it costs 9 points, with 4 left`

If the history has a `start` line or the ruleset has `points`, the report opens with a `Start`
section, which lists each score and its price. Unspent points get a note there, on the `character`
line, and aren't a violation. Under the verdict, a refused score is listed after `start, line 2:`.

**A modifier** follows its stat's current total, bonuses included. It's rounded down, so a Might of 9
gives -1. Whatever `adds` the stat adds the modifier instead of the total, and so can go negative.
`needs Might >= 13` means the total, and not the modifier. A report shows modifiers like this:

    Might    9 = 8 start + 1 Hillborn
               modifier -1 = (9 - 10) / 2, rounded down
    Attack   -1 = -1 Might (modifier of 9)
    Defense  9 = 10 base - 1 Might (modifier of 9)

## Caps
A stat can also have a cap, from 0 to 1000000, in any order with its other rules:

    stat Might base 8
      starts up to 15
      cap 20

The stat is worked out as usual, with its bonuses and any stats that it adds. If that comes to more
than the cap, its total is the cap. That's the total that the report shows, that `needs Might >= 20`
tests, that its modifier comes from, and that other numbers add. The report mentions a cap only
when it's exceeded, as the last part of the sum:

    Might  20 = 15 start + 2 Hillborn + 6 Giant - 3 over the cap

A choice that takes a stat past its cap is legal, and the character keeps the bonus. So this Might
stays at 20 if Hillborn is retrained away. A prerequisite above the cap loads, and is never met.

These are errors in a ruleset, at the `cap` line:
- a cap below the stat's base, or below its `starts up to` (equal is fine)
- a second `cap` under a stat
- `cap` under anything but a stat, a skill included

## How the replay works
- Starting scores are judged before level 1.
- The level comes first, then its class, and then the choices in the order they're written. Each is
  judged by what the character has at that moment.
- **An illegal choice is refused.** It spends its pick and gives nothing, and the replay goes on. So
  whatever relies on it is refused too. A refused class allows none of its picks.
- **A rank that's bought with a class's pick needs the class rank that allowed it.** That's a
  prerequisite like any other, listed after the written ones, as `Huge needs Giant 1`. Where `levels`
  and the class both allow a group, the picks from `levels` are spent first, in the order written,
  refused picks included. Those need no class.
- **A replacement is judged without what it replaces,** and without all that rested on that. If it's
  refused, the old pick stays. It needs the same class rank, if any, as the rank that it replaces,
  whatever allowed the retraining. So a class's picks can't be retrained while that rank is suspended.
- **A trade that takes away a prerequisite goes ahead, and is a violation** for each ability that it
  leaves unsupported, however indirectly. Those are suspended: they give no bonuses and meet no
  prerequisites. They come back when their prerequisites do, but the violation stands.
  If a rank that's suspended anyway loses another prerequisite, the trade gets a note about it.
  That's listed among the violations under the verdict, after `note:`, but isn't counted as one.
- **A refusal, a trade and a level's sheet each name an ability's prerequisite once,** however many
  lines ask for it. Two are the same if the report words them alike after "needs". So `Rope` and
  `rope 1` are the same, but `Rope or Vine` and `Vine or Rope` aren't.

## What's proved, and what's tested
These rules are proved of what the audit works out, for every ruleset and history.
[src/legality.stet](src/legality.stet) says what "legal" means in them.
- **Choices.** A starting score, level, class, pick or trade is accepted exactly when it's legal for the
  character just before it. A refused one changes no score or ability. Accepted scores are in range,
  and together cost no more than the points.
- **Nothing later excuses a mistake.** Adding choices or levels to the end of a history doesn't change
  how its earlier lines are judged. Only a note on unspent picks can change.
- **Numbers.** Each follows the rules above for scores, ranks, added stats, modifiers, bonuses and caps,
  and the parts that explain it add up to it. Of a type that doesn't stack, only the largest counts.
- **Suspension.** The ranks in effect are just the held ones that could be earned again from nothing,
  one at a time. So nothing holds itself up, and no class rank is held up by a pick that it paid for.
- **Trades.** A trade names every ability that loses a prerequisite by it, and its violations cover
  exactly the ranks that it suspends. All of that is in the list that the summary is printed from.
- **The verdict** is LEGAL exactly when nothing was refused and no trade suspended anything. An audit
  that finishes exits with 0 if so, and with 1 if not. A legal character holds nothing that's
  suspended, lacks a prerequisite or is above its maximum, and no two abilities that exclude each other.

The proofs say nothing of a run that crashes or runs out of memory. They take a few small definitions
from the code on trust: how names are matched and looked up, that a skill isn't a stat, how ranks are
counted and stored, and that a talent has one rank by default.

These are only tested:
- Reading the two files, and refusing a faulty one. That includes which abilities an `all` reaches,
  which bonuses stack, that an exclusion works both ways, and which error is given.
- Which reasons are given, in what order, and that none is given twice. The same goes for the notes on
  unspent picks and points, where each part of a number is said to come from, and the `not counted` lines.
- All of the printed text but the verdict's first word. That includes showing the right abilities and
  numbers at each level, and leaving out no violation or note.
- That a cap that's never exceeded changes nothing in the report.

The tests compare every line of the report with an independent model's, on random games that use the
whole notation. They also try damaged files and very large ones.

## Speed
A chain of 5,000 talents, a class that paid for 5,000, a list of 1,000,000 costs, 100,000 scores and
100,000 caps each take about a second or less. These are much slower, and take from 5 to 30 seconds:
- making 1,000 picks while 1,000 abilities are suspended for want of a total
- replaying 30,000 levels, or 50,000 ranks of a skill
- reading 3,000 talents that all exclude each other
