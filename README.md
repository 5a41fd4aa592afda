# Character Advancement Auditor

Replays a tabletop character's history under a ruleset. It prints the character at each level, with
every violation and where every number came from, and then says whether the character is legal.

    stet build
    tmp/main examples/lanternfall.rules examples/mira.history             # a legal character
    tmp/main examples/lanternfall.rules examples/oswin.history --summary  # just the violations

It exits with 0 if the character is legal, 1 if not, 2 if a file or the command line can't be
understood, and 3 if the report couldn't be written. A violation and a number look like this:

    line 7: VIOLATION: can't pick Cleave (combat pick)
        Cleave needs Might >= 3
          Might is 2 = 1 base + 1 Hillborn

    Might        4 = 1 base + 1 Hillborn + 2 Giant's-Grip (vigor)
                   not counted: 1 Porter's-Back (vigor), which doesn't stack with Giant's-Grip

## Writing a ruleset
[examples/lanternfall.rules](examples/lanternfall.rules) is a whole game. Here is a tiny one:

    game Tiny
    bonus vigor largest
    stat Might base 1
    levels
      at 1: allows 2 talent
      from 2: allows 1 retraining
    class Warden
      every 2: allows 1 skill
    skill Climb
      adds Might
    talent Strong
      gives +2 vigor to Might
    talent Hardy
      gives +1 vigor to Might
    talent Cleave
      needs Might >= 3

After `game`, headings start in the first column, in any order, and their rules are indented under
them. `#` starts a comment. A name is one word that begins with a letter and may have digits, `-`,
`_` and `'`. Case doesn't matter. Numbers go up to 1000000.

| Heading | Meaning |
|-|-|
| `levels` | Rules for the character's level, whatever the class. Each level is a rank. |
| `class Warden` | A class. Each level in it is a rank. |
| `skill Climb` | A skill. Its total is its ranks, the stats that it adds and its bonuses. |
| `talent Cleave: combat, knack` | A talent in two groups. Skills and classes can have groups too, and each is also in the group `talent`, `skill` or `class`. |
| `all combat` | Rules for every member of a group. |
| `stat Might base 1` | A number. With no `base`, it starts at 0. |
| `bonus armor largest` | A type of bonus of which only the largest counts, for each number. |
| `bonus dodge stacks` | A type of bonus that adds up, as bonuses with no type do. |

| Rule | Meaning |
|-|-|
| `needs Cleave or Warden 3 or Might >= 3` | A prerequisite, which any one option meets. `Climb 2` and `level 5` ask for at least that many ranks, and `Climb >= 2` for a total. To need several things, write several lines. |
| `gives +2 armor to Defense, Climb` | A bonus. The type can be left out. |
| `allows 2 combat`, `allows 1 retraining` | Picks from a group, or retrainings, to spend at that level. Only under `levels` or a class. |
| `max 3` | The highest rank. Without it a talent has one rank, and the rest have no limit. |
| `excludes Halo, Kindle` | Can't be held along with those, whichever came first. |
| `permanent` | Can't be retrained away. |
| `adds Might` | Under a stat or a skill: includes that stat, which mustn't add another itself. |

`needs`, `gives` and `allows` apply at every rank of their own ability, unless the line begins with
`at 1, 4:`, `from 2:`, `every 3:` (3, 6, 9…) or `every 3 from 1:` (1, 4, 7…). Each `gives` line is
one bonus, which grows at each of those ranks. So `every 2: gives +1 armor to Defense` is a +3 armor
bonus at rank 6.

## Writing a history
    character Ann
    level 1 Warden
      pick talent: Strong, Cleave
    level 2 Warden
      pick skill: Climb
      retrain Strong to Hardy

Levels count up from 1, and each names a class. A `pick` names the group whose pick it spends, and
gains one rank of each ability. `retrain` trades the highest rank of a skill or a talent for another
in the group that paid for it. Under Tiny, Ann is illegal: Hardy leaves her too weak for Cleave.

## How the replay works
- The level comes first, then its class, and then the choices in the order they're written. Each is
  judged by what the character has at that moment.
- **An illegal choice is refused.** It spends its pick and gives nothing, and the replay goes on. So
  whatever relies on it is refused too. A refused class allows none of its picks.
- **A replacement is judged without what it replaces,** and without all that rested on that. If it's
  refused, the old pick stays.
- **A trade that takes away a prerequisite goes ahead, and is a violation** for each ability that it
  leaves unsupported, however indirectly. Those are suspended: they give no bonuses and meet no
  prerequisites. They come back when their prerequisites do, but the violation stands.

## What's proved, and what's tested
These are proved for every ruleset and character, once the files have been read:
- Each number is its base, ranks and added stats, plus every bonus that stacks and just the largest
  of each type that doesn't. The parts worked out to explain it add up to it.
- After every level and every choice, the ranks in effect are the smallest set that leaves out no
  held rank whose prerequisites it meets. So nothing holds itself up, alone or in a ring, and
  nothing is suspended without cause.
- A level, class or pick with nothing else against it is accepted exactly when the character, just
  before it, meets its prerequisites, maximum and exclusions, and has no lower rank of it suspended.
  A replacement is accepted only if that's so without the pick that it replaces.
- A refused rank or trade leaves the character's abilities as they were.

These are only tested: reading the two notations, which ranks a line such as `every 2:` covers,
counting picks and checking their groups, accepting every legal trade, listing each suspended ability
as a violation, the wording and the verdict. The tests include a comparison of the printed report
with an independent model on random games, and a chain of 5,000 talents, which takes under a second.
