# Notes

## Open questions about the spec
None.

## Rules that must always hold
1. A choice is judged by what the character had when it was made. Nothing later excuses it, or
   changes what was said of it.
2. An illegal choice or starting score gives the character nothing, and a legal one is never refused.
3. Accepted starting scores are in range, and together cost no more than the points.
4. A character is called legal exactly when its whole history has no violation.
5. Retraining exposes every ability that loses a prerequisite, however indirectly, and no other. That
   includes a loss through a modifier, and the summary names them all.
6. Nothing holds itself up, alone, in a ring or through a modifier. So no class is kept in effect by a
   pick that depends on it, however indirectly.
7. No report names one prerequisite as two. One that a rank has twice is listed where the first would
   be. A trade and a level's sheet name one that several ranks share at the lowest of them, so if every
   rank of Climb needs Rope, only Climb 1 is said to lack it.
8. Among bonuses of a type that doesn't stack, only the largest counts. When it's retrained away,
   the next largest counts.
9. Every number is exactly the sum of the parts that the report gives for it, negative ones included.
10. No stat's total is ever above its cap, wherever it's shown or used. A cap that's never exceeded
    changes nothing in the report.
11. In a ruleset that loads, every rule outside `levels` applies at some rank that its own ability's
    maximum allows. Under `all`, one member is enough.
12. In a ruleset that loads, every group but the three built-in ones is named by an `allows` or an `all`.

## Other rules that a user would notice

### Reading the files
- Lines end in LF or CR LF. A comment with any other line break in it can't be parsed.
- Any of Unicode's white space will do before a comment's `#`, such as a no-break space. The names
  after `game` and `character` can't have a `#` either.
- `İ` and `ı` count as `i` in the names of the built-in groups too, but not in keywords such as `pick`.
- A prerequisite asks for at least 1, so `needs Attack >= 0` is a ruleset error, though a total can be
  negative.

### Which error is given
- Only one error is given, and the ruleset's come before the history's.
- A file that isn't UTF-8 is refused as a whole, with no line.
- In a ruleset, a control character, a misplaced `#` or a line break in a comment comes first, wherever
  it is. Its last errors are, in order: `costs` and `points` that don't fit, a group that nothing
  names, and a rule that can never apply.
- A cap below a later `starts` is found when that `starts` is read.
- A history's error is at its first line that can't be parsed or has a level out of sequence. A name
  that the ruleset lacks is a violation, and not an error.

### Starting scores
- `points` and a price can be 0, and a higher score may cost less than a lower one.
- Starting a stat at its base counts as its score: it's shown as `8 start`, and it's final.
- The note on unspent points isn't listed under the verdict.

### Numbers
- Bonuses are positive. Only a modifier or a cap can lower a number.
- When bonuses that don't stack are tied, the report credits the one that's first in the ruleset.
- Bonuses of one type stack through an added stat. If Attack adds Might, +2 vigor to both raises
  Attack by 4, or by 2 and the rise in Might's modifier if it has one.
- A stat that adds others can have `starts`, a `modifier` and a `cap` too. The last two go by its whole
  total, so a negative modifier that it adds is taken off before its cap applies.

### Levels and picks
- A level above the `max` of `levels` is refused along with its class, so it allows no picks.
- An unspent pick lapses with a note, which carries its level's line number and is worked out at the
  level's end. An unspent retraining lapses without one.
- A pick beyond what the level allows isn't said to need a class.
- A refused pick was never gained, so it can't be retrained. It can be picked again.

### Retraining
- A replacement is judged on the day of the trade, so a pick from level 1 can become a talent that
  needs level 4.
- Trading an ability for itself is a violation. Classes and levels can't be retrained.
- A pick can be retrained in the level in which it was made, and a suspended one can be retrained too,
  unless the class rank that allowed it is suspended.

### Suspension
- A suspended ability still counts toward its `max` and its exclusions, and can't gain a rank.
- When a class level is suspended, the character's level doesn't drop, and the retrainings that it
  allowed can still be spent.
- Each level's sheet lists every prerequisite that a suspended ability still lacks.

### Spelling in the report
- A group is spelled as the first class, skill or talent heading that lists it has it, in errors too.
  The built-in ones are in lower case, and any other that nothing is in is spelled as the offending
  line has it. The headline "can't pick …" quotes the history, and text in backticks quotes its line.
- A refused score's headline and "no stat is named …" spell the name as the history does. The other
  reasons, and an accepted score, spell it as the ruleset does.
- A count of points has commas, as other counts do, and a bare number has none: "it costs 2,000
  points, with 1500 left".
