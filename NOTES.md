# Notes

## Open questions about the spec
None.

## Rules that must always hold
1. A choice is judged by what the character had when it was made. Nothing later excuses it, or
   changes what was said of it.
2. An illegal choice gives the character nothing, and a legal one is never refused.
3. Among bonuses of a type that doesn't stack, only the largest counts. When it's retrained away,
   the next largest counts.
4. Retraining exposes every ability that loses a prerequisite, however indirectly, and no other. An
   ability can't hold itself up, alone or in a ring with others. Both hold through a modifier too.
5. Every number is exactly the sum of the parts that the report gives for it, negative ones included.
6. A character is called legal exactly when its whole history has no violation.
7. In a ruleset that loads, every rule outside `levels` applies at some rank that its own ability's
   maximum allows. Under `all`, one member is enough.
8. In a ruleset that loads, every group but the three built-in ones is named by an `allows` or an `all`.
9. The summary names every ability that loses a prerequisite by a trade.
10. Accepted starting scores are in range, and together cost no more than the points. A refused score
    changes no number, and a legal one is never refused.
11. No stat's total is ever above its cap, wherever it's shown or used.
12. A cap that's never exceeded changes nothing in the report.
13. No report names one prerequisite as two.
14. No class is kept in effect by a pick that depends on it, however indirectly.

## Other rules that a user would notice
- Suspending an ability by a trade is a violation. Taking another prerequisite from a rank that's
  suspended anyway is only a note.
- A trade names a prerequisite that several ranks share once, at the lowest. If every rank of Climb
  needs Rope, only Climb 1 is said to lose it.
- A prerequisite that a rank has twice is listed where the first of them would be.
- A replacement is judged on the day of the trade, so a pick from level 1 can become a talent that
  needs level 4.
- An unspent pick is only noted, and it lapses.
- Bonuses of one type stack through an added stat. If Attack adds Might, +2 vigor to both raises
  Attack by 4, or by 2 and the rise in Might's modifier if it has one.
- Bonuses are positive. Only a modifier or a cap can lower a number.
- A prerequisite asks for at least 1, so `needs Attack >= 0` is a ruleset error, though a total can be
  negative.
- A name in a history that the ruleset lacks is a violation. A line that can't be parsed, or a level
  out of sequence, stops the audit at the first such line, with no verdict. A file that isn't UTF-8
  is refused as a whole, with no line.
- Only one error is given, and the ruleset's come before the history's. In a ruleset, a control
  character, a misplaced `#` or a line break in a comment comes first, wherever it is. Its last errors
  are, in order: `costs` and `points` that don't fit, a group that nothing names, and a rule that can
  never apply.
- A group is spelled as the first class, skill or talent heading that lists it has it, in errors too.
  The built-in ones are in lower case, and any other that nothing is in is spelled as the offending
  line has it. The headline "can't pick …" quotes the history, and text in backticks quotes its line.
- `İ` and `ı` count as `i` in names, the built-in groups included, but not in keywords such as `pick`.
- Lines end in LF or CR LF. A comment with any other line break in it can't be parsed.
- Any of Unicode's white space will do before a comment's `#`, such as a no-break space. The names
  after `game` and `character` can't have a `#` either.
- Trading an ability for itself is a violation. Classes and levels can't be retrained.
- A pick can be retrained in the level in which it was made, and a suspended one can be retrained too,
  unless the class rank that allowed it is suspended.
- A refused pick was never gained, so it can't be retrained. It can be picked again.
- A suspended ability still counts toward its `max` and its exclusions, and can't gain a rank.
- When a class level is suspended, the character's level doesn't drop, and the retrainings that it
  allowed can still be spent.
- A pick beyond what the level allows isn't said to need a class.
- A level above the `max` of `levels` is refused along with its class, so it allows no picks.
- When bonuses that don't stack are tied, the report credits the one that's first in the ruleset.
- The note on an unspent pick carries its level's line number, and is worked out at the level's end.
- An unspent retraining lapses without a note.
- Each level's sheet lists every prerequisite that a suspended ability still lacks, once, at the
  lowest rank that needs it.
- `points` and a price can be 0, and a higher score may cost less than a lower one.
- Starting a stat at its base is a choice like any other: it's shown as `8 start`, and it's final.
- A stat that adds others can have `starts` and a `modifier` too. Its modifier is of its whole total.
- A cap is on the whole total too, so a negative modifier is taken off before the cap applies.
- A cap below a later `starts` is found when that `starts` is read, and reported at the `cap` line.
- A refused score's headline and "no stat is named …" spell the name as the history does. The other
  reasons, and an accepted score, spell it as the ruleset does.
- The note on unspent points isn't listed under the verdict.
- A count of points has commas, as other counts do, and a bare number has none: "it costs 2,000
  points, with 1500 left".
