# Reviews

## 2027-01-06, of commit 51ab13b

### Bug: case matters in a Turkish name, and changes the verdict
README.md says that letters "can be in any script" and that "case doesn't matter". That fails for
the Turkish pairs `I`/`ı` and `İ`/`i`. `Işık` and `ışık` are the same word, with and without its capital.

**An illegal character is called legal.** The ruleset, and then the history:

    game G
    levels
      allows 1 Işık
    class W
    talent Halo: Işık
    talent Glow: ışık
    all ışık
      needs level 5

    character Ann
    level 1 W
      pick Işık: Halo

- The right answer is ILLEGAL, since Halo is in the group and so needs level 5. That's what the
  program says if the group is spelled `Light` and `light`.
- The program prints `LEGAL: Ann follows the rules of G.` and exits with 0. It does the same with
  `İlahi` and `ilahi`.

**A legal character is called illegal.**

    game G
    levels
      allows 1 talent
    class W
    talent Işık

    character Ann
    level 1 W
      pick talent: ışık

- The right answer is LEGAL.
- The program prints ILLEGAL, with `no class, skill or talent is named ışık`, and exits with 1.

### For the owner to decide
Each of these was seen, and none breaks a written rule.
- **Should the verdict say what level it covers?** The first six lines of examples/oswin.history get
  `LEGAL: Oswin Reed follows the rules of Lanternfall.` With `--summary` that's the whole output, so
  nothing shows that a file was cut short.
- **Should a talent that needs itself be a ruleset error?** `needs Cleave` under `all combat` also
  reaches Cleave, if it's in that group. The ruleset loads, nothing in the group can ever be picked,
  and the player gets the violation: `Cleave needs Cleave`. `excludes` does skip the ability itself.
- **Should a name be allowed a zero-width joiner or non-joiner?** Persian and Sinhala use them in
  ordinary words. Such a name stops the audit, with an error that gives the character's code.

Three gaps that the owner has already accepted are still as README.md gives them. A group that's
spelled with a look-alike letter is another group. `at 4: needs level 9` under `all` skips a one-rank
member. Both can give LEGAL with no warning. And 1,000 picks with 1,000 suspended talents took 14 seconds.

### What else was tried, with no bug found
- 3,000 random games against a model written for this review, comparing the exit code, the line of
  each violation and every total, and adding up each printed sum. They mixed caps, modifiers, point
  buy, schedules, bonus types, exclusions and trades. 1,359 exceeded a cap, and 333 suspended something.
- A cap of 0, a cap with a negative modifier, a talent that holds itself up at the cap, a prerequisite
  above the cap, misplaced caps, a suspended class, and a level above the `max`.
- Keywords as names, odd numbers, accents, German and Greek case, a byte order mark, odd line ends,
  other encodings, and files that were empty, doubled, swapped, linked or piped. Also a full disk.
- 20,000 talents over 100 levels took 1 second. 10,000 levels took 2 seconds, and 30,000 took 14.

### What README.md calls proved
Each rule was read against its claims. In a scratch copy, these slips left the claims of `explain`,
`wording.weakened` and `print_audit` proved. The tests weren't run on them.
- Labeling a starting score as ranks, and giving too low a total in `(modifier of 9)`.
- Leaving every prerequisite that has an `or` out of a note's words.
- Printing each level's numbers from the bases, in place of the starting scores.

## 2027-01-06, a second review, of commit 3f4756f
It found two small bugs, and neither changes a verdict or a number. The Turkish bug above is still there.

### Bug: a prerequisite that's written twice is reported as two
This happens when an ability and its group both ask for the same thing.

    game G
    levels
      allows 1 skill
      at 1: allows 1 talent
      allows 1 retraining
    class W
    talent Rope
    talent Lamp
    skill Climb: outdoor
      needs Rope
    all outdoor
      from 2: needs Rope

    character Ann
    level 1 W
      pick talent: Rope
      pick skill: Climb
    level 2 W
      pick skill: Climb
      retrain Rope to Lamp

- The right answer names Rope once, with no note. NOTES.md says: "If every rank of Climb needs Rope,
  only Climb 1 is said to lose it." It also has the sheet list each prerequisite "once, at the lowest rank".
- After the violation, the program prints `note: giving up Rope takes another prerequisite from
  Climb 2, which is suspended`, and that other prerequisite is Rope again. The sheet lists it for both
  ranks. Without the `from 2:`, the violation says `Climb 1 needs Rope` twice in a row.

### Bug: a history's error isn't always at its first bad line
The ruleset is `game G` and `class W`. The history's last line ends in a left-to-right mark, U+200E,
as pasted text can:

    character Ann
    level 2 W
    level 3 W<U+200E>

- The right answer is `expected level 1, but found level 2`, at line 2. NOTES.md says that a line that
  can't be parsed, or a level out of sequence, "stops the audit at the first such line".
- The program says `this line has a control character`, at line 3. It does exit with 2.

### For the owner to decide
Each of these gave LEGAL with no warning. None is counted as a bug, since each could be meant.
- **May a class be held up by a pick that it paid for?** The class Giant has `needs Might >= 3` and
  `allows 1 gift`. Might's base is 1, and the knack Strong and the gift Huge each give it +2. Ann picks
  Strong, takes Giant, picks Huge, and retrains Strong away. Now only Huge qualifies her for Giant, and
  only Giant allowed Huge. That reads like the ring that rule 4 and README.md forbid, but NOTES.md
  also has a class's picks "stand or fall on their own prerequisites". With `needs Giant` under Huge,
  both are suspended.
- **Should a `#` that touches a name start a comment?** `skill C#: code` declares a skill C that misses
  the rules of `all code`. `pick skill: C#, Java` picks only C, so an illegal Java is never judged.
- **Should a second `levels` heading be an error,** as a second `points` is? If `levels` and its
  `allows 1 talent` are pasted in twice, each level allows two picks.
- **Should a price such as `1,000` be refused?** `costs 500, 1,000` is read as 500, 1 and 0. The count of
  prices catches that unless one is also missing. If three are due, the highest score is free.

### What else was tried, with no bug found
- 20,000 runs on the sample files, with lines dropped, doubled and swapped, and names and numbers
  changed. None crashed, and each error was one line with its place. For the 7,905 that loaded,
  `--summary` matched the end of the report, the violations were counted rightly, and shuffling the
  ruleset's headings changed no event's headline and no total.
- Every letter of Unicode 14 against its other cases and its decomposed form, which is 16,441 pairs.
  Only the Turkish `ı` and `I` failed.
- The owner's 24 cases, and the rules in the earlier tickets, read against the code.
- Trading away a suspended talent, two talents that hold each other up by their bonuses, a skill whose
  ranks came from different groups, and a level, class or stat named where a pick belongs.
- A closed output, a folder as a file, file names with control characters or invalid UTF-8, and too
  few or too many arguments.
- 1,000 talents that all exclude each other took 0.4 seconds, and 3,000 took 7. A hundred trades took 2
  seconds over a chain of 1,000 talents picked in reverse, and 6 with 1,000 talents that each test a
  total. 10,000 skill ranks took 1 second and 50,000 took 32, but no real character has so many.
