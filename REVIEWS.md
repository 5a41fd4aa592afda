# Reviews

## 2027-01-06, of commit 51ab13b

### Bug: case matters in a Turkish name, and changes the verdict
README.md says that letters "can be in any script" and that "case doesn't matter". That fails for
the Turkish pairs `I`/`ı` and `İ`/`i`. `Işık` and `ışık` are the same word, with and without its capital.

**An illegal character is called legal.** The ruleset, and then the history:

    game G
    levels
      allows 1 Işık
    class W
    talent Halo: Işık
    talent Glow: ışık
    all ışık
      needs level 5

    character Ann
    level 1 W
      pick Işık: Halo

- The right answer is ILLEGAL, since Halo is in the group and so needs level 5. That's what the
  program says if the group is spelled `Light` and `light`.
- The program prints `LEGAL: Ann follows the rules of G.` and exits with 0. It does the same with
  `İlahi` and `ilahi`.

**A legal character is called illegal.**

    game G
    levels
      allows 1 talent
    class W
    talent Işık

    character Ann
    level 1 W
      pick talent: ışık

- The right answer is LEGAL.
- The program prints ILLEGAL, with `no class, skill or talent is named ışık`, and exits with 1.

### For the owner to decide
Each of these was seen, and none breaks a written rule.
- **Should the verdict say what level it covers?** The first six lines of examples/oswin.history get
  `LEGAL: Oswin Reed follows the rules of Lanternfall.` With `--summary` that's the whole output, so
  nothing shows that a file was cut short.
- **Should a talent that needs itself be a ruleset error?** `needs Cleave` under `all combat` also
  reaches Cleave, if it's in that group. The ruleset loads, nothing in the group can ever be picked,
  and the player gets the violation: `Cleave needs Cleave`. `excludes` does skip the ability itself.
- **Should a name be allowed a zero-width joiner or non-joiner?** Persian and Sinhala use them in
  ordinary words. Such a name stops the audit, with an error that gives the character's code.

Three gaps that the owner has already accepted are still as README.md gives them. A group that's
spelled with a look-alike letter is another group. `at 4: needs level 9` under `all` skips a one-rank
member. Both can give LEGAL with no warning. And 1,000 picks with 1,000 suspended talents took 14 seconds.

### What else was tried, with no bug found
- 3,000 random games against a model written for this review, comparing the exit code, the line of
  each violation and every total, and adding up each printed sum. They mixed caps, modifiers, point
  buy, schedules, bonus types, exclusions and trades. 1,359 exceeded a cap, and 333 suspended something.
- A cap of 0, a cap with a negative modifier, a talent that holds itself up at the cap, a prerequisite
  above the cap, misplaced caps, a suspended class, and a level above the `max`.
- Keywords as names, odd numbers, accents, German and Greek case, a byte order mark, odd line ends,
  other encodings, and files that were empty, doubled, swapped, linked or piped. Also a full disk.
- 20,000 talents over 100 levels took 1 second. 10,000 levels took 2 seconds, and 30,000 took 14.

### What README.md calls proved
Each rule was read against its claims. In a scratch copy, these slips left the claims of `explain`,
`wording.weakened` and `print_audit` proved. The tests weren't run on them.
- Labeling a starting score as ranks, and giving too low a total in `(modifier of 9)`.
- Leaving every prerequisite that has an `or` out of a note's words.
- Printing each level's numbers from the bases, in place of the starting scores.
