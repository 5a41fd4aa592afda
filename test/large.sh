#!/bin/sh
# Runs the built program on a game far larger than any real one: a chain of 5,000 talents over 200
# levels, whose first link is then retrained away.
set -eu

awk 'BEGIN {
  print "game Chain\nbonus luck largest\nstat Luck\nclass Climber"
  print "levels\n  allows 25 talent\n  allows 1 retraining\ntalent Spare\ntalent T1"
  for (i = 2; i <= 5000; i++) print "talent T" i "\n  needs T" (i - 1) "\n  gives +" i " luck to Luck"
}' > chain.rules

awk 'BEGIN {
  print "character Long"
  for (i = 1; i <= 5000; i++) {
    if (i % 25 == 1) print "level " (i + 24) / 25 " Climber"
    print "  pick talent: T" i
  }
}' > chain.history

"$PROGRAM" chain.rules chain.history > out
grep -q '^  Luck  5000 = 5000 T5000 (luck)$' out
tail -n 1 out | grep -q '^LEGAL'

echo "  retrain T1 to Spare" >> chain.history
code=0
"$PROGRAM" --summary chain.rules chain.history > out || code=$?
[ "$code" = 1 ]
[ "$(grep -c 'giving up T1 suspends' out)" = 4999 ]
