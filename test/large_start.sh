#!/bin/sh
# Runs the built program on the longest list of costs that the notation allows, and on 100,000 stats
# that each get a score, of which the points pay for all but the last.
set -eu

awk 'BEGIN {
  printf "game Wide\npoints 1000000\nclass C\nstat Sum\n  adds Top\n"
  printf "stat Top\n  modifier from 0 per 1\n  starts up to 1000000\n  costs 1"
  for (i = 2; i <= 1000000; i++) printf ", %d", i
  print ""
}' > wide.rules

printf 'character Top\nstart Top 1000000\nlevel 1 C\n' > wide.history
"$PROGRAM" wide.rules wide.history > out
grep -q '^  line 2: started Top at 1000000 (1,000,000 points)$' out
grep -q '^  Sum  1000000 = 1000000 Top (modifier of 1000000)$' out

awk 'BEGIN {
  print "game Many\npoints 999999\nclass C"
  for (i = 1; i <= 100000; i++) print "stat S" i "\n  starts up to 2\n  costs 3, 10"
}' > many.rules

awk 'BEGIN {
  print "character Many"
  for (i = 1; i <= 100000; i++) print "start S" i " 2"
  print "level 1 C"
}' > many.history

code=0
"$PROGRAM" many.rules many.history > out || code=$?
[ "$code" = 1 ]
[ "$(grep -c ' 2 = 2 start$' out)" = 99999 ]
tail -n 1 out | grep -q '^      it costs 10 points, with 9 left$'
