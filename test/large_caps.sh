#!/bin/sh
# Runs the built program on 100,000 stats, which each have the highest cap and go past it.
set -eu

awk 'BEGIN {
  print "game Caps\nstat Sum\n  adds S1, S100000"
  for (i = 1; i <= 100000; i++) print "stat S" i " base 1000000\n  cap 1000000"
  print "class C"
  for (i = 1; i <= 100000; i++) print "  gives +1000000 to S" i
}' > caps.rules

printf 'character Top\nlevel 1 C\n' > caps.history
"$PROGRAM" caps.rules caps.history > out
[ "$(grep -c ' 1000000 = 1000000 base + 1000000 C - 1000000 over the cap$' out)" = 100000 ]
grep -q '^  Sum  *2000000 = 1000000 S1 + 1000000 S100000$' out
