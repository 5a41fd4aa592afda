#!/bin/sh
# Runs the built program on 200 levels of a class that pay for 5,000 talents, any of which would
# qualify for the class. Then the talent that first qualified for it is retrained away.
set -eu

awk 'BEGIN {
  print "game Ring\nstat Might\nlevels\n  at 1: allows 1 talent\n  allows 1 retraining"
  print "class Warden\nclass Giant\n  needs Might >= 1\n  allows 25 talent\ntalent Spare"
  for (i = 0; i <= 5000; i++) print "talent T" i "\n  gives +1 to Might"
}' > ring.rules

awk 'BEGIN {
  print "character Long\nlevel 1 Warden\n  pick talent: T0"
  for (i = 1; i <= 5000; i++) {
    if (i % 25 == 1) print "level " (i + 49) / 25 " Giant"
    print "  pick talent: T" i
  }
  print "  retrain T0 to Spare"
}' > ring.history

code=0
"$PROGRAM" ring.rules ring.history > out || code=$?
[ "$code" = 1 ]
grep -q '^ILLEGAL: Long has 5,001 violations' out
grep -q 'giving up T0 suspends Giant 1 to 200$' out
tail -n 2 out | grep -q '^      T5000 needs Giant 200$'
