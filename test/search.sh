#!/bin/sh
# Seventeen thermocouples with validity flags hover at their limit for 30,000 rows, while the trip
# is disarmed. Every suggestion takes a search of a large diagram, from each of many cases.
set -eu

awk 'BEGIN {
  for (n = 1; n < 17; n++) { valid = valid " or ok" n; hot = hot " or ok" n " and e" n " > 950" }
  print "x = armed and (ok0" valid ") and (ok0 and e0 > 950" hot ")"
}' > decisions
awk 'BEGIN {
  srand(1)
  for (n = 0; n < 17; n++) printf "ok%d,e%d,", n, n
  print "armed,x"
  for (row = 0; row < 30000; row++) {
    for (n = 0; n < 17; n++) printf "1,%d,", 941 + int(rand() * 20)
    print "0,0"
  }
}' > rig.csv

# Each command has half a minute of the processor's time, so that a busy machine doesn't fail it.
ulimit -t 30

"$PROGRAM" add decisions rig.csv > out
[ "$(grep -c '^    run ' out)" = 69 ]

"$PROGRAM" report decisions > out || [ $? = 1 ]
[ "$(grep -c '^    run ' out)" = 69 ]
