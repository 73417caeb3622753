#!/bin/sh
# However far the cases are from a pair, and however they vary, a run on a large diagram ends within
# half a minute, and each condition gets a suggestion or says that the search gave up.
# Run it in an empty folder, with the built program's full path in $PROGRAM.
set -eu
ulimit -t 30

# The number of interlocks, and the chances that one is made, a sensor is valid, and it's hot.
for rig in '1 0 1 0.9' '2 0 0.5 0.5' '8 0 1 0.5' '8 0 0.5 0.5' '16 0.1 0.9 0.8'; do
  echo "$rig" | awk '{
    srand(1)
    for (n = 0; n < $1; n++) armed = armed "armed" n " and "
    for (n = 1; n < 17; n++) { valid = valid " or ok" n; hot = hot " or ok" n " and e" n " > 950" }
    print "x = " armed "(ok0" valid ") and (ok0 and e0 > 950" hot ")" > "decisions"

    for (n = 0; n < $1; n++) printf "armed%d,", n
    for (n = 0; n < 17; n++) printf "ok%d,e%d,", n, n
    print "x"
    for (row = 0; row < 30000; row++) {
      for (n = 0; n < $1; n++) printf "%d,", (n > 0 && rand() < $2)
      for (n = 0; n < 17; n++) printf "%d,%d,", (rand() < $3), (rand() < $4 ? 960 : 940)
      print 0
    }
  }' > rig.csv

  rm -f evidence.json
  "$PROGRAM" add decisions rig.csv > out
  echo "$rig: gave up on $(grep -c 'too complex to search' out) of $(grep -c '^  x: ' out)"
  grep -q '^    run ' out
  [ "$(grep -c 'no test can cover it' out)" = 0 ]
done
