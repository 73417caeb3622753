#!/bin/sh
# Runs the built program on a long session, and on a wide decision with many distinct cases.
set -eu

# 100 decisions over 102 signals, for 100,000 rows. A window of three signals takes every value.
awk 'BEGIN { for (d = 0; d < 100; d++) printf "d%d = s%d and (s%d or not s%d)\n", d, d, d + 1, d + 2 }' > many
awk 'BEGIN {
  srand(1)
  for (s = 0; s < 102; s++) printf "s%d,", s
  for (d = 0; d < 100; d++) printf "d%d,", d
  print "time"
  for (row = 0; row < 100000; row++) {
    if (row % 100 == 0) {
      line = ""
      for (s = 0; s < 102; s++) { v[s] = rand() < 0.5; line = line v[s] "," }
      for (d = 0; d < 100; d++) line = line (v[d] && (v[d + 1] || !v[d + 2])) ","
    }
    print line row
  }
}' > long.csv

"$PROGRAM" add many long.csv > out
grep -qF '10,000,000 records counted, 800 new cases.' out
grep -qF 'Covered 300 of 300 conditions.' out
grep -qF "$(sha256sum long.csv | cut -d ' ' -f 1)" evidence.json
"$PROGRAM" report many > out

# Once it has grown by a row, only that row is read.
last_row=$(tail -n 1 long.csv)
echo "$last_row" >> long.csv
"$PROGRAM" add many long.csv > out
grep -qF 'Session 2, long.csv: 100 records counted, 0 new cases.' out
grep -qF 'Added before, lines 2-100001: the rows of session 1' out

# 64 inputs and 20,000 cases, none of which is near a pair, so every suggestion takes a full search.
awk 'BEGIN { printf "all = s0"; for (s = 1; s < 64; s++) printf " and s%d", s; print "" }' > wide
awk 'BEGIN {
  srand(1)
  for (s = 0; s < 64; s++) printf "s%d,", s
  print "all"
  for (row = 0; row < 20000; row++) {
    for (s = 0; s < 64; s++) printf "%d,", (s > 1 && rand() < 0.5)
    print 0
  }
}' > wide.csv

"$PROGRAM" add wide wide.csv --evidence wide.json > out
grep -qF 'Covered 0 of 64 conditions.' out
[ "$(grep -c '^    run ' out)" = 128 ]

# A search that gives up says so, and doesn't tell the tester that no test can cover the condition.
awk 'BEGIN {
  for (n = 1; n < 20; n++) { valid = valid " or v" n; failed = failed " or v" n " and f" n }
  print "trip = (v0" valid ") and (v0 and f0" failed ")"
}' > tangled

"$PROGRAM" add tangled --evidence tangled.json > out
grep -qF 'no suggestion, since the expression is too complex to search' out
[ "$(grep -c 'no test can cover it' out)" = 0 ]

# Twenty comparisons of five signals, for 100,000 rows. No reading reaches 60, and the limits at
# 20 and 80 are masked by those at 40 and 60.
awk 'BEGIN {
  split("> 20,>= 40,< 60,<= 80", limits, ",")
  for (n = 0; n < 20; n++) printf "%s s%d %s", (n ? " and" : "steady ="), n % 5, limits[int(n / 5) + 1]
  print ""
}' > banded
awk 'BEGIN {
  srand(1)
  print "s0,s1,s2,s3,s4,steady"
  for (row = 0; row < 100000; row++) {
    steady = 1
    for (s = 0; s < 5; s++) { v = int(rand() * 6000); printf "%.2f,", v / 100; steady = steady && v >= 4000 }
    print steady ".000"
  }
}' > banded.csv

"$PROGRAM" add banded banded.csv --evidence banded.json > out
grep -qF '100,000 records counted, 243 new cases.' out
grep -qF 'Covered 5 of 20 conditions.' out
[ "$(grep -c '^    run ' out)" = 5 ]
[ "$(grep -c 'no readings let it change the outcome alone' out)" = 10 ]
