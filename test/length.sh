#!/bin/sh
# Each operator in a row makes an expression one level deeper. The longest that's allowed has to fit
# on the stack in every part of a run, and a longer one has to be refused before anything is saved.
set -eu

# Writes a decision whose expression is $2 bytes long, and repeats $1 as often as it can.
write_decision() {
  awk -v piece="$1" -v size="$2" 'BEGIN {
    printf "x = a"
    for (left = size - 1; left % length(piece) > 0; left--) printf " "
    for (; left > 0; left -= length(piece)) printf "%s", piece
    print ""
  }' > decisions
}

# Prints the exit code.
run() {
  "$PROGRAM" "$@" > out && echo 0 || echo $?
}

printf 'a,b,x\n0,0,0\n' > log.csv

for piece in '&&b' '||b' '&&!b' ' xor b' '||(a&&b)' '&&b>0' '||b>1&&b<=1'; do
  rm -f evidence.json
  write_decision "$piece" 1000000
  [ "$(run add decisions)" = 0 ]
  [ "$(run add decisions log.csv)" = 0 ]
  [ "$(run report decisions)" = 1 ]
  grep -qF 'Covered 0 of 2 conditions.' out

  cp evidence.json before.json
  for size in 9000000 1000001; do
    write_decision "$piece" "$size"
    [ "$(run add decisions)" = 2 ]
    cmp evidence.json before.json
  done
done

# A limit may take up all of that length, and a reading that differs in its last digit is another.
rm evidence.json
zeros=$(awk 'BEGIN { for (n = 0; n < 999994; n++) printf "0" }')
echo "x = a>1.${zeros}15" > decisions
printf 'a,x\n1.%s15,0\n1.%s16,1\n' "$zeros" "$zeros" > log.csv
[ "$(run add decisions log.csv)" = 0 ]
[ "$(run report decisions)" = 0 ]

# Its set points keep every digit, on both sides of the point.
[ "$(run report decisions --evidence none.json --margin a=1e999)" = 1 ]
nines=$(echo "$zeros" | tr 0 9)
printf '%s\n' "-$(echo "$nines" | cut -c 1-998)8.${nines}85" "1$(echo "$zeros" | cut -c 1-998)1.${zeros}15" > expected
grep -F '  set a=' out | awk -F '  set a=' '{ print $2 }' | cmp - expected
