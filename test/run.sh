#!/bin/sh
# Tests the output and exit codes of the built program, $PROGRAM. It runs in an empty folder.
set -eu

# Runs a command, saves what it prints in the files out and err, and checks its exit code.
expect_exit() {
  expected_code=$1
  shift
  code=0
  "$@" > out 2> err || code=$?
  if [ "$code" != "$expected_code" ]; then
    echo "$*: expected exit code $expected_code, but got $code: $(cat err)"
    exit 1
  fi
}

expect_text() {
  grep -qF -- "$2" "$1" || { echo "expected '$2' in $1, but got: $(cat "$1")"; exit 1; }
}

mkdir kept
echo 'cut = fire or overspeed' > decisions
printf 'fire,overspeed,cut\n0,0,0\n1,0,1\n' > mon.csv
printf 'fire,overspeed,cut\n0,1,1\n1,1,0\n' > tue.csv

expect_exit 0 "$PROGRAM" add decisions mon.csv
expect_text out 'Covered 1 of 2 conditions.'
expect_text evidence.json "$(sha256sum mon.csv | cut -d ' ' -f 1)"

expect_exit 1 "$PROGRAM" add decisions tue.csv
expect_text out 'line 3: cut contradicts its expression'
expect_text out 'Covered 2 of 2 conditions.'

expect_exit 0 "$PROGRAM" add decisions mon.csv --evidence kept/other.json
expect_text out 'Covered 1 of 2 conditions.'

expect_exit 2 "$PROGRAM" add decisions missing
expect_text err 'no such file or folder'

# If the output is lost, the session and its contradiction have been saved all the same.
if [ -c /dev/full ]; then
  expect_exit 3 sh -c '"$PROGRAM" add decisions tue.csv --evidence unseen.json > /dev/full'
  expect_exit 1 "$PROGRAM" report decisions --evidence unseen.json
  expect_text out 'cut: fire=1 overspeed=1 -> 0  (session 1, tue.csv:3)'
fi

expect_exit 0 "$PROGRAM" --help
expect_text out usage
