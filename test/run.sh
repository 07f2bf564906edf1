#!/bin/sh
# Tests the exit codes of the built program, $PROGRAM. It runs in an empty folder.
set -eu

examples=$(dirname "$0")/../examples

# Runs the program, saves what it prints in the files out and err, and checks its exit code.
expect_exit() {
  expected=$1
  shift
  code=0
  "$PROGRAM" "$@" > out 2> err || code=$?
  [ "$code" = "$expected" ] || { echo "$*: exit code $code, not $expected: $(cat err)"; exit 1; }
}

expect_exit 0 "$examples/fjord.json"

# README.md walks through these.
expect_exit 0 "$examples/bay.json"
grep -q '^   45.0  *9  *0  *3  *45.70  *4$' out
grep -q '^   90.0  *8  *0  *3  *39.66  *0  chosen$' out

expect_exit 0 "$examples/fjord.json" --stretches
pasted=$(sed -n 's/^Stretches: //p' out | head -n 2 | tr -d ' ,\n')
[ "$pasted" = "$(grep '"from"' "$examples/fjord-resumed.json" | tr -d ' ,\n')" ]

expect_exit 0 "$examples/fjord-resumed.json" --heading 105
grep -q '^Passes   8, with 0 uncovered' out
grep -q '^Dives    2, using 279.58 Wh' out
grep -q '^Flown    545,949 square meters' out
grep -q '^Unseen   22,139 of 909,287 ' out

expect_exit 0 "$examples/fjord-resumed.json"
grep -q ' 150.0 .* 396.92  *12,693  chosen' out

sed 's/"width_m": 60,/& "lead_in_m": 30,/' "$examples/fjord.json" > led_in.json
expect_exit 0 led_in.json
grep -q '^Dives    5, using 897.66 Wh' out

expect_exit 0 "$examples/quay.json"
grep -q '^Passes .*, with 0 uncovered' out
grep -q '^Unseen   4,321 of 10,000 ' out

sed 's/, 20]/, 60]/g' "$examples/quay.json" > deeper.json
expect_exit 0 deeper.json
grep -q '^Unseen   0 of 30,000 ' out

expect_exit 2 missing
grep -q 'no such file or folder' err

expect_exit 0 --help
grep -q usage out
