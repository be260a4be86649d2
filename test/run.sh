#!/bin/sh
# Runs the built program, $PROGRAM, on a large study, and recounts its lists with awk.
set -eu

{
  echo 'between hand: left, right'
  echo 'within task: name, judge, recall'
  for task in name judge recall; do
    echo "within word in task = $task: $(seq -s, -f "$task%g" 1 240)"
  done
  echo 'within color: red, green, blue, yellow'
  echo 'within delay: short*2, long'
  echo 'rotate word over color'
  echo 'blocks by task'
  echo 'at most 2 in a row with same color'
  echo 'at least 10 between trials with same word'
  echo 'never delay = long then color = red'
} > large.design

"$PROGRAM" check large.design | grep -q 'Full rotation: 48 participants'
"$PROGRAM" build large.design --seed 5 --out lists --participants 96

awk -F, '
  function fault(what) { print FILENAME ":" FNR ": " what; failed = 1; exit 1 }
  FNR == 1 { next }
  $1 != participant || $2 != block {
    participant = $1; block = $2; color = delay = ""; split("", seen)
    positions[$4, $5, $2]++
  }
  {
    run = $7 == color ? run + 1 : 1
    if (run > 2) fault("three alike in a row")
    if ($6 in seen && $3 - seen[$6] <= 10) fault("a word came back too soon")
    if (delay == "long" && $7 == "red") fault("red after a long delay")
    color = $7; delay = $8; seen[$6] = $3
    conditions[$1, $5, $7, $8]++
    items[$4, $6, $7]++
    trials++
  }
  END {
    if (failed) exit 1
    if (trials != 96 * 2160) fault("trials are missing")
    for (key in conditions) if (conditions[key] != (key ~ /short/ ? 120 : 60)) fault("uneven conditions")
    for (key in items) if (items[key] != 36) fault("uneven items")
    for (key in positions) if (positions[key] != 16) fault("uneven block orders")
  }
' lists/participant-*.csv

# An empty folder will do, and the seed gives the same list again.
mkdir again
"$PROGRAM" build large.design --seed 5 --out again --participants 2 2> warning
grep -q 'only 2 of its 48' warning
cmp lists/participant-002.csv again/participant-002.csv

# A design with no legal order leaves nothing behind.
mkdir empty
printf 'within tone: high*9, low\nat most 2 in a row with same tone\n' > impossible.design
code=0
"$PROGRAM" build impossible.design --seed 5 --out empty/lists 2> refusal || code=$?
test "$code" = 1
grep -q 'rule on line 2' refusal
test -z "$(ls -A empty)"
