#!/bin/sh
# Runs the built program, $PROGRAM, on rules that hold across blocks, and checks its lists with awk.
set -eu

# The lists in this folder have this many trials in all, this gap between the same word, and at most
# three of one answer in a row.
kept() {
  awk -F, -v wanted="$2" -v gap="$3" '
    function fault(what) { print FILENAME ":" FNR ": " what; failed = 1; exit 1 }
    FNR == 1 { answer = ""; split("", seen); next }
    {
      run = $5 == answer ? run + 1 : 1
      if (run > 3) fault("four alike in a row")
      if ($4 in seen && $3 - seen[$4] <= gap) fault("a word came back too soon")
      answer = $5; seen[$4] = $3; trials++
    }
    END { if (!failed && trials != wanted) fault("trials are missing") }
  ' "$1"/participant-*.csv
}

# The words, the rounds and the gap.
design() {
  { echo word,answer; seq "$1" | awk '{ print "w" $1 "," ($1 % 2 ? "yes" : "no") }'; } > words.csv
  cat > design <<END
within word from words.csv
rounds $2
at least $3 between trials with same word across blocks
at most 3 in a row with same answer across blocks
END
}

for gap in 10 110; do
  design 120 2 "$gap"
  "$PROGRAM" build design --seed 1 --out "gap-$gap" --participants 40
  kept "gap-$gap" 9600 "$gap"
done

# The longest list that's allowed, in a quarter of a million blocks. A high limit doesn't slow it.
design 4 250000 2
echo 'at most 1000000 in a row with same word across blocks' >> design
timeout 120 "$PROGRAM" build design --seed 1 --out long
kept long 1000000 2

# The build fails with this message, and leaves nothing behind.
stuck() {
  code=0
  timeout 120 "$PROGRAM" build design --seed 1 --out empty/lists 2> refusal || code=$?
  test "$code" = 1
  grep -q "$1" refusal
  test -z "$(ls -A empty)"
}

mkdir empty
design 120 2 120
stuck 'participant 1, block 2: no order .* rule on line 3'

# Only the third block shows that this can't be kept. Going back to the others comes to an end.
design 120 3 10
printf 'within task: read\nat most 300 in a row with same task across blocks\n' >> design
stuck 'participant 1, block 3: .* rule on line 6, .* there may be one'
