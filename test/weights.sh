#!/bin/sh
# Runs the built program, $PROGRAM, on a design whose groups have large weights. Each command should
# take well under a second, as it does without them.
set -eu

{
  echo word,answer,length,file
  seq 400 | awk '{ print "w" $1 "," $1 % 2 "," $1 % 7 ",w" $1 ".png" }'
} > words.csv
cat > design <<END
between hand: left*50, right*50
between order: first*50, second*50
within cue: valid*80, invalid*20
within word from words.csv
rotate word over cue
END

timeout 10 "$PROGRAM" check design > report
diff - report <<END
Full rotation: 1,000,000 participants (10,000 places in 4 groups x 100 item lists x 1 block order)
Blocks for each participant: 1
Trials for each participant: 400
Warning: some participants get 'length' unevenly across the conditions of 'word'.
END

timeout 10 "$PROGRAM" build design --seed 1 --out lists --participants 1 2> warnings
test "$(wc -l < lists/participant-001.csv)" -eq 401
