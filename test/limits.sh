#!/bin/sh
# Runs the built program, $PROGRAM, on designs that are just within the limits, and far over them.
set -eu

numbers() { seq -s ', ' 1 "$1"; }
factors() { for number in $(seq "$2"); do echo "$1 f$number: $3"; done; }

# Both commands refuse the design on standard input, name this limit, and write nothing.
refuses() {
  cat > design
  for command in 'check design' 'build design --seed 1 --out empty/lists'; do
    code=0
    timeout 30 "$PROGRAM" $command > output 2> refusal || code=$?
    test "$code" = 2
    grep -q "1,000,000 $1" refusal
    test ! -s output
    test -z "$(ls -A empty)"
  done
}

mkdir empty
printf 'within c: a, b\nrepeat 2000000000\n' | refuses trials
factors within 30 'a, b' | refuses trials
factors between 30 'a, b' | refuses participants

# These are over the limit only by their block orders.
{ factors within 12 'a, b, c'; echo "blocks by $(seq -s, -f f%g 1 12)"; } | refuses participants
refuses participants <<END
between group: a*500000
within word: $(numbers 10000)
within color: red, green
rotate word over color
blocks by color
END
refuses participants <<END
within word: $(numbers 20000)
within color: $(numbers 20000)
rotate word over color
blocks by word, color
END

printf 'within c: a, b\nrepeat 250000\nrounds 2\n' > design
"$PROGRAM" build design --seed 1 --out long
test "$(wc -l < long/participant-001.csv)" -eq 1000001

printf 'between g: a*999999, b\nwithin c: a, b\n' > design
"$PROGRAM" check design | grep -q 'Full rotation: 1,000,000 participants'

# The warnings don't need the lists of the whole rotation, which here has 400 million trials.
{
  echo "within word: $(numbers 20000)"
  seq 20000 | awk '{ print "within pair in word = " $1 ": " int(($1 - 1) / 2) }'
  echo 'within color: red*10000, green*10000'
  echo 'rotate word over color'
  echo 'block order fixed'
} > design
timeout 30 "$PROGRAM" build design --seed 1 --out one --participants 1 2> warnings
grep -q "get 'pair' unevenly" warnings
