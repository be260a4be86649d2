#!/bin/sh
# Runs the built program, $PROGRAM, on a table of 20,000 rows and ten columns. It also shows that
# the program's limits let it read a table from wherever the design is.
set -eu

mkdir study elsewhere
cat > study/design <<END
within list: l0, l1, l2, l3
within word in list from words.csv
within relation: related, unrelated
rotate word over relation
blocks by list
at most 3 in a row with same answer
END
{
  printf '\357\273\277word,list,answer,frequency,file,length,code,pair,'
  printf 'prime when relation = related,prime when relation = unrelated\r\n'
  seq 20000 | awk '{
    printf "w%d,l%d,a%d,%d,%d.png,%d,%06d,%d,related%d,unrelated%d\r\n",
      $1, $1 % 4, $1 % 3, $1 * 7 % 4999, $1, $1 % 12, $1, $1 / 2, $1, $1
  }'
} > study/words.csv

top=$PWD
cd elsewhere
timeout 30 "$PROGRAM" check "$top/study/design" | grep -q 'Trials for each participant: 20000'
timeout 30 "$PROGRAM" build ../study/design --seed 1 --out ../lists --participants 2 2> warnings
cd ..
cmp study/words.csv lists/words.csv

awk -F, '
  FNR == 1 { next }
  { n = substr($5, 2) + 0 }
  $4 != "l" n % 4 || $6 != "a" n % 3 || $8 != n ".png" || $10 != sprintf("%06d", n) || $13 != $12 n {
    print FILENAME ":" FNR ": these are not the cells of " $5; exit 1
  }
  !seen[$5, $12]++ { pairs++ }
  END { if (pairs != 40000) exit 1 }
' lists/participant-*.csv

# The saved folder is all that it takes to build again.
rm -r study
cd lists
timeout 30 "$PROGRAM" build design.txt --seed 1 --out ../again --participants 2 2> ../warnings
cd ..
diff -r lists again

# A link can't bring in a file from outside the design's folder.
ln -s ../lists/words.csv elsewhere/words.csv
cp lists/design.txt elsewhere
code=0
"$PROGRAM" check elsewhere/design.txt 2> refusal || code=$?
test "$code" = 2
grep -q "words.csv: can't read" refusal
