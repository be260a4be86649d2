# Reviews

## 2027-01-08, after rules across blocks (536d1c5)

I found one small bug, and no wrong list, lost data or panic.

**What I tried**
- About 8,000 random designs, of which 6,300 were accepted, with nesting, weights, rotation, blocks,
  rounds and both kinds of rule. A separate checker found no broken rule, lost trial or unbalanced
  block position. Of 3,750 searches that failed, a full search confirmed that 3,500 have no list.
  The rest were too large for it.
- About 55 designs of 12 to 20,000 words or trials under tight or hopeless rules, the largest
  numbers that a rule takes, and `across blocks` on lines that can't have it. In one small design,
  all 192 legal lists came about equally often.
- 5,000 tables with quotes, line breaks, byte-order marks and odd spaces, compared with another CSV
  reader. Also odd table names, control characters in cells, and tables and designs through links.
- Three builds at once to one folder, a killed build, a file put in `--out` during a build, a design
  from a pipe, and building again from the saved folder.

### Bug

**1. A table is refused if a quoted cell has a no-break space beside its quotes.** This is minor,
since it's a refusal and not a wrong list.

    printf 'word,gloss\ncat,\302\240"a, b"\n' > t.csv
    echo 'within word from t.csv' > study.design
    trials check study.design

- Right answer: it's accepted, and cat's gloss is `a, b`, as it is with a plain space there. NOTES.md
  says "The spaces that are dropped from a cell include no-break spaces, and any around its quotes."
- What it did: exit code 2, with `t.csv, row 2: an unquoted cell contains a quote`. With the space
  after the closing quote, it says `there's text after a cell's closing quote`. The space can't be
  seen, so the row looks just like one that's accepted.

### For the owner to decide

The first four are gaps that README.md or NOTES.md names. Those that fail write nothing, and say
truly that there may be an order.

1. **Should the search also go back when it runs out of steps on a block?** This design of 37 trials
   has a list whenever the first block ends in `go`, which most of its orders do. With
   `--participants 20` it failed for each of seeds 1 to 10. The message says to raise `--max-steps`,
   but with seed 1, twenty times the steps fails at the same place, participant 2, block 2.

       within part: easy, hard
       within type in part = easy: go*4, stop, catch
       within type in part = hard: go*15, stop*8, catch*8
       blocks by part
       block order fixed
       never type = stop then type = catch across blocks
       never type = catch then type = stop across blocks
       at most 1 in a row with type = stop across blocks
       at most 1 in a row with type = catch across blocks

2. **Should a block be arranged with the next one in mind?** Study 100 words, and then test 20 of
   them in a second block, with `at least 40 between trials with same word across blocks`. Any list
   that studies those 20 early is legal, but seed 1 fails at participant 1. A gap of 30 works. With
   60 words, 30 tested and a gap of 35, it fails at participant 19, and ten times the steps mends it.
3. **Is it all right that a block of 20,000 trials is never arranged again by default?** A block of
   `x*10000, y*10000` and then a block of one `x`, with `at most 1 in a row with t = x across blocks`,
   fails at once with seed 1, though the first block need only end in `y`.
4. **Is a very wide gap meant as a way to say "never again"?** For 2,400 different words in six
   blocks, `at least 9999 between trials with same word across blocks` takes 12 s for each
   participant, though every order is legal. So 40 people would take 8 minutes.
5. **Which folder is a linked design's own?** If study.design is a link to other/real.design, its
   tables are read from beside the link. A different words.csv there is used without a warning.
6. **Should an empty `--out` folder keep its sharing?** One with mode 2770 came back as 750, so the
   rest of a lab could no longer write to it.

## 2027-01-08, a second look at the same code (b3bdc74)

I looked where the review above didn't, and found two small bugs: a long wait and a wrong refusal.
I found no wrong list, lost data or panic. The bug and the questions above are still open.

**What I tried**
- About 3,800 random designs with deep nesting, a table and often `when` columns, but no order
  rules. I built 2,668 of them, and recounted their lists with a separate checker. It agreed with
  `check`, the warnings, every table of balance.txt, the groups in participants.csv and each `when`
  cell. Every round had the same trials, blocks followed each other equally, and the saved folder
  gave the same lists. The 745 refusals of `when` columns were right.
- About 45 oddball, go/no-go, Stroop and word designs under tight rules, most in a single block. In
  21 of them I looked at where trials fall, and saw no drift that the rules don't explain.
- Designs at and past the limits, tables of up to 1,000 columns, odd headings and encodings, tables
  that are cut short or joined, text from a word processor, and odd seeds, options and folder names.
- A write that fails partway, an interrupted build, a design and table replaced during a build, and
  a build into a saved folder.

### Bugs

**1. `check` takes minutes on a small design whose weights are written as percentages.**

    (echo word,answer,length,file
     for i in $(seq 400); do echo w$i,$((i%2)),$((i%7)),w$i.png; done) > words.csv
    cat > study.design <<'END'
    between hand: left*50, right*50
    between order: first*50, second*50
    within cue: valid*80, invalid*20
    within word from words.csv
    rotate word over cue
    END
    trials check study.design

- Right answer: the same four lines, within seconds. The design is within the limits, with four
  groups and 400 trials each, and has none of the thousands of blocks or conditions that README.md
  calls costly. Without the `*50`s, it has the same groups and trials, and takes 0.06 s.
- What it did: it printed nothing for 160 s, and then said rightly that a rotation has 1,000,000
  participants, which is what would show her that the weights were a mistake. `build` with
  `--participants 1` took 75 s. With weights on one between factor, the wait is short.

**2. A line break in a `when` heading isn't always a space.** It happens if the column's name has
two words, and such a long heading is the kind that gets wrapped in a spreadsheet.

    printf 'within relation: related, unrelated\nwithin word from t.csv\n' > study.design
    printf 'word,"prime word\nwhen relation = related",prime word when relation = unrelated\n' > t.csv
    echo nurse,doctor,bread >> t.csv
    trials check study.design

- Right answer: it's accepted, with one column `prime word`, as it is with a space for the break.
  NOTES.md says "The name before `when` in a heading may have spaces without being quoted. A line
  break in such a heading is a space".
- What it did: exit code 2, with `expected 'when', but found 'word'`. A break just after `when`, or
  a no-break space just before it, does the same. With the break between `prime` and `word`, it says
  `no 'prime\x0aword' column fits the trials with relation = unrelated`. If both headings are broken
  there, it builds, and the lists' own heading has the line break in it.

### For the owner to decide

1. **Should a comma inside a number be refused?** `within cue: valid*1,000, invalid*250` builds
   without a warning, and gives 1 valid trial, 250 invalid and 1 of a level named `000`. Likewise
   `within amount: $500, $1,000` has three levels. That follows README.md's rule on commas, but the
   program's own messages write numbers this way, and `repeat 1,000` is refused.
2. **Should a row that repeats the headings be refused?** If two tables are pasted together with
   both their headings, participants get an item named `word` whose answer is `answer`, without a
   warning.
3. **Should weights be cut to their lowest terms?** `between hand: left*50, right*50` with
   `--participants 40` makes all 40 people `left`. With 200 words rotated over `valid*80, invalid*20`,
   40 people never get 82 of the words as invalid, while `valid*4, invalid` balances them all. Both
   give just the usual warning of a partial rotation. Cutting them would change existing lists, so a
   warning may be better.
4. **Is it all right that the search can miss an easy order in a single block?** Here go, stop, go,
   catch and so on is legal, as is any other order that has a go between each two of the others.
   With `--participants 40` it failed for each of seeds 1 to 10, saying truly that there may be an
   order. With seed 1, twenty times the steps only got from participant 4 to 8. At half the size, all
   ten seeds work. README.md speaks of missed lists only under rules across blocks.

       within type: go*200, stop*100, catch*100
       never type = stop then type = catch
       never type = catch then type = stop
       at most 1 in a row with type = stop
       at most 1 in a row with type = catch

5. **Should README.md say what a very wide table costs?** Forty lists took 4 s from 2,000 rows of
   about 60 columns, 42 s from 1,000 rows of 300, and 114 s from 200 rows of 1,000.
