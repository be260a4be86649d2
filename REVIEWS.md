# Reviews

## 2027-01-08, after rules across blocks (536d1c5)

I found one small bug, and no wrong list, lost data or panic.

**What I tried**
- About 8,000 random designs, of which 6,300 were accepted, with nesting, weights, rotation, blocks,
  rounds and both kinds of rule. A separate checker found no broken rule, lost trial or unbalanced
  block position. Of 3,750 searches that failed, a full search confirmed that 3,500 have no list.
  The rest were too large for it.
- About 55 designs of 12 to 20,000 words or trials under tight or hopeless rules, the largest
  numbers that a rule takes, and `across blocks` on lines that can't have it. In one small design,
  all 192 legal lists came about equally often.
- 5,000 tables with quotes, line breaks, byte-order marks and odd spaces, compared with another CSV
  reader. Also odd table names, control characters in cells, and tables and designs through links.
- Three builds at once to one folder, a killed build, a file put in `--out` during a build, a design
  from a pipe, and building again from the saved folder.

### Bug

**1. A table is refused if a quoted cell has a no-break space beside its quotes.** This is minor,
since it's a refusal and not a wrong list.

    printf 'word,gloss\ncat,\302\240"a, b"\n' > t.csv
    echo 'within word from t.csv' > study.design
    trials check study.design

- Right answer: it's accepted, and cat's gloss is `a, b`, as it is with a plain space there. NOTES.md
  says "The spaces that are dropped from a cell include no-break spaces, and any around its quotes."
- What it did: exit code 2, with `t.csv, row 2: an unquoted cell contains a quote`. With the space
  after the closing quote, it says `there's text after a cell's closing quote`. The space can't be
  seen, so the row looks just like one that's accepted.

### For the owner to decide

The first four are gaps that README.md or NOTES.md names. Those that fail write nothing, and say
truly that there may be an order.

1. **Should the search also go back when it runs out of steps on a block?** This design of 37 trials
   has a list whenever the first block ends in `go`, which most of its orders do. With
   `--participants 20` it failed for each of seeds 1 to 10. The message says to raise `--max-steps`,
   but with seed 1, twenty times the steps fails at the same place, participant 2, block 2.

       within part: easy, hard
       within type in part = easy: go*4, stop, catch
       within type in part = hard: go*15, stop*8, catch*8
       blocks by part
       block order fixed
       never type = stop then type = catch across blocks
       never type = catch then type = stop across blocks
       at most 1 in a row with type = stop across blocks
       at most 1 in a row with type = catch across blocks

2. **Should a block be arranged with the next one in mind?** Study 100 words, and then test 20 of
   them in a second block, with `at least 40 between trials with same word across blocks`. Any list
   that studies those 20 early is legal, but seed 1 fails at participant 1. A gap of 30 works. With
   60 words, 30 tested and a gap of 35, it fails at participant 19, and ten times the steps mends it.
3. **Is it all right that a block of 20,000 trials is never arranged again by default?** A block of
   `x*10000, y*10000` and then a block of one `x`, with `at most 1 in a row with t = x across blocks`,
   fails at once with seed 1, though the first block need only end in `y`.
4. **Is a very wide gap meant as a way to say "never again"?** For 2,400 different words in six
   blocks, `at least 9999 between trials with same word across blocks` takes 12 s for each
   participant, though every order is legal. So 40 people would take 8 minutes.
5. **Which folder is a linked design's own?** If study.design is a link to other/real.design, its
   tables are read from beside the link. A different words.csv there is used without a warning.
6. **Should an empty `--out` folder keep its sharing?** One with mode 2770 came back as 750, so the
   rest of a lab could no longer write to it.
