# Notes

## Open questions
None.

## What must always hold
1. Each of my participants gets each combination exactly as often as my design demands.
2. Over a full rotation, each item appears equally in every condition assigned to it, in every group.
3. No list breaks one of my order rules, in any block, or anywhere from its first trial to its last
   if the rule ends in `across blocks`. If no legal order is found I'm told so, and I'm only told
   that none exists when that's true.
4. Over a full rotation, each block comes in each position equally often within each group, unless I
   fixed the order.
5. The same design and seed give a participant the same list, however many others I ask for, and in
   later versions too. The saved folder alone is enough for that. But 9, 13 and 14 refuse a design
   even if an earlier version built it.
6. The balance table shows what's really in the lists.
7. I get all of my lists or none of them, and lists that I already have are never overwritten.
8. I'm warned of an uneven factor, or of a name that's met in two sets, exactly when a full
   rotation's lists have one. A warning changes no list and no exit code.
9. A design over a limit is refused, and never crashes the program. The limits are 1,000,000 trials
   for a participant and 1,000,000 participants in a full rotation.
10. Every trial carries the cells of its own item's row, for its own condition, exactly as read.
11. Apart from `when` columns, a table gives the same lists, warnings and balance as typing it out.
    Its items keep their row order, even if it mixes the rows of its lists, so then the names in a
    warning and the rows of balance.txt may come in another order.
12. Only the design and its tables are ever read.
13. No list is written from a design whose typed levels have a comma with a digit right before it,
    and three digits but no fourth right after it. A space after each such comma gives the lists
    that an earlier version made from the design.
14. No list is written from a table with a later row that repeats its headings, unless only one of
    its columns isn't wholly empty.
15. Weights on between factors don't noticeably slow `check`, or a build of the same number of
    participants.

## Other rules

### Designs
- Names are compared exactly, so Red isn't red. No factor may be named participant, block or trial.
- Inside quotes, two quotes stand for one.
- An empty level is blank in the lists and in balance.txt. A typed level can't be just spaces.
- A comment needs a space after its #, unless it has a line to itself between statements. So a level
  such as #ff0000 in a list is refused until it's quoted, and is never taken for a comment.
- Nesting doesn't even out the parent's levels: a list with twice the words gets twice the trials.
- A name that's used under two parent levels is the same to an order rule.
- A design has at most one `rotate` line. Items that can't be rotated evenly are refused, and never
  dropped or padded.
- A design that's over both limits is told of just one. So is one that's over a limit and also has
  items or blocks that can't be balanced.

### Tables
- A table's headings are its first row that isn't empty. Every other such row needs a cell for each
  column, even for one that's wholly empty.
- The spaces that are dropped from a cell include no-break spaces, and any around its quotes. A tab
  or a line break in a cell is kept. A quote in the middle of an unquoted cell is refused.
- A table gives all the levels of its factors, so no other line can add to them. The levels of `list`
  that it uses have to be written above its own line.
- A table that's a link to a file outside the design's folder can't be read. If the design itself is
  a link, its tables are read from beside the link.
- The name before `when` in a heading may have spaces without being quoted, and `#` starts no comment
  there. Any kind of space may be beside `when`. A tab or a no-break space inside the name is kept.
- A line break in a `when` heading is a space even inside quotes, or in a repeated row of headings,
  and CR LF is one break. But a quoted name that matches a factor or a level exactly, break and all,
  means that one. Any other heading keeps its line breaks.
- `when` columns of one name make one column even if they're in different tables. One that fits no
  trial is allowed.

### Groups, items and blocks
- Participants go to the groups in turn, not at random. A group of weight 2 takes two in a row,
  and the size of a rotation counts it as one group with two places.
- The seed decides only the order of trials within blocks. In the first item list, items go to the
  conditions in the order they're written.
- Groups may differ in their number of blocks.
- With several `blocks by` factors, the one that's declared first changes slowest in the written order.
- Each round has the same block order. Which block follows which is balanced only within a round.

### Going back to earlier blocks
- The search goes back only once it has shown that a block can't follow on, and never arranges a
  block with the next one in mind. If its steps run out, I'm told the furthest block that it reached.
- Going back takes 1,000 steps for each trial that's arranged again. So a block of 20,000 trials or
  more is arranged again only under a higher `--max-steps`.

### Warnings and balance.txt
- A partial rotation is written, with its warning, which comes before any others. A build that writes
  no lists gives no warnings.
- In judging whether a factor is uneven, an item that has several of its levels counts once for each,
  whatever their weights.
- An uneven factor's table names a set by the levels that its items or its conditions are nested in,
  so groups that have the same set share its rows. A condition that the set doesn't have shows 0.
- balance.txt lists a rule with its ending, among the rules that were checked in every block.

### The saved folder
- Trials are numbered through the whole list, and not from 1 in each block.
- CSV files are UTF-8 with LF line ends, and levels are written as they are.
- The folder that holds `--out` has to exist. An empty `--out` folder is replaced by the new one, so
  it can't be given as `.` or as a link, and it doesn't keep its permissions.
- A build that's killed or runs out of memory leaves a hidden folder, .partial-tree-of-NAME, beside
  `--out`. The next build to the same place removes it.

### Time and memory
- A participant with a million trials takes about 200 MB, or 900 MB if they're all different.
- A gap of hundreds of trials is slow. A participant takes about 1 s with a gap of 300 in a block of
  1,200 trials, and 5 s with a gap of 900 in a block of 2,000. A gap of 999 across 20,000 blocks of
  one trial takes 7 s. A gap of 9,999 across 2,400 different words takes 12 s, though any order
  keeps it.
- A refusal usually takes under a second. If only the block orders pass the limit, and only because
  of one of the last groups, each earlier kind of group has its blocks counted first. That took 28 s
  for 1,000 groups whose blocks were nested in 16 other factors.
