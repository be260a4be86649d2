# Notes

## Open questions
- Should what's nested in an item be balanced against the conditions for each participant? It's
  balanced only over a rotation. If the words' answers are written yes, no, yes, no and the words are
  rotated over two colors, the color gives away the answer to every participant, and the balance
  table doesn't show it. Nesting the words in the answer avoids that. The program could instead warn
  of such a design, or deal the items by their answers, which would change its lists.
- Should a condition get more trials because more is nested in it? With three shades of red and one
  of green, each rotated word has three red trials for each green one, as the balance table shows.
  SPEC.md's "equally" then holds of the shades and not of the colors. The design could be refused.
- Is a name that's under two parent levels one item or two? It's rotated as two, so a word that's in
  two lists by mistake is seen twice, perhaps in different conditions, with no warning. Refusing it
  would also rule out using the same words in two tasks.
- Should a design have a largest size? SPEC.md gives none, so a count that's mistyped by several
  digits runs out of memory, with exit code 102 and no lists. `check` shows such a count safely,
  except for a weight on a between factor.
- Should an order rule reach from the end of one block to the start of the next? SPEC.md doesn't
  say. Blocks usually have a break between them, and "no three alike" could never hold in a design
  that's blocked by the same factor, so a rule holds within each block and starts afresh in the next.
- May a study stop partway through a rotation? Its items can't then be balanced. The lists are
  written if `--participants` asks for it, with a warning that's repeated in the balance table.
- What if rotating the items gives some of a group's participants more blocks than others? That can
  happen when a design is blocked both by a rotated condition and by something nested in the item.
  No orders can then keep rule 4, so the design is refused unless its block order is fixed.
- Should rule 4 hold across groups that have different numbers of blocks? It can't, since a group
  with two blocks has no third position. Such a design is accepted, and each group is balanced by
  itself, as the balance table shows it.

## What must always hold
1. Each of my participants gets each combination exactly as often as my design demands.
2. Over a full rotation, each item appears equally in every condition assigned to it, in every group.
3. No list breaks one of my order rules. If no legal order is found I'm told so, and I'm only told
   that none exists when that's true.
4. Over a full rotation, each block comes in each position equally often, unless I fixed the order.
5. The same design and seed give a participant the same list, however many others I ask for.
6. The balance table shows what's really in the lists.
7. I get all of my lists or none of them, and lists that I already have are never overwritten.

## Other rules
- Participants go to the groups in turn, not at random. A group of weight 2 takes two in a row,
  and the size of a rotation counts it as one group with two places.
- The seed decides only the order of trials within blocks. In the first item list, items go to the
  conditions in the order they're written.
- A design has at most one `rotate` line. Items that can't fill their conditions evenly, or that
  differ in their number of trials within one list, are refused and never dropped or padded.
- Nesting doesn't even out the parent's levels: a list with twice the words gets twice the trials.
- A name that's used under two parent levels is the same to a rule, but is rotated as two items.
- Names are compared exactly, so Red isn't red. No factor may be named participant, block or trial.
- Inside quotes, two quotes stand for one.
- A comment needs a space after its #, unless it has a line to itself between statements. So a level
  such as #ff0000 in a list is refused until it's quoted, and is never taken for a comment.
- With several `blocks by` factors, the one that's declared first changes slowest in the written order.
- Each round has the same block order. Which block follows which is balanced only within a round.
- If item lists differ in which blocks they have, which follows which is balanced only among those
  who have the same blocks.
- Trials are numbered through the whole list, and not from 1 in each block.
- CSV files are UTF-8 with LF line ends, and levels are written as they are.
- The folder that holds `--out` has to exist. An empty `--out` folder is replaced by the new one, so
  it can't be given as `.` or as a link.
- A build that's killed or runs out of memory leaves a hidden folder, .partial-tree-of-NAME, beside
  `--out`. The next build to the same place removes it.
- A design's size is limited only by memory, at about 200 MB for a participant with a million trials,
  or 900 MB if they're all different.
- A gap of hundreds of trials is slow. A participant takes about 1 s with a gap of 300 in a block of
  1,200 trials, and 5 s with a gap of 900 in a block of 2,000.
