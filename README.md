# trials

`trials` is a command that turns the design of an experiment into a balanced list of trials for each
participant. You write down your factors, and any rules such as "no three alike in a row". It crosses
and nests the factors, rotates items and block orders across participants, and shuffles each block
from a seed. If it finds no order that keeps your rules, it says so, and never relaxes one.

It's proved that a list has each trial as often as the design demands, and that items and the
positions of blocks are balanced across participants. Every list is checked against the order rules
before it's saved. Reading your design and writing the files are only tested.
[How sure it is](#how-sure-it-is) has the details and the conditions.

## Your first lists

Run these commands from the project's folder. The first builds the program:

    stet release -o out/trials

The file examples/stroop.design describes a study in which people name the ink colors of words:

    between instruction: speed, accuracy

    within list: animals, tools
    within word in list = animals: cat, dog, horse, sheep, mouse, "polar bear"
    within word in list = tools: saw, axe, drill, hammer, wrench, chisel
    within color: red, green, blue
    within delay: short, long

    rotate word over color   # a participant sees each word in just one color
    blocks by list

    at most 2 in a row with same color
    at least 2 between trials with same word
    never color = red then color = green

`check` tells you how large the study is, and then gives any warnings. It doesn't search for orders.

    $ out/trials check examples/stroop.design
    Full rotation: 12 participants (2 groups x 3 item lists x 2 block orders)
    Blocks for each participant: 2
    Trials for each participant: 24

A *full rotation* has every group with every item list in every block order, so this study is
balanced after every 12 people. Here a *group* is one of the instructions, and an *item list* is one
way of giving the words their colors.

`build` writes one full rotation, or `--participants N`, to a new or empty folder:

    $ out/trials build examples/stroop.design --seed 2027 --out lists
    Wrote 12 trial lists.

    $ head -5 lists/participant-001.csv
    participant,block,trial,instruction,list,word,color,delay
    1,1,1,speed,animals,sheep,red,short
    1,1,2,speed,animals,polar bear,blue,long
    1,1,3,speed,animals,cat,red,long
    1,1,4,speed,animals,sheep,red,long

The folder holds these files:

| File | What it holds |
|-|-|
| participant-001.csv and so on | A row for each trial: participant, block, trial, every factor, and then any `when` columns |
| balance.txt | The seed, any warnings, and counts taken from the lists: conditions, items by condition, uneven factors, blocks by position |
| participants.csv | Each participant's group, item list and block order |
| design.txt | A copy of the design |
| words.csv, or any other table | An exact copy of each table that the design names |

To add people later, build again with the same seed and a higher `--participants`. The earlier lists
come out the same. The saved folder is all that you need for that, since design.txt is a design.

The exit code is 1 if no legal order was found, 2 for a mistake in the design, a table or the
command, and 3 if the folder couldn't be written.

## Writing a design

A design is a text file that's made of the lines below. Its factors are crossed unless they're nested
or rotated.

| Line | Meaning |
|-|-|
| `within color: red, green` | Every participant gets every level. |
| `between hand: left, right` | Each participant gets one level. A combination of these is a group. |
| `within cue: valid*3, invalid` | This is a weight, so each combination with `valid` comes three times as often. On a between factor, it triples the participants. |
| `within word in list = tools: saw, axe` | The words are nested in `list`. Give one line for each level of `list`, after that level's own line. Between factors can be nested in each other too. |
| `within word from words.csv` | The items come from a table, with a nested factor for each other column. See below. |
| `rotate word over color, delay` | A participant gets each word in just one condition of color and delay, and the next item list moves it on by one. Each list of words needs a multiple of the number of conditions, counting their weights. |
| `repeat 2` | Each trial comes twice in its block. |
| `blocks by list, delay` | There's a block for each combination of these. Without this there's one block. |
| `block order balanced` | This is the default, a Williams square: each block comes in each position, and right after each other block, equally often. `latin` balances just the positions, and `fixed` keeps the written order. |
| `rounds 3` | Go through all the blocks three times, arranging their trials anew. |
| `at most 2 in a row with same color` | No three of one color come in a row. `with cue = valid` limits just those trials. |
| `at least 4 between trials with same word` | Four other trials come before a word returns. `with cue = invalid` spaces out just those. |
| `never color = red then color = green` | Green never comes right after red. |

In a rule, `and` joins factors, as in `same color and word` or `color = red and delay = long`.
**A rule starts afresh in each block, unless it ends in `across blocks`.**

**Weights aren't cut to their lowest terms.** `between hand: left*50, right*50` makes the first 50
people `left`, and a rotation 50 times as long as `left, right` does. Likewise, rotating over
`valid*80, invalid*20` takes 100 item lists, where `valid*4, invalid` takes 5.

Blocking by a rotated condition and by something nested in the items can give some of a group's
participants more blocks than others. No order balances that, so it needs `block order fixed`.

### Names and commas

A line that ends in a comma or a colon goes on to the next. Quote a name that starts with `#`, or has
a space or one of `: , = *` in it. An empty level is written `""`.

**A comma in a number is refused.** In a typed list of levels, that's a comma with a digit right before
it, and three digits but no fourth right after it, as in `valid*1,000` or `$1,250.50`. Drop the comma,
quote the level or put a space after the comma. Quoted names, comments and tables aren't affected.
The rule can't tell what you meant. `1,2,3`, `500,1000` and even `0,5` are split at each comma, while
`100,200,300` is refused, even in a folder that an earlier version saved. Add the spaces, and you get
the same lists as before.

## Rules across blocks

If your participants go straight from one block into the next, end a rule in `across blocks`:

    within word: cat, dog, cow, pig, hen, fox, owl, bee
    within color: red, green
    rotate word over color
    rounds 10

    at least 2 between trials with same word across blocks
    at most 3 in a row with same color

Now no word comes back too soon where two rounds meet, while a run of one color is still counted
afresh in each block. Any of the three order rules may have the ending. It then holds over a
participant's whole list, as if there were no breaks, so a run or a gap may reach back through several
short blocks and into earlier rounds. Nothing carries from one participant to the next.

On any other line the ending is a mistake. A factor or a level may still be named `across` or
`blocks`. The ending changes nothing that `check` prints.

## Items from a spreadsheet

A design can take its items from a table. This one reads words.csv, which is shown below it:

    within relation: related, unrelated
    within word from words.csv
    rotate word over relation
    at most 3 in a row with same answer

| word | answer | prime when relation = related | prime when relation = unrelated |
|-|-|-|-|
| nurse | yes | doctor | bread |
| butter | no | bread | doctor |

The table's first row is its headings. The `word` column gives the items, in row order. Each other
column is a factor that's nested in `word`, as if you'd typed it at that line, so rules, blocks and
further nesting can name it. A design may have several tables, for within factors only.

`within word in list from words.csv` also nests each row in the level that its `list` column gives.
Declare `list` first, and give each of its levels a row. An item may have a row under each of several
levels, if its other cells are the same.

**A cell can depend on the condition.** The last two columns above make one column, `prime`, in the
lists. Each trial gets its item's cell from the one that fits it. Any heading with `=` has to have
this form. It may name any factors, joined by `and` and quoted as in a rule. The design is refused if
any trial of a full rotation fits none of them, or several. These columns come after all the factors,
in the order first headed. They aren't factors, so the design can't name them, and they change no
count, order or warning. Such a heading may be wrapped, since a line break in it is a space.

Save the table as CSV in UTF-8, in the design's own folder, and name it without a folder. It can't
have a name that `build` could write, such as participants.csv, in any letter case. Wholly empty rows
and columns are skipped, and the spaces at either end of a cell or heading are dropped. The rest is
kept exactly, so `007` and `a*2` are just text, and an empty cell is the level `""`. An item itself
can't be empty. A table of 20,000 rows and ten columns takes under a second to read.

**A row that repeats the headings is refused,** as when two tables are joined. That's a later row whose
every cell equals its column's heading, apart from the spaces at their ends and a byte-order mark at
the row's start. If only one column isn't wholly empty, such a row is still an item, since `word` is
a word. So check a joined table of one column yourself.

A mistake in a table writes nothing and has exit code 2. If one row is at fault, the message gives
the number that a spreadsheet shows:

    trials: words.csv, row 5: 'chicken' is already in row 2

## Warnings

Both commands warn of two things that can spoil a study. They go by a full rotation, whatever
`--participants` is. `check` prints them on standard output, and `build` prints them on standard
error and repeats them in balance.txt. A warning changes no list and no exit code.

    Warning: some participants get 'answer' unevenly across the conditions of 'word'.

**Rotation doesn't look at what's nested in an item.** If each word has a right answer nested in it,
a participant may get all the "yes" words in red. Items are rotated in sets, one for each combination
of the levels that they're nested in. Of a set's items that have some level, such as "yes", a
condition's fair share is their number times its part of all the conditions' weights. The factor is
*uneven* if anyone gets a number other than that share rounded up or down. So a level that only one
item has, such as a file name, is never uneven.

For each uneven factor, balance.txt has a table of the fewest and the most trials that a participant
has of each set, level and condition. To give each participant every answer in every color, nest the
words in the answer instead. If the conditions have no weights, it's enough to list the words with
the same answer together.

    Warning: some participants get these in more than one set of 'word': chicken, lamb.

A word that's in two of a participant's sets is rotated in each, so they see it in both. That's
allowed, since two tasks may share their words.

## Limits

A participant can have at most 1,000,000 trials, and a full rotation at most 1,000,000 participants.
Both commands refuse a design that's over either, and `build` refuses `--participants` above
1,000,000. A refusal names the limit, writes nothing and has exit code 2.

There's no limit on blocks or conditions, but thousands of them are costly. balance.txt has an entry
for each block in each position, and for each item in each condition, so twice as many take about
four times the time and memory. These were measured on builds of a full rotation:

| Design | Time | Memory | balance.txt |
|-|-|-|-|
| 1,000 blocks | 1 s | 100 MB | 6 MB |
| 5,000 blocks | 25 s | 2.4 GB | 170 MB |
| 5,000 blocks in a fixed order | 2 s | 1.1 GB | 170 MB |
| 1,000 items rotated over 1,000 conditions | 1 s | 140 MB | 5 MB |
| 5,000 items rotated over 5,000 conditions | 37 s | 4.3 GB | 145 MB |

So tens of thousands can run out of memory, which ends a build with exit code 102 and no lists.
Blocking by both the items and their conditions costs more again, even in `check`, which takes
minutes for 1,000 of each.

Tables of hundreds of columns are slow. Forty lists took 4 s from 2,000 rows of about 60 columns,
42 s from 1,000 rows of 300, and 114 s from 200 rows of 1,000.

## When there's no legal order

Nothing is written, and the message names the participant and the block. It says whether no order
exists, or the search used up its `--max-steps` (20 million for each block) and one still might.
Raising that limit never changes an order that was found under a lower one.

The search can miss an order even in a single block, if the rules are tight. It does for
`go*200, stop*100, catch*100` with a go between each two of the others. It then says that there may
be one.

Under a rule across blocks, each block is arranged to follow on from the trials before it. If it
turns out that it can't, the search goes back and arranges earlier blocks anew, until that block's
steps are used up. It can't try all their orders, so it says that none exists only if the block has
none even by itself, or if counting shows that it and the previous block can't keep a rule, as with
a gap of 120 among 120 words. Otherwise it says that there may be one, and names the rule that stood
in the way if it can tell.

## How sure it is

The proofs start from the design as it was read, and end at a participant's list before it's written
as CSV. They're about the lists that get made, so they don't show that a design is accepted, or that
the program never stops with an error. src/promises.stet has the main claims.

### Proved

- A list has each trial exactly as often as its weights, `repeat` and `rounds` multiply out to, and
  none that the nesting or the participant's group rules out. If items are rotated, each is in just
  one condition. A word that's written in two sets counts as two items. These are counts over the
  whole list: that every round gets the same trials is only tested, on a few designs.
- Each list shares out a set of rotated items among its conditions by their weights.
- Over whole rotations, in every group, each item is given each of its conditions equally often, or
  in proportion to their weights. That isn't always an equal number of trials: if red has three
  shades nested in it and green has one, a word has three red trials for each green one.
- Over whole rotations, in every group, each block comes in each position equally, unless the order
  is fixed.
- Each trial is in the right kind of block. Under `blocks by list`, a block has trials of one list.
- A rotation has each group as often as its weights say, with every item list in every block order.
- No design is accepted whose full rotation has more than 1,000,000 participants.
- Putting a participant's trials in order never loses or adds one, or moves one to another block.
- A list is made from just the design, the seed, the participant's number and `--max-steps`. The
  same list is then passed on to the balance table and to the CSV.
- No design is accepted if a trial that its nesting allows fits none of a name's `when` columns, or
  several. The cell that's looked up for a trial is its own item's, from the column that fits it.
  Reading those columns and writing the cell into the list are only tested.
- The program changes no file except by the library calls that save a new folder. Its own code reads
  files in just two functions, one for the design and one for its tables.

### Checked on every build

Each finished block is tested against every order rule, and each whole list
against the rules that end in `across blocks`. If a rule were broken, the build would stop with no
lists. That check is separate from the search, and is proved to pass just the orders that keep the
rules.

### Only tested

A slip in one of these five jobs could give you wrong lists while every proof still held:

- **Reading your design is only tested.** That includes its order rules and their `across blocks`
  endings, and which designs are refused, as for a comma in a number or for items that differ in their
  number of trials. Generated designs are compared with a separate model. They're small, with three
  factors of up to three levels, items and a factor nested in those, and up to three order rules.
- **Reading a table is only tested.** That includes its mistakes, repeated and wrapped headings, and
  odd spaces beside quotes. Generated tables give the same lists, warnings and balance as typing them
  out, and each trial's cells are compared with its item's row.
- **Some of the balance is only tested.** Tests show that items are rotated in one set for each
  combination of the levels that they're nested in, that a round has just one block for each
  combination, and that a fixed order is the written one. They also show that in a balanced order each
  block comes right after each other equally often, among those of a group who have the same blocks.
- **The mixing of trials is only tested.** Orders are close to uniform in the tested cases, but that
  isn't guaranteed.
- **What's printed and written is only tested,** and so is that every participant's list is written.
  The sizes, the warnings and the tables of balance.txt are compared with a recount of the lists of
  generated designs.

The search's verdicts are tested too, against a separate judge that tries every order of a small
block, or of up to three short ones. In those tests it finds a list whenever there is one, and says
that none exists, or blames a rule or two blocks, only when that's so. With longer blocks it can miss
a list, and then says that there may be one.

Tests also cover the program's other promises:

- The folder appears whole or not at all, even after a crash, and is never overwritten. It has an
  exact copy of each table, and gives the same lists again.
- A higher `--max-steps` changes no list. Five designs' lists are pinned against later changes, and so
  is the example at the top of this page.
- The limit on trials is kept, a design within both limits is allowed, and one over either is refused
  before it fills the memory. Generated designs are scaled to just within each limit and just past it.
- Weights on between factors don't slow `check` or `build`, even at the largest that's allowed.
- `when` columns are refused only for a trial that a full rotation really has.
- A table is read only from the design's folder. package.stet has to let the program read any file,
  since it has no way to name that folder.
