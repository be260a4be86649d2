# trials

Expands the design of an experiment into a balanced, seeded trial list for each participant. It
crosses and nests factors, rotates items and block orders across participants, and arranges each
block under rules such as "no three alike in a row". It never relaxes a rule.

Build it with `stet release -o out/trials`, and then:

    out/trials check examples/stroop.design
    out/trials build examples/stroop.design --seed 2027 --out lists

`check` says how many participants make a full rotation, and how many blocks and trials each gets.
It doesn't search for orders. `build` writes one full rotation, or `--participants N`, to a new or
empty folder:

| File | What it holds |
|-|-|
| participant-001.csv and so on | A row for each trial: participant, block, trial and every factor |
| balance.txt | The seed, and counts taken from the lists: conditions, items by condition, blocks by position |
| participants.csv | Each participant's group, item list and block order |
| design.txt | A copy of the design |

To add people later, build again with the same seed and a higher `--participants`. The earlier lists
come out the same.

## Writing a design

    between instruction: speed, accuracy

    within list: animals, tools
    within word in list = animals: cat, dog, horse, sheep, mouse, "polar bear"
    within word in list = tools: saw, axe, drill, hammer, wrench, chisel
    within color: red, green, blue
    within delay: short, long

    rotate word over color   # a participant sees each word in just one color
    blocks by list

    at most 2 in a row with same color
    at least 2 between trials with same word
    never color = red then color = green

A line that ends in a comma or a colon goes on to the next. Quote a name that starts with `#`, or has
a space or one of `: , = *` in it. Factors are crossed unless they're nested or rotated.

| Line | Meaning |
|-|-|
| `within color: red, green` | Every participant gets every level. |
| `between hand: left, right` | Each participant gets one level. A combination of these is a group. |
| `within cue: valid*3, invalid` | A weight. Each combination with `valid` comes three times as often. On a between factor, it triples the participants. |
| `within word in list = tools: saw, axe` | Nesting. Give one line for each level of `list`, after that level's own line. Between factors can be nested in each other too. |
| `rotate word over color, delay` | A participant gets each word in just one condition of color and delay, and the next item list moves it on by one. Each list of words needs a multiple of the number of conditions, counting their weights. |
| `repeat 2` | Each trial comes twice in its block. |
| `blocks by list, delay` | A block for each combination of these. Without this there's one block. |
| `block order balanced` | The default, a Williams square: each block comes in each position, and right after each other block, equally often. `latin` balances just the positions, and `fixed` keeps the written order. |
| `rounds 3` | Go through all the blocks three times, arranging their trials anew. |
| `at most 2 in a row with same color` | No three of one color in a row. `with cue = valid` limits just those trials. |
| `at least 4 between trials with same word` | Four other trials come before a word returns. `with cue = invalid` spaces out just those. |
| `never color = red then color = green` | Green never comes right after red. |

In a rule, `and` joins factors, as in `same color and word` or `color = red and delay = long`.
**Rules hold within each block, and start afresh in the next.** A full rotation has every group with
every item list in every block order.

## When there's no legal order

Nothing is written, and the message names the participant and the block. It says whether no order
exists, or the search used up its `--max-steps` (20 million for each block) and one still might.
Raising that limit never changes an order that was found under a lower one.

The exit code is 1 for no order, 2 for a mistake in the design or the command, and 3 if the folder
couldn't be written.

## How sure it is

Proved:
- Arranging a participant's blocks never loses or adds a trial, or moves one to another block.
- Once a combination's count is worked out, it's listed exactly that many times.
- Whole laps of the Latin square that rotates the items visit each of its places equally.
- A block order never has a block twice, and a group's turns in a rotation never repeat a pair of
  item list and block order.

Checked on every run: each finished block is tested against every rule, by code that's separate
from the search. That check itself is only tested.

Only tested:
- Reading the design, working out the counts, and applying the squares to items and blocks. Full
  rotations of generated designs are compared with a separate model.
- That the search finds orders, and says that none exists only when that's so. It's compared with
  trying every order of small blocks.
- That orders are well mixed. They're close to uniform in the tested cases, but that isn't guaranteed.
- The CSV files, the balance table, and that a seed gives the same lists again.
- That the folder appears whole or not at all, even after a crash, and is never overwritten.
