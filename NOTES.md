# Notes

## Open questions
- Should an order rule reach from the end of one block to the start of the next? SPEC.md doesn't
  say. Blocks usually have a break between them, and "no three alike" could never hold in a design
  that's blocked by the same factor, so a rule holds within each block and starts afresh in the next.
- May a study stop partway through a rotation? Its items can't then be balanced. The lists are
  written if `--participants` asks for it, with a warning that's repeated in the balance table.

## What must always hold
1. Each of my participants gets each combination exactly as often as my design demands.
2. Over a full rotation, each item appears equally in every condition assigned to it, in every group.
3. No list breaks one of my order rules. If no legal order is found I'm told so, and I'm only told
   that none exists when that's true.
4. Over a full rotation, each block comes in each position equally often, unless I fixed the order.
5. The same design and seed give a participant the same list, however many others I ask for.
6. The balance table shows what's really in the lists.
7. I get all of my lists or none of them, and lists that I already have are never overwritten.
