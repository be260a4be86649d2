// Makes random moves that keep a legal order legal. This wears away the habits of the search that
// found it, such as leaving the commonest trials till last, which a participant could learn. Each
// move is as likely as the one that undoes it, so the stirring favors no order of its own.
import random { Rng }
import ./cards { Card, conflicts, same_lead_in }
import ./rules { Rule }

const swaps_for_each_card = 30
const cuts_for_each_card = 4
const most_cuts = 2000  // A cut takes time in proportion to the block's size.

// The cards before `start` stay where they are.
pub fn stir(edit order: List<Card>, start: Size, rules: [Rule], edit rng: Rng) {
  claim is_permutation(order, old order) and same_lead_in(order, old order, start)

  size = order.size - start
  for _ in 0..min(cuts_for_each_card * size, most_cuts) {
    try_cut(edit order, start, rules, edit rng)
  }

  for _ in 0..swaps_for_each_card * size { try_swap(edit order, start, rules, edit rng) }
}

// Where the rules are tight, a card can often move only a place or two, so half the swaps are
// short.
fn try_swap(edit order: List<Card>, start: Size, rules: [Rule], edit rng: Rng) {
  size = order.size - start
  offset = rng.below(size)
  reach = if rng.below(2) == 0 { 3 } else { size }
  (a, b) = (start + offset, start + (offset + 1 + rng.below(reach)) % size)
  order.swap(a, b)
  if conflicts(order, a, rules) > 0 or conflicts(order, b, rules) > 0 { order.swap(a, b) }
}

// Exchanges two neighboring stretches. This carries cards far even where no single one could move.
fn try_cut(edit order: List<Card>, start: Size, rules: [Rule], edit rng: Rng) {
  claim is_permutation(order, old order) and same_lead_in(order, old order, start)

  seams = order.size - start + 1
  (a, b) = (start + rng.below(seams), start + rng.below(seams))
  (from, end) = (min(a, b), max(a, b))
  moved = rng.below(end - from + 1)
  exchange(edit order, from, from + moved, end)
  if not [from, end - moved, end].all(seam => is_sound(order, seam, rules)) {
    exchange(edit order, from, end - moved, end)
  }
}

fn exchange(edit order: List<Card>, start: Int, middle: Int, end: Int) {
  claim is_permutation(order, old order) and same_lead_in(order, old order, start)

  order[start..middle].reverse()
  order[middle..end].reverse()
  order[start..end].reverse()
}

// True if no breach spans the seam before this position. A run or a ban that did would have the
// card there in it, but a gap may end further on.
fn is_sound(order: [Card], seam: Int, rules: [Rule]) -> Bool {
  var reach = 1
  for rule in rules {
    if rule.limit is :gap(least, _) { reach = max(reach, least) }
  }

  every offset in 0..min(reach, order.size - seam) { conflicts(order, seam + offset, rules) == 0 }
}
