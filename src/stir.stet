// Makes random moves that keep a legal order legal. This wears away the habits of the search that
// found it, such as leaving the commonest trials till last, which a participant could learn. Each
// move is as likely as the one that undoes it, so the stirring favors no order of its own.
import random { Rng }
import ./cards { Card, conflicts }
import ./rules { Rule }

const swaps_for_each_card = 30
const cuts_for_each_card = 4
const most_cuts = 2000  // A cut takes time in proportion to the block's size.

pub fn stir(edit order: List<Card>, rules: [Rule], edit rng: Rng) {
  claim is_permutation(order, old order)

  for _ in 0..min(cuts_for_each_card * order.size, most_cuts) {
    try_cut(edit order, rules, edit rng)
  }

  for _ in 0..swaps_for_each_card * order.size { try_swap(edit order, rules, edit rng) }
}

// Where the rules are tight, a card can often move only a place or two, so half the swaps are
// short.
fn try_swap(edit order: List<Card>, rules: [Rule], edit rng: Rng) {
  a = rng.below(order.size)
  reach = if rng.below(2) == 0 { 3 } else { order.size }
  b = (a + 1 + rng.below(reach)) % order.size
  order.swap(a, b)
  if conflicts(order, a, rules) > 0 or conflicts(order, b, rules) > 0 { order.swap(a, b) }
}

// Exchanges two neighboring stretches. This carries cards far even where no single one could move.
fn try_cut(edit order: List<Card>, rules: [Rule], edit rng: Rng) {
  claim is_permutation(order, old order)

  (a, b) = (rng.below(order.size + 1), rng.below(order.size + 1))
  (start, end) = (min(a, b), max(a, b))
  moved = rng.below(end - start + 1)
  exchange(edit order, start, start + moved, end)
  if not [start, end - moved, end].all(seam => is_sound(order, seam, rules)) {
    exchange(edit order, start, end - moved, end)
  }
}

fn exchange(edit order: List<Card>, start: Int, middle: Int, end: Int) {
  claim is_permutation(order, old order)

  order[start..middle].reverse()
  order[middle..end].reverse()
  order[start..end].reverse()
}

// True if no breach spans the seam before this position. A run or a ban that did would have the
// card there in it, but a gap may end further on.
fn is_sound(order: [Card], seam: Int, rules: [Rule]) -> Bool {
  var reach = 1
  for rule in rules {
    if rule.limit is :gap(least, _) { reach = max(reach, least) }
  }

  every offset in 0..min(reach, order.size - seam) { conflicts(order, seam + offset, rules) == 0 }
}
