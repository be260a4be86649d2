// Makes random moves that keep a legal order legal. This wears away the habits of the search that
// found it, such as leaving the commonest trials till last, which a participant could learn. Each
// move is as likely as the one that undoes it, so the stirring favors no order of its own.
import random { Rng }
import ./deck { Deck }
import ./rules { Rule }

const swaps_for_each_card = 30
const cuts_for_each_card = 4
const most_cuts = 2000  // A cut takes time in proportion to the block's size.

pub fn stir(edit deck: Deck, rules: [Rule], edit rng: Rng) {
  claim deck.is_reordering_of(old deck)

  size = deck.size()
  for _ in 0..min(cuts_for_each_card * size, most_cuts) { try_cut(edit deck, rules, edit rng) }
  for _ in 0..swaps_for_each_card * size { try_swap(edit deck, rules, edit rng) }
}

// Where the rules are tight, a card can often move only a position or two, so half the swaps are
// short.
fn try_swap(edit deck: Deck, rules: [Rule], edit rng: Rng) {
  size = deck.size()
  a = rng.below(size)
  reach = if rng.below(2) == 0 { 3 } else { size }
  b = (a + 1 + rng.below(reach)) % size
  deck.swap(a, b)
  if deck.conflicts(a, rules) > 0 or deck.conflicts(b, rules) > 0 { deck.swap(a, b) }
}

// Exchanges two neighboring stretches. This carries cards far even where no single one could move.
fn try_cut(edit deck: Deck, rules: [Rule], edit rng: Rng) {
  claim deck.is_reordering_of(old deck)

  seams = deck.size() + 1
  (a, b) = (rng.below(seams), rng.below(seams))
  (from, end) = (min(a, b), max(a, b))
  moved = rng.below(end - from + 1)
  exchange(edit deck, from, from + moved, end)
  if not [from, end - moved, end].all(seam => is_sound(deck, seam, rules)) {
    exchange(edit deck, from, end - moved, end)
  }
}

fn exchange(edit deck: Deck, from: Int, middle: Int, end: Int) {
  claim deck.is_reordering_of(old deck)

  deck.reverse(from, middle)
  deck.reverse(middle, end)
  deck.reverse(from, end)
}

// True if no breach spans the seam before this position. A run or a ban that did would have the
// card there in it, but a gap may end further on.
fn is_sound(deck: Deck, seam: Int, rules: [Rule]) -> Bool {
  var reach = 1
  for rule in rules {
    if rule.limit is :gap(least, _) { reach = max(reach, least) }
  }

  every offset in 0..min(reach, deck.size() - seam) { deck.conflicts(seam + offset, rules) == 0 }
}
