// Improves an order by swapping cards. This is quick on long blocks and favors no part of a block,
// but it's poor where the rules leave little room, and can't tell that no order exists.
import random { Rng }
import ./cards { Card, conflicts }
import ./rules { Rule }

const tries_for_each_card = 8
const odds_against_a_worse_swap = 500  // An occasional one gets the search out of a dead end.

// Returns whether it reached a legal order. Each look at a card takes a step.
pub fn repair(edit order: List<Card>, rules: [Rule], edit rng: Rng, steps: Int) -> Bool {
  claim is_permutation(order, old order)

  var at = 0, tries = 0, clean_in_a_row = 0
  for _ in 0..steps {
    if clean_in_a_row == order.size { break }

    is_clean = conflicts(order, at, rules) == 0
    clean_in_a_row = if is_clean and tries == 0 { clean_in_a_row + 1 } else { 0 }
    if not is_clean {
      try_swap(edit order, at, rules, edit rng)
      tries += 1
    }

    if is_clean or tries == tries_for_each_card {
      at = (at + 1) % order.size
      tries = 0
    }
  }

  clean_in_a_row == order.size
}

fn try_swap(edit order: List<Card>, at: Int, rules: [Rule], edit rng: Rng) {
  other = rng.below(order.size)
  before = conflicts(order, at, rules) + conflicts(order, other, rules)
  order.swap(at, other)
  after = conflicts(order, at, rules) + conflicts(order, other, rules)
  if after > before and rng.below(odds_against_a_worse_swap) != 0 { order.swap(at, other) }
}
