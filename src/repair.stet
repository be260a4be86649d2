// Improves an order by swapping cards. This is quick on long blocks and favors no part of a block,
// but it's poor where the rules leave little room, and can't tell that no order exists.
import random { Rng }
import ./cards { Card, conflicts, same_lead_in }
import ./rules { Rule }

const tries_for_each_card = 8
const odds_against_a_worse_swap = 500  // An occasional one gets the search out of a dead end.

// Returns whether it reached a legal order. Each look at a card takes a step. The cards before
// `start` stay where they are.
pub fn repair(
  edit order: List<Card>,
  start: Size,
  rules: [Rule],
  edit rng: Rng,
  steps: Int,
) -> Bool {
  claim is_permutation(order, old order) and same_lead_in(order, old order, start)

  size = order.size - start
  var at: Int = start, tries = 0, clean_in_a_row = 0
  for _ in 0..steps {
    invariant at >= start and same_lead_in(order, old order, start)

    if clean_in_a_row == size { break }

    is_clean = conflicts(order, at, rules) == 0
    clean_in_a_row = if is_clean and tries == 0 { clean_in_a_row + 1 } else { 0 }
    if not is_clean {
      try_swap(edit order, start, at, rules, edit rng)
      tries += 1
    }

    if is_clean or tries == tries_for_each_card {
      at = if at + 1 < order.size { at + 1 } else { start }
      tries = 0
    }
  }

  clean_in_a_row == size
}

fn try_swap(edit order: List<Card>, start: Size, at: Int, rules: [Rule], edit rng: Rng) {
  other = start + rng.below(order.size - start)
  before = conflicts(order, at, rules) + conflicts(order, other, rules)
  order.swap(at, other)
  after = conflicts(order, at, rules) + conflicts(order, other, rules)
  if after > before and rng.below(odds_against_a_worse_swap) != 0 { order.swap(at, other) }
}
