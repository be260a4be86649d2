// Improves an order by swapping cards. This is quick on long blocks and favors no part of a block,
// but it's poor where the rules leave little room, and can't tell that no order exists.
import random { Rng }
import ./deck { Deck }
import ./rules { Rule }

const tries_for_each_card = 8
const odds_against_a_worse_swap = 500  // An occasional one gets the search out of a dead end.

// Returns whether it reached a legal order. Each look at a card takes a step.
pub fn repair(edit deck: Deck, rules: [Rule], edit rng: Rng, steps: Int) -> Bool {
  claim deck.is_reordering_of(old deck)

  size = deck.size()
  var at = 0, tries = 0, clean_in_a_row = 0
  for _ in 0..steps {
    if clean_in_a_row == size { break }

    is_clean = deck.conflicts(at, rules) == 0
    clean_in_a_row = if is_clean and tries == 0 { clean_in_a_row + 1 } else { 0 }
    if not is_clean {
      try_swap(edit deck, at, rules, edit rng)
      tries += 1
    }

    if is_clean or tries == tries_for_each_card {
      at = if at + 1 < size { at + 1 } else { 0 }
      tries = 0
    }
  }

  clean_in_a_row == size
}

fn try_swap(edit deck: Deck, at: Int, rules: [Rule], edit rng: Rng) {
  other = rng.below(deck.size())
  before = deck.conflicts(at, rules) + deck.conflicts(other, rules)
  deck.swap(at, other)
  after = deck.conflicts(at, rules) + deck.conflicts(other, rules)
  if after > before and rng.below(odds_against_a_worse_swap) != 0 { deck.swap(at, other) }
}
