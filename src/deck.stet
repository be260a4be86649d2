// A block's cards, in the order that the search has them in so far.
import random { Rng }
import ./cards { Card }
import ./design { Combination }
import ./rules { Rule }

// The block lies after its lead-in: the trials of earlier blocks that a rule may reach back to.
// Those are already placed. Positions count from the block's first card, so nothing can move them.
pub type Deck { cards: List<Card>, lead_in_size: Size }
  claim @lead_in_size <= @cards.size

pub fn Deck.new(lead_in: [Combination], trials: [Combination], rules: [Rule]) -> Deck {
  claim result.block().map(card => card.trial) == trials

  Deck { cards: cards.deal(lead_in, trials, rules), lead_in_size: lead_in.size }
}

pub fn Deck.lead_in(self) -> [Card] { @cards[..@lead_in_size] }

pub fn Deck.block(self) -> [Card] { @cards[@lead_in_size..] }

pub fn Deck.size(self) -> Size { @cards.size - @lead_in_size }

// The lead-in, and then this many of the block's cards.
pub fn Deck.front(self, count: Int) -> [Card] { @cards[..@lead_in_size + count] }

// The number of breaches of the rules that the card at this position is part of.
pub fn Deck.conflicts(self, at: Size, rules: [Rule]) -> Int {
  cards.conflicts(@cards, @lead_in_size + at, rules)
}

// It has the same lead-in, and the same cards in its block.
pub spec fn Deck.is_reordering_of(self, was: Deck) -> Bool {
  @lead_in() == was.lead_in() and is_permutation(@block(), was.block())
}

pub fn Deck.swap(edit self, a: Size, b: Size) {
  claim @is_reordering_of(old self)

  @cards.swap(@lead_in_size + a, @lead_in_size + b)
}

pub fn Deck.reverse(edit self, from: Int, end: Int) {
  claim @is_reordering_of(old self)

  @cards[@lead_in_size..][from..end].reverse()
}

pub fn Deck.shuffle(edit self, edit rng: Rng) {
  claim @is_reordering_of(old self)

  rng.shuffle(edit @cards[@lead_in_size..])
}
