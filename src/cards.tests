import ./puzzles { Drawn, LeadIn }

test "an order has conflicts just when it isn't legal" (drawn: Drawn) {
  puzzle = drawn.puzzle()
  deck = puzzle.deal()
  counts = List.filled_by(deck.size(), at => deck.conflicts(at, puzzle.rules))
  expect counts.all(count => count == 0) == puzzle.allows(puzzle.trials)
}

test "earlier trials conflict with a block only under the rules that hold across blocks" (
  drawn: Drawn,
  lead_in: LeadIn,
) {
  puzzle = drawn.puzzle().after(lead_in)
  deck = puzzle.deal()
  is_clean = every at in 0..deck.size() { deck.conflicts(at, puzzle.rules) == 0 }
  expect is_clean == puzzle.allows(puzzle.trials)
}

test "a card counts each breach that it's part of" {
  puzzle = puzzles.from_design("within c: r*4, g\nat most 2 in a row with same c")
  deck = puzzle.deal()
  expect List.filled_by(5, at => deck.conflicts(at, puzzle.rules)) == [1, 2, 2, 1, 0]
}
