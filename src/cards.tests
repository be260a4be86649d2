import ./puzzles { Drawn }

test "an order has conflicts just when it isn't legal" (drawn: Drawn) {
  puzzle = drawn.puzzle()
  order = deal(puzzle.trials, puzzle.rules)
  counts = List.filled_by(order.size, at => conflicts(order, at, puzzle.rules))
  expect counts.all(count => count == 0) == puzzle.allows(puzzle.trials)
}

test "a card counts each breach that it's part of" {
  puzzle = puzzles.from_design("within c: r*4, g\nat most 2 in a row with same c")
  order = deal(puzzle.trials, puzzle.rules)
  expect List.filled_by(5, at => conflicts(order, at, puzzle.rules)) == [1, 2, 2, 1, 0]
}
