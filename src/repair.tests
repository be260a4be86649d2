import ./puzzles { Drawn }

test "a repaired order is legal" (drawn: Drawn, seed: u8) {
  puzzle = drawn.puzzle()
  var order = cards.deal(puzzle.trials, puzzle.rules), rng = random.new(seed)
  if not repair(edit order, puzzle.rules, edit rng, 200) { return }
  expect puzzle.allows(order.map(card => card.trial))
}

test "it mends a long block, given the steps" {
  puzzle = puzzles.from_design("within c: r, g, b\nrepeat 100\nat most 2 in a row with same c")
  var order = cards.deal(puzzle.trials, puzzle.rules), rng = random.new(1)
  expect not repair(edit order, puzzle.rules, edit rng, 100)
  expect repair(edit order, puzzle.rules, edit rng, 10_000)
}
