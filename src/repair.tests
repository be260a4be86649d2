import ./puzzles { Drawn, LeadIn }

test "a repaired order is legal" (drawn: Drawn, lead_in: LeadIn, seed: u8) {
  puzzle = each(drawn.puzzle(), drawn.puzzle().after(lead_in))
  start = puzzle.before.size
  var order = puzzle.deal(), rng = random.new(seed)
  if not repair(edit order, start, puzzle.rules, edit rng, 200) { return }
  expect order[..start] == puzzle.deal()[..start]
  expect puzzle.allows(order[start..].map(card => card.trial))
}

test "it mends a long block, given the steps" {
  puzzle = puzzles.from_design("within c: r, g, b\nrepeat 100\nat most 2 in a row with same c")
  var order = puzzle.deal(), rng = random.new(1)
  expect not repair(edit order, 0, puzzle.rules, edit rng, 100)
  expect repair(edit order, 0, puzzle.rules, edit rng, 10_000)
}
