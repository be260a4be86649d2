import ./puzzles { Drawn, LeadIn }

test "a repaired order is legal" (drawn: Drawn, lead_in: LeadIn, seed: u8) {
  puzzle = each(drawn.puzzle(), drawn.puzzle().after(lead_in))
  var deck = puzzle.deal(), rng = random.new(seed)
  if not repair(edit deck, puzzle.rules, edit rng, 200) { return }
  expect puzzle.is_solved_by(deck)
}

test "it mends a long block, given the steps" {
  puzzle = puzzles.from_design("within c: r, g, b\nrepeat 100\nat most 2 in a row with same c")
  var deck = puzzle.deal(), rng = random.new(1)
  expect not repair(edit deck, puzzle.rules, edit rng, 100)
  expect repair(edit deck, puzzle.rules, edit rng, 10_000)
}
