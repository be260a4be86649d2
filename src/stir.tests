import ./backtrack
import ./puzzles { Drawn, LeadIn }

test "stirring keeps a legal order legal" (drawn: Drawn, lead_in: LeadIn, seed: u8) {
  puzzle = each(drawn.puzzle(), drawn.puzzle().after(lead_in))
  start = puzzle.before.size
  var order = puzzle.deal(), rng = random.new(seed)
  if backtrack.search(edit order, start, puzzle.rules, 1_000_000) is not :found { return }
  stir(edit order, start, puzzle.rules, edit rng)
  expect order[..start] == puzzle.deal()[..start]
  expect puzzle.allows(order[start..].map(card => card.trial))
}
