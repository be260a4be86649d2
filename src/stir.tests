import ./backtrack
import ./puzzles { Drawn, LeadIn }

test "stirring keeps a legal order legal" (drawn: Drawn, lead_in: LeadIn, seed: u8) {
  puzzle = each(drawn.puzzle(), drawn.puzzle().after(lead_in))
  var deck = puzzle.deal(), rng = random.new(seed)
  if backtrack.search(edit deck, puzzle.rules, 1_000_000) is not :found { return }
  stir(edit deck, puzzle.rules, edit rng)
  expect puzzle.is_solved_by(deck)
}
