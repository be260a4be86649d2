import ./backtrack
import ./puzzles { Drawn }

test "stirring keeps a legal order legal" (drawn: Drawn, seed: u8) {
  puzzle = drawn.puzzle()
  var order = cards.deal(puzzle.trials, puzzle.rules), rng = random.new(seed)
  if backtrack.search(edit order, puzzle.rules, 1_000_000) is not :found { return }
  stir(edit order, puzzle.rules, edit rng)
  expect puzzle.allows(order.map(card => card.trial))
}
