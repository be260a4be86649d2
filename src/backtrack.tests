import ./puzzles { Drawn, LeadIn, Puzzle }

fn expect_right_answer(puzzle: Puzzle) {
  var deck = puzzle.deal()
  outcome = search(edit deck, puzzle.rules, 1_000_000)
  if puzzle.has_legal_order() {
    expect outcome == :found
    expect puzzle.is_solved_by(deck)
  } else {
    expect outcome == :exhausted
  }
}

test "it finds an order just when trying them all does" (drawn: Drawn) {
  expect_right_answer(drawn.puzzle())
}

test "it does so after earlier trials too" (drawn: Drawn, lead_in: LeadIn) {
  expect_right_answer(drawn.puzzle().after(lead_in))
}

test "it decides every tiny block rightly" {
  puzzles.for_each_tiny_puzzle(puzzle => expect_right_answer(puzzle))
}

test "each kind of rule is decided rightly on both sides of what's possible" {
  rule = each(
    "at most 1 in a row with same c",
    "at most 2 in a row with c = r",
    "at least 2 between trials with same c",
    "at least 3 between trials with c = g",
    "never c = r then c = r",
    "never c = r then c = g",
    "never warm = yes then dark = yes",
  )
  for red in 1..=7 {
    for green in 1..=3 {
      for blue in 1..=2 {
        expect_right_answer(puzzles.from_design("""
          within c: r*{red}, g*{green}, b*{blue}
          within warm in c = r: yes
          within warm in c = g: yes
          within warm in c = b: no
          within dark in c = r: no
          within dark in c = g: yes
          within dark in c = b: yes
          {rule}
          """))
      }
    }
  }
}

test "running out of steps isn't taken for having tried everything" {
  puzzle = puzzles.from_design("within c: r*5, g*5\nat most 1 in a row with same c")
  var deck = puzzle.deal()
  expect search(edit deck, puzzle.rules, 5) == :out_of_steps
}
