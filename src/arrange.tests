import ./puzzles { Drawn, LeadIn, Puzzle, from_design }

fn solve(puzzle: Puzzle, seed: Int = 1, max_steps: Count = default_max_steps) -> List<Combination> {
  var rng = random.new(seed), budget = Budget(max_steps)
  arrange(puzzle.lead_in, puzzle.trials, puzzle.rules, edit rng, edit budget)
}

fn expect_right_answer(puzzle: Puzzle, seed: Int) {
  order = solve(puzzle, seed) catch reason {
    expect not puzzle.has_legal_order()
    expect reason is :impossible_rule(_) | :impossible_together
    if reason is :impossible_rule(rule) {
      expect puzzle.rules.has(rule)
      expect not Puzzle { ..puzzle, rules: [rule] }.has_legal_order()
    }

    return
  }

  expect puzzle.has_legal_order() and puzzle.allows(order)
}

test "it says that no order exists, or blames one rule, just when that's true" (
  drawn: Drawn,
  seed: u8,
) {
  expect_right_answer(drawn.puzzle(), seed)
}

test "every tiny block gets the right answer under every kind of rule" {
  puzzles.for_each_tiny_puzzle(puzzle => expect_right_answer(puzzle, 1))
}

test "a block follows on from earlier trials just when it can" (
  drawn: Drawn,
  lead_in: LeadIn,
  seed: u8,
) {
  expect_right_answer(drawn.puzzle().after(lead_in), seed)
}

test "every tiny block gets the right answer after any two trials" {
  puzzles.for_each_tiny_sequel(puzzle => expect_right_answer(puzzle, 1))
}

test "the three ways to have no order" {
  expect solve(
    from_design("within c: r*5, g\nnever c = g then c = g\nat most 2 in a row with same c")
  ) fails :impossible_rule(Rule { line: 3, .. })
  expect solve(
    from_design("within c: r*9, g*9\nnever c = r then c = g\nnever c = g then c = r")
  ) fails :impossible_together
  expect solve(
    from_design("within c: r*50, g*50\nat most 1 in a row with same c"),
    max_steps: 99,
  ) fails :gave_up(99)
}

test "it solves long blocks whose rules leave little room" {
  words = List.filled_by(40, n => "w{n}").join(", ")
  puzzle = from_design(
    each(
      "within c: r*501, g*500\nat most 1 in a row with same c",
      "within c: r*302, g*100\nat most 3 in a row with same c",
      "within w: {words}\nrepeat 5\nat least 39 between trials with same w",
      "within c: r, g\nwithin w: {words}\nrepeat 2\nat most 1 in a row with same c\n"
        + "at least 20 between trials with same w",
      "within a: x*3, y\nwithin b: x*3, y\nrepeat 25\nat most 4 in a row with same a\n"
        + "at most 4 in a row with same b",
    )
  )
  expect solve(puzzle, each(1..=3)).size == puzzle.trials.size
}

test "a higher limit doesn't change an order that was found" {
  puzzle =
    from_design("within c: r, g\nwithin n: 1, 2, 3\nrepeat 20\nat most 1 in a row with same c")
  expect solve(puzzle, max_steps: 10_000) == solve(puzzle)
}

test "each legal order of a small block is about equally likely" {
  puzzle = from_design("within c: r*3, g*3\nat most 2 in a row with same c")
  var seen = Map<List<Combination>, Int>()
  for seed in 0..2800 { seen.increment(solve(puzzle, seed)) }
  expect seen.size == 14
  expect seen.all((_, count) => 150 <= count <= 250)
}

test "each order that can follow on is about equally likely" {
  alone = from_design("within c: r*3, g*3\nwithin n: 1\nat most 2 in a row with same c")
  puzzle = alone.after(LeadIn { trials: [(1, 0), (0, 0)], is_across_blocks: [true; 3] })
  var seen = Map<List<Combination>, Int>()
  for seed in 0..2400 { seen.increment(solve(puzzle, seed)) }
  expect seen.size == 12
  expect seen.all((_, count) => 150 <= count <= 250)
}

test "rare trials aren't pushed to one end of a block" {
  puzzle = from_design("within cue: valid*60, invalid*20\nat most 4 in a row with cue = valid")
  var early = 0
  for seed in 0..200 {
    early += solve(puzzle, seed)[..40].count(trial => trial[0] == 1)
  }

  expect 1950 <= early <= 2050
}

// An average legal order has 50 deviants in its first half, and about 45 gaps of 4 or 5 standards.
test "an oddball sequence has varied gaps, and no trend in them" {
  puzzle = from_design("""
    within tone: standard*400, deviant*100
    at least 3 between trials with tone = deviant
    at most 6 in a row with tone = standard
    """)
  var early = 0, middling = 0
  for seed in 0..20 {
    order = solve(puzzle, seed)
    early += order[..250].count(trial => trial[0] == 1)
    middling += order.split_where(trial => trial[0] == 1).filter(gap => gap.size is 4 | 5).size
  }

  expect 970 <= early <= 1030
  expect 780 <= middling <= 980
}
