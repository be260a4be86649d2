import ./parse { parse }
import ./puzzles { Drawn }

// Each word of `order` is a trial, such as r1.
fn allows(rule: Str, order: Str) -> Bool {
  design = parse("within c: r, g, b\nwithin n: 1, 2\n{rule}")
  trials = order.words()
    .map(word => List.filled_by(2, id => design.factors[id].levels.find(word[id..=id])))
  is_legal(trials, design.rules)
}

test "a limit on runs" {
  rule = "at most 2 in a row with same c"
  expect allows(rule, each("", "r1 r2", "r1 r2 g1 r1 r1"))
  expect not allows(rule, each("r1 r2 r1 g1", "g1 b1 b1 b2"))
  expect allows("at most 1 in a row with same c and n", "r1 r2 g2")
  expect not allows("at most 1 in a row with same c and n", "r1 g2 g2")
  expect allows("at most 1 in a row with c = r", "g1 g1 r1 b1 b1")
  expect not allows("at most 1 in a row with c = r", "g1 r1 r2")
}

test "a gap between trials that are alike" {
  rule = "at least 2 between trials with same c"
  expect allows(rule, each("", "r1 g1 b1 r2"))
  expect not allows(rule, each("r1 r2", "b1 r1 g1 r2"))
  expect allows("at least 2 between trials with c = r and n = 1", "r1 r2 r2 r1")
  expect not allows("at least 2 between trials with c = r and n = 1", "r1 r2 r1")
}

test "a ban has a direction" {
  expect allows("never c = r then n = 2", each("", "g2 r1", "r1 b1 g2"))
  expect not allows("never c = r then n = 2", each("r1 g2", "b1 r2 r2"))
}

test "every rule has to be kept" {
  rules = "never c = r then c = g\nnever c = g then c = b"
  expect allows(rules, "b1 g1 r1")
  expect not allows(rules, each("r1 g1", "g1 b1"))
}

test "a limit can be far longer than the block" {
  expect allows("at most {Int.max_value()} in a row with same c", "r1 r1")
  expect not allows("at least {Int.max_value()} between trials with same c", "r1 g1 r1")
}

test "the check agrees with the tests' own judge" (drawn: Drawn) {
  puzzle = drawn.puzzle()
  expect is_legal(puzzle.trials, puzzle.rules) == puzzle.allows(puzzle.trials)
}
