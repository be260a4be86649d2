import ./lists { spell }
import ./parse { parse }
import ./plan { Plan }
import ./puzzles { Drawn, DrawnRule, LeadIn, Level, Puzzle, as_trials }
import ./session { Stuck }

test "each kind of rule carries on into the next block" {
  design = each(
    "within w: a, b, c, d, e\nat least 4 between trials with same w",
    "within w: a, b\nat most 1 in a row with same w",
  )
  expect Set.of(spell(design + " across blocks\nrounds 9", each(1..=5))).size == 1

  text = spell("within w: a, b, c\nrounds 99\nnever w = a then w = b across blocks").join("")
  expect text.contains("ba") and not text.contains("ab")
}

test "a run or a gap reaches back through several short blocks" {
  design = "within w: a, b, c\nwithin t: x\nblocks by w\nrounds 3\n"
  expect spell(design + "at most 9 in a row with same t across blocks").size == 9
  expect spell(design + "at most 8 in a row with same t across blocks") fails Stuck { block: 9, .. }

  expect spell(design + "at least 2 between trials with same w across blocks").size == 9
  expect spell(design + "at least 3 between trials with same w across blocks") fails Stuck {
    block: 4,
    ..,
  }
}

test "a rule without the ending starts afresh beside one that has it" {
  design = "within w: a, b, c\nrounds 50\nat least 3 between trials with same w\n"
  blocks = spell(design + "at most 1 in a row with same w across blocks")
  expect every at in 1..50 { blocks[at][0] != blocks[at - 1][2] }
  expect any at in 1..50 { blocks[at][0] == blocks[at - 1][1] }
}

test "a limit can be far longer than the list" {
  design = "within w: a, b\nrounds 3\n"
  expect spell(design + "at most {Int.max_value()} in a row with same w across blocks").size == 3
  expect spell(
    design + "at least {Int.max_value()} between trials with same w across blocks"
  ) fails Stuck { block: 2, obstacle: :impossible_pair(Rule { line: 3, .. }), .. }
}

test "a run is followed back only as far as it goes" {
  likeness = each("same w", "w = a")
  plan =
    Plan(parse("within w: b, a*2\nrounds 9\nat most 99 in a row with {likeness} across blocks"))
  expect lead_in(plan.blocks(plan.seat(1)), plan.design.rules).size == 2
}

test "a block that has no order even by itself is still said to have none" {
  design = "within t: x, y\nwithin c in t = x: b\nwithin c in t = y: r*3, g\nblocks by t\n"
  expect spell(design + "at most 1 in a row with same c across blocks") fails Stuck {
    block: 2,
    obstacle: :impossible_block(some(Rule { line: 5, .. })),
    ..,
  }

  expect spell(
    design + "never c = r then c = g across blocks\nnever c = g then c = r"
  ) fails Stuck { block: 2, obstacle: :impossible_block(none), .. }
}

test "a block that runs out of steps after its lead-in isn't said to have no order" {
  design = """
    within t: x, y
    within c in t = x: r
    within c in t = y: r*50, g*50
    blocks by t
    at most 1 in a row with same c across blocks
    """
  expect spell(design).size == 2
  expect spell(design, max_steps: 99) fails Stuck { block: 2, obstacle: :out_of_steps(99), .. }
}

test "a block is arranged anew if the next can't follow on from it" {
  design = "within c: r*3, g\nrounds 2\nat most 2 in a row with same c across blocks"
  expect spell(design, each(1..=20)) == ["rrgr", "rgrr"]
}

// The last block can follow on only if the first one starts with cat.
test "the search goes back as far as the block that's to blame" {
  design = """
    within t: a, b, c, d, e, f
    within w in t = a: cat, dog
    within w in t = b: hen
    within w in t = c: hen
    within w in t = d: hen
    within w in t = e: hen
    within w in t = f: cat
    blocks by t
    block order fixed
    at least 5 between trials with w = cat across blocks
    """
  expect spell(design, each(1..=10)).size == 6
}

// The first block of each round has to end in d.
const one_way_out = """
  within w: a, b, c, d
  within t: x, y
  blocks by t
  never w = a and t = x then t = y across blocks
  never w = b and t = x then t = y across blocks
  never w = c and t = x then t = y across blocks
  """

test "a long list gets past a dead end in every round" {
  for round in spell(one_way_out + "\nrounds 500").chunks(2) { expect round[0].ends_with("d") }
}

test "going back takes steps, and a higher limit changes no list" {
  design = one_way_out + "\nrounds 2"
  var found = 0, stopped = 0
  for seed in 1..=20 {
    for max_steps in 2000..40_000 by 1000 {
      blocks = spell(design, seed, max_steps) catch _ {
        stopped += 1
        continue
      }

      found += 1
      expect blocks == spell(design, seed)
    }
  }

  expect found > 100 and stopped > 100
}

test "a few short blocks get a list just when trying them all finds one" (
  drawn: [List<(Level, Level)>; 3],
  limits: (DrawnRule, DrawnRule),
  is_second_carried: Bool,
  seed: u8,
) {
  trials = drawn.map(own => as_trials(own.first_items(3))).filter(own => not own.is_empty())
  rules = Drawn { trials: [], rules: [limits.0, limits.1] }.puzzle()
    .after(LeadIn { trials: [], is_across_blocks: [true, is_second_carried, false] }).rules
  start = Puzzle { trials: [], rules }
  planned = trials.map(own => Block { levels: [], trials: own })
  var rng = random.new(seed)
  blocks = arrange_blocks(planned, rules, edit rng, 10_000_000) catch unfinished {
    expect start.can_lead_into(trials[..unfinished.block - 1])
    expect not start.can_lead_into(trials[..unfinished.block])
    alone = Puzzle { trials: trials[unfinished.block - 1], rules }
    expect unfinished.obstacle is not :out_of_steps(_)
    expect (unfinished.obstacle is :impossible_block(_)) == not alone.has_legal_order()
    if unfinished.obstacle is :impossible_pair(rule) {
      expect rules.has(rule) and rule.is_across_blocks
      expect not Puzzle { trials: [], rules: [rule] }.can_lead_into(
        trials[..unfinished.block].last_items(2)
      )
    }

    return
  }

  for at, block in blocks {
    earlier = blocks[..at].flat_map(own => own.trials)
    expect Puzzle { lead_in: earlier, trials: block.trials, rules }.allows(block.trials)
  }
}
