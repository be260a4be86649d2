// Order rules within and across blocks, and what `build` says when it finds no order.
import server/scenarios { CommandResult, read_file, run_command }
import /src/main { refused, report, saved, saved_lists, stroop, with_design }

const too_far_apart =
  "within word: cat, dog, cow\nrounds 2\nat least 3 between trials with same word"

test "if one participant has no legal order, nobody gets a list" with scenarios {
  design =
    "between g: p, q\nwithin c in g = p: r, b\nwithin c in g = q: r*3, b\nnever c = r then c = r"
  with_design(design, () => {
    expect run_command("build s/d --seed 1 --out o") == refused(
      1,
      "participant 2, block 1: no order of its trials can keep the rule on line 4, "
        + "'never c = r then c = r'. Nothing was written.",
    )
    expect read_file("o/participant-001.csv") is none
  })
}

test "a search that runs out doesn't say that there's no order" with scenarios {
  runs = "within color: red, green\nrepeat 20\nat most 2 in a row with same color\n"
  with_design(each(stroop, runs.bytes), () => {
    expect run_command("build s/d --seed 1 --out o --max-steps 5") == refused(
      1,
      "participant 1, block 1: no legal order was found in 5 steps, though there may be one. "
        + "Try a higher --max-steps, or change the rules. Nothing was written.",
    )
  })
}

test "check doesn't search, even if a rule holds across blocks" with scenarios {
  with_design(too_far_apart + " across blocks", () => {
    expect run_command("check s/d")
      == report("1 participant (1 group x 1 item list x 1 block order)", blocks: "2", trials: "6")
  })
}

test "a word doesn't come back too soon where the rounds meet" with scenarios {
  design = """
    within word: cat, dog, cow, pig, hen, fox, owl, bee
    within color: red, green
    rotate word over color
    rounds 10
    at least 2 between trials with same word across blocks
    """
  with_design(design, () => {
    expect run_command("build s/d --seed 1 --out o --participants 20")
      == CommandResult { stdout: "Wrote 20 trial lists.\n" }
    lists = saved_lists("o")
    expect lists.size == 20
    for list in lists {
      words = list.lines()[1..].map(row => row.split(',').list()[3])
      expect words.size == 80
      expect every at, word in words { not words[..at].last_items(2).has(word) }
    }

    expect saved("o/balance.txt").ends_with("with same word across blocks\n")
  })
}

test "rules across blocks that can be kept" with scenarios {
  design = each(
    too_far_apart + "\nat most 1 in a row with same word across blocks",
    "within blocks: across, down\nrounds 3\n"
      + "never blocks = across then blocks = across across blocks",
  )
  with_design(design, () => {
    expect run_command("build s/d --seed 1 --out o")
      == CommandResult { stdout: "Wrote 1 trial list.\n" }
  })
}

test "nothing carries from one participant to the next" with scenarios {
  with_design("within word: cat\nat most 1 in a row with same word across blocks", () => {
    expect run_command("build s/d --seed 1 --out o --participants 2")
      == CommandResult { stdout: "Wrote 2 trial lists.\n" }
  })
}

test "if two blocks can't keep a rule between them, nobody gets a list" with scenarios {
  with_design(too_far_apart + " across blocks", () => {
    expect run_command("build s/d --seed 1 --out o") == refused(
      1,
      "participant 1, block 2: no order of its trials and the previous block's can keep the rule "
        + "on line 3, 'at least 3 between trials with same word across blocks'. Nothing was written.",
    )
    expect read_file("o/participant-001.csv") is none
  })
}

test "if a block can't follow on, nobody gets a list" with scenarios {
  (others, rule, stuck_at) = each(
    (
      "within task: read\nwithin word: cat, dog\nrounds 3\n",
      "at most 5 in a row with task = read across blocks",
      "participant 1, block 3",
    ),
    (
      "within task: read, name\nwithin word: cat, dog\nblocks by task\n",
      "never task = name then task = read across blocks",
      "participant 2, block 2",
    ),
  )
  with_design(others + rule, () => {
    expect run_command("build s/d --seed 1 --out o") == refused(
      1,
      "{stuck_at}: no legal order was found in 20,000,000 steps that follows on from the earlier "
        + "blocks under the rule on line {others.count("\n") + 1}, '{rule}', though there may be "
        + "one. Try a higher --max-steps, or change the rules. Nothing was written.",
    )
    expect read_file("o/participant-001.csv") is none
  })
}
