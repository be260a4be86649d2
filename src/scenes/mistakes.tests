// How a mistake in a design reaches the user. parse.tests has each kind of mistake.
import server/scenarios { run_command }
import /src/main { expect_refused, refused, with_design }

test "a design that can't be read" with scenarios {
  with_design("within a: x\nblocks by b", () => {
    expect run_command("check s/d") == refused(2, "line 2: no factor named 'b' has been declared")
    expect run_command("check x") == refused(2, "\"x\": no such file or folder")
  })
}

test "a comma in a number is refused" with scenarios {
  (levels, number) = each(("valid*1,000, invalid*250", "1,000"), ("$500, $1,250.50", "$1,250.50"))
  with_design("within side: left, right\nwithin cue: {levels}\n", () => {
    expect_refused(
      "line 2: the comma in '{number}' may be part of a number, so drop the comma, quote the level "
        + "or put a space after the comma"
    )
  })
}

test "other commas beside digits are allowed" with scenarios {
  design = """
    within amount: $500, "$1,000"   # never above 1,000
    within soa: 50,75,1000
    within delay: 100, 200
    """
  with_design(design, () => {
    expect run_command("check s/d").stdout.ends_with("Trials for each participant: 12\n")
  })
}

test "only a rule may end in across blocks" with scenarios {
  with_design("within word: cat, dog\nrepeat 2 across blocks", () => {
    expect run_command("check s/d")
      == refused(2, "line 2: expected the end of the line, but found 'across'")
  })
}

test "items have to fill their conditions, counting the weights" with scenarios {
  design = """
    within word: cat, dog, cow, pig, hen, fox
    within cue: valid*3, invalid
    rotate word over cue
    """
  with_design(design, () => {
    expect_refused(
      "line 3: 'word' has 6 items, but needs a multiple of 4 to fill its conditions evenly"
    )
  })
}
