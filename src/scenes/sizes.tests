// What `check` says of a design's size.
import server/scenarios { run_command, write_file }
import /src/lists { accepted, affordable, full_rotation }
import /src/main { build_lists, report, saved, saved_lists, stroop, with_design }
import /src/model { Study }
import /src/recount { range_of }

test "check gives the size of a design" with scenarios {
  with_design(stroop, () => {
    expect run_command("check s/d") == report(
      "12 participants (2 groups x 3 item lists x 2 block orders)",
      blocks: "2",
      trials: "24",
    )
  })
}

test "check gives a range if the groups differ" with scenarios {
  with_design("between g: p, q\nwithin w in g = p: a\nwithin w in g = q: a, b, c", () => {
    expect run_command("check s/d").stdout.ends_with("Trials for each participant: 1 to 3\n")
  })
}

test "a group with a weight is still one group" with scenarios {
  with_design("between g: patients, controls*2\nwithin w: a, b\nblocks by w", () => {
    expect run_command("check s/d").stdout.lines()[0]
      == "Full rotation: 6 participants (3 places in 2 groups x 1 item list x 2 block orders)"
  })
}

test "a group's places multiply a rotation, and rounds multiply the blocks" with scenarios {
  design = """
    between group: patients, controls*2
    within task: read, name, judge
    within word: cat, dog
    blocks by task
    rounds 2
    """
  with_design(design, () => {
    expect run_command("check s/d") == report(
      "18 participants (3 places in 2 groups x 1 item list x 6 block orders)",
      blocks: "6",
      trials: "12",
    )
  })
}

test "groups that differ in their blocks share enough block orders for both" with scenarios {
  design = """
    between age: child, adult
    within task in age = child: read, name
    within task in age = adult: read, name, judge
    within word: cat, dog
    blocks by task
    block order latin
    """
  with_design(design, () => {
    expect run_command("check s/d") == report(
      "12 participants (2 groups x 1 item list x 6 block orders)",
      blocks: "2 to 3",
      trials: "4 to 6",
    )
  })
}

test "the sizes that check and balance.txt give are those of a full rotation's lists" (drawn: Study)
    with scenarios {
  study = accepted(affordable(drawn, 2000))
  rotation = full_rotation(study)
  groups = Set.of(rotation.map(rows => study.group(rows[0].levels))).size
  with_design(study.design(), () => {
    _ = build_lists("o", 1)
    checked = run_command("check s/d").stdout
    [sizes, blocks, trials] = checked.lines()[..3] else panic("check prints three lines")
    expect checked.lines()[3..].all(line => line.starts_with("Warning: some participants get "))
    expect sizes.starts_with("Full rotation: {rotation.size.with_commas()} participant")
    expect ["(", " "].any(before => sizes.contains("{before}{groups} group"))
    expect blocks.ends_with(
      ": " + range_of(rotation.map(rows => Set.of(rows.map(row => copy row.block)).size))
    )
    expect trials.ends_with(": " + range_of(rotation.map(rows => rows.size)))
    expect saved("o/balance.txt").lines()[2] == sizes
  })
}

// Work that's done again for each of a group's places takes this past a test's limit on time.
test "any study is quick to check and build with the largest weight that a group can have" (
  drawn: Study,
) with scenarios {
  study = accepted(affordable(drawn, 2000))
  weight = 1_000_000 / full_rotation(study).size
  design = study.design() + List.filled_by(6, number => "within more{number}: a, b\n").join("")
  with_design(design + "between extra: a", () => {
    write_file("heavy", design + "between extra: a*{weight}")
    checked = run_command("check heavy").stdout
    expect checked.lines()[1..] == run_command("check s/d").stdout.lines()[1..]

    expect run_command("build heavy --seed 1 --out heavy.out --participants 1").exit_code == 0
    expect saved_lists("heavy.out") == build_lists("o", 1)
  })
}
