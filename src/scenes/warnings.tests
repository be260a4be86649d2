// The warnings that both commands give, and the tables of uneven factors.
import server/scenarios { CommandResult, run_command }
import /src/lexicon { Lexicon, read_trials, share_tables }
import /src/main { SampleSize, build_lists, report, saved, stroop, uneven_answer, with_design }
import /src/recount { read_tables }

const giveaway = """
  within word: cat, table, dog, chair
  within answer in word = cat: yes
  within answer in word = table: no
  within answer in word = dog: yes
  within answer in word = chair: no
  within color: red, green
  rotate word over color
  """

test "part of a rotation gets a warning" with scenarios {
  with_design(stroop, () => {
    result = run_command("build s/d --seed 1 --out o --participants 13")
    expect result.exit_code == 0
    expect result.stderr.starts_with("Warning: the last rotation has only 1 of its 12 participants")
    expect saved("o/balance.txt").contains(result.stderr)
  })
}

test "a color that gives away the answer gets a warning" with scenarios {
  with_design(giveaway, () => {
    expect run_command("check s/d") == report(
      "2 participants (1 group x 2 item lists x 1 block order)",
      blocks: "1",
      trials: "4",
      warnings: uneven_answer,
    )

    expect run_command("build s/d --seed 1 --out o --participants 4")
      == CommandResult { stdout: "Wrote 4 trial lists.\n", stderr: uneven_answer }
    expect saved("o/balance.txt").contains(uneven_answer)
    expect saved("o/balance.txt").ends_with("""
      Fewest to most trials that a participant has of each 'answer' in each condition
      answer     red   green
      yes     0 to 2  0 to 2
      no      0 to 2  0 to 2

      """)
  })
}

test "a word that a participant gets from two lists gets a warning" with scenarios {
  design = """
    within list: animals, food
    within word in list = animals: cat, lamb, dog, chicken
    within word in list = food: chicken, bread, lamb, rice
    within color: red, green
    rotate word over color
    """
  with_design(design, () => {
    expect run_command("check s/d") == report(
      "2 participants (1 group x 2 item lists x 1 block order)",
      blocks: "1",
      trials: "8",
      warnings: "Warning: some participants get these in more than one set of 'word': "
        + "lamb, chicken.\n",
    )
  })
}

test "the warnings are those of a full rotation's lists, however many are built" (
  lexicon: Lexicon,
  participants: SampleSize,
) with scenarios {
  with_design(lexicon.design(), () => {
    rotation = build_lists("all").map(list => read_trials(list))
    wanted = lexicon.warnings(rotation)
    checked = run_command("check s/d")
    expect checked.exit_code == 0 and checked.stderr == ""
    expect checked.stdout.lines()[3..].join("\n") == wanted.join("\n")

    built = run_command("build s/d --seed 1 --out o --participants {participants}")
    partial = Int(participants % rotation.size != 0)
    expect built.exit_code == 0
    expect built.stderr.lines()[partial..].join("\n") == wanted.join("\n")
    expect saved("o/balance.txt").cut_text("\n\n").0.lines()[3..] == built.stderr.lines()
  })
}

test "each uneven factor's table agrees with a recount of the saved lists" (
  lexicon: Lexicon,
  participants: SampleSize,
) with scenarios {
  with_design(lexicon.design(), () => {
    uneven = lexicon.uneven(build_lists("all").map(list => read_trials(list)))
    lists = build_lists("o", participants).map(list => read_trials(list))
    tables = read_tables(saved("o/balance.txt"), [
      "hand", "task", "list", "word", "color", "answer", "key",
    ])
    expect tables.map((title, entries) => (copy title, copy entries))[2..]
      == share_tables(uneven, lists)
  })
}
