// These tests run the real main on a simulated machine.
import server/scenarios {
  CommandResult, check_all_or_nothing, check_concurrent, read_file, run_command, write_file,
}
import ./catalog { Catalog, Primes }
import ./lexicon { Lexicon, read_trials, share_tables }
import ./lists { accepted, affordable, full_rotation, read_rows }
import ./model { Study }
import ./recount { range_of, read_tables, recount }

const stroop: [u8] = embed "../examples/stroop.design"

// The design is in the file s/d, and `words` is in the table words.csv beside it.
fn with_design(design: [u8], words: [u8] = [], scene: fn()) {
  scenarios.run(main, autostart: false, files: [("s/d", design), ("s/words.csv", words)], scene)
}

// What `check` prints. Any warnings end in a line break.
fn report(rotation: Str, blocks: Str, trials: Str, warnings: Str = "") -> CommandResult {
  CommandResult {
    stdout: """
      Full rotation: {rotation}
      Blocks for each participant: {blocks}
      Trials for each participant: {trials}
      {warnings}
      """,
  }
}

fn refused(exit_code: u8, message: Str) -> CommandResult {
  CommandResult { exit_code, stderr: "trials: {message}\n" }
}

// Both commands refuse the design with this message, and nothing is written.
fn expect_refused(message: Str) {
  expect run_command("check s/d") == refused(2, message)
  expect run_command("build s/d --seed 1 --out o --participants 1") == refused(2, message)
  expect read_file("o/design.txt") is none
}

fn saved(path: Str) -> Text { read_file(path) else panic("the file wasn't written") }

// Each participant's list in this folder, in order. There are none if it wasn't written.
fn saved_lists(folder: Str) -> List<Text> {
  roster = read_file("{folder}/participants.csv") else return []
  List.filled_by(
    roster.lines().size - 1,
    index => saved("{folder}/participant-{(index + 1).zero_pad(3)}.csv"),
  )
}

// Builds the design with seed 1, for these participants or a full rotation, and returns the lists.
fn build_lists(folder: Str, participants: Int? = none) -> List<Text> {
  option = if participants is some(count) { " --participants {count}" } else { "" }
  expect run_command("build s/d --seed 1 --out {folder}{option}").exit_code == 0
  lists = saved_lists(folder)
  expect participants is none or participants == lists.size
  lists
}

// Enough participants for several rotations of a small study, or for part of one of a larger.
type SampleSize = Int where 1 <= it <= 24

test "check gives the size of a design" with scenarios {
  with_design(stroop, () => {
    expect run_command("check s/d") == report(
      "12 participants (2 groups x 3 item lists x 2 block orders)",
      blocks: "2",
      trials: "24",
    )
  })
}

test "check gives a range if the groups differ" with scenarios {
  with_design("between g: p, q\nwithin w in g = p: a\nwithin w in g = q: a, b, c", () => {
    expect run_command("check s/d").stdout.ends_with("Trials for each participant: 1 to 3\n")
  })
}

test "a group with a weight is still one group" with scenarios {
  with_design("between g: patients, controls*2\nwithin w: a, b\nblocks by w", () => {
    expect run_command("check s/d").stdout.lines()[0]
      == "Full rotation: 6 participants (3 places in 2 groups x 1 item list x 2 block orders)"
  })
}

const too_many_trials = "the design passes the limit of 1,000,000 trials for a participant"
const too_many_people = "the design passes the limit of 1,000,000 participants in a full rotation"

fn two_level_factors(role: Str, count: Int) -> Text {
  List.filled_by(count, number => "{role} f{number}: a, b\n").join("")
}

test "a design with too many trials is refused" with scenarios {
  design = each(
    "within c: a, b\nrepeat 250001\nrounds 2",
    "within c: a, b\nrepeat 2000000000",
    "within w: a, b\nrepeat 1000000\nrounds 1000000",
    two_level_factors("within", 30),
  )
  with_design(design, () => expect_refused(too_many_trials))
}

test "a design with too many groups is refused" with scenarios {
  design = each("between g: a*2000000000, b\nwithin c: a, b", two_level_factors("between", 30))
  with_design(design, () => expect_refused(too_many_people))
}

test "a count that's too long to read is refused by its limit" with scenarios {
  huge = "99999999999999999999"
  (design, limit) = each(
    ("within c: a*{huge}", "trials for a participant"),
    ("repeat {huge}\nwithin c: a", "trials for a participant"),
    ("rounds {huge}\nwithin c: a", "trials for a participant"),
    ("between g: a*{huge}", "participants in a full rotation"),
  )
  with_design(design, () => {
    expect_refused("line 1: {huge} is too large for the limit of 1,000,000 {limit}")
  })
}

test "build refuses no participants, or too many" with scenarios {
  with_design(stroop, () => {
    count = each("0", "1000001", "2000000000", "99999999999999999999")
    expect run_command("build s/d --seed 1 --out o --participants {count}")
      == refused(2, "--participants must be at least 1 and at most 1,000,000 (see --help)")
    expect read_file("o/design.txt") is none
  })
}

test "a design that can't be read" with scenarios {
  with_design("within a: x\nblocks by b", () => {
    expect run_command("check s/d") == refused(2, "line 2: no factor named 'b' has been declared")
    expect run_command("check x") == refused(2, "\"x\": no such file or folder")
  })
}

test "a comma in a number is refused" with scenarios {
  (levels, number) = each(("valid*1,000, invalid*250", "1,000"), ("$500, $1,250.50", "$1,250.50"))
  with_design("within side: left, right\nwithin cue: {levels}\n", () => {
    expect_refused(
      "line 2: the comma in '{number}' may be part of a number, so drop the comma, quote the level "
        + "or put a space after the comma"
    )
  })
}

test "other commas beside digits are allowed" with scenarios {
  design = """
    within amount: $500, "$1,000"   # never above 1,000
    within soa: 50,75,1000
    within delay: 100, 200
    """
  with_design(design, () => {
    expect run_command("check s/d").stdout.ends_with("Trials for each participant: 12\n")
  })
}

test "build writes a list for each participant of a rotation" with scenarios {
  design = "within w: \"a, b\", c*2\nbetween g: p, q\nrounds 2\nat most 1 in a row with same w"
  with_design(design, () => {
    expect run_command("build s/d --seed 1 --out o")
      == CommandResult { stdout: "Wrote 2 trial lists.\n" }
    expect saved("o/participant-002.csv") == """
      participant,block,trial,w,g
      2,1,1,c,q
      2,1,2,"a, b",q
      2,1,3,c,q
      2,2,4,c,q
      2,2,5,"a, b",q
      2,2,6,c,q

      """
    expect read_file("o/participant-003.csv") is none
    expect saved("o/design.txt") == design
  })
}

test "a list depends on the seed and the participant, and not on how many there are"
    with scenarios {
  with_design(stroop, () => {
    _ = run_command("build s/d --seed 1 --out few --participants 2")
    _ = run_command("build s/d --seed 1 --out many --participants 14")
    _ = run_command("build s/d --seed 2 --out other --participants 2")
    expect saved("few/participant-002.csv") == saved("many/participant-002.csv")
    expect saved("few/participant-002.csv") != saved("other/participant-002.csv")
    expect saved("few/participant-002.csv")
      != saved("many/participant-014.csv").replace("\n14,", "\n2,")
  })
}

test "build writes the balance table and each participant's place" with scenarios {
  with_design("between g: p, q\nwithin w: a, b\nwithin c: x, y\nrotate w over c\nrepeat 3", () => {
    _ = run_command("build s/d --seed 7 --out o")
    expect saved("o/participants.csv")
      == "participant,group,item_list,block_order\n1,p,1,1\n2,q,1,1\n3,p,2,1\n4,q,2,1\n"
    expect saved("o/balance.txt") == """
      Seed: 7
      Participants: 4
      Full rotation: 4 participants (2 groups x 2 item lists x 1 block order)

      Trials in each condition
      g  c  participants  each has  in all
      p  x             2         3       6
      p  y             2         3       6
      q  x             2         3       6
      q  y             2         3       6

      Trials of each item in each of its conditions
      g  w  x  y
      p  a  3  3
      p  b  3  3
      q  a  3  3
      q  b  3  3

      """
  })
}

test "the balance table agrees with a recount of the saved lists" (
  drawn: Study,
  participants: SampleSize,
) with scenarios {
  study = accepted(affordable(drawn, 5000))
  with_design(study.design(), () => {
    lists = build_lists("o", participants).map(list => read_rows(list))
    balance = saved("o/balance.txt")
    expect read_tables(balance) == recount(study, lists, balance.contains("get 'form' unevenly"))
  })
}

test "the sizes that check and balance.txt give are those of a full rotation's lists" (drawn: Study)
    with scenarios {
  study = accepted(affordable(drawn, 2000))
  rotation = full_rotation(study)
  groups = Set.of(rotation.map(rows => study.group(rows[0].levels))).size
  with_design(study.design(), () => {
    _ = build_lists("o", 1)
    checked = run_command("check s/d").stdout
    [sizes, blocks, trials] = checked.lines()[..3] else panic("check prints three lines")
    expect checked.lines()[3..].all(line => line.starts_with("Warning: some participants get "))
    expect sizes.starts_with("Full rotation: {rotation.size.with_commas()} participant")
    expect ["(", " "].any(before => sizes.contains("{before}{groups} group"))
    expect blocks.ends_with(
      ": " + range_of(rotation.map(rows => Set.of(rows.map(row => copy row.block)).size))
    )
    expect trials.ends_with(": " + range_of(rotation.map(rows => rows.size)))
    expect saved("o/balance.txt").lines()[2] == sizes
  })
}

// Work that's done again for each of a group's places takes this past a test's limit on time.
test "any study is quick to check and build with the largest weight that a group can have" (
  drawn: Study,
) with scenarios {
  study = accepted(affordable(drawn, 2000))
  weight = 1_000_000 / full_rotation(study).size
  design = study.design() + List.filled_by(6, number => "within more{number}: a, b\n").join("")
  with_design(design + "between extra: a", () => {
    write_file("heavy", design + "between extra: a*{weight}")
    checked = run_command("check heavy").stdout
    expect checked.lines()[1..] == run_command("check s/d").stdout.lines()[1..]

    expect run_command("build heavy --seed 1 --out heavy.out --participants 1").exit_code == 0
    expect saved_lists("heavy.out") == build_lists("o", 1)
  })
}

test "any study is allowed up to the limit on trials, and refused past it" (drawn: Study)
    with scenarios {
  study = accepted(affordable(drawn, 2000))
  longest = full_rotation(study).map(rows => rows.size).max() else panic("a rotation isn't empty")
  weight = 1_000_000 / longest
  with_design(study.design() + "within extra: a*{weight}", () => {
    expect run_command("check s/d").stdout.lines()[2].ends_with(" {longest * weight}")
  })

  with_design(
    study.design() + "within extra: a*{weight + 1}",
    () => expect_refused(too_many_trials),
  )
}

test "any study is refused once its rotation is past the limit" (drawn: Study) with scenarios {
  study = accepted(affordable(drawn, 2000))
  weight = 1_000_000 / full_rotation(study).size
  with_design(
    study.design() + "between extra: a*{weight + 1}",
    () => expect_refused(too_many_people),
  )
}

test "asking for more participants changes no earlier list" (
  drawn: Study,
  participants: SampleSize,
  added: SampleSize,
) with scenarios {
  with_design(accepted(affordable(drawn, 2000)).design(), () => {
    earlier = build_lists("o", participants)
    expect build_lists("more", participants + added)[..participants] == earlier
    expect saved("more/participants.csv").starts_with(saved("o/participants.csv"))
  })
}

test "participants.csv tells item lists from block orders" with scenarios {
  with_design(
    "within w: a, b, c\nwithin n: 1, 2, 3\nrotate w over n\nwithin t: x, y\nblocks by t",
    () => {
      _ = run_command("build s/d --seed 1 --out o")
      places = saved("o/participants.csv")
      expect places.lines()[1..] == ["1,,1,1", "2,,2,2", "3,,3,1", "4,,1,2", "5,,2,1", "6,,3,2"]
      for place in places.lines()[1..] {
        [number, _, item_list, order] = place.split(',').list() else panic("a row has four cells")
        list = saved("o/participant-00{number}.csv")
        expect list.contains(",a,{item_list},")
        expect list.lines()[1].ends_with(if order == "1" { "x" } else { "y" })
      }
    },
  )
}

test "part of a rotation gets a warning" with scenarios {
  with_design(stroop, () => {
    result = run_command("build s/d --seed 1 --out o --participants 13")
    expect result.exit_code == 0
    expect result.stderr.starts_with("Warning: the last rotation has only 1 of its 12 participants")
    expect saved("o/balance.txt").contains(result.stderr)
  })
}

const giveaway = """
  within word: cat, table, dog, chair
  within answer in word = cat: yes
  within answer in word = table: no
  within answer in word = dog: yes
  within answer in word = chair: no
  within color: red, green
  rotate word over color
  """

const uneven_answer =
  "Warning: some participants get 'answer' unevenly across the conditions of 'word'.\n"

test "a color that gives away the answer gets a warning" with scenarios {
  with_design(giveaway, () => {
    expect run_command("check s/d") == report(
      "2 participants (1 group x 2 item lists x 1 block order)",
      blocks: "1",
      trials: "4",
      warnings: uneven_answer,
    )

    expect run_command("build s/d --seed 1 --out o --participants 4")
      == CommandResult { stdout: "Wrote 4 trial lists.\n", stderr: uneven_answer }
    expect saved("o/balance.txt").contains(uneven_answer)
    expect saved("o/balance.txt").ends_with("""
      Fewest to most trials that a participant has of each 'answer' in each condition
      answer     red   green
      yes     0 to 2  0 to 2
      no      0 to 2  0 to 2

      """)
  })
}

test "a word that a participant gets from two lists gets a warning" with scenarios {
  design = """
    within list: animals, food
    within word in list = animals: cat, lamb, dog, chicken
    within word in list = food: chicken, bread, lamb, rice
    within color: red, green
    rotate word over color
    """
  with_design(design, () => {
    expect run_command("check s/d") == report(
      "2 participants (1 group x 2 item lists x 1 block order)",
      blocks: "1",
      trials: "8",
      warnings: "Warning: some participants get these in more than one set of 'word': "
        + "lamb, chicken.\n",
    )
  })
}

test "the warnings are those of a full rotation's lists, however many are built" (
  lexicon: Lexicon,
  participants: SampleSize,
) with scenarios {
  with_design(lexicon.design(), () => {
    rotation = build_lists("all").map(list => read_trials(list))
    wanted = lexicon.warnings(rotation)
    checked = run_command("check s/d")
    expect checked.exit_code == 0 and checked.stderr == ""
    expect checked.stdout.lines()[3..].join("\n") == wanted.join("\n")

    built = run_command("build s/d --seed 1 --out o --participants {participants}")
    partial = Int(participants % rotation.size != 0)
    expect built.exit_code == 0
    expect built.stderr.lines()[partial..].join("\n") == wanted.join("\n")
    expect saved("o/balance.txt").cut_text("\n\n").0.lines()[3..] == built.stderr.lines()
  })
}

test "each uneven factor's table agrees with a recount of the saved lists" (
  lexicon: Lexicon,
  participants: SampleSize,
) with scenarios {
  with_design(lexicon.design(), () => {
    uneven = lexicon.uneven(build_lists("all").map(list => read_trials(list)))
    lists = build_lists("o", participants).map(list => read_trials(list))
    tables = read_tables(saved("o/balance.txt"), [
      "hand", "task", "list", "word", "color", "answer", "key",
    ])
    expect tables.map((title, entries) => (copy title, copy entries))[2..]
      == share_tables(uneven, lists)
  })
}

test "if one participant has no legal order, nobody gets a list" with scenarios {
  design =
    "between g: p, q\nwithin c in g = p: r, b\nwithin c in g = q: r*3, b\nnever c = r then c = r"
  with_design(design, () => {
    expect run_command("build s/d --seed 1 --out o") == refused(
      1,
      "participant 2, block 1: no order of its trials can keep the rule on line 4, "
        + "'never c = r then c = r'. Nothing was written.",
    )
    expect read_file("o/participant-001.csv") is none
  })
}

test "a search that runs out doesn't say that there's no order" with scenarios {
  with_design(stroop, () => {
    expect run_command("build s/d --seed 1 --out o --max-steps 5") == refused(
      1,
      "participant 1, block 1: no legal order was found in 5 steps, though there may be one. "
        + "Try a higher --max-steps, or change the rules. Nothing was written.",
    )
  })
}

const too_far_apart =
  "within word: cat, dog, cow\nrounds 2\nat least 3 between trials with same word"

test "check doesn't search, even if a rule holds across blocks" with scenarios {
  with_design(too_far_apart + " across blocks", () => {
    expect run_command("check s/d")
      == report("1 participant (1 group x 1 item list x 1 block order)", blocks: "2", trials: "6")
  })
}

test "a word doesn't come back too soon where the rounds meet" with scenarios {
  design = """
    within word: cat, dog, cow, pig, hen, fox, owl, bee
    within color: red, green
    rotate word over color
    rounds 10
    at least 2 between trials with same word across blocks
    """
  with_design(design, () => {
    expect run_command("build s/d --seed 1 --out o --participants 20")
      == CommandResult { stdout: "Wrote 20 trial lists.\n" }
    lists = saved_lists("o")
    expect lists.size == 20
    for list in lists {
      words = list.lines()[1..].map(row => row.split(',').list()[3])
      expect words.size == 80
      expect every at, word in words { not words[..at].last_items(2).has(word) }
    }

    expect saved("o/balance.txt").ends_with("with same word across blocks\n")
  })
}

test "rules across blocks that can be kept" with scenarios {
  design = each(
    too_far_apart + "\nat most 1 in a row with same word across blocks",
    "within blocks: across, down\nrounds 3\n"
      + "never blocks = across then blocks = across across blocks",
  )
  with_design(design, () => {
    expect run_command("build s/d --seed 1 --out o")
      == CommandResult { stdout: "Wrote 1 trial list.\n" }
  })
}

test "nothing carries from one participant to the next" with scenarios {
  with_design("within word: cat\nat most 1 in a row with same word across blocks", () => {
    expect run_command("build s/d --seed 1 --out o --participants 2")
      == CommandResult { stdout: "Wrote 2 trial lists.\n" }
  })
}

test "if two blocks can't keep a rule between them, nobody gets a list" with scenarios {
  with_design(too_far_apart + " across blocks", () => {
    expect run_command("build s/d --seed 1 --out o") == refused(
      1,
      "participant 1, block 2: no order of its trials and the previous block's can keep the rule "
        + "on line 3, 'at least 3 between trials with same word across blocks'. Nothing was written.",
    )
    expect read_file("o/participant-001.csv") is none
  })
}

test "if a block can't follow on, nobody gets a list" with scenarios {
  (others, rule, place) = each(
    (
      "within task: read\nwithin word: cat, dog\nrounds 3\n",
      "at most 5 in a row with task = read across blocks",
      "participant 1, block 3",
    ),
    (
      "within task: read, name\nwithin word: cat, dog\nblocks by task\n",
      "never task = name then task = read across blocks",
      "participant 2, block 2",
    ),
  )
  with_design(others + rule, () => {
    expect run_command("build s/d --seed 1 --out o") == refused(
      1,
      "{place}: no legal order was found in 20,000,000 steps that follows on from the earlier "
        + "blocks under the rule on line {others.count("\n") + 1}, '{rule}', though there may be "
        + "one. Try a higher --max-steps, or change the rules. Nothing was written.",
    )
    expect read_file("o/participant-001.csv") is none
  })
}

test "only a rule may end in across blocks" with scenarios {
  with_design("within word: cat, dog\nrepeat 2 across blocks", () => {
    expect run_command("check s/d")
      == refused(2, "line 2: expected the end of the line, but found 'across'")
  })
}

test "lists are never overwritten" with scenarios {
  with_design(stroop, () => {
    _ = run_command("build s/d --seed 1 --out o")
    first = saved("o/participant-001.csv")
    expect run_command("build s/d --seed 2 --out {each("o", "s/d")}")
      == refused(3, "--out has to be a new or empty folder. Nothing was written.")
    expect saved("o/participant-001.csv") == first
    expect saved("s/d").bytes == stroop
  })
}

const small = "between g: p, q\nwithin w: a, b, c, d"

test "whatever fails, there are all the lists or none" with scenarios {
  with_design(small, () => check_all_or_nothing("build s/d --seed 1 --out o"))
}

test "two builds at once don't mix their lists" with scenarios {
  command = "build s/d --out o --seed"
  with_design(small, () => check_concurrent("{command} 1", "{command} 2", busy: ["busy"]))
}

const colored_words =
  "within word from words.csv\nwithin color: red, green\nrotate word over color\n"

const exported =
  "\u{feff}word, answer,file,\r\ncat,yes,\"cat, grey.png\",\r\na*2,no,#2.png,\r\n,,,\r\n"
    + "dog,yes ,\"the \"\"dog\"\".png\",\r\n007,maybe,\"two\r\nlines\",\r\n"

test "items come from the table in the design's own folder" with scenarios {
  with_design(colored_words, exported, () => {
    write_file("words.csv", "word\nanother")
    expect run_command("check s/d") == report(
      "2 participants (1 group x 2 item lists x 1 block order)",
      blocks: "1",
      trials: "4",
      warnings: uneven_answer,
    )
  })
}

test "the design's folder may be the one that the command is run in" with scenarios {
  with_design(colored_words, exported, () => {
    write_file("d", colored_words)
    write_file("words.csv", exported)
    expect run_command("check d") == run_command("check s/d")
    expect run_command("build d --seed 1 --out here").exit_code == 0
    expect saved_lists("here") == build_lists("o")
  })
}

test "a list has each item's cells exactly as they were read" with scenarios {
  with_design(colored_words + "blocks by word\nblock order fixed", exported, () => {
    _ = run_command("build s/d --seed 1 --out o")
    expect saved("o/participant-001.csv") == """
      participant,block,trial,word,answer,file,color
      1,1,1,cat,yes,"cat, grey.png",red
      1,2,2,a*2,no,#2.png,green
      1,3,3,dog,yes,"the ""dog"".png",red
      1,4,4,007,maybe,"two\r\nlines",green

      """
  })
}

test "the saved folder alone gives the same files again" with scenarios {
  with_design(colored_words + `within take in word from "my takes.csv"`, exported, () => {
    takes = "take,word\n1,cat\n1,a*2\n2,dog\n3,007"
    write_file("s/my takes.csv", takes)
    expect run_command("build s/d --seed 1 --out o").exit_code == 0
    expect saved("o/words.csv") == exported and saved("o/my takes.csv") == takes

    for name in ["d", "words.csv", "my takes.csv"] { write_file("s/{name}", "spoiled") }
    expect run_command("build o/design.txt --seed 1 --out again").exit_code == 0
    for name in ["participant-001.csv", "participant-002.csv", "balance.txt", "words.csv"] {
      expect saved("again/{name}") == saved("o/{name}")
    }
  })
}

test "a table's items are nested, blocked and warned of" with scenarios {
  design = """
    within list: animals, food
    within word in list from words.csv
    within key in question = "": none
    within key in question = "Is it alive?": f
    within color: red, green
    rotate word over color
    blocks by list
    """
  rows =
    "list,word,question\nanimals,cat,Is it alive?\nfood,chicken,\nanimals,chicken,\nfood,bread,\n"
  with_design(design, rows, () => {
    expect run_command("check s/d") == report(
      "4 participants (1 group x 2 item lists x 2 block orders)",
      blocks: "2",
      trials: "4",
      warnings: "Warning: some participants get these in more than one set of 'word': chicken.\n",
    )
  })
}

test "a rule holds for a table's column" with scenarios {
  design = "within word from words.csv\nat most 1 in a row with same answer\n"
  with_design(design, "word,answer\ncat,yes\ndog,yes\ncow,yes\nlamp,no\n", () => {
    expect run_command("build s/d --seed 1 --out o") == refused(
      1,
      "participant 1, block 1: no order of its trials can keep the rule on line 2, "
        + "'at most 1 in a row with same answer'. Nothing was written.",
    )
  })
}

test "a mistake in a table is refused with the row that a spreadsheet shows" with scenarios {
  with_design(
    "within list: animals, food\nwithin word in list from words.csv\n",
    "word,list,answer\nchicken,animals,yes\n,,\nbread,food,\"no,\nnever\"\nchicken,food,no\n",
    () => expect_refused("words.csv, row 5: 'chicken' has a different 'answer' in row 2"),
  )
}

test "no-break spaces beside a cell's quotes are dropped" with scenarios {
  design = "within word from words.csv\nwithin key in gloss = \"a, b\": f, j\n"
  rows = "word,gloss\ncat,\u{a0}\"a, b\"\ndog,\"a, b\"\u{a0}\ncow, \u{a0}\"a, b\"\u{a0} \n"
  with_design(design, rows, () => {
    expect run_command("check s/d")
      == report("1 participant (1 group x 1 item list x 1 block order)", blocks: "1", trials: "6")
  })
}

test "a repeated row of headings is refused" with scenarios {
  with_design(
    "within word from words.csv\n",
    "\u{feff}word,answer\r\ncat,yes\r\n,\r\n\u{feff}word, answer\r\nlamp,no\r\n",
    () => expect_refused("words.csv, row 4: it repeats the headings"),
  )
}

test "a joined table is refused though its headings are marked, quoted and wrapped" with scenarios {
  with_design(
    "within side: left\nwithin word from words.csv\n",
    "word,prime when side = left\r\nnurse,doctor\r\n"
      + "\u{feff}\"word\",\"prime when\nside = left\"\r\nbutter,bread\r\n",
    () => expect_refused("words.csv, row 3: it repeats the headings"),
  )
}

test "a row with only some of the headings is an item, and so is a lone column's" with scenarios {
  design = "within word from words.csv\nwithin cue from cues.csv\n"
  with_design(design, "word,\ncat,\nword,\nlamp,\n", () => {
    write_file("s/cues.csv", "cue,side\ncue,left\narrow,side\n")
    expect run_command("check s/d").stdout.ends_with("Trials for each participant: 6\n")
  })
}

test "a table that can't be read" with scenarios {
  with_design("within word from words.csv", concat(["word\ncaf", [0xe9]]), () => {
    expect_refused(`words.csv: can't read "s/words.csv": it isn't UTF-8 text`)
    write_file("s/d", "within word from x.csv")
    expect_refused(`x.csv: can't read "s/x.csv": no such file or folder`)
  })
}

test "a table is named without a folder" with scenarios {
  name = each("./words.csv", "../s/words.csv", "/s/words.csv", `s\words.csv`, "..", ".")
  with_design("within word from {name}", "word\ncat", () => {
    expect_refused("{name}: a table goes beside the design, and is named without a folder")
  })
}

test "a table can't have a name that build could write" with scenarios {
  name = each(
    "Participants.csv",
    "design.txt",
    "BALANCE.TXT",
    "participant-001.csv",
    "Participant-1000000.CSV",
  )
  with_design("within face from {name}", () => {
    write_file("s/{name}", "face,age\nf1,young\nf2,old\n")
    expect_refused("{name}: build could write a file of that name, so use another")
  })
}

test "a table may have any other name" with scenarios {
  name = each(
    "participant-1.csv",
    "participant-000.csv",
    "participant-0001.csv",
    "participant-1000001.csv",
    "001.csv",
    "design.csv",
    ".git",
    "a: \"é\"\t*.csv ",
  )
  with_design("within face from \"{name.replace("\"", "\"\"")}\"", () => {
    write_file("s/{name}", "face\nf1")
    expect run_command("build s/d --seed 1 --out o").exit_code == 0
    expect saved("o/{name}") == "face\nf1"
  })
}

test "whatever fails, the lists are saved with their table or not at all" with scenarios {
  with_design(colored_words, exported, () => check_all_or_nothing("build s/d --seed 1 --out o"))
}

// Enough participants for any catalog's rotation.
const catalog_build = "--seed 1 --participants 4 --max-steps 20000"

// The design s/d gives the same as s/typed, apart from its lists, which are left in o and typed.
fn expect_same_reports() {
  checked = run_command("check s/d")
  expect checked.exit_code == 0 and checked == run_command("check s/typed")
  expect run_command("build s/d --out o {catalog_build}")
    == run_command("build s/typed --out typed {catalog_build}")
  for name in ["balance.txt", "participants.csv"] {
    expect read_file("o/{name}") == read_file("typed/{name}")
  }

  expect saved_lists("o").size is 0 | 4  // Its rule may have no legal order.
}

test "a table gives the same lists, warnings and balance as typing it out" (catalog: Catalog)
    with scenarios {
  with_design(catalog.design(), catalog.csv(), () => {
    write_file("s/typed", catalog.typed_out())
    expect_same_reports()
    expect saved_lists("o") == saved_lists("typed")
  })
}

const priming = """
  within type: target, filler
  within relation in type = target: related, unrelated
  within relation in type = filler: none
  within word in type from words.csv
  rotate word over relation
  at most 1 in a row with same answer
  """

const primed_words = """
  word,type,prime when relation = related,prime when relation = unrelated,prime when relation = none,answer
  nurse,target,doctor,bread,,yes
  blick,filler,,,lamp,no
  butter,target,bread,doctor,,yes
  flirp,filler,,,"well, well",no
  """

// A list's rows without their numbers, sorted.
fn trials_in(path: Str) -> List<Text> {
  saved(path).lines()[1..].map(line => line.split(',').list()[3..].join(",")).sorted()
}

test "each trial gets its item's prime for its own condition" with scenarios {
  with_design(priming, primed_words, () => {
    expect run_command("build s/d --seed 1 --out o")
      == CommandResult { stdout: "Wrote 2 trial lists.\n" }
    expect saved("o/participant-001.csv").lines()[0]
      == "participant,block,trial,type,relation,word,answer,prime"

    fillers: List<Text> = ["filler,none,blick,no,lamp", `filler,none,flirp,no,"well, well"`]
    expect trials_in("o/participant-001.csv")
      == fillers + ["target,related,nurse,yes,doctor", "target,unrelated,butter,yes,doctor"]
    expect trials_in("o/participant-002.csv")
      == fillers + ["target,related,butter,yes,bread", "target,unrelated,nurse,yes,bread"]
    expect run_command("check o/design.txt")
      == report("2 participants (1 group x 2 item lists x 1 block order)", blocks: "1", trials: "4")
  })
}

test "wrapped when headings make one column" with scenarios {
  design = """
    within relation: related, unrelated, neutral, identical, none
    within word from words.csv
    blocks by relation
    block order fixed
    """
  rows = "word,\"prime word\nwhen relation = related\",\"prime\r\nword when relation = unrelated\","
    + "\"prime word when\nrelation = neutral\",prime word\u{a0}when relation = identical,"
    + "prime word when relation = none\nnurse,doctor,bread,xxxx,nurse,\n"
  with_design(design, rows, () => {
    expect run_command("build s/d --seed 1 --out o")
      == CommandResult { stdout: "Wrote 1 trial list.\n" }
    expect saved("o/participant-001.csv") == """
      participant,block,trial,relation,word,prime word
      1,1,1,related,nurse,doctor
      1,2,2,unrelated,nurse,bread
      1,3,3,neutral,nurse,xxxx
      1,4,4,identical,nurse,nurse
      1,5,5,none,nurse,

      """
  })
}

test "a when heading may be wrapped inside the quotes of a factor or a level" with scenarios {
  design = "within \"prime type\": \"same word\", other\nwithin word from words.csv\n"
  rows = "word,\"prime when \"\"prime\ntype\"\" = \"\"same\r\nword\"\"\","
    + "\"prime when \"\"prime type\"\" = other\"\nnurse,nurse,bread\nbutter,butter,doctor\n"
  with_design(design, rows, () => {
    expect run_command("check s/d")
      == report("1 participant (1 group x 1 item list x 1 block order)", blocks: "1", trials: "4")
  })
}

const versions = """
  between version: old, new
  within relation: related, unrelated
  within word from words.csv
  rotate word over relation
  """

test "a trial that fits no column, or several, is refused even if its list isn't asked for"
    with scenarios {
  (second, message) = each(
    (
      "relation = unrelated and version = old",
      "no 'prime' column fits the trials with version = new and relation = unrelated",
    ),
    (
      "version = old",
      "more than one 'prime' column fits the trials with version = old and relation = related: 'prime when relation = related', 'prime when version = old'",
    ),
  )
  rows = "word,prime when relation = related,prime when {second}\nnurse,doctor,bread\nbutter,bread,doctor\n"
  with_design(versions, rows, () => expect_refused("words.csv: {message}"))
}

test "when columns come after all the factors, in the order first headed, from any table"
    with scenarios {
  design = "within word from words.csv\nwithin face from faces.csv\nwithin c: x, y\nblocks by c"
  with_design(design, "z when c = y,word,a when c = x,z when c = x\n1,cat,2,3", () => {
    write_file("s/faces.csv", "face,m when word = cat,a when c = y,age\nf1,4,5,old")
    _ = run_command("build s/d --seed 1 --out o")
    expect saved("o/participant-001.csv") == """
      participant,block,trial,word,face,age,c,z,a,m
      1,1,1,cat,f1,old,x,3,2,4
      1,2,2,cat,f1,old,y,1,5,4

      """
  })
}

test "each trial has its own row's cells, and a when column changes nothing else" (
  catalog: Catalog,
  primes: Primes,
) with scenarios {
  with_design(catalog.design(), catalog.primed_csv(primes), () => {
    write_file("s/typed", catalog.typed_out())
    expect_same_reports()
    lists = saved_lists("o")
    for index, typed in saved_lists("typed") {
      var wanted = read_trials(typed)
      for edit trial in wanted {
        word = trial.get("word")?.trim_prefix("w").to_int() else panic("a word is numbered")
        (answer, file) = catalog.cells[word]
        (red, green) = primes[word]
        trial["answer"] = answer.text
        trial["file"] = file.text
        trial["prime"] = if trial.get("color") == "red" { red.text } else { green.text }
      }

      expect read_trials(lists[index]) == wanted
    }
  })
}
