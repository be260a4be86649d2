// Items that come from a table, and the mistakes in one.
import server/scenarios { read_file, run_command, write_file }
import /src/catalog { Catalog }
import /src/main { expect_refused, refused, report, saved, saved_lists, with_design }

pub const colored_words =
  "within word from words.csv\nwithin color: red, green\nrotate word over color\n"

pub const exported =
  "\u{feff}word, answer,file,\r\ncat,yes,\"cat, grey.png\",\r\na*2,no,#2.png,\r\n,,,\r\n"
    + "dog,yes ,\"the \"\"dog\"\".png\",\r\n007,maybe,\"two\r\nlines\",\r\n"

// Enough participants for any catalog's rotation.
const catalog_build = "--seed 1 --participants 4 --max-steps 20000"

// The design s/d gives the same as s/typed, apart from its lists, which are left in o and typed.
pub fn expect_same_reports() {
  checked = run_command("check s/d")
  expect checked.exit_code == 0 and checked == run_command("check s/typed")
  expect run_command("build s/d --out o {catalog_build}")
    == run_command("build s/typed --out typed {catalog_build}")
  for name in ["balance.txt", "participants.csv"] {
    expect read_file("o/{name}") == read_file("typed/{name}")
  }

  expect saved_lists("o").size is 0 | 4  // Its rule may have no legal order.
}

test "a list has each item's cells exactly as they were read" with scenarios {
  with_design(colored_words + "blocks by word\nblock order fixed", exported, () => {
    _ = run_command("build s/d --seed 1 --out o")
    expect saved("o/participant-001.csv") == """
      participant,block,trial,word,answer,file,color
      1,1,1,cat,yes,"cat, grey.png",red
      1,2,2,a*2,no,#2.png,green
      1,3,3,dog,yes,"the ""dog"".png",red
      1,4,4,007,maybe,"two\r\nlines",green

      """
  })
}

test "a table's items are nested, blocked and warned of" with scenarios {
  design = """
    within list: animals, food
    within word in list from words.csv
    within key in question = "": none
    within key in question = "Is it alive?": f
    within color: red, green
    rotate word over color
    blocks by list
    """
  rows =
    "list,word,question\nanimals,cat,Is it alive?\nfood,chicken,\nanimals,chicken,\nfood,bread,\n"
  with_design(design, rows, () => {
    expect run_command("check s/d") == report(
      "4 participants (1 group x 2 item lists x 2 block orders)",
      blocks: "2",
      trials: "4",
      warnings: "Warning: some participants get these in more than one set of 'word': chicken.\n",
    )
  })
}

test "a rule holds for a table's column" with scenarios {
  design = "within word from words.csv\nat most 1 in a row with same answer\n"
  with_design(design, "word,answer\ncat,yes\ndog,yes\ncow,yes\nlamp,no\n", () => {
    expect run_command("build s/d --seed 1 --out o") == refused(
      1,
      "participant 1, block 1: no order of its trials can keep the rule on line 2, "
        + "'at most 1 in a row with same answer'. Nothing was written.",
    )
  })
}

test "a mistake in a table is refused with the row that a spreadsheet shows" with scenarios {
  with_design(
    "within list: animals, food\nwithin word in list from words.csv\n",
    "word,list,answer\nchicken,animals,yes\n,,\nbread,food,\"no,\nnever\"\nchicken,food,no\n",
    () => expect_refused("words.csv, row 5: 'chicken' has a different 'answer' in row 2"),
  )
}

test "no-break spaces beside a cell's quotes are dropped" with scenarios {
  design = "within word from words.csv\nwithin key in gloss = \"a, b\": f, j\n"
  rows = "word,gloss\ncat,\u{a0}\"a, b\"\ndog,\"a, b\"\u{a0}\ncow, \u{a0}\"a, b\"\u{a0} \n"
  with_design(design, rows, () => {
    expect run_command("check s/d")
      == report("1 participant (1 group x 1 item list x 1 block order)", blocks: "1", trials: "6")
  })
}

test "a repeated row of headings is refused" with scenarios {
  with_design(
    "within word from words.csv\n",
    "\u{feff}word,answer\r\ncat,yes\r\n,\r\n\u{feff}word, answer\r\nlamp,no\r\n",
    () => expect_refused("words.csv, row 4: it repeats the headings"),
  )
}

test "a joined table is refused though its headings are marked, quoted and wrapped" with scenarios {
  with_design(
    "within side: left\nwithin word from words.csv\n",
    "word,prime when side = left\r\nnurse,doctor\r\n"
      + "\u{feff}\"word\",\"prime when\nside = left\"\r\nbutter,bread\r\n",
    () => expect_refused("words.csv, row 3: it repeats the headings"),
  )
}

test "a row with only some of the headings is an item, and so is a lone column's" with scenarios {
  design = "within word from words.csv\nwithin cue from cues.csv\n"
  with_design(design, "word,\ncat,\nword,\nlamp,\n", () => {
    write_file("s/cues.csv", "cue,side\ncue,left\narrow,side\n")
    expect run_command("check s/d").stdout.ends_with("Trials for each participant: 6\n")
  })
}

test "a table gives the same lists, warnings and balance as typing it out" (catalog: Catalog)
    with scenarios {
  with_design(catalog.design(), catalog.csv(), () => {
    write_file("s/typed", catalog.typed_out())
    expect_same_reports()
    expect saved_lists("o") == saved_lists("typed")
  })
}
