// Where a table is read from, what it may be named, and its copy in the saved folder.
import server/scenarios { check_all_or_nothing, run_command, write_file }
import /src/main {
  build_lists, expect_refused, report, saved, saved_lists, uneven_answer, with_design,
}
import ./tables { colored_words, exported }

test "items come from the table in the design's own folder" with scenarios {
  with_design(colored_words, exported, () => {
    write_file("words.csv", "word\nanother")
    expect run_command("check s/d") == report(
      "2 participants (1 group x 2 item lists x 1 block order)",
      blocks: "1",
      trials: "4",
      warnings: uneven_answer,
    )
  })
}

test "the design's folder may be the one that the command is run in" with scenarios {
  with_design(colored_words, exported, () => {
    write_file("d", colored_words)
    write_file("words.csv", exported)
    expect run_command("check d") == run_command("check s/d")
    expect run_command("build d --seed 1 --out here").exit_code == 0
    expect saved_lists("here") == build_lists("o")
  })
}

test "a table that can't be read" with scenarios {
  with_design("within word from words.csv", concat(["word\ncaf", [0xe9]]), () => {
    expect_refused(`words.csv: can't read "s/words.csv": it isn't UTF-8 text`)
    write_file("s/d", "within word from x.csv")
    expect_refused(`x.csv: can't read "s/x.csv": no such file or folder`)
  })
}

test "a table is named without a folder" with scenarios {
  name = each("./words.csv", "../s/words.csv", "/s/words.csv", `s\words.csv`, "..", ".")
  with_design("within word from {name}", "word\ncat", () => {
    expect_refused("{name}: a table goes beside the design, and is named without a folder")
  })
}

test "a table can't have a name that build could write" with scenarios {
  name = each(
    "Participants.csv",
    "design.txt",
    "BALANCE.TXT",
    "participant-001.csv",
    "Participant-1000000.CSV",
  )
  with_design("within face from {name}", () => {
    write_file("s/{name}", "face,age\nf1,young\nf2,old\n")
    expect_refused("{name}: build could write a file of that name, so use another")
  })
}

test "a table may have any other name" with scenarios {
  name = each(
    "participant-1.csv",
    "participant-000.csv",
    "participant-0001.csv",
    "participant-1000001.csv",
    "001.csv",
    "design.csv",
    ".git",
    "a: \"é\"\t*.csv ",
  )
  with_design("within face from \"{name.replace("\"", "\"\"")}\"", () => {
    write_file("s/{name}", "face\nf1")
    expect run_command("build s/d --seed 1 --out o").exit_code == 0
    expect saved("o/{name}") == "face\nf1"
  })
}

test "the saved folder alone gives the same files again" with scenarios {
  with_design(colored_words + `within take in word from "my takes.csv"`, exported, () => {
    takes = "take,word\n1,cat\n1,a*2\n2,dog\n3,007"
    write_file("s/my takes.csv", takes)
    expect run_command("build s/d --seed 1 --out o").exit_code == 0
    expect saved("o/words.csv") == exported and saved("o/my takes.csv") == takes

    for name in ["d", "words.csv", "my takes.csv"] { write_file("s/{name}", "spoiled") }
    expect run_command("build o/design.txt --seed 1 --out again").exit_code == 0
    for name in ["participant-001.csv", "participant-002.csv", "balance.txt", "words.csv"] {
      expect saved("again/{name}") == saved("o/{name}")
    }
  })
}

test "whatever fails, the lists are saved with their table or not at all" with scenarios {
  with_design(colored_words, exported, () => check_all_or_nothing("build s/d --seed 1 --out o"))
}
