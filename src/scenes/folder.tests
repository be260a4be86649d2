// The files that `build` writes, and that it writes all of them or none.
import server/scenarios {
  CommandResult, check_all_or_nothing, check_concurrent, read_file, run_command,
}
import /src/lists { accepted, affordable, read_rows }
import /src/main { SampleSize, build_lists, refused, saved, saved_lists, stroop, with_design }
import /src/model { Study }
import /src/recount { read_tables, recount }

const small = "between g: p, q\nwithin w: a, b, c, d"

test "build writes a list for each participant of a rotation" with scenarios {
  design = "within w: \"a, b\", c*2\nbetween g: p, q\nrounds 2\nat most 1 in a row with same w"
  with_design(design, () => {
    expect run_command("build s/d --seed 1 --out o")
      == CommandResult { stdout: "Wrote 2 trial lists.\n" }
    expect saved("o/participant-002.csv") == """
      participant,block,trial,w,g
      2,1,1,c,q
      2,1,2,"a, b",q
      2,1,3,c,q
      2,2,4,c,q
      2,2,5,"a, b",q
      2,2,6,c,q

      """
    expect read_file("o/participant-003.csv") is none
    expect saved("o/design.txt") == design
  })
}

test "a list depends on the seed and the participant, and not on how many there are"
    with scenarios {
  with_design(stroop, () => {
    _ = run_command("build s/d --seed 1 --out few --participants 2")
    _ = run_command("build s/d --seed 1 --out many --participants 14")
    _ = run_command("build s/d --seed 2 --out other --participants 2")
    expect saved("few/participant-002.csv") == saved("many/participant-002.csv")
    expect saved("few/participant-002.csv") != saved("other/participant-002.csv")
    expect saved("few/participant-002.csv")
      != saved("many/participant-014.csv").replace("\n14,", "\n2,")
  })
}

test "asking for more participants changes no earlier list" (
  drawn: Study,
  participants: SampleSize,
  added: SampleSize,
) with scenarios {
  with_design(accepted(affordable(drawn, 2000)).design(), () => {
    earlier = build_lists("o", participants)
    expect build_lists("more", participants + added)[..participants] == earlier
    expect saved("more/participants.csv").starts_with(saved("o/participants.csv"))
  })
}

test "build writes the balance table and each participant's seat" with scenarios {
  with_design("between g: p, q\nwithin w: a, b\nwithin c: x, y\nrotate w over c\nrepeat 3", () => {
    _ = run_command("build s/d --seed 7 --out o")
    expect saved("o/participants.csv")
      == "participant,group,item_list,block_order\n1,p,1,1\n2,q,1,1\n3,p,2,1\n4,q,2,1\n"
    expect saved("o/balance.txt") == """
      Seed: 7
      Participants: 4
      Full rotation: 4 participants (2 groups x 2 item lists x 1 block order)

      Trials in each condition
      g  c  participants  each has  in all
      p  x             2         3       6
      p  y             2         3       6
      q  x             2         3       6
      q  y             2         3       6

      Trials of each item in each of its conditions
      g  w  x  y
      p  a  3  3
      p  b  3  3
      q  a  3  3
      q  b  3  3

      """
  })
}

test "the balance table agrees with a recount of the saved lists" (
  drawn: Study,
  participants: SampleSize,
) with scenarios {
  study = accepted(affordable(drawn, 5000))
  with_design(study.design(), () => {
    lists = build_lists("o", participants).map(list => read_rows(list))
    balance = saved("o/balance.txt")
    expect read_tables(balance) == recount(study, lists, balance.contains("get 'form' unevenly"))
  })
}

test "participants.csv tells item lists from block orders" with scenarios {
  with_design(
    "within w: a, b, c\nwithin n: 1, 2, 3\nrotate w over n\nwithin t: x, y\nblocks by t",
    () => {
      _ = run_command("build s/d --seed 1 --out o")
      seats = saved("o/participants.csv")
      expect seats.lines()[1..] == ["1,,1,1", "2,,2,2", "3,,3,1", "4,,1,2", "5,,2,1", "6,,3,2"]
      for seat in seats.lines()[1..] {
        [number, _, item_list, order] = seat.split(',').list() else panic("a row has four cells")
        list = saved("o/participant-00{number}.csv")
        expect list.contains(",a,{item_list},")
        expect list.lines()[1].ends_with(if order == "1" { "x" } else { "y" })
      }
    },
  )
}

test "lists are never overwritten" with scenarios {
  with_design(stroop, () => {
    _ = run_command("build s/d --seed 1 --out o")
    first = saved("o/participant-001.csv")
    expect run_command("build s/d --seed 2 --out {each("o", "s/d")}")
      == refused(3, "--out has to be a new or empty folder. Nothing was written.")
    expect saved("o/participant-001.csv") == first
    expect saved("s/d").bytes == stroop
  })
}

test "a rotation and a part are written with a warning, and aren't overwritten" with scenarios {
  design = """
    between hand: left, right
    within word: cat, dog
    within color: red, green
    rotate word over color
    """
  with_design(design, () => {
    expect run_command("build s/d --seed 1 --out o --participants 5") == CommandResult {
      stdout: "Wrote 5 trial lists.\n",
      stderr: "Warning: the last rotation has only 1 of its 4 participants, "
        + "so groups, items and block orders may not be balanced.\n",
    }

    lists = saved_lists("o")
    expect run_command("build s/d --seed 2 --out o")
      == refused(3, "--out has to be a new or empty folder. Nothing was written.")
    expect lists.size == 5 and saved_lists("o") == lists
  })
}

test "whatever fails, there are all the lists or none" with scenarios {
  with_design(small, () => check_all_or_nothing("build s/d --seed 1 --out o"))
}

test "two builds at once don't mix their lists" with scenarios {
  command = "build s/d --out o --seed"
  with_design(small, () => check_concurrent("{command} 1", "{command} 2", busy: ["busy"]))
}
