// The limits on trials and participants.
import server/scenarios { read_file, run_command }
import /src/lists { accepted, affordable, full_rotation }
import /src/main { expect_refused, refused, stroop, with_design }
import /src/model { Study }

const too_many_trials = "the design passes the limit of 1,000,000 trials for a participant"
const too_many_people = "the design passes the limit of 1,000,000 participants in a full rotation"

fn two_level_factors(role: Str, count: Int) -> Text {
  List.filled_by(count, number => "{role} f{number}: a, b\n").join("")
}

test "a design with too many trials is refused" with scenarios {
  design = each(
    "within c: a, b\nrepeat 250001\nrounds 2",
    "within c: a, b\nrepeat 2000000000",
    "within w: a, b\nrepeat 1000000\nrounds 1000000",
    two_level_factors("within", 30),
  )
  with_design(design, () => expect_refused(too_many_trials))
}

test "a design with too many groups is refused" with scenarios {
  design = each("between g: a*2000000000, b\nwithin c: a, b", two_level_factors("between", 30))
  with_design(design, () => expect_refused(too_many_people))
}

test "a count that's too long to read is refused by its limit" with scenarios {
  huge = "99999999999999999999"
  (design, limit) = each(
    ("within c: a*{huge}", "trials for a participant"),
    ("repeat {huge}\nwithin c: a", "trials for a participant"),
    ("rounds {huge}\nwithin c: a", "trials for a participant"),
    ("between g: a*{huge}", "participants in a full rotation"),
  )
  with_design(design, () => {
    expect_refused("line 1: {huge} is too large for the limit of 1,000,000 {limit}")
  })
}

test "build refuses no participants, or too many" with scenarios {
  with_design(stroop, () => {
    count = each("0", "1000001", "2000000000", "99999999999999999999")
    expect run_command("build s/d --seed 1 --out o --participants {count}")
      == refused(2, "--participants must be at least 1 and at most 1,000,000 (see --help)")
    expect read_file("o/design.txt") is none
  })
}

test "any study is allowed up to the limit on trials, and refused past it" (drawn: Study)
    with scenarios {
  study = accepted(affordable(drawn, 2000))
  longest = full_rotation(study).map(rows => rows.size).max() else panic("a rotation isn't empty")
  weight = 1_000_000 / longest
  with_design(study.design() + "within extra: a*{weight}", () => {
    expect run_command("check s/d").stdout.lines()[2].ends_with(" {longest * weight}")
  })

  with_design(
    study.design() + "within extra: a*{weight + 1}",
    () => expect_refused(too_many_trials),
  )
}

test "any study is refused once its rotation is past the limit" (drawn: Study) with scenarios {
  study = accepted(affordable(drawn, 2000))
  weight = 1_000_000 / full_rotation(study).size
  with_design(
    study.design() + "between extra: a*{weight + 1}",
    () => expect_refused(too_many_people),
  )
}
