// A table's `when` columns, whose cells depend on the condition.
import server/scenarios { CommandResult, run_command, write_file }
import /src/catalog { Catalog, Primes }
import /src/lexicon { read_trials }
import /src/main { expect_refused, report, saved, saved_lists, with_design }
import ./tables { expect_same_reports }

const priming = """
  within type: target, filler
  within relation in type = target: related, unrelated
  within relation in type = filler: none
  within word in type from words.csv
  rotate word over relation
  at most 1 in a row with same answer
  """

const primed_words = """
  word,type,prime when relation = related,prime when relation = unrelated,prime when relation = none,answer
  nurse,target,doctor,bread,,yes
  blick,filler,,,lamp,no
  butter,target,bread,doctor,,yes
  flirp,filler,,,"well, well",no
  """

const versions = """
  between version: old, new
  within relation: related, unrelated
  within word from words.csv
  rotate word over relation
  """

// A list's rows without their numbers, sorted.
fn trials_in(path: Str) -> List<Text> {
  saved(path).lines()[1..].map(line => line.split(',').list()[3..].join(",")).sorted()
}

test "each trial gets its item's prime for its own condition" with scenarios {
  with_design(priming, primed_words, () => {
    expect run_command("build s/d --seed 1 --out o")
      == CommandResult { stdout: "Wrote 2 trial lists.\n" }
    expect saved("o/participant-001.csv").lines()[0]
      == "participant,block,trial,type,relation,word,answer,prime"

    fillers: List<Text> = ["filler,none,blick,no,lamp", `filler,none,flirp,no,"well, well"`]
    expect trials_in("o/participant-001.csv")
      == fillers + ["target,related,nurse,yes,doctor", "target,unrelated,butter,yes,doctor"]
    expect trials_in("o/participant-002.csv")
      == fillers + ["target,related,butter,yes,bread", "target,unrelated,nurse,yes,bread"]
    expect run_command("check o/design.txt")
      == report("2 participants (1 group x 2 item lists x 1 block order)", blocks: "1", trials: "4")
  })
}

test "wrapped when headings make one column" with scenarios {
  design = """
    within relation: related, unrelated, neutral, identical, none
    within word from words.csv
    blocks by relation
    block order fixed
    """
  rows = "word,\"prime word\nwhen relation = related\",\"prime\r\nword when relation = unrelated\","
    + "\"prime word when\nrelation = neutral\",prime word\u{a0}when relation = identical,"
    + "prime word when relation = none\nnurse,doctor,bread,xxxx,nurse,\n"
  with_design(design, rows, () => {
    expect run_command("build s/d --seed 1 --out o")
      == CommandResult { stdout: "Wrote 1 trial list.\n" }
    expect saved("o/participant-001.csv") == """
      participant,block,trial,relation,word,prime word
      1,1,1,related,nurse,doctor
      1,2,2,unrelated,nurse,bread
      1,3,3,neutral,nurse,xxxx
      1,4,4,identical,nurse,nurse
      1,5,5,none,nurse,

      """
  })
}

test "a when heading may be wrapped inside the quotes of a factor or a level" with scenarios {
  design = "within \"prime type\": \"same word\", other\nwithin word from words.csv\n"
  rows = "word,\"prime when \"\"prime\ntype\"\" = \"\"same\r\nword\"\"\","
    + "\"prime when \"\"prime type\"\" = other\"\nnurse,nurse,bread\nbutter,butter,doctor\n"
  with_design(design, rows, () => {
    expect run_command("check s/d")
      == report("1 participant (1 group x 1 item list x 1 block order)", blocks: "1", trials: "4")
  })
}

test "a trial that fits no column, or several, is refused even if its list isn't asked for"
    with scenarios {
  (second, message) = each(
    (
      "relation = unrelated and version = old",
      "no 'prime' column fits the trials with version = new and relation = unrelated",
    ),
    (
      "version = old",
      "more than one 'prime' column fits the trials with version = old and relation = related: 'prime when relation = related', 'prime when version = old'",
    ),
  )
  rows = "word,prime when relation = related,prime when {second}\nnurse,doctor,bread\nbutter,bread,doctor\n"
  with_design(versions, rows, () => expect_refused("words.csv: {message}"))
}

test "when columns come after all the factors, in the order first headed, from any table"
    with scenarios {
  design = "within word from words.csv\nwithin face from faces.csv\nwithin c: x, y\nblocks by c"
  with_design(design, "z when c = y,word,a when c = x,z when c = x\n1,cat,2,3", () => {
    write_file("s/faces.csv", "face,m when word = cat,a when c = y,age\nf1,4,5,old")
    _ = run_command("build s/d --seed 1 --out o")
    expect saved("o/participant-001.csv") == """
      participant,block,trial,word,face,age,c,z,a,m
      1,1,1,cat,f1,old,x,3,2,4
      1,2,2,cat,f1,old,y,1,5,4

      """
  })
}

test "each trial has its own row's cells, and a when column changes nothing else" (
  catalog: Catalog,
  primes: Primes,
) with scenarios {
  with_design(catalog.design(), catalog.primed_csv(primes), () => {
    write_file("s/typed", catalog.typed_out())
    expect_same_reports()
    lists = saved_lists("o")
    for index, typed in saved_lists("typed") {
      var wanted = read_trials(typed)
      for edit trial in wanted {
        word = trial.get("word")?.trim_prefix("w").to_int() else panic("a word is numbered")
        (answer, file) = catalog.cells[word]
        (red, green) = primes[word]
        trial["answer"] = answer.text
        trial["file"] = file.text
        trial["prime"] = if trial.get("color") == "red" { red.text } else { green.text }
      }

      expect read_trials(lists[index]) == wanted
    }
  })
}
