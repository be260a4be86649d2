// Runs the real main on a simulated machine. The tests that use these helpers are in scenes/, which
// has a file for each subject.
import server/scenarios { CommandResult, read_file, run_command }

pub const stroop: [u8] = embed "../examples/stroop.design"

pub const uneven_answer =
  "Warning: some participants get 'answer' unevenly across the conditions of 'word'.\n"

// Enough participants for several rotations of a small study, or for part of one of a larger.
pub type SampleSize = Int where 1 <= it <= 24

// The design is in the file s/d, and `words` is in the table words.csv beside it.
pub fn with_design(design: [u8], words: [u8] = [], scene: fn()) {
  scenarios.run(main, autostart: false, files: [("s/d", design), ("s/words.csv", words)], scene)
}

// What `check` prints. Any warnings end in a line break.
pub fn report(rotation: Str, blocks: Str, trials: Str, warnings: Str = "") -> CommandResult {
  CommandResult {
    stdout: """
      Full rotation: {rotation}
      Blocks for each participant: {blocks}
      Trials for each participant: {trials}
      {warnings}
      """,
  }
}

pub fn refused(exit_code: u8, message: Str) -> CommandResult {
  CommandResult { exit_code, stderr: "trials: {message}\n" }
}

// Both commands refuse the design with this message, and nothing is written.
pub fn expect_refused(message: Str) {
  expect run_command("check s/d") == refused(2, message)
  expect run_command("build s/d --seed 1 --out o --participants 1") == refused(2, message)
  expect read_file("o/design.txt") is none
}

pub fn saved(path: Str) -> Text { read_file(path) else panic("the file wasn't written") }

// Each participant's list in this folder, in order. There are none if it wasn't written.
pub fn saved_lists(folder: Str) -> List<Text> {
  roster = read_file("{folder}/participants.csv") else return []
  List.filled_by(
    roster.lines().size - 1,
    index => saved("{folder}/participant-{(index + 1).zero_pad(3)}.csv"),
  )
}

// Builds the design with seed 1, for these participants or a full rotation, and returns the lists.
pub fn build_lists(folder: Str, participants: Int? = none) -> List<Text> {
  option = if participants is some(count) { " --participants {count}" } else { "" }
  expect run_command("build s/d --seed 1 --out {folder}{option}").exit_code == 0
  lists = saved_lists(folder)
  expect participants is none or participants == lists.size
  lists
}
