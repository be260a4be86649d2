// Generates studies of word lists, and works out their warnings from the lists, by the words of
// README.md. It calls nothing of the program's.
import csv
import ./model { Menu, level_names }
import ./recount { Share, Table, share_table, share_title }

const word_count = 24

type Word = Int where 0 <= it < word_count
type Laps = Int where 1 <= it <= 3

// None of these steps comes back to a word before it has been to all of them.
pub table Step | words: Int {
  next         | 1
  fifth        | 5
  previous     | 23
}

// A list has enough words to fill its colors `laps` times.
pub data WordList { colors: Menu, laps: Laps, first: Word, step: Step }

// Each gives a word two trials.
pub table Answers | wording: Str | levels: Str {
  yes             | "yes*2"      | "yes"
  no              | "no*2"       | "no"
  both            | "no, yes"    | "no yes"
  unsure          | "maybe*2"    | "maybe"
}

pub table Layout | task_role: Str | list_role: Str | tasks: Str {
  one_task       | "within"       | "within"       | "t"
  two_tasks      | "within"       | "within"       | "t u"
  task_each      | "between"      | "within"       | "t u"
  list_each      | "between"      | "between"      | "t"
}

// Each task has both lists. A word's answers and its file are nested in it, and the key in the
// answer. The participant's hand has no bearing on any of them.
pub data Lexicon { layout: Layout, lists: [WordList; 2], answers: [Answers; word_count] }

fn WordList.words(self) -> List<Int> {
  List.filled_by(@laps * @colors.weights.sum(), at => (@first + at * @step.words) % word_count)
}

// In the order in which they're first written.
fn Lexicon.words(self) -> List<Int> { Set.of(@lists.flat_map(list => list.words())).keys() }

pub fn Lexicon.design(self) -> Text {
  var text = "between hand: left, right\nrotate word over color\n"
  text += "{@layout.task_role} task: {@layout.tasks.replace(" ", ", ")}\n"
  for task in @layout.tasks.words() { text += "{@layout.list_role} list in task = {task}: 0, 1\n" }
  for at, list in @lists {
    text += "within word in list = {at}: {list.words().map(word => "w{word}").join(", ")}\n"
    text += "within color in list = {at}: {list.colors.wording}\n"
  }

  var answers = Set<Text>()
  for word in @words() {
    text += "within answer in word = w{word}: {@answers[word].wording}\n"
    text += "within file in word = w{word}: w{word}.png\n"
    for answer in @answers[word].levels.words() { _ = answers.add(answer) }
  }

  for answer in answers {
    text += "within key in answer = {answer}: {if answer == "yes" { "f" } else { "j" }}\n"
  }

  text
}

// A trial's levels, by the names of their factors.
pub type Trial = Map<Text, Text>

pub fn read_trials(text: Str) -> List<Trial> {
  rows = csv.rows(text, ',')
  rows[1..].map(
    row => Map.of_pairs(List.filled_by(row.size, at => (copy rows[0][at], copy row[at])))
  )
}

fn level(trial: Trial, factor: Str) -> Text {
  trial.get(factor) else panic("a list has each factor")
}

fn set_of(trial: Trial) -> Text { "task={level(trial, "task")} list={level(trial, "list")}" }

fn word_total(trials: [Trial]) -> Int { Set.of(trials.map(trial => level(trial, "word"))).size }

// These are one participant's trials of one set and one level.
fn Lexicon.is_unfair(self, trials: [Trial]) -> Bool {
  weights = @lists[if level(trials[0], "list") == "0" { 0 } else { 1 }].colors.weights
  [0, 1, 2].any(at => {
    share = word_total(trials) * weights[at]
    count = word_total(trials.filter(trial => level(trial, "color") == level_names[at]))
    count != share / weights.sum() and count != share.ceil_div(weights.sum())
  })
}

pub fn Lexicon.uneven(self, rotation: [List<Trial>]) -> List<Text> {
  nested: List<Text> = ["answer", "file", "key"]
  nested.filter(factor => rotation.any(trials => {
    trials.group_by(trial => (set_of(trial), level(trial, factor))).any((_, own) => @is_unfair(own))
  }))
}

fn Lexicon.repeated(self, rotation: [List<Trial>]) -> List<Text> {
  @words().map(word => "w{word}").filter(word => rotation.any(trials => {
    Set.of(trials.filter(trial => level(trial, "word") == word).map(trial => set_of(trial))).size
      > 1
  }))
}

pub fn Lexicon.warnings(self, rotation: [List<Trial>]) -> List<Text> {
  uneven = @uneven(rotation).map(
    factor => "Warning: some participants get '{factor}' unevenly across the conditions of 'word'."
  )
  names = @repeated(rotation).join(", ")
  if names.is_empty() { return uneven }
  uneven + ["Warning: some participants get these in more than one set of 'word': {names}."]
}

// The tables for these factors, with their titles.
pub fn share_tables(uneven: [Text], lists: [List<Trial>]) -> List<(Text, Table)> {
  uneven.map(factor => {
    shares = lists.map(trials => trials.map(trial => Share {
      set: set_of(trial),
      row: "{set_of(trial)} {factor}={level(trial, factor)}",
      condition: level(trial, "color"),
    }))

    (share_title(factor), share_table(shares))
  })
}
