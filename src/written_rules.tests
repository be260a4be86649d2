// Generates order rules in README.md's words, and judges a list's rows by them. It calls nothing of
// the program's, so it covers the reading of a rule as well as the search.
import ./lists { Row }
import ./model { factor_names }

pub type Column = Int where 0 <= it <= 4
pub type Reach = Int where 1 <= it <= 3

// A rule names one factor or two.
pub data Columns { first: Column, second: Column? }

// The levels are those of one of the study's trials, so that the rule has something to bite on.
pub data Pattern { columns: Columns, sample: u8 }

pub type Likeness = same(Columns) | both_have(Pattern)
pub type Rule = run(Reach, Likeness) | gap(Reach, Likeness) | ban(Pattern, Pattern)

fn Columns.list(self) -> List<Int> {
  [0, 1, 2, 3, 4].filter(column => column == @first or @second == column)
}

// Such as "f0 = x and item = 3".
fn Columns.describe(self, row: Row) -> Text {
  cells = row.cells()
  @list().map(column => "{factor_names[column]} = {cells[column]}").join(" and ")
}

fn Pattern.wording(self, samples: [Row]) -> Text {
  @columns.describe(samples[Int(@sample) % samples.size])
}

fn Pattern.is_met_by(self, row: Row, samples: [Row]) -> Bool {
  @columns.describe(row) == @wording(samples)
}

fn Likeness.wording(self, samples: [Row]) -> Text {
  match self {
    :same(columns) => "same " + columns.list().map(at => copy factor_names[at]).join(" and ")
    :both_have(pattern) => pattern.wording(samples)
  }
}

// Two rows are alike if they have the same label, other than none.
fn Likeness.label(self, row: Row, samples: [Row]) -> Text? {
  match self {
    :same(columns) => columns.describe(row)
    :both_have(pattern) => if pattern.is_met_by(row, samples) { "" } else { none }
  }
}

pub fn Rule.wording(self, samples: [Row]) -> Text {
  match self {
    :run(most, likeness) => "at most {most} in a row with {likeness.wording(samples)}"
    :gap(least, likeness) => "at least {least} between trials with {likeness.wording(samples)}"
    :ban(first, second) => "never {first.wording(samples)} then {second.wording(samples)}"
  }
}

pub fn Rule.allows(self, block: [Row], samples: [Row]) -> Bool {
  match self {
    :run(most, likeness) => {
      labels = block.map(row => likeness.label(row, samples))
      labels.chunks_by(label => copy label).all(run => run[0] is none or run.size <= most)
    }
    :gap(least, likeness) => {
      var last_seen = Map<Text, Int>()
      for at, row in block {
        label = likeness.label(row, samples) else continue
        if last_seen.put(label, at) is some(before) and at - before - 1 < least { return false }
      }

      true
    }
    :ban(first, second) => every at in 1..block.size {
      not first.is_met_by(block[at - 1], samples) or not second.is_met_by(block[at], samples)
    }
  }
}

// Tries every order of the rows that are left.
pub fn can_finish(placed: [Row], left: [Row], rules: [Rule], samples: [Row]) -> Bool {
  if not rules.all(rule => rule.allows(placed, samples)) { return false }
  for at, row in left {
    if left[..at].has(row) { continue }
    if can_finish(placed + [row], left[..at] + left[at + 1..], rules, samples) { return true }
  }

  left.is_empty()
}
