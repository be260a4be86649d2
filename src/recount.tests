// Reads balance.txt, and recounts what it should say from a generated study's lists.
import ./lists { Row }
import ./model { Study, factor_names }

// A table's entries, by the row's levels, as in "f0=x item=2", and the column's heading.
pub type Table = Map<(Text, Text), Text>

// The tables by their titles.
pub fn read_tables(text: Str, factors: [Text] = factor_names) -> Map<Text, Table> {
  var tables = Map<Text, Table>()
  for section in text.split_text("\n\n").list()[1..] {
    lines = section.lines()
    headings = cells_of(lines[1])
    named = headings.count(heading => factors.has(heading))
    edit entries = tables.get_or_insert(lines[0], Map())
    for line in lines[2..] {
      cells = cells_of(line)
      expect cells.size == headings.size
      levels = List.filled_by(named, at => "{headings[at]}={cells[at]}").join(" ")
      for at in named..cells.size {
        expect entries.put((levels, headings[at]), cells[at]) is none
      }
    }
  }

  tables
}

fn cells_of(line: Str) -> List<Text> {
  line.split_text("  ").map(cell => "{cell.trim()}").filter(cell => not cell.is_empty())
}

pub fn recount(study: Study, lists: [List<Row>], is_uneven: Bool) -> Map<Text, Table> {
  is_rotated = study.factors.any(factor => factor.use is :rotated)
  var tables = Map<Text, Table>()
  tables["Trials in each condition"] = conditions(lists, is_rotated)
  if is_rotated {
    tables["Trials of each item in each of its conditions"] = items(study, lists)
    if is_uneven { tables[share_title("form")] = forms(study, lists) }
  }

  if study.design().contains("blocks by") {
    tables["Participants with each block in each position"] = positions(study, lists)
  }

  tables
}

fn label(row: Row, shown: [Bool]) -> Text {
  levels = row.cells()
  [0, 1, 2, 3, 4].filter(at => shown[at]).map(at => "{factor_names[at]}={levels[at]}").join(" ")
}

fn conditions(lists: [List<Row>], is_rotated: Bool) -> Table {
  shown = [true, true, true, not is_rotated, not is_rotated]
  var shares = Map<Text, List<Int>>(), entries: Table = Map()
  for rows in lists {
    for levels, own in rows.group_by(row => label(row, shown)) {
      shares.get_or_insert(levels, []).push(own.size)
    }
  }

  for levels, counts in shares {
    entries[(levels, "participants")] = "{counts.size}"
    entries[(levels, "each has")] = range_of(counts)
    entries[(levels, "in all")] = "{counts.sum()}"
  }

  entries
}

fn items(study: Study, lists: [List<Row>]) -> Table {
  shown =
    [0, 1, 2].map(at => study.factors[at].use is :between or study.holds_items(at)) + [true, false]
  tabulate(lists.flat_map(rows => rows.map(row => (label(row, shown), condition_of(study, row)))))
}

fn condition_of(study: Study, row: Row) -> Text {
  [0, 1, 2].filter(at => study.factors[at].use is :rotated).map(at => copy row.levels[at]).join("/")
}

pub fn share_title(factor: Str) -> Text {
  "Fewest to most trials that a participant has of each '{factor}' in each condition"
}

// A trial, as an uneven factor's table sees it. `row` has the set and the factor's level.
pub data Share { set: Text, row: Text, condition: Text }

pub fn share_table(lists: [List<Share>]) -> Table {
  trials = lists.flat_map(own => own)
  conditions = Set.of(trials.map(trial => copy trial.condition))
  var entries: Table = Map()
  for row, set in Map.of(trials, trial => (copy trial.row, copy trial.set)) {
    holders = lists.filter(own => own.any(trial => trial.set == set))
    for condition in conditions {
      entries[(row, condition)] = range_of(
        holders.map(own => own.count(trial => trial.row == row and trial.condition == condition))
      )
    }
  }

  entries
}

pub fn range_of(counts: [Int]) -> Text {
  (least, most) = (counts.sorted()[0], counts.sorted()[counts.size - 1])
  if least == most { "{most}" } else { "{least} to {most}" }
}

// True if items or their conditions are nested in this factor, and it isn't a condition itself.
fn names_a_set(study: Study, at: Int) -> Bool {
  study.factors[at].use is not :rotated
    and (study.holds_items(at) or [0, 1, 2].any(inner => {
      study.factors[inner].parent == at
        and (study.factors[inner].use is :rotated or names_a_set(study, inner))
    }))
}

fn forms(study: Study, lists: [List<Row>]) -> Table {
  naming = [0, 1, 2].map(at => names_a_set(study, at))
  share_table(lists.map(rows => rows.map(row => Share {
    set: label(row, naming + [false, false]),
    row: label(row, naming + [false, true]),
    condition: condition_of(study, row),
  })))
}

fn positions(study: Study, lists: [List<Row>]) -> Table {
  shown = study.factors.map(factor => factor.use is :between or factor.is_blocked)
    + [study.is_blocked_by_item, study.is_blocked_by_form]
  tabulate(
    lists.flat_map(rows => Set.of(rows.map(row => (label(row, shown), "#{row.block}"))).keys())
  )
}

// Counts each pair of a row and a column, with 0 for those that never come together.
fn tabulate(pairs: [(Text, Text)]) -> Table {
  var counts = Map<(Text, Text), Int>(), entries: Table = Map()
  for pair in pairs { counts.increment(pair) }
  columns = Set.of(pairs.map(pair => copy pair.1))
  for row in Set.of(pairs.map(pair => copy pair.0)) {
    for column in columns {
      entries[(row, column)] = "{counts.get((row, column)) else 0}"
    }
  }

  entries
}
