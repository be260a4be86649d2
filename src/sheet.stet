// Reads a table as a spreadsheet saves it. What its columns mean is up to the design.
import csv
import unicode

// Something wrong in a table, with the row to look at if one row is at fault.
pub data BadTable { name: Text, row: Int? = none, message: Text }

pub fn BadTable.wording(self) -> Text {
  if @row is some(row) { "{@name}, row {row}: {@message}" } else { "{@name}: {@message}" }
}

// It's numbered as a spreadsheet shows it, so empty rows count and line breaks in cells don't.
pub data Row { number: Int, cells: List<Text> }

// It has no empty rows or columns, and every row has a cell for each heading.
pub data Sheet { name: Text, heading_row: Int, headings: List<Text>, rows: List<Row> }

// `is_same` says whether a later row's cell repeats the heading above it.
pub fn Sheet.new(name: Str, text: Str, is_same: fn(Str, Str) -> Bool) -> Sheet {
  // A file that's joined on keeps its byte-order mark, which would spoil the cell that follows it.
  if text.contains("\n\u{feff}") {
    check_headings_come_once(name, filled_rows(name, text.replace("\n\u{feff}", "\n")), is_same)
  }

  all = filled_rows(name, text)
  check_headings_come_once(name, all, is_same)
  if all.size < 2 { fail BadTable { name, message: "it has no items" } }

  width = all[0].cells.size
  if all.first_where(row => row.cells.size != width) is some(row) {
    message = "it has {row.cells.size.with_noun("cell", "cells")}, but the headings have {width}"
    fail BadTable { name, row: row.number, message }
  }

  kept = List.filled_by(width, at => at).filter(at => all.any(row => not row.cells[at].is_empty()))
  sheet = Sheet {
    name,
    heading_row: all[0].number,
    headings: kept.map(at => copy all[0].cells[at]),
    rows: all[1..].map(row => Row {
      number: row.number,
      cells: kept.map(at => copy row.cells[at]),
    }),
  }

  var seen = Set<Text>()
  for at, heading in sheet.headings {
    if heading.is_empty() {
      fail sheet.bad_heading("column {kept[at] + 1} has no heading")
    }

    if not seen.add(heading) { fail sheet.bad_heading("two columns are headed '{heading}'") }
  }

  sheet
}

fn check_headings_come_once(name: Str, rows: [Row], is_same: fn(Str, Str) -> Bool) {
  headings = rows.first() else return

  // A lone column's heading may well be one of its items, since "word" is a word.
  if headings.cells.count(cell => not cell.is_empty()) == 1 { return }
  if rows[1..].first_where(row => row.repeats(headings, is_same)) is some(row) {
    fail BadTable { name, row: row.number, message: "it repeats the headings" }
  }
}

fn Row.repeats(self, headings: Row, is_same: fn(Str, Str) -> Bool) -> Bool {
  @cells.size == headings.cells.size
    and every at, heading in headings.cells { is_same(@cells[at], heading) }
}

fn filled_rows(name: Str, text: Str) -> List<Row> {
  strict = csv.repair(with_plain_spaces_around_quotes(text), ',', csv.Leniency {
    trim_around_quotes: true,
  })

  var reader = csv.reader(strict, ','), rows = List<Row>()
  loop {
    has_row = reader.next() catch e {
      fail BadTable { name, row: reader.row_number, message: "{e.kind.message()}" }
    }

    if not has_row { return rows }

    cells: List<Text> = reader.row.map(cell => "{unicode.trim_where(cell, c => is_padding(c))}")
    if cells.any(cell => not cell.is_empty()) {
      rows.push(Row { number: reader.row_number, cells })
    }
  }
}

// The csv library drops only plain spaces and tabs there. The others become plain and aren't
// dropped here, since that would turn the mistake "a" "b" into the one cell "a""b".
fn with_plain_spaces_around_quotes(text: Str) -> Text {
  var plain = "", rest = text
  while rest.cut('"') is (before, some(opened)) {
    (outside, leading) = unicode.split_suffix_where(before, c => is_padding(c) or c == '\t')
    plain.add(outside)
    plain.add(if leading.is_empty() { `"` } else { ` "` })

    (inside, some(closed)) = opened.cut('"') else return plain + opened
    (trailing, after) = unicode.split_prefix_where(closed, c => is_padding(c) or c == '\t')
    plain.add(inside)
    plain.add(if trailing.is_empty() { `"` } else { `" ` })
    rest = after
  }

  plain + rest
}

// A space of any width, but not a tab or a line break.
fn is_padding(c: Char) -> Bool { c.is_space() and c != '\t' and not is_line_break(c) }

pub fn is_line_break(c: Char) -> Bool { c is '\n'..='\r' | '\u{85}' | '\u{2028}' | '\u{2029}' }

pub fn Sheet.column(self, heading: Str) -> Size {
  @headings.find_where(own => own == heading)
    else fail @bad_heading("no column is headed '{heading}'")
}

pub fn Sheet.bad_heading(self, message: Str) -> BadTable {
  BadTable { name: @name, row: @heading_row, message }
}

pub fn Sheet.bad_row(self, row: Row, message: Str) -> BadTable {
  BadTable { name: @name, row: row.number, message }
}
