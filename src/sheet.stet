// Reads a table as a spreadsheet saves it. What its columns mean is up to the design.
import csv
import unicode

// Something wrong in a table, with the row to look at if one row is at fault.
pub data BadTable { name: Text, row: Int? = none, message: Text }

pub fn BadTable.wording(self) -> Text {
  if @row is some(row) { "{@name}, row {row}: {@message}" } else { "{@name}: {@message}" }
}

// It's numbered as a spreadsheet shows it, so empty rows count and line breaks in cells don't.
pub data Row { number: Int, cells: List<Text> }

// It has no empty rows or columns, and every row has a cell for each heading.
pub data Sheet { name: Text, heading_row: Int, headings: List<Text>, rows: List<Row> }

// `is_same` says whether a later row's cell repeats the heading above it.
pub fn Sheet.new(name: Str, text: Str, is_same: fn(Str, Str) -> Bool) -> Sheet {
  all = read_rows(name, text, is_same)
  check_shape(name, all)
  columns = filled_columns(all)
  check_headings(name, all[0], columns)
  Sheet {
    name,
    heading_row: all[0].number,
    headings: all[0].cells_in(columns),
    rows: all[1..].map(row => Row { number: row.number, cells: row.cells_in(columns) }),
  }
}

// The rows that aren't empty, starting with the headings. Fails if two tables were joined.
fn read_rows(name: Str, text: Str, is_same: fn(Str, Str) -> Bool) -> List<Row> {
  // A file that's joined on keeps its byte-order mark, which would spoil the cell that follows it.
  unmarked = text.replace("\n\u{feff}", "\n")
  var rows = filled_rows(name, unmarked)
  check_headings_come_once(name, rows, is_same)
  if unmarked.size == text.size { return rows }

  // Those marks began no second table, so they belong to their cells, which are kept exactly.
  rows = filled_rows(name, text)
  check_headings_come_once(name, rows, is_same)
  rows
}

fn check_shape(name: Str, rows: [Row]) {
  if rows.size < 2 { fail BadTable { name, message: "it has no items" } }

  width = rows[0].cells.size
  if rows.first_where(row => row.cells.size != width) is some(row) {
    message = "it has {row.cells.size.with_noun("cell", "cells")}, but the headings have {width}"
    fail BadTable { name, row: row.number, message }
  }
}

// The positions of the columns that aren't wholly empty.
fn filled_columns(rows: [Row]) -> List<Int> {
  List
    .filled_by(rows[0].cells.size, at => at)
    .filter(at => rows.any(row => not row.cells[at].is_empty()))
}

fn Row.cells_in(self, columns: [Int]) -> List<Text> { columns.map(at => copy @cells[at]) }

fn check_headings(name: Str, headings: Row, columns: [Int]) {
  var seen = Set<Text>()
  for at in columns {
    heading = headings.cells[at]
    if heading.is_empty() {
      fail BadTable { name, row: headings.number, message: "column {at + 1} has no heading" }
    }

    if not seen.add(heading) {
      fail BadTable { name, row: headings.number, message: "two columns are headed '{heading}'" }
    }
  }
}

fn check_headings_come_once(name: Str, rows: [Row], is_same: fn(Str, Str) -> Bool) {
  headings = rows.first() else return

  // A lone column's heading may well be one of its items, since "word" is a word.
  if headings.cells.count(cell => not cell.is_empty()) == 1 { return }
  if rows[1..].first_where(row => row.repeats(headings, is_same)) is some(row) {
    fail BadTable { name, row: row.number, message: "it repeats the headings" }
  }
}

fn Row.repeats(self, headings: Row, is_same: fn(Str, Str) -> Bool) -> Bool {
  @cells.size == headings.cells.size
    and every at, heading in headings.cells { is_same(@cells[at], heading) }
}

fn filled_rows(name: Str, text: Str) -> List<Row> {
  strict = csv.repair(with_plain_spaces_around_quotes(text), ',', csv.Leniency {
    trim_around_quotes: true,
  })

  var reader = csv.reader(strict, ','), rows = List<Row>()
  loop {
    has_row = reader.next() catch e {
      fail BadTable { name, row: reader.row_number, message: "{e.kind.message()}" }
    }

    if not has_row { return rows }

    cells: List<Text> = reader.row.map(cell => "{unicode.trim_where(cell, c => is_padding(c))}")
    if cells.any(cell => not cell.is_empty()) {
      rows.push(Row { number: reader.row_number, cells })
    }
  }
}

// The csv library drops only plain spaces and tabs there. The others become plain and aren't
// dropped here, since that would turn the mistake "a" "b" into the one cell "a""b".
fn with_plain_spaces_around_quotes(text: Str) -> Text {
  var plain = "", rest = text
  while rest.cut('"') is (before, some(opened)) {
    (outside, leading) = unicode.split_suffix_where(before, c => is_padding(c) or c == '\t')
    plain.add(outside)
    plain.add(if leading.is_empty() { `"` } else { ` "` })

    (inside, some(closed)) = opened.cut('"') else return plain + opened
    (trailing, after) = unicode.split_prefix_where(closed, c => is_padding(c) or c == '\t')
    plain.add(inside)
    plain.add(if trailing.is_empty() { `"` } else { `" ` })
    rest = after
  }

  plain + rest
}

// A space of any width, but not a tab or a line break.
fn is_padding(c: Char) -> Bool { c.is_space() and c != '\t' and not is_line_break(c) }

pub fn is_line_break(c: Char) -> Bool { c is '\n'..='\r' | '\u{85}' | '\u{2028}' | '\u{2029}' }

pub fn Sheet.column(self, heading: Str) -> Size {
  @headings.find_where(own => own == heading)
    else fail @bad_heading("no column is headed '{heading}'")
}

pub fn Sheet.bad_heading(self, message: Str) -> BadTable {
  BadTable { name: @name, row: @heading_row, message }
}

pub fn Sheet.bad_row(self, row: Row, message: Str) -> BadTable {
  BadTable { name: @name, row: row.number, message }
}
