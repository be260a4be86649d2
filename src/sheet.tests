import ./when_heading { is_same_heading }

fn read_sheet(text: Str) -> Sheet { Sheet("t.csv", text, is_same_heading) }

fn refusal(text: Str) -> Text {
  _ = read_sheet(text) catch bad { return bad.wording() }
  "accepted"
}

test "a file as a spreadsheet saves it" {
  sheet = read_sheet(
    "\u{feff}word, answer,,file,\r\ncat,yes,,\"cat, grey.png\",\r\n,,,,\r\n"
      + "007,,,\"two\r\nlines\",\r\na*2,no , , \"the \"\"dog\"\"\" ,\r\n"
  )
  expect sheet.headings == ["word", "answer", "file"]
  expect sheet.rows.map(row => row.number) == [2, 4, 5]
  expect sheet.rows[0].cells == ["cat", "yes", "cat, grey.png"]
  expect sheet.rows[1].cells == ["007", "", "two\r\nlines"]
  expect sheet.rows[2].cells == ["a*2", "no", `the "dog"`]
}

test "a table needs an item" {
  expect refusal(each("", "\u{feff}", "word\n", ",\nword,a\n , \n")) == "t.csv: it has no items"
}

test "a row needs a cell for each heading, unless it's empty" {
  expect refusal("a,b\n,,,\n\"\"\nx,y") == "accepted"
  expect refusal("a,b\n\"x\ny\",z\n\nx") == "t.csv, row 4: it has 1 cell, but the headings have 2"
  expect refusal("a,b\nx,y,{each("z", "")}")
    == "t.csv, row 2: it has 3 cells, but the headings have 2"
}

test "a heading can't be empty or repeated" {
  expect refusal("\n,a, \n,x,y") == "t.csv, row 2: column 3 has no heading"
  expect refusal("a,b, a\nx,y,z") == "t.csv, row 1: two columns are headed 'a'"
}

test "a misplaced quote is refused with its row" {
  last = each(`5" nail`, `"nail" file`, "\"nail\nscrew\n", "nail\rscrew", "\"nail\"\u{a0}\"file\"")
  expect refusal("a\n\"x\ny\"\n\n{last}").starts_with("t.csv, row 4: ")
}

table Content | written: Str               | text: Str {
  empty       | ""                         | ""
  spaces      | `"  "`                     | ""
  number      | "007"                      | "007"
  padded      | "\u{a0} a  b "             | "a  b"
  formula     | "=#1*2"                    | "=#1*2"
  comma       | ` " a, b " `               | "a, b"
  quotes      | `"""é"""`                  | `"é"`
  breaks      | "\"\na\r\n\r\nb\r\""       | "\na\r\n\r\nb\r"
  tab         | "a\t"                      | "a\t"
  outer_space | "\u{a0}\"a\"\u{a0}"        | "a"
  inner_space | "\t\u{a0}a\u{a0}b\u{a0}\t" | "\t\u{a0}a\u{a0}b\u{a0}\t"
  inner_quote | "\",\u{a0}\"\"\u{a0},\""   | ",\u{a0}\"\u{a0},"
}

test "every cell is read exactly, with the number of its row" (
  rows: List<(Content, Content)>,
  has_mark: Bool,
  is_crlf: Bool,
  has_last_break: Bool,
) {
  ending = if is_crlf { "\r\n" } else { "\n" }
  text = (if has_mark { "\u{feff}" } else { "" })
    + "\"a\",,b{ending}x,,y"
    + rows.map(((a, b)) => "{ending}{a.written},,{b.written}").join("")
    + (if has_last_break { ending } else { "" })

  var wanted: List<Row> = [Row { number: 2, cells: ["x", "y"] }]
  for index, (a, b) in rows {
    if a.text == "" and b.text == "" { continue }
    wanted.push(Row { number: index + 3, cells: [a.text, b.text] })
  }

  expect read_sheet(text)
    == Sheet { name: "t.csv", heading_row: 1, headings: ["a", "b"], rows: wanted }
}

table Pad  | written: Str        | plain: Str {
  nothing  | ""                  | ""
  no_break | "\u{a0}"            | " "
  narrow   | "\u{202f}"          | " "
  mixed    | " \u{2007}\u{3000}" | "   "
  with_tab | "\u{a0}\t\u{a0}"    | " \t "
}

// The cells of a table, or why it's refused.
fn reading(text: Str) -> Text {
  sheet = read_sheet(text) catch bad { return bad.wording() }
  "{sheet}"
}

// Each of the four cells has a pad before it and after it.
fn padded_table(cells: [Str; 4], pads: [Str]) -> Text {
  padded = List.filled_by(4, at => "{pads[2 * at]}{cells[at]}{pads[2 * at + 1]}")
  "{padded[0]},{padded[1]}\r\n{padded[2]},{padded[3]}"
}

test "any space beside a quote is read as a plain one is" (pads: [Pad; 8], has_mark: Bool) {
  cell = each(`"a, b"`, `""`, "\"a\nb\"", `"a""b"`, `5"`, `"a"b`, "\"a\"\u{a0}\"b\"", `"a`)
  cells = [`"h"`, `"i"`, cell, `"z"`]
  mark = if has_mark { "\u{feff}" } else { "" }
  expect reading(mark + padded_table(cells, pads.map(pad => pad.written)))
    == reading(mark + padded_table(cells, pads.map(pad => pad.plain)))
}

// How a program may write each of a row's cells.
table Dress     | before: Str | after: Str {
  bare          | ""          | ""
  padded        | " "         | "\u{a0}"
  quoted        | `"`         | `"`
  padded_quotes | ` " `       | ` " `
}

// A row of a table that's headed a,b. Each of its cells is that column's heading, or else x.
data Joined { has_mark: Bool, dress: Dress, has_a: Bool, has_b: Bool, is_after_blank: Bool }

fn Joined.written(self, has_empty_column: Bool, has_two_columns: Bool) -> Text {
  var cells: List<Text> = [if @has_a { "a" } else { "x" }]
  if has_two_columns {
    cells.push(if @has_b { "b" } else { "x" })
  }

  if has_empty_column { cells.insert(0, "") }
  (if @is_after_blank { "\n" } else { "" })
    + (if @has_mark { "\u{feff}" } else { "" })
    + cells.map(cell => "{@dress.before}{cell}{@dress.after}").join(",")
    + "\r\n"
}

test "a table is refused at the first row that repeats two headings, and for no other" (
  first: Joined,
  rows: List<Joined>,
  has_empty_column: Bool,
  has_two_columns: Bool,
) {
  headings = Joined { ..first, has_a: true, has_b: true, is_after_blank: false }
  var text = headings.written(has_empty_column, has_two_columns), repeats = List<Int>()
  for row in rows {
    // A byte-order mark comes only where a file began.
    is_repeat = has_two_columns and row.has_a and row.has_b
    marked = Joined { ..row, has_mark: row.has_mark and is_repeat }
    text += marked.written(has_empty_column, has_two_columns)
    if is_repeat { repeats.push(text.count("\n")) }
  }

  if repeats.first() is some(number) {
    expect refusal(text) == "t.csv, row {number}: it repeats the headings"
  } else if not rows.is_empty() {
    expect read_sheet(text).rows.size == rows.size
  }
}

test "a byte-order mark before any other row is part of its first cell" {
  expect read_sheet("a,b\n\u{feff}x,y").rows[0].cells == ["\u{feff}x", "y"]
  expect refusal("a,b\n\u{feff}\"x\",y") == "t.csv, row 2: an unquoted cell contains a quote"
  expect refusal("a,b\n\u{feff}\"x\",y\na,b") == "t.csv, row 3: it repeats the headings"
}
