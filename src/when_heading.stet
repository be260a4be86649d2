// Reads a table's heading of the form NAME when PATTERN. Such a heading is long enough to be
// wrapped in a spreadsheet, and all that a line break means in one is decided here.
import scan
import unicode
import ./sheet { is_line_break }
import ./tokens { Statement }

pub fn is_when_heading(heading: Str) -> Bool { heading.has('=') }

// Returns the column's name, and a statement in which the pattern comes next.
pub fn split(heading: Str) -> (Text, Statement) {
  var statement = if cut_before_when(heading) is some((name, rest)) and is_bare(name) {
    tokens.heading(rest, first_word: name)
  } else {
    tokens.heading(heading)
  }

  column_name = unwrapped(statement.name("a name for the column"))
  statement.need("when")
  (column_name, statement)
}

// Cuts at the first `when` that has spaces on both sides.
fn cut_before_when(heading: Str) -> (Str, Str)? {
  var scanner = scan.new(unicode.trim(heading))
  while not scanner.is_at_end() {
    _ = scanner.eat_chars_while(c => not c.is_space())
    name = scanner.text_since(0)
    _ = scanner.eat_chars_while(c => c.is_space())
    rest = scanner.rest
    if scanner.eat("when") and scanner.peek() is some(next) and next.is_space() {
      return (name, rest)
    }
  }

  none
}

// Like any other heading, a bare name is taken as it's written, with its spaces and symbols. Any
// other name is read as a design's are.
fn is_bare(name: Str) -> Bool { not name.has('"') and not name.has('=') }

// Finds the factor or the level that a pattern names. A line break in the name is a space, unless
// a table gave something this very name, break and all. A design's own lines are read the same way.
pub fn look_up(name: Str, find: fn(Str) -> Int?) -> Int? { find(name) else find(unwrapped(name)) }

// A `when` heading is the same however it's wrapped. Any other heading keeps its line breaks.
pub fn is_same_heading(cell: Str, heading: Str) -> Bool {
  if is_when_heading(heading) { unwrapped(cell) == unwrapped(heading) } else { cell == heading }
}

// The text with a space in place of each line break. CR LF is one break.
fn unwrapped(text: Str) -> Text {
  unicode.split_where(text.replace("\r\n", "\n"), c => is_line_break(c)).join(" ")
}
