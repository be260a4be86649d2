// Generates studies whose items are in a table, and types the same studies out by README.md's
// words. It calls nothing of the program's.

const word_count = 6

type Word = Int where 0 <= it < word_count
type Pairs = Int where 1 <= it <= 3

// As a table and a design write it, and as a list has it.
pub table Entry | in_table: Str  | typed: Str     | text: Str {
  yes           | "yes"          | "yes"          | "yes"
  padded        | " yes "        | "yes"          | "yes"
  empty         | ""             | `""`           | ""
  number        | "007"          | "007"          | "007"
  hex_color     | "#ff0000"      | `"#ff0000"`    | "#ff0000"
  starred       | "a*2"          | `"a*2"`        | "a*2"
  quoted        | `"""no"", no"` | `"""no"", no"` | `"no", no`
}

pub table Lists | role: Str | names: Str {
  unlisted      | "within"  | "a"
  within        | "within"  | "a b"
  between       | "between" | "a b"
}

pub table Setting | line: Str {
  nothing         | ""
  by_list         | "blocks by list\n"
  by_answer       | "blocks by answer\nblock order fixed\n"
  run             | "at most 2 in a row with same answer\n"
  gap             | "repeat 2\nat least 1 between trials with same file\n"
}

pub data Catalog {
  lists: Lists,
  spans: [(Word, Pairs); 2],            // Where each list's words start, and how many pairs it has.
  cells: [(Entry, Entry); word_count],  // Each word's answer and file.
  is_rotated: Bool,
  setting: Setting,
}

// Each word's prime in red, and in green.
pub type Primes = [(Entry, Entry); word_count]

// Each row's list and word, with the lists one after the other.
pub fn Catalog.rows(self) -> List<(Text, Int)> {
  var rows = List<(Text, Int)>()
  for at, list in @lists.names.words().list() {
    (first, pairs) = @spans[at]
    for step in 0..2 * pairs { rows.push((list, (first + step) % word_count)) }
  }

  rows
}

pub fn Catalog.csv(self) -> Text {
  is_listed = @lists is not :unlisted
  "answer,word,{if is_listed { "list" } else { "" }},file\n"
    + @rows()
      .map(((list, word)) => {
        (answer, file) = @cells[word]
        "{answer.in_table},w{word},{if is_listed { list[..] } else { "" }},{file.in_table}\n"
      })
      .join("")
}

// The table with two more columns in front, which give each word a prime for each color.
pub fn Catalog.primed_csv(self, primes: Primes) -> Text {
  lines = @csv().lines().map(line => "{line}")
  var text = "prime when color = green,prime when color = red,{lines[0]}\n"
  for at, (_, word) in @rows() {
    (red, green) = primes[word]
    text += "{green.in_table},{red.in_table},{lines[at + 1]}\n"
  }

  text
}

fn Catalog.around(self, items: Str) -> Text {
  // The language has no blocks by a between factor.
  setting: Setting = if @lists is :between and @setting is :by_list { :nothing } else { @setting }
  var text = "{setting.line}{@lists.role} list: {@lists.names.replace(" ", ", ")}\n{items}"
  for answer in Set.of(@rows().map(((_, word)) => "{@cells[word].0.typed}")) {
    text += "within key in answer = {answer}: {if answer == "yes" { "f*2" } else { "j, k" }}\n"
  }

  text + "within color: red, green\n" + (if @is_rotated { "rotate word over color\n" } else { "" })
}

pub fn Catalog.design(self) -> Text {
  @around("within word {if @lists is :unlisted { "" } else { "in list " }}from words.csv\n")
}

pub fn Catalog.typed_out(self) -> Text {
  var text = ""
  for list, own in @rows().group_by(row => copy row.0) {
    nesting = if @lists is :unlisted { "" } else { " in list = {list}" }
    text += "within word{nesting}: {own.map(((_, word)) => "w{word}").join(", ")}\n"
  }

  for word in Set.of(@rows().map(row => row.1)) {
    (answer, file) = @cells[word]
    text += "within answer in word = w{word}: {answer.typed}\n"
    text += "within file in word = w{word}: {file.typed}\n"
  }

  @around(text)
}
