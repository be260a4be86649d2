// Any table that the design names has this text.
fn refusal(text: Str, rows: Str = "") -> Text {
  _ = parse(text, _ => rows) catch e {
    return match e {
      Mistake(mistake) => "{mistake.line}: {mistake.message}"
      BadTable(bad) => bad.wording()
    }
  }

  "accepted"
}

test "crossed, nested and weighted factors" {
  design = parse("""
    between hand: left, right
    within cue: valid*3, invalid
    within delay in cue = valid: 100, 200
    within delay in cue = invalid: 200, 400
    repeat 5
    """)
  expect design.factors.map(factor => factor.role) == [:between, :within, :within]
  expect design.choices_in(design.blank(), 1).map(choice => choice.weight) == [3, 1]
  expect design.factors[2].levels == ["100", "200", "400"]
  expect design.choices_in([none, 1, none], 2).map(choice => choice.level) == [1, 2]
  expect design.repeats == 5
}

test "mistakes in factors" {
  expect refusal("# empty") == "1: a design needs a factor, as in 'within color: red, green'"
  expect refusal("within a: x,\n  x") == "2: 'x' is listed twice"
  expect refusal("within a: x y") == "1: expected a comma or the end of the line, but found 'y'"
  expect refusal("within a: x,") == "1: expected a level at the end of the line"
  expect refusal("within a: x*0") == "1: '0' isn't a whole number above 0"
  expect refusal("within a x") == "1: expected ':', but found 'x'"
  expect refusal("within block: x") == "1: every list has a 'block' column, so use another name"
  expect refusal("within a: x\nwithin a: y") == "2: 'a' already has its levels here"
  expect refusal("within a: x\nbetween a: y") == "2: 'a' is declared differently on line 1"
}

test "mistakes in nesting" {
  expect refusal("within b in b = x: x") == "1: no factor named 'b' has been declared"
  expect refusal("within a: x\nwithin b in a = y: p") == "2: 'a' has no level named 'y'"
  expect refusal("within a: x, y\nwithin b in a = x: p") == "2: 'b' has no levels in a = y"
  expect refusal("within a: x\nbetween b in a = x: p")
    == "2: a between factor can't be nested in a within factor"
}

test "a level may be empty, but a factor's name may not" {
  design = parse(`within a: ""*2, x` + "\n" + `never a = "" then a = ""`)
  expect design.factors[0].levels == ["", "x"]
  expect design.rules[0].limit == :ban([(0, 0)], [(0, 0)])
  expect refusal("within a: x, \"\"\nwithin b in a = x: p") == `2: 'b' has no levels in a = ""`
  expect refusal(`within a: " "`) == "1: expected a level, but found ' '"
  expect refusal(`within "": x`) == "1: expected a name for the factor, but found ''"
}

test "mistakes in settings" {
  expect refusal("repeat 2\nwithin a: x\nrepeat 3") == "3: a design can have only one 'repeat' line"
  expect refusal("withn a: x").starts_with("1: expected within, between")
}

test "mistakes in a rotation" {
  factors = "between g: p, q\nwithin a: x\nwithin b in a = x: y, z\nwithin w: 1, 2\n"
  expect refusal(factors + "rotate w over b, a") == "accepted"
  expect refusal(factors + "rotate w over b") == "5: 'b' is nested in 'a', so rotate over both"
  expect refusal(factors + "rotate w over g") == "5: 'g' doesn't vary within a participant"
  expect refusal(factors + "rotate w over a, a") == "5: 'a' is listed twice"
  expect refusal(factors + "rotate {each("a", "b")} over {each("a", "b")}").ends_with("tied to it")
}

test "mistakes in blocks" {
  expect refusal("between a: x\nblocks by a") == "2: 'a' doesn't vary within a participant"
  expect refusal("block order random") == "1: a block order is balanced, latin or fixed"
}

test "mistakes in rules" {
  factors = "within same: yes, no\n"
  expect refusal(factors + "at most 2 in a row with same {each("same", "= no")}") == "accepted"
  expect refusal(factors + "at most 2 with same same")
    == "2: expected 'in a row with', but found 'with'"
  expect refusal(factors + "never same = yes") == "2: expected 'then' at the end of the line"
  expect refusal(factors + "never same = yes and same = no then same = no")
    == "2: a trial has only one level of 'same'"
}

test "any rule may end in across blocks, whatever its names are" {
  factors = "within across: blocks, across\nwithin blocks: across, blocks\n"
  (one, other) = (each("across", "blocks"), each("across", "blocks"))
  rule = each(
    "at most 2 in a row with same {one}",
    "at least 2 between trials with same {one} and {other}",
    "at least 2 between trials with {one} = {other}",
    "never {other} = {one} then {one} = {other}",
  )
  [plain, carried] = parse("{factors}{rule}\n{rule} across blocks").rules else panic("two rules")
  expect not plain.is_across_blocks and carried.is_across_blocks
  expect carried.limit == plain.limit
}

test "across blocks is a mistake on any other line" {
  line = each(
    "within c: x",
    "between c: x*2",
    "within c in a = x: y",
    "within c from t",
    "repeat 2",
    "rounds 2",
    "rotate w over a",
    "blocks by a",
    "block order fixed",
    "never a = x then a = x across blocks",
  )
  design = "within a: x\nwithin w: p\n{line}"
  expect refusal(design, "c\nx") == "accepted"
  message = refusal(design + " across blocks", "c\nx")
  expect message.starts_with("3: ") and message.ends_with("the end of the line, but found 'across'")
}

test "the ending has to be whole and unquoted" {
  ending = each("across", "blocks", "across rounds", `"across" blocks`, `"across blocks"`)
  expect refusal("within a: x\nat most 1 in a row with same a {ending}")
    .starts_with("2: expected the end of the line")
}

test "levels that start with # aren't dropped from a list that goes over several lines" {
  expect refusal("within color: white,\n  #ff0000, #00ff00,\n  black")
    == "2: put a space after # for a comment, or quote the level"
}

// Among them are all the ways for a level to look like something else.
table Spelling | written: Str | level: Str {
  word         | "red"        | "red"
  keyword      | "repeat"     | "repeat"
  weighted     | "blue*2"     | "blue"
  sharp        | "C#"         | "C#"
  hex_color    | "#ff0000"    | "#ff0000"
  quoted_hash  | `"# 1"`      | "# 1"
  quoted_comma | `","`        | ","
  empty        | `""`         | ""
}

// What may come after a colon or a comma.
table Break    | written: Str {
  space        | " "
  new_line     | "\n"
  indented     | "\r\n\t "
  blank_line   | "\n\n"
  comment      | " # why, and how\n"
  comment_line | "\n  # old,\n#\n  "
}

test "however a list is laid out, it has every level that was written or is refused" (
  drawn: List<(Break, Spelling)>,
) {
  entries = drawn.group_by(entry => entry.1).map((_, alike) => alike[0])
  text = "within a:" + entries.map(((gap, level)) => gap.written + level.written).join(",")
  design = parse(text) catch _ {
    expect entries.is_empty() or entries.any(entry => entry.1 is :hex_color)
    return
  }

  expect design.factors[0].levels == entries.map(entry => "{entry.1.level}")
}

// Among them are all the ways for a level to begin or end, as far as a comma beside it can tell.
table Numeral | written: Str | level: Str | ends_in_digit: Bool | starts_with_just_three: Bool {
  one_digit   | "0"          | "0"        | true                | false
  two_digits  | "50"         | "50"       | true                | false
  zeros       | "000"        | "000"      | true                | true
  hundreds    | "100"        | "100"      | true                | true
  four_digits | "1000"       | "1000"     | true                | false
  price       | "$1"         | "$1"       | true                | false
  cents       | "250.50"     | "250.50"   | true                | true
  decimal     | "1.5"        | "1.5"      | true                | false
  unit        | "500€"       | "500€"     | false               | true
  weighted    | "valid*1"    | "valid"    | true                | false
  both        | "200*3"      | "200"      | true                | true
  quoted      | `"300,000"`  | "300,000"  | false               | false
}

test "a list is refused just if a comma may be part of a number, and otherwise has its levels" (
  drawn: List<(Break?, Numeral)>,
  role: Role,
  is_nested: Bool,
) {
  entries = drawn.group_by(entry => entry.1).map((_, alike) => alike[0])
  var text = "between g: p # 1,000\n{role.name} a{if is_nested { " in g = p" } else { "" }}: x1"
  var is_after_digit = true, doubtful_lines = List<Int>()
  for (gap, numeral) in entries {
    if gap is none and is_after_digit and numeral.starts_with_just_three {
      doubtful_lines.push(text.count("\n") + 1)
    }

    text += ",{gap?.written else ""}{numeral.written}"
    is_after_digit = numeral.ends_in_digit
  }

  if doubtful_lines.first() is some(line) {
    expect refusal(text).starts_with("{line}: the comma in ")
  } else {
    expect parse(text).factors[1].levels[1..] == entries.map(entry => "{entry.1.level}")
  }
}

test "a comma in a number is blamed, and not the pieces that it leaves" {
  levels = each("$1, $1,000", "1,000,000", "x*0,500", "1,000 ms")
  expect refusal("within a: {levels}").starts_with("1: the comma in ")
}

test "a comma between digits is doubted only among levels" {
  factors = "within w: a\nwithin f1: x\nwithin 100: y\n"
  expect refusal(factors + each("blocks by f1,100", "rotate w over f1,100")) == "accepted"
  expect refusal(factors + "repeat 1,000") == "4: expected the end of the line, but found ','"
  expect refusal("within w from t", "w,n\n1,000") == "accepted"
}

test "a table's columns are factors, declared at its line in column order" {
  design = parse(
    "within a: x\nwithin word from t.csv\nwithin key in answer = \"\": none\nwithin key in answer = no: j",
    _ => "answer,word,file name\nno,a*2,#ff0000\n,007,b\nno,7,c",
  )
  expect design.factors.map(factor => factor.name) == ["a", "word", "answer", "file name", "key"]
  expect design.factors.map(factor => factor.parent) == [none, none, 1, 1, 2]
  expect design.factors[1].levels == ["a*2", "007", "7"]
  expect design.factors[2].levels == ["no", ""]
  expect design.choices_in([0, 2, none, none, none], 2) == [Choice { level: 0, weight: 1 }]
}

test "rows are nested in their lists, and items keep their row order" {
  design = parse(
    "{each("within", "between")} list: a, \"\"\nwithin word in list from t.csv",
    _ => "word,list\nrice,\ncat,a\nlamb,\nlamb,a\nrice,a",
  )
  expect design.factors[1].levels == ["rice", "cat", "lamb"]
  expect design.choices_in([0, none], 1).map(choice => choice.level) == [1, 2, 0]
  expect design.choices_in([1, none], 1).map(choice => choice.level) == [0, 2]
}

test "mistakes in a table's line" {
  expect refusal("within from: from\nwithin w in from = from: from") == "accepted"
  expect refusal("within w from") == "1: expected the name of a table at the end of the line"
  expect refusal("within w from my words") == "1: expected the end of the line, but found 'words'"
  expect refusal("within w in list from t") == "1: no factor named 'list' has been declared"
  expect refusal("between w from t") == "1: a between factor can't come from a table, such as t"
}

const listed = "within list: a, b\nwithin w in list from t\n"

test "mistakes in a table's headings" {
  expect refusal("within w from t", "W\nx") == "t, row 1: no column is headed 'w'"
  expect refusal(listed, "\nw\nx") == "t, row 2: no column is headed 'list'"
  expect refusal("within {each("w", "trial")} from t", "w,trial\nx,1")
    == "t, row 1: every list has a 'trial' column, so use another name"

  name = each("w", "n")
  expect refusal("within {name}: y\nwithin w from t", "w,n\nx,1")
    == "t, row 1: '{name}' is the name of a factor on line 1 of the design"
  expect refusal("within w from t\nwithin {name}: y", "w,n\nx,1")
    == "t: its column '{name}' is declared again on line 2 of the design"
  expect refusal("within w from t\nwithin {name} from t", "w,n\nx,1")
    == "t, row 1: 'w' is the name of a factor on line 1 of the design"
}

test "mistakes in a table's items" {
  expect refusal("within w from t", "w,n\nx,1\n ,2") == "t, row 3: its 'w' is empty"
  expect refusal("within w from t", "w\nx\ny\nx ") == "t, row 4: 'x' is already in row 2"
  expect refusal(listed, "w,list\nx,a\nx,b\nx,b") == "t, row 4: 'x' is already in row 3"
  expect refusal(listed, "w,list,n\nx,a,1\nx,b,") == "t, row 3: 'x' has a different 'n' in row 2"
  expect refusal(listed, "w,list\nx,a\ny,B") == "t, row 3: 'list' has no level named 'B'"
  expect refusal(listed, "w,list\nx,a") == "t: 'w' has no levels in list = b"
}

test "a list with no rows can't be filled in by typing" {
  expect refusal(listed + "within w in list = b: y", "w,list\nx,a")
    == "t: its column 'w' is declared again on line 3 of the design"
}

const primed = "within w from t\nwithin c: x, \"y z\", \"\", \"#1\"\nbetween when: and\n"

// A table with one more column, which has this heading.
fn headed(heading: Str) -> Text { "w,n,\"{heading.replace("\"", "\"\"")}\"\ncat,1,dog" }

fn expect_read_as(heading: Str, name: Str, pattern: Pattern) {
  design = parse(primed, _ => headed(heading))
  expect design.factors.size == 4
  expect design.conditionals == [
    Conditional {
      name,
      sources: [Source { table_name: "t", heading, pattern, item: 0, cells: ["dog"] }],
    },
  ]
}

test "a when heading may name any factors, quoted as in a rule" {
  expect_read_as("p when c=x", "p", [(2, 0)])
  expect_read_as(`p when"c"=x`, "p", [(2, 0)])
  expect_read_as("when p when c = x", "when p", [(2, 0)])
  expect_read_as(`p  when "c" = "y z" and n = 1 and w = cat`, "p", [(2, 1), (1, 0), (0, 0)])
  expect_read_as(`# of keys: a, b when c = ""`, "# of keys: a, b", [(2, 2)])
  expect_read_as(`"p when q" when c = "#1"`, "p when q", [(2, 3)])
  expect_read_as("p\nwhen\nwhen = and\r\nand c = x", "p", [(3, 0), (2, 0)])
}

// What a space may become when a cell is wrapped.
table Wrap  | written: Str {
  space     | " "
  lf        | "\n"
  cr_lf     | "\r\n"
  cr        | "\r"
  separator | "\u{2028}"
}

fn wrapped(heading: Str, wraps: [Wrap]) -> Text {
  words = heading.split(' ').list()
  var text = "{words[0]}"
  for at, word in words[1..] { text += "{wraps[at].written}{word}" }
  text
}

test "wherever a when heading is wrapped, it means the same" (wraps: [Wrap; 13]) {
  (written, name) = each(
    ("p", "p"),
    ("prime word", "prime word"),
    ("somewhen, # whenever", "somewhen, # whenever"),
    (`"p when q"`, "p when q"),
  )
  heading = wrapped(written + ` when c = "y z" and "my hand" = left`, wraps)
  columns = parse(primed + `within "my hand": left`, _ => headed(heading)).conditionals
  expect columns.map(column => column.name) == [name]
  expect columns[0].sources[0].pattern == [(2, 1), (4, 0)]
}

test "any spaces may be beside when" {
  spaces = [" ", "\u{a0}", "\u{202f}", "\t", " \r\n\u{a0}"]
  expect_read_as("prime word{each(spaces)}when{each(spaces)}when = and", "prime word", [(3, 0)])
}

test "a when column's name keeps any space that isn't a line break" {
  name = "prime{each("\u{a0}", "\t", "  ")}word"
  expect_read_as("{name} when c = x", name, [(2, 0)])
}

test "a when heading can name a factor or a level that has a line break of its own" {
  rows = "w,a b,\"a\nb\",\"p when \"\"a\nb\"\" = \"\"x\ny\"\"\"\ncat,,x y,1\ndog,,\"x\ny\",2"
  expect parse("within w from t", _ => rows).conditionals[0].sources[0].pattern == [(2, 1)]
}

test "a name in the design itself may be wrapped at a line separator" {
  rule = "never \"a\u{2028}b\" = \"x\u{2028}y\" then \"a b\" = z"
  expect parse("within \"a b\": \"x y\", z\n{rule}").rules[0].limit == :ban([(0, 0)], [(0, 1)])
}

test "wrapping a when heading doesn't hide a repeated row of headings" (
  first: [Wrap; 5],
  again: [Wrap; 5],
) {
  tables = [first, again].map(wraps => headed(wrapped("prime word when c = x", wraps)))
  expect refusal(primed, tables.join("\n")) == "t, row 3: it repeats the headings"
}

test "mistakes in a when heading" {
  (heading, message) = each(
    ("a=b", "expected 'when', but found '='"),
    ("=", "expected a name for the column, but found '='"),
    ("\u{200b} when c = x", "expected a name for the column, but found '\u{200b}'"),
    ("p q when\"c\" = x", "expected 'when', but found 'q'"),
    ("p if c = x", "expected 'when', but found 'if'"),
    ("a = b when c = x", "expected 'when', but found '='"),
    ("p when c =", "expected a level at the end of the line"),
    ("p when c = y z", "'c' has no level named 'y'"),
    ("p when d = x", "no factor named 'd' has been declared"),
    ("p when c = x or n = 1", "expected 'and' or the end of the heading, but found 'or'"),
    ("p when c = x and c = x", "a trial has only one level of 'c'"),
    ("p when c = x # and n = 1", "quote a name that starts with #"),
  )
  expect refusal(primed, headed(heading)) == "t, row 1: in the heading '{heading}', {message}"
}

test "a when column isn't a factor, and can't have the name of one" {
  expect refusal(primed + "blocks by p", headed("p when c = x"))
    == "4: no factor named 'p' has been declared"
  expect refusal(primed, headed("block when c = x"))
    == "t, row 1: every list has a 'block' column, so use another name"

  (name, line) = each(("w", 1), ("n", 1), ("c", 2))
  expect refusal(primed, headed("{name} when c = x"))
    == "t, row 1: '{name}' is the name of a factor on line {line} of the design"
}

test "an item's rows can't differ in a when column" {
  expect refusal(listed, "w,list,p when list = a\nx,a,1\nx,b,")
    == "t, row 3: 'x' has a different 'p when list = a' in row 2"
}
