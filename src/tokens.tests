fn spelled(text: Str) -> List<Text> {
  statements(text).map(statement => statement.tokens.map(token => token.text).join("|"))
}

test "words, symbols, quotes and comments" {
  expect spelled("within cue:valid*3, café # why\n\n#note\nrepeat 2")
    == ["within|cue|:|valid|*|3|,|café", "repeat|2"]
  expect spelled(`"a, b" "say ""hi""" "#f00" C#`) == [`a, b|say "hi"|#f00|C#`]
  expect spelled("\u{feff}a\u{a0}b\r\nc\r\n") == ["a|b", "c"]
}

test "a comma or a colon continues a statement" {
  expect spelled("a:\n  b, # more\n\n  c\nd,") == ["a|:|b|,|c", "d|,"]
  expect spelled("a \",\"\nb") == ["a|,", "b"]
}

test "text that can't be split is refused, with its line" {
  expect statements("a\n" + each("\"b", "red, #00ff00", "a\rb")) fails Mistake { line: 2, .. }
}

test "a phrase is read whole or not at all" {
  var statement = copy statements("at most 3")[0]
  expect not statement.accept("at least")
  expect statement.accept("at most")
  expect statement.finish() fails Mistake { line: 1, .. }
  expect statement.count() == 3
  statement.finish()
}

test "a count is a whole number above 0" {
  var statement = copy statements(each("0", "-1", "1.5", "two", "*", "99999999999999999999"))[0]
  expect statement.count() fails Mistake { line: 1, .. }
}
