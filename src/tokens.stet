// Splits the text of a design into statements, and reads a statement one token at a time.
import scan

// Something wrong in a design, with the line to look at.
pub data Mistake { line: Int, message: Text }

pub type Count = Int where it >= 1

// A quoted word is never taken for a keyword or a symbol.
type TokenKind = word | quoted | symbol

// It's joined if it follows the token before it with no space or line break.
data Token { kind: TokenKind, text: Text, line: Int, is_joined: Bool }

type Tokens = List<Token> where it.size > 0

pub type Statement { tokens: Tokens, used: Size = 0 }

const symbols = ascii_set(":,=*")
const digits = ascii_set("0123456789")

// A statement takes one line, and goes on to the next if that ends with a comma or a colon.
pub fn statements(text: Str) -> List<Statement> {
  var found = List<Statement>(), pending = List<Token>()
  for index, line in text.trim_prefix("\u{feff}").lines() {
    if line.chars.any(c => c < ' ' and c != '\t') {
      fail Mistake { line: index + 1, message: "this line has a control character in it" }
    }

    split_line(line, index + 1, edit pending, has_comments: true)
    if pending.last() is some(last) and not (last.is_mark(",") or last.is_mark(":")) {
      found.push(Statement { tokens: replace(edit pending, []) })
    }
  }

  if not pending.is_empty() { found.push(Statement { tokens: pending }) }
  found
}

// A table's heading, which has no comments. Its mistakes are all on line 1. A `first_word` comes
// before the text, and is kept whole as if it were quoted.
pub fn heading(text: Str, first_word: Str? = none) -> Statement {
  var tokens = List<Token>()
  if first_word is some(word) {
    tokens.push(Token { kind: :quoted, text: word, line: 1, is_joined: false })
  }

  split_line(text, 1, edit tokens, has_comments: false)
  if tokens.is_empty() { panic("a heading isn't blank") }
  Statement { tokens }
}

// Adds the line's tokens to those that its statement has from earlier lines.
fn split_line(text: Str, line: Int, edit tokens: List<Token>, has_comments: Bool) {
  var scanner = scan.new(text)
  loop {
    is_joined = scanner.eat_chars_while(c => is_space(c)).is_empty() and scanner.offset() > 0
    first = scanner.peek_byte() else return
    if scanner.eat("#") {
      if not has_comments {
        fail Mistake { line, message: "quote a name that starts with #" }
      }

      // Guessing whether #ff0000 is a comment could drop a level without a word.
      if tokens.is_empty() or is_space(scanner.peek() else ' ') { return }
      fail Mistake { line, message: "put a space after # for a comment, or quote the level" }
    } else if scanner.eat("\"") {
      tokens.push(Token {
        kind: :quoted,
        text: rest_of_quoted(edit scanner, line),
        line,
        is_joined,
      })
    } else if symbols.has(first) {
      _ = scanner.next()
      tokens.push(Token { kind: :symbol, text: "{Char(first)}", line, is_joined })
    } else {
      word = scanner.eat_chars_while(c => not is_space(c) and c is not ':' | ',' | '=' | '*' | '"')
      tokens.push(Token { kind: :word, text: word, line, is_joined })
    }
  }
}

// Text that's pasted from a word processor often has no-break spaces.
fn is_space(c: Char) -> Bool { c.is_space() or c == '\u{a0}' }

// Reads up to the closing quote. Two quotes in a row stand for one.
fn rest_of_quoted(edit scanner: scan.Scanner, line: Int) -> Text {
  var text = ""
  loop {
    text.add(scanner.eat_until('"'))
    if not scanner.eat("\"") { fail Mistake { line, message: "a quote isn't closed" } }
    if not scanner.eat("\"") { return text }
    text.push('"')
  }
}

fn Token.is_mark(self, mark: Str) -> Bool { @kind is not :quoted and @text == mark }

// The line of the token that was read last, or of the first if none has been.
pub fn Statement.line(self) -> Int { @tokens[max(@used - 1, 0)].line }

pub fn Statement.wording(self) -> Text {
  @tokens
    .map(token => if token.kind is :quoted { "\"{token.text}\"" } else { token.text })
    .join(" ")
}

pub fn Statement.mistake(self, message: Str) -> Mistake { Mistake { line: @line(), message } }

// Says that the next token isn't the one that was wanted.
pub fn Statement.unexpected(self, wanted: Str) -> Mistake {
  next = @tokens.get(@used) else return @mistake("expected {wanted} at the end of the line")
  Mistake { line: next.line, message: "expected {wanted}, but found '{next.text}'" }
}

// Reads these keywords or symbols if they all come next, and otherwise reads nothing.
pub fn Statement.accept(edit self, phrase: Str) -> Bool {
  var at = @used
  for mark in phrase.words() {
    if not (@tokens.get(at) is some(token) and token.is_mark(mark)) { return false }
    at += 1
  }

  @used = at
  true
}

pub fn Statement.need(edit self, phrase: Str) {
  if not @accept(phrase) { fail @unexpected("'{phrase}'") }
}

pub fn Statement.name(edit self, wanted: Str) -> Text {
  token = @tokens.get(@used) else fail @unexpected(wanted)
  if token.kind is :symbol or token.text.is_blank() { fail @unexpected(wanted) }
  @used += 1
  token.text
}

// A level may be empty, as a table's cell may.
pub fn Statement.level(edit self) -> Text {
  if not (@tokens.get(@used) is some(token) and token.text.is_empty()) { return @name("a level") }
  @used += 1
  ""
}

// Refuses the rest of a list of levels if it has a comma like the one in 1,000. That may be one
// number or two, and a wrong guess would spoil the lists without a word.
pub fn Statement.check_commas(self) {
  for at in @used..@tokens.size {
    [left, comma, right, ..] = @tokens[at..] else return
    if comma.splits_number(left, right) {
      fail Mistake {
        line: comma.line,
        message: "the comma in '{left.text},{right.text}' may be part of a number, so drop the "
          + "comma, quote the level or put a space after the comma",
      }
    }
  }
}

// True for a comma with a digit right before it, and three but no fourth right after it.
fn Token.splits_number(self, left: Token, right: Token) -> Bool {
  if not (@is_mark(",") and @is_joined and right.is_joined) { return false }
  if left.kind is :quoted or right.kind is :quoted { return false }
  left.text.bytes.last() is some(last)
    and digits.has(last)
    and right.text.bytes.skip(0, digits) == 3
}

// A level for a message, where an empty one would go unseen.
pub fn visible(level: Str) -> Str {
  if level.is_empty() { `""` } else { level }
}

// `limit` names the one that a number with too many digits would pass, if there is one.
pub fn Statement.count(edit self, limit: Str? = none) -> Count {
  text = @name("a number")
  if text.to_int() is some(number) and number >= 1 { return number }
  is_huge = text.to_int() is none and text.bytes.all(byte => byte.is_digit())
  if not is_huge { fail @mistake("'{text}' isn't a whole number above 0") }
  passed = limit else fail @mistake("{text} is too large")
  fail @mistake("{text} is too large for {passed}")
}

pub fn Statement.finish(self, wanted: Str = "the end of the line") {
  if @used < @tokens.size { fail @unexpected(wanted) }
}
