// Splits a program into tokens.
import scan

// Byte offsets into the program's text.
pub data Span { start: Size, end: Size }

// The text isn't a program, as opposed to a program whose shapes don't fit.
pub data Mistake { at: Size, message: Text }

pub type Kind = name | whole | fraction | symbol | line_end
pub data Token { kind: Kind, text: Str, span: Span }

const blanks = ascii_set(" \t")
const line_breaks = ascii_set("\r\n")
const digits = ascii_set("0123456789")
const name_bytes = ascii_set_where(c => c is 'a'..='z' | 'A'..='Z' | '0'..='9' | '_')

// A symbol comes before any that it starts with.
const symbols: List<Text> = [
  "...", "**", "//", "==", "<=", ">=", "<", ">", "=", "+", "-", "*", "/", "%", "@", "(", ")", "[",
  "]", ",", ":", ".",
]

// The last token is always a `line_end`. A line break inside brackets isn't one.
pub fn split(source: Str) -> List<Token> {
  var input = scan.new(source), tokens = List<Token>(), open_brackets = List<Token>()
  _ = input.eat("\u{feff}")
  loop {
    input.skip_while(blanks)
    if input.eat("#") { _ = input.eat_until_one_of(line_breaks) }

    start = input.offset()
    kind = eat_token(edit input)
    token = Token { kind, text: input.text_since(start), span: Span { start, end: input.offset() } }
    if token.text is "(" | "[" { open_brackets.push(token) }
    if token.text is ")" | "]" { _ = open_brackets.pop() }
    if kind is not :line_end or open_brackets.is_empty() { tokens.push(token) }
    if token.text.is_empty() { break }
  }

  if open_brackets.last() is some(bracket) {
    fail Mistake { at: bracket.span.start, message: "this `{bracket.text}` is never closed" }
  }

  tokens
}

fn eat_token(edit input: scan.Scanner) -> Kind {
  next = input.peek() else return :line_end
  if input.eat("\n") or input.eat("\r\n") { return :line_end }
  if next.is_digit() { return eat_number(edit input) }
  if not input.eat_while(name_bytes).is_empty() { return :name }
  for symbol in symbols {
    if input.eat(symbol) { return :symbol }
  }

  shown = if next is '!'..='~' { "`{next}`" } else { "U+{Int(next).hex(4).upper_ascii()}" }
  fail Mistake { at: input.offset(), message: "unexpected character {shown}" }
}

fn eat_number(edit input: scan.Scanner) -> Kind {
  start = input.offset()
  var kind = Kind.whole, has_digits = true
  input.skip_while(digits)
  if input.eat(".") {
    kind = :fraction
    input.skip_while(digits)
  }

  if input.eat("e") or input.eat("E") {
    kind = :fraction
    _ = input.eat("-") or input.eat("+")
    has_digits = not input.eat_while(digits).is_empty()
  }

  if not input.eat_while(name_bytes).is_empty() or not has_digits {
    fail Mistake { at: start, message: "`{input.text_since(start)}` isn't a number" }
  }

  kind
}

test "comments, and line breaks inside brackets, are left out" {
  expect split("y = f(x, # why\r\n  1e-6)//2\n").map(token => token.text)
    == ["y", "=", "f", "(", "x", ",", "1e-6", ")", "//", "2", "\n", ""]
}

test "text that can't be split is refused where it goes wrong" {
  expect split("a = 2n") fails Mistake { at: 4, message: "`2n` isn't a number" }
  expect split("a = 1e") fails Mistake { at: 4, message: "`1e` isn't a number" }
  expect split("a × b") fails Mistake { at: 2, message: "unexpected character U+00D7" }
  expect split("f([x]\ny") fails Mistake { at: 1, message: "this `(` is never closed" }
}
