// Splits a program's text into tokens, and lets a parser step through them.
import scan

pub type Kind = word | number | symbol | quoted | end
pub data Token { kind: Kind, text: Str, offset: Size }

pub type Tokens {
  source: Str,
  lines: scan.LineIndex,
  all: List<Token>,  // The last is always an :end.
  pub readonly at: Size = 0,
}

const word_bytes = ascii_set_where(c => c is 'a'..='z' | 'A'..='Z' | '0'..='9' | '_')
const quote_ends = ascii_set("\"\n")

// A symbol comes before any shorter one that it starts with.
const symbols: List<Text> = [
  "==",
  "!=",
  "<=",
  ">=",
  "<",
  ">",
  "=",
  "+",
  "-",
  "*",
  "/",
  "%",
  "(",
  ")",
  "[",
  "]",
  "\{",
  "}",
  ",",
  ";",
]

// Consumes the token that starts with this byte.
fn scan_token(edit input: scan.Scanner, first: u8) -> Kind {
  start = input.offset()
  if word_bytes.has(first) {
    input.skip_while(word_bytes)
    return if first.is_digit() { :number } else { :word }
  }

  if input.eat("\"") {
    message = input.eat_until_one_of(quote_ends)
    if not input.eat("\"") {
      fail input.error_at(start, "this quote isn't closed on its line")
    }

    if message.chars.any(c => c.is_unsafe_to_print()) {
      fail input.error_at(start, "a message can't have a control character")
    }

    return :quoted
  }

  for symbol in symbols {
    if input.eat(symbol) { return :symbol }
  }

  fail input.error(match first {
    '&' | '|' | '!' => "write `and`, `or` and `not` in place of `&&`, `||` and `!`"
    else => "this character isn't part of the language"
  })
}

pub fn Tokens.new(source: Str) -> Tokens {
  var input = scan.new(source, scan.Comments { line: "//" }), all = List<Token>()
  while input.skip_to_token() is some(first) {
    offset = input.offset()
    kind = scan_token(edit input, first)
    all.push(Token { kind, text: source[offset..input.offset()], offset })
  }

  all.push(Token { kind: :end, text: "", offset: source.size })
  Tokens { source, lines: scan.LineIndex.new(source), all }
}

pub fn Tokens.peek(self) -> Token { @all[@at] }

pub fn Tokens.next(edit self) -> Token {
  token = @peek()
  if token.kind != :end { @at += 1 }
  token
}

// Consumes a keyword or a symbol if it comes next, and returns whether it did.
pub fn Tokens.eat(edit self, text: Str) -> Bool {
  if @peek().text != text { return false }
  _ = @next()
  true
}

pub fn Tokens.demand(edit self, text: Str) {
  if not @eat(text) { fail @expected("`{text}`") }
}

pub fn Tokens.error_at(self, token: Token, message: Str) -> scan.ParseError {
  scan.new(@source).error_at(token.offset, message)
}

pub fn Tokens.expected(self, what: Str) -> scan.ParseError {
  token = @peek()
  found = if token.kind == :end { "the end of the file" } else { "`{token.text}`" }
  @error_at(token, "expected {what}, but found {found}")
}

pub fn Tokens.line_of(self, position: Size) -> Int { @lines.line_at(@all[position].offset) }

// What was consumed since `at` had this value, on one line and without comments.
pub fn Tokens.text_since(self, position: Size) -> Text {
  var text = ""
  for at in position..@at {
    if at > position and @all[at - 1].offset + @all[at - 1].text.size < @all[at].offset {
      text.add(" ")
    }

    text.add(@all[at].text)
  }

  text
}
