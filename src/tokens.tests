fn texts(source: Str) -> List<Text> { Tokens(source).all.map(token => "{token.text}") }

expect texts("x<=y1 // no\n=-12") == ["x", "<=", "y1", "=", "-", "12", ""]
expect texts(`a, "b // c"`) == ["a", ",", `"b // c"`, ""]
expect texts("a\n  \"b\nc\"") fails scan.ParseError { line: 2, column: 3, .. }
expect texts("a && b") fails scan.ParseError { line: 1, column: 3, .. }
expect texts("\"\u{1b}[2J\"") fails scan.ParseError { line: 1, column: 1, .. }
expect texts("é") fails scan.ParseError { line: 1, column: 1, .. }

test "a statement that spans lines is quoted on one" {
  var tokens = Tokens("\nx = a[1] // first\n   + 2")
  while tokens.next().kind != :end {}
  expect tokens.text_since(0) == "x = a[1] + 2"
  expect tokens.line_of(0) == 2
}
