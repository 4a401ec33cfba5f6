import scan

fn parser_with_names(source: Str) -> Parser {
  var parser = Parser { tokens: Tokens(source) }
  parser.names["N"] = :constant(5)
  parser.names["x"] = :variable(:shared, Slots { name: "x", first: 0 })
  parser.names["a"] = :variable(:shared, Slots { name: "a", first: 1, array_size: 2 })
  parser
}

fn value_of(source: Str) -> Int {
  var parser = parser_with_names(source)
  expr = parser.expression()
  expect parser.tokens.peek().kind == :end
  expr.value(Memory { shared: [1, 20, 30], local: [] })
}

test value_of {
  "1 + 2 * 3"                => 7
  "(1 + 2) * 3"              => 9
  "10 - 3 - 2"               => 5
  "20 / 2 * 5"               => 50
  "-1 % N"                   => 4
  "a[x] + a[x - 1]"          => 50
  "0 <= x < N"               => 1
  "3 > 2 > 1"                => 1
  "1 <= 1 >= 1 != 2"         => 1
  "1 < 1 or 1 > 1 or 1 != 1" => 0
  "not x == 2"               => 1
  "true or true and false"   => 1
  "x == 1 or a[9]"           => 1
  "x == 0 and 1 / 0"         => 0
}

// Compares a number below 2, then 2 itself, and then one above it.
fn answers_of(symbol: Str) -> Text {
  [1, 2, 3].map(left => "{value_of("{left} {symbol} 2")}").join("")
}

test answers_of {
  "==" => "010"
  "!=" => "101"
  "<"  => "100"
  "<=" => "110"
  ">"  => "001"
  ">=" => "011"
}

expect value_of("(".repeat(500)) fails TooDeep {}
expect value_of(each("not ", "-", "a[").repeat(500)) fails TooDeep {}
expect value_of("1" + " + 1".repeat(99_999)) == 100_000

expect value_of(
  each("y", "a", "x[0]", "1 +", "(1", "3x", "9223372036854775808")
) fails scan.ParseError { .. }

test "a constant can't use a variable, or have a fault" {
  var parser = parser_with_names(each("N + x", "N / 0"))
  expect parser.constant() fails scan.ParseError { column: 1, .. }
}
