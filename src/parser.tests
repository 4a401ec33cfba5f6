fn mistake_in(source: Str) -> Text {
  _ = parse(source) catch e { return "{e.line}:{e.column} {e.message}" }
  "none"
}

test mistake_in {
  ""                                       => "1:1 expected a thread, but found the end of the file"
  `thread a {`                             => "1:11 expected a statement or `}`, but found the end of the file"
  `thread a { x = 1 }`                     => "1:12 `x` isn't declared above"
  `thread a { if 1 { var x } x = 1 }`      => "1:27 `x` isn't declared above"
  `thread a { var x } thread b { var x }`  => "none"
  `var x thread a { var x }`               => "1:22 `x` is already declared"
  `var while`                              => "1:5 expected a new name, but found `while`"
  `const N = 1 thread a { N = 2 }`         => "1:24 `N` isn't a variable"
  `thread a { assert a }`                  => "1:19 `a` isn't a variable or a constant"
  `thread a[0] {}`                         => "1:10 an array's size has to be at least 1"
  `var a[1000001]`                         => "1:7 an array's size can be at most 1,000,000"
  `thread a { var b[2] }`                  => "1:17 an array has to be declared outside a thread"
  `thread a { repeat me {} }`              => "1:19 this has to be a constant, so it can't use `me`"
  `semaphore s = -1`                       => "1:15 a semaphore's count has to be at least 0"
  `var x thread a { down x }`              => "1:23 `x` isn't a semaphore"
  `semaphore s = 1 thread a { s = 2 }`     => "1:28 `s` isn't a variable"
  `monitor m { var x } thread a { x = 1 }` => "1:32 `x` can only be used inside `enter m`"
  `monitor m { condition c } thread a { enter m {} wait c }` => "1:54 `c` can only be used inside `enter m`"
  `monitor m {} thread a { enter m { enter m {} } }` => "1:41 this is already inside `m`"
  `semaphore s = 1 thread a { wait s }`    => "1:33 use `down` and `up` on a semaphore"
  `monitor m { var x } thread a {} finally assert x` => "none"
  `var x const N = not x`                  => "1:17 this has to be a constant, so it can't use `x`"
  `var x const N = 0 or 1 and 0 < x`       => "1:17 this has to be a constant, so it can't use `x`"
  `const N = 9223372036854775807 + 1`      => "1:11 a number doesn't fit in 64 bits"
  `semaphore s;`                           => "1:12 expected `=` and the semaphore's count, but found `;`"
  `monitor m { thread a {} }`              => "1:13 expected `var`, `condition` or `}`, but found `thread`"
  `thread a { assert 1, 2 }`               => "1:22 expected a message in quotes, but found `2`"
  `thread a { enter a {} }`                => "1:18 `a` isn't a monitor"
  `thread a { signal a }`                  => "1:19 `a` isn't a condition"
  `thread a {} finally assert me`          => "1:28 expected a value, but found `me`"
  `thread a { break }`                     => "1:12 `break` must be inside a loop"
  `thread a { loop {} break }`             => "1:20 `break` must be inside a loop"
  `thread a { loop {} } thread b { if 0 { break } }` => "1:40 `break` must be inside a loop"
  `monitor m {} thread a { enter m { break } }` => "1:35 `break` must be inside a loop"
  `thread a { loop {} } break`             => "1:22 `break` must be inside a loop"
  `monitor m { break }`                    => "1:13 `break` must be inside a loop"
  `thread a { loop { break; x = 1 } }`     => "1:26 `x` isn't declared above"
  `thread a { loop { var break } }`        => "1:23 expected a new name, but found `break`"
  `thread a { loop { continue } }`         => "1:19 `continue` isn't declared above"
  `var breaks thread a { assert 1, "break" }` => "none"
}

expect mistake_in("thread a \{" + "loop \{".repeat(500)).ends_with("this is nested over 100 deep")

test "declarations lay out variables and threads" {
  program = parse(`const N = 2; var x; var a[N + 1] = 7; thread one {} thread many[N] {}`)
  expect program.initial_values == [0, 7, 7, 7]
  expect program.threads.map(thread => thread.name) == ["one", "many.0", "many.1"]
}

test "an assignment is split only if it both reads and writes what threads share" {
  program = parse(`var x var a[2] thread t { var y = x; x = y; y = x; x = x + 1; a[x] = 1 }`)
  is_split = program.bodies[0].code.map(statement => statement.action is :update(_, _))
  expect is_split == [false, false, false, true, true]
}

table LineEnding | text: Str {
  unix           | "\n"
  windows        | "\r\n"
  classic_mac    | "\r"
}

data LineStyle { has_comment: Bool, ending: LineEnding }

test "comments and line endings change no statement, and no line number" (styles: [LineStyle; 6]) {
  lines = ["var x", `thread t {`, "x = x", "+ 1", `assert x, "// x" }`, "finally assert x == 1"]
  var source = ""
  for at, style in styles {
    comment = if style.has_comment { " // x = 2" } else { "" }
    source.add("{lines[at]}{comment}{style.ending.text}")
  }

  expect parse(source) == parse(lines.join("\n"))
}

fn has_endless_turns(statement: Str) -> Bool {
  program = parse("const N = 2 var x thread t \{ var y; {statement} }")
  program.bodies[0].code.any(each => each.begins_endless_turn)
}

test has_endless_turns {
  `loop {}`            => true
  `while true {}`      => true
  `while N - 1 > 0 {}` => true
  `while false {}`     => false
  `while 1 / 0 {}`     => false
  `while true or x {}` => false
  `while y == 0 {}`    => false
  `while me == 0 {}`   => false
  `repeat N {}`        => false
  `if true {}`         => false
}

test "a loop with a break of its own isn't endless, even if the break could never run" {
  body = each(`break`, `if false { break }`, `if x {} else { break }`, `repeat 2 {} break`)
  expect not has_endless_turns("{each(`loop`, `while true`)} \{ {body} }")
}

test "a break doesn't stop any other loop from being endless" {
  expect has_endless_turns("loop \{ {each(`loop`, `while x`, `repeat 2`)} \{ break } }")
  expect has_endless_turns(`loop { if x { break } loop {} }`)
  expect has_endless_turns(`loop { break } loop {}`)
}
