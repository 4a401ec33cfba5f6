import ./parser

// Moves these threads, and then always the first that's ready.
fn run_to_end(source: Str, first_moves: [Int] = [], rule: Rule = :mesa) -> State {
  program = parser.parse(source)
  var state = State(program, rule)
  for thread in first_moves { _ = state.step(program, Move { thread }) }
  while state.standing(program) is :running(ready) {
    _ = state.step(program, Move { thread: ready[0] })
  }

  if state.standing(program) is :finished { state.check_final_assertions(program) }
  state
}

fn final_x(body: Str) -> Int { run_to_end("var x thread t \{ {body} }").shared[0] }

test final_x {
  ""                                         => 0
  `while x < 5 { x = x + 2 }`                => 6
  `repeat 3 { repeat 4 { x = x + 1 } }`      => 12
  `repeat 0 { x = 1 }`                       => 0
  `repeat 2 { var y; y = y + 1; x = x + y }` => 2
  `if 0 { x = 1 } else if 1 { x = 2 } else { x = 3 }` => 2
  `if 0 { x = 1 } else if 0 { x = 2 } else { x = 3 }` => 3
  `if 1 { x = 1 } else if 1 { x = 2 } else if 1 { x = 3 } else { x = 4 }` => 1
  `if -1 { assert -1; x = not -1 or -2 and -3 }` => 1
  `if 1 { if 0 { x = 1 } } else { x = 2 }`   => 0
  `repeat 3 { if x == 1 { x = 5 } else { x = x + 1 } }` => 6
  `loop { x = 1; break; x = 2 }`             => 1
  `loop { if x == 3 { break } else { x = x + 1 } }` => 3
  `loop { if x < 3 { x = x + 1 } else if 1 { break } }` => 3
  `loop { loop { break } x = x + 1; break }` => 1
  `loop { if x { break } repeat 2 { x = x + 1 } x = x * 10 }` => 20
  `repeat 3 { loop { break } x = x + 1 }`    => 3
  `while 1 / (1 - x) { x = 1; break }`       => 1
  `repeat 2 { repeat 3 { x = x + 1; if x == 2 { break } } }` => 5
  `repeat 2 { repeat 1 { x = x + 1; break } }` => 2
}

expect run_to_end(`var a[3] thread t[3] { var y = me * 2; a[me] = y }`).shared == [0, 2, 4]

test "an update is lost if another comes between its read and its write" {
  source = `var x thread t[2] { x = x + 1 } finally assert x == 2`
  expect run_to_end(source).shared == [2]
  expect run_to_end(source, [0, 1]) fails Failure { cause: :assertion(_), thread: none, .. }
}

test "every final assertion is checked" {
  source = `thread t {} finally assert 1 finally assert 0 finally assert 1`
  expect run_to_end(source) fails Failure { source: Source { text: "finally assert 0", .. }, .. }
}

test "a failure names its thread and its statement" {
  expect run_to_end(`thread t[2] { assert me == 0 }`) fails Failure {
    cause: :assertion(_),
    thread: 1,
    source: Source { text: "assert me == 0", .. },
  }

  expect run_to_end(`thread t { var x = 1 / me }`) fails Failure {
    cause: :fault(:division_by_zero),
    thread: 0,
    ..,
  }
}

fn standing_after(source: Str, moves: [Int], rule: Rule = :mesa) -> Standing {
  program = parser.parse(source)
  var state = State(program, rule)
  for thread in moves { _ = state.step(program, Move { thread }) }
  state.standing(program)
}

test "two locks that are taken in opposite orders can deadlock" {
  source = `semaphore s[2] = 1 thread t[2] { down s[me]; down s[1 - me]; up s[0]; up s[1] }`
  expect standing_after(source, [0, 1, 0]) == :running([1])
  expect standing_after(source, [0, 1, 0, 1]) == :deadlocked
  expect standing_after(source, [0, 0, 1, 0, 0, 1, 1, 1]) == :finished
}

test "a thread that's blocked at its last statement isn't finished until it's woken" {
  expect standing_after(`semaphore s = 0 thread a { down s } thread b {}`, [0]) == :deadlocked
  expect standing_after(`semaphore s = 0 thread a { down s } thread b { up s }`, [0, 1])
    == :finished
}

expect standing_after(`semaphore s = 0 thread a { down s } thread b { loop {} }`, [0, 1, 1])
  == :running([1])

expect run_to_end(`semaphore s = 9223372036854775807 thread a { up s }`) fails Failure {
  cause: :fault(:overflow),
  ..,
}

const handshake: Text = [
  `monitor m { var x; condition c }`,
  `thread waiter { enter m { wait c; x = x * 10 + 1 } }`,
  `thread signaler { enter m { signal c; x = x * 10 + 2 } }`,
].join("\n")

test "the rule decides who goes on after a signal" {
  expect run_to_end(handshake, rule: :hoare).shared == [12]
  expect run_to_end(handshake, rule: :mesa).shared == [21]
  expect standing_after(handshake, [0, 0, 1, 1], :hoare) == :running([0])
  expect standing_after(handshake, [0, 0, 1, 1], :mesa) == :running([0, 1])
}

test "a signal that comes before the wait is lost" {
  expect standing_after(handshake, [1, 1, 1, 1, 0, 0], each(Rule.all)) == :deadlocked
}

test "a broadcast wakes every waiter, and under Hoare's rule they go before the signaler" {
  source = [
    `monitor m { var x; condition c }`,
    `thread waiter[2] { enter m { wait c; x = x * 10 + me + 1 } }`,
    `thread signaler { enter m { broadcast c; x = x * 10 + 3 } }`,
  ].join("\n")
  expect run_to_end(source, rule: :hoare).shared == [123]
  expect run_to_end(source, rule: :mesa).shared == [312]
  expect standing_after(source, [2, 2, 2, 2, 0, 0, 1, 1], each(Rule.all)) == :deadlocked
}

test "a wait gives up only its own monitor" {
  source = [
    `monitor outer {}`,
    `monitor inner { condition c }`,
    `thread a { enter outer { enter inner { wait c } } }`,
    `thread b { enter outer { enter inner { signal c } } }`,
  ].join("\n")
  expect standing_after(source, [0, 0, 0, 1], each(Rule.all)) == :deadlocked
}

test "a waiter wakes from the queue that it joined, whatever its index is now" {
  source = [
    `var i monitor m { var woke; condition c[2] }`,
    `thread a { enter m { wait c[i]; woke = true } }`,
    "thread b \{ i = {each(1, 7)} }",
  ].join("\n")
  state = run_to_end(source, [0, 0, 1, 0], each(Rule.all))
  expect state.shared[1] == 1 and state.monitors[0].conditions.all(queue => queue.is_empty())
}

test "a break leaves the monitors that were entered inside its loop, and keeps the others" {
  source = [
    `monitor outer { var x } monitor inner {}`,
    `thread a { enter outer { loop { enter inner { break } } x = 1 } }`,
    `thread b { enter inner {} enter outer { x = x + 1 } }`,
  ].join("\n")
  rule = each(Rule.all)
  expect standing_after(source, [0, 0, 0, 1, 0], rule) == :running([0])
  expect standing_after(source, [0, 0, 0, 1, 0, 0], rule) == :running([0, 1])
  expect standing_after(source, [0, 0, 0, 1, 0, 0, 1, 1], rule) == :running([0])
  expect run_to_end(source, [0, 0, 0, 1, 0, 0, 1, 1], rule).shared == [2]
}
