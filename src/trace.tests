import ./helpers { schedule_of }
import ./parser
import ./runner { Plan }
import ./setting { Setting }

fn steps_of(source: Str, rule: Rule, chosen: [Int]) -> List<Text> {
  program = parser.parse(source)
  var steps = List<Text>()
  _ = runner.run(
    program,
    Setting { rule },
    Plan { chosen: schedule_of(chosen) },
    (taken, after) => { steps.push(step(program, taken, after)) },
  )

  steps
}

fn effects_of(source: Str, rule: Rule, chosen: [Int]) -> List<Text> {
  steps_of(source, rule, chosen).map(text => "{text.lines()[0].cut_text("-> ").1 else ""}")
}

const handshake =
  `monitor m { condition c } thread a { enter m { wait c } } thread b[2] { enter m { signal c } }`

test "a signal's step shows every queue, under each rule" {
  expect steps_of(handshake, :hoare, [0, 0, 1, 2, 1])[4].lines() == [
    "   5  b.0, line 1: signal c  -> hands m to a",
    "        ready [a]",
    "        m: a inside, entry [b.1], urgent [b.0], c []",
  ]
  expect steps_of(handshake, :mesa, [0, 0, 1, 2, 1])[4].lines() == [
    "   5  b.0, line 1: signal c  -> makes a ready, and stays inside",
    "        ready [a b.0]",
    "        m: b.0 inside, entry [b.1], signaled [a], c []",
  ]
}

test "each monitor step says what it did" {
  expect effects_of(handshake, :mesa, [1, 1, 0, 1, 0, 2, 2, 0, 2, 0]) == [
    "gets in",
    "lost, as nobody is waiting",
    "joins the entry queue",
    "m passes to a",
    "sleeps, and m is free",
    "gets in",
    "makes a ready, and stays inside",
    "wakes, and joins the entry queue",
    "m passes to a",
    "m is free",
  ]
}

expect effects_of(handshake, :mesa, [0, 0, 1, 1, 1, 0]).last() == "wakes, and gets back in"

test "semaphores show their counts and their waiters" {
  source = `semaphore s[2] = 1 thread t[2] { down s[1]; up s[1] }`
  expect steps_of(source, :mesa, [0, 1])[1].ends_with("s[0] = 1 [], s[1] = 0 [t.1]\n")
  expect effects_of(source, :mesa, [0, 1, 0, 1])
    == ["gets through s[1]", "blocks on s[1]", "wakes t.1", "s[1] is now 1"]
}

expect effects_of(`var x thread t { repeat 1 { x = x + 1 } if x { assert x } }`, :mesa, [0; 6])
  == ["turn 1", "reads, and will write 1 to x", "x is now 1", "done", "true", "holds"]

test "a break is a step, and so is leaving each monitor on its way out" {
  source = [
    `monitor m {} monitor n {}`,
    `thread t { loop { enter m { enter n { break`,
    `} assert false`,
    `} assert false } }`,
  ].join("\n")
  expect steps_of(source, :mesa, [0; 6])[3..].map(text => "{text.lines()[0]}") == [
    "   4  t, line 2: break  -> leaves the loop",
    "   5  t, line 3: leave n  -> n is free",
    "   6  t, line 4: leave m  -> m is free",
  ]
}
