// `wakeup compare`: its verdicts, then programs whose states don't fit, then stuck threads.
import server/scenarios { run_command }
import ../main { expect_output, lines, with_program }
import ./programs { flags, lost_signal, pulse }

fn conclusion_on(arguments: Str) -> (Int, Text) {
  result = run_command("compare {arguments}")
  (result.exit_code, "{result.stdout.lines().last() else ""}")
}

test "compare says which rule a program relies on" with scenarios {
  with_program(`thread t { assert false }`, () => {
    expect conclusion_on("box.wake")
      == (1, "The program relies on a signal handing the monitor over at once.")
    expect conclusion_on("buffer_if.wake")
      == (1, "The program relies on a signal handing the monitor over at once.")
    expect conclusion_on("signal_first.wake")
      == (1, "The program relies on the signaler keeping the monitor.")
    expect conclusion_on("buffer_while.wake") == (0, "The program is safe under both rules.")
    expect conclusion_on("buffer_semaphores.wake") == (0, "The program is safe under both rules.")
    expect conclusion_on("philosophers.wake") == (1, "The program is broken under both rules.")
    expect conclusion_on("lost_signal.wake") == (1, "The program is broken under both rules.")
    expect conclusion_on("flags.wake") == (1, "The program is broken under both rules.")
    expect conclusion_on("p") == (1, "The program is broken under both rules.")
  })
}

test "a signal that comes before its change relies on the signaler keeping the monitor"
    with scenarios {
  source = [
    `monitor m { var go; condition c }`,
    `thread waiter { enter m { if not go { wait c }; assert go } }`,
    `thread boss { enter m { signal c; go = true } }`,
  ]

  expect_output("compare first.wake", source, exit_code: 1, [
    "Under hoare, a signal hands the monitor over at once.",
    "  Assertion failed at step 6.",
    "    waiter, line 2: assert go",
    "    where go = 0",
    "  To watch it: wakeup run first.wake --signal hoare --schedule waiter:3,boss:2,waiter",
    "",
    "Under mesa, a signal only makes a waiter ready.",
    "  No schedule fails or deadlocks, in all 23 states.",
    "",
    "The program relies on the signaler keeping the monitor.",
  ])
}

test "an update reads in one step and writes in the next, so it can be lost" with scenarios {
  source = [`var x`, `thread t[2] { x = x + 1 }`, `finally assert x == 2`]

  expect_output("compare lost.wake", source, exit_code: 1, [
    "Under hoare, a signal hands the monitor over at once.",
    "  Assertion failed after 4 steps.",
    "    line 3: finally assert x == 2",
    "    where x = 1",
    "  To watch it: wakeup run lost.wake --signal hoare --schedule t.0,t.1:2,t.0",
    "",
    "Under mesa, a signal only makes a waiter ready.",
    "  Assertion failed after 4 steps.",
    "    line 3: finally assert x == 2",
    "    where x = 1",
    "  To watch it: wakeup run lost.wake --signal mesa --schedule t.0,t.1:2,t.0",
    "",
    "The program is broken under both rules.",
  ])
}

test "a race between the reads in one statement isn't found" with scenarios {
  source = [
    `var a = 1`,
    `var b`,
    `thread writer { b = 1; a = 0 }`,
    `thread reader { assert b or a }`,
  ]

  expect_output("compare reads.wake", source, exit_code: 0, [
    "Under hoare, a signal hands the monitor over at once.",
    "  No schedule fails or deadlocks, in all 6 states.",
    "",
    "Under mesa, a signal only makes a waiter ready.",
    "  No schedule fails or deadlocks, in all 6 states.",
    "",
    "The program is safe under both rules.",
  ])
}

test "reading into a local first shows the race between two reads" with scenarios {
  source =
    `var a = 1 var b thread writer { b = 1; a = 0 } thread reader { var l = b; assert l or a }`
  with_program(source, () => {
    expect conclusion_on("p") == (1, "The program is broken under both rules.")
  })
}

test "a lost signal is a deadlock even with both options" with scenarios {
  expect_output("compare lost.wake --spurious --any-waiter", lost_signal, exit_code: 1, [
    "Under hoare, a signal hands the monitor over at once. It may wake any waiter. A waiter may wake without one.",
    "  Deadlock after 5 steps: no thread can move.",
    "    waiter, line 2: wait news  -> waits for a signal on news",
    "  To watch it: wakeup run lost.wake --signal hoare --any-waiter --spurious --schedule messenger:3,waiter:2",
    "",
    "Under mesa, a signal only makes a waiter ready. It may wake any waiter. A waiter may wake without one.",
    "  Deadlock after 5 steps: no thread can move.",
    "    waiter, line 2: wait news  -> waits for a signal on news",
    "  To watch it: wakeup run lost.wake --signal mesa --any-waiter --spurious --schedule messenger:3,waiter:2",
    "",
    "The program is broken under both rules.",
  ])
}

test "consumers can break out when they take a last item" with scenarios {
  source = [
    `var slot`,
    `var total`,
    `semaphore empty = 1`,
    `semaphore full = 0`,
    `thread producer {`,
    `  down empty; slot = 7; up full`,
    `  repeat 2 { down empty; slot = 0; up full }`,
    `}`,
    `thread consumer[2] {`,
    `  loop {`,
    `    down full`,
    `    var item = slot`,
    `    up empty`,
    `    if item == 0 { break }`,
    `    total = total + item`,
    `  }`,
    `}`,
    `finally assert total == 7`,
  ]

  expect_output("compare last_item.wake", source, exit_code: 0, [
    "Under hoare, a signal hands the monitor over at once.",
    "  No schedule fails or deadlocks, in all 752 states.",
    "",
    "Under mesa, a signal only makes a waiter ready.",
    "  No schedule fails or deadlocks, in all 752 states.",
    "",
    "The program is safe under both rules.",
  ])
}

test "a break doesn't give back a semaphore" with scenarios {
  source = [
    `var left = 1`,
    `semaphore mutex = 1`,
    `thread t[2] {`,
    `  loop {`,
    `    down mutex`,
    `    if left == 0 { break }`,
    `    left = left - 1`,
    `    up mutex`,
    `  }`,
    `}`,
  ]

  expect_output("compare held.wake", source, exit_code: 1, [
    "Under hoare, a signal hands the monitor over at once.",
    "  Deadlock after 12 steps: no thread can move.",
    "    t.1, line 5: down mutex  -> waits for an up on mutex",
    "  To watch it: wakeup run held.wake --signal hoare --schedule t.0:10,t.1:2",
    "",
    "Under mesa, a signal only makes a waiter ready.",
    "  Deadlock after 12 steps: no thread can move.",
    "    t.1, line 5: down mutex  -> waits for an up on mutex",
    "  To watch it: wakeup run held.wake --signal mesa --schedule t.0:10,t.1:2",
    "",
    "The program is broken under both rules.",
  ])
}

test "a comment doesn't hide the lines after a carriage return" with scenarios {
  source = ["var x", `thread t[2] { x = x + 1 }`, "// No update is lost.", "finally assert x == 2"]
  with_program(source.join("\r"), () => {
    expect conclusion_on("p") == (1, "The program is broken under both rules.")
  })
}

test "compare admits that it ran out of room" with scenarios {
  with_program(`var a[100] thread t { repeat 3000 { a[0] = a[0] + 1 } }`, () => {
    expect conclusion_on("p --memory 1")
      == (
        3,
        "No failure was found, but some schedules weren't tried. Raise --memory to try more, or use `wakeup run` to follow one to its end.",
      )
  })
}

test "compare finds a lost update that only shows at the end of a long run" with scenarios {
  with_program(`var x thread t[2] { repeat 1000 { x = x + 1 } } finally assert x == 2000`, () => {
    expect run_command("run p -q").stdout.starts_with("Assertion failed after 6,002 steps.")
    expect conclusion_on("p --memory 1") == (1, "The program is broken under both rules.")
  })
}

test "compare doesn't pass a program that it could only settle under one rule" with scenarios {
  source = [
    `var a[100] monitor m { var stage; condition c }`,
    `thread t { enter m { if stage == 0 { wait c; while stage == 2 { a[0] = a[0] + 1 } } } }`,
    `thread u { enter m { stage = 1; signal c; stage = 2 } }`,
  ]
  with_program(lines(source), () => {
    result = run_command("compare p --memory 1")
    expect result.exit_code == 3
    expect result.stdout.count("No schedule fails") == 1 and result.stdout.count("Undecided") == 1
  })
}

test "two threads that spin on each other's flags are stuck" with scenarios {
  expect_output("compare flags.wake", flags(), exit_code: 1, [
    "Under hoare, a signal hands the monitor over at once.",
    "  Stuck for good after 2 steps.",
    "    t.0, line 4: while wants[1 - me]  -> spins",
    "    t.1, line 4: while wants[1 - me]  -> spins",
    "  To watch it: wakeup run flags.wake --signal hoare --schedule t.0,t.1",
    "",
    "Under mesa, a signal only makes a waiter ready.",
    "  Stuck for good after 2 steps.",
    "    t.0, line 4: while wants[1 - me]  -> spins",
    "    t.1, line 4: while wants[1 - me]  -> spins",
    "  To watch it: wakeup run flags.wake --signal mesa --schedule t.0,t.1",
    "",
    "The program is broken under both rules.",
  ])
}

test "two threads that spin until a break are stuck" with scenarios {
  spin = `loop { if not wants[1 - me] { break } }`
  expect_output("compare flags.wake", flags(spin), exit_code: 1, [
    "Under hoare, a signal hands the monitor over at once.",
    "  Stuck for good after 2 steps.",
    "    t.0, line 4: loop  -> spins",
    "    t.1, line 4: loop  -> spins",
    "  To watch it: wakeup run flags.wake --signal hoare --schedule t.0,t.1",
    "",
    "Under mesa, a signal only makes a waiter ready.",
    "  Stuck for good after 2 steps.",
    "    t.0, line 4: loop  -> spins",
    "    t.1, line 4: loop  -> spins",
    "  To watch it: wakeup run flags.wake --signal mesa --schedule t.0,t.1",
    "",
    "The program is broken under both rules.",
  ])
}

test "a program that only finishes under hoare relies on the hand-over" with scenarios {
  expect_output("compare pulse.wake", pulse, exit_code: 1, [
    "Under hoare, a signal hands the monitor over at once.",
    "  No schedule fails or deadlocks, in all 38 states.",
    "",
    "Under mesa, a signal only makes a waiter ready.",
    "  Stuck for good after 17 steps.",
    "    worker, line 4: wait c  -> waits for a signal on c",
    "    boss, line 10: while not done  -> spins",
    "  To watch it: wakeup run pulse.wake --signal mesa --schedule worker:4,boss:10,worker:3",
    "",
    "The program relies on a signal handing the monitor over at once.",
  ])
}

test "a `while true` that only hoare lets a thread leave relies on the hand-over" with scenarios {
  source = [
    `monitor m { var go; var asleep; condition c }`,
    `var done`,
    `thread worker {`,
    `  enter m { asleep = 1; while not go { wait c } }`,
    `  done = 1`,
    `}`,
    `thread boss {`,
    `  while true { enter m { if asleep { go = 1; signal c; go = 0; break } } }`,
    `  while true { if done { break } }`,
    `}`,
  ]

  expect_output("compare pulse.wake", source, exit_code: 1, [
    "Under hoare, a signal hands the monitor over at once.",
    "  No schedule fails or deadlocks, in all 34 states.",
    "",
    "Under mesa, a signal only makes a waiter ready.",
    "  Stuck for good after 15 steps.",
    "    worker, line 4: wait c  -> waits for a signal on c",
    "    boss, line 9: while true  -> spins",
    "  To watch it: wakeup run pulse.wake --signal mesa --schedule worker:4,boss:8,worker:3",
    "",
    "The program relies on a signal handing the monitor over at once.",
  ])
}

test "a thread that loops doesn't hide two that hold each other's semaphores" with scenarios {
  source = [
    `semaphore a = 1`,
    `semaphore b = 1`,
    `thread x { down a; down b; up b; up a }`,
    `thread y { down b; down a; up a; up b }`,
    `thread clock { loop { } }`,
  ]

  expect_output("compare clock.wake", source, exit_code: 1, [
    "Under hoare, a signal hands the monitor over at once.",
    "  Stuck for good after 4 steps.",
    "    x, line 3: down b  -> waits for an up on b",
    "    y, line 4: down a  -> waits for an up on a",
    "  To watch it: wakeup run clock.wake --signal hoare --schedule x,y:2,x",
    "",
    "Under mesa, a signal only makes a waiter ready.",
    "  Stuck for good after 4 steps.",
    "    x, line 3: down b  -> waits for an up on b",
    "    y, line 4: down a  -> waits for an up on a",
    "  To watch it: wakeup run clock.wake --signal mesa --schedule x,y:2,x",
    "",
    "The program is broken under both rules.",
  ])
}

test "a thread can be stuck inside an endless loop" with scenarios {
  source = [
    `var turn = 0`,
    `thread eager { loop { while turn != 0 { }; turn = 1 } }`,
    `thread once { while turn != 1 { }; turn = 0 }`,
  ]

  expect_output("compare turns.wake", source, exit_code: 1, [
    "Under hoare, a signal hands the monitor over at once.",
    "  Stuck for good after 9 steps.",
    "    eager, line 2: while turn != 0  -> spins",
    "  To watch it: wakeup run turns.wake --signal hoare --schedule eager:4,once:2,eager:3",
    "",
    "Under mesa, a signal only makes a waiter ready.",
    "  Stuck for good after 9 steps.",
    "    eager, line 2: while turn != 0  -> spins",
    "  To watch it: wakeup run turns.wake --signal mesa --schedule eager:4,once:2,eager:3",
    "",
    "The program is broken under both rules.",
  ])
}

test "threads that only an unfair schedule starves aren't stuck" with scenarios {
  source = [
    `var wants[2]`,
    `var turn`,
    `var inside`,
    `thread t[2] {`,
    `  while true {`,
    `    wants[me] = true`,
    `    turn = 1 - me`,
    `    while wants[1 - me] and turn != me { }`,
    `    inside = inside + 1`,
    `    assert inside == 1`,
    `    inside = inside - 1`,
    `    wants[me] = false`,
    `  }`,
    `}`,
  ]

  expect_output("compare peterson.wake", source, exit_code: 0, [
    "Under hoare, a signal hands the monitor over at once.",
    "  No schedule fails or deadlocks, in all 74 states.",
    "  No schedule finishes, either: it runs forever.",
    "",
    "Under mesa, a signal only makes a waiter ready.",
    "  No schedule fails or deadlocks, in all 74 states.",
    "  No schedule finishes, either: it runs forever.",
    "",
    "The program is safe under both rules.",
  ])
}

test "a failure is reported even if getting stuck takes fewer steps" with scenarios {
  source = [
    `var x`,
    `thread a { x = 1 }`,
    `thread b {`,
    `  if x == 0 { while x != 2 { } }`,
    `  x = 3`,
    `  assert x == 1`,
    `}`,
  ]

  expect_output("compare both.wake", source, exit_code: 1, [
    "Under hoare, a signal hands the monitor over at once.",
    "  Assertion failed at step 4.",
    "    b, line 6: assert x == 1",
    "    where x = 3",
    "  To watch it: wakeup run both.wake --signal hoare --schedule a,b:3",
    "",
    "Under mesa, a signal only makes a waiter ready.",
    "  Assertion failed at step 4.",
    "    b, line 6: assert x == 1",
    "    where x = 3",
    "  To watch it: wakeup run both.wake --signal mesa --schedule a,b:3",
    "",
    "The program is broken under both rules.",
  ])
}
