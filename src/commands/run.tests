// `wakeup run`: seeds and schedules, then the options, then `break`.
import server/scenarios { CommandResult, run_command }
import ../main { expect_output, lines, with_examples, with_program }
import ./programs { flags, lost_signal, three_waiters }

test "a run prints the queues at each step, and then the deadlock" with scenarios {
  with_program(`semaphore s = 1 thread t { down s; down s }`, () => {
    expect run_command("run p") == CommandResult {
      exit_code: 1,
      stdout: lines([
        "Under mesa, a signal only makes a waiter ready. The seed is 1.",
        "",
        "start",
        "        ready [t]",
        "        s = 1 []",
        "   1  t, line 1: down s  -> gets through s",
        "        ready [t]",
        "        s = 0 []",
        "   2  t, line 1: down s  -> blocks on s",
        "        ready []",
        "        s = 0 [t]",
        "",
        "Deadlock after 2 steps: no thread can move.",
        "  t, line 1: down s  -> waits for an up on s",
      ]),
    }
  })
}

test "a bad index ends a run with an error" with scenarios {
  source = [`var slot[2]`, `thread t[3] { slot[me] = 7 }`]

  expect_output("run index.wake --schedule t.1,t.2,t.0 -q", source, exit_code: 1, [
    "Error at step 2.",
    "  t.2, line 2: slot[me] = 7",
    "  there's no slot[2], as its size is 2",
  ])
}

test "a seed gives the same run every time" with scenarios {
  with_examples(() => {
    first = run_command("run buffer_if.wake --signal hoare --seed 7")
    expect first.exit_code == 0
    expect run_command("run buffer_if.wake --signal hoare --seed 7") == first
  })
}

// A seed that's written in a handout has to give the same run in a later release.
test "a seed picks the same threads as it always has" with scenarios {
  with_program(`var x thread t[3] { repeat 3 { var y = x; x = y * 10 + me + 1 } }`, () => {
    expect run_command("run p -q --seed 7").stdout == "Finished after 30 steps.\n  x = 312112\n"
    expect run_command("run p -q").stdout == "Finished after 30 steps.\n  x = 2323\n"
  })
}

test "a chosen schedule lets a second consumer steal an item, but only under mesa" with scenarios {
  with_examples(() => {
    theft = "--schedule consumer.0:3,producer:7,consumer.1:6,consumer.0:2"
    expect run_command("run buffer_if.wake -q {theft}") == CommandResult {
      exit_code: 1,
      stdout: lines([
        "Assertion failed at step 18.",
        `  consumer.0, line 25: assert count > 0, "took from an empty buffer"`,
        "  where count = 0",
      ]),
    }

    expect run_command("run buffer_if.wake -q --signal hoare {theft}") == CommandResult {
      exit_code: 2,
      stdout: "The schedule can't go on after 9 steps: producer waits for consumer.0 to leave buffer.\n",
    }
  })
}

test "a run stops with its schedule, unless a seed takes over" with scenarios {
  with_program(`thread t[2] { var x }`, () => {
    expect run_command("run p -q --schedule t.1")
      == CommandResult { exit_code: 3, stdout: "Stopped after 1 step, where the schedule ends.\n" }
    expect run_command("run p -q --schedule t.1 --seed 5")
      == CommandResult { stdout: "Finished after 2 steps.\n" }
    expect run_command("run p --schedule t") == CommandResult {
      exit_code: 2,
      stderr: "wakeup: --schedule: there's no thread `t`. The threads are t.0, t.1\n",
    }
  })
}

test "a run that leaves threads stuck just stops where its schedule ends" with scenarios {
  expect_output("run flags.wake --schedule t.0,t.1 -q", flags(), exit_code: 3, [
    "Stopped after 2 steps, where the schedule ends.",
    "  wants = [1, 1]",
  ])
}

test "--steps stops a program that never ends" with scenarios {
  with_program(`thread t { loop {} }`, () => {
    expect run_command("run p -q --steps 5")
      == CommandResult { exit_code: 3, stdout: "Stopped after 5 steps, as --steps asks.\n" }
  })
}

test "a run that --steps stops prints its variables" with scenarios {
  source = [`var x`, `thread t { loop { x = x + 1 } }`]

  expect_output("run count.wake --steps 8 -q", source, exit_code: 3, [
    "Stopped after 8 steps, as --steps asks.",
    "  x = 2",
  ])
}

test "a run ends in deadlock even though a waiter could still wake" with scenarios {
  command = "run lost.wake --spurious --schedule messenger:3,waiter:4 -q"
  expect_output(command, lost_signal, exit_code: 1, [
    "Deadlock after 5 steps: no thread can move.",
    "  waiter, line 2: wait news  -> waits for a signal on news",
  ])
}

test "a waiter can be chosen with --spurious, and only then" with scenarios {
  with_program(lines(lost_signal), () => {
    expect run_command("run p --schedule waiter:3 -q") == CommandResult {
      exit_code: 2,
      stdout: "The schedule can't go on after 2 steps: waiter waits for a signal on news.\n",
    }

    output = run_command("run p --spurious --schedule waiter:3 --seed 4").stdout.lines()
    expect output[0]
      == "Under mesa, a signal only makes a waiter ready. A waiter may wake without one. The seed is 4."
    expect output[9..14] == [
      "        ready [messenger]",
      "        room: free, entry [], signaled [], news [waiter]",
      "   3  waiter, line 2: wait news  -> wakes with no signal, and gets back in",
      "        ready [waiter messenger]",
      "        room: waiter inside, entry [], signaled [], news []",
    ]
  })
}

test "a signal wakes the waiter that's named, and the others keep their order" with scenarios {
  command = "run three.wake --signal hoare --any-waiter --spurious --schedule t.0:2,t.1:2,t.2:2,boss,boss@t.1,t.0"
  expect_output(command, three_waiters, exit_code: 3, [
    "Under hoare, a signal hands the monitor over at once. It may wake any waiter. A waiter may wake without one.",
    "",
    "start",
    "        ready [t.0 t.1 t.2 boss]",
    "        m: free, entry [], urgent [], c []",
    "   1  t.0, line 2: enter m  -> gets in",
    "        ready [t.0 t.1 t.2 boss]",
    "        m: t.0 inside, entry [], urgent [], c []",
    "   2  t.0, line 2: wait c  -> sleeps, and m is free",
    "        ready [t.1 t.2 boss]",
    "        m: free, entry [], urgent [], c [t.0]",
    "   3  t.1, line 2: enter m  -> gets in",
    "        ready [t.1 t.2 boss]",
    "        m: t.1 inside, entry [], urgent [], c [t.0]",
    "   4  t.1, line 2: wait c  -> sleeps, and m is free",
    "        ready [t.2 boss]",
    "        m: free, entry [], urgent [], c [t.0 t.1]",
    "   5  t.2, line 2: enter m  -> gets in",
    "        ready [t.2 boss]",
    "        m: t.2 inside, entry [], urgent [], c [t.0 t.1]",
    "   6  t.2, line 2: wait c  -> sleeps, and m is free",
    "        ready [boss]",
    "        m: free, entry [], urgent [], c [t.0 t.1 t.2]",
    "   7  boss, line 3: enter m  -> gets in",
    "        ready [boss]",
    "        m: boss inside, entry [], urgent [], c [t.0 t.1 t.2]",
    "   8  boss, line 3: signal c  -> hands m to t.1",
    "        ready [t.1]",
    "        m: t.1 inside, entry [], urgent [boss], c [t.0 t.2]",
    "   9  t.0, line 2: wait c  -> wakes with no signal, and joins the entry queue",
    "        ready [t.1]",
    "        m: t.1 inside, entry [t.0], urgent [boss], c [t.2]",
    "",
    "Stopped after 9 steps, where the schedule ends.",
  ])
}

test "a signal can't wake a thread that isn't waiting" with scenarios {
  command = "run three.wake --any-waiter --schedule t.0:2,boss,boss@t.2 -q"
  expect_output(command, three_waiters, exit_code: 2, [
    "The schedule can't go on after 3 steps: boss can't wake t.2.",
  ])
}

test "a waiter can only be named with --any-waiter, and for one step" with scenarios {
  with_program(lines(three_waiters), () => {
    expect run_command("run p --spurious --schedule boss@t.2") == CommandResult {
      exit_code: 2,
      stderr: "wakeup: --schedule: in `boss@t.2`, `@` needs --any-waiter\n",
    }

    expect run_command("run p --any-waiter --schedule boss@t.2:2") == CommandResult {
      exit_code: 2,
      stderr: "wakeup: --schedule: in `boss@t.2:2`, `@` is one step, and takes no count\n",
    }
  })
}

test "a break is a step that leaves its loop" with scenarios {
  source = [
    `var x`,
    `thread a {`,
    `  loop {`,
    `    x = 1`,
    `    if x == 1 { break }`,
    `    x = 5`,
    `  }`,
    `  x = 2`,
    `}`,
  ]

  expect_output("run once.wake", source, exit_code: 0, [
    "Under mesa, a signal only makes a waiter ready. The seed is 1.",
    "",
    "start",
    "        ready [a]",
    "   1  a, line 3: loop  -> true",
    "        ready [a]",
    "   2  a, line 4: x = 1  -> x is now 1",
    "        ready [a]",
    "   3  a, line 5: if x == 1  -> true",
    "        ready [a]",
    "   4  a, line 5: break  -> leaves the loop",
    "        ready [a]",
    "   5  a, line 8: x = 2  -> x is now 2",
    "        ready []",
    "",
    "Finished after 5 steps.",
    "  x = 2",
  ])
}

test "a break skips the rest of the turn, and the loop's test" with scenarios {
  source = [
    `var x = 1`,
    `var y`,
    `thread a {`,
    `  while x == 1 {`,
    `    break`,
    `    y = 9`,
    `  }`,
    `  y = y + 1`,
    `}`,
  ]

  expect_output("run while.wake -q", source, exit_code: 0, [
    "Finished after 4 steps.",
    "  x = 1",
    "  y = 1",
  ])
}

test "a break ends only the innermost loop, and a `repeat` then starts afresh" with scenarios {
  source = [
    `var inner`,
    `var outer`,
    `thread a {`,
    `  repeat 2 {`,
    `    var n = 0`,
    `    repeat 3 {`,
    `      n = n + 1`,
    `      inner = inner + 1`,
    `      if n == 2 { break }`,
    `    }`,
    `    outer = outer + 1`,
    `  }`,
    `}`,
  ]

  expect_output("run nested.wake -q", source, exit_code: 0, [
    "Finished after 31 steps.",
    "  inner = 4",
    "  outer = 2",
  ])
}

test "after a break, a thread leaves each monitor in a step of its own" with scenarios {
  source = [
    `monitor outer { }`,
    `monitor inner { }`,
    `thread a {`,
    `  loop {`,
    `    enter outer {`,
    `      enter inner { break }`,
    `    }`,
    `  }`,
    `}`,
    `thread b { enter outer { } }`,
  ]

  expect_output("run out.wake --schedule a:3,b,a:3,b", source, exit_code: 0, [
    "Under mesa, a signal only makes a waiter ready.",
    "",
    "start",
    "        ready [a b]",
    "        outer: free, entry [], signaled []",
    "        inner: free, entry [], signaled []",
    "   1  a, line 4: loop  -> true",
    "        ready [a b]",
    "        outer: free, entry [], signaled []",
    "        inner: free, entry [], signaled []",
    "   2  a, line 5: enter outer  -> gets in",
    "        ready [a b]",
    "        outer: a inside, entry [], signaled []",
    "        inner: free, entry [], signaled []",
    "   3  a, line 6: enter inner  -> gets in",
    "        ready [a b]",
    "        outer: a inside, entry [], signaled []",
    "        inner: a inside, entry [], signaled []",
    "   4  b, line 10: enter outer  -> joins the entry queue",
    "        ready [a]",
    "        outer: a inside, entry [b], signaled []",
    "        inner: a inside, entry [], signaled []",
    "   5  a, line 6: break  -> leaves the loop",
    "        ready [a]",
    "        outer: a inside, entry [b], signaled []",
    "        inner: a inside, entry [], signaled []",
    "   6  a, line 6: leave inner  -> inner is free",
    "        ready [a]",
    "        outer: a inside, entry [b], signaled []",
    "        inner: free, entry [], signaled []",
    "   7  a, line 7: leave outer  -> outer passes to b",
    "        ready [b]",
    "        outer: b inside, entry [], signaled []",
    "        inner: free, entry [], signaled []",
    "   8  b, line 10: leave outer  -> outer is free",
    "        ready []",
    "        outer: free, entry [], signaled []",
    "        inner: free, entry [], signaled []",
    "",
    "Finished after 8 steps.",
  ])
}
