// `wakeup assumptions`: programs that rely on something, then safe ones, then undecided ones.
import server/scenarios { CommandResult, run_command }
import ../main { expect_output, lines, with_program }
import ./programs { pulse, ticket_lock }

// The exit code, and all but the details of what's broken.
fn assumptions_on(arguments: Str) -> (Int, List<Text>) {
  result = run_command("assumptions {arguments}")
  (
    result.exit_code,
    result.stdout.lines().filter(line => not line.starts_with(" ")).map(line => "{line}"),
  )
}

test "`if` around `wait` relies on no waiter waking without a signal" with scenarios {
  source = [
    `monitor box { var count; condition room; condition item }`,
    `thread producer { repeat 3 { enter box {`,
    `  if count == 1 { wait room }`,
    `  assert count < 1`,
    `  count = count + 1`,
    `  signal item`,
    `} } }`,
    `thread consumer { repeat 3 { enter box {`,
    `  if count == 0 { wait item }`,
    `  assert count > 0, "took from an empty box"`,
    `  count = count - 1`,
    `  signal room`,
    `} } }`,
  ]

  expect_output("assumptions one.wake", source, exit_code: 1, [
    "hoare: safe",
    "mesa: safe",
    "mesa --any-waiter: safe",
    "mesa --spurious: broken",
    "  Assertion failed at step 6.",
    `    consumer, line 10: assert count > 0, "took from an empty box"`,
    "    where count = 0",
    "  To watch it: wakeup run one.wake --signal mesa --spurious --schedule consumer:6",
    "",
    "It relies on no waiter waking without a signal.",
  ])
}

test "waiting for a turn relies on a signal waking the longest waiter" with scenarios {
  expect_output("assumptions turns.wake", ticket_lock("signal"), exit_code: 1, [
    "hoare: safe",
    "mesa: safe",
    "mesa --any-waiter: broken",
    "  Deadlock after 25 steps: no thread can move.",
    "    t.1, line 7: wait turn  -> waits for a signal on turn",
    "    t.2, line 7: wait turn  -> waits for a signal on turn",
    "  To watch it: wakeup run turns.wake --signal mesa --any-waiter --schedule t.0:6,t.1:6,t.2:6,t.0:2,t.0@t.2,t.0,t.2:3",
    "mesa --spurious: broken",
    "  Deadlock after 28 steps: no thread can move.",
    "    t.1, line 7: wait turn  -> waits for a signal on turn",
    "    t.2, line 7: wait turn  -> waits for a signal on turn",
    "  To watch it: wakeup run turns.wake --signal mesa --spurious --schedule t.0:6,t.1:6,t.2:6,t.1:3,t.0:4,t.2:3",
    "",
    "It relies on a signal waking the longest waiter.",
    "It relies on no waiter waking without a signal.",
  ])
}

test "a program may break only with both options together" with scenarios {
  source = [
    `var asleep; var woke[3]; var lucky`,
    `monitor m { condition c }`,
    `thread t[3] {`,
    `  while asleep != me { }`,
    `  enter m { asleep = me + 1; wait c; woke[me] = true }`,
    `}`,
    `thread boss {`,
    `  while asleep < 3 { }`,
    `  enter m { lucky = woke[2]; signal c }`,
    `  while lucky and not woke[0] { }`,
    `  enter m { broadcast c }`,
    `}`,
  ]

  expect_output("assumptions together.wake", source, exit_code: 1, [
    "hoare: safe",
    "mesa: safe",
    "mesa --any-waiter: safe",
    "mesa --spurious: safe",
    "mesa --any-waiter --spurious: broken",
    "  Stuck for good after 24 steps.",
    "    t.0, line 5: wait c  -> waits for a signal on c",
    "    boss, line 10: while lucky and not woke[0]  -> spins",
    "  To watch it: wakeup run together.wake --signal mesa --any-waiter --spurious --schedule t.0:4,t.1:4,t.2:7,boss:4,boss@t.1,boss,t.1:3",
    "",
    "It breaks with both options together.",
  ])
}

test "the options are tried under hoare if mesa is broken" with scenarios {
  expect_output("assumptions pulse.wake", pulse, exit_code: 1, [
    "hoare: safe",
    "mesa: broken",
    "  Stuck for good after 17 steps.",
    "    worker, line 4: wait c  -> waits for a signal on c",
    "    boss, line 10: while not done  -> spins",
    "  To watch it: wakeup run pulse.wake --signal mesa --schedule worker:4,boss:10,worker:3",
    "hoare --any-waiter: safe",
    "hoare --spurious: broken",
    "  Stuck for good after 17 steps.",
    "    worker, line 4: wait c  -> waits for a signal on c",
    "    boss, line 10: while not done  -> spins",
    "  To watch it: wakeup run pulse.wake --signal hoare --spurious --schedule worker:4,boss:5,worker,boss:5,worker:2",
    "",
    "It relies on a signal handing the monitor over at once.",
    "It relies on no waiter waking without a signal.",
  ])
}

test "an option that only breaks a program under hoare is an assumption too" with scenarios {
  source = [
    `monitor m { var n; var go; var done; condition c }`,
    `thread a { enter m { n = 1; while not go { wait c } } }`,
    `thread b { enter m { if n == 1 and not go { n = 2; while not go { wait c }; assert done } } }`,
    `thread s { enter m { go = true; signal c; done = true; broadcast c } }`,
  ]

  expect_output("assumptions late.wake", source, exit_code: 1, [
    "hoare: safe",
    "mesa: safe",
    "mesa --any-waiter: safe",
    "mesa --spurious: safe",
    "mesa --any-waiter --spurious: safe",
    "hoare --any-waiter: broken",
    "  Assertion failed at step 14.",
    "    b, line 3: assert done",
    "    where done = 0",
    "  To watch it: wakeup run late.wake --signal hoare --any-waiter --schedule a:4,b:5,s:2,s@b,b:2",
    "hoare --spurious: broken",
    "  Assertion failed at step 15.",
    "    b, line 3: assert done",
    "    where done = 0",
    "  To watch it: wakeup run late.wake --signal hoare --spurious --schedule a:4,b:5,s:2,a,s,b:2",
    "",
    "It relies on a signal waking the longest waiter.",
    "It relies on no waiter waking without a signal.",
  ])
}

test "a broadcast and a `while` rely on nothing" with scenarios {
  expect_output("assumptions all.wake", ticket_lock("broadcast"), exit_code: 0, [
    "hoare: safe",
    "mesa: safe",
    "mesa --any-waiter: safe",
    "mesa --spurious: safe",
    "mesa --any-waiter --spurious: safe",
    "hoare --any-waiter: safe",
    "hoare --spurious: safe",
    "hoare --any-waiter --spurious: safe",
    "",
    "It relies on none of these assumptions.",
  ])
}

test "a loop with a break can test again after a `wait`" with scenarios {
  source = [
    `monitor m { var count; condition filled }`,
    `thread producer { repeat 2 { enter m { count = count + 1; signal filled } } }`,
    `thread consumer[2] {`,
    `  enter m {`,
    `    loop {`,
    `      if count > 0 { break }`,
    `      wait filled`,
    `    }`,
    `    assert count > 0`,
    `    count = count - 1`,
    `  }`,
    `}`,
  ]

  expect_output("assumptions recheck.wake", source, exit_code: 0, [
    "hoare: safe",
    "mesa: safe",
    "mesa --any-waiter: safe",
    "mesa --spurious: safe",
    "mesa --any-waiter --spurious: safe",
    "hoare --any-waiter: safe",
    "hoare --spurious: safe",
    "hoare --any-waiter --spurious: safe",
    "",
    "It relies on none of these assumptions.",
  ])
}

test "assumptions says that no schedule finishes, which still counts as safe" with scenarios {
  source = [
    `var turn`,
    `thread t[2] {`,
    `  loop {`,
    `    loop { if turn == me { break } }`,
    `    turn = 1 - me`,
    `  }`,
    `}`,
    `finally assert false`,
  ]

  expect_output("assumptions turns.wake", source, exit_code: 0, [
    "hoare: safe, but no schedule finishes",
    "mesa: safe, but no schedule finishes",
    "mesa --any-waiter: safe, but no schedule finishes",
    "mesa --spurious: safe, but no schedule finishes",
    "mesa --any-waiter --spurious: safe, but no schedule finishes",
    "hoare --any-waiter: safe, but no schedule finishes",
    "hoare --spurious: safe, but no schedule finishes",
    "hoare --any-waiter --spurious: safe, but no schedule finishes",
    "",
    "It relies on none of these assumptions.",
  ])
}

test "assumptions exits as compare does" with scenarios {
  with_program(`var a[1000] thread t { loop { a[0] = a[0] + 1 } }`, () => {
    expect assumptions_on("lost_signal.wake")
      == (1, ["hoare: broken", "mesa: broken", "", "It's broken under both rules."])
    expect assumptions_on("missing.wake") == (2, [])
    expect run_command("assumptions p --memory 1") == CommandResult {
      exit_code: 3,
      stdout: lines([
        "hoare: undecided",
        "mesa: undecided",
        "mesa --any-waiter: undecided",
        "mesa --spurious: undecided",
        "mesa --any-waiter --spurious: undecided",
        "",
        "Some schedules weren't tried. Raise --memory to try more, or use `wakeup run` to follow one to its end.",
      ]),
    }
  })
}

test "an undecided search suggests a run, which is quicker to a late failure" with scenarios {
  source = [`var x`, `thread t[2] { repeat 1000000 { x = x + 1 } }`, `finally assert x == 2000000`]
  expect_output("assumptions long.wake --memory 1", source, exit_code: 3, [
    "hoare: undecided",
    "mesa: undecided",
    "mesa --any-waiter: undecided",
    "mesa --spurious: undecided",
    "mesa --any-waiter --spurious: undecided",
    "",
    "Some schedules weren't tried. Raise --memory to try more, or use `wakeup run` to follow one to its end.",
  ])
}
