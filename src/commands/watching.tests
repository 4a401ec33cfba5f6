// Watching what a search found, by the command that it prints or by `compare --watch`.
import shlex
import server/scenarios { CommandResult, run_command, write_file }
import ../main { expect_output, lines, with_examples, with_program }
import ./programs { ping_pong }

const max_argument_bytes = 128 * 1024  // Linux's limit, which `sh -c` puts on a whole command.

// A failure as `compare` printed it, and the arguments of the command that's said to show it.
data Replay { heading: Text, ending: Text, arguments: Text }

// There has to be at least one.
fn replays_of(file: Str, options: Str = "") -> List<Replay> {
  output = run_command("compare {options} -- {shlex.quote(file)}").stdout
  var replays = List<Replay>()
  for finding in output.split_text("\n\n") {
    (failure, some(arguments)) = finding.cut_text("  To watch it: wakeup ") else continue
    ending = failure.lines()[1..].map(line => "{line[2..]}\n").join("")
    replays.push(Replay { heading: failure.lines()[0], ending, arguments })
  }

  expect not replays.is_empty()
  replays
}

// Each command that compare prints has to fit on a command line, and show the failure above it.
fn expect_replays(file: Str, options: Str = "") {
  for replay in replays_of(file, options) {
    expect replay.arguments.size < max_argument_bytes
    expect not replay.arguments.chars.any(c => c.is_unsafe_to_print())
    result = run_command(replay.arguments)
    expect result.exit_code == 1 and result.stderr == ""
    expect result.stdout.starts_with(replay.heading) and result.stdout.contains("\nstart\n")
    expect result.stdout.ends_with("\n\n{replay.ending}")
  }
}

test "the command that compare prints shows the same failure" with scenarios {
  with_examples(() => {
    file = each("buffer_if.wake", "signal_first.wake", "philosophers.wake", "lost_signal.wake")
    for replay in replays_of(file) {
      expect run_command("{replay.arguments} -q")
        == CommandResult { exit_code: 1, stdout: replay.ending }
    }
  })
}

test "a failure can be watched whatever its file is called" (letters: List<Char>) with scenarios {
  file =
    letters.first_items(20).filter(c => c != '/' and Int(c) != 0).map(c => "{c}").join("") + "w"
  with_examples(() => {
    write_file(file, `thread t { assert false }`)
    expect_replays(file)
  })
}

test "a failure can be watched however long its schedule is" with scenarios {
  source = ping_pong(padding: each(0, 600, 1200, 1400, 1700), declarations: `finally assert false`)
  with_program(source, () => expect_replays("p"))
}

test "stuck threads can be watched however long their schedule is" with scenarios {
  with_program(ping_pong(padding: 1700, b_last: `while me == 0 {}`), () => {
    expect run_command("compare p").stdout.contains("wakeup compare p --memory 256 --watch mesa")
    expect_replays("p")
  })
}

test "a failure that needs a spurious wake-up can be watched however long its schedule is"
    with scenarios {
  padding = each(0, 1700)
  source = ping_pong(
    padding,
    declarations: `monitor m { var go; condition c }`,
    a_last: `down ping; enter m { if not go { wait c }; assert go }`,
    b_last: `enter m { go = 1; signal c }`,
  )

  with_program(source, () => {
    expect run_command("compare p").exit_code == 0
    watch = "wakeup compare p --memory 256 --watch mesa --spurious\n"
    expect run_command("compare p --spurious").stdout.contains(watch) == (padding > 0)
    expect_replays("p", "--spurious")
  })
}

test "--watch prints the run that fails, or else the finding under that rule" with scenarios {
  with_program(`var a[100] thread t { loop { a[0] = a[0] + 1 } }`, () => {
    schedule = "producer,consumer.0:3,producer:6,consumer.1:6,consumer.0:2"
    expect run_command("compare buffer_if.wake --watch mesa")
      == run_command("run buffer_if.wake --schedule {schedule}")
    expect run_command("compare buffer_if.wake --watch hoare") == CommandResult {
      stdout: lines([
        "Under hoare, a signal hands the monitor over at once.",
        "  No schedule fails or deadlocks, in all 335 states.",
      ]),
    }

    expect run_command("compare p --memory 1 --watch mesa").exit_code == 3
  })
}

test "--watch prints the steps that leave threads stuck" with scenarios {
  source = [
    `monitor m { var go }`,
    `thread waiter { enter m { while not go { } } }`,
    `thread setter { enter m { go = true } }`,
  ]

  expect_output("compare hog.wake --watch hoare", source, exit_code: 1, [
    "Under hoare, a signal hands the monitor over at once.",
    "",
    "start",
    "        ready [waiter setter]",
    "        m: free, entry [], urgent []",
    "   1  waiter, line 2: enter m  -> gets in",
    "        ready [waiter setter]",
    "        m: waiter inside, entry [], urgent []",
    "   2  setter, line 3: enter m  -> joins the entry queue",
    "        ready [waiter]",
    "        m: waiter inside, entry [setter], urgent []",
    "",
    "Stuck for good after 2 steps.",
    "  waiter, line 2: while not go  -> spins",
    "  setter, line 3: enter m  -> waits for waiter to leave m",
  ])
}

test "--watch prints a wake-up that had no signal" with scenarios {
  source = [
    `monitor m { var go; condition c }`,
    `thread waiter { enter m { if not go { wait c }; assert go } }`,
    `thread boss { enter m { go = true; signal c } }`,
  ]

  expect_output("compare early.wake --watch mesa --spurious", source, exit_code: 1, [
    "Under mesa, a signal only makes a waiter ready. A waiter may wake without one.",
    "",
    "start",
    "        ready [waiter boss]",
    "        m: free, entry [], signaled [], c []",
    "   1  waiter, line 2: enter m  -> gets in",
    "        ready [waiter boss]",
    "        m: waiter inside, entry [], signaled [], c []",
    "   2  waiter, line 2: if not go  -> true",
    "        ready [waiter boss]",
    "        m: waiter inside, entry [], signaled [], c []",
    "   3  waiter, line 2: wait c  -> sleeps, and m is free",
    "        ready [boss]",
    "        m: free, entry [], signaled [], c [waiter]",
    "   4  waiter, line 2: wait c  -> wakes with no signal, and gets back in",
    "        ready [waiter boss]",
    "        m: waiter inside, entry [], signaled [], c []",
    "",
    "Assertion failed at step 5.",
    "  waiter, line 2: assert go",
    "  where go = 0",
  ])
}
