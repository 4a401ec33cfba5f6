// These tests run the real main on a simulated machine.
import server/scenarios { CommandResult, run_command, start_command, write_file }

const examples = embed "../examples/"

// Runs a test's commands in a folder that has the examples, and `source` in the file p.
fn with_program(source: Str, scene: fn()) {
  scenarios.run(main, autostart: false, () => {
    for (name, contents) in examples { write_file(name, contents) }
    write_file("p", source)
    scene()
  })
}

fn lines(all: [Str]) -> Text { all.join("\n") + "\n" }

test "a run prints the queues at each step, and then the deadlock" with scenarios {
  with_program(`semaphore s = 1 thread t { down s; down s }`, () => {
    expect run_command("run p") == CommandResult {
      exit_code: 1,
      stdout: lines([
        "Under mesa, a signal only makes a waiter ready. The seed is 1.",
        "",
        "start",
        "        ready [t]",
        "        s = 1 []",
        "   1  t, line 1: down s  -> gets through s",
        "        ready [t]",
        "        s = 0 []",
        "   2  t, line 1: down s  -> blocks on s",
        "        ready []",
        "        s = 0 [t]",
        "",
        "Deadlock after 2 steps: no thread can move.",
        "  t, line 1: down s  -> waits for an up on s",
      ]),
    }
  })
}

test "a seed gives the same run every time" with scenarios {
  with_program("", () => {
    first = run_command("run buffer_if.wake --signal hoare --seed 7")
    expect first.exit_code == 0
    expect run_command("run buffer_if.wake --signal hoare --seed 7") == first
  })
}

test "--steps stops a program that never ends" with scenarios {
  with_program(`thread t { loop {} }`, () => {
    expect run_command("run p -q --steps 5")
      == CommandResult { exit_code: 3, stdout: "Stopped after 5 steps, as --steps asks.\n" }
  })
}

test "bad input is refused before anything runs" with scenarios {
  with_program("\u{feff}thread t \{\r\n  x = 1\r\n}", () => {
    expect run_command("run p")
      == CommandResult { exit_code: 2, stderr: "wakeup: p:2:3: `x` isn't declared above\n" }
    expect run_command("run q")
      == CommandResult { exit_code: 2, stderr: "wakeup: q: no such file or folder\n" }
    expect run_command("run buffer_if.wake --signal java").exit_code == 2
  })
}

test "a reader that goes away ends the tool with 141" with scenarios {
  with_program("", () => {
    process = start_command("run buffer_if.wake")
    process.close_output()
    expect process.wait_for_exit(1m) == 141
  })
}
