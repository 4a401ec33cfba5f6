// Runs the real main on a simulated machine. This has the helpers for that, and the tests of what
// every command does. Each command's own tests are in commands/.
import server/scenarios { CommandResult, run_command, start_command, write_file }

const examples = embed "../examples/"

// Runs a test's commands in a folder that has the examples.
pub fn with_examples(scene: fn()) {
  scenarios.run(main, autostart: false, () => {
    for (name, contents) in examples { write_file(name, contents) }
    scene()
  })
}

// The folder also has `source`, in the file p.
pub fn with_program(source: Str, scene: fn()) {
  with_examples(() => {
    write_file("p", source)
    scene()
  })
}

pub fn lines(all: [Str]) -> Text { all.join("\n") + "\n" }

// The command's second word names the file that has `source`.
pub fn expect_output(command: Str, source: [Str], exit_code: Int, output: [Str]) {
  with_examples(() => {
    write_file(command.words().list()[1], lines(source))
    expect run_command(command) == CommandResult { exit_code, stdout: lines(output) }
  })
}

test "bad input is refused before anything runs" with scenarios {
  with_program("\u{feff}thread t \{\r\n  x = 1\r\n}", () => {
    expect run_command("run p")
      == CommandResult { exit_code: 2, stderr: "wakeup: p:2:3: `x` isn't declared above\n" }
    expect run_command("run q")
      == CommandResult { exit_code: 2, stderr: "wakeup: q: no such file or folder\n" }
    expect run_command("run buffer_if.wake --signal java").exit_code == 2
  })
}

test "a reader that goes away ends the tool with 141" with scenarios {
  with_examples(() => {
    process = start_command("run buffer_if.wake")
    process.close_output()
    expect process.wait_for_exit(1m) == 141
  })
}

test "a break has to be in a loop, and can't be a name" with scenarios {
  with_examples(() => {
    stray = [`var x`, `thread a {`, `  repeat 2 { x = 1 }`, `  if x == 1 { break }`, `}`]
    write_file("stray.wake", lines(stray))
    write_file("name.wake", lines([`var break = 1`, `thread a { }`]))
    command = each("run", "compare", "assumptions")
    expect run_command("{command} stray.wake") == CommandResult {
      exit_code: 2,
      stderr: "wakeup: stray.wake:4:15: `break` must be inside a loop\n",
    }

    expect run_command("{command} name.wake") == CommandResult {
      exit_code: 2,
      stderr: "wakeup: name.wake:1:5: expected a new name, but found `break`\n",
    }
  })
}
