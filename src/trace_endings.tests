import ./helpers { schedule_of }
import ./parser
import ./runner { Plan }
import ./setting { Setting }

fn ending_of(source: Str, chosen: [Int]) -> Text {
  program = parser.parse(source)
  ending(
    program,
    runner.run_unwatched(program, Setting { rule: :hoare }, Plan { chosen: schedule_of(chosen) }),
  )
}

expect ending_of(`var x var a[2] = 3 thread t { x = 1 }`, [0])
  == "Finished after 1 step.\n  x = 1\n  a = [3, 3]\n"

expect ending_of(`var x thread t { x = 1 }`, [])
  == "Stopped after 0 steps, where the schedule ends.\n  x = 0\n"

expect ending_of(`var a[2] thread t { a[2] = 1 }`, [0])
  == "Error at step 1.\n  t, line 1: a[2] = 1\n  there's no a[2], as its size is 2\n"

expect ending_of(`thread t {} finally assert false`, [])
  == "Assertion failed after 0 steps.\n  line 1: finally assert false\n"

expect ending_of(`semaphore s = 0 thread t[2] { down s }`, [0, 0])
  == "The schedule can't go on after 1 step: t.0 waits for an up on s.\n"

expect ending_of(`thread t[2] { var x }`, [0, 0])
  == "The schedule can't go on after 1 step: t.0 has finished.\n"

test "a failed assertion shows each of its variables once" {
  expect ending_of(`var a[2] thread t[2] { assert a[me] == me, "oops" }`, [1]).lines() == [
    "Assertion failed at step 1.",
    `  t.1, line 1: assert a[me] == me, "oops"`,
    "  where a = [0, 0], me = 1",
  ]
}

test "a deadlock says what each thread waits for" {
  source = `semaphore s = 0 monitor m { condition c[2] } thread a { enter m { wait c[1] } }`
    + `thread b[2] { enter m { down s } } thread done {}`
  expect ending_of(source, [0, 0, 1, 1, 2]).lines() == [
    "Deadlock after 5 steps: no thread can move.",
    "  a, line 1: wait c[1]  -> waits for a signal on c[1]",
    "  b.0, line 1: down s  -> waits for an up on s",
    "  b.1, line 1: enter m  -> waits for b.0 to leave m",
  ]
}
