import ./helpers { schedule_of }
import ./parser

fn verdict_on(source: Str, max_bytes: Int = 1_000_000) -> Verdict {
  search(parser.parse(source), Setting { rule: :mesa }, max_bytes)
}

fn breaking_schedule(source: Str) -> Text? {
  :broken(plan) = verdict_on(source) else return none
  plan.chosen.written(parser.parse(source))
}

test breaking_schedule {
  `var x thread t[2] { x = x + 1 } finally assert x == 2`      => "t.0,t.1:2,t.0"
  `var x thread a { x = 1; x = 0 } thread b { assert x == 0 }` => "a,b"
  `thread a { var x; assert 0 } thread b { var x = 1 / 0 }`    => "b"
  `semaphore s[2] = 1 thread t[2] { down s[me]; down s[1 - me]; up s[0]; up s[1] }` => "t.0,t.1:2,t.0"
  `thread a {} finally assert 0`                               => ""
  `var x semaphore s = 1 thread t[2] { down s; x = x + 1; up s } finally assert x == 2` => none
}

fn stuck_on(source: Str) -> (Text, List<Int>)? {
  :stuck(plan, threads) = verdict_on(source) else return none
  (plan.chosen.written(parser.parse(source)), threads)
}

test stuck_on {
  `var x thread t { while not x {} }`                              => ("", [0])
  `var x thread t { while not x { repeat 2 {} if true {} } }`      => ("", [0])
  `var x thread t { while not x { while false {} } }`              => ("", [0])
  `var x thread t { while not x { loop {} } }`                     => none
  `var x thread t { loop { if x { x = 0 } } }`                     => none
  `var x thread t { loop { if x { break } } }`                     => ("", [0])
  `var x thread t { loop { loop { if x { break } } } }`            => ("t", [0])
  `var x thread t { loop { loop { if not x { break } } } }`        => none
  `var x thread t[2] { while me == 1 {} }`                         => ("t.0", [1])
  `semaphore s = 0 thread a { down s } thread b { loop {} }`       => ("a", [0])
  `semaphore s = 0 thread a { down s } thread b { up s; loop {} }` => none
}

test "a thread that's stuck from the start is only reported once the others have settled" {
  expect stuck_on(`var x thread a { while not x {} } thread b { repeat 2 {} }`) == ("b:3", [0])
}

test "of two ways to get stuck, the shorter is reported, and a tie goes as for a deadlock" {
  race = `var x thread a { x = 1 }`
  expect stuck_on("{race} thread b \{ if not x \{ x = 2 } while x \{} }") == ("a,b", [1])

  tie = `semaphore s = 1 thread t[2] { down s }`
  expect breaking_schedule(tie) == "t.0,t.1"
  expect stuck_on("{tie} thread clock \{ loop \{} }") == ("t.0,t.1", [1])
}

test "a search that's cut short never says that a thread is stuck" {
  source = `var x thread a { while not x {} } thread b { repeat 50 {} }`
  expect verdict_on(source) is :stuck(_, _) and verdict_on(source, 1000) is :undecided(_)
}

expect verdict_on(`thread t[2] { var x }`) is :safe(4, true)
expect verdict_on(`semaphore s = 1 thread t[2] { loop { down s; up s } }`) is :safe(_, false)

test "a search that's cut short never says that a program is safe" {
  expect verdict_on(`var x thread t { repeat 50 { x = x + 1 } }`, 1000) is :undecided(_)
}

test "a seed finds a deadlock that's too deep for the search" {
  expect verdict_on(`semaphore s = 100 thread t { loop { down s } }`, 1000)
    is :broken(Plan { seed: 1, .. })
}

test "a seed finds a failure that's too deep for the search" {
  expect verdict_on(`var x thread t { loop { x = x + 1; assert x < 100 } }`, 1000)
    is :broken(Plan { seed: 1, .. })
}

// Two threads have far more states than a run has steps, so only a seed gets to the end.
test "a seed is followed for as many steps as there was room for states" {
  turns = 500 * each(1..=10)
  source = "thread t[2] \{ repeat {turns} \{} } finally assert 0"
  :undecided(states) = verdict_on(source) else return
  expect runner.run_unwatched(parser.parse(source), Setting { rule: :mesa }, Plan { seed: 1 }).steps
    > states
}

const spurious = Setting { rule: :mesa, spurious: true }

test "a thread that only a spurious wake-up could free is stuck" {
  program =
    parser.parse(`monitor m { condition c } thread a { enter m { wait c } } thread b { loop {} }`)
  expect search(program, spurious, 1_000_000) == :stuck(Plan { chosen: schedule_of([0, 0]) }, [0])
}

test "a seed finds a failure that needs a spurious wake-up, and is too deep for the search" {
  program = parser.parse(
    `monitor m { condition c } thread b { loop {} }`
      + `thread a { repeat 50 {} enter m { wait c; assert false } }`
  )
  expect search(program, Setting { rule: :mesa }, 1000) is :undecided(_)
  expect search(program, spurious, 1000) is :broken(Plan { seed: 1, .. })
}

// Three threads wait in turn. Then one is woken, and fails if `culprit` is true of it.
fn schedule_that_wakes(culprit: Str) -> Text {
  program = parser.parse(
    `monitor m { var asleep; condition c }`
      + `thread t[3] { enter m { if asleep == me { asleep = asleep + 1; wait c;`
      + "assert not ({culprit}) } } }"
      + `thread boss { enter m { if asleep == 3 { signal c } } loop {} }`
  )
  :broken(plan) =
    search(program, Setting { rule: :hoare, any_waiter: true }, 1_000_000) else panic("it fails")
  plan.chosen.written(program)
}

test schedule_that_wakes {
  `true`    => "t.0:4,t.1:4,t.2:4,boss:3,t.0"
  `me > 0`  => "t.0:4,t.1:4,t.2:4,boss:2,boss@t.1,t.1"
  `me == 2` => "t.0:4,t.1:4,t.2:4,boss:2,boss@t.2,t.2"
}
