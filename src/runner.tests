import ./parser

const locking = `semaphore s = 1 thread t[3] { repeat 2 { down s; up s } }`

fn ending_of(source: Str, plan: Plan) -> Ending {
  run_unwatched(parser.parse(source), Setting { rule: :mesa }, plan).ending
}

fn moves_of(plan: Plan) -> List<Int> {
  var moves = List<Int>()
  _ = run(
    parser.parse(locking),
    Setting { rule: :mesa },
    plan,
    (step, _) => moves.push(step.thread),
  )
  moves
}

test "a seed repeats its run, and so does the schedule that it picked" (seed: Int) {
  moves = moves_of(Plan { seed })
  expect moves.size == 21
  expect moves_of(Plan { seed }) == moves
  expect moves_of(Plan { chosen: Schedule.of(moves) }) == moves
  expect moves_of(Plan { chosen: Schedule.of([2, 1]), seed })[..2] == [2, 1]
}

expect moves_of(Plan { seed: 1 }) != moves_of(Plan { seed: 2 })

test "a run that's stopped early isn't called finished or deadlocked" {
  expect ending_of(locking, Plan { chosen: Schedule.of([0]) }) == :out_of_schedule
  expect ending_of(locking, Plan { seed: 1, max_steps: 20 }) == :out_of_steps
  expect ending_of(locking, Plan { seed: 1, max_steps: 21 }) == :finished
}

test "a blocked or finished thread can't be chosen" {
  expect ending_of(locking, Plan { chosen: Schedule.of([0, 0, 1, 1, 1]) }) == :cannot_move(1)
  expect ending_of(`thread a { var x }`, Plan { chosen: Schedule.of([0, 0]) }) == :cannot_move(0)
}

test "a failure ends the run, even if the schedule goes on" {
  plan = Plan { chosen: Schedule.of([0, 0]) }
  expect ending_of(`semaphore s = 0 thread a { down s }`, plan) == :deadlocked
  expect ending_of(`thread a { assert 0 }`, plan) is :failed(_)
  expect ending_of(`thread a {} finally assert 0`, plan) is :failed(_)
}

test "--spurious doesn't free a thread from any queue but a condition's" {
  source = each(
    `semaphore s = 1 thread t[2] { down s; loop {} }`,
    `monitor m {} thread t[2] { enter m {} }`,
  )
  setting = Setting { rule: each(:hoare, :mesa), spurious: true }
  plan = Plan { chosen: Schedule.of([0, 1, 1]) }
  expect run_unwatched(parser.parse(source), setting, plan).ending == :cannot_move(1)
}
