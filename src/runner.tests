import ./helpers { schedule_of }
import ./parser

const locking = `semaphore s = 1 thread t[3] { repeat 2 { down s; up s } }`

fn ending_of(source: Str, plan: Plan) -> Ending {
  run_unwatched(parser.parse(source), Setting { rule: :mesa }, plan).ending
}

fn moves_of(plan: Plan) -> List<Move> {
  var moves = List<Move>()
  _ = run(parser.parse(locking), Setting { rule: :mesa }, plan, (step, _) => moves.push(step.move))
  moves
}

test "a seed repeats its run, and so does the schedule that it picked" (seed: Int) {
  moves = moves_of(Plan { seed })
  expect moves.size == 21
  expect moves_of(Plan { seed }) == moves
  expect moves_of(Plan { chosen: Schedule.of(moves) }) == moves
  expect moves_of(Plan { chosen: schedule_of([2, 1]), seed })[..2].map(move => move.thread)
    == [2, 1]
}

expect moves_of(Plan { seed: 1 }) != moves_of(Plan { seed: 2 })

test "a run that's stopped early isn't called finished or deadlocked" {
  expect ending_of(locking, Plan { chosen: schedule_of([0]) }) == :out_of_schedule
  expect ending_of(locking, Plan { seed: 1, max_steps: 20 }) == :out_of_steps
  expect ending_of(locking, Plan { seed: 1, max_steps: 21 }) == :finished
}

test "a blocked or finished thread can't be chosen" {
  expect ending_of(locking, Plan { chosen: schedule_of([0, 0, 1, 1, 1]) }) == :cannot_move(1)
  expect ending_of(`thread a { var x }`, Plan { chosen: schedule_of([0, 0]) }) == :cannot_move(0)
}

test "a failure ends the run, even if the schedule goes on" {
  plan = Plan { chosen: schedule_of([0, 0]) }
  expect ending_of(`semaphore s = 0 thread a { down s }`, plan) == :deadlocked
  expect ending_of(`thread a { assert 0 }`, plan) is :failed(_)
  expect ending_of(`thread a {} finally assert 0`, plan) is :failed(_)
}

test "--spurious doesn't free a thread from any queue but a condition's" {
  source = each(
    `semaphore s = 1 thread t[2] { down s; loop {} }`,
    `monitor m {} thread t[2] { enter m {} }`,
  )
  setting = Setting { rule: each(:hoare, :mesa), spurious: true }
  plan = Plan { chosen: schedule_of([0, 1, 1]) }
  expect run_unwatched(parser.parse(source), setting, plan).ending == :cannot_move(1)
}

const both = Setting { rule: :mesa, any_waiter: true, spurious: true }

// Threads 0 and 1 wait on c[0] and c[1], and then thread 2 enters, and comes to `statement`.
fn ending_after(statement: Str, last: Move) -> Ending {
  program = parser.parse(
    `monitor m { condition c[2] } thread t[2] { enter m { wait c[me] } }`
      + "thread boss \{ enter m \{ {statement} } } thread late \{ enter m \{} } thread done \{}"
  )
  moves = [0, 0, 1, 1, 2, 3].map(thread => Move { thread })
  run_unwatched(program, both, Plan { chosen: Schedule.of(moves + [last]) }).ending
}

test ending_after {
  `signal c[1]`, Move { thread: 2, wakes: 1 }    => :out_of_schedule
  `signal c[1]`, Move { thread: 2, wakes: 0 }    => :cannot_wake(2, 0)
  `signal c[1]`, Move { thread: 2, wakes: 2 }    => :cannot_wake(2, 2)
  `signal c[2]`, Move { thread: 2, wakes: 1 }    => :cannot_wake(2, 1)
  `broadcast c[1]`, Move { thread: 2, wakes: 1 } => :cannot_wake(2, 1)
  `wait c[1]`, Move { thread: 2, wakes: 1 }      => :cannot_wake(2, 1)
  `signal c[1]`, Move { thread: 0, wakes: 0 }    => :cannot_wake(0, 0)
  `signal c[1]`, Move { thread: 3, wakes: 1 }    => :cannot_move(3)
  `signal c[1]`, Move { thread: 4, wakes: 1 }    => :cannot_move(4)
}

test "a seed can make any choice" {
  program = parser.parse(
    `monitor m { condition c } thread t[3] { loop { enter m { wait c } } }`
      + `thread boss { loop { enter m { signal c } } }`
  )
  var moves = Set<Move>(), has_woken_alone = false
  _ = run(program, both, Plan { seed: 1, max_steps: 5000 }, (step, _) => {
    moves.add(step.move)
    if step.event is :woke_spuriously(_, _) { has_woken_alone = true }
  })

  expect has_woken_alone and [0, 1, 2].all(waiter => moves.has(Move { thread: 3, wakes: waiter }))
}
