// Checks the machine and the search against the model.
import random
import ./assumptions
import ./comparison
import ./findings { Request }
import ./machine { State }
import ./model { Finding, Model, model_of }
import ./model_programs { Op, Team, Value, first_line, source_of }
import ./parser
import ./program { Program }
import ./runner { Plan }
import ./schedule { Schedule }
import ./search
import ./setting { Setting }

// The machine keeps `me`, and then each variable and count of turns in the order of their lines.
fn locals_in(model: Model, number: Int) -> List<Int> {
  thread = model.now.threads[number]
  var locals: List<Int> = [thread.me]
  for line, op in model.ops(number) {
    if op is :declare(local, _) { locals.push(thread.locals[local]) }
    if op is :begin_repeat(_) { locals.push(thread.turns[line]) }
  }

  locals
}

fn expect_same(state: State, model: Model) {
  expect state.shared == model.now.cells[..]
  for number, thread in state.threads { expect thread.locals == locals_in(model, number) }
  for slot, semaphore in state.semaphores {
    expect semaphore.count == max(model.now.balances[slot / 2][slot % 2], 0)
    expect semaphore.queue == model.queue(:semaphore(slot / 2, slot % 2))
  }

  for m, monitor in state.monitors {
    expect model.active_in(m).size <= 1
    expect monitor.occupant == model.active_in(m).first()
    expect monitor.entry == model.queue(:entry(m)) and monitor.urgent == model.queue(:urgent(m))
    expect monitor.signaled == model.queue(:signaled(m))
    for c, queue in monitor.conditions { expect queue == model.queue(:condition(m, c)) }
  }
}

// Compares every step of one seeded run.
pub fn follow(teams: [Team], setting: Setting, seed: Int) {
  program = parser.parse(source_of(teams))
  var model = model_of(teams, setting), rng = random.new(seed)
  outcome = runner.run(program, setting, Plan { seed, max_steps: 200 }, (step, state) => {
    expect model.movers().has(step.move.thread) and not model.is_deadlocked()
    expect (step.move.thread, step.move.wakes) == model.draw(edit rng)

    // A waiter in the model has already passed its `wait`.
    mover = model.now.threads[step.move.thread]
    is_waking = model.now.aside.any(it => it.0 == step.move.thread)
    expect step.source.line == first_line(teams, mover.team) + mover.at - Int(is_waking)
    model.step(step.move.thread, step.move.wakes)
    expect not model.now.has_failed
    expect_same(state, model)
    standing = state.standing(program)
    expect (standing is :deadlocked) == model.is_deadlocked()
    expect model.ready() == if standing is :running(ready) { ready } else { [] }
  })

  if outcome.ending is :failed(failure) and failure.thread is some(thread) { model.step(thread) }
  expect (outcome.ending is not (:finished | :out_of_steps)) == model.is_broken()
}

// Returns the number of steps. A schedule may only name a waiter that isn't the longest.
fn replay(edit model: Model, take chosen: Schedule) -> Int {
  var steps = 0
  while chosen.next() is some(move) {
    expect model.choices().has((move.thread, move.wakes)) and not model.is_broken()
    model.step(move.thread, move.wakes)
    steps += 1
  }

  steps
}

// The schedule in a report has to take the model to a state that has settled, in the fewest steps.
// The report has to list just the threads that are stuck there, and say which of them spin.
fn expect_stuck(report: Str, program: Program, take model: Model, fewest_steps: Int) {
  lines = report.lines()
  expect lines[1] == "  Stuck for good after {fewest_steps.with_noun("step", "steps")}."
  written = report.words().list().last() else panic("it ends with a schedule")
  steps = replay(edit model, schedule.parse(program, model.setting, written.trim_chars("'")))
  futures = model.futures()
  expect steps == fewest_steps and futures.is_settled(0)
  listed =
    lines[2..lines.size - 1].map(line => ("{line.trim().cut(',').0}", line.ends_with("spins")))
  expect listed == futures.stuck_threads()[0]
    .map(thread => { (program.threads[thread].name, model.ready().has(thread)) })
}

// The search has to break what the model can, in as few steps. If neither can, it has to have
// reached as many states, so a step that it skips shows even in a program with no bug.
pub fn compare_searches(teams: [Team], setting: Setting, max_states: Int) -> Finding {
  program = parser.parse(source_of(teams))
  finding = model_of(teams, setting).explore(max_states)

  // No state takes under 100 bytes, and a program that's too large may have endless states.
  max_bytes = if finding is :too_large(_) { 100 * max_states } else { 100_000_000 }
  verdict = search.search(program, setting, max_bytes)
  var steps: Int? = none
  if verdict is :broken(plan) {
    outcome = runner.run_unwatched(program, setting, plan)
    expect outcome.ending is :deadlocked | :failed(_)
    steps = outcome.steps
    var model = model_of(teams, setting)
    if plan.seed is none {
      expect replay(edit model, plan.chosen) == steps and model.is_broken()
    }
  }

  request = Request { program, file: [], megabytes: 1 }
  match finding {
    :breaks(fewest_steps) => expect steps == fewest_steps
    :stuck(fewest_steps) => {
      report = comparison.finding(request, setting, verdict)
      expect_stuck(report, program, model_of(teams, setting), fewest_steps)
    }
    :safe(states, can_finish) => {
      expect verdict == :safe(states, can_finish)
      for report in [
        comparison.finding(request, setting, verdict),
        assumptions.finding(request, setting, verdict),
      ] {
        expect report.lower_ascii().contains("no schedule finishes") == not can_finish
      }
    }
    :too_large(safe_steps) => expect verdict is :undecided(_) or (steps else 0) > safe_steps
  }

  finding
}

type Which = Int where 0 <= it <= 1

// Straight lines, which fill the queues soonest. `door` opens a monitor's block, or closes one if
// the thread is in that monitor.
type Wish =
  | down(Which)
  | up(Which)
  | door(Which)
  | wait(Which)
  | signal(Which)
  | broadcast(Which)
  | count
  | check

type Wishes = List<Wish> where it.size <= 5

fn thread_for(wishes: [Wish]) -> Team {
  var ops = List<Op>(), open = List<Int>()
  for wish in wishes {
    if wish is :wait(_) | :signal(_) | :broadcast(_) and open.is_empty() {
      ops.push(:enter(0))
      open.push(0)
    }

    // Using the outer monitor as well as the inner one covers waits that keep a monitor.
    match wish {
      :down(s) => ops.push(:down(s, :number(0)))
      :up(s) => ops.push(:up(s, :number(0)))
      :door(m) if open.has(m) => ops.push(:leave(open.remove(open.size - 1)))
      :door(m) => {
        ops.push(:enter(m))
        open.push(m)
      }
      :wait(c) => ops.push(:wait(open[c % open.size], :number(c)))
      :signal(c) => ops.push(:signal(open[c % open.size], :number(c)))
      :broadcast(c) => ops.push(:broadcast(open[c % open.size], :number(c)))
      :count => ops.push(:set(:x, :plus(:of(:x), :number(1))))
      :check => ops.push(:check(:opposite(:equal(:of(:x), :number(2)))))
    }
  }

  for m in open.reversed() { ops.push(:leave(m)) }
  Team { ops }
}

test "every step agrees with the model" (threads: [Wishes; 4], setting: Setting, seed: Int) {
  follow(threads.map(wishes => thread_for(wishes)), setting, seed)
}

// Generated programs seldom have several waiters on one condition.
test "a crowded condition agrees with the model" (setting: Setting, seed: Int) {
  waiter = thread_for([:wait(0), :signal(0), :count])
  waker = thread_for([:broadcast(0), :door(0), :signal(0), :door(0), :broadcast(0)])
  follow([waiter, waiter, waiter, waker, waker], setting, seed)
}

test "the search breaks what the model can, in as few steps" (
  threads: [Wishes; 3],
  setting: Setting,
) {
  finding = compare_searches(threads.map(wishes => thread_for(wishes)), setting, 1_000_000)
  expect finding is :breaks(_) | :safe(_, true)
}

test "the model takes each kind of block as the machine does" (setting: Setting, seed: Int) {
  mine = Value.of(:local(0))
  ops: List<Op> = [
    :declare(0, :me),
    :begin_repeat(2),
    :begin_if(mine),
    :begin_while(mine),
    :set(:local(0), :number(0)),
    :end,
    :begin_else,
    :begin_if(:me),
    :end,
    :set(:a(:me), :plus(:of(:a(:number(0))), :number(1))),
    :end,
    :end,
    :begin_if(:me),
    :begin_loop,
    :end,
    :end,
  ]

  follow([Team { ops, size: 2 }], setting, seed)
  expect compare_searches([Team { ops, size: 2 }], setting, 1000) is :safe(_, false)
}
