// Checks the machine and the search against a plain model, on generated programs. The model is
// written from the spec's words and NOTES.md, and calls none of the code that it checks.
import ./machine { State }
import ./monitor { Rule }
import ./parser
import ./runner
import ./search

type Which = Int where 0 <= it <= 1

// What's generated. `door` opens a monitor's block, or closes one if the thread is in that monitor.
type Wish =
  | down(Which)
  | up(Which)
  | door(Which)
  | wait(Which)
  | signal(Which)
  | broadcast(Which)
  | count
  | check

type Wishes = List<Wish> where it.size <= 5

// One step. Those on conditions name a monitor, and then one of its conditions.
type Op =
  | down(Int)
  | up(Int)
  | enter(Int)
  | leave(Int)
  | wait(Int, Int)
  | signal(Int, Int)
  | broadcast(Int, Int)
  | read
  | write
  | check

fn ops_for(wishes: [Wish]) -> List<Op> {
  var ops = List<Op>(), open = List<Int>()
  for wish in wishes {
    if wish is :wait(_) | :signal(_) | :broadcast(_) and open.is_empty() {
      ops.push(:enter(0))
      open.push(0)
    }

    // Using the outer monitor as well as the inner one covers waits that keep a monitor.
    match wish {
      :down(s) => ops.push(:down(s))
      :up(s) => ops.push(:up(s))
      :door(m) if open.has(m) => ops.push(:leave(open.remove(open.size - 1)))
      :door(m) => {
        ops.push(:enter(m))
        open.push(m)
      }
      :wait(c) => ops.push(:wait(open[c % open.size], c))
      :signal(c) => ops.push(:signal(open[c % open.size], c))
      :broadcast(c) => ops.push(:broadcast(open[c % open.size], c))
      :count => ops.extend([Op.read, :write])
      :check => ops.push(:check)
    }
  }

  for m in open.reversed() { ops.push(:leave(m)) }
  ops
}

fn source_of(code: [List<Op>]) -> Text {
  var source = `var x semaphore s0 = 0 semaphore s1 = 1 finally assert x != 3 `
    + `monitor m0 { condition c0[2] } monitor m1 { condition c1[2] }`
  for thread, ops in code {
    source.add("\nthread t{thread} \{")
    for op in ops {
      source.add(match op {
        :down(s) => " down s{s}"
        :up(s) => " up s{s}"
        :enter(m) => " enter m{m} \{"
        :leave(_) => " }"
        :wait(m, c) => " wait c{m}[{c}]"
        :signal(m, c) => " signal c{m}[{c}]"
        :broadcast(m, c) => " broadcast c{m}[{c}]"
        :read => " x = x + 1"
        :write => ""
        :check => " assert x != 2"
      })
    }

    source.add(" }")
  }

  source
}

type Place = semaphore(Int) | entry(Int) | urgent(Int) | condition(Int, Int) | signaled(Int)

// It stores no counts and no occupants, but works them out from what the threads have done.
data Model {
  code: List<List<Op>>,
  done: List<Int>,  // How many ops each thread has begun.
  aside: List<(Int, Place)> = [],
  registers: List<Int>,
  x: Int = 0,
  has_failed: Bool = false,
}

fn model_of(code: [List<Op>]) -> Model {
  Model { code, done: List.filled(code.size, 0), registers: List.filled(code.size, 0) }
}

fn Model.all_threads(self) -> List<Int> { List.filled_by(@code.size, thread => thread) }
fn Model.place_of(self, thread: Int) -> Place? { (try @aside.first_where(it => it.0 == thread)).1 }

fn Model.queue(self, place: Place) -> List<Int> {
  @aside.filter(it => it.1 == place).map(it => it.0)
}

fn Model.times(self, thread: Int, op: Op) -> Int {
  @code[thread][..@done[thread]].count(it => it == op)
}

fn Model.release(edit self, thread: Int?) { @aside.retain(it => it.0 != thread) }

// Semaphore s starts at s.
fn Model.balance(self, s: Int) -> Int {
  s + @all_threads().sum(thread => @times(thread, :up(s)) - @times(thread, :down(s)))
}

fn Model.active_in(self, m: Int) -> List<Int> {
  @all_threads().filter(thread => {
    is_aside =
      @place_of(thread) is some(:entry(n) | :urgent(n) | :signaled(n) | :condition(n, _)) and n == m
    @times(thread, :enter(m)) > @times(thread, :leave(m)) and not is_aside
  })
}

fn Model.ready(self) -> List<Int> {
  @all_threads().filter(thread => {
    if @place_of(thread) is some(place) {
      place is :signaled(_)
    } else {
      @done[thread] < @code[thread].size
    }
  })
}

fn Model.is_deadlocked(self) -> Bool { @ready().is_empty() and not @aside.is_empty() }

fn Model.is_broken(self) -> Bool {
  @has_failed or @is_deadlocked() or (@ready().is_empty() and @x == 3)
}

fn Model.wake(edit self, signaler: Int, m: Int, woken: [Int], rule: Rule) {
  if woken.is_empty() { return }
  for thread in woken { @release(thread) }
  match rule {
    :mesa => for thread in woken { @aside.push((thread, :signaled(m))) }
    :hoare => {
      for thread in woken[1..].reversed() { @aside.insert(0, (thread, :urgent(m))) }
      @aside.push((signaler, :urgent(m)))
    }
  }
}

fn Model.step(edit self, thread: Int, rule: Rule) {
  if @place_of(thread) is some(:signaled(m)) {
    @release(thread)
    @aside.push((thread, :entry(m)))
  } else {
    op = @code[thread][@done[thread]]
    @done[thread] += 1
    match op {
      :down(s) => if @balance(s) < 0 { @aside.push((thread, :semaphore(s))) }
      :up(s) => @release(@queue(:semaphore(s)).first())
      :enter(m) => @aside.push((thread, :entry(m)))
      :leave(_) => {}
      :wait(m, c) => @aside.push((thread, :condition(m, c)))
      :signal(m, c) => @wake(thread, m, @queue(:condition(m, c)).first_items(1), rule)
      :broadcast(m, c) => @wake(thread, m, @queue(:condition(m, c)), rule)
      :read => @registers[thread] = @x
      :write => @x = @registers[thread] + 1
      :check => @has_failed = @x == 2
    }
  }

  for m in 0..2 {
    if @active_in(m).is_empty() { @release((@queue(:urgent(m)) + @queue(:entry(m))).first()) }
  }
}

fn expect_same(state: State, model: Model) {
  expect state.shared == [model.x]
  for s, semaphore in state.semaphores {
    expect semaphore.count == max(model.balance(s), 0)
    expect semaphore.queue == model.queue(:semaphore(s))
  }

  for m, monitor in state.monitors {
    expect model.active_in(m).size <= 1
    expect monitor.occupant == model.active_in(m).first()
    expect monitor.entry == model.queue(:entry(m)) and monitor.urgent == model.queue(:urgent(m))
    expect monitor.signaled == model.queue(:signaled(m))
    for c, queue in monitor.conditions { expect queue == model.queue(:condition(m, c)) }
  }
}

fn follow(code: [List<Op>], rule: Rule, seed: Int) {
  program = parser.parse(source_of(code))
  var model = model_of(code)
  outcome = runner.run(program, rule, runner.Plan { seed }, (step, state) => {
    model.step(step.thread, rule)
    expect not model.has_failed
    expect_same(state, model)
    standing = state.standing(program)
    expect (standing is :deadlocked) == model.is_deadlocked()
    expect model.ready() == if standing is :running(ready) { ready } else { [] }
  })

  if outcome.ending is :failed(failure) and failure.thread is some(thread) {
    model.step(thread, rule)
  }

  expect (outcome.ending is not :finished) == model.is_broken()
}

test "every step agrees with the model" (threads: [Wishes; 4], rule: Rule, seed: Int) {
  follow(threads.map(wishes => ops_for(wishes)), rule, seed)
}

// Generated programs seldom have several waiters on one condition.
test "a crowded condition agrees with the model" (rule: Rule, seed: Int) {
  waiter = ops_for([:wait(0), :signal(0), :count])
  waker = ops_for([:broadcast(0), :door(0), :signal(0), :door(0), :broadcast(0)])
  follow([waiter, waiter, waiter, waker, waker], rule, seed)
}

fn fewest_steps_to_break(code: [List<Op>], rule: Rule) -> Int? {
  var models: List<Model> = [model_of(code)], steps = 0
  while not models.is_empty() {
    if models.any(model => model.is_broken()) { return steps }
    var later = Set<Model>()
    for model in models {
      for thread in model.ready() {
        var next = copy model
        next.step(thread, rule)
        later.add(next)
      }
    }

    models = later.keys()
    steps += 1
  }

  none
}

test "the search breaks what the model can, in as few steps" (threads: [Wishes; 3], rule: Rule) {
  code = threads.map(wishes => ops_for(wishes))
  program = parser.parse(source_of(code))
  verdict = search.search(program, rule, 100_000_000)
  if fewest_steps_to_break(code, rule) is some(steps) {
    :broken(plan) = verdict else panic("the search missed a failure")
    outcome = runner.run_unwatched(program, rule, plan)
    expect outcome.ending is :deadlocked | :failed(_) and outcome.steps == steps
  } else {
    expect verdict is :safe(_, true)
  }
}
