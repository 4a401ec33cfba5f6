// A plain model of the language. It's written from the words of the spec, README.md and NOTES.md,
// and calls none of the code that it checks.
import graph { Graph }
import random
import ./model_programs { Name, Op, Team, Value }
import ./setting { Setting }

pub type Place =
  | semaphore(array: Int, index: Int)
  | entry(Int)
  | urgent(Int)
  | condition(monitor: Int, index: Int)
  | signaled(Int)

pub data Thread {
  team: Int,
  me: Int,
  at: Int = 0,  // The next line. A thread that's set aside has passed the line that put it there.
  locals: [Int; 4] = [0; 4],
  turns: List<Int>,               // For each line that's a `repeat`, the turn that it's in.
  unwritten: (Int, Int)? = none,  // A shared cell, and the value that's on its way there.
  is_breaking: Bool = false,      // It has monitors to leave on its way out of a loop.
}

// Two of these are equal exactly if they're the same state of the program.
pub data Situation {
  threads: List<Thread>,
  cells: [Int; 5] = [0; 5],                    // x, a[0], a[1], and the monitors' variables.
  balances: [[Int; 2]; 2] = [[0, 0], [1, 1]],  // The first count, plus the ups, less the downs.
  aside: List<(Int, Place)> = [],
  has_failed: Bool = false,
}

// It stores no counts, occupants or jumps, but works them out from where the threads are.
pub data Model { teams: Frozen<List<Team>>, setting: Setting, now: Situation }

data Failed {}

pub fn model_of(teams: [Team], setting: Setting) -> Model {
  var threads = List<Thread>()
  for number, team in teams {
    for me in 0..team.size {
      threads.push(Thread { team: number, me, turns: List.filled(team.ops.size, 0) })
    }
  }

  Model { teams: Frozen.of(copy teams), setting, now: Situation { threads } }
}

fn Model.all_threads(self) -> List<Int> { List.filled_by(@now.threads.size, thread => thread) }
pub fn Model.ops(self, thread: Int) -> [Op] { @teams[@now.threads[thread].team].ops }

fn Model.place_of(self, thread: Int) -> Place? {
  (try @now.aside.first_where(it => it.0 == thread)).1
}

pub fn Model.queue(self, place: Place) -> List<Int> {
  @now.aside.filter(it => it.1 == place).map(it => it.0)
}

fn Model.set_aside(edit self, thread: Int, place: Place) { @now.aside.push((thread, place)) }
fn Model.release(edit self, thread: Int?) { @now.aside.retain(it => it.0 != thread) }

pub fn Model.active_in(self, m: Int) -> List<Int> {
  @all_threads().filter(thread => {
    above = @ops(thread)[..@now.threads[thread].at]
    is_aside =
      @place_of(thread) is some(:entry(n) | :urgent(n) | :signaled(n) | :condition(n, _)) and n == m
    above.count(op => op == :enter(m)) > above.count(op => op == :leave(m)) and not is_aside
  })
}

pub fn Model.ready(self) -> List<Int> {
  @all_threads().filter(thread => {
    if @place_of(thread) is some(place) {
      place is :signaled(_)
    } else {
      @now.threads[thread].at < @ops(thread).size
    }
  })
}

// The threads that may be chosen for a step, by luck or not.
pub fn Model.movers(self) -> List<Int> {
  @all_threads().filter(thread => {
    @ready().has(thread) or (@setting.spurious and @place_of(thread) is some(:condition(_, _)))
  })
}

// The waiters that a thread's next step may choose among, from the longest.
fn Model.wakeable(self, thread: Int) -> List<Int> {
  if not @setting.any_waiter or @place_of(thread) is not none { return [] }
  :signal(m, c) = @ops(thread)[@now.threads[thread].at] else return []
  index = @index(thread, c) catch _ { return [] }
  @queue(:condition(m, index))
}

fn Model.later_waiters(self, thread: Int) -> List<Int> {
  waiters = @wakeable(thread)
  waiters.filter(waiter => waiter != waiters[0])
}

// A seed's next choice. Students keep seeds to replay their runs, so this can never change.
pub fn Model.draw(self, edit rng: random.Rng) -> (Int, Int?) {
  movers = @movers()
  thread = movers[rng.below(movers.size)]
  waiters = @wakeable(thread)
  (thread, if waiters.size > 1 { rng.choice(waiters) } else { none })
}

// Each thread that may be chosen, and the waiter that it wakes if that isn't the longest.
pub fn Model.choices(self) -> List<(Int, Int?)> {
  var choices = List<(Int, Int?)>()
  for thread in @movers() {
    choices.push((thread, none))
    for waiter in @later_waiters(thread) { choices.push((thread, waiter)) }
  }

  choices
}

pub fn Model.is_deadlocked(self) -> Bool { @ready().is_empty() and not @now.aside.is_empty() }

pub fn Model.is_broken(self) -> Bool {
  @now.has_failed or @is_deadlocked() or (@ready().is_empty() and @now.cells[0] == 3)
}

fn Model.index(self, thread: Int, value: Value) -> Int {
  index = @value(thread, value)
  if index != 0 and index != 1 { fail Failed {} }
  index
}

fn Model.cell(self, thread: Int, name: Name) -> Int {
  match name {
    :x => 0
    :a(index) => 1 + @index(thread, index)
    :guarded(monitor) => 3 + monitor
    :local(_) => panic("a local isn't in a shared cell")
  }
}

// No value here is negative.
fn Model.value(self, thread: Int, value: Value) -> Int {
  match value {
    :number(number) => number
    :me => @now.threads[thread].me
    :of(:local(local)) => @now.threads[thread].locals[local]
    :of(name) => @now.cells[@cell(thread, name)]
    :plus(left, right) => @value(thread, left) + @value(thread, right)
    :modulo(left, right) => @value(thread, left) % right
    :equal(left, right) => Int(@value(thread, left) == @value(thread, right))
    :less(left, right) => Int(@value(thread, left) < @value(thread, right))
    :both(left, right) => Int(@value(thread, left) != 0 and @value(thread, right) != 0)
    :opposite(inner) => Int(@value(thread, inner) == 0)
  }
}

fn reads_shared(value: Value) -> Bool {
  match value {
    :number(_) | :me => false
    :of(name) => name is :x | :a(_)
    :modulo(inner, _) | :opposite(inner) => reads_shared(inner)
    :plus(left, right) | :equal(left, right) | :less(left, right) | :both(left, right) =>
      reads_shared(left) or reads_shared(right)
  }
}

fn takes_two_steps(name: Name, value: Value) -> Bool {
  match name {
    :x => reads_shared(value)
    :a(index) => reads_shared(value) or reads_shared(index)
    :guarded(_) | :local(_) => false
  }
}

fn Model.assign(edit self, thread: Int, name: Name, value: Value) {
  if @now.threads[thread].unwritten.take() is some((cell, number)) {
    @now.cells[cell] = number
  } else if name is :local(local) {
    @now.threads[thread].locals[local] = @value(thread, value)
  } else if takes_two_steps(name, value) {
    @now.threads[thread].unwritten = (@cell(thread, name), @value(thread, value))
    @now.threads[thread].at -= 1
  } else {
    @now.cells[@cell(thread, name)] = @value(thread, value)
  }
}

fn Model.wake(edit self, signaler: Int, m: Int, woken: [Int]) {
  if woken.is_empty() { return }
  for thread in woken { @release(thread) }
  match @setting.rule {
    :mesa => for thread in woken { @set_aside(thread, :signaled(m)) }
    :hoare => {
      for thread in woken[1..].reversed() { @now.aside.insert(0, (thread, :urgent(m))) }
      @set_aside(signaler, :urgent(m))
    }
  }
}

fn opens(op: Op) -> Bool {
  op is :begin_if(_) | :begin_else | :begin_while(_) | :begin_loop | :begin_repeat(_)
}

fn closes(op: Op) -> Bool { op is :begin_else | :end }

// The line that closes the block which this one opens.
fn closer(ops: [Op], line: Int) -> Int {
  var at = line + 1
  while not closes(ops[at]) {
    while opens(ops[at]) { at = closer(ops, at) }
    at += 1
  }

  at
}

fn Model.skip_block(edit self, thread: Int, line: Int) {
  @now.threads[thread].at = closer(@ops(thread), line) + 1
}

// The lines that open and close the innermost loop around this one.
pub fn loop_around(ops: [Op], line: Int) -> (Int, Int) {
  var top = line - 1
  while ops[top] is not (:begin_while(_) | :begin_loop | :begin_repeat(_))
      or closer(ops, top) < line {
    top -= 1
  }

  (top, closer(ops, top))
}

// Skips the rest of the loop, but stops at the end of a monitor's block that the thread is in.
fn Model.break_from(edit self, thread: Int, line: Int) {
  ops = @ops(thread)
  (top, bottom) = loop_around(ops, line)
  var at = line + 1, skipped_blocks = 0
  while at <= bottom and not (ops[at] is :leave(_) and skipped_blocks == 0) {
    skipped_blocks += Int(ops[at] is :enter(_)) - Int(ops[at] is :leave(_))
    at += 1
  }

  @now.threads[thread].at = at
  @now.threads[thread].is_breaking = at <= bottom
  @now.threads[thread].turns[top] = 0
}

// Passing the end of a block isn't a step.
fn Model.pass_braces(edit self, thread: Int) {
  while @ops(thread).get(@now.threads[thread].at) is some(op) and closes(op) {
    ops = @ops(thread)
    at = @now.threads[thread].at
    var top = at - 1
    while not (opens(ops[top]) and closer(ops, top) == at) { top -= 1 }
    @now.threads[thread].at = match ops[top] {
      :begin_if(_) if op is :begin_else => closer(ops, at) + 1
      :begin_if(_) | :begin_else => at + 1
      else => top
    }
  }
}

fn Model.run_line(edit self, thread: Int, chosen: Int?) {
  line = @now.threads[thread].at
  op = copy @ops(thread)[line]
  @now.threads[thread].at += 1
  match op {
    :declare(local, value) => @assign(thread, :local(local), value)
    :set(name, value) => @assign(thread, name, value)
    :check(value) => if @value(thread, value) == 0 { fail Failed {} }
    :down(array, value) => {
      index = @index(thread, value)
      @now.balances[array][index] -= 1
      if @now.balances[array][index] < 0 { @set_aside(thread, :semaphore(array, index)) }
    }
    :up(array, value) => {
      index = @index(thread, value)
      @now.balances[array][index] += 1
      @release(@queue(:semaphore(array, index)).first())
    }
    :enter(m) => @set_aside(thread, :entry(m))
    :wait(m, c) => @set_aside(thread, :condition(m, @index(thread, c)))
    :signal(m, _) if chosen is some(waiter) => @wake(thread, m, [waiter])
    :signal(m, c) => @wake(thread, m, @queue(:condition(m, @index(thread, c))).first_items(1))
    :broadcast(m, c) => @wake(thread, m, @queue(:condition(m, @index(thread, c))))
    :begin_if(test) | :begin_while(test) => if @value(thread, test) == 0 {
      @skip_block(thread, line)
    }
    :begin_repeat(times) => {
      turn = (@now.threads[thread].turns[line] + 1) % (times + 1)
      @now.threads[thread].turns[line] = turn
      if turn == 0 { @skip_block(thread, line) }
    }
    :break_out => @break_from(thread, line)
    :leave(_) => if @now.threads[thread].is_breaking { @break_from(thread, line) }
    :begin_loop => {}
    :begin_else | :end => panic("braces have been passed")
  }
}

pub fn Model.step(edit self, thread: Int, chosen: Int? = none) {
  if @place_of(thread) is some(:signaled(m) | :condition(m, _)) {
    @release(thread)
    @set_aside(thread, :entry(m))
  } else {
    @run_line(thread, chosen) catch _ { @now.has_failed = true }
  }

  for m in 0..2 {
    if @active_in(m).is_empty() { @release((@queue(:urgent(m)) + @queue(:entry(m))).first()) }
  }

  for other in @all_threads() {
    if @place_of(other) is none { @pass_braces(other) }
  }

  // Only the order within each place matters.
  @now.aside.sort_by(it => "{it.1}")
}

pub fn is_constant(value: Value) -> Bool {
  match value {
    :number(_) => true
    :me | :of(_) => false
    :modulo(inner, _) | :opposite(inner) => is_constant(inner)
    :plus(left, right) | :equal(left, right) | :less(left, right) | :both(left, right) =>
      is_constant(left) and is_constant(right)
  }
}

fn has_own_break(ops: [Op], top: Int) -> Bool {
  any line in top..closer(ops, top) { ops[line] is :break_out and loop_around(ops, line).0 == top }
}

// Whether the thread has finished, or its next step begins a turn of an endless loop.
fn Model.gets_on(self, thread: Int) -> Bool {
  ops = @ops(thread)
  line = @now.threads[thread].at
  @place_of(thread) is none and match ops.get(line) {
    none => true
    some(:begin_loop) => not has_own_break(ops, line)
    some(:begin_while(test)) =>
      is_constant(test) and @value(thread, test) != 0 and not has_own_break(ops, line)
    else => false
  }
}

// Every state that some schedule leads to, nearest first, and the steps between them that need no
// option.
pub data Futures { models: List<Model>, distances: List<Int>, steps: Graph }

pub fn Model.futures(self) -> Futures {
  var models: List<Model> = [self], distances: List<Int> = [0], steps = Graph()
  var numbers = Map.of_pairs([(@now, 0)])
  while steps.node_count < models.size {
    from = steps.node_count
    for (thread, chosen) in models[from].choices() {
      var next = copy models[from]
      next.step(thread, chosen)
      number = numbers.get_or_insert(next.now, models.size)
      if chosen is none and models[from].ready().has(thread) { steps.add(number) }
      if number == models.size {
        models.push(next)
        distances.push(distances[from] + 1)
      }
    }

    steps.end_node()
  }

  Futures { models, distances, steps }
}

// For each state, the threads that no schedule from there lets get on.
pub fn Futures.stuck_threads(self) -> List<List<Int>> {
  threads = @models[0].all_threads()
  has_hope = threads.map(thread => @steps.ancestors(@models.map(model => model.gets_on(thread))))
  List.filled_by(@models.size, at => threads.filter(thread => not has_hope[thread][at]))
}

// From every state that can still be reached, some schedule leads back to this one.
pub fn Futures.is_settled(self, at: Int) -> Bool {
  leads_back = @steps.ancestors(List.filled_by(@models.size, other => other == at))
  @steps.reachable([at]).all(other => leads_back[other])
}

pub type Finding =
  | breaks(fewest_steps: Int)
  | stuck(fewest_steps: Int)
  | safe(states: Int, can_finish: Bool)
  | too_large(safe_steps: Int)

// Takes every step from every state, a round at a time, until it has seen `max_states`.
pub fn Model.explore(self, max_states: Int) -> Finding {
  var round: List<Model> = [self], seen = Set.of([@now]), steps = 0, can_finish = false
  while not round.is_empty() {
    if round.any(model => model.is_broken()) { return :breaks(steps) }
    if seen.size > max_states { return :too_large(steps) }
    var later = List<Model>()
    for model in round {
      if model.ready().is_empty() { can_finish = true }
      for (thread, chosen) in model.choices() {
        var next = copy model
        next.step(thread, chosen)
        if not seen.has(next.now) { later.push(next) }
        seen.add(next.now)
      }
    }

    round = later
    steps += 1
  }

  futures = @futures()
  for at, stuck in futures.stuck_threads() {
    if not stuck.is_empty() and futures.is_settled(at) { return :stuck(futures.distances[at]) }
  }

  :safe(seen.size, can_finish)
}
