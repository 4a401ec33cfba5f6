// The state of a running program, and what one step of one thread does to it.
part machine_next_step, machine_soundness, machine_status, machine_steps
part proofs/soundness, proofs/status

import bytes { Bytes }
import ./expression { Expr, Fault, Memory, Reference, Slots, Variable }
import ./monitor { Monitor, Rule }
import ./program { Action, Assertion, Program, Source, Statement, inside_at, is_well_nested_at }
import ./semaphore { Semaphore }
import ./setting { Setting }

pub data Write { slot: Size, value: Int }

pub data ThreadState {
  at: Size = 0,  // The next statement, which is never a jump.
  locals: List<Int>,
  pending: Write? = none,  // What an update has worked out, and has yet to write.
}

// A thread is blocked exactly while it's in a queue. It stays at the statement that put it there,
// and the thread that lets it through moves it on.
pub type State {
  pub readonly rule: Rule,
  pub readonly shared: List<Int>,
  pub readonly threads: List<ThreadState>,
  pub readonly semaphores: List<Semaphore>,
  pub readonly monitors: List<Monitor>,
}

pub State is Bytes

// One step of a thread. If it's a signal, it may name the waiter to wake in place of the longest.
pub data Move { thread: Int, wakes: Int? = none }

// What a step did.
pub type Event =
  | wrote(Slots, Write)
  | will_write(Slots, Write)
  | tested(Bool)
  | began_turn(Int)
  | ended_turns
  | left_loop
  | asserted
  | went_down(Slots, slot: Size, got_through: Bool)
  | went_up(Slots, slot: Size, woken: Int?)
  | entered(monitor: Size, got_in: Bool)
  | entered_again(monitor: Size, got_in: Bool)
  | woke_spuriously(monitor: Size, got_in: Bool)
  | left(monitor: Size)
  | waited(monitor: Size)
  | signaled(monitor: Size, woken: List<Int>)

pub type Cause = assertion(Assertion) | fault(Fault)

// A statement that went wrong. It has no thread if it's a final assertion.
pub data Failure { cause: Cause, source: Source, thread: Int? }
pub type Standing = running(ready: List<Int>) | finished | deadlocked

pub fn State.new(program: Program, rule: Rule) -> State {
  claim result.is_sound(program) and result.rule == rule
  claim result.threads.size == program.threads.size and result.threads.all(thread => thread.at == 0)
  claim result.semaphores.size == program.initial_counts.size
  claim every slot, semaphore in result.semaphores {
    semaphore.count == program.initial_counts[slot] and semaphore.queue.is_empty()
  }

  threads = program.threads.map(thread => {
    var locals = List.filled(program.bodies[thread.body].local_count, 0)
    locals[0] = thread.me
    ThreadState { locals }
  })

  semaphores = program.initial_counts.map(count => Semaphore(count))
  monitors = program.monitors.map(layout => Monitor(layout.condition_count()))
  State { rule, shared: program.initial_values, threads, semaphores, monitors }
}

pub fn State.is_finished(self, program: Program, thread: Int) -> Bool {
  @threads[thread].at >= program.body_of(thread).code.size
}

// Whether a thread has finished, or its next step begins a turn of an endless loop.
pub spec fn State.is_getting_on(self, program: Program, thread: Int) -> Bool {
  @statement_at(program, thread)?.begins_endless_turn else true
}

pub fn State.gets_on(self, program: Program, thread: Int) -> Bool {
  claim result == @is_getting_on(program, thread)

  @is_finished(program, thread) or @statement_of(program, thread).begins_endless_turn
}

spec fn State.is_in_a_queue(self, thread: Int) -> Bool {
  @semaphores.any(semaphore => semaphore.queue.has(thread))
    or @monitors.any(monitor => monitor.blocks(thread))
}

// Whether a thread can take a step that needs no option. Nothing else averts a deadlock.
pub spec fn State.can_move(self, program: Program, thread: Int) -> Bool {
  @statement_at(program, thread) is not none and not @is_in_a_queue(thread)
}

pub spec fn State.has_finished(self, program: Program) -> Bool {
  every thread in 0..@threads.size { @statement_at(program, thread) is none }
}

pub spec fn State.is_deadlocked(self, program: Program) -> Bool {
  not @has_finished(program) and every thread in 0..@threads.size { not @can_move(program, thread) }
}

fn State.blocked_threads(self) -> Set<Int> {
  claim every thread: Int { result.has(thread) == @is_in_a_queue(thread) }

  var blocked = Set<Int>()
  for semaphore in @semaphores { blocked.extend(semaphore.queue) }
  for monitor in @monitors { blocked.extend(monitor.blocked_threads()) }
  blocked
}

// This looks at every thread, so a run keeps a Roster instead of asking at each step.
pub fn State.standing(self, program: Program) -> Standing {
  claim (result is :deadlocked) == @is_deadlocked(program)
  claim (result is :finished) == @has_finished(program)
  claim if result is :running(ready) {
    every thread: Int { ready.has(thread) == @can_move(program, thread) }
  }

  claim if result is :running(ready) { ready.is_sorted() }

  blocked = @blocked_threads()
  var ready = List<Int>(), is_any_unfinished = false
  for thread in 0..@threads.size {
    invariant ready.is_sorted()
    invariant every other: Int {
      ready.has(other) == (other < thread and @can_move(program, other))
    }

    if @is_finished(program, thread) { continue }
    is_any_unfinished = true
    if not blocked.has(thread) { ready.push(thread) }
  }

  if not ready.is_empty() { return :running(ready) }
  if is_any_unfinished { :deadlocked } else { :finished }
}

// The threads that can move with no option. There are none after a deadlock, or once all finish.
pub fn State.ready_threads(self, program: Program) -> List<Int> {
  claim every thread: Int { result.has(thread) == @can_move(program, thread) }
  claim result.is_sorted()

  if @standing(program) is :running(ready) { ready } else { [] }
}

pub spec fn State.is_waiting(self, thread: Int) -> Bool {
  @monitors.any(monitor => monitor.has_waiter(thread))
}

// Whether a move can be made with both options.
pub spec fn State.can_make(self, program: Program, move: Move) -> Bool {
  (@can_move(program, move.thread) or @is_waiting(move.thread))
    and if move.wakes is some(waiter) { @signals_to(program, move.thread, waiter) } else { true }
}

pub spec fn State.allows(self, program: Program, setting: Setting, move: Move) -> Bool {
  @can_make(program, move)
    and (setting.any_waiter or move.wakes is none)
    and (setting.spurious or @can_move(program, move.thread))
}

// The threads that may be chosen for a step, in the order declared.
pub fn State.movers(self, setting: Setting, take ready: List<Int>) -> List<Int> {
  claim every thread: Int {
    result.has(thread) == ((old ready).has(thread) or (setting.spurious and @is_waiting(thread)))
  }

  if not setting.spurious { return ready }
  for monitor in @monitors {
    for queue in monitor.conditions { ready.extend(queue) }
  }

  ready.sorted()
}

// The waiters that a thread's next step may be told to wake, from the longest.
pub fn State.wakeable(self, program: Program, setting: Setting, thread: Int) -> [Int] {
  claim every waiter: Int {
    result.has(waiter) == (setting.any_waiter and @signals_to(program, thread, waiter))
  }

  if not setting.any_waiter { return [] }
  :signal(monitor, condition) = @statement_of(program, thread).action else return []
  slot = @slot_of(thread, condition) else return []
  @monitors[monitor].conditions[slot]
}

pub fn State.statement_of(self, program: Program, thread: Int) -> read Statement {
  program.body_of(thread).code[@threads[thread].at]
}

pub fn State.memory(self, thread: Int?) -> Memory {
  Memory {
    shared: @shared,
    local: if thread is some(number) { @threads[number].locals } else { [] },
  }
}

// The semaphore or the condition that a statement names, once its index is worked out.
fn State.slot_of(self, thread: Int, reference: Reference) -> Size? {
  reference.slot(@memory(thread)) catch _ { none }
}

fn State.occupant_of(self, monitor: Size) -> Int? { (try @monitors.get(monitor)).occupant }

fn State.go_to(edit self, program: Program, thread: Int, target: Size) {
  spec statements = code_of(program, thread)
  claim 0 <= thread < @threads.size
  claim @threads[thread].at == landing(statements, target)
  claim inside_at(statements, @threads[thread].at) == inside_at(statements, target)
  claim @threads == (old @threads).with_item_at(thread, ThreadState {
    ..(old @threads)[thread],
    at: @threads[thread].at,
  })

  code = program.body_of(thread).code
  var at = target
  while code.get(at)?.action is some(:jump(next)) {
    invariant landing(code, at) == landing(code, target)
    invariant inside_at(code, at) == inside_at(code, target)

    at = next
  }

  @threads[thread].at = at
}

fn State.move_on(edit self, program: Program, thread: Int) {
  @go_to(program, thread, @threads[thread].at + 1)
}

fn State.work_out(self, thread: Int, target: Variable, value: Expr) -> Write {
  memory = @memory(thread)
  Write { slot: target.reference.slot(memory), value: value.value(memory) }
}

fn State.write(edit self, thread: Int, target: Variable, write: Write) -> Event {
  match target.storage {
    :shared | :guarded => @shared[write.slot] = write.value
    :local => @threads[thread].locals[write.slot] = write.value
  }

  :wrote(target.reference.slots, write)
}

// Moves on the thread, if any, that has just been given this monitor.
fn State.admit_occupant(edit self, program: Program, monitor: Size) {
  if @monitors[monitor].occupant is some(thread) { @move_on(program, thread) }
}

fn check(assertion: Assertion, memory: Memory) {
  if not assertion.condition.is_true(memory) { fail assertion }
}

fn State.perform(edit self, program: Program, move: Move, statement: Statement) -> Event {
  thread = move.thread
  event: Event = match statement.action {
    :assign(target, value) => @write(thread, target, @work_out(thread, target, value))
    :update(target, value) => {
      pending = @threads[thread].pending.take() else {
        write = @work_out(thread, target, value)
        @threads[thread].pending = write
        return :will_write(target.reference.slots, write)
      }

      @write(thread, target, pending)
    }
    :branch(condition, otherwise) => {
      if not condition.is_true(@memory(thread)) {
        @go_to(program, thread, otherwise)
        return :tested(false)
      }

      :tested(true)
    }
    :repeat(counter, times, done) => {
      edit turn = @threads[thread].locals[counter]
      if turn == times {
        turn = 0
        @go_to(program, thread, done)
        return :ended_turns
      }

      turn += 1
      :began_turn(turn)
    }
    :exit_loop(counter, target) => {
      if counter is some(slot) { @threads[thread].locals[slot] = 0 }
      @go_to(program, thread, target)
      return :left_loop
    }
    :assertion(assertion) => {
      check(assertion, @memory(thread))
      :asserted
    }
    :down(reference) => {
      slot = reference.slot(@memory(thread))
      if not @semaphores[slot].down(thread) { return :went_down(reference.slots, slot, false) }
      :went_down(reference.slots, slot, true)
    }
    :up(reference) => {
      slot = reference.slot(@memory(thread))
      woken = @semaphores[slot].up() catch _ { fail Fault.overflow }
      if woken is some(waiter) { @move_on(program, waiter) }
      :went_up(reference.slots, slot, woken)
    }
    :enter(monitor) => {
      if not @monitors[monitor].enter(thread) { return :entered(monitor, false) }
      :entered(monitor, true)
    }
    :leave(monitor) => {
      @monitors[monitor].leave()
      @admit_occupant(program, monitor)
      :left(monitor)
    }
    :wait(monitor, condition) => {
      @monitors[monitor].wait(condition.slot(@memory(thread)))
      @admit_occupant(program, monitor)
      return :waited(monitor)
    }
    :signal(monitor, condition) => {
      slot = condition.slot(@memory(thread))
      woken = @monitors[monitor].signal(slot, @rule, move.wakes)

      // Whoever has the monitor now goes on, whether that's the signaler or the waiter.
      @admit_occupant(program, monitor)
      return :signaled(monitor, if woken is some(waiter) { [waiter] } else { [] })
    }
    :broadcast(monitor, condition) => {
      slot = condition.slot(@memory(thread))
      woken = @monitors[monitor].broadcast(slot, @rule)
      @admit_occupant(program, monitor)
      return :signaled(monitor, woken)
    }
    :jump(_) => panic("a thread never rests on a jump")
  }

  @move_on(program, thread)
  event
}

// Runs `work`, and blames this statement for whatever goes wrong.
fn blaming<T>(source: Source, thread: Int?, work: fn() -> T fails Assertion | Fault) -> T {
  work() catch e {
    cause: Cause = match e {
      Assertion(assertion) => :assertion(assertion)
      Fault(fault) => :fault(fault)
    }

    fail Failure { cause, source, thread }
  }
}

// Moves a thread that's ready, or wakes one that waits on a condition.
pub fn State.step(edit self, program: Program, move: Move) -> Event {
  proved require @is_sound(program) and @can_make(program, move)
  claim fails == (old self).goes_wrong(program, move.thread)
  claim if fails { self == old self }
  claim if succeeds { @is_after_step(old self, program, move) }
  claim if succeeds { @is_sound(program) }
  claim if succeeds { @has_no_stray_effect(old self, program, move.thread) }
  claim if succeeds { @is_told_by(old self, program, move, result) }

  thread = move.thread
  statement = program.body_of(thread).code[@threads[thread].at]
  if statement.action is :wait(monitor, _) and @monitors[monitor].signaled.has(thread) {
    got_in = @monitors[monitor].enter_again(thread)
    if got_in { @move_on(program, thread) }
    return :entered_again(monitor, got_in)
  }

  if statement.action is :wait(monitor, _) and @monitors[monitor].condition_of(thread) is not none {
    got_in = @monitors[monitor].wake_spuriously(thread)
    if got_in { @move_on(program, thread) }
    return :woke_spuriously(monitor, got_in)
  }

  if statement.inside.any(monitor => @monitors[monitor].occupant != thread) {
    panic("only its occupant is active inside a monitor")
  }

  blaming(statement.source, thread, () => @perform(program, move, statement))
}

pub fn State.check_final_assertions(self, program: Program) {
  claim succeeds == @meets_final_assertions(program)

  for (assertion, source) in program.final_assertions {
    blaming(source, none, () => check(assertion, @memory(none)))
  }
}
