// Why a step keeps a state sound. This uses only what the step claims, and not its code.
part of machine

proof fn step_keeps_soundness(before: State, after: State, program: Program, move: Move) {
  require before.is_sound(program), before.can_make(program, move)
  require after.is_after_step(before, program, move)

  about after.is_after_step(before, program, move)
  claim after.is_sound(program)

  prove every at, monitor in after.monitors {
    every other: Int {
      holds_rightly(monitor, at, other, after.statement_at(program, other))
    }
  } by {
    step_keeps_monitor(before, after, program, move, at, other)
  }

  prove every other: Int { after.queues_rightly(other, after.action_of(program, other)) } by {
    step_keeps_semaphores(before, after, program, move, other)
  }
}

proof fn step_keeps_monitor(
  before: State,
  after: State,
  program: Program,
  move: Move,
  at: Int,
  other: Int,
) {
  require before.is_sound(program), before.can_make(program, move)
  require after.is_after_step(before, program, move)
  require 0 <= at < after.monitors.size
  claim holds_rightly(after.monitors[at], at, other, after.statement_at(program, other))

  thread = move.thread
  action = before.action_of(program, thread) else return
  was = before.monitors[at]
  now = after.monitors[at]
  prove holds_rightly(was, at, other, before.statement_at(program, other))
  prove holds_rightly(was, at, thread, before.statement_at(program, thread))
  if before.is_waiting(thread) { a_waiter_is_at_its_wait(before, program, thread) }
  if not was.blocks(thread) { unblocked_is_active_or_signaled(was, thread) }
  if 0 <= other < before.threads.size {
    passing_a_statement(program, other, before.threads[other].at, at)
  }

  if 0 <= thread < before.threads.size {
    passing_a_statement(program, thread, before.threads[thread].at, at)
  }

  if other == thread { return }
  is_through = after.lets_through(before, thread, action, other)
  if monitor_named(action) is some(named) and named == at {
    if is_through { return }

    // A bystander that stays where it is neither gains this monitor nor loses it.
    prove after.statement_at(program, other) == before.statement_at(program, other)
    prove now.places(other) == was.places(other)
    prove after.occupant_of(named) == now.occupant and before.occupant_of(named) == was.occupant
    prove action is :enter(_)
      or was.signaled.has(thread)
      or was.has_waiter(thread)
      or was.occupant == thread
    prove if was.occupant == other { now.occupant == other }
    prove if now.occupant == other { was.occupant == other }
  } else if is_through {
    // One that another monitor or a semaphore lets through wasn't at a statement of this monitor's.
    if monitor_named(action) is some(elsewhere) {
      waiter_is_admitted(before, after, program, move, elsewhere, other)
    } else {
      prove before.queues_rightly(other, before.action_of(program, other))
      prove before.action_of(program, other) is some(:down(_))
    }
  }
}

proof fn unblocked_is_active_or_signaled(monitor: Monitor, thread: Int) {
  require not monitor.blocks(thread)
  claim monitor.places(thread)
    == Int(monitor.occupant == thread) + monitor.signaled.count_of(thread)
}

// So the only step that a waiter can take is to wake, and that can't fail.
pub proof fn a_waiter_is_at_its_wait(state: State, program: Program, thread: Int) {
  require state.is_sound(program), state.is_waiting(thread)
  claim state.action_of(program, thread) is some(:wait(number, _))
    and number < state.monitors.size
    and state.monitors[number].has_waiter(thread)
  claim not state.goes_wrong(program, thread)

  at = state.monitors.find_where(monitor => monitor.has_waiter(thread)) else return
  monitor = state.monitors[at]
  a_waiter_is_nowhere_else(monitor, thread)
}

proof fn a_waiter_is_nowhere_else(monitor: Monitor, thread: Int) {
  require monitor.has_waiter(thread), monitor.places(thread) <= 1
  claim monitor.places(thread) == 1 and monitor.occupant != thread
  claim not monitor.entry.has(thread) and not monitor.urgent.has(thread)
}

// What a statement means for being inside one monitor's block, before it and after it.
proof fn passing_a_statement(program: Program, thread: Int, at: Size, monitor: Size) {
  spec code = code_of(program, thread)
  spec was_inside = inside_at(code, at).has(monitor)
  spec is_inside = inside_at(code, landing(code, at + 1)).has(monitor)
  claim if code.get(at) is some(statement) and monitor_named(statement.action) == monitor {
    was_inside == (statement.action is not :enter(_))
      and is_inside == (statement.action is not :leave(_))
  }

  claim if code.get(at) is some(statement)
      and monitor_named(statement.action) != monitor
      and statement.action is not :jump(_) {
    is_inside == was_inside
  }

  if at < code.size { jumps_stay_inside(program, thread, at + 1) }
}

proof fn jumps_stay_inside(program: Program, thread: Int, at: Size) {
  spec code = code_of(program, thread)
  claim inside_at(code, landing(code, at)) == inside_at(code, at)

  decreases max(code.size - at, 0)

  if code.get(at)?.action is some(:jump(target)) {
    if target > at { jumps_stay_inside(program, thread, target) }
  }
}

proof fn step_keeps_semaphores(
  before: State,
  after: State,
  program: Program,
  move: Move,
  other: Int,
) {
  require before.is_sound(program), before.can_make(program, move)
  require after.is_after_step(before, program, move)
  claim after.queues_rightly(other, after.action_of(program, other))

  thread = move.thread
  action = before.action_of(program, thread) else return
  had = before.times_queued(other)
  has = after.times_queued(other)
  is_through = after.lets_through(before, thread, action, other)
  if before.is_waiting(thread) { a_waiter_is_at_its_wait(before, program, thread) }

  // Count its places in the queues, by what the statement is.
  if action is :down(reference) | :up(reference)
      and before.slot_of(thread, reference) is some(slot) {
    was = before.semaphores[slot]
    now = after.semaphores[slot]
    prove after.semaphores == before.semaphores.with_item_at(slot, now)
    prove has == had - was.queue.count_of(other) + now.queue.count_of(other)
    if action is :down(_) {
      prove has == had + Int(other == thread and not is_through)
    } else {
      prove has == had - Int(was.queue.first() == other)
    }
  } else {
    prove has == had
    if other != thread and is_through and monitor_named(action) is some(monitor) {
      waiter_is_admitted(before, after, program, move, monitor, other)
    }
  }

  // A thread that has moved is in no queue, and any other is at the same statement.
  prove has == 0 or after.action_of(program, other) == before.action_of(program, other)
}

// A bystander that's given a monitor was waiting at one of that monitor's statements.
proof fn waiter_is_admitted(
  before: State,
  after: State,
  program: Program,
  move: Move,
  monitor: Size,
  other: Int,
) {
  require before.is_sound(program), before.can_make(program, move)
  require after.is_after_step(before, program, move)
  require other != move.thread
  require before.action_of(program, move.thread) is some(action)
    and monitor_named(action) == monitor
    and after.lets_through(before, move.thread, action, other)
  claim before.action_of(program, other) is some(its) and monitor_named(its) == monitor

  was = before.monitors[monitor]
  now = after.monitors[monitor]
  prove holds_rightly(was, monitor, other, before.statement_at(program, other))
  prove now.places(other) == was.places(other)
  prove was.occupant != other
}
