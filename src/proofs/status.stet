// Why a step's event is enough to tell every thread's status. This uses only what the step claims.
part of machine

// The event says truly what kind of step it was, and who was let through or woken.
spec fn State.is_told_by(self, before: State, program: Program, move: Move, event: Event) -> Bool {
  thread = move.thread
  action = before.action_of(program, thread) else return false
  match event {
    :went_down(_, _, got_through) =>
      action is :down(_) and got_through == @lets_through(before, thread, action, thread)
    :went_up(_, _, woken) => action is :up(named)
      and before.semaphore_named(thread, named) is some(semaphore)
      and woken == semaphore.queue.first()
    :entered(monitor, got_in) =>
      action == :enter(monitor) and got_in == (before.occupant_of(monitor) is none)
    :entered_again(monitor, got_in) | :woke_spuriously(monitor, got_in) => action is :wait(named, _)
      and named == monitor
      and before.occupant_of(monitor) != thread
      and got_in == (before.occupant_of(monitor) is none)
    :left(monitor) => action == :leave(monitor)
    :waited(monitor) =>
      action is :wait(named, _) and named == monitor and before.occupant_of(monitor) == thread
    :signaled(monitor, woken) => action is :signal(named, condition) | :broadcast(named, condition)
      and named == monitor
      and before.slot_of(thread, condition) is some(slot)
      and before.monitors.get(monitor) is some(was)
      and was.conditions.get(slot) is some(waiters)
      and if action is :signal(_, _) {
        woken.size <= 1 and woken.first() == (move.wakes else waiters.first())
      } else {
        woken == waiters
      }
    else => action is not (:down(_) | :up(_)) and monitor_named(action) is none
  }
}

pub proof fn event_tells_status(
  before: State,
  after: State,
  program: Program,
  move: Move,
  event: Event,
  other: Int,
) {
  require before.is_sound(program), before.can_make(program, move), after.is_sound(program)
  require after.is_after_step(before, program, move), after.is_told_by(before, program, move, event)
  claim after.has_status_from(before, program, move.thread, event, other)

  thread = move.thread
  action = before.action_of(program, thread) else return
  if before.is_waiting(thread) { a_waiter_is_at_its_wait(before, program, thread) }
  if monitor_named(action) is some(number) {
    monitor_step_tells_status(before, after, program, move, event, other, number)
  } else if action is :down(_) | :up(_) {
    semaphore_step_tells_status(before, after, program, move, event, other)
  }
}

proof fn semaphore_step_tells_status(
  before: State,
  after: State,
  program: Program,
  move: Move,
  event: Event,
  other: Int,
) {
  require before.is_sound(program), before.can_move(program, move.thread)
  require after.is_after_step(before, program, move), after.is_told_by(before, program, move, event)
  require before.action_of(program, move.thread) is some(:down(_) | :up(_))
  claim after.has_status_from(before, program, move.thread, event, other)

  thread = move.thread
  some(:down(named) | :up(named)) = before.action_of(program, thread) else return
  slot = before.slot_of(thread, named) else return
  now = after.semaphores[slot]
  prove event is :went_down(_, _, _) | :went_up(_, _, _)

  // A waiter that's woken was in this queue just once, and in no other.
  if other != thread and after.heir(event) == other {
    only_a_semaphore_holds(before, program, other, slot)
    prove not now.queue.has(other)
  }
}

proof fn only_a_semaphore_holds(state: State, program: Program, thread: Int, slot: Size) {
  require state.is_sound(program)
  require slot < state.semaphores.size and state.semaphores[slot].queue.has(thread)
  claim every at, semaphore in state.semaphores {
    semaphore.queue.count_of(thread) == Int(at == slot)
  }

  claim every monitor in state.monitors { not monitor.blocks(thread) }

  queued_at_its_statement(state, program, thread)
}

// A thread can only be in a queue that its statement could have put it in.
proof fn queued_at_its_statement(state: State, program: Program, thread: Int) {
  require state.is_sound(program)

  spec action = state.action_of(program, thread)
  claim action is some(:down(_))
    or every semaphore in state.semaphores { not semaphore.queue.has(thread) }
  claim every at, monitor in state.monitors {
    if monitor.blocks(thread) { action is some(its) and monitor_named(its) == at }
  } by {
    prove holds_rightly(monitor, at, thread, state.statement_at(program, thread))
  }
}

proof fn in_one_place(monitor: Monitor, thread: Int) {
  require monitor.places(thread) <= 1
  claim monitor.places(thread)
    == Int(monitor.occupant == thread)
      + Int(monitor.entry.has(thread))
      + Int(monitor.urgent.has(thread))
      + Int(monitor.signaled.has(thread))
      + Int(monitor.has_waiter(thread))
}

proof fn monitor_step_tells_status(
  before: State,
  after: State,
  program: Program,
  move: Move,
  event: Event,
  other: Int,
  number: Size,
) {
  require before.is_sound(program), before.can_make(program, move), after.is_sound(program)
  require after.is_after_step(before, program, move), after.is_told_by(before, program, move, event)
  require before.action_of(program, move.thread) is some(its) and monitor_named(its) == number
  claim after.has_status_from(before, program, move.thread, event, other)

  thread = move.thread
  action = before.action_of(program, thread) else return
  was = before.monitors[number]
  now = after.monitors[number]
  prove holds_rightly(was, number, thread, before.statement_at(program, thread))
  prove holds_rightly(was, number, other, before.statement_at(program, other))
  prove holds_rightly(now, number, other, after.statement_at(program, other))
  in_one_place(was, thread)
  in_one_place(was, other)
  in_one_place(now, other)
  if before.is_waiting(thread) { a_waiter_is_at_its_wait(before, program, thread) }
  passing_a_statement(program, thread, before.threads[thread].at, number)
  prove not was.entry.has(thread) and not was.urgent.has(thread)
  prove was.places(thread) == Int(action is not :enter(_))
  prove action is :enter(_) | :wait(_, _) or was.occupant == thread
  prove after.semaphores == before.semaphores
  prove differs_only_at(after.monitors, before.monitors, number)
  if after.involves(thread, event, other) {
    // It's at one of this monitor's statements, so no other queue holds it.
    prove other == thread or (was.places(other) == 1 and was.occupant != other) by { cases event }
    prove before.action_of(program, other) is some(theirs) and monitor_named(theirs) == number
    queued_at_its_statement(before, program, other)
    prove after.is_waiting(other) == now.has_waiter(other)
    prove after.is_in_a_queue(other) == now.blocks(other)
    prove now.has_waiter(other) == (after.hold_after(event, other) == :waiting) by { cases event }
    prove now.blocks(other) == (after.hold_after(event, other) is not none) by { cases event }
  } else {
    // A bystander is in the same place as before.
    prove now.places(other) == was.places(other)
    prove (now.occupant == other) == (was.occupant == other) by { cases event }
    prove now.signaled.has(other) == was.signaled.has(other) by { cases event }
    prove now.entry.has(other) == was.entry.has(other) by { cases event }
    prove now.urgent.has(other) == was.urgent.has(other) by { cases event }
    prove now.has_waiter(other) == was.has_waiter(other)
    prove after.is_waiting(other) == before.is_waiting(other)
    prove after.is_in_a_queue(other) == before.is_in_a_queue(other)
    prove after.statement_at(program, other) == before.statement_at(program, other)
  }
}
