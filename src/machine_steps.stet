// What one step may do to the semaphores, the monitors and the other threads. In each of these,
// `self` is the state after `thread` has taken a step from `before`.
part of machine

spec fn State.action_of(self, program: Program, thread: Int) -> Action? {
  (try @statement_at(program, thread)).action
}

// This is none for a thread that has finished, and for a number that isn't a thread's.
spec fn State.statement_at(self, program: Program, thread: Int) -> Statement? {
  code_of(program, thread).get((try @threads.get(thread)).at)
}

spec fn code_of(program: Program, thread: Int) -> [Statement] {
  number = program.threads.get(thread)?.body else return []
  body = program.bodies.get(number) else return []
  body.code
}

// The semaphore or the condition that a statement names, once its index is worked out.
fn State.slot_of(self, thread: Int, reference: Reference) -> Size? {
  reference.slot(@memory(thread)) catch _ { none }
}

spec fn differs_only_at<T: Exact + Equal>(after: [T], before: [T], at: Int) -> Bool {
  0 <= at < after.size == before.size
    and every other, item in after { other == at or item == before[other] }
}

// A semaphore is changed only by a `down` or an `up` that names it.
spec fn State.semaphores_follow(self, before: State, thread: Int, action: Action) -> Bool {
  match action {
    :down(reference) => before.slot_of(thread, reference) is some(slot)
      and differs_only_at(@semaphores, before.semaphores, slot)
      and @semaphores[slot].is_after_down(before.semaphores[slot], thread)
    :up(reference) => before.slot_of(thread, reference) is some(slot)
      and differs_only_at(@semaphores, before.semaphores, slot)
      and @semaphores[slot].is_after_up(before.semaphores[slot])
    else => @semaphores == before.semaphores
  }
}

spec fn monitor_named(action: Action) -> Size? {
  match action {
    :enter(monitor) | :leave(monitor) => monitor
    :wait(monitor, _) | :signal(monitor, _) | :broadcast(monitor, _) => monitor
    else => none
  }
}

// A monitor is changed only by a statement that names it, and under the rule that was chosen.
spec fn State.monitors_follow(self, before: State, thread: Int, action: Action) -> Bool {
  monitor = monitor_named(action) else return @monitors == before.monitors
  if not differs_only_at(@monitors, before.monitors, monitor) { return false }
  now = @monitors[monitor]
  was = before.monitors[monitor]
  match action {
    :enter(_) => now.is_after_enter(was, thread)
    :wait(_, _) if was.signaled.has(thread) => now.is_after_enter_again(was, thread)
    :wait(_, condition) =>
      before.slot_of(thread, condition) is some(slot) and now.is_after_wait(was, slot)
    :signal(_, condition) => before.slot_of(thread, condition) is some(slot)
      and was.conditions.get(slot) is some(waiters)
      and now.is_after_waking(was, slot, waiters[..min(waiters.size, 1)], before.rule)
    :broadcast(_, condition) => before.slot_of(thread, condition) is some(slot)
      and was.conditions.get(slot) is some(waiters)
      and now.is_after_waking(was, slot, waiters, before.rule)
    else => now.is_after_leave(was)
  }
}
