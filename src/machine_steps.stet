// What one step may do to the semaphores, the monitors and the other threads. Only claims use
// these. In each method, `self` is the state after a thread has taken a step from `before`.
part of machine

pub spec fn State.is_after_step(self, before: State, program: Program, move: Move) -> Bool {
  thread = move.thread
  before.action_of(program, thread) is some(action)
    and @rule == before.rule
    and @semaphores_follow(before, thread, action)
    and @monitors_follow(before, move, action)
    and @threads_follow(before, program, thread, action)
}

spec fn differs_only_at<T: Exact + Equal>(after: [T], before: [T], at: Int) -> Bool {
  0 <= at < after.size == before.size
    and every other, item in after { other == at or item == before[other] }
}

// A semaphore is changed only by a `down` or an `up` that names it.
spec fn State.semaphores_follow(self, before: State, thread: Int, action: Action) -> Bool {
  match action {
    :down(reference) => before.slot_of(thread, reference) is some(slot)
      and differs_only_at(@semaphores, before.semaphores, slot)
      and @semaphores[slot].is_after_down(before.semaphores[slot], thread)
    :up(reference) => before.slot_of(thread, reference) is some(slot)
      and differs_only_at(@semaphores, before.semaphores, slot)
      and @semaphores[slot].is_after_up(before.semaphores[slot])
    else => @semaphores == before.semaphores
  }
}

spec fn monitor_named(action: Action) -> Size? {
  match action {
    :enter(monitor) | :leave(monitor) => monitor
    :wait(monitor, _) | :signal(monitor, _) | :broadcast(monitor, _) => monitor
    else => none
  }
}

// A monitor gains a thread only by `enter`, and loses one only by `leave`.
spec fn keeps_its_threads(now: Monitor, was: Monitor, thread: Int, action: Action) -> Bool {
  change = Int(action is :enter(_)) - Int(action is :leave(_))
  every other: Int {
    now.places(other) == was.places(other) + if other == thread { change } else { 0 }
  }
}

// A monitor is changed only by a statement that names it, and under the rule that was chosen.
spec fn State.monitors_follow(self, before: State, move: Move, action: Action) -> Bool {
  thread = move.thread
  monitor = monitor_named(action) else return @monitors == before.monitors
  if not differs_only_at(@monitors, before.monitors, monitor) { return false }
  now = @monitors[monitor]
  was = before.monitors[monitor]
  keeps_its_threads(now, was, thread, action) and match action {
    :enter(_) => now.is_after_enter(was, thread)
    :wait(_, _) if was.signaled.has(thread) => now.is_after_enter_again(was, thread)
    :wait(_, _) if was.has_waiter(thread) => now.is_after_spurious_wake(was, thread)
    :wait(_, condition) =>
      before.slot_of(thread, condition) is some(slot) and now.is_after_wait(was, slot)
    :signal(_, condition) => before.slot_of(thread, condition) is some(slot)
      and now.is_after_signal(was, slot, move.wakes, before.rule)
    :broadcast(_, condition) => before.slot_of(thread, condition) is some(slot)
      and now.is_after_broadcast(was, slot, before.rule)
    else => now.is_after_leave(was)
  }
}

// Whether the step takes `other` past a statement on a semaphore or a monitor.
spec fn State.lets_through(self, before: State, thread: Int, action: Action, other: Int) -> Bool {
  match action {
    :down(reference) => other == thread
      and before.semaphore_named(thread, reference) is some(semaphore)
      and semaphore.count > 0
    :up(reference) => other == thread
      or (before.semaphore_named(thread, reference) is some(semaphore)
        and semaphore.queue.first() == other)
    :leave(monitor) => other == thread or @occupant_of(monitor) == other
    :enter(monitor) | :wait(monitor, _) | :signal(monitor, _) | :broadcast(monitor, _) =>
      @occupant_of(monitor) == other and (other == thread or before.occupant_of(monitor) != other)
    else => false
  }
}

// Where a thread comes to rest, once it has followed any jumps. None follows a jump back.
spec fn landing(code: [Statement], at: Int) -> Int {
  claim result == at or 0 <= result <= Int.max_value()
  decreases max(code.size - at, 0)

  some(:jump(target)) = code.get(at)?.action else return at
  if target > at { landing(code, target) } else { target }
}

// A thread that's let through goes to its next statement. One that blocks stays where it is, and so
// does every bystander. No other statement takes a thread into a monitor's block or out of one.
spec fn State.threads_follow(
  self,
  before: State,
  program: Program,
  thread: Int,
  action: Action,
) -> Bool {
  @threads.size == before.threads.size and every other, now in @threads {
    was = before.threads[other]
    code = code_of(program, other)
    if @lets_through(before, thread, action, other) {
      now.at == landing(code, was.at + 1)
        and now.locals == was.locals
        and now.pending == was.pending
    } else if other != thread or action is :down(_) or monitor_named(action) is not none {
      now == was
    } else {
      inside_at(code, now.at) == inside_at(code, was.at)
    }
  }
}

// Only an assignment changes a variable that threads share. An assertion just goes on to the next
// statement, and a break just skips ahead and forgets which turn its `repeat` was in.
spec fn State.has_no_stray_effect(self, before: State, program: Program, thread: Int) -> Bool {
  match before.action_of(program, thread) {
    some(:assign(_, _) | :update(_, _)) => true
    some(:assertion(_)) => @shared == before.shared
      and before.threads.get(thread) is some(was)
      and @threads.get(thread) is some(now)
      and now.at == landing(code_of(program, thread), was.at + 1)
      and now.locals == was.locals
    some(:exit_loop(counter, target)) => @shared == before.shared
      and before.threads.get(thread) is some(was)
      and @threads.get(thread) is some(now)
      and now.at == landing(code_of(program, thread), target)
      and if counter is some(slot) {
        differs_only_at(now.locals, was.locals, slot) and now.locals[slot] == 0
      } else {
        now.locals == was.locals
      }
    else => @shared == before.shared
  }
}
