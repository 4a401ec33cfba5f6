// What's true of every state that a program reaches: its queues agree with where its threads are.
part of machine

pub spec fn State.is_sound(self, program: Program) -> Bool {
  opaque

  (every at, monitor in @monitors {
    every thread: Int {
      holds_rightly(monitor, at, thread, @statement_at(program, thread))
    }
  }) and every thread: Int { @queues_rightly(thread, @action_of(program, thread)) }
}

// A monitor's occupant is inside its block. Any other thread that's inside it waits in one of its
// queues, at a statement that could have put it there.
spec fn holds_rightly(monitor: Monitor, number: Int, thread: Int, next: Statement?) -> Bool {
  statement = next else return monitor.places(thread) == 0
  is_inside = statement.inside.has(number)
  if monitor.places(thread) == 0 { return not is_inside }
  monitor.places(thread) == 1
    and if monitor.occupant == thread {
      is_inside
    } else {
      match statement.action {
        :enter(named) => named == number and monitor.entry.has(thread)
        :signal(named, _) | :broadcast(named, _) => named == number and monitor.urgent.has(thread)
        :wait(named, _) => named == number
        else => false
      }
    }
}

// A thread waits for at most one semaphore, and only at a `down`.
spec fn State.queues_rightly(self, thread: Int, action: Action?) -> Bool {
  @times_queued(thread) <= Int(action is some(:down(_)))
}

spec fn State.times_queued(self, thread: Int) -> Int {
  @semaphores.sum(semaphore => semaphore.queue.count_of(thread))
}

// A thread is active in a monitor exactly if it's inside the block and isn't waiting to get back
// in. So only one is, a thread that has left or finished isn't, and none inside is forgotten.
pub proof fn only_the_occupant_is_active(
  state: State,
  program: Program,
  number: Size,
  thread: Int,
) {
  require state.is_sound(program), number < state.monitors.size

  spec monitor = state.monitors[number]
  spec is_inside = state.statement_at(program, thread) is some(next) and next.inside.has(number)
  spec is_waiting = monitor.blocks(thread) or monitor.signaled.has(thread)
  claim (monitor.occupant == thread) == (is_inside and not is_waiting)
}

// Every queue of the whole state is counted here. A thread that has finished is in none.
pub proof fn a_thread_is_in_at_most_one_queue(state: State, program: Program, thread: Int) {
  require state.is_sound(program)
  claim state.semaphores.sum(semaphore => semaphore.queue.count_of(thread))
      + state.monitors.sum(monitor => monitor.places(thread) - Int(monitor.occupant == thread))
    <= Int(state.statement_at(program, thread) is not none)
}
