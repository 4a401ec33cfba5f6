// Whether each thread can move, and how to tell from a step's event what that step changed.
part of machine

// One that's `waiting` is in a condition's queue, and one that's `blocked` is in any other.
pub type Status = ready | waiting | blocked | finished

pub spec fn State.status(self, program: Program, thread: Int) -> Status {
  if @is_waiting(thread) { return :waiting }
  if @is_in_a_queue(thread) { :blocked } else { @status_if_free(program, thread) }
}

spec fn State.status_if_free(self, program: Program, thread: Int) -> Status {
  if @statement_at(program, thread) is none { :finished } else { :ready }
}

// In the rest of these, `self` is the state just after the event.

// The thread that an `up` woke, or that has the monitor after it may have changed hands.
pub fn State.heir(self, event: Event) -> Int? {
  match event {
    :went_up(_, _, woken) => woken
    :left(monitor) | :waited(monitor) | :signaled(monitor, _) => @occupant_of(monitor)
    else => none
  }
}

pub spec fn State.involves(self, mover: Int, event: Event, thread: Int) -> Bool {
  thread == mover or thread == @heir(event) or (event is :signaled(_, woken) and woken.has(thread))
}

// How a thread that the event involves is held up, if it is. This takes no search of the queues.
fn State.hold_after(self, event: Event, thread: Int) -> Status? {
  match event {
    :went_down(_, _, false) | :entered(_, false) => :blocked
    :entered_again(_, false) | :woke_spuriously(_, false) => :blocked
    :signaled(monitor, _) if @rule == :hoare and @occupant_of(monitor) != thread => :blocked
    :waited(monitor) if @occupant_of(monitor) != thread => :waiting
    else => none
  }
}

// The status that the event gives a thread that it involves.
pub spec fn State.status_given(self, program: Program, event: Event, thread: Int) -> Status {
  @hold_after(event, thread) else @status_if_free(program, thread)
}

pub fn State.status_after(self, program: Program, event: Event, thread: Int) -> Status {
  claim result == @status_given(program, event, thread)

  @hold_after(event, thread) else if @is_finished(program, thread) { :finished } else { :ready }
}

// A thread that the event involves has the status that it gives, and any other keeps its own.
pub spec fn State.has_status_from(
  self,
  before: State,
  program: Program,
  mover: Int,
  event: Event,
  thread: Int,
) -> Bool {
  @status(program, thread)
    == if @involves(mover, event, thread) {
      @status_given(program, event, thread)
    } else {
      before.status(program, thread)
    }
}
