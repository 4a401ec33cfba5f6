// Keeps track of the threads that a run may choose, so that no step has to look at them all.
//
// `State.standing` and `State.movers` work out the same from any one state, by looking at every
// thread. A roster is quicker only because it follows one run from its start, step by step. The
// search goes from one stored state to another, and would have to store a roster with each. The
// trace prints every queue at each step, so a roster would save it little.
import ./machine { Event, State, Status }
import ./program { Program }
import ./setting { Setting }
import ./tally { Tally }

pub type Roster {
  pub readonly setting: Setting,
  pub readonly statuses: List<Status>,
  pub readonly ready_count: Int = 0,
  pub readonly movers: Tally,  // This counts 1 for each thread that may be chosen.
}
  claim @ready_count == @statuses.count(status => status == :ready)

pub spec fn Roster.is_up_to_date(self, program: Program, state: State) -> Bool {
  @statuses.size == state.threads.size
    and every thread, status in @statuses { status == state.status(program, thread) }
}

pub fn Roster.new(program: Program, setting: Setting, start: State) -> Roster {
  proved require every thread: Int { start.status(program, thread) is :ready | :finished }
  claim result.setting == setting and result.is_up_to_date(program, start)

  size = start.threads.size
  var roster = Roster { setting, statuses: List.filled(size, Status.finished), movers: Tally(size) }
  for thread in 0..size {
    invariant roster.setting == setting and roster.statuses.size == size
    invariant every other, status in roster.statuses {
      status == if other < thread { start.status(program, other) } else { :finished }
    }

    if not start.is_finished(program, thread) { roster.set(thread, :ready) }
  }

  roster
}

pub fn Roster.may_choose(self, thread: Int) -> Bool {
  @statuses[thread] == :ready or (@setting.spurious and @statuses[thread] == :waiting)
}

fn Roster.set(edit self, thread: Int, status: Status) {
  was_mover = @may_choose(thread)
  @ready_count += Int(status == :ready) - Int(@statuses[thread] == :ready)
  @statuses[thread] = status
  if @may_choose(thread) != was_mover {
    @movers.add(thread, if was_mover { -1 } else { 1 })
  }
}

// `state` is the one after the mover's step.
pub fn Roster.update(edit self, program: Program, state: State, mover: Int, event: Event) {
  claim @setting == old @setting and @statuses.size == (old @statuses).size
  claim every thread, status in @statuses {
    status
      == if state.involves(mover, event, thread) {
        state.status_given(program, event, thread)
      } else {
        (old @statuses)[thread]
      }
  }

  @set(mover, state.status_after(program, event, mover))
  if state.heir(event) is some(heir) { @set(heir, state.status_after(program, event, heir)) }
  if event is :signaled(_, woken) {
    for waiter in woken { @set(waiter, state.status_after(program, event, waiter)) }
  }
}

pub proof fn counts_those_that_can_move(roster: Roster, program: Program, state: State) {
  require roster.is_up_to_date(program, state)
  claim (roster.ready_count == 0) == (state.has_finished(program) or state.is_deadlocked(program))
}
