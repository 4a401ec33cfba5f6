// Runs a program under one schedule.
import random
import ./machine { Event, Failure, Move, State }
import ./program { Program, Source }
import ./roster { Roster, counts_those_that_can_move }
import ./schedule { Schedule }
import ./setting { Setting }

// The chosen threads move first. Then the seed picks, and with no seed the run stops.
pub data Plan { chosen: Schedule = Schedule.of([]), seed: Int? = none, max_steps: Size? = none }
pub data Step { number: Int, move: Move, source: Source, event: Event }

pub type Ending =
  | finished
  | deadlocked
  | failed(Failure)
  | out_of_schedule
  | out_of_steps
  | cannot_move(thread: Int)
  | cannot_wake(thread: Int, waiter: Int)

// What an ending counts as, for a search and for the exit code.
pub type EndingKind = finished | broken | refused | stopped

pub fn Ending.kind(self) -> EndingKind {
  match self {
    :finished => :finished
    :deadlocked | :failed(_) => :broken
    :cannot_move(_) | :cannot_wake(_, _) => :refused
    :out_of_schedule | :out_of_steps => :stopped
  }
}

// A step that fails is counted.
pub data Outcome { ending: Ending, steps: Int, state: State }

pub fn run<E>(
  program: Program,
  setting: Setting,
  plan: Plan,
  watch: fn(Step, State) fails E,
) -> Outcome {
  claim if succeeds {
    result.state.is_sound(program) and result.state.rule == setting.rule
  }

  // Deadlock is declared exactly when the run has reached one, even if it's also out of steps.
  claim if succeeds {
    (result.ending is :deadlocked) == result.state.is_deadlocked(program)
  }

  claim if succeeds and result.ending is :finished { result.state.has_finished(program) }
  claim if succeeds and result.state.has_finished(program) {
    (result.ending is :failed(_)) == not result.state.meets_final_assertions(program)
  }

  // No waiter is passed over, or wakes with no signal, unless the option for that was given.
  claim before State.step(from, _, made) { from.allows(program, setting, made) }

  // A step that goes wrong ends the run as a failure, and no failure is made up.
  claim before State.step { State.step never failed }
  claim if succeeds and State.step failed { result.ending is :failed(_) }
  claim if succeeds and result.ending is :failed(_) { result.state.can_fail(program) }

  var state = State(program, setting.rule), steps = 0, rng = plan.seed.map(seed => random.new(seed))
  var schedule = copy plan.chosen, roster = Roster(program, setting, state)
  loop {
    // This is what `take_step` needs.
    invariant state.is_sound(program)
    invariant roster.setting == setting and roster.is_up_to_date(program, state)

    chosen = schedule.next()
    proof counts_those_that_can_move(roster, program, state)
    if roster.ready_count == 0 {
      return Outcome { ending: ending_at_rest(program, state, chosen), steps, state }
    }

    if steps == plan.max_steps { return Outcome { ending: :out_of_steps, steps, state } }
    move = chosen else {
      edit picker = rng else return Outcome { ending: :out_of_schedule, steps, state }
      draw_move(program, state, roster, edit picker)
    }

    if refusal(program, state, roster, move) is some(ending) {
      return Outcome { ending, steps, state }
    }

    steps += 1
    source = state.statement_of(program, move.thread).source
    event = take_step(program, edit state, edit roster, move) catch failure {
      return Outcome { ending: :failed(failure), steps, state }
    }

    watch(Step { number: steps, move, source, event }, state)
  }
}

pub fn run_unwatched(program: Program, setting: Setting, plan: Plan) -> Outcome {
  run(program, setting, plan, (_, _) => {})
}

// How a run ends once no thread is ready. `chosen` is the schedule's next move, if it has one.
fn ending_at_rest(program: Program, state: State, chosen: Move?) -> Ending {
  if state.standing(program) is :deadlocked { return :deadlocked }
  state.check_final_assertions(program) catch failure { return :failed(failure) }
  if chosen is some(move) { :cannot_move(move.thread) } else { :finished }
}

// This and the next two are inline because calling them makes a long run about 5% slower.
inline fn draw_move(program: Program, state: State, roster: Roster, edit rng: random.Rng) -> Move {
  thread = roster.movers.slot_at(rng.below(roster.movers.total))
  waiters = state.wakeable(program, roster.setting, thread)

  // Drawing a number when there's no choice would change what every seed does.
  Move { thread, wakes: if waiters.size > 1 { rng.choice(waiters) } else { none } }
}

// Why a move can't be made, or none if it can.
inline fn refusal(program: Program, state: State, roster: Roster, move: Move) -> Ending? {
  proved require state.is_sound(program) and roster.is_up_to_date(program, state)
  claim if result is none { state.allows(program, roster.setting, move) }

  if not roster.may_choose(move.thread) { return :cannot_move(move.thread) }
  waiter = move.wakes else return none
  if state.wakeable(program, roster.setting, move.thread).has(waiter) { return none }
  :cannot_wake(move.thread, waiter)
}

// Takes a step, and keeps the roster up to date with it.
inline fn take_step(program: Program, edit state: State, edit roster: Roster, move: Move) -> Event {
  proved require state.is_sound(program) and state.can_make(program, move)
  proved require roster.is_up_to_date(program, state)
  claim state.is_sound(program) and state.rule == (old state).rule
  claim if succeeds { roster.is_up_to_date(program, state) }

  proof if state.is_waiting(move.thread) {
    machine.a_waiter_is_at_its_wait(state, program, move.thread)
  }

  spec before = state
  event = state.step(program, move)
  roster.update(program, state, move.thread, event)
  prove every thread, status in roster.statuses { status == state.status(program, thread) } by {
    machine.event_tells_status(before, state, program, move, event, thread)
    cases state.involves(move.thread, event, thread)
  }

  event
}
