// Runs a program under one schedule.
import random
import ./machine { Event, Failure, Move, State }
import ./program { Program, Source }
import ./roster { Roster, counts_those_that_can_move }
import ./schedule { Schedule }
import ./setting { Setting }

// The chosen threads move first. Then the seed picks, and with no seed the run stops.
pub data Plan { chosen: Schedule = Schedule.of([]), seed: Int? = none, max_steps: Size? = none }
pub data Step { number: Int, move: Move, source: Source, event: Event }

pub type Ending =
  | finished
  | deadlocked
  | failed(Failure)
  | out_of_schedule
  | out_of_steps
  | cannot_move(thread: Int)
  | cannot_wake(thread: Int, waiter: Int)

// A step that fails is counted.
pub data Outcome { ending: Ending, steps: Int, state: State }

pub fn run<E>(
  program: Program,
  setting: Setting,
  plan: Plan,
  watch: fn(Step, State) fails E,
) -> Outcome {
  claim if succeeds {
    result.state.is_sound(program) and result.state.rule == setting.rule
  }

  // Deadlock is declared exactly when the run has reached one, even if it's also out of steps.
  claim if succeeds {
    (result.ending is :deadlocked) == result.state.is_deadlocked(program)
  }

  claim if succeeds and result.ending is :finished { result.state.has_finished(program) }
  claim if succeeds and result.state.has_finished(program) {
    (result.ending is :failed(_)) == not result.state.meets_final_assertions(program)
  }

  // No waiter is passed over, or wakes with no signal, unless the option for that was given.
  claim before State.step(from, _, made) { from.allows(program, setting, made) }

  // A step that goes wrong ends the run as a failure, and no failure is made up.
  claim before State.step { State.step never failed }
  claim if succeeds and State.step failed { result.ending is :failed(_) }
  claim if succeeds and result.ending is :failed(_) { result.state.can_fail(program) }

  var state = State(program, setting.rule), steps = 0, rng = plan.seed.map(seed => random.new(seed))
  var schedule = copy plan.chosen, roster = Roster(program, setting, state)
  loop {
    // This is what `step` needs.
    invariant state.is_sound(program)
    invariant roster.setting == setting and roster.is_up_to_date(program, state)

    chosen = schedule.next()
    proof counts_those_that_can_move(roster, program, state)
    if roster.ready_count == 0 {
      if state.standing(program) is :deadlocked {
        return Outcome { ending: :deadlocked, steps, state }
      }

      state.check_final_assertions(program) catch failure {
        return Outcome { ending: :failed(failure), steps, state }
      }

      ending: Ending = if chosen is some(move) { :cannot_move(move.thread) } else { :finished }
      return Outcome { ending, steps, state }
    }

    if steps == plan.max_steps { return Outcome { ending: :out_of_steps, steps, state } }
    move = chosen else {
      edit picker = rng else return Outcome { ending: :out_of_schedule, steps, state }
      thread = roster.movers.slot_at(picker.below(roster.movers.total))
      waiters = state.wakeable(program, setting, thread)

      // Drawing a number when there's no choice would change what every seed does.
      Move { thread, wakes: if waiters.size > 1 { picker.choice(waiters) } else { none } }
    }

    if not roster.may_choose(move.thread) {
      return Outcome { ending: :cannot_move(move.thread), steps, state }
    }

    if move.wakes is some(waiter)
        and not state.wakeable(program, setting, move.thread).has(waiter) {
      return Outcome { ending: :cannot_wake(move.thread, waiter), steps, state }
    }

    proof if state.is_waiting(move.thread) {
      machine.a_waiter_is_at_its_wait(state, program, move.thread)
    }

    spec before = state
    steps += 1
    source = state.statement_of(program, move.thread).source
    event = state.step(program, move) catch failure {
      return Outcome { ending: :failed(failure), steps, state }
    }

    prove every thread: Int {
      state.has_status_from(before, program, move.thread, event, thread)
    } by {
      machine.event_tells_status(before, state, program, move, event, thread)
    }

    roster.update(program, state, move.thread, event)
    watch(Step { number: steps, move, source, event }, state)
  }
}

pub fn run_unwatched(program: Program, setting: Setting, plan: Plan) -> Outcome {
  run(program, setting, plan, (_, _) => {})
}
