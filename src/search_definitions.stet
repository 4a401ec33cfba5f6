// What it means for a program to be safe, and for a thread to be stuck. Only the search's claims
// and proofs use these, and none of them is ever run.
part of search

spec fn ends_badly(program: Program, state: State) -> Bool {
  state.is_deadlocked(program)
    or (state.has_finished(program) and not state.check_final_assertions(program) succeeds)
}

// Nothing goes wrong when these moves are made in turn, up to the first that isn't allowed.
spec fn survives(program: Program, setting: Setting, state: State, schedule: [Move]) -> Bool {
  if not state.is_sound(program) or ends_badly(program, state) { return false }
  move = schedule.first() else return true
  if not state.allows(program, setting, move) { return true }
  after_step(program, state, move) is some(next) and survives(program, setting, next, schedule[1..])
}

// The state after these moves, up to the first that isn't allowed or fails.
spec fn after_schedule_with_options(
  program: Program,
  setting: Setting,
  state: State,
  schedule: [Move],
) -> State {
  move = schedule.first() else return state
  if not state.is_sound(program) or not state.allows(program, setting, move) { return state }
  next = after_step(program, state, move) else return state
  after_schedule_with_options(program, setting, next, schedule[1..])
}

// No schedule breaks the program, or leaves a thread stuck.
spec fn is_safe(program: Program, setting: Setting, start: State) -> Bool {
  every schedule: List<Move> {
    survives(program, setting, start, schedule)
      and has_none_stuck(program, after_schedule_with_options(program, setting, start, schedule))
  }
}

// The state after a step that needs no option, since being stuck is judged by those alone. This is
// none if the thread can't move, or its step fails.
spec fn after_step_without_options(program: Program, state: State, thread: Int) -> State? {
  if not 0 <= thread < state.threads.size { return none }
  if not state.is_sound(program) or not state.can_move(program, thread) { return none }
  after_step(program, state, Move { thread })
}

// The state after these threads have moved in turn, up to the first that can't.
spec fn after_schedule_without_options(program: Program, state: State, schedule: [Int]) -> State {
  thread = schedule.first() else return state
  next = after_step_without_options(program, state, thread) else return state
  after_schedule_without_options(program, next, schedule[1..])
}

// Unlike a List in code, this has no limit on its length.
spec data AnySchedule { threads: List<Int> }

spec fn is_stuck(program: Program, state: State, thread: Int) -> Bool {
  opaque

  every schedule: AnySchedule {
    not after_schedule_without_options(program, state, schedule.threads)
      .is_getting_on(program, thread)
  }
}

spec fn has_none_stuck(program: Program, state: State) -> Bool {
  every thread: Int { not is_stuck(program, state, thread) }
}

// Some thread is stuck, and these are all that are.
spec fn are_just_the_stuck(program: Program, state: State, threads: [Int]) -> Bool {
  not threads.is_empty()
    and every thread: Int { threads.has(thread) == is_stuck(program, state, thread) }
}
