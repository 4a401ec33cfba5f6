// Why the search misses no schedule: when it ends, no step leads out of the states that it reached.
part of search

// `states` are what the keys stand for, in the same order.
spec fn lists(reached: Reached, states: [State]) -> Bool {
  reached.size == states.size
    and every at, entry in reached.entry_list() { bytes.try_decode<State>(entry.key) == states[at] }
}

spec fn are_well(program: Program, states: [State]) -> Bool {
  every state in states { state.is_sound(program) and not ends_badly(program, state) }
}

spec fn steps_into_without_options(
  program: Program,
  state: State,
  thread: Int,
  states: [State],
) -> Bool {
  state.is_sound(program)
    and state.can_move(program, thread)
    and after_step(program, state, Move { thread }) is some(next)
    and states.has(next)
}

spec fn is_explored_without_options(program: Program, state: State, states: [State]) -> Bool {
  every thread: Int {
    if state.can_move(program, thread) {
      steps_into_without_options(program, state, thread, states)
    }
  }
}

spec fn steps_into_with_options(
  program: Program,
  state: State,
  move: Move,
  states: [State],
) -> Bool {
  state.is_sound(program)
    and state.can_make(program, move)
    and after_step(program, state, move) is some(next)
    and states.has(next)
}

// This covers every move that the setting allows, whether it needs an option or not.
spec fn is_explored_with_options(
  program: Program,
  setting: Setting,
  state: State,
  states: [State],
) -> Bool {
  every move: Move {
    if state.allows(program, setting, move) {
      steps_into_with_options(program, state, move, states)
    }
  }
}

proof fn nothing_escapes(
  program: Program,
  setting: Setting,
  states: [State],
  state: State,
  schedule: [Move],
) {
  require are_well(program, states), states.has(state)
  require every each in states { is_explored_with_options(program, setting, each, states) }
  claim survives(program, setting, state, schedule)
  claim states.has(after_schedule_with_options(program, setting, state, schedule))

  move = schedule.first() else return
  if state.allows(program, setting, move) and after_step(program, state, move) is some(next) {
    nothing_escapes(program, setting, states, next, schedule[1..])
  }
}

// Fewer options allow fewer moves, so those can't lead out of the states either.
proof fn all_is_safe(
  program: Program,
  setting: Setting,
  tried: Setting,
  states: [State],
  start: State,
) {
  require tried.is_within(setting), are_well(program, states), states.has(start)
  require every each in states { is_explored_with_options(program, setting, each, states) }
  require every each in states { has_none_stuck(program, each) }
  claim is_safe(program, tried, start)

  prove every schedule: List<Move> {
    survives(program, tried, start, schedule)
      and states.has(after_schedule_with_options(program, tried, start, schedule))
  } by {
    nothing_escapes(program, tried, states, start, schedule)
  }
}

proof fn stays_among(program: Program, states: [State], state: State, schedule: [Int]) {
  require states.has(state),
    every each in states { is_explored_without_options(program, each, states) }
  claim states.has(after_schedule_without_options(program, state, schedule))

  thread = schedule.first() else return
  if after_step_without_options(program, state, thread) is some(next) {
    stays_among(program, states, next, schedule[1..])
  }
}
