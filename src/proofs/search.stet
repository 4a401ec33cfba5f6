// Why the search misses no schedule: when it ends, no step leads out of the states that it reached.
part of search

// `states` are what the keys stand for, in the same order.
spec fn lists(reached: Reached, states: [State]) -> Bool {
  reached.size == states.size
    and every at, entry in reached.entry_list() { bytes.try_decode<State>(entry.key) == states[at] }
}

spec fn are_well(program: Program, states: [State]) -> Bool {
  every state in states { state.is_sound(program) and not ends_badly(program, state) }
}

spec fn steps_into(program: Program, state: State, thread: Int, states: [State]) -> Bool {
  state.is_sound(program)
    and state.can_move(program, thread)
    and after_step(program, state, Move { thread }) is some(next)
    and states.has(next)
}

spec fn is_explored(program: Program, state: State, states: [State]) -> Bool {
  every thread: Int {
    if state.can_move(program, thread) { steps_into(program, state, thread, states) }
  }
}

proof fn nothing_escapes(program: Program, states: [State], state: State, schedule: [Int]) {
  require are_well(program, states), states.has(state)
  require every each in states { is_explored(program, each, states) }
  claim survives(program, state, schedule)

  thread = schedule.first() else return
  if state.can_move(program, thread) and after_step(program, state, Move { thread }) is some(next) {
    nothing_escapes(program, states, next, schedule[1..])
  }
}

proof fn stays_among(program: Program, states: [State], state: State, schedule: [Int]) {
  require states.has(state), every each in states { is_explored(program, each, states) }
  claim states.has(after_schedule(program, state, schedule))

  thread = schedule.first() else return
  if successor(program, state, thread) is some(next) {
    stays_among(program, states, next, schedule[1..])
  }
}
