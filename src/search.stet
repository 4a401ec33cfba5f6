// Looks through every schedule of a program for one that breaks it. The words that its claims use,
// such as `is_safe`, are in search_definitions.stet.
part search_definitions, search_stuck, proofs/search, proofs/stuck

import bytes
import ./machine { Move, State }
import ./program { Program }
import ./runner { Plan }
import ./schedule { Schedule }
import ./setting { Setting }

pub type Verdict =
  | safe(states: Size, can_finish: Bool)
  | broken(Plan)
  | stuck(Plan, threads: List<Int>)
  | undecided(states: Size)

// What a verdict counts as, for the conclusion and the exit code.
pub type Grade = safe | broken | undecided

pub fn Verdict.grade(self) -> Grade {
  match self {
    :safe(_, _) => :safe
    :broken(_) | :stuck(_, _) => :broken
    :undecided(_) => :undecided
  }
}

// About what a state takes in memory, besides its own bytes.
const bytes_per_entry = 100

pub const steps_per_seed = 5000

// A round of seeds takes about as many steps as the search reached states. A large program gets
// fewer, as it's slow to start afresh for each seed.
pub fn seed_count(states: Size) -> Int { states.ceil_div(steps_per_seed) }

// The step that first led to a state, from the one at position `from`.
data Origin { from: Size, move: Move }

// The states that have been reached, in order, so this is also the search's queue. Whole states are
// compared, and not hashes, so none is skipped by mistake.
type Reached = Map<List<u8>, Origin?>

fn state_at(reached: Reached, at: Size) -> State {
  bytes.try_decode<State>(reached.key_at(at)) else panic("a state reads back")
}

// Of two schedules that are as short, the one that switches threads less is easier to follow. A
// plain signal comes first, so one that names the longest waiter never reaches a new state.
fn moves_in_order(
  program: Program,
  setting: Setting,
  state: State,
  take ready: List<Int>,
  previous: Int?,
) -> List<Move> {
  proved require every thread: Int { ready.has(thread) == state.can_move(program, thread) }
  claim every move: Move { result.has(move) == state.allows(program, setting, move) }

  threads = state.movers(setting, ready).sorted_by(each => each != previous)
  var moves = List<Move>()
  for done, thread in threads {
    invariant every move: Move {
      moves.has(move) == (threads[..done].has(move.thread) and state.allows(program, setting, move))
    }

    moves.push(Move { thread })
    moves.append(state.wakeable(program, setting, thread)
      .map(waiter => Move { thread, wakes: waiter }))
  }

  moves
}

fn replay_of(reached: Reached, last: Origin?) -> Plan {
  var moves = List<Move>(), step = last
  while step is some(origin) {
    moves.push(origin.move)
    step = reached.value_at(origin.from)
  }

  Plan { chosen: Schedule.of(moves.reversed()) }
}

// This is none if the step fails.
fn after_step(program: Program, state: State, move: Move) -> State? {
  proved require state.is_sound(program) and state.can_make(program, move)
  claim (result is none) == state.goes_wrong(program, move.thread)
  claim if result is some(next) {
    next.is_after_step(state, program, move) and next.is_sound(program)
  }

  var next = copy state
  _ = next.step(program, move) catch _ { return none }
  next
}

fn is_bad_ending(program: Program, state: State) -> Bool {
  claim result == ends_badly(program, state)

  match state.standing(program) {
    :running(_) => false
    :deadlocked => true
    :finished => {
      state.check_final_assertions(program) catch _ { return true }
      false
    }
  }
}

// Goes breadth first, so a schedule that it finds is as short as any.
fn try_every_schedule(program: Program, setting: Setting, max_bytes: Int) -> Verdict {
  claim if result is :safe(_, _) {
    every tried: Setting {
      if tried.is_within(setting) { is_safe(program, tried, State(program, setting.rule)) }
    }
  }

  claim if result is :stuck(plan, threads) {
    are_just_the_stuck(program, runner.run_unwatched(program, setting, plan).state, threads)
  }

  start = State(program, setting.rule)
  if is_bad_ending(program, start) { return :broken(Plan {}) }
  var reached: Reached = Map(), from = 0, used_bytes = 0, can_finish = false
  reached[bytes.encode(start)] = none
  spec var states: List<State> = [start]
  while from < reached.size {
    invariant 0 <= from <= states.size and states.has(start)
    invariant lists(reached, states) and are_well(program, states)
    invariant every at in 0..from {
      is_explored_with_options(program, setting, states[at], states)
    }

    state = state_at(reached, from)
    ready = state.ready_threads(program)

    // This can't be a deadlock, since reaching one ends the search.
    if ready.is_empty() { can_finish = true }

    previous = reached.value_at(from)?.move.thread
    in_order = moves_in_order(program, setting, state, ready, previous)
    for done, move in in_order {
      invariant from < states.size and states[from] == state and states.has(start)
      invariant lists(reached, states) and are_well(program, states)
      invariant every at in 0..from {
        is_explored_with_options(program, setting, states[at], states)
      }

      invariant every at in 0..done {
        steps_into_with_options(program, state, in_order[at], states)
      }

      origin = Origin { from, move }
      next = after_step(program, state, move) else return :broken(replay_of(reached, origin))
      key = bytes.encode(next)
      prove bytes.try_decode<State>(key) == next
      prove if reached.has(key) { states.has(next) }
      if reached.has(key) { continue }
      if is_bad_ending(program, next) { return :broken(replay_of(reached, origin)) }
      used_bytes += key.size + bytes_per_entry
      if used_bytes > max_bytes { return :undecided(reached.size) }
      reached[key] = origin
      spec states += [next]
    }

    from += 1
  }

  stuck = first_stuck(program, reached, proof_only(states)) else {
    prove every tried: Setting {
      if tried.is_within(setting) { is_safe(program, tried, start) }
    } by {
      all_is_safe(program, setting, tried, states, start)
    }

    return :safe(reached.size, can_finish)
  }

  plan = replay_of(reached, reached.value_at(stuck.at))
  if runner.run_unwatched(program, setting, plan).state != state_at(reached, stuck.at) {
    panic("a schedule leads to the state that it was found for")
  }

  :stuck(plan, stuck.threads)
}

// Short runs come first, since their failures are easier to follow. But a `finally assert` can only
// fail at the end of a run, so a second round follows each seed as far as it can afford to.
fn breaking_seed(program: Program, setting: Setting, states: Size) -> Int? {
  for seed in 1..=seed_count(states) {
    outcome = runner.run_unwatched(program, setting, Plan { seed, max_steps: steps_per_seed })
    if outcome.ending.kind() == :broken { return seed }
  }

  var seed = 1, steps_left = Int(states)
  while steps_left > steps_per_seed {
    outcome = runner.run_unwatched(program, setting, Plan { seed, max_steps: steps_left })
    if outcome.ending.kind() == :broken { return seed }
    steps_left -= outcome.steps
    seed += 1
  }

  none
}

// A search that runs out of room has only seen short schedules, so some long ones are tried too.
pub fn search(program: Program, setting: Setting, max_bytes: Int) -> Verdict {
  // A program is never called safe if some schedule breaks it, or leaves a thread stuck, whether
  // that takes all of the options, some of them or none.
  claim if result is :safe(_, _) {
    every tried: Setting {
      if tried.is_within(setting) { is_safe(program, tried, State(program, setting.rule)) }
    }
  }

  claim if result is :stuck(plan, threads) {
    are_just_the_stuck(program, runner.run_unwatched(program, setting, plan).state, threads)
  }

  verdict = try_every_schedule(program, setting, max_bytes)
  :undecided(states) = verdict else return verdict
  seed = breaking_seed(program, setting, states) else return verdict
  :broken(Plan { seed })
}
