// Looks through every schedule of a program for one that breaks it.
import bytes
import ./machine { State }
import ./monitor { Rule }
import ./program { Program }
import ./runner { Plan }
import ./schedule { Schedule }

pub type Verdict = safe(states: Size, can_finish: Bool) | broken(Plan) | undecided(states: Size)

// About what a state takes in memory, besides its own bytes.
const bytes_per_entry = 100

const steps_per_seed = 5000

// The seeds take about as many steps as the search reached states. A large program's steps are
// slow, and a fixed number of them could take hours.
pub fn seed_count(states: Size) -> Int { states.ceil_div(steps_per_seed) }

// The step that first led to a state, from the one at position `from`.
data Origin { from: Size, thread: Int }

// The states that have been reached, in order, so this is also the search's queue. Whole states are
// compared, and not hashes, so none is skipped by mistake.
type Reached = Map<List<u8>, Origin?>

spec fn are_sound(program: Program, reached: Reached) -> Bool {
  every key, _ in reached {
    bytes.try_decode<State>(key) is some(state) and state.is_sound(program)
  }
}

fn replay_of(reached: Reached, last: Origin?) -> Plan {
  var threads = List<Int>(), step = last
  while step is some(origin) {
    threads.push(origin.thread)
    step = reached.value_at(origin.from)
  }

  Plan { chosen: Schedule.of(threads.reversed()) }
}

fn is_bad_ending(program: Program, state: State) -> Bool {
  match state.standing(program) {
    :running(_) => false
    :deadlocked => true
    :finished => {
      state.check_final_assertions(program) catch _ { return true }
      false
    }
  }
}

// Goes breadth first, so a schedule that it finds is as short as any.
fn try_every_schedule(program: Program, rule: Rule, max_bytes: Int) -> Verdict {
  start = State(program, rule)
  if is_bad_ending(program, start) { return :broken(Plan {}) }
  var reached: Reached = Map(), from = 0, used_bytes = 0, can_finish = false
  reached[bytes.encode(start)] = none
  while from < reached.size {
    invariant are_sound(program, reached)

    state = bytes.try_decode<State>(reached.key_at(from)) else panic("a state reads back")
    standing = state.standing(program)
    if standing is :finished { can_finish = true }
    ready: List<Int> = if standing is :running(threads) { threads } else { [] }

    // Of two schedules that are as short, the one that switches threads less is easier to follow.
    previous = reached.value_at(from)?.thread
    for thread in ready.sorted_by(each => each != previous) {
      invariant are_sound(program, reached)

      origin = Origin { from, thread }
      var next = copy state
      _ = next.step(program, thread) catch _ { return :broken(replay_of(reached, origin)) }
      key = bytes.encode(next)
      if reached.has(key) { continue }
      if is_bad_ending(program, next) { return :broken(replay_of(reached, origin)) }
      used_bytes += key.size + bytes_per_entry
      if used_bytes > max_bytes { return :undecided(reached.size) }
      reached[key] = origin
    }

    from += 1
  }

  :safe(reached.size, can_finish)
}

// A search that runs out of room has only seen short schedules, so some long ones are tried too.
pub fn search(program: Program, rule: Rule, max_bytes: Int) -> Verdict {
  verdict = try_every_schedule(program, rule, max_bytes)
  :undecided(states) = verdict else return verdict
  for seed in 1..=seed_count(states) {
    outcome = runner.run_unwatched(program, rule, Plan { seed, max_steps: steps_per_seed })
    if outcome.ending is :deadlocked | :failed(_) { return :broken(Plan { seed }) }
  }

  verdict
}
