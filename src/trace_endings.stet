// How a run ended.
part of trace

fn shown(slots: Slots, cells: [Int]) -> Text {
  values = cells[slots.first..slots.first + slots.size()].map(value => "{value}").join(", ")
  if slots.array_size is none { "{slots.name} = {values}" } else { "{slots.name} = [{values}]" }
}

// What each blocked thread is waiting for.
fn waits(program: Program, state: State) -> Map<Int, Text> {
  var reasons = Map<Int, Text>()
  for slot, name in slot_names(program.semaphores) {
    for thread in state.semaphores[slot].queue { reasons[thread] = "waits for an up on {name}" }
  }

  for at, layout in program.monitors {
    monitor = state.monitors[at]
    for slot, name in slot_names(layout.conditions) {
      for thread in monitor.conditions[slot] { reasons[thread] = "waits for a signal on {name}" }
    }

    occupant = monitor.occupant else continue
    for thread in monitor.entry + monitor.urgent {
      reasons[thread] = "waits for {program.threads[occupant].name} to leave {layout.name}"
    }
  }

  reasons
}

fn held_up(program: Program, state: State, thread: Int, reason: Str) -> Text {
  "{located(program, thread, state.statement_of(program, thread).source)}  -> {reason}"
}

fn deadlock(program: Program, state: State) -> List<Text> {
  blocked = waits(program, state).entry_list().sorted_by(entry => entry.key)
  blocked.map(entry => held_up(program, state, entry.key, entry.value))
}

fn failure_details(program: Program, state: State, failure: Failure) -> List<Text> {
  var lines: List<Text> = [located(program, failure.thread, failure.source)]
  match failure.cause {
    :fault(fault) => lines.push(fault.message())
    :assertion(assertion) => {
      memory = state.memory(failure.thread)
      var values = Set<Text>()
      for variable in assertion.condition.variables() {
        values.add(shown(variable.reference.slots, memory.cells(variable.storage)))
      }

      if not values.is_empty() { lines.push("where {values.keys().join(", ")}") }
    }
  }

  lines
}

fn final_values(program: Program, state: State) -> List<Text> {
  program.variables.map(slots => shown(slots, state.shared))
}

fn after_steps(outcome: Outcome) -> Text { "after {outcome.steps.with_noun("step", "steps")}" }

// A headline, and then indented lines of detail.
fn report(headline: Str, details: [Text]) -> Text {
  "{headline}\n" + details.map(line => "  {line}\n").join("")
}

pub fn ending(program: Program, outcome: Outcome) -> Text {
  state = outcome.state
  after = after_steps(outcome)
  (headline, details): (Text, List<Text>) = match outcome.ending {
    :finished => ("Finished {after}.", final_values(program, state))
    :deadlocked => ("Deadlock {after}: no thread can move.", deadlock(program, state))
    :failed(failure) => {
      what = if failure.cause is :assertion(_) { "Assertion failed" } else { "Error" }
      when = if failure.thread is none { after } else { "at step {outcome.steps}" }
      ("{what} {when}.", failure_details(program, state, failure))
    }
    :out_of_schedule => ("Stopped {after}, where the schedule ends.", final_values(program, state))
    :out_of_steps => ("Stopped {after}, as --steps asks.", final_values(program, state))
    :cannot_move(thread) => {
      reason = waits(program, state).get(thread) else "has finished"
      ("The schedule can't go on {after}: {program.threads[thread].name} {reason}.", [])
    }
    :cannot_wake(thread, waiter) => {
      reason = "can't wake {program.threads[waiter].name}"
      ("The schedule can't go on {after}: {program.threads[thread].name} {reason}.", [])
    }
  }

  report(headline, details)
}

// The ending of a run that leaves these threads stuck. Only the search can tell that it does.
pub fn stuck_ending(program: Program, outcome: Outcome, threads: [Int]) -> Text {
  reasons = waits(program, outcome.state)
  report("Stuck for good {after_steps(outcome)}.", threads.map(thread => {
    held_up(program, outcome.state, thread, reasons.get(thread) else "spins")
  }))
}
