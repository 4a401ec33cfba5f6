// Puts the steps of a run, its queues and its ending into words.
part trace_endings

import ./expression { Slots }
import ./machine { Event, Failure, State }
import ./monitor { Monitor, Rule }
import ./program { MonitorLayout, Program, Source }
import ./runner { Outcome, Step }

const indent = "        "

fn names(program: Program, threads: [Int], separator: Str = " ") -> Text {
  threads.map(thread => program.threads[thread].name).join(separator)
}

fn queue(program: Program, label: Str, threads: [Int]) -> Text {
  "{label} [{names(program, threads)}]"
}

fn located(program: Program, thread: Int?, source: Source) -> Text {
  who = if thread is some(number) { "{program.threads[number].name}, " } else { "" }
  "{who}line {source.line}: {source.text}"
}

fn slot_name(slots: Slots, slot: Size) -> Text {
  if slots.array_size is none { slots.name } else { "{slots.name}[{slot - slots.first}]" }
}

// The name of every slot, in the order that they're numbered.
fn slot_names(declared: [Slots]) -> List<Text> {
  declared.flat_map(slots => List.filled_by(slots.size(), at => slot_name(slots, slots.first + at)))
}

fn monitor_line(program: Program, rule: Rule, layout: MonitorLayout, monitor: Monitor) -> Text {
  var parts: List<Text> = [
    if monitor.occupant is some(thread) { "{program.threads[thread].name} inside" } else { "free" },
    queue(program, "entry", monitor.entry),
    match rule {
      :hoare => queue(program, "urgent", monitor.urgent)
      :mesa => queue(program, "signaled", monitor.signaled)
    },
  ]

  for slot, name in slot_names(layout.conditions) {
    parts.push(queue(program, name, monitor.conditions[slot]))
  }

  "{layout.name}: {parts.join(", ")}"
}

// A line for the threads that can move, one for the semaphores and one for each monitor.
pub fn queues(program: Program, state: State) -> Text {
  var lines: List<Text> = [queue(program, "ready", state.ready_threads(program))]
  var semaphores = List<Text>()
  for slot, name in slot_names(program.semaphores) {
    semaphore = state.semaphores[slot]
    semaphores.push(queue(program, "{name} = {semaphore.count}", semaphore.queue))
  }

  if not semaphores.is_empty() { lines.push(semaphores.join(", ")) }
  for at, layout in program.monitors {
    lines.push(monitor_line(program, state.rule, layout, state.monitors[at]))
  }

  lines.map(line => "{indent}{line}\n").join("")
}

fn handover_phrase(program: Program, state: State, monitor: Size) -> Text {
  name = program.monitors[monitor].name
  thread = state.monitors[monitor].occupant else return "{name} is free"
  "{name} passes to {program.threads[thread].name}"
}

// `state` is the one after the event.
fn effect(program: Program, state: State, event: Event) -> Text {
  match event {
    :wrote(slots, write) => "{slot_name(slots, write.slot)} is now {write.value}"
    :will_write(slots, write) =>
      "reads, and will write {write.value} to {slot_name(slots, write.slot)}"
    :tested(is_true) => "{is_true}"
    :began_turn(turn) => "turn {turn}"
    :ended_turns => "done"
    :left_loop => "leaves the loop"
    :asserted => "holds"
    :went_down(slots, slot, true) => "gets through {slot_name(slots, slot)}"
    :went_down(slots, slot, false) => "blocks on {slot_name(slots, slot)}"
    :went_up(slots, slot, woken) => if woken is some(thread) {
      "wakes {program.threads[thread].name}"
    } else {
      "{slot_name(slots, slot)} is now {state.semaphores[slot].count}"
    }
    :entered(_, true) => "gets in"
    :entered(_, false) => "joins the entry queue"
    :entered_again(_, true) => "wakes, and gets back in"
    :entered_again(_, false) => "wakes, and joins the entry queue"
    :woke_spuriously(_, true) => "wakes with no signal, and gets back in"
    :woke_spuriously(_, false) => "wakes with no signal, and joins the entry queue"
    :left(monitor) => handover_phrase(program, state, monitor)
    :waited(monitor) => "sleeps, and {handover_phrase(program, state, monitor)}"
    :signaled(_, woken) if woken.is_empty() => "lost, as nobody is waiting"
    :signaled(monitor, woken) => match state.rule {
      :hoare => "hands {program.monitors[monitor].name} to {names(program, woken, ", then ")}"
      :mesa => "makes {names(program, woken, " and ")} ready, and stays inside"
    }
  }
}

pub fn start(program: Program, rule: Rule) -> Text {
  "start\n" + queues(program, State(program, rule))
}

pub fn step(program: Program, taken: Step, after: State) -> Text {
  number = "{taken.number}".pad_start(4)
  statement = located(program, taken.move.thread, taken.source)
  "{number}  {statement}  -> {effect(program, after, taken.event)}\n" + queues(program, after)
}
