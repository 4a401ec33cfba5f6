// Puts the steps of a run, and its queues, into words.
import ./expression { Slots }
import ./machine { Event, State }
import ./monitor { Monitor, Rule }
import ./program { MonitorLayout, Program }
import ./runner { Step }

const indent = "        "

fn names(program: Program, threads: [Int]) -> Text {
  threads.map(thread => program.threads[thread].name).join(" ")
}

fn queue(program: Program, label: Str, threads: [Int]) -> Text {
  "{label} [{names(program, threads)}]"
}

fn slot_name(slots: Slots, slot: Size) -> Text {
  if slots.array_size is none { slots.name } else { "{slots.name}[{slot - slots.first}]" }
}

// Describes every slot of these names, given its name and its number.
fn each_slot(declared: [Slots], describe: fn(Str, Size) -> Text) -> List<Text> {
  var parts = List<Text>()
  for slots in declared {
    for slot in slots.first..slots.first + slots.size() {
      parts.push(describe(slot_name(slots, slot), slot))
    }
  }

  parts
}

fn monitor_line(program: Program, rule: Rule, layout: MonitorLayout, monitor: Monitor) -> Text {
  var parts: List<Text> = [
    if monitor.occupant is some(thread) { "{program.threads[thread].name} inside" } else { "free" },
    queue(program, "entry", monitor.entry),
    match rule {
      :hoare => queue(program, "urgent", monitor.urgent)
      :mesa => queue(program, "signaled", monitor.signaled)
    },
  ]

  parts += each_slot(
    layout.conditions,
    (name, slot) => queue(program, name, monitor.conditions[slot]),
  )
  "{layout.name}: {parts.join(", ")}"
}

// A line for the threads that can move, one for the semaphores and one for each monitor.
pub fn queues(program: Program, state: State) -> Text {
  ready: List<Int> = if state.standing(program) is :running(threads) { threads } else { [] }
  var lines: List<Text> = [queue(program, "ready", ready)]
  semaphores = each_slot(program.semaphores, (name, slot) => {
    semaphore = state.semaphores[slot]
    queue(program, "{name} = {semaphore.count}", semaphore.queue)
  })

  if not semaphores.is_empty() { lines.push(semaphores.join(", ")) }
  for at, layout in program.monitors {
    lines.push(monitor_line(program, state.rule, layout, state.monitors[at]))
  }

  lines.map(line => "{indent}{line}\n").join("")
}

fn successor(program: Program, state: State, monitor: Size) -> Text {
  name = program.monitors[monitor].name
  thread = state.monitors[monitor].occupant else return "{name} is free"
  "{name} passes to {program.threads[thread].name}"
}

// `state` is the one after the event.
fn effect(program: Program, state: State, event: Event) -> Text {
  match event {
    :wrote(slots, write) => "{slot_name(slots, write.slot)} is now {write.value}"
    :will_write(slots, write) =>
      "reads, and will write {write.value} to {slot_name(slots, write.slot)}"
    :tested(is_true) => "{is_true}"
    :began_turn(turn) => "turn {turn}"
    :ended_turns => "done"
    :asserted => "holds"
    :went_down(slots, slot, true) => "gets through {slot_name(slots, slot)}"
    :went_down(slots, slot, false) => "blocks on {slot_name(slots, slot)}"
    :went_up(slots, slot, woken) => if woken is some(thread) {
      "wakes {program.threads[thread].name}"
    } else {
      "{slot_name(slots, slot)} is now {state.semaphores[slot].count}"
    }
    :entered(_, true) => "gets in"
    :entered(_, false) => "joins the entry queue"
    :entered_again(_, true) => "wakes, and gets back in"
    :entered_again(_, false) => "wakes, and joins the entry queue"
    :left(monitor) => successor(program, state, monitor)
    :waited(monitor) => "sleeps, and {successor(program, state, monitor)}"
    :signaled(_, woken) if woken.is_empty() => "lost, as nobody is waiting"
    :signaled(monitor, woken) => match state.rule {
      :hoare => "hands {program.monitors[monitor].name} to {names(program, woken)}"
      :mesa => "makes {names(program, woken)} ready, and stays inside"
    }
  }
}

pub fn start(program: Program, rule: Rule) -> Text {
  "start\n" + queues(program, State(program, rule))
}

pub fn step(program: Program, taken: Step, after: State) -> Text {
  number = "{taken.number}".pad_start(4)
  statement = "{program.threads[taken.thread].name}, line {taken.source.line}: {taken.source.text}"
  "{number}  {statement}  -> {effect(program, after, taken.event)}\n" + queues(program, after)
}
