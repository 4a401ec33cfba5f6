// Why the walks miss no stuck thread. In each of these, `seen` has the state of each visit.
part of search

// All that the proofs need to know of a way from one state to another.
spec fn leads_to(program: Program, from: State, to: State) -> Bool {
  every thread: Int {
    if is_stuck(program, from, thread) { is_stuck(program, to, thread) }
  }
}

proof fn stuck_stays_stuck(program: Program, state: State, mover: Int, next: State) {
  require successor(program, state, mover) == next
  claim leads_to(program, state, next)

  prove every thread: Int {
    if is_stuck(program, state, thread) { is_stuck(program, next, thread) }
  } by {
    prove every schedule: AnySchedule {
      not after_schedule(program, next, schedule.threads).is_getting_on(program, thread)
    } by {
      spec longer = AnySchedule { threads: [mover] + schedule.threads }
      prove longer.threads[1..] == schedule.threads
      prove not after_schedule(program, state, longer.threads).is_getting_on(program, thread)
    }
  }
}

proof fn getting_on_is_not_stuck(program: Program, state: State, thread: Int) {
  about is_stuck(program, state, thread)
  claim not (state.is_getting_on(program, thread) and is_stuck(program, state, thread))

  spec empty = AnySchedule { threads: [] }
  prove after_schedule(program, state, empty.threads) == state
}

// No thread is stuck in a state that a walk has visited.
spec fn are_cleared(program: Program, states: [State], places: [Size?]) -> Bool {
  places.size == states.size
    and every at, place in places { place is none or has_none_stuck(program, states[at]) }
}

spec fn Walk.is_in_last_group(self, place: Int, seen: [State]) -> Bool {
  @starts.last() is some(start) and start <= place < seen.size
}

spec fn Walk.has_visited(self, seen: [State], states: [State]) -> Bool {
  @is_in_last_group(@current, seen)
    and @visits.size == seen.size
    and @starts.is_sorted()
    and every place, visit in @visits {
      visit.parent < place and visit.state < states.size and seen[place] == states[visit.state]
    }
}

spec fn Walk.has_marked(self, places: [Size?], before: [Size?]) -> Bool {
  places.size == before.size and every at, mark in places {
    if mark is some(place) {
      before[at] is not none or (place < @visits.size and @visits[place].state == at)
    } else {
      before[at] is none
    }
  }
}

// Each visit leads to those after it, and the last of a group leads back to its first.
spec fn Walk.is_linked(self, program: Program, seen: [State]) -> Bool {
  (every later, to in seen {
    every place in 0..later { leads_to(program, seen[place], to) }
  })
    and every group, start in @starts {
      end = @starts.get(group + 1) else seen.size
      start < end <= seen.size and leads_to(program, seen[end - 1], seen[start])
    }
}

proof fn visit_keeps_links(program: Program, before: Walk, walk: Walk, seen: [State], next: State) {
  require before.is_linked(program, seen), before.is_in_last_group(before.current, seen)
  require leads_to(program, seen[before.current], next), walk.starts == before.starts + [seen.size]
  claim walk.is_linked(program, seen + [next])

  prove leads_to(program, seen[seen.size - 1], seen[before.starts[before.starts.size - 1]])
  prove leads_to(program, seen[seen.size - 1], seen[before.current])
  prove leads_to(program, seen[seen.size - 1], next)
  prove every state in seen { leads_to(program, state, next) }
}

proof fn loop_keeps_links(program: Program, before: Walk, walk: Walk, seen: [State], place: Int) {
  require before.is_linked(program, seen), before.is_in_last_group(before.current, seen)
  require walk.is_in_last_group(place, seen), walk.starts.is_prefix_of(before.starts)
  require every start in before.starts[walk.starts.size..] { start > place }
  require leads_to(program, seen[before.current], seen[place])
  claim walk.is_linked(program, seen)

  spec end = before.starts.get(walk.starts.size) else seen.size
  prove leads_to(program, seen[seen.size - 1], seen[before.starts[before.starts.size - 1]])
  prove leads_to(program, seen[seen.size - 1], seen[before.current])
  prove leads_to(program, seen[place], seen[end - 1])
  prove leads_to(program, seen[end - 1], seen[walk.starts[walk.starts.size - 1]])
  prove leads_to(program, seen[seen.size - 1], seen[walk.starts[walk.starts.size - 1]])
}

spec fn Walk.knows_who_gets_on(self, program: Program, seen: [State]) -> Bool {
  @last_got_on.size == program.threads.size and every thread, last in @last_got_on {
    -1 <= last < seen.size
      and (last == -1 or seen[last].is_getting_on(program, thread))
      and every place in last + 1..seen.size { not seen[place].is_getting_on(program, thread) }
  }
}
