// Why the walks miss no stuck thread, and make none up. In each of these, `seen` has the state of
// each visit.
part of search

// All that the proofs need to know of a way from one state to another.
spec fn leads_to(program: Program, from: State, to: State) -> Bool {
  every thread: Int {
    if is_stuck(program, from, thread) { is_stuck(program, to, thread) }
  }
}

proof fn stuck_stays_stuck(program: Program, state: State, mover: Int, next: State) {
  require after_step_without_options(program, state, mover) == next
  claim leads_to(program, state, next)

  prove every thread: Int {
    if is_stuck(program, state, thread) { is_stuck(program, next, thread) }
  } by {
    prove every schedule: AnySchedule {
      not after_schedule_without_options(program, next, schedule.threads)
        .is_getting_on(program, thread)
    } by {
      spec longer = AnySchedule { threads: [mover] + schedule.threads }
      prove longer.threads[1..] == schedule.threads
      prove not after_schedule_without_options(program, state, longer.threads)
        .is_getting_on(program, thread)
    }
  }
}

proof fn getting_on_is_not_stuck(program: Program, state: State, thread: Int) {
  about is_stuck(program, state, thread)
  claim not (state.is_getting_on(program, thread) and is_stuck(program, state, thread))
}

// No thread is stuck in a state that a walk has visited.
spec fn are_cleared(program: Program, states: [State], places: [Size?]) -> Bool {
  places.size == states.size
    and every at, place in places { place is none or has_none_stuck(program, states[at]) }
}

spec fn Walk.is_in_last_group(self, place: Int, seen: [State]) -> Bool {
  @starts.last() is some(start) and start <= place < seen.size
}

spec fn Walk.has_visited(self, seen: [State], states: [State]) -> Bool {
  @is_in_last_group(@current, seen)
    and @visits.size == seen.size
    and @starts.is_sorted()
    and every place, visit in @visits {
      visit.parent < place and visit.state < states.size and seen[place] == states[visit.state]
    }
}

spec fn Walk.has_marked(self, places: [Size?], before: [Size?]) -> Bool {
  places.size == before.size and every at, mark in places {
    if mark is some(place) {
      before[at] is not none or (place < @visits.size and @visits[place].state == at)
    } else {
      before[at] is none
    }
  }
}

// Each visit leads to those after it, and the last of a group leads back to its first.
spec fn Walk.is_linked(self, program: Program, seen: [State]) -> Bool {
  (every later, to in seen {
    every place in 0..later { leads_to(program, seen[place], to) }
  })
    and every group, start in @starts {
      end = @starts.get(group + 1) else seen.size
      start < end <= seen.size and leads_to(program, seen[end - 1], seen[start])
    }
}

proof fn visit_keeps_links(program: Program, before: Walk, walk: Walk, seen: [State], next: State) {
  require before.is_linked(program, seen), before.is_in_last_group(before.current, seen)
  require leads_to(program, seen[before.current], next), walk.starts == before.starts + [seen.size]
  claim walk.is_linked(program, seen + [next])
}

proof fn loop_keeps_links(program: Program, before: Walk, walk: Walk, seen: [State], place: Int) {
  require before.is_linked(program, seen), before.is_in_last_group(before.current, seen)
  require walk.is_in_last_group(place, seen), walk.starts.is_prefix_of(before.starts)
  require every start in before.starts[walk.starts.size..] { start > place }
  require leads_to(program, seen[before.current], seen[place])
  claim walk.is_linked(program, seen)
}

spec fn Walk.knows_who_gets_on(self, program: Program, seen: [State]) -> Bool {
  @last_got_on.size == program.threads.size and every thread, last in @last_got_on {
    -1 <= last < seen.size
      and (last == -1 or seen[last].is_getting_on(program, thread))
      and every place in last + 1..seen.size { not seen[place].is_getting_on(program, thread) }
  }
}

spec fn Walk.has_tried_all(self, program: Program, seen: [State], place: Int) -> Bool {
  0 <= place < seen.size == @visits.size and every thread: Int {
    if seen[place].can_move(program, thread) { thread < @visits[place].next_thread }
  }
}

// Going back to a parent passes over only visits whose steps have all been tried.
spec fn Walk.skips_no_step(self, program: Program, seen: [State]) -> Bool {
  (every place in @current + 1..seen.size { @has_tried_all(program, seen, place) })
    and every later, visit in @visits {
      every place in visit.parent + 1..later { @has_tried_all(program, seen, place) }
    }
}

// No step that has been tried leads to an earlier group, or out of the walk.
spec fn Walk.has_no_way_back(self, program: Program, seen: [State]) -> Bool {
  opaque

  @visits.size == seen.size and every start in @starts {
    every place in start..seen.size {
      every thread in 0..@visits[place].next_thread {
        if seen[place].can_move(program, thread) {
          steps_into_without_options(program, seen[place], thread, seen[start..])
        }
      }
    }
  }
}

// `mover` has taken the current visit's next step, which led to the visit at `to`.
proof fn step_keeps_order(
  program: Program,
  before: Walk,
  walk: Walk,
  seen: [State],
  now: [State],
  mover: Int,
  to: Int,
) {
  require before.has_no_way_back(program, seen), seen.is_prefix_of(now)
  require 0 <= before.current < seen.size, 0 <= to < now.size == walk.visits.size
  require after_step_without_options(program, seen[before.current], mover) == now[to]
  require every thread in before.visits[before.current].next_thread..mover {
    not seen[before.current].can_move(program, thread)
  }

  require every place, visit in walk.visits {
    tried = before.visits.get(place)?.next_thread else 0
    visit.next_thread == if place == before.current { mover + 1 } else { tried }
  }

  require every start in walk.starts {
    start == seen.size or (before.starts.has(start) and start <= to)
  }

  claim walk.has_no_way_back(program, now)

  prove every start in walk.starts {
    every place in start..now.size {
      every thread in 0..walk.visits[place].next_thread {
        if now[place].can_move(program, thread) {
          steps_into_without_options(program, now[place], thread, now[start..])
        }
      }
    }
  } by {
    prove place < seen.size and now[place] == seen[place]
    if place != before.current or thread != mover {
      prove steps_into_without_options(program, seen[place], thread, seen[start..])
    }
  }
}

proof fn group_has_settled(program: Program, walk: Walk, seen: [State]) {
  require walk.is_linked(program, seen), walk.knows_who_gets_on(program, seen)
  require walk.skips_no_step(program, seen), walk.has_no_way_back(program, seen)
  require walk.starts.size > 0, walk.current < walk.starts[walk.starts.size - 1]

  spec start = walk.starts[walk.starts.size - 1]
  claim every place in start..seen.size {
    every thread: Int {
      is_stuck(program, seen[place], thread)
        == (walk.last_got_on.get(thread) is some(last) and last < start)
    }
  }

  spec group = seen[start..]
  prove every place in start..seen.size {
    is_explored_without_options(program, seen[place], group)
  } by {
    prove walk.has_tried_all(program, seen, place)
  }

  prove every state in group { is_explored_without_options(program, state, group) }
  prove leads_to(program, seen[seen.size - 1], seen[start])
  prove every thread, last in walk.last_got_on {
    every place in start..seen.size { is_stuck(program, seen[place], thread) == (last < start) }
  } by {
    if last < start {
      prove group[place - start] == seen[place]
      never_gets_on(program, group, seen[place], thread)
    } else {
      prove leads_to(program, seen[place], seen[seen.size - 1])
      prove leads_to(program, seen[start], seen[last])
    }
  }
}

proof fn never_gets_on(program: Program, group: [State], state: State, thread: Int) {
  require group.has(state),
    every each in group { is_explored_without_options(program, each, group) }
  require every each in group { not each.is_getting_on(program, thread) }
  claim is_stuck(program, state, thread)

  prove every schedule: AnySchedule {
    not after_schedule_without_options(program, state, schedule.threads)
      .is_getting_on(program, thread)
  } by {
    stays_among(program, group, state, schedule.threads)
  }
}
