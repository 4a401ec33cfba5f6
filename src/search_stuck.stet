// Finds threads that are stuck for good, once every state has been reached.
//
// Any schedule can go on into a settled group: states that all lead to each other, and to no other.
// A thread that's stuck stays stuck, so only those groups have to be looked at. The steps between
// states are worked out again here, since keeping them could take as much memory as the states do.
part of search

// `state` is a position among the states that were reached, and `parent` one among the visits.
data Visit { state: Size, parent: Int, next_thread: Size = 0 }

// Gabow's depth-first search for groups of states that all lead to each other.
type Walk {
  visits: List<Visit> = [],  // Each of these leads to all those after it.
  starts: List<Size> = [],   // Where each group begins, as far as the steps so far have shown.
  current: Int = -1,         // The visit whose steps are being tried.
  last_got_on: List<Int>,    // For each thread, the last visit in which it gets on, or else -1.
}

fn Walk.visit(edit self, program: Program, at: Size, state: State) {
  place = @visits.size
  @visits.push(Visit { state: at, parent: @current })
  @starts.push(place)
  @current = place
  for thread, edit last in @last_got_on {
    if state.gets_on(program, thread) { last = place }
  }
}

fn Walk.last_start(self) -> Size { @starts[@starts.size - 1] }

// A step back to an earlier visit makes one group of all those since.
fn Walk.loop_back(edit self, place: Size) {
  while @last_start() > place { _ = @starts.pop() }
}

// Threads that are stuck in a settled group, and the first of its states that was reached.
data Stuck { at: Size, threads: List<Int> }

// What's stuck if the last group has settled.
fn Walk.stuck(self) -> Stuck {
  at = @visits[@last_start()..].map(visit => visit.state).min() else panic("a group has a state")
  threads = List.filled_by(@last_got_on.size, thread => thread)
  Stuck { at, threads: threads.filter(thread => @last_got_on[thread] < @last_start()) }
}

// Walks from `root` to a settled group. It's none if it comes to a group in which every thread gets
// on, or to a state of an earlier walk. `places` has each state's place in the walk that visited
// it.
fn stuck_beyond(program: Program, reached: Reached, edit places: [Size?], root: Size) -> Stuck? {
  var state = state_at(reached, root), ready = ready_threads(program, state)
  var walk = Walk { last_got_on: List.filled(state.threads.size, -1) }
  places[root] = 0
  walk.visit(program, root, state)
  while walk.last_got_on.any(last => last < walk.last_start()) {
    untried = walk.visits[walk.current].next_thread
    thread = ready.first_where(each => each >= untried) else {
      walk.current = walk.visits[walk.current].parent
      if walk.current < walk.last_start() { return walk.stuck() }
      state = state_at(reached, walk.visits[walk.current].state)
      ready = ready_threads(program, state)
      continue
    }

    walk.visits[walk.current].next_thread = thread + 1
    next = after_step(program, state, thread) else panic("no step fails")
    at = reached.position(bytes.encode(next)) else panic("every state was reached")
    if places[at] is some(place) {
      if walk.visits.get(place)?.state != at { return none }
      walk.loop_back(place)
    } else {
      places[at] = walk.visits.size
      walk.visit(program, at, next)
      state = next
      ready = ready_threads(program, state)
    }
  }

  none
}

// Of the settled states in which a thread is stuck, this is the one that was reached first.
fn first_stuck(program: Program, reached: Reached) -> Stuck? {
  var places: List<Size?> = List.filled(reached.size, none), first: Stuck? = none

  // Most steps lead to a later state, so in this order most walks end at once.
  for root in reverse 0..reached.size {
    if places[root] is not none { continue }
    stuck = stuck_beyond(program, reached, edit places, root) else continue
    if first is some(earlier) and earlier.at < stuck.at { continue }
    first = stuck
  }

  first
}
