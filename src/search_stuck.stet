// Finds threads that are stuck for good, once every state has been reached.
//
// Any schedule can go on into a settled group: states that all lead to each other, and to no other.
// A thread that's stuck stays stuck, so only those groups have to be looked at. The steps between
// states are worked out again here, since keeping them could take as much memory as the states do.
//
// Luck is never counted on: however a state was reached, only steps that need no option lead on.
part of search

// `state` is a position among the states that were reached, and `parent` one among the visits.
data Visit { state: Size, parent: Int, next_thread: Size = 0 }

// Gabow's depth-first search for groups of states that all lead to each other.
type Walk {
  visits: List<Visit> = [],  // Each of these leads to all those after it.
  starts: List<Size> = [],   // Where each group begins, as far as the steps so far have shown.
  current: Int = -1,         // The visit whose steps are being tried.
  last_got_on: List<Int>,    // For each thread, the last visit in which it gets on, or else -1.
}

fn Walk.visit(edit self, program: Program, at: Size, state: State) {
  claim @visits == old @visits + [Visit { state: at, parent: old @current }]
  claim @starts == old @starts + [@current] and @current == (old @visits).size
  claim @last_got_on.size == (old @last_got_on).size and every thread, last in @last_got_on {
    last == if state.is_getting_on(program, thread) { @current } else { (old @last_got_on)[thread] }
  }

  place = @visits.size
  @visits.push(Visit { state: at, parent: @current })
  @starts.push(place)
  @current = place
  for thread, edit last in @last_got_on {
    if state.gets_on(program, thread) { last = place }
  }
}

fn Walk.last_start(self) -> Size { @starts[@starts.size - 1] }

// A step back to an earlier visit makes one group of all those since.
fn Walk.loop_back(edit self, place: Size) {
  claim 0 < @starts.size <= (old @starts).size and @starts == (old @starts)[..@starts.size]
  claim @last_start() <= place and every start in (old @starts)[@starts.size..] { start > place }

  while @last_start() > place { _ = @starts.pop() }
}

// Threads that are stuck in a settled group, and the first of its states that was reached.
data Stuck { at: Size, threads: List<Int> }

// What's stuck if the last group has settled.
fn Walk.stuck(self) -> Stuck {
  claim any place in @last_start()..@visits.size { @visits[place].state == result.at }
  claim every thread: Int {
    result.threads.has(thread) == (@last_got_on.get(thread) is some(last) and last < @last_start())
  }

  at = @visits[@last_start()..].map(visit => visit.state).min() else panic("a group has a state")
  threads = List.filled_by(@last_got_on.size, thread => thread)
  Stuck { at, threads: threads.filter(thread => @last_got_on[thread] < @last_start()) }
}

// Walks from `root` to a settled group. It stops early, with none, at a group in which every thread
// gets on, or at a state of an earlier walk, as the walk then can't be in a settled group that
// has a stuck thread. `places` has each state's position in the walk that visited it.
fn stuck_beyond(
  program: Program,
  reached: Reached,
  states: ProofOnly<List<State>>,
  edit places: [Size?],
  root: Size,
) -> Stuck? {
  proved require lists(reached, states) and are_well(program, states)
  proved require root < places.size == states.size
  claim if result is some(stuck) {
    stuck.at < states.size and are_just_the_stuck(program, states[stuck.at], stuck.threads)
  }

  claim places[root] is not none
  claim every at, place in old places { place is none or places[at] is not none }
  claim if result is none and are_cleared(program, states, old places) {
    are_cleared(program, states, places)
  }

  var state = state_at(reached, root), ready = state.ready_threads(program)
  var walk = Walk { last_got_on: List.filled(program.threads.size, -1) }
  places[root] = 0
  walk.visit(program, root, state)
  spec var seen: List<State> = [state]
  while walk.last_got_on.any(last => last < walk.last_start()) {
    invariant walk.has_visited(seen, states) and walk.has_marked(places, old places)
    invariant state == seen[walk.current]
    invariant ready.is_sorted()
    invariant every thread: Int { ready.has(thread) == state.can_move(program, thread) }
    invariant walk.is_linked(program, seen)
    invariant walk.knows_who_gets_on(program, seen)
    invariant walk.skips_no_step(program, seen) and walk.has_no_way_back(program, seen)

    spec before = walk
    untried = walk.visits[walk.current].next_thread
    thread = ready.first_where(each => each >= untried) else {
      walk.current = walk.visits[walk.current].parent
      if walk.current < walk.last_start() {
        proof group_has_settled(program, walk, seen)
        return walk.stuck()
      }

      state = state_at(reached, walk.visits[walk.current].state)
      ready = state.ready_threads(program)
      continue
    }

    walk.visits[walk.current].next_thread = thread + 1
    next = after_step(program, state, Move { thread }) else panic("no step fails")
    at = reached.position(bytes.encode(next)) else panic("every state was reached")
    prove states[at] == next
    proof stuck_stays_stuck(program, state, thread, next)
    if places[at] is some(place) {
      is_from_earlier_walk = walk.visits.get(place)?.state != at
      if is_from_earlier_walk { return none }
      walk.loop_back(place)
      proof loop_keeps_links(program, before, walk, seen, place)
      proof step_keeps_order(program, before, walk, seen, seen, thread, place)
    } else {
      places[at] = walk.visits.size
      walk.visit(program, at, next)
      proof visit_keeps_links(program, before, walk, seen, next)
      proof step_keeps_order(program, before, walk, seen, seen + [next], thread, seen.size)
      spec seen += [next]
      state = next
      ready = state.ready_threads(program)
    }
  }

  none
}

// Of the settled states in which a thread is stuck, this is the one that was reached first.
fn first_stuck(program: Program, reached: Reached, states: ProofOnly<List<State>>) -> Stuck? {
  proved require lists(reached, states) and are_well(program, states)
  claim if result is some(stuck) {
    stuck.at < states.size and are_just_the_stuck(program, states[stuck.at], stuck.threads)
  }

  claim if result is none {
    every state in states { has_none_stuck(program, state) }
  }

  var places: List<Size?> = List.filled(reached.size, none), first: Stuck? = none

  // Most steps lead to a later state, so in this order most walks end at once.
  for root in reverse 0..reached.size {
    invariant if first is some(stuck) {
      stuck.at < states.size and are_just_the_stuck(program, states[stuck.at], stuck.threads)
    } else {
      are_cleared(program, states, places)
    }

    if places[root] is not none { continue }
    stuck = stuck_beyond(program, reached, states, edit places, root) else continue
    if first is some(earlier) and earlier.at < stuck.at { continue }
    first = stuck
  }

  first
}
