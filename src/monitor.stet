// A monitor and its condition variables. A thread is known here only by its number.
import bytes { Bytes }

// What a signal does when there's a waiter.
pub table Rule | meaning: Str {
  hoare        | "a signal hands the monitor over at once"
  mesa         | "a signal only makes a waiter ready"
}

// A thread that has asked to enter and hasn't left is in one of these places, and only the occupant
// is active. Each queue is served from its front.
pub type Monitor {
  pub readonly occupant: Int?,
  pub readonly entry: List<Int>,
  pub readonly urgent: List<Int>,    // Under Hoare's rule, threads that go before any at the entry.
  pub readonly signaled: List<Int>,  // Under Mesa's, woken threads that have yet to enter again.
  pub readonly conditions: List<List<Int>>,
}
  // Nobody waits for a monitor that's free.
  claim @occupant is not none or (@entry.is_empty() and @urgent.is_empty())

pub Monitor is Bytes

spec fn times_in(queue: [Int], thread: Int) -> Int { queue.count(each => each == thread) }

// The number of places that hold a thread. Only entering and leaving change it, so a thread that
// stops being the occupant without leaving is waiting somewhere, and is never left active.
pub spec fn Monitor.places(self, thread: Int) -> Int {
  Int(@occupant == thread)
    + times_in(@entry, thread)
    + times_in(@urgent, thread)
    + times_in(@signaled, thread)
    + @conditions.sum(queue => times_in(queue, thread))
}

// A signaled thread isn't blocked, since it can try to enter again.
pub spec fn Monitor.blocks(self, thread: Int) -> Bool {
  @entry.has(thread) or @urgent.has(thread) or @has_waiter(thread)
}

pub spec fn Monitor.has_waiter(self, thread: Int) -> Bool {
  @conditions.any(queue => queue.has(thread))
}

// Each `is_after` says all that one operation does: who is in every place afterward, and in what
// order. The machine's steps are claimed in the same terms.
pub spec fn Monitor.is_after_enter(self, before: Monitor, thread: Int) -> Bool {
  @lets_in_or_queues(before, thread)
    and @signaled == before.signaled
    and @conditions == before.conditions
}

pub spec fn Monitor.is_after_enter_again(self, before: Monitor, thread: Int) -> Bool {
  @lets_in_or_queues(before, thread)
    and before.signaled.find(thread) is some(at)
    and @signaled == before.signaled.without(at)
    and @conditions == before.conditions
}

pub spec fn Monitor.is_after_spurious_wake(self, before: Monitor, thread: Int) -> Bool {
  @lets_in_or_queues(before, thread)
    and @signaled == before.signaled
    and before.condition_of(thread) is some(condition)
    and @changes_only_condition(before, condition)
    and before.conditions[condition].find(thread) is some(at)
    and @conditions[condition] == before.conditions[condition].without(at)
}

pub spec fn Monitor.is_after_leave(self, before: Monitor) -> Bool {
  @passes_to_next(before) and @conditions == before.conditions
}

pub spec fn Monitor.is_after_wait(self, before: Monitor, condition: Size) -> Bool {
  before.occupant is some(waiter)
    and @passes_to_next(before)
    and @changes_only_condition(before, condition)
    and @conditions[condition] == before.conditions[condition] + [waiter]
}

// A signal wakes the chosen waiter, or else the longest, and the others keep their order.
pub spec fn Monitor.is_after_signal(
  self,
  before: Monitor,
  condition: Size,
  chosen: Int?,
  rule: Rule,
) -> Bool {
  waiters = before.conditions.get(condition) else return false
  woken = (chosen else waiters.first()) else return self == before
  @has_woken(before, condition, [woken], rule)
    and waiters.find(woken) is some(at)
    and @conditions[condition] == waiters.without(at)
}

pub spec fn Monitor.is_after_broadcast(self, before: Monitor, condition: Size, rule: Rule) -> Bool {
  waiters = before.conditions.get(condition) else return false
  if waiters.is_empty() { return self == before }
  @has_woken(before, condition, waiters, rule) and @conditions[condition].is_empty()
}

// Where the signaler and the waiters that it took from a condition's queue have gone.
spec fn Monitor.has_woken(
  self,
  before: Monitor,
  condition: Size,
  woken: [Int],
  rule: Rule,
) -> Bool {
  signaler = before.occupant else return false
  not woken.is_empty()
    and @changes_only_condition(before, condition)
    and @entry == before.entry
    and match rule {
      :hoare => @occupant == woken[0]
        and @urgent == woken[1..] + before.urgent + [signaler]
        and @signaled == before.signaled
      :mesa =>
        @occupant == signaler and @urgent == before.urgent and @signaled == before.signaled + woken
    }
}

// A thread gets a monitor that's free, and otherwise goes to the back of the entry queue.
spec fn Monitor.lets_in_or_queues(self, before: Monitor, thread: Int) -> Bool {
  @urgent == before.urgent
    and if before.occupant is none {
      @occupant == thread and @entry == before.entry
    } else {
      @occupant == before.occupant and @entry == before.entry + [thread]
    }
}

// The urgent queue is served before the entry queue, and a signaled thread is in line for neither.
spec fn Monitor.passes_to_next(self, before: Monitor) -> Bool {
  @occupant == (before.urgent + before.entry).first()
    and @urgent == after_first(before.urgent)
    and @entry == (if before.urgent.is_empty() { after_first(before.entry) } else { before.entry })
    and @signaled == before.signaled
}

spec fn after_first(queue: [Int]) -> [Int] {
  if queue.is_empty() { queue } else { queue[1..] }
}

spec fn Monitor.changes_only_condition(self, before: Monitor, condition: Size) -> Bool {
  condition < @conditions.size == before.conditions.size and every other, queue in @conditions {
    other == condition or queue == before.conditions[other]
  }
}

pub fn Monitor.blocked_threads(self) -> List<Int> {
  claim every thread: Int { result.has(thread) == @blocks(thread) }

  var blocked = @entry + @urgent
  for queue in @conditions { blocked.extend(queue) }
  blocked
}

// The condition that a thread waits on. The index in its `wait` may have another value by now.
pub fn Monitor.condition_of(self, thread: Int) -> Size? {
  claim (result is not none) == @has_waiter(thread)
  claim if result is some(found) { found < @conditions.size and @conditions[found].has(thread) }

  @conditions.find_where(queue => queue.has(thread))
}

pub fn Monitor.new(condition_count: Size) -> Monitor {
  claim every thread: Int { result.places(thread) == 0 }

  conditions = List.filled(condition_count, List<Int>())
  Monitor { occupant: none, entry: [], urgent: [], signaled: [], conditions }
}

// Returns whether the thread got in. If it didn't, it has joined the entry queue.
pub fn Monitor.enter(edit self, thread: Int) -> Bool {
  claim result == (old @occupant is none)
  claim @is_after_enter(old self, thread)
  claim every other: Int {
    @places(other) == (old self).places(other) + Int(other == thread)
  }

  if @occupant is none {
    @occupant = thread
    return true
  }

  @entry.push(thread)
  false
}

// A signaled thread competes for the monitor like a newcomer. Returns whether it got in.
pub fn Monitor.enter_again(edit self, thread: Int) -> Bool {
  require @signaled.has(thread)
  claim result == (old @occupant is none)
  claim @is_after_enter_again(old self, thread)
  claim every other: Int { @places(other) == (old self).places(other) }

  at = @signaled.find(thread) else panic("the thread was signaled")
  _ = @signaled.remove(at)
  @enter(thread)
}

// A waiter leaves its queue with no signal, and enters like a newcomer. Returns whether it got in.
pub fn Monitor.wake_spuriously(edit self, thread: Int) -> Bool {
  claim result == (old @occupant is none)
  claim @is_after_spurious_wake(old self, thread)
  claim every other: Int { @places(other) == (old self).places(other) }

  condition = @condition_of(thread) else panic("the thread waits on a condition")
  at = @conditions[condition].find(thread) else panic("the thread is in that queue")
  _ = @conditions[condition].remove(at)
  @enter(thread)
}

// The occupant leaves, and the next in line, if there is one, becomes the occupant.
pub fn Monitor.leave(edit self) {
  require @occupant is not none
  claim @is_after_leave(old self)
  claim every thread: Int {
    @places(thread) == (old self).places(thread) - Int(old @occupant == thread)
  }

  @occupant = if not @urgent.is_empty() {
    @urgent.remove(0)
  } else if not @entry.is_empty() {
    @entry.remove(0)
  } else {
    none
  }
}

// The occupant joins a condition's queue, and gives the monitor up as if it had left.
pub fn Monitor.wait(edit self, condition: Size) {
  require @occupant is not none, condition < @conditions.size
  claim @is_after_wait(old self, condition)
  claim every thread: Int { @places(thread) == (old self).places(thread) }

  waiter = @occupant else panic("the monitor is occupied")
  @conditions[condition].push(waiter)
  @leave()
}

// The occupant wakes the chosen waiter, or else the condition's first, and gets its number.
pub fn Monitor.signal(edit self, condition: Size, rule: Rule, chosen: Int? = none) -> Int? {
  require @occupant is not none, condition < @conditions.size
  claim result == (chosen else (old @conditions)[condition].first())

  // A signal with no waiter is lost.
  claim if result is none { self == old self }
  claim @is_after_signal(old self, condition, chosen, rule)
  claim every thread: Int { @places(thread) == (old self).places(thread) }

  signaler = @occupant else panic("the monitor is occupied")
  woken = try (chosen else @conditions[condition].first())
  at = @conditions[condition].find(woken) else panic("the chosen thread waits on the condition")
  _ = @conditions[condition].remove(at)
  match rule {
    :hoare => {
      @urgent.push(signaler)
      @occupant = woken
    }
    :mesa => @signaled.push(woken)
  }

  woken
}

// The occupant wakes all of the condition's waiters, and gets their numbers. Under Hoare's rule
// they have the monitor in turn, before anyone else does.
pub fn Monitor.broadcast(edit self, condition: Size, rule: Rule) -> List<Int> {
  require @occupant is not none, condition < @conditions.size
  claim result == (old @conditions)[condition] and @conditions[condition].is_empty()
  claim if result.is_empty() { self == old self }
  claim @is_after_broadcast(old self, condition, rule)
  claim every thread: Int { @places(thread) == (old self).places(thread) }

  signaler = @occupant else panic("the monitor is occupied")
  if @conditions[condition].is_empty() { return [] }
  woken = replace(edit @conditions[condition], [])
  match rule {
    :hoare => {
      @urgent = woken[1..] + @urgent + [signaler]
      @occupant = woken[0]
    }
    :mesa => @signaled.extend(woken)
  }

  woken
}
