// A counting semaphore, whose waiters get through in the order that they came. A thread is known
// here only by its number.
import bytes { Bytes }

pub type Count = Int where it >= 0
pub data CountOverflow {}

pub type Semaphore { pub readonly count: Count, pub readonly queue: List<Int> }
  // Nobody waits while there's something to take.
  claim @count == 0 or @queue.is_empty()

pub Semaphore is Bytes

pub fn Semaphore.new(count: Count) -> Semaphore {
  claim result.count == count and result.queue.is_empty()

  Semaphore { count, queue: [] }
}

// The count as some textbooks give it, which is negative while threads wait.
pub spec fn Semaphore.balance(self) -> Int { @count - @queue.size }

// A thread takes a unit if there is one, and otherwise goes to the back of the queue.
pub spec fn Semaphore.is_after_down(self, before: Semaphore, thread: Int) -> Bool {
  @balance() == before.balance() - 1
    and @queue == if before.count > 0 { before.queue } else { before.queue + [thread] }
}

// The new unit goes to the first waiter if there is one, and is otherwise kept.
pub spec fn Semaphore.is_after_up(self, before: Semaphore) -> Bool {
  @balance() == before.balance() + 1
    and @queue == if before.queue.is_empty() { before.queue } else { before.queue[1..] }
}

// Returns whether the thread got through. If it didn't, it has joined the queue.
pub fn Semaphore.down(edit self, thread: Int) -> Bool {
  claim @is_after_down(old self, thread)
  claim result == (old @count > 0)

  if @count == 0 {
    @queue.push(thread)
    return false
  }

  @count -= 1
  true
}

// Returns the waiter that gets through, if there is one. It's given the unit directly, so that no
// later thread can take it first.
pub fn Semaphore.up(edit self) -> Int? {
  claim fails == (old @count == Int.max_value())
  claim if fails { self == old self }
  claim if succeeds { @is_after_up(old self) and result == (old @queue).first() }

  if not @queue.is_empty() { return @queue.remove(0) }
  @count = @count.checked_add(1) else fail CountOverflow {}
  none
}
