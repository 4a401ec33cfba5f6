// A counting semaphore, whose waiters get through in the order that they came. A thread is known
// here only by its number.
import bytes { Bytes }

pub type Count = Int where it >= 0
pub data CountOverflow {}

pub type Semaphore { pub readonly count: Count, pub readonly queue: List<Int> }
  // Nobody waits while there's something to take.
  claim @count == 0 or @queue.is_empty()

pub Semaphore is Bytes

pub fn Semaphore.new(count: Count) -> Semaphore {
  claim result.count == count and result.queue.is_empty()

  Semaphore { count, queue: [] }
}

// The count as some textbooks give it, which is negative while threads wait.
pub spec fn Semaphore.balance(self) -> Int { @count - @queue.size }

// Returns whether the thread got through. If it didn't, it has joined the queue.
pub fn Semaphore.down(edit self, thread: Int) -> Bool {
  claim @balance() == (old self).balance() - 1
  claim result == (old @count > 0)
  claim @queue == if result { old @queue } else { old @queue + [thread] }

  if @count == 0 {
    @queue.push(thread)
    return false
  }

  @count -= 1
  true
}

// Returns the waiter that gets through, if there is one. It's given the unit directly, so that no
// later thread can take it first.
pub fn Semaphore.up(edit self) -> Int? {
  claim fails == (old @count == Int.max_value())
  claim if fails { self == old self }
  claim if succeeds { @balance() == (old self).balance() + 1 }
  claim if succeeds {
    old @queue == if result is some(woken) { [woken] + @queue } else { [] }
  }

  if not @queue.is_empty() { return @queue.remove(0) }
  @count = @count.checked_add(1) else fail CountOverflow {}
  none
}
