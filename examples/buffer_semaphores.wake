// A bounded buffer made of semaphores. Swap the producer's two downs to get a
// deadlock, or leave out the mutex to lose an update.
const SIZE = 2

var count = 0
semaphore mutex = 1
semaphore empty = SIZE
semaphore full = 0

thread producer {
  repeat 4 {
    down empty
    down mutex
    count = count + 1
    assert count <= SIZE
    up mutex
    up full
  }
}

thread consumer[2] {
  repeat 2 {
    down full
    down mutex
    assert count > 0
    count = count - 1
    up mutex
    up empty
  }
}

finally assert count == 0
