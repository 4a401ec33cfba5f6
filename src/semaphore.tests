test "an up with no waiter is remembered" {
  var semaphore = Semaphore(0)
  expect semaphore.up() is none and semaphore.up() is none
  expect semaphore.down(0) and semaphore.down(1)
  expect not semaphore.down(2)
}

test "waiters get through in order, and a latecomer can't take their turn" {
  var semaphore = Semaphore(0)
  expect not semaphore.down(7) and not semaphore.down(3)
  expect semaphore.up() == 7
  expect not semaphore.down(5)
  expect semaphore.up() == 3 and semaphore.up() == 5
  expect semaphore.count == 0
}

test "a count that's too large is refused, and doesn't wrap" {
  var semaphore = Semaphore(Int.max_value())
  expect semaphore.up() fails CountOverflow {}
}
