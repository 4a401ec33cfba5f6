// A bounded buffer that tests again after every wait, so either rule will do.
const SIZE = 2

monitor buffer {
  var slots[SIZE]
  var front = 0
  var count = 0
  var total_taken = 0
  condition not_full
  condition not_empty
}

thread producer {
  var item = 0
  repeat 4 {
    item = item + 1
    enter buffer {
      while count == SIZE { wait not_full }
      slots[(front + count) % SIZE] = item
      count = count + 1
      signal not_empty
    }
  }
}

thread consumer[2] {
  repeat 2 {
    enter buffer {
      while count == 0 { wait not_empty }
      assert count > 0, "took from an empty buffer"
      total_taken = total_taken + slots[front]
      front = (front + 1) % SIZE
      count = count - 1
      signal not_full
    }
  }
}

finally assert total_taken == 1 + 2 + 3 + 4, "an item was lost or taken twice"
