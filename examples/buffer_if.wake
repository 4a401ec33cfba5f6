// A bounded buffer as Hoare wrote it. It tests with `if`, so it relies on
// nobody getting in between a signal and the thread that it wakes.
const SIZE = 1

monitor buffer {
  var count = 0
  condition not_full
  condition not_empty
}

thread producer {
  repeat 2 {
    enter buffer {
      if count == SIZE { wait not_full }
      assert count < SIZE, "put into a full buffer"
      count = count + 1
      signal not_empty
    }
  }
}

thread consumer[2] {
  enter buffer {
    if count == 0 { wait not_empty }
    assert count > 0, "took from an empty buffer"
    count = count - 1
    signal not_full
  }
}
