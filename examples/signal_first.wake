// The writer signals before it writes. That's harmless if it keeps the monitor,
// but not if the signal hands the monitor over.
monitor mailbox {
  var letter = 0
  condition delivered
}

thread reader {
  enter mailbox {
    if letter == 0 { wait delivered }
    assert letter == 42, "woke to an empty mailbox"
  }
}

thread writer {
  enter mailbox {
    signal delivered
    letter = 42
  }
}
