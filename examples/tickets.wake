// Each thread takes a ticket and waits for its turn. A signal has to wake just the right one.
monitor desk { var next; var serving; condition turn }

thread t[3] {
  var mine
  enter desk {
    mine = next
    next = next + 1
    while mine != serving { wait turn }
  }
  enter desk { serving = serving + 1; signal turn }  // With `broadcast`, it relies on nothing.
}
