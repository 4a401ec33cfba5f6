// Thread 0 waits on condition 0, thread 1 is inside, and thread 2 is at the door.
fn busy_monitor() -> Monitor {
  var monitor = Monitor(2)
  _ = monitor.enter(0)
  monitor.wait(0)
  _ = monitor.enter(1)
  _ = monitor.enter(2)
  monitor
}

test "a signal with no waiter is lost" {
  var monitor = busy_monitor()
  expect monitor.signal(1, each(Rule.all)) is none
  monitor.wait(1)
  expect monitor.conditions[1] == [1] and monitor.occupant == 2
}

test "under Hoare's rule the waiter goes next, then the signaler, and then a newcomer" {
  var monitor = busy_monitor()
  expect monitor.signal(0, :hoare) == 0
  expect monitor.occupant == 0
  monitor.leave()
  expect monitor.occupant == 1
  monitor.leave()
  expect monitor.occupant == 2
}

test "under Mesa's rule the signaler goes on, and a newcomer overtakes the waiter" {
  var monitor = busy_monitor()
  expect monitor.signal(0, :mesa) == 0
  expect monitor.occupant == 1
  expect not monitor.enter_again(0)
  monitor.leave()
  expect monitor.occupant == 2
  monitor.leave()
  expect monitor.occupant == 0
}
