// Everyone picks up the left fork first, so they can all end up holding one.
const SEATS = 3

semaphore fork[SEATS] = 1

thread philosopher[SEATS] {
  loop {
    down fork[me]
    down fork[(me + 1) % SEATS]
    up fork[(me + 1) % SEATS]
    up fork[me]
  }
}
