// The waiter doesn't check whether the news has already come. A semaphore would
// remember it, but a condition doesn't.
monitor room {
  condition news
}

thread waiter {
  enter room { wait news }
}

thread messenger {
  enter room { signal news }
}
