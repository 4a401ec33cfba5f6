// Each thread raises its flag, and waits for the other's to drop. If both raise theirs, both spin.
var wants[2]

thread t[2] {
  wants[me] = true
  while wants[1 - me] { }
  wants[me] = false
}
