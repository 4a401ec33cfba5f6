#!/bin/sh
# Runs large programs through the built tool, $PROGRAM. It runs in an empty folder.
set -eu
. "$(dirname "$0")/helpers.sh"

echo 'var a[1000000] thread t[1000000] { loop { a[me] = a[me] + 1 } }' > largest
check 3 'Stopped after 3 steps' wakeup run largest --steps 3

echo 'semaphore s = 0 thread t[3000] { down s }' > crowd
check 1 'Deadlock after 3,000 steps' wakeup run crowd --quiet
check 1 'broken under both rules' wakeup compare crowd --memory 16

echo 'thread t[5000] { var n; loop { n = n + 1 } }' > endless_crowd
check 3 'Undecided' wakeup compare endless_crowd --memory 16

echo 'var x semaphore s = 1 thread t[8] { loop { down s; x = x + 1; up s } }' > unbounded
check 3 'Undecided' wakeup compare unbounded --memory 16

{ echo 'var x thread t {'; yes 'if x >= 0 { x = x + 1 }' | head -n 100000; echo '}'; } > long
check 0 'x = 100000' wakeup run long --quiet

# These threads take turns 20,000 times, and Linux won't pass a schedule that long as an argument.
echo 'semaphore empty = 1 semaphore full = 0 finally assert false
  thread producer { repeat 10000 { down empty; up full } }
  thread consumer { repeat 10000 { down full; up empty } }' > turns
check 1 'broken under both rules' wakeup compare turns
check 1 'Assertion failed after 60,002 steps' wakeup $(sed -n 's/^  To watch it: wakeup //p' out | head -n 1)

# Looking for stuck threads needs no more --memory. These states only just fit in the default.
echo 'thread t[3] { var n; loop { n = (n + 1) % 60 } }' > cycles
check 0 'No schedule fails or deadlocks, in all 1,771,561 states.' wakeup compare cycles --watch mesa

# This thread goes round 550,000 states, so a search that recursed would run out of stack.
echo 'var stop thread t { var n; while not stop { n = (n + 1) % 275000 } }' > wheel
check 1 'Stuck for good after 1 step.' wakeup compare wheel

# Any of these waiters may be woken, or wake by itself, so a state has hundreds of steps.
echo 'monitor m { var open; condition c }
  thread t[300] { enter m { while not open { wait c }; signal c } }
  thread boss { enter m { open = true; signal c } }' > sleepers
check 0 'Finished after' wakeup run sleepers --any-waiter --spurious --quiet
check 3 'mesa --any-waiter --spurious: undecided' wakeup assumptions sleepers --memory 16

# Any of these breaks has 97 monitors to leave, which is as deep as blocks may nest.
{
  seq 97 | sed 's/.*/monitor m& {}/'
  echo 'var x thread t { loop {'
  seq 97 | sed 's/.*/enter m& {/'
  yes 'if x == 99999 { break } x = x + 1' | head -n 100000
  yes '}' | head -n 99
} > breaks
check 0 'Finished after 300,194 steps' wakeup run breaks --quiet
check 3 'Undecided' wakeup compare breaks --memory 16
