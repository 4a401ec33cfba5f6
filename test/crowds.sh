#!/bin/sh
# Checks that a run of the built tool, $PROGRAM, stays quick with thousands of threads.
set -eu
. "$(dirname "$0")/helpers.sh"

# expect_quick_run SOURCE TEXT OPTION...
# Each run takes a second or less. The limit leaves room for a slow machine, but not for looking at
# every thread in every step.
expect_quick_run() {
  echo "$1" > crowd
  text=$2
  shift 2
  (check 0 "$text" timeout 20 "$PROGRAM" run crowd --quiet "$@") ||
    { echo "Exit code 124 means too slow. The program was: $(cat crowd)"; exit 1; }
}

expect_quick_run 'var x semaphore m = 1 thread t[1000] { repeat 1000 { down m; x = x + 1; up m } }' \
  'x = 1000000'
expect_quick_run 'monitor m { var x } thread t[1000] { repeat 1000 { enter m { x = x + 1 } } }' \
  'x = 1000000'
expect_quick_run 'var x thread t[100000] { x = x + 1 }' 'Finished after 200,000 steps.'

check_every_setting() {
  for rule in hoare mesa; do
    for options in '' --any-waiter --spurious '--any-waiter --spurious'; do
      expect_quick_run "$1" 'Finished after' --signal "$rule" $options
    done
  done
}

# Most of the threads are ready, or have finished, or are in one kind of queue.
check_every_setting 'thread t[20000] { repeat 50 {} }'
check_every_setting 'thread t[20000] { if me == 0 { repeat 1000000 {} } }'
check_every_setting 'semaphore s = 1 thread t[5000] { repeat 50 { down s; up s } }'
check_every_setting 'monitor m {} thread t[5000] { repeat 50 { enter m {} } }'
for wake in signal broadcast; do
  check_every_setting "const N = 5000 monitor m { var come; condition c[2] }
    thread t[N] { repeat 20 { enter m {
      var round = come / N
      come = come + 1
      while come / N == round { wait c[round % 2] }
      $wake c[round % 2]
    } } }"
done

# Each thread has a queue of its own.
check_every_setting 'const N = 5000 semaphore s[N] = 0
  thread t[N] { repeat 50 { up s[(me + 1) % N]; down s[me] } }'
check_every_setting 'const N = 5000 monitor m { var sent[N]; condition c[N] }
  thread t[N] { repeat 20 { enter m {
    sent[me] = sent[me] + 1
    signal c[me]
    while sent[(me + 1) % N] < sent[me] { wait c[(me + 1) % N] }
  } } }'
