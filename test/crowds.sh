#!/bin/sh
# Checks that a run of the built tool, $PROGRAM, stays quick with thousands of threads.
set -eu

# Runs a program, and checks a piece of what it prints. Each run takes a second or less. The limit
# leaves room for a slow machine, but not for looking at every thread in every step.
check() {
  source=$1
  expected_text=$2
  shift 2
  echo "$source" > crowd
  code=0
  timeout 20 "$PROGRAM" run crowd --quiet "$@" > out || code=$?
  if [ "$code" != 0 ] || ! grep -qF -- "$expected_text" out; then
    echo "$source $*: exited with $code (124 is too slow), and printed: $(head -c 200 out)"
    exit 1
  fi
}

check 'var x semaphore m = 1 thread t[1000] { repeat 1000 { down m; x = x + 1; up m } }' 'x = 1000000'
check 'monitor m { var x } thread t[1000] { repeat 1000 { enter m { x = x + 1 } } }' 'x = 1000000'
check 'var x thread t[100000] { x = x + 1 }' 'Finished after 200,000 steps.'
