#!/bin/sh
# Tests the output and exit codes of the built program, $PROGRAM. It runs in an empty folder.
set -eu

# Runs a command, saves what it prints in the files out and err, and checks its exit code.
expect_exit() {
  expected_code=$1
  shift
  code=0
  "$@" > out 2> err || code=$?
  if [ "$code" != "$expected_code" ]; then
    echo "$*: expected exit code $expected_code, but got $code: $(cat err)"
    exit 1
  fi
}

expect_text() {
  grep -qF -- "$2" "$1" || { echo "expected '$2' in $1, but got: $(cat "$1")"; exit 1; }
}

echo 'semaphore s = 1 thread t[2] { down s; up s }' > good
expect_exit 0 "$PROGRAM" run good
expect_text out 'Finished after 4 steps.'

echo 'semaphore s = 0 thread t { down s }' > stuck
expect_exit 1 "$PROGRAM" run stuck
expect_text out 'Deadlock after 1 step'

# A run that never ends prints as it goes, and stops when its reader does.
echo 'thread t { loop {} }' > endless
"$PROGRAM" run endless | head -n 100 > out
expect_text out 't, line 1: loop'

# The command that compare prints shows the same failure, even for an odd name or no steps at all.
wakeup() { "$PROGRAM" "$@"; }
for threads in 'thread t[2] { x = x + 1 }' 'thread t {}'; do
  echo "var x $threads finally assert x == 2" > "ann's race"
  expect_exit 1 "$PROGRAM" compare "ann's race"
  replay=$(sed -n 's/^  To watch it: //p' out | head -n 1)
  expect_exit 1 eval "$replay"
  expect_text out 'finally assert x == 2'
done

# A name that begins with a dash isn't replayed as an option.
cp stuck "./-it's stuck"
expect_exit 1 "$PROGRAM" compare -- "-it's stuck"
replay=$(sed -n 's/^  To watch it: //p' out | head -n 1)
expect_exit 1 eval "$replay"
expect_text out 'Deadlock after 1 step'

# The shell can pass on a name that has a line break, or isn't UTF-8.
for name in "$(printf 'two\nlines')" "$(printf 'caf\351')"; do
  cp stuck "$name"
  expect_exit 1 "$PROGRAM" compare "$name"
  replay=$(sed -n 's/^  To watch it: wakeup //p' out | head -n 1)
  expect_exit 1 bash -c "\"\$PROGRAM\" $replay"
  expect_text out 'Deadlock after 1 step'
done

# Lost output isn't mistaken for a verdict.
if [ -w /dev/full ]; then
  to_full_disk() { "$PROGRAM" "$@" > /dev/full; }
  expect_exit 4 to_full_disk compare good
  expect_text err 'the output is incomplete'
fi

expect_exit 2 "$PROGRAM" run missing
expect_text err 'no such file or folder'

expect_exit 0 "$PROGRAM" --help
expect_text out usage
