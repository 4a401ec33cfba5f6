#!/bin/sh
# Tests the output and exit codes of the built program, $PROGRAM. It runs in an empty folder.
set -eu
. "$(dirname "$0")/helpers.sh"

echo 'semaphore s = 1 thread t[2] { down s; up s }' > good
check 0 'Finished after 4 steps.' wakeup run good

echo 'semaphore s = 0 thread t { down s }' > stuck
check 1 'Deadlock after 1 step' wakeup run stuck

# A run that never ends prints as it goes, and stops when its reader does.
echo 'thread t { loop {} }' > endless
wakeup run endless | head -n 100 > out
expect_text out 't, line 1: loop'

# The command that compare prints shows the same failure, even for an odd name or no steps at all.
for threads in 'thread t[2] { x = x + 1 }' 'thread t {}'; do
  echo "var x $threads finally assert x == 2" > "ann's race"
  expect_exit 1 wakeup compare "ann's race"
  replay=$(sed -n 's/^  To watch it: //p' out | head -n 1)
  check 1 'finally assert x == 2' eval "$replay"
done

# A name that begins with a dash isn't replayed as an option.
cp stuck "./-it's stuck"
expect_exit 1 wakeup compare -- "-it's stuck"
replay=$(sed -n 's/^  To watch it: //p' out | head -n 1)
check 1 'Deadlock after 1 step' eval "$replay"

# The shell can pass on a name that has a line break, or isn't UTF-8.
for name in "$(printf 'two\nlines')" "$(printf 'caf\351')"; do
  cp stuck "$name"
  expect_exit 1 wakeup compare "$name"
  replay=$(sed -n 's/^  To watch it: wakeup //p' out | head -n 1)
  check 1 'Deadlock after 1 step' bash -c "\"\$PROGRAM\" $replay"
done

# Lost output isn't mistaken for a verdict.
if [ -w /dev/full ]; then
  to_full_disk() { wakeup "$@" > /dev/full; }
  expect_exit 4 to_full_disk compare good
  expect_text err 'the output is incomplete'
fi

expect_exit 2 wakeup run missing
expect_text err 'no such file or folder'

check 0 usage wakeup --help
