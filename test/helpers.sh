# What the scripts here share. This has no #! line, so it isn't run as a test itself.

wakeup() { "$PROGRAM" "$@"; }

# expect_exit CODE COMMAND...
# Runs a command, saves what it prints in the files out and err, and checks its exit code.
expect_exit() {
  expected_code=$1
  shift
  code=0
  "$@" > out 2> err || code=$?
  if [ "$code" != "$expected_code" ]; then
    echo "$*: expected exit code $expected_code, but got $code: $(end_of out) $(end_of err)"
    exit 1
  fi
}

# expect_text FILE TEXT
expect_text() {
  grep -qF -- "$2" "$1" || { echo "expected '$2' in $1, which ends: $(end_of "$1")"; exit 1; }
}

# check CODE TEXT COMMAND...
# Runs a command, and checks its exit code and a piece of its standard output.
check() {
  check_code=$1
  check_text=$2
  shift 2
  expect_exit "$check_code" "$@"
  (expect_text out "$check_text") || { echo "from: $*"; exit 1; }
}

# A large program's output is too long to show whole.
end_of() { tail -n 3 "$1" | cut -c 1-200; }
