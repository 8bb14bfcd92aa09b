# What the scripts share. They run the built program, $PROGRAM, in an empty folder.

# The time limit for each run, where 0 is none.
seconds=0

# Runs the program, saves what it prints in the file out, and checks its exit code.
expect_exit() {
  expected=$1
  shift
  code=0
  timeout "$seconds" "$PROGRAM" "$@" > out || code=$?
  [ "$code" != 124 ] || { echo "$*: timed out"; exit 1; }
  [ "$code" = "$expected" ] || { echo "$*: exited with $code, and not $expected"; exit 1; }
}

expect_text() {
  grep -qF -- "$1" out || { echo "expected '$1' in:"; cat out; exit 1; }
}
