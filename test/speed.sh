#!/bin/sh
set -e
# Runs the built program, $PROGRAM, on routines where following errors could take minutes. Each run
# takes about a second at most.

# Runs the program with a time limit, saves what it prints in the file out, and checks its exit code.
expect_quick() {
  expected=$1
  shift
  code=0
  timeout 20 "$PROGRAM" "$@" > out || code=$?
  [ "$code" != 124 ] || { echo "$*: timed out"; exit 1; }
  [ "$code" = "$expected" ] || { echo "$*: exited with $code, and not $expected"; exit 1; }
}

# Given 500, this sum wraps on its first turn only, and is right again by that turn's end.
awk 'BEGIN {
  print "var sum = 0\nx = in s16\nrepeat 200000"
  for (i = 0; i < 256; i++) print "sum = " (i < 128 ? "add" : "sub") " s16 sum, x"
  print "x = mov s16 1\nend\nout s16 sum"
}' > burst.fx
echo 500 > loud
expect_quick 0 profile burst.fx loud
[ "$(grep -c ' harmless$' out)" = 125 ]
