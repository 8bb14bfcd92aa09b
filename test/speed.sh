#!/bin/sh
set -e
# Runs the built program, $PROGRAM, on routines where following errors could take minutes. Each run
# needs about a tenth of its time limit, or less.
. "$(dirname "$0")/helpers.sh"
seconds=20

# Given 500, this sum wraps on its first turn only, and is right again by that turn's end.
awk 'BEGIN {
  print "var sum = 0\nx = in s16\nrepeat 200000"
  for (i = 0; i < 256; i++) print "sum = " (i < 128 ? "add" : "sub") " s16 sum, x"
  print "x = mov s16 1\nend\nout s16 sum"
}' > burst.fx
echo 500 > loud
expect_exit 0 profile burst.fx loud
[ "$(grep -c ' harmless$' out)" = 125 ]

# Writes a routine in which 512 copies of some lines overflow into a sum, and leave it at 0. They add
# to it and then subtract, in place of OP. The other lines then run five million times.
write_burst() {
  awk -v loud="$1" -v quiet="$2" 'BEGIN {
    print "var sum = 0\nvar t = 0\nvar y = 0\narray cell[1]\nx = in s16\nclipped = mov s8 x"
    for (i = 0; i < 512; i++) {
      lines = loud
      gsub("OP", i < 256 ? "add" : "sub", lines)
      print lines
    }

    print "y = mov s16 0\nclipped = mov s16 0\nrepeat 5000000\n" quiet "\nend\nout s16 sum"
  }' > burst.fx
}

# Errors cancel by coming back into range, by offsetting each other, or by being taken away. After
# any of those, no use of the sum is slow.
seconds=10
for burst in \
  'sum = OP s16 sum, x' \
  'y = mov s8 x\nsum = OP s32 sum, y' \
  'y = mov s8 clipped\ny = sub s32 y, clipped\nsum = OP s32 sum, y'
do
  for use in \
    'sum = add s32 y, sum' \
    'sum = mul s16 sum, 3' \
    't = sub s16 t, sum' \
    't = max s16 t, sum' \
    't = shr s16 sum, 1' \
    't = mov s4 sum' \
    'sum = select s16 x, sum, 0' \
    'store s4 cell[0], sum\nt = load s32 cell[0]'
  do
    printf '%s, and then %s\n' "$burst" "$use"
    write_burst "$burst" "$use"
    expect_exit 0 profile burst.fx loud
  done

  write_burst "$burst" 't = add s32 t, sum'
  for command in run resize narrow; do expect_exit 0 $command burst.fx loud; done
done

# A plain running sum is quick even while some other value stays wrapped.
write_burst 'sum = OP s16 sum, x\nunused = mov s8 x' 'sum = add s16 sum, y\nsum = sub s16 sum, y'
expect_exit 0 profile burst.fx loud

# Writes an FIR filter whose adders are too narrow, given how many taps and samples it has.
write_filter() {
  awk -v n="$1" 'BEGIN {
    print "x = in s8"
    for (i = 0; i <= n; i++) print "var z" i " = 0"
    for (i = 0; i < n; i++)
      print "p = mul s16 x, " (i * i * 37) % 255 - 127 "\nz" i " = add s16 z" i + 1 ", p"
    print "out s32 z0"
  }' > filter.fx
  awk -v n="$2" 'BEGIN { for (i = 0; i < n; i++) print (i * i * 7919) % 251 - 125 }' > signal
}

# With wide adders nothing overflows, so that gives the right routine and the exact outputs.
seconds=20
write_filter 1024 6000
sed 's/add s16/add s32/' filter.fx > wide.fx
"$PROGRAM" resize wide.fx signal > resized.fx
expect_exit 0 resize filter.fx signal
cmp out resized.fx
"$PROGRAM" run wide.fx signal | cut -d ' ' -f 1 > exact
expect_exit 1 run filter.fx signal
cut -d ' ' -f 2 out | cmp - exact

write_filter 5000 500
for command in resize narrow; do expect_exit 0 $command filter.fx signal; done
expect_exit 1 run filter.fx signal

# Ten thousand lines overflow into one sum. Following each one's error would take many minutes.
seconds=60
awk 'BEGIN {
  print "var sum = 0\nx = in s8"
  for (i = 0; i < 10000; i++) print "sum = add s8 sum, x"
  print "low = and u8 sum, 31\nout u8 low"
}' > long.fx
seq 1 50 > ramp
expect_exit 0 narrow long.fx ramp --explain
[ "$(grep -c ' -> s5, may wrap, set by line 10003$' out)" = 10001 ]
expect_text 'total: 80024 -> 50015 bits'
sed 's/add s8/&!/' long.fx > long_pinned.fx
expect_exit 0 narrow long_pinned.fx ramp --explain
[ "$(grep -c ': s8 -> s8, pinned$' out)" = 10000 ]
