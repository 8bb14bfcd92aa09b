#!/bin/sh
set -e
# Runs the built program, $PROGRAM, on the example routines and a million samples of noise.
examples=$(dirname "$0")/../examples
. "$(dirname "$0")/helpers.sh"

awk 'BEGIN {
  state = 1
  for (i = 0; i < 1048576; i++) { state = state * 16807 % 2147483647; print state % 256 - 128 }
}' > noise

expect_exit 1 profile "$examples/mean.fx" "$examples/pairs.txt"
expect_text 'Output 4 is -48, and should be 80.'

# The CIC filter's wraparound is harmless, and isn't blamed when a comb is too narrow.
cat noise | expect_exit 0 profile "$examples/cic.fx"
expect_text '1,048,576 samples, 65,536 outputs, 0 wrong.'
[ "$(grep -c ' harmless$' out)" = 5 ]
sed 's/^step = sub s16/step = sub s13/' "$examples/cic.fx" > narrow.fx
expect_exit 1 profile narrow.fx noise
expect_text 'Its first overflow was at line 14 '
[ "$(grep -c ' harmless$' out)" = 4 ]

# Its integrators may be pinned at the 16 bits that full scale needs, though they wrap, but not at 12.
sed 's/in s8/&!/; s/add s16/&!/; s/out s16/&!/' "$examples/cic.fx" > pinned.fx
grep '!' pinned.fx > pins
expect_exit 0 narrow pinned.fx noise
grep '!' out | cmp - pins
mv out narrowed.fx
expect_exit 0 profile narrowed.fx noise
[ "$(grep -c 'add s16! .* harmless$' out)" = 2 ]
expect_exit 3 resize pinned.fx noise
sed 's/add s16!/add s12!/' pinned.fx > tight.fx
expect_exit 3 narrow tight.fx noise
[ ! -s out ]

# Four stages outgrow 64 bits, so resize refuses them. narrow finds the width that's exact.
cat > four.fx <<'END'
array sums[4]
array last[4]
repeat 16
  x = in s32
  repeat 4 as stage
    sum = load s32 sums[stage]
    x = add s32 sum, x
    store s32 sums[stage], x
  end
end
repeat 4 as stage
  before = load s32 last[stage]
  store s32 last[stage], x
  x = sub s32 x, before
end
out s32 x
END
head -n 200000 noise | awk '{ print $1 + 128 }' > offset
expect_exit 3 resize four.fx offset
expect_exit 0 narrow four.fx offset
mv out narrowed.fx
[ "$(grep -c ' s25 ' narrowed.fx)" = 7 ]
expect_exit 0 profile narrowed.fx offset
expect_text '200,000 samples, 12,500 outputs, 0 wrong.'
[ "$(grep -c ' harmless$' out)" = 6 ]

# The power detector's total overflows. With the suggested widths, it gives the exact outputs.
expect_exit 1 profile "$examples/power.fx" noise
expect_text 'Its first overflow was at line 24 '
expect_exit 1 run "$examples/power.fx" noise
cut -d ' ' -f 2 out > exact
[ "$(wc -l < exact)" -eq 4096 ]
expect_exit 0 resize "$examples/power.fx" noise
mv out resized.fx
expect_exit 0 run resized.fx noise
cut -d ' ' -f 1 out | cmp - exact

# One channel is loud for half a million samples, and then the other. The integrator wraps all the
# while and never loses either error, but each output has only its own.
cat > channels.fx <<'END'
var acc = 0
var last = 0
a = in s8
b = in s8
ga = mul s10 a, 5
gb = mul s10 b, 6
s = add s16 ga, gb
acc = add s16 acc, s
y = sub s16 acc, last
last = mov s16 acc
out s16 y
END
awk 'BEGIN {
  for (i = 0; i < 250000; i++) print 103 + i % 25, i % 50
  for (i = 0; i < 250000; i++) print i % 50, (i % 3 ? -1 : 1) * (103 + i % 25)
}' > bursts
expect_exit 1 profile channels.fx bursts
[ "$(grep -c '^250,000 wrong outputs at line 11 ' out)" = 2 ]
[ "$(grep -c ' = mul .* damage$' out)" = 2 ]
[ "$(grep -c ' harmless$' out)" = 2 ]

# A routine with as many elements as it may have runs.
cat > largest.fx <<'END'
array taps = 1, 2, 1
array history[16777213]
x = in s8
store s8 history[16777212], x
x = load s8 history[16777212]
out s8 x
END
echo 7 | expect_exit 0 run largest.fx
expect_text '7 7'

# Lost output has its own exit code, so that it isn't taken for a finding.
if [ -w /dev/full ]; then
  code=0
  "$PROGRAM" run "$examples/mean.fx" "$examples/pairs.txt" > /dev/full 2> out || code=$?
  [ "$code" = 2 ]
  expect_text 'the disk is full'

  # A live stream never ends, so that can't wait for the last sample.
  code=0
  yes 1 | timeout 20 "$PROGRAM" run "$examples/mean.fx" > /dev/full 2> out || code=$?
  [ "$code" = 2 ]
  expect_text 'the disk is full'
fi
