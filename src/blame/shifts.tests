// An error that passes whole through a right shift is followed on its own.

import random { Rng }
import ../model { Line, pick }
import ../runs { Traced, run }
import ./drawn { gains, linear_lines, output_last, signed }
import ./widening { Experiment }
import ./worked { two_wraps }

const pruned_filter = """
  var first = 0
  var second = 0
  var last_second = 0
  var last_step = 0
  repeat 16
    x = in s8
    first = add s16 first, x
    pruned = shr s16 first, 2
    second = add s14 second, pruned
  end
  step = sub s14 second, last_second
  last_second = mov s14 second
  y = sub s14 step, last_step
  last_step = mov s14 step
  out s14 y
  """

test "a pruned integrator isn't blamed for a clipped sample" {
  var samples = List.filled(320, i128(120))
  samples[299] = 130
  ran = run(pruned_filter, samples)
  expect ran.traced() == [Traced { count: 2, from_output: 19, line: 6, after_samples: 300 }]
  expect ran.verdicts() == [
    (6, :damage),
    (7, :masked),
    (8, :masked),
    (9, :harmless),
    (11, :harmless),
    (12, :harmless),
    (14, :harmless),
  ]
}

// Given 66,000 and 130, line 1 puts y off by 128, and line 2 by one more.
const shifted_sum = "a = in s16\nb = in s8\nsum = add s16 a, b\ny = shr s16 sum, 9\n"

test "an error that passes whole through a shift isn't blamed if it's then discarded" {
  ran = run("{shifted_sum}z = sub s7 y, 128\nout s7 z", [66_000, 130])
  expect ran.verdicts() == [(1, :masked), (2, :damage), (3, :masked), (4, :masked)]
  expect ran.traced() == [Traced { count: 1, from_output: 1, line: 2, after_samples: 2 }]
}

test "an error that passes whole through a shift is blamed if it reaches the output" {
  ran = run("{shifted_sum}z = sub s8 y, 128\nout s8 z", [66_000, 130])
  expect ran.verdicts() == [(1, :damage), (2, :contributes), (3, :contributes), (4, :contributes)]
  expect ran.traced() == [Traced { count: 1, from_output: 1, line: 1, after_samples: 1 }]
}

test "an error that's shifted out isn't blamed for one that passes whole" {
  ran = run("{shifted_sum}out s16 y", [66_000, 400])
  expect ran.verdicts() == [(1, :damage), (2, :contributes), (3, :contributes), (4, :contributes)]

  shifted_out = run("{shifted_sum}out s16 y", [65_700, 130])
  expect shifted_out.verdicts()
    == [(1, :damage), (2, :masked), (3, :contributes), (4, :contributes)]
}

test "errors that offset each other pass through a shift, so one can be taken away" {
  steps = "c = sub s16 a, b\nc = shr s16 c, 1\ne = shr s16 b, 1\nd = add s16 c, e"
  expect run("{two_wraps}{steps}\nout s16 d", [100]).verdicts() == [(2, :damage), (3, :masked)]
}

test "a shift by a wrong count passes nothing whole" {
  steps = "n = in u1\nc = add s16 a, b\nc = shr s16 c, n\nc = shl s16 c, 2\nd = sub s16 c, a"
  expect run("{two_wraps}{steps}\nout s16 d", [100, 2]).verdicts()
    == [(2, :damage), (3, :contributes), (4, :contributes)]
}

test "a narrow shift doesn't hide the line that lost its operand's bits first" {
  expect run("a = in s8\nb = shr u8 a, 1\nout s32 b", [415]).verdicts()
    == [(1, :damage), (2, :contributes)]
}

test "a narrow shift still contributes after another shift" {
  ran = run("a = in s9\nb = shr s8 a, 1\nc = shr s16 b, 1\nout s8 c", [-502])
  expect ran.verdicts() == [(1, :damage), (2, :contributes)]
}

test "a narrow line contributes after a shift, whatever bits it would lose" {
  // Line 4 would lose 65,792, which isn't a multiple of 2^9 as line 1's error is.
  source = "a = in s16\nb = in s8\nc = add s16 a, b\nc = mov s8 c\nc = shr s32 c, 9\nout s32 c"
  ran = run(source, [65_536, 200])
  expect ran.blames(1) and ran.blames(4)
}

test "errors that have outgrown 128 bits can be shifted" {
  growth = "c = sub s64 a, b\nc = add s64 c, 100\nrepeat 200\nc = mul s64 c, 3\nend\n"
  steps = "c = add s64 c, a\nc = shr s64 c, {each(1, 8, 63)}"
  ran = run("{two_wraps}{growth}{steps}\nout s64 c", [100])
  expect ran.actual() != ran.exact() and ran.blames(2)
}

// Drops some low bits of a name, and scales it back so that its errors can cancel their originals.
fn truncation(edit rng: Rng, name: Str) -> List<Line> {
  count = "{rng.between(1, 8)}"
  [signed(name, "shr", 64, name, count), signed(name, "shl", 64, name, count)]
}

test "the lines that are blamed after right shifts are those that are worth widening" (seed: u64) {
  var rng = random.new(seed), lines = List<Line>(), suspects = List<Size>()

  // Two of the gains are off by multiples of 256, which pass whole. The last may be off by 2.
  for gain in gains {
    lines.push(signed(gain, "in", 8, "0"))
    suspects.push(lines.size)
    lines.push(signed(gain, "mul", rng.between(8, 9), gain, "5"))
  }

  lines.push(signed("k", "shr", 64, "k", if rng.chance(0.5) { "0" } else { "7" }))
  for gain in gains {
    lines.push(signed("a", pick(edit rng, ["add", "sub"]), 64, "a", gain))
  }

  lines += truncation(edit rng, "a") + linear_lines(edit rng, 64) + truncation(edit rng, "a")

  passes = each(1..=3)
  lines += [signed("a", "sub", 64, "a", pick(edit rng, gains))] + output_last(passes)
  samples = List.filled_by(gains.size * passes, _ => i128(rng.between(-128, 127)))
  Experiment(lines, samples).expect_worth_widening(suspects)
}

// A CIC filter at the full rate, which drops low bits after some of its integrators.
fn random_pruned_filter(edit rng: Rng) -> Text {
  stages = rng.between(2, 3)
  var source = "x = in s8\n", width = rng.between(12, 16)
  for stage in 0..stages {
    source.add("var sum{stage} = 0\nsum{stage} = add s{width} sum{stage}, x\n")
    dropped = rng.between(0, 2)
    source.add("x = shr s{width} sum{stage}, {dropped}\n")
    width -= dropped
  }

  for stage in 0..stages {
    source.add("var last{stage} = 0\nstep = sub s{width} x, last{stage}\n")
    source.add("last{stage} = mov s{width} x\nx = mov s{width} step\n")
  }

  "{source}out s{width} x"
}

test "however a CIC filter is pruned, clipped samples are blamed on its input alone" (seed: u64) {
  var rng = random.new(seed)
  source = random_pruned_filter(edit rng)
  level = pick(edit rng, [-120, 60, 120])
  var samples = List.filled_by(300, _ => i128(level + rng.between(-7, 7)))
  expect run(source, samples).profile().wrong_outputs == 0

  for _ in 0..4 {
    samples[rng.below(samples.size)] = pick(edit rng, [-130, 130, 400])
  }

  ran = run(source, samples)
  expect ran.blamed_lines() == [1]
}
