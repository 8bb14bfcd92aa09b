// An error that's added and then taken away isn't blamed, and those that remain are.

import random
import ../model { Line, pick }
import ../runs { Traced, run }
import ./drawn { gains, linear_lines, output_last, signed }
import ./widening { Experiment }
import ./worked { integrator, moving_sum, two_wraps }

test "wraparound that's added to another line's and taken away again is harmless" {
  ran = run("{two_wraps}c = add s8 a, b\nd = sub s8 c, a\nout s16 d", [100])
  expect ran.verdicts() == [(2, :harmless), (3, :damage), (4, :contributes), (5, :contributes)]
  expect ran.traced() == [Traced { count: 1, from_output: 1, line: 3, after_samples: 1 }]
}

test "wraparound that's taken away is harmless, even if the sum was in range meanwhile" {
  wraps = "x = in s8\na = add s8 x, 100\nb = mul s8 x, -3\n"
  ran = run("{wraps}c = add s8 a, b\nd = sub s8 c, a\nout s16 d", [100])
  expect ran.verdicts() == [(2, :harmless), (3, :damage), (5, :contributes)]

  later = run("{wraps}c = sub s8 a, 100\nc = add s8 c, b\nd = sub s8 c, a\nout s16 d", [100])
  expect later.verdicts() == [(2, :harmless), (3, :damage), (5, :contributes), (6, :contributes)]

  // Here the sum is widened while it's right, so the only error is a's.
  widened = run("{wraps}c = add s8 a, b\nd = sub s16 c, a\nout s16 d", [100])
  expect widened.verdicts() == [(2, :damage), (3, :harmless)]
}

test "an error cancels through a product, a left shift and a negation" {
  rest = """
    c = add s16 a, b
    d = mul s16 c, 4
    e = shl s16 a, 2
    f = neg s16 e
    g = add s16 d, f
    out s16 g
    """
  ran = run(two_wraps + rest, [100])
  expect ran.verdicts() == [(2, :masked), (3, :damage)]
  expect ran.traced() == [Traced { count: 1, from_output: 1, line: 3, after_samples: 1 }]
}

test "an error that has only partly canceled is still blamed" {
  ran = run("{two_wraps}c = add s16 a, b\nc = add s16 c, a\nd = sub s16 c, a\nout s16 d", [100])
  expect ran.verdicts() == [(2, :damage), (3, :contributes)]
  expect ran.traced() == [Traced { count: 1, from_output: 1, line: 2, after_samples: 1 }]
}

test "an old burst in an integrator isn't blamed for a later one" {
  ran = run(integrator, [120, 1, 2, 3, 4, 5, 6, 7, 1, 100, 2, 3, 3, 2, 1, 90])
  expect ran.verdicts() == [(6, :damage), (7, :damage)]
  expect ran.traced() == [
    Traced { count: 1, from_output: 1, line: 6, after_samples: 2 },
    Traced { count: 2, from_output: 3, line: 7, after_samples: 10 },
  ]
}

test "two bursts in one output share the blame, and the earlier is first" {
  ran = run(integrator, [120, 1, 2, 100, 4, 5, 6, 7])
  expect ran.verdicts() == [(6, :damage), (7, :contributes)]
  expect ran.traced() == [Traced { count: 1, from_output: 1, line: 6, after_samples: 2 }]
}

test "a burst is blamed only while it's in a moving sum's window" {
  ran = run(moving_sum, [120, 1, 2, 3, 1, 100, 4, 5, 1, 1, 2, 2, 3, 3, 4, 4])
  expect ran.verdicts() == [(6, :damage), (7, :damage)]
  expect ran.traced() == [
    Traced { count: 4, from_output: 1, line: 6, after_samples: 2 },
    Traced { count: 2, from_output: 5, line: 7, after_samples: 6 },
  ]
}

test "an error cancels against its own copy, however that was made" {
  copied = each("mov s8 a", "mov s16 a", "max s16 a, -999", "div s16 a, 1", "select s8 1, a, b")
  ran = run("{two_wraps}e = {copied}\nc = add s16 e, b\nd = sub s16 c, a\nout s16 d", [100])
  expect not ran.blames(2) and not ran.blames(4)
  expect ran.traced() == [Traced { count: 1, from_output: 1, line: 3, after_samples: 1 }]
}

test "a widened error that's taken away in a narrower format isn't blamed" {
  // The output is 220 + b, whatever a is.
  source = """
    a = in s6
    b = in s2
    wide = sub s16 a, 220
    c = add s16 a, b
    d = sub s8 c, wide
    out s16 d
    """
  expect run(source, [240, 4]).verdicts() == [(1, :masked), (2, :damage), (5, :contributes)]
}

test "an error that's taken away isn't blamed, whatever the widths" (seed: u64) {
  var rng = random.new(seed)
  for _ in 0..20 {
    source = """
      a = in s{rng.between(4, 8)}
      b = in s2
      wide = sub s16 a, {rng.between(-300, 300)}
      c = add s16 a, b
      d = sub s{rng.between(4, 10)} {if rng.chance(0.5) { "c, wide" } else { "wide, c" }}
      out s16 d
      """
    ran = run(source, [rng.between(-300, 300), 4])
    expect not ran.blames(1) and ran.blames(2)
  }
}

test "the lines that are blamed are those that are worth widening" (seed: u64) {
  var rng = random.new(seed), lines = List<Line>(), suspects = List<Size>()
  for gain in gains {
    lines.push(signed(gain, "in", 8, "0"))
    suspects.push(lines.size)
    lines.push(signed(gain, "mul", rng.between(8, 9), gain, "5"))
    use = pick(edit rng, "mov mov mov mul shr abs xor".words().list())
    lines.push(signed(gain, use, 64, gain, if use == "mul" { gain } else { "1" }))
  }

  passes = each(1..=4)
  lines += linear_lines(edit rng, 64) + output_last(passes)
  samples = List.filled_by(gains.size * passes, _ => i128(rng.between(-128, 127)))
  Experiment(lines, samples).expect_worth_widening(suspects)
}
