// Two lines' errors that add up to nothing aren't blamed, until one of them is taken away.

import ../runs { Traced, run }
import ./worked { integrator, moving_sum, two_wraps }

test "when one of two bursts that offset each other leaves, the other is blamed" {
  ran = run(moving_sum, [120, 1, 2, 3, 1, -100, 4, 5, 1, 1, 2, 2, 3, 3, 4, 4])
  expect ran.traced() == [
    Traced { count: 2, from_output: 1, line: 6, after_samples: 2 },
    Traced { count: 2, from_output: 5, line: 7, after_samples: 6 },
  ]
  expect run(integrator, [120, 1, 2, 3, 1, -100, 2, 3]).traced() == [
    Traced { count: 1, from_output: 1, line: 6, after_samples: 2 },
    Traced { count: 1, from_output: 2, line: 7, after_samples: 6 },
  ]
}

test "errors that offset each other aren't blamed for a later one" {
  ran = run("{two_wraps}c = sub s16 a, b\ne = mul s8 x, 5\nd = add s16 c, e\nout s16 d", [100])
  expect ran.verdicts() == [(2, :harmless), (3, :harmless), (5, :damage)]
}

test "of two errors that offset each other, one that's added again is blamed alone" {
  source = "a = in s8\nb = in s8\nc = add s10 a, b\nd = add s8 c, a\nout s16 d"
  expect run(source, [-200, 200]).verdicts() == [(1, :damage), (2, :harmless), (4, :contributes)]
}

test "an offset error comes back whichever operand takes its opposite away" {
  sum = each("c, b", "b, c")
  ran = run("{two_wraps}c = sub s16 a, b\nd = add s16 {sum}\nout s16 d", [100])
  expect ran.verdicts() == [(2, :damage), (3, :harmless)]
}

test "a new overflow can take away one of two offset errors, however long ago they canceled" {
  step = each("add s16 c, a", "neg s16 c", "max s16 c, -999", "shl s16 c, 1\nc = shr s16 c, 1")
  source = """
    var c = 0
    a = in s8
    b = in s8
    c = add s16 c, a
    c = add s16 c, b
    a = mov s8 0
    b = mov s8 0
    repeat 100000
      c = {step}
    end
    out s16 c
    """
  expect run(source, [200, -200, -200, 0]).traced()
    == [Traced { count: 1, from_output: 2, line: 3, after_samples: 2 }]
}

test "widened errors that offset each other aren't blamed for their sum's own overflow" {
  ran = run("a = in s8\nb = in s8\nc = add s16 a, 300\nd = sub s9 c, b\nout s16 d", [200, 200])
  expect ran.verdicts() == [(1, :masked), (2, :harmless), (4, :damage)]
}

test "errors that offset each other can be scaled past 128 bits" {
  ran = run(
    "{two_wraps}c = sub s16 a, b\nc = add s16 c, 100\nrepeat 200\nc = mul s16 c, 3\nend\nout s16 c",
    [100],
  )
  expect ran.actual() == [0] and ran.verdicts() == [(2, :harmless), (3, :harmless)]
}
