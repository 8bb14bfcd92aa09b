// Errors that an operation mixes share the blame, and can only cancel together.

import ../runs { Traced, run }
import ./worked { two_wraps }

test "an error that was squared can still be taken away" {
  source = """
    var total = 0
    a = in s8
    ga = mul s10 a, 5
    p = mul s32 ga, ga
    total = add s32 total, p
    start = mov s32 total
    b = in s8
    gb = mul s10 b, 6
    p = mul s32 gb, gb
    total = add s32 total, p
    y = sub s32 total, start
    out s32 y
    """
  ran = run(source, [120, 3, 2, 100])
  expect ran.verdicts() == [(3, :masked), (8, :damage)]
  expect ran.traced() == [Traced { count: 1, from_output: 2, line: 8, after_samples: 4 }]
}

test "a product of wrapped values can lose more than they had lost" {
  // x is 65,556, which the machine has as 20, and even 20 * 20 doesn't fit.
  square = "x = in s16\np = mul s8 x, x\n"
  expect run("{square}out s64 p", [65_556]).verdicts() == [(1, :damage), (2, :contributes)]

  // Here the wraparound of x cancels, and that leaves the product's.
  ran = run("{square}q = sub s16 p, {65_556 * 65_556}\nout s16 q", [65_556])
  expect ran.actual() == [-512] and ran.exact() == [0]
  expect ran.verdicts() == [(1, :harmless), (2, :damage)]
}

test "mixed errors share the blame, and cancel together" {
  // Halving doesn't mix these. Line 4's two errors then merge in the total, under the earlier date.
  (count, date) = each((9, 5), (1, 2))
  source = """
    var total = 0
    var last = 0
    a = in s8
    b = in s8
    c = in s8
    s = add s16 a, b
    s = add s16 s, c
    s = shr s16 s, {count}
    total = add s16 total, s
    y = sub s16 total, last
    last = mov s16 total
    out s16 y
    """
  ran = run(source, [200, 200, 0, 0, 200, 200])
  expect ran.verdicts() == [(3, :damage), (4, :damage), (5, :contributes)]
  expect ran.traced() == [
    Traced { count: 1, from_output: 1, line: 3, after_samples: 1 },
    Traced { count: 1, from_output: 2, line: 4, after_samples: date },
  ]
  expect run(source, [200, 200, 0, 0, 0, each(200, -400)]).traced() == [
    Traced { count: 1, from_output: 1, line: 3, after_samples: 1 },
    Traced { count: 1, from_output: 2, line: 5, after_samples: 6 },
  ]
}

test "taking away one of two mixed errors doesn't clear it" {
  // The halved sum is off by just as much as a is, but only half of that is a's.
  halved = each("shr s16 c, 1", "div s16 c, 2")
  rest = "c = add s16 a, b\nc = {halved}\ne = mul s8 x, 5\nc = add s16 c, e\nd = sub s16 c, a"
  expect run("{two_wraps}{rest}\nout s16 d", [100]).verdicts()
    == [(2, :damage), (3, :contributes), (6, :contributes)]
}
