// Which lines are blamed for a wrong output, when several have overflowed.

import ./runs { Run, run }

// For each group of wrong outputs: how many there are, the number of the earliest, the line of its
// first overflow, and how many samples had been read by then.
fn Run.traced(self) -> List<(Int, Int, Int, Int)> {
  @machine.profile.traces().map(each => {
    line = @routine.instructions[each.overflow.site].line
    (each.count, each.output_number, line, each.overflow.samples_read)
  })
}

// Given 100, lines 2 and 3 each lose 256.
const two_wraps = "x = in s8\na = add s8 x, 100\nb = mul s8 x, 3\n"

test "wraparound that's added to another line's and taken away again is harmless" {
  ran = run("{two_wraps}c = add s8 a, b\nd = sub s8 c, a\nout s16 d", [100])
  expect ran.verdicts() == [(2, :harmless), (3, :damage), (4, :contributes), (5, :contributes)]
  expect ran.traced() == [(1, 1, 3, 1)]
}

test "an error cancels through a product, a left shift and a negation" {
  rest = """
    c = add s16 a, b
    d = mul s16 c, 4
    e = shl s16 a, 2
    f = neg s16 e
    g = add s16 d, f
    out s16 g
    """
  ran = run(two_wraps + rest, [100])
  expect ran.verdicts() == [(2, :masked), (3, :damage)] and ran.traced() == [(1, 1, 3, 1)]
}

test "an error that has only partly canceled is still blamed" {
  ran = run("{two_wraps}c = add s16 a, b\nc = add s16 c, a\nd = sub s16 c, a\nout s16 d", [100])
  expect ran.verdicts() == [(2, :damage), (3, :contributes)] and ran.traced() == [(1, 1, 2, 1)]
}

const integrator = """
  var acc = 0
  var last = 0
  repeat 2
    a = in s8
    b = in s8
    ga = mul s10 a, 5
    gb = mul s10 b, 6
    s = add s16 ga, gb
    acc = add s16 acc, s
  end
  y = sub s16 acc, last
  last = mov s16 acc
  out s16 y
  """

test "an old burst in an integrator isn't blamed for a later one" {
  ran = run(integrator, [120, 1, 2, 3, 4, 5, 6, 7, 1, 100, 2, 3, 3, 2, 1, 90])
  expect ran.verdicts() == [(6, :damage), (7, :damage)]
  expect ran.traced() == [(1, 1, 6, 2), (2, 3, 7, 10)]
}

test "two bursts in one output share the blame, and the earlier is first" {
  ran = run(integrator, [120, 1, 2, 100, 4, 5, 6, 7])
  expect ran.verdicts() == [(6, :damage), (7, :contributes)] and ran.traced() == [(1, 1, 6, 2)]
}

const moving_sum = """
  array past[4]
  var sum = 0
  repeat 4 as i
    a = in s8
    b = in s8
    ga = mul s10 a, 5
    gb = mul s10 b, 6
    s = add s16 ga, gb
    gone = load s16 past[i]
    store s16 past[i], s
    sum = add s16 sum, s
    sum = sub s16 sum, gone
    out s16 sum
  end
  """

test "a burst is blamed only while it's in a moving sum's window" {
  ran = run(moving_sum, [120, 1, 2, 3, 1, 100, 4, 5, 1, 1, 2, 2, 3, 3, 4, 4])
  expect ran.verdicts() == [(6, :damage), (7, :damage)]
  expect ran.traced() == [(4, 1, 6, 2), (2, 5, 7, 6)]
}

test "an error that was squared can still be taken away" {
  source = """
    var total = 0
    a = in s8
    ga = mul s10 a, 5
    p = mul s32 ga, ga
    total = add s32 total, p
    start = mov s32 total
    b = in s8
    gb = mul s10 b, 6
    p = mul s32 gb, gb
    total = add s32 total, p
    y = sub s32 total, start
    out s32 y
    """
  ran = run(source, [120, 3, 2, 100])
  expect ran.verdicts() == [(3, :masked), (8, :damage)] and ran.traced() == [(1, 2, 8, 4)]
}
