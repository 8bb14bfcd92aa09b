// Which lines are blamed for a wrong output, when several have overflowed.

import random { Rng }
import ./model { Line, pick }
import ./runs { Traced, run }
import ./blame/drawn { chain, gains, linear_lines, output_last, signed }
import ./blame/widening { Experiment }
import ./blame/worked { two_wraps }

test "an error that was squared can still be taken away" {
  source = """
    var total = 0
    a = in s8
    ga = mul s10 a, 5
    p = mul s32 ga, ga
    total = add s32 total, p
    start = mov s32 total
    b = in s8
    gb = mul s10 b, 6
    p = mul s32 gb, gb
    total = add s32 total, p
    y = sub s32 total, start
    out s32 y
    """
  ran = run(source, [120, 3, 2, 100])
  expect ran.verdicts() == [(3, :masked), (8, :damage)]
  expect ran.traced() == [Traced { count: 1, from_output: 2, line: 8, after_samples: 4 }]
}

test "a line that carried two errors contributes while either is left" {
  source = """
    array t[2]
    var sum = 0
    a = in s8
    b = in s8
    store s16 t[0], a
    store s16 t[1], b
    repeat 2 as i
      x = load s9 t[i]
      sum = add s16 sum, x
    end
    y = sub s16 sum, {each("a", "b")}
    out s16 y
    """
  expect run(source, [300, 300]).verdicts().last() == (8, :contributes)
}

test "a narrow copy that's taken away again isn't blamed along with the original" {
  ran = run("{two_wraps}e = mov s8 a\nc = add s16 a, e\nd = sub s16 c, e\nout s16 d", [100])
  expect ran.verdicts() == [(2, :damage), (3, :harmless), (4, :masked)]
}

// Given 280, line 1 loses 256, and line 2 is too narrow for it as well.
const wrapped_copy = "a = in s8\nb = mov s8 a\n"

test "a copy that's subtracted and added back is harmless" {
  copied = each("mov s8 a", "add s8 a, 5")
  steps = each("c = sub s16 a, b\nd = add s16 c, b", "c = sub s16 b, a\nd = sub s16 b, c")
  ran = run("a = in s8\nb = {copied}\n{steps}\nout s16 d", [280])
  expect ran.verdicts() == [(1, :damage), (2, :harmless)]
}

test "a copy that's subtracted and added back in its own format is harmless" {
  ran = run("{wrapped_copy}c = sub s8 a, b\nd = add s8 c, b\nout s16 d", [280])
  expect ran.verdicts() == [(1, :damage), (2, :harmless), (4, :contributes)]
}

test "a copy that's added back still contributes if the output depends on it" {
  steps = each(
    "c = sub s16 a, b\nc = add s16 c, b",
    "c = sub s16 a, b\nc = mul s16 c, 2",
    "c = sub s8 a, b",  // This discards what the copy loses, before that's added back.
  )

  ran = run("{wrapped_copy}{steps}\nd = add s16 c, b\nout s16 d", [280])
  expect ran.verdicts() == [(1, :damage), (2, :contributes)]
}

test "a copy is blamed again when what was subtracted from it is added back" {
  taken = each("a", "e")
  steps = "e = add s8 a, 5\nc = sub s16 b, {taken}\nd = add s16 c, {taken}"
  expect run("{wrapped_copy}{steps}\nout s16 d", [280]).verdicts()
    == [(1, :damage), (2, :contributes), (3, :harmless)]
}

test "two lines' errors stay canceled when a third line's is added back" {
  // Given 191, line 2 gains 128 and line 3 loses it, so c is right.
  source = "a = in s8\nb = mov s7 a\nb = add s7 b, 4\nc = sub s16 b, a\nd = add s16 c, a\nout s16 d"
  expect run(source, [191]).verdicts() == [(1, :damage), (2, :harmless), (3, :harmless)]
}

test "a copy that has canceled isn't blamed when its original is added again" {
  steps = each(
    "c = sub s16 a, b",
    "e = add s8 a, 5\nc = sub s16 b, e",
    "c = sub s8 b, a",
    "e = add s8 a, 5\nc = sub s8 e, b\na = mov s16 e",
  )

  ran = run("{wrapped_copy}{steps}\nd = add s16 c, a\nout s16 d", [280])
  expect ran.blames(1) and not ran.blames(2)
}

test "a copy cancels, whatever linear steps come before it's added back" {
  steps = each(
    "c = mul s16 c, 4\nb = shl s16 b, 2",
    "c = add s16 c, 7\nc = min s16 c, 999",
    "store s16 t[0], c\nc = load s32 t[0]",
    "c = sub s16 c, b\nc = add s16 c, b",
    "e = in s8\nc = add s16 c, e",
  )

  source = "{wrapped_copy}array t[1]\nc = sub s16 a, b\n{steps}\nd = add s32 c, b\nout s32 d"
  ran = run(source, [280, 300])
  expect ran.blames(1) and not ran.blames(2)
}

test "a copy cancels when it's shifted right and added back" {
  steps = "c = sub s16 a, b\nc = shr s16 c, 2\ne = shr s16 b, 2\nd = add s16 c, e"
  expect run("{wrapped_copy}{steps}\nout s16 d", [280]).verdicts() == [(1, :damage), (2, :masked)]
}

test "a copy cancels when it's added back in a later pass" {
  source = """
    var held = 0
    var b = 0
    d = add s16 held, b
    out s16 d
    a = in s8
    b = mov s8 a
    held = sub s16 a, b
    """
  expect run(source, [280, -600, 130]).verdicts() == [(5, :damage), (6, :harmless)]
}

test "an error that a narrower format discards isn't blamed, though another stays" {
  source = """
    x = in s8
    a = mul s10 x, 6
    a = shr s16 a, 1
    b = add s8 x, 100
    b = shr s16 b, 2
    c = add s16 a, b
    d = sub s8 c, 300
    out s8 d
    """
  expect run(source, [100]).verdicts() == [(2, :masked), (4, :damage)]
}

test "an error is still blamed while the exact value needs the bits that it lost" {
  ran = run("a = in s8\nc = shl s8 a, 3\nout s10 c", [-208])
  expect ran.verdicts() == [(1, :damage), (2, :contributes), (3, :contributes)]

  // Here a's error makes the machine wrap back, but the exact sum is still out of range.
  pushed = run("a = in u9\nb = in s8\na = shr s16 a, 3\nb = add s8 b, a\nout s9 b", [-129, -141])
  expect pushed.verdicts() == [(1, :damage), (2, :contributes), (4, :contributes)]
}

test "an overflow isn't harmless because the next line would have lost the same bits" {
  (source, sample): (Str, i128) = each(
    ("a = in s8\nb = abs s8 a", 280),
    ("a = in s8\nb = max s8 a, 0", 280),
    ("a = in s8\nb = shl s10 a, 2", 200),
  )

  ran = run("{source}\nout s16 b", [sample])
  expect ran.verdicts() == [(1, :damage), (2, :contributes)]
  expect ran.traced() == [Traced { count: 1, from_output: 1, line: 1, after_samples: 1 }]
}

test "a line that's too narrow stays blamed when the error that it carried is discarded" {
  ran = run("a = in s8\nc = shr s5 a, 1\nout s4 c", [100])
  expect ran.verdicts() == [(2, :damage), (3, :contributes)]
}

test "a line that's too narrow for both factors of a square contributes" {
  ran = run("a = in s8\nb = mov s9 a\nc = mul s10 b, b\nout s32 c", [257])
  expect ran.verdicts() == [(1, :damage), (2, :contributes), (3, :contributes)]
}

test "a product of wrapped values can lose more than they had lost" {
  // x is 65,556, which the machine has as 20, and even 20 * 20 doesn't fit.
  square = "x = in s16\np = mul s8 x, x\n"
  expect run("{square}out s64 p", [65_556]).verdicts() == [(1, :damage), (2, :contributes)]

  // Here the wraparound of x cancels, and that leaves the product's.
  ran = run("{square}q = sub s16 p, {65_556 * 65_556}\nout s16 q", [65_556])
  expect ran.actual() == [-512] and ran.exact() == [0]
  expect ran.verdicts() == [(1, :harmless), (2, :damage)]
}

test "a tie in max or min doesn't hide a line that would mend the output" {
  (first, mnemonic, sample): (Str, Str, i128) = each(("s8", "max", 200), ("u8", "min", -10))
  source = "a = in {first}\nb = in u7\nm = {mnemonic} s16 {each("a, b", "b, a")}\nout s16 m"
  ran = run(source, [sample, sample])
  expect ran.verdicts() == [(1, :damage), (2, :contributes)]
  expect ran.traced() == [Traced { count: 1, from_output: 1, line: 1, after_samples: 1 }]
}

test "an operand that couldn't mend a max is still passed over" {
  // The machine has b as 72, and then as 246, which is past the exact value.
  (format, a, b): (Str, i128, i128) = each(("u7", 199, 200), ("u9", -266, -266))
  ran = run("a = in s8\nb = in {format}\nm = max s16 a, b\nout s16 m", [a, b])
  expect ran.verdicts() == [(1, :harmless), (2, :damage)]
}

test "a limit that isn't reached doesn't mix the errors that pass it" {
  sum = "{two_wraps}c = {each("add", "sub")} s16 a, b\n"
  ran = run("{sum}c = min s16 c, 999\nd = sub s16 c, a\nout s16 d", [100])
  expect not ran.blames(2)
  expect ran.traced() == [Traced { count: 1, from_output: 1, line: 3, after_samples: 1 }]
}

test "a narrow shift still contributes after a limit that isn't reached" {
  ran = run("a = in s9\nb = shr s8 a, 1\nc = min s9 b, 11\nout s16 c", [-502])
  expect ran.verdicts() == [(1, :damage), (2, :contributes)]
}

test "mixed errors share the blame, and cancel together" {
  // Halving doesn't mix these. Line 4's two errors then merge in the total, under the earlier date.
  (count, date) = each((9, 5), (1, 2))
  source = """
    var total = 0
    var last = 0
    a = in s8
    b = in s8
    c = in s8
    s = add s16 a, b
    s = add s16 s, c
    s = shr s16 s, {count}
    total = add s16 total, s
    y = sub s16 total, last
    last = mov s16 total
    out s16 y
    """
  ran = run(source, [200, 200, 0, 0, 200, 200])
  expect ran.verdicts() == [(3, :damage), (4, :damage), (5, :contributes)]
  expect ran.traced() == [
    Traced { count: 1, from_output: 1, line: 3, after_samples: 1 },
    Traced { count: 1, from_output: 2, line: 4, after_samples: date },
  ]
  expect run(source, [200, 200, 0, 0, 0, each(200, -400)]).traced() == [
    Traced { count: 1, from_output: 1, line: 3, after_samples: 1 },
    Traced { count: 1, from_output: 2, line: 5, after_samples: 6 },
  ]
}

test "taking away one of two mixed errors doesn't clear it" {
  // The halved sum is off by just as much as a is, but only half of that is a's.
  halved = each("shr s16 c, 1", "div s16 c, 2")
  rest = "c = add s16 a, b\nc = {halved}\ne = mul s8 x, 5\nc = add s16 c, e\nd = sub s16 c, a"
  expect run("{two_wraps}{rest}\nout s16 d", [100]).verdicts()
    == [(2, :damage), (3, :contributes), (6, :contributes)]
}

const pruned_filter = """
  var first = 0
  var second = 0
  var last_second = 0
  var last_step = 0
  repeat 16
    x = in s8
    first = add s16 first, x
    pruned = shr s16 first, 2
    second = add s14 second, pruned
  end
  step = sub s14 second, last_second
  last_second = mov s14 second
  y = sub s14 step, last_step
  last_step = mov s14 step
  out s14 y
  """

test "a pruned integrator isn't blamed for a clipped sample" {
  var samples = List.filled(320, i128(120))
  samples[299] = 130
  ran = run(pruned_filter, samples)
  expect ran.traced() == [Traced { count: 2, from_output: 19, line: 6, after_samples: 300 }]
  expect ran.verdicts() == [
    (6, :damage),
    (7, :masked),
    (8, :masked),
    (9, :harmless),
    (11, :harmless),
    (12, :harmless),
    (14, :harmless),
  ]
}

// Given 66,000 and 130, line 1 puts y off by 128, and line 2 by one more.
const shifted_sum = "a = in s16\nb = in s8\nsum = add s16 a, b\ny = shr s16 sum, 9\n"

test "an error that passes whole through a shift isn't blamed if it's then discarded" {
  ran = run("{shifted_sum}z = sub s7 y, 128\nout s7 z", [66_000, 130])
  expect ran.verdicts() == [(1, :masked), (2, :damage), (3, :masked), (4, :masked)]
  expect ran.traced() == [Traced { count: 1, from_output: 1, line: 2, after_samples: 2 }]
}

test "an error that passes whole through a shift is blamed if it reaches the output" {
  ran = run("{shifted_sum}z = sub s8 y, 128\nout s8 z", [66_000, 130])
  expect ran.verdicts() == [(1, :damage), (2, :contributes), (3, :contributes), (4, :contributes)]
  expect ran.traced() == [Traced { count: 1, from_output: 1, line: 1, after_samples: 1 }]
}

test "an error that's shifted out isn't blamed for one that passes whole" {
  ran = run("{shifted_sum}out s16 y", [66_000, 400])
  expect ran.verdicts() == [(1, :damage), (2, :contributes), (3, :contributes), (4, :contributes)]

  shifted_out = run("{shifted_sum}out s16 y", [65_700, 130])
  expect shifted_out.verdicts()
    == [(1, :damage), (2, :masked), (3, :contributes), (4, :contributes)]
}

test "errors that offset each other pass through a shift, so one can be taken away" {
  steps = "c = sub s16 a, b\nc = shr s16 c, 1\ne = shr s16 b, 1\nd = add s16 c, e"
  expect run("{two_wraps}{steps}\nout s16 d", [100]).verdicts() == [(2, :damage), (3, :masked)]
}

test "a shift by a wrong count passes nothing whole" {
  steps = "n = in u1\nc = add s16 a, b\nc = shr s16 c, n\nc = shl s16 c, 2\nd = sub s16 c, a"
  expect run("{two_wraps}{steps}\nout s16 d", [100, 2]).verdicts()
    == [(2, :damage), (3, :contributes), (4, :contributes)]
}

test "a narrow shift doesn't hide the line that lost its operand's bits first" {
  expect run("a = in s8\nb = shr u8 a, 1\nout s32 b", [415]).verdicts()
    == [(1, :damage), (2, :contributes)]
}

test "a narrow shift still contributes after another shift" {
  ran = run("a = in s9\nb = shr s8 a, 1\nc = shr s16 b, 1\nout s8 c", [-502])
  expect ran.verdicts() == [(1, :damage), (2, :contributes)]
}

test "a narrow line contributes after a shift, whatever bits it would lose" {
  // Line 4 would lose 65,792, which isn't a multiple of 2^9 as line 1's error is.
  source = "a = in s16\nb = in s8\nc = add s16 a, b\nc = mov s8 c\nc = shr s32 c, 9\nout s32 c"
  ran = run(source, [65_536, 200])
  expect ran.blames(1) and ran.blames(4)
}

test "errors that have outgrown 128 bits can be shifted" {
  growth = "c = sub s64 a, b\nc = add s64 c, 100\nrepeat 200\nc = mul s64 c, 3\nend\n"
  steps = "c = add s64 c, a\nc = shr s64 c, {each(1, 8, 63)}"
  ran = run("{two_wraps}{growth}{steps}\nout s64 c", [100])
  expect ran.actual() != ran.exact() and ran.blames(2)
}

test "a line whose wrap offsets its operand's still contributes when the sum is doubled" {
  ran = run("a = in s8\nb = min s8 a, a\nb = add s8 b, a\nb = add s8 b, b\nout s16 b", [140])
  expect ran.verdicts() == [(1, :damage), (2, :contributes), (3, :contributes), (4, :contributes)]
}

test "a wrong choice isn't blamed on the value that the machine never read" {
  choice = each("select s16 c, 5, a", "load s16 cells[c]")
  source = "{two_wraps}array cells = 0, 5\nstore s16 cells[0], a\nc = lt s16 b, 99\n"
  ran = run("{source}d = {choice}\nout s16 d", [100])
  expect ran.verdicts() == [(2, :masked), (3, :damage)]
}

test "an error cancels through a wrong choice" {
  source = "{two_wraps}c = lt s16 b, 99\nd = select s16 c, a, 5\nd = sub s16 d, a\nout s16 d"
  expect run(source, [100]).verdicts() == [(2, :masked), (3, :damage)]
}

test "a wrong choice is blamed just when it changes the machine's value" {
  source = "{two_wraps}c = lt s16 b, 99\nd = select s16 c, a, "
  expect run("{source}a\nout s16 d", [100]).verdicts() == [(2, :damage), (3, :masked)]
  expect run("{source}200\nout s16 d", [100]).verdicts() == [(2, :damage), (3, :contributes)]
}

test "a select that's too narrow for a wrong choice contributes" {
  choice = "a = in s8\nd = lt s8 255, a\nb = select"
  ran = run("{choice} s4 d, 255, a\nout s8 b", [59])
  expect ran.verdicts() == [(2, :damage), (3, :contributes)]
  expect ran.traced() == [Traced { count: 1, from_output: 1, line: 2, after_samples: 1 }]
  expect run("{choice} s1 d, 255, a\nout s6 b", [59]).verdicts()
    == [(2, :damage), (3, :contributes), (4, :contributes)]
}

// Drops some low bits of a name, and scales it back so that its errors can cancel their originals.
fn truncation(edit rng: Rng, name: Str) -> List<Line> {
  count = "{rng.between(1, 8)}"
  [signed(name, "shr", 64, name, count), signed(name, "shl", 64, name, count)]
}

test "the lines that are blamed after right shifts are those that are worth widening" (seed: u64) {
  var rng = random.new(seed), lines = List<Line>(), suspects = List<Size>()

  // Two of the gains are off by multiples of 256, which pass whole. The last may be off by 2.
  for gain in gains {
    lines.push(signed(gain, "in", 8, "0"))
    suspects.push(lines.size)
    lines.push(signed(gain, "mul", rng.between(8, 9), gain, "5"))
  }

  lines.push(signed("k", "shr", 64, "k", if rng.chance(0.5) { "0" } else { "7" }))
  for gain in gains {
    lines.push(signed("a", pick(edit rng, ["add", "sub"]), 64, "a", gain))
  }

  lines += truncation(edit rng, "a") + linear_lines(edit rng, 64) + truncation(edit rng, "a")

  passes = each(1..=3)
  lines += [signed("a", "sub", 64, "a", pick(edit rng, gains))] + output_last(passes)
  samples = List.filled_by(gains.size * passes, _ => i128(rng.between(-128, 127)))
  Experiment(lines, samples).expect_worth_widening(suspects)
}

// A CIC filter at the full rate, which drops low bits after some of its integrators.
fn random_pruned_filter(edit rng: Rng) -> Text {
  stages = rng.between(2, 3)
  var source = "x = in s8\n", width = rng.between(12, 16)
  for stage in 0..stages {
    source.add("var sum{stage} = 0\nsum{stage} = add s{width} sum{stage}, x\n")
    dropped = rng.between(0, 2)
    source.add("x = shr s{width} sum{stage}, {dropped}\n")
    width -= dropped
  }

  for stage in 0..stages {
    source.add("var last{stage} = 0\nstep = sub s{width} x, last{stage}\n")
    source.add("last{stage} = mov s{width} x\nx = mov s{width} step\n")
  }

  "{source}out s{width} x"
}

test "however a CIC filter is pruned, clipped samples are blamed on its input alone" (seed: u64) {
  var rng = random.new(seed)
  source = random_pruned_filter(edit rng)
  level = pick(edit rng, [-120, 60, 120])
  var samples = List.filled_by(300, _ => i128(level + rng.between(-7, 7)))
  expect run(source, samples).profile().wrong_outputs == 0

  for _ in 0..4 {
    samples[rng.below(samples.size)] = pick(edit rng, [-130, 130, 400])
  }

  ran = run(source, samples)
  expect ran.blamed_lines() == [1]
}

test "of two narrow lines, giving the blamed ones their widths mends the output" (seed: u64) {
  var rng = random.new(seed)
  for _ in 0..20 {
    lines = chain(edit rng, 1, "mov neg abs add sub mul and or xor shl shr div rem min max lt")
    tried = Experiment(lines, [rng.between(-600, 600)])
    expect tried.is_mended_by_suggestions(tried.blamed())
  }
}

test "after a wrong choice and a narrow line, widening the blamed lines mends the output" (
  seed: u64,
) {
  var rng = random.new(seed)
  for mnemonic in "select mov neg add sub mul xor".words() {
    // The comparison reads 255 as -1, so the machine chooses a number where it should have a.
    number = "{rng.between(-600, 600)}"
    width = rng.between(1, 7)
    var lines = [
      signed("a", "in", 8, "0"),
      signed("d", "lt", 8, "255", "a"),
      Line { ..signed("b", "select", 16, number, "a"), z: "d" },
      signed("b", "mov", 16, "b"),
      signed("b", "out", rng.between(9, 10), "b"),
    ]

    if mnemonic == "select" {
      lines[2].width = width
    } else {
      lines[3] = signed("b", mnemonic, width, "b", "{rng.between(1, 2)}")
    }

    tried = Experiment(lines, [rng.between(0, 120)])
    if tried.is_blamed(1) { expect tried.is_mended_by(tried.blamed()) }
  }
}

// None of these steps can undo a wrap, as `abs` does when the machine has 128 as -128.
test "if a value never comes back into range, every line that it overflows is blamed" (seed: u64) {
  var rng = random.new(seed)
  for _ in 0..20 {
    lines = chain(edit rng, 4, "mov add mul shl")
    ran = run(model.source(lines), [rng.between(1, 600)])
    for rank, (_, verdict) in ran.verdicts() {
      expect verdict == if rank == 0 { :damage } else { :contributes }
    }
  }
}

fn narrow_input(edit rng: Rng, to: Str) -> Line {
  Line { ..signed(to, "in", rng.between(5, 9), "0"), is_signed: rng.chance(0.7) }
}

test "of two operands that are about equal, one that alone mends the output is blamed" (seed: u64) {
  var rng = random.new(seed)
  for mnemonic in "add sub mul and or xor div rem min max lt le eq".words() {
    lines = [
      narrow_input(edit rng, "a"),
      narrow_input(edit rng, "b"),
      signed("c", mnemonic, 32, "a", "b"),
      signed("c", "out", 32, "c"),
    ]

    sample: i128 = rng.between(-600, 600)
    tried = Experiment(lines, [sample, sample + rng.between(-1, 1)])
    if tried.ran.actual() == tried.ran.exact() { continue }
    for index in 0..2 {
      expect tried.is_blamed(index) or not tried.is_mended_by([index])
    }
  }
}

test "a limit that isn't reached changes no verdict" (seed: u64) {
  var rng = random.new(seed)
  for _ in 0..20 {
    var lines = chain(edit rng, 1, "add mul xor shr div rem abs max")
    samples: List<i128> = [rng.between(-600, 600)]
    ran = run(model.source(lines), samples)

    // It's the top of the narrowest format that holds both the machine's value and the exact one.
    needed = ran.machine.tallies()[2].suggested_width(:signed) else panic("it ran")
    width = max(needed, lines[1].width)
    lines.insert(2, signed("a", "min", width, "a", "{(1 << (width - 1)) - 1}"))
    expect run(model.source(lines), samples).verdicts() == ran.verdicts()
  }
}

// The ways in which two lines can leave x in d, by subtracting and adding y.
fn round_trips(width: Size, x: Str, y: Str) -> List<List<Line>> {
  [
    [signed("c", "sub", width, x, y), signed("d", "add", width, "c", y)],
    [signed("c", "sub", width, x, y), signed("d", "add", width, y, "c")],
    [signed("c", "sub", width, y, x), signed("d", "sub", width, y, "c")],
    [signed("c", "add", width, x, y), signed("d", "sub", width, "c", y)],
  ]
}

test "subtracting a value and adding it back whole blames no other line" (seed: u64) {
  var rng = random.new(seed)
  mnemonics = "mov mov mov neg abs add sub mul and or xor shl shr div rem min max".words().list()
  names: List<Text> = ["a", "g", "h"]
  for _ in 0..20 {
    var lines = [signed("a", "in", 8, "0")] + List.filled_by(2, at => {
      (mnemonic, from) = (pick(edit rng, mnemonics), pick(edit rng, names[..at + 1]))
      signed(names[at + 1], mnemonic, rng.between(7, 9), from, "{rng.between(1, 4)}")
    })

    (x, y) = (pick(edit rng, names), pick(edit rng, names))
    samples: List<i128> = [rng.between(-600, 600)]
    direct = Experiment(lines + [signed("d", "out", 32, x)], samples)
    lines += pick(edit rng, round_trips(32, x, y)) + [signed("d", "out", 32, "d")]
    tried = Experiment(lines, samples)
    halfway = run(model.source(lines + [signed("c", "out", 32, "c")]), samples)
    is_c_right = halfway.actual().last() == halfway.exact().last()
    for index in 0..names.size {
      // A line may be let off only if its error wouldn't show until another is widened, or if g's
      // and h's canceled and left c right.
      has_canceled = index > 0 and is_c_right and not (tried.is_blamed(1) or tried.is_blamed(2))
      is_excused = not tried.is_blamed(index) and (has_canceled or not tried.is_changed_by(index))
      expect tried.is_blamed(index) == direct.is_blamed(index) or is_excused
    }
  }
}

test "among copies of a sample, subtracting one and adding it back changes nobody's blame" {
  copies = [
    signed("a", "in", 8, "0"),
    signed("g", "mov", 8, "a"),
    signed("h", each("add", "neg"), 8, "a", "5"),
  ]

  (x, y) = (each("a", "g", "h"), each("a", "g", "h"))
  for sample in -600..=600 by 3 {
    direct = Experiment(copies + [signed("d", "out", 16, x)], [sample])
    for steps in round_trips(16, x, y) {
      tried = Experiment(copies + steps + [signed("d", "out", 16, "d")], [sample])
      for index in 0..copies.size { expect tried.is_blamed(index) == direct.is_blamed(index) }
    }
  }
}

test "where every sum wraps, a value that's subtracted and added back isn't blamed" (seed: u64) {
  var rng = random.new(seed)
  mnemonics = "mov neg add sub mul shl".words().list()
  for _ in 0..20 {
    made = signed("b", pick(edit rng, mnemonics), 8, "a", "{rng.between(1, 5)}")
    lines = [signed("a", "in", 8, "0"), made]
      + pick(edit rng, round_trips(8, "a", "b"))
      + [signed("d", "out", 16, "d")]
    expect not Experiment(lines, [rng.between(-600, 600)]).is_blamed(1)
  }
}
