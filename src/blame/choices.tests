// Who is blamed when `min`, `max`, a condition or an index chooses between values.

import random { Rng }
import ../model { Line }
import ../runs { Traced, run }
import ./drawn { chain, signed }
import ./widening { Experiment }
import ./worked { two_wraps }

test "a tie in max or min doesn't hide a line that would mend the output" {
  (first, mnemonic, sample): (Str, Str, i128) = each(("s8", "max", 200), ("u8", "min", -10))
  source = "a = in {first}\nb = in u7\nm = {mnemonic} s16 {each("a, b", "b, a")}\nout s16 m"
  ran = run(source, [sample, sample])
  expect ran.verdicts() == [(1, :damage), (2, :contributes)]
  expect ran.traced() == [Traced { count: 1, from_output: 1, line: 1, after_samples: 1 }]
}

test "an operand that couldn't mend a max is still passed over" {
  // The machine has b as 72, and then as 246, which is past the exact value.
  (format, a, b): (Str, i128, i128) = each(("u7", 199, 200), ("u9", -266, -266))
  ran = run("a = in s8\nb = in {format}\nm = max s16 a, b\nout s16 m", [a, b])
  expect ran.verdicts() == [(1, :harmless), (2, :damage)]
}

test "a limit that isn't reached doesn't mix the errors that pass it" {
  sum = "{two_wraps}c = {each("add", "sub")} s16 a, b\n"
  ran = run("{sum}c = min s16 c, 999\nd = sub s16 c, a\nout s16 d", [100])
  expect not ran.blames(2)
  expect ran.traced() == [Traced { count: 1, from_output: 1, line: 3, after_samples: 1 }]
}

test "a narrow shift still contributes after a limit that isn't reached" {
  ran = run("a = in s9\nb = shr s8 a, 1\nc = min s9 b, 11\nout s16 c", [-502])
  expect ran.verdicts() == [(1, :damage), (2, :contributes)]
}

test "a wrong choice isn't blamed on the value that the machine never read" {
  choice = each("select s16 c, 5, a", "load s16 cells[c]")
  source = "{two_wraps}array cells = 0, 5\nstore s16 cells[0], a\nc = lt s16 b, 99\n"
  ran = run("{source}d = {choice}\nout s16 d", [100])
  expect ran.verdicts() == [(2, :masked), (3, :damage)]
}

test "an error cancels through a wrong choice" {
  source = "{two_wraps}c = lt s16 b, 99\nd = select s16 c, a, 5\nd = sub s16 d, a\nout s16 d"
  expect run(source, [100]).verdicts() == [(2, :masked), (3, :damage)]
}

test "a wrong choice is blamed just when it changes the machine's value" {
  source = "{two_wraps}c = lt s16 b, 99\nd = select s16 c, a, "
  expect run("{source}a\nout s16 d", [100]).verdicts() == [(2, :damage), (3, :masked)]
  expect run("{source}200\nout s16 d", [100]).verdicts() == [(2, :damage), (3, :contributes)]
}

test "a select that's too narrow for a wrong choice contributes" {
  choice = "a = in s8\nd = lt s8 255, a\nb = select"
  ran = run("{choice} s4 d, 255, a\nout s8 b", [59])
  expect ran.verdicts() == [(2, :damage), (3, :contributes)]
  expect ran.traced() == [Traced { count: 1, from_output: 1, line: 2, after_samples: 1 }]
  expect run("{choice} s1 d, 255, a\nout s6 b", [59]).verdicts()
    == [(2, :damage), (3, :contributes), (4, :contributes)]
}

test "after a wrong choice and a narrow line, widening the blamed lines mends the output" (
  seed: u64,
) {
  var rng = random.new(seed)
  for mnemonic in "select mov neg add sub mul xor".words() {
    // The comparison reads 255 as -1, so the machine chooses a number where it should have a.
    number = "{rng.between(-600, 600)}"
    width = rng.between(1, 7)
    var lines = [
      signed("a", "in", 8, "0"),
      signed("d", "lt", 8, "255", "a"),
      Line { ..signed("b", "select", 16, number, "a"), z: "d" },
      signed("b", "mov", 16, "b"),
      signed("b", "out", rng.between(9, 10), "b"),
    ]

    if mnemonic == "select" {
      lines[2].width = width
    } else {
      lines[3] = signed("b", mnemonic, width, "b", "{rng.between(1, 2)}")
    }

    tried = Experiment(lines, [rng.between(0, 120)])
    if tried.is_blamed(1) { expect tried.is_mended_by(tried.blamed()) }
  }
}

fn narrow_input(edit rng: Rng, to: Str) -> Line {
  Line { ..signed(to, "in", rng.between(5, 9), "0"), is_signed: rng.chance(0.7) }
}

test "of two operands that are about equal, one that alone mends the output is blamed" (seed: u64) {
  var rng = random.new(seed)
  for mnemonic in "add sub mul and or xor div rem min max lt le eq".words() {
    lines = [
      narrow_input(edit rng, "a"),
      narrow_input(edit rng, "b"),
      signed("c", mnemonic, 32, "a", "b"),
      signed("c", "out", 32, "c"),
    ]

    sample: i128 = rng.between(-600, 600)
    tried = Experiment(lines, [sample, sample + rng.between(-1, 1)])
    if tried.ran.actual() == tried.ran.exact() { continue }
    for index in 0..2 {
      expect tried.is_blamed(index) or not tried.is_mended_by([index])
    }
  }
}

test "a limit that isn't reached changes no verdict" (seed: u64) {
  var rng = random.new(seed)
  for _ in 0..20 {
    var lines = chain(edit rng, 1, "add mul xor shr div rem abs max")
    samples: List<i128> = [rng.between(-600, 600)]
    ran = run(model.source(lines), samples)

    // It's the top of the narrowest format that holds both the machine's value and the exact one.
    needed = ran.machine.tallies()[2].suggested_width(:signed) else panic("it ran")
    width = max(needed, lines[1].width)
    lines.insert(2, signed("a", "min", width, "a", "{(1 << (width - 1)) - 1}"))
    expect run(model.source(lines), samples).verdicts() == ran.verdicts()
  }
}
