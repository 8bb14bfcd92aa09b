// Wraparound that comes back into range before it's used isn't blamed.

import random
import ../runs { Traced, run }
import ./drawn { gains, linear_lines, output_last, signed }
import ./widening { Experiment }

test "wraparound that came back into range isn't blamed for a later overflow" {
  source = """
    var sum = 0
    a = in s8
    b = in s8
    sum = add s8 sum, a
    sum = add s8 sum, b
    out s8 sum
    """
  ran = run(source, [200, -200, each(200, -200), 0])
  expect ran.traced() == [Traced { count: 1, from_output: 2, line: 2, after_samples: 3 }]
  expect not ran.blames(3)
}

test "wraparound that came back into range is remembered while any value is still wrong" {
  (saved, restored) = each(("e = mov s8 a", ""), ("store s8 t[0], a", "e = load s8 t[0]"))
  source = """
    array t[1]
    a = in s8
    b = in s8
    c = add s8 a, b
    {saved}
    a = mov s8 0
    b = mov s8 0
    repeat 100000
      c = neg s8 c
    end
    {restored}
    d = sub s8 c, e
    out s16 d
    """
  ran = run(source, [200, -200])
  expect ran.traced() == [Traced { count: 1, from_output: 1, line: 3, after_samples: 2 }]
  expect not ran.blames(2)
}

test "wraparound passes through every modular operation, and is damage only if it's used" {
  (operation, exact): (Str, Int) = each(
    ("mov s8 a", 200),
    ("neg s8 a", -200),
    ("shl s8 a, 1", 400),
    ("and s8 a, -16", 192),
    ("and s8 -16, a", 192),
    ("or s8 a, 1", 201),
    ("or s8 1, a", 201),
    ("xor s8 a, 9", 193),
    ("xor s8 9, a", 193),
  )

  source = "a = in s8\nb = {operation}\n"
  canceled = run("{source}c = sub s8 b, {exact - 7}\nout s16 c", [200])
  expect canceled.actual() == [7] and canceled.verdicts() == [(1, :harmless), (2, :harmless)]
  expect run("{source}out s16 b", [200]).verdicts() == [(1, :damage), (2, :contributes)]
}

test "a mask that discards its operand's error answers for its own overflow" {
  ran = run("a = in s8\nb = and s8 a, 0xff\nout s16 b", [200])
  expect ran.verdicts() == [(1, :harmless), (2, :damage)]
}

test "a line that undoes its own wraparound is blamed when it wraps again" {
  // Each pass leaves t at -255, because line 3 reads 255 as -1.
  ran = run("var t = 0\nx = in s8\ne = add s8 255, t\nt = sub s8 t, e\nout s8 t", [0, 0])
  expect ran.traced() == [Traced { count: 2, from_output: 1, line: 3, after_samples: 1 }]
}

test "wraparound that came back twice is blamed once it's all that's left" {
  // The output is a - 100.
  source = """
    a = in s8
    b = in s8
    c = add s8 a, b
    c = add s8 c, c
    d = sub s8 c, a
    d = add u8 d, 100
    e = sub s8 c, d
    out s8 e
    """
  ran = run(source, [300, -200])
  expect ran.traced() == [Traced { count: 1, from_output: 1, line: 1, after_samples: 1 }]
  expect not ran.blames(2)
}

test "wraparound that's used without changing the result's bits can still cancel" {
  ran = run("a = in s8\nb = abs s8 a\nc = sub s8 b, 200\nout s16 c", [280])
  expect ran.actual() == [80] and ran.verdicts() == [(1, :harmless), (2, :harmless)]
}

test "a line that only carries an error doesn't bring back wraparound that has canceled" {
  // The second output is twice the first sample.
  source = "var b = 0\nx = in s8\na = shl s8 x, 1\nb = add s8 a, b\na = sub s8 b, a\nout s16 a"
  expect run(source, [150, -210]).verdicts()
    == [(2, :damage), (3, :contributes), (4, :harmless), (5, :contributes)]
}

test "where every sum wraps, a line is blamed only if it alone would spoil the output" (seed: u64) {
  var rng = random.new(seed)
  inputs = gains.map(gain => signed(gain, "in", 8, "0"))
  lines = inputs + linear_lines(edit rng, 8) + output_last(1)
  for _ in 0..10 {
    tried = Experiment(lines, gains.map(_ => i128(rng.between(-300, 300))))
    for index in 0..inputs.size {
      others = tried.indexes().filter(other => other != index)
      expect not tried.is_blamed(index) or not tried.is_mended_by(others)
    }
  }
}
