// A line that's too narrow for a wrong value contributes, and may discard its errors.

import random
import ../model
import ../runs { Traced, run }
import ./drawn { chain }
import ./widening { Experiment }

test "a line that carried two errors contributes while either is left" {
  source = """
    array t[2]
    var sum = 0
    a = in s8
    b = in s8
    store s16 t[0], a
    store s16 t[1], b
    repeat 2 as i
      x = load s9 t[i]
      sum = add s16 sum, x
    end
    y = sub s16 sum, {each("a", "b")}
    out s16 y
    """
  expect run(source, [300, 300]).verdicts().last() == (8, :contributes)
}

test "an error that a narrower format discards isn't blamed, though another stays" {
  source = """
    x = in s8
    a = mul s10 x, 6
    a = shr s16 a, 1
    b = add s8 x, 100
    b = shr s16 b, 2
    c = add s16 a, b
    d = sub s8 c, 300
    out s8 d
    """
  expect run(source, [100]).verdicts() == [(2, :masked), (4, :damage)]
}

test "an error is still blamed while the exact value needs the bits that it lost" {
  ran = run("a = in s8\nc = shl s8 a, 3\nout s10 c", [-208])
  expect ran.verdicts() == [(1, :damage), (2, :contributes), (3, :contributes)]

  // Here a's error makes the machine wrap back, but the exact sum is still out of range.
  pushed = run("a = in u9\nb = in s8\na = shr s16 a, 3\nb = add s8 b, a\nout s9 b", [-129, -141])
  expect pushed.verdicts() == [(1, :damage), (2, :contributes), (4, :contributes)]
}

test "an overflow isn't harmless because the next line would have lost the same bits" {
  (source, sample): (Str, i128) = each(
    ("a = in s8\nb = abs s8 a", 280),
    ("a = in s8\nb = max s8 a, 0", 280),
    ("a = in s8\nb = shl s10 a, 2", 200),
  )

  ran = run("{source}\nout s16 b", [sample])
  expect ran.verdicts() == [(1, :damage), (2, :contributes)]
  expect ran.traced() == [Traced { count: 1, from_output: 1, line: 1, after_samples: 1 }]
}

test "a line that's too narrow stays blamed when the error that it carried is discarded" {
  ran = run("a = in s8\nc = shr s5 a, 1\nout s4 c", [100])
  expect ran.verdicts() == [(2, :damage), (3, :contributes)]
}

test "a line that's too narrow for both factors of a square contributes" {
  ran = run("a = in s8\nb = mov s9 a\nc = mul s10 b, b\nout s32 c", [257])
  expect ran.verdicts() == [(1, :damage), (2, :contributes), (3, :contributes)]
}

test "a line whose wrap offsets its operand's still contributes when the sum is doubled" {
  ran = run("a = in s8\nb = min s8 a, a\nb = add s8 b, a\nb = add s8 b, b\nout s16 b", [140])
  expect ran.verdicts() == [(1, :damage), (2, :contributes), (3, :contributes), (4, :contributes)]
}

test "of two narrow lines, giving the blamed ones their widths mends the output" (seed: u64) {
  var rng = random.new(seed)
  for _ in 0..20 {
    lines = chain(edit rng, 1, "mov neg abs add sub mul and or xor shl shr div rem min max lt")
    tried = Experiment(lines, [rng.between(-600, 600)])
    expect tried.is_mended_by_suggestions(tried.blamed())
  }
}

// None of these steps can undo a wrap, as `abs` does when the machine has 128 as -128.
test "if a value never comes back into range, every line that it overflows is blamed" (seed: u64) {
  var rng = random.new(seed)
  for _ in 0..20 {
    lines = chain(edit rng, 4, "mov add mul shl")
    ran = run(model.source(lines), [rng.between(1, 600)])
    for rank, (_, verdict) in ran.verdicts() {
      expect verdict == if rank == 0 { :damage } else { :contributes }
    }
  }
}
