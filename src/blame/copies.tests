// A value that's subtracted and added back isn't blamed for that, even if it's a narrow copy.

import random
import ../model { Line, pick }
import ../runs { run }
import ./drawn { signed }
import ./widening { Experiment }
import ./worked { two_wraps }

test "a narrow copy that's taken away again isn't blamed along with the original" {
  ran = run("{two_wraps}e = mov s8 a\nc = add s16 a, e\nd = sub s16 c, e\nout s16 d", [100])
  expect ran.verdicts() == [(2, :damage), (3, :harmless), (4, :masked)]
}

// Given 280, line 1 loses 256, and line 2 is too narrow for it as well.
const wrapped_copy = "a = in s8\nb = mov s8 a\n"

test "a copy that's subtracted and added back is harmless" {
  copied = each("mov s8 a", "add s8 a, 5")
  steps = each("c = sub s16 a, b\nd = add s16 c, b", "c = sub s16 b, a\nd = sub s16 b, c")
  ran = run("a = in s8\nb = {copied}\n{steps}\nout s16 d", [280])
  expect ran.verdicts() == [(1, :damage), (2, :harmless)]
}

test "a copy that's subtracted and added back in its own format is harmless" {
  ran = run("{wrapped_copy}c = sub s8 a, b\nd = add s8 c, b\nout s16 d", [280])
  expect ran.verdicts() == [(1, :damage), (2, :harmless), (4, :contributes)]
}

test "a copy that's added back still contributes if the output depends on it" {
  steps = each(
    "c = sub s16 a, b\nc = add s16 c, b",
    "c = sub s16 a, b\nc = mul s16 c, 2",
    "c = sub s8 a, b",  // This discards what the copy loses, before that's added back.
  )

  ran = run("{wrapped_copy}{steps}\nd = add s16 c, b\nout s16 d", [280])
  expect ran.verdicts() == [(1, :damage), (2, :contributes)]
}

test "a copy is blamed again when what was subtracted from it is added back" {
  taken = each("a", "e")
  steps = "e = add s8 a, 5\nc = sub s16 b, {taken}\nd = add s16 c, {taken}"
  expect run("{wrapped_copy}{steps}\nout s16 d", [280]).verdicts()
    == [(1, :damage), (2, :contributes), (3, :harmless)]
}

test "two lines' errors stay canceled when a third line's is added back" {
  // Given 191, line 2 gains 128 and line 3 loses it, so c is right.
  source = "a = in s8\nb = mov s7 a\nb = add s7 b, 4\nc = sub s16 b, a\nd = add s16 c, a\nout s16 d"
  expect run(source, [191]).verdicts() == [(1, :damage), (2, :harmless), (3, :harmless)]
}

test "a copy that has canceled isn't blamed when its original is added again" {
  steps = each(
    "c = sub s16 a, b",
    "e = add s8 a, 5\nc = sub s16 b, e",
    "c = sub s8 b, a",
    "e = add s8 a, 5\nc = sub s8 e, b\na = mov s16 e",
  )

  ran = run("{wrapped_copy}{steps}\nd = add s16 c, a\nout s16 d", [280])
  expect ran.blames(1) and not ran.blames(2)
}

test "a copy cancels, whatever linear steps come before it's added back" {
  steps = each(
    "c = mul s16 c, 4\nb = shl s16 b, 2",
    "c = add s16 c, 7\nc = min s16 c, 999",
    "store s16 t[0], c\nc = load s32 t[0]",
    "c = sub s16 c, b\nc = add s16 c, b",
    "e = in s8\nc = add s16 c, e",
  )

  source = "{wrapped_copy}array t[1]\nc = sub s16 a, b\n{steps}\nd = add s32 c, b\nout s32 d"
  ran = run(source, [280, 300])
  expect ran.blames(1) and not ran.blames(2)
}

test "a copy cancels when it's shifted right and added back" {
  steps = "c = sub s16 a, b\nc = shr s16 c, 2\ne = shr s16 b, 2\nd = add s16 c, e"
  expect run("{wrapped_copy}{steps}\nout s16 d", [280]).verdicts() == [(1, :damage), (2, :masked)]
}

test "a copy cancels when it's added back in a later pass" {
  source = """
    var held = 0
    var b = 0
    d = add s16 held, b
    out s16 d
    a = in s8
    b = mov s8 a
    held = sub s16 a, b
    """
  expect run(source, [280, -600, 130]).verdicts() == [(5, :damage), (6, :harmless)]
}

// The ways in which two lines can leave x in d, by subtracting and adding y.
fn round_trips(width: Size, x: Str, y: Str) -> List<List<Line>> {
  [
    [signed("c", "sub", width, x, y), signed("d", "add", width, "c", y)],
    [signed("c", "sub", width, x, y), signed("d", "add", width, y, "c")],
    [signed("c", "sub", width, y, x), signed("d", "sub", width, y, "c")],
    [signed("c", "add", width, x, y), signed("d", "sub", width, "c", y)],
  ]
}

test "subtracting a value and adding it back whole blames no other line" (seed: u64) {
  var rng = random.new(seed)
  mnemonics = "mov mov mov neg abs add sub mul and or xor shl shr div rem min max".words().list()
  names: List<Text> = ["a", "g", "h"]
  for _ in 0..20 {
    var lines = [signed("a", "in", 8, "0")] + List.filled_by(2, at => {
      (mnemonic, from) = (pick(edit rng, mnemonics), pick(edit rng, names[..at + 1]))
      signed(names[at + 1], mnemonic, rng.between(7, 9), from, "{rng.between(1, 4)}")
    })

    (x, y) = (pick(edit rng, names), pick(edit rng, names))
    samples: List<i128> = [rng.between(-600, 600)]
    direct = Experiment(lines + [signed("d", "out", 32, x)], samples)
    lines += pick(edit rng, round_trips(32, x, y)) + [signed("d", "out", 32, "d")]
    tried = Experiment(lines, samples)
    halfway = run(model.source(lines + [signed("c", "out", 32, "c")]), samples)
    is_c_right = halfway.actual().last() == halfway.exact().last()
    for index in 0..names.size {
      // A line may be let off only if its error wouldn't show until another is widened, or if g's
      // and h's canceled and left c right.
      has_canceled = index > 0 and is_c_right and not (tried.is_blamed(1) or tried.is_blamed(2))
      is_excused = not tried.is_blamed(index) and (has_canceled or not tried.is_changed_by(index))
      expect tried.is_blamed(index) == direct.is_blamed(index) or is_excused
    }
  }
}

test "among copies of a sample, subtracting one and adding it back changes nobody's blame" {
  copies = [
    signed("a", "in", 8, "0"),
    signed("g", "mov", 8, "a"),
    signed("h", each("add", "neg"), 8, "a", "5"),
  ]

  (x, y) = (each("a", "g", "h"), each("a", "g", "h"))
  for sample in -600..=600 by 3 {
    direct = Experiment(copies + [signed("d", "out", 16, x)], [sample])
    for steps in round_trips(16, x, y) {
      tried = Experiment(copies + steps + [signed("d", "out", 16, "d")], [sample])
      for index in 0..copies.size { expect tried.is_blamed(index) == direct.is_blamed(index) }
    }
  }
}

test "where every sum wraps, a value that's subtracted and added back isn't blamed" (seed: u64) {
  var rng = random.new(seed)
  mnemonics = "mov neg add sub mul shl".words().list()
  for _ in 0..20 {
    made = signed("b", pick(edit rng, mnemonics), 8, "a", "{rng.between(1, 5)}")
    lines = [signed("a", "in", 8, "0"), made]
      + pick(edit rng, round_trips(8, "a", "b"))
      + [signed("d", "out", 16, "d")]
    expect not Experiment(lines, [rng.between(-600, 600)]).is_blamed(1)
  }
}
