import random
import ./model
import ./rewrite
import ./runs { run }

fn resized(source: Str, samples: [i128], guard: Guard = 0) -> Text {
  ran = run(source, samples)
  rewrite.with_formats(source, ran.routine, full_formats(ran.routine, ran.machine.tallies(), guard))
}

test "only the formats change" {
  expect resized("# s8 µV\r\n  s8 = in  s032 # s8\r\nout s8 s8", [-200])
    == "# s8 µV\r\n  s8 = in  s9 # s8\r\nout s9 s8"
}

test "a byte-order mark stays, and doesn't move the first line's format" {
  expect resized("\u{feff}x = in s8\nout s8 x\n", [3]) == "\u{feff}x = in s3\nout s3 x\n"
}

test "in any layout, resizing changes the formats and nothing else" {
  start = "{each("", "\u{feff}")}{each("", "\n", "# µV\r\n", "\t ")}"
  gap = each(" ", " \t")
  between = each("\n", "\r\n", " # s16\n\n  ")
  end = each("", "\n", "\r\n", "#")
  expect resized("{start}x=in{gap}s16{between}out{gap}u1 x{end}", [1000])
    == "{start}x=in{gap}s11{between}out{gap}u10 x{end}"
}

test "a difference is sized for its results, though its operands then wrap" {
  expect resized("a = in s16\nb = in s16\nd = sub s16 a, b", [1000, 997])
    == "a = in s11\nb = in s11\nd = sub s3 a, b"
}

test "a sign changes only if it has to" {
  expect resized("x = in u8", [3]) == "x = in u2"
  expect resized("x = in s8", [3]) == "x = in s3"
  expect resized("x = in u8", [-3]) == "x = in s3"
  expect resized("x = in s8", [1 << 63]) == "x = in u64"
}

test "a guard adds bits up to 64, and changes no sign" {
  expect resized("x = in u8", [3], guard: 1) == "x = in u3"
  expect resized("x = in u8", [-3], guard: 60) == "x = in s63"
  expect resized("x = in u8", [-3], guard: each(61, 62, 63)) == "x = in s64"
  expect resized("x = in s8", [1 << 62], guard: 1) == "x = in s64"
  expect resized("x = in s8", [1 << 63], guard: 1) == "x = in u64"
}

test "an instruction that can't be sized is named" {
  expect resized("x = in s8\nx = in s8", [1]) fails Unsized { line: 2, obstacle: :never_ran }
  expect resized("x = in s8", [-1, 1 << 63]) fails Unsized { line: 1, obstacle: :too_wide }
}

test "a resized routine gives exact outputs, with no overflow and no bit to spare" (seed: u64) {
  var rng = random.new(seed)
  source = model.source(model.random_lines(edit rng))
  samples = model.random_samples(edit rng)
  before = run(source, samples)
  if before.machine.stop() is not none { return }
  new_source = resized(source, samples) catch Unsized { obstacle: :too_wide, .. } { return }

  after = run(new_source, samples)
  expect after.actual() == before.exact() and after.verdicts() == []
  expect resized(new_source, samples) == new_source
}

test "pinned lines get no guard, and the others are sized around them" {
  source = """
    array taps = 3, -5
    array history[2]
    repeat 2 as n
      x = in s8!
      store s16! history[n], x
    end
    sum = mov s32 0  # start again!
    repeat 2 as k
      past = load s32 history[k]
      tap = load s32 taps[k]
      term = mul s18! past, tap
      sum = add s32 sum, term
    end
    out s32 sum

    """
  expect resized(source, [10, -20, 31, 7], guard: 2) == """
    array taps = 3, -5
    array history[2]
    repeat 2 as n
      x = in s8!
      store s16! history[n], x
    end
    sum = mov s3 0  # start again!
    repeat 2 as k
      past = load s8 history[k]
      tap = load s6 taps[k]
      term = mul s18! past, tap
      sum = add s11 sum, term
    end
    out s11 sum

    """
}

test "a pin with no bit to spare stays as it was written, with any guard" {
  expect resized("x = in  s008! # s8", [-128, 127], guard: each(0, 1, 63)) == "x = in  s008! # s8"
}

test "a pin is refused unless it holds its results and whole operands, in its own sign" {
  (line, sample) = each(
    ("y = mov s8! x", 128),
    ("y = mov s8! x", -129),
    ("y = mov u8! x", -1),
    ("y = shr s8! x, 4", 128),
    ("y = shl u64! x, 63", 2),
  )

  expect resized("x = in s16\n{line}", [0, sample]) fails Unsized {
    line: 2,
    obstacle: :outgrows_pin,
  }
}

test "a pinned line that never ran is refused" {
  expect resized("a = in s8\nb = in s8!\nsum = add s16 a, b\nout s16! sum\n", [5]) fails Unsized {
    line: 2,
    obstacle: :never_ran,
  }
}

test "with pins, a resized routine has no overflow, or the first pin with one is refused" (
  seed: u64,
) {
  var rng = random.new(seed)
  lines = model.random_lines(edit rng)
  source = model.source(model.with_random_pins(edit rng, lines))
  samples = model.random_samples(edit rng)
  before = run(source, samples)
  if before.machine.stop() is not none { return }
  unpinned = resized(model.source(lines), samples) catch Unsized { obstacle: :too_wide, .. } {
    return
  }

  lines_before = source.lines()
  if before.verdicts().first_where(((line, _)) => lines_before[line - 1].has('!'))
      is some((first, _)) {
    expect resized(source, samples) fails Unsized { line, obstacle: :outgrows_pin }
      and line == first
    return
  }

  new_source = resized(source, samples)
  after = run(new_source, samples)
  expect after.actual() == before.exact() and after.verdicts() == []
  expect new_source.lines() == List.filled_by(lines_before.size, at => {
    if lines_before[at].has('!') { lines_before[at] } else { unpinned.lines()[at] }
  })
}
