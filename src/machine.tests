import big { Integer }
import random
import ./model { pick }
import ./observed { Range }
import ./profiles { Tally, Verdict }
import ./runs { Run, Traced, run }

test "a sum that wraps and comes back is harmless" {
  ran = run("x = in s8\nx = add s8 x, 100\nx = sub s8 x, 90\nout s8 x", [100, -3])
  expect ran.actual() == [110, 7] and ran.exact() == [110, 7]
  expect ran.verdicts() == [(2, :harmless)]
  expect ran.machine.profile.tallies[1].results == Range { low: 97, high: 200 }
  expect ran.machine.profile.tallies[1].overflows == 1
}

test "a sum that's halved while wrapped is damage" {
  ran = run("x = in s8\nx = add s8 x, 100\nx = shr s8 x, 1\nout s8 x", [0, 100, 110])
  expect ran.actual() == [50, -28, -23] and ran.exact() == [50, 100, 105]
  expect ran.verdicts() == [(2, :damage), (3, :contributes)]
  expect ran.machine.profile.tallies[2].needed() == Range { low: 50, high: 210 }
  expect ran.traced() == [Traced { count: 2, from_output: 2, line: 2, after_samples: 2 }]
}

test "a signed and an unsigned use of one value get their own verdicts" {
  ran = run("x = in s8\nx = add s8 x, 100\nout u8 x\nout s8 x", [100])
  expect ran.actual() == [200, -56]
  expect ran.machine.profile.traces().map(each => each.example.site) == [3]
}

test "offset binary becomes signed without an overflow" {
  ran = run("x = in u8\nx = sub s8 x, 128\nout s8 x", [0, 200, 255])
  expect ran.actual() == [-128, 72, 127] and ran.verdicts() == []
}

test "an accumulator is traced to the overflow that didn't cancel" {
  source = "var sum = 0\nx = in s8\nsum = add s8 sum, x\nx = in s8\nsum = add s8 sum, x\nout s8 sum"
  ran = run(source, [100, 0, 100, -100, 0, 50, 1, 1])
  expect ran.exact() == [100, 100, 150, 152]
  expect ran.traced() == [Traced { count: 2, from_output: 3, line: 5, after_samples: 6 }]
}

test "damage that a later instruction discards is masked" {
  ran = run("x = in s8\nx = mov s16 x\nx = min s16 x, -100\nout s16 x", [200])
  expect ran.actual() == [-100] and ran.verdicts() == [(1, :masked)]
}

test "a trap stops the run, and is blamed on an overflow only if one caused it" {
  source = "x = in u8\nx = div u16 1000, x\nout u16 x"
  wrapped = run(source, [10, 256, 5])
  expect wrapped.actual() == [100] and wrapped.machine.site == 1
  expect wrapped.machine.trapped?.trap == :zero_divisor and wrapped.verdicts() == [(1, :damage)]

  zero = run(source, [0])
  expect zero.machine.trapped?.trap == :zero_divisor and zero.verdicts() == []
}

test "an overflow that causes a trap is counted" {
  ran = run("x = in s16\ny = div u8 1, x", [256])
  expect ran.verdicts() == [(2, :damage)] and ran.machine.profile.tallies[1].overflows == 1
}

test "verdicts stay apart in a long routine" {
  harmless = "x = add s8 x, 100\nx = sub s8 x, 100\n".repeat(100)
  ran = run("x = in s8\n{harmless}x = shl s8 x, 1\nout s16 x", [100])
  expect ran.verdicts()
    == List.filled_by(100, at => (2 * at + 2, Verdict.harmless)) + [(202, :damage)]
}

test "wraparound can cancel after a stay in memory" {
  source = """
    array saved[1]
    x = in s8
    store s8 saved[0], x
    y = load s8 saved[0]
    y = sub s8 y, 100
    out s8 y
    """
  ran = run(source, [200])
  expect ran.actual() == [100]
  expect ran.verdicts() == [(2, :harmless), (3, :harmless), (4, :harmless)]
}

test "a wrapped index loads the wrong element" {
  ran = run("array gain = 5, 6, 7, 6\ni = in u1\nx = load u8 gain[i]\nout u8 x", [2, 3])
  expect ran.actual() == [5, 6] and ran.exact() == [7, 6] and ran.verdicts() == [(2, :damage)]
}

test "a store through a wrapped index spoils two elements" {
  source = """
    array cells = 1, 2, 3
    i = in u1
    store u8 cells[i], 9
    x = load u8 cells[0]
    out u8 x
    x = load u8 cells[2]
    out u8 x
    """
  ran = run(source, [2])
  expect ran.actual() == [9, 3] and ran.exact() == [1, 9] and ran.verdicts() == [(2, :damage)]
}

test "an index that spoiled elements is masked, even if they're never loaded" {
  source = "array cells[4]\ni = in u1\nstore u8 cells[i], "
  expect run("{source}9", [2]).verdicts() == [(2, :masked)]
  expect run("{source}0", [2]).verdicts() == [(2, :harmless)]
}

test "a wrapped value that's used is harmless just if nothing that it reached is wrong" {
  use = each(
    "store s16 cells[x], {each(5..=7)}",
    "store s16 cells[0], x",
    "y = load s16 cells[x]",
    "y = select s16 x, 1, 2",
    "y = {each("shl", "shr", "mul", "lt", "min")} s16 {each(0, 3)}, x",
  )

  source = "array cells = 5, 6, 7, 6\nvar y = 0\nx = in u1\n{use}\n"
  samples: List<i128> = [each(2, 3)]
  shown = run("{source}out s16 y\nrepeat 4 as i\ny = load s16 cells[i]\nout s16 y\nend", samples)
  verdict: Verdict = if shown.actual() == shown.exact() { :harmless } else { :masked }
  expect run(source, samples).verdicts() == [(3, verdict)]
}

test "an index outside its array traps" {
  source = "array cells[4]\ni = in s2\nx = load u8 cells[i]"
  expect run(source, [each(3, 4, -1)]).machine.trapped?.trap == :bad_index
  expect run(source, [3]).verdicts() == [(2, :damage)]
  expect run(source, [-1]).verdicts() == []
}

const nested_loops = """
  repeat 2 as i
    repeat 3 as j
      x = in s8
      x = add s8 x, j
      x = shl s8 x, i
      out s8 x
    end
  end
  """

test "nested loops count from zero on every pass" {
  ran = run(nested_loops, List.filled(8, i128(1)))
  expect ran.actual() == [1, 2, 3, 2, 4, 6, 1, 2]
}

test "it makes no difference how the samples are divided" (batches: List<List<i16>>) {
  whole = run(nested_loops, batches.flat_map(batch => batch.map(sample => i128(sample))))
  var machine = Machine.new(whole.routine, :every_line), outputs = List<Output>()
  for batch in batches {
    machine.feed(whole.routine, batch.map(sample => i128(sample)), output => outputs.push(output))
  }

  expect outputs == whole.outputs and machine == whole.machine
}

test "random routines match the model, run once with wrapping and once without" (seed: u64) {
  var rng = random.new(seed)
  lines = model.random_lines(edit rng)
  samples = model.random_samples(edit rng)
  var wrapping = model.run(lines, samples, is_wrapping: true)
  var exact = model.run(lines, samples, is_wrapping: false)

  // A trap in either one stops both.
  wrapping.truncate(exact.size)
  exact.truncate(wrapping.size)

  ran = run(model.source(lines), samples)
  profile = ran.machine.profile
  expect ran.machine.steps == exact.size
  expect ran.actual() == outputs_of(lines, wrapping) and ran.exact() == outputs_of(lines, exact)
  for site, line in lines {
    if ran.machine.trapped is none or site != ran.machine.site {
      check_tally(profile.tallies[site], line, exact.filter(step => step.site == site))
    }

    expect (profile.verdict(site) is none) == (profile.tallies[site].overflows == 0)
  }

  wrong_outputs = ran.outputs.count(output => output.actual != output.exact)
  expect profile.wrong_outputs == wrong_outputs
  expect profile.traces().sum(each => each.count) == wrong_outputs
  for each in profile.traces() {
    blamed = exact[each.overflow.step]
    expect (blamed.site, blamed.samples_read) == (each.overflow.site, each.overflow.samples_read)
    expect overflows(lines[blamed.site], blamed)
    expect ran.outputs[each.output_number - 1] == each.example
  }

  if wrong_outputs == 0 and ran.machine.trapped is none {
    expect ran.verdicts().all(((_, verdict)) => verdict is :harmless | :masked)
  }
}

test "if one instruction of a working routine is narrowed, no other is blamed" (seed: u64) {
  var rng = random.new(seed)
  var lines = model.random_lines(edit rng)
    .filter(line => line.mnemonic is "in" | "mov" | "neg" | "add" | "sub" | "xor")
    .map(line => model.Line { ..line, is_signed: true, width: 6 })

  // Whatever has happened to a and b, (a + b + 20) - a - b is 20.
  for (mnemonic, x, y) in [
    ("add", "a", "b"),
    ("add", "c", "20"),
    ("sub", "c", "a"),
    ("sub", "c", "b"),
    ("out", "c", "c"),
  ] {
    lines.push(model.Line { ..lines[0], to: "c", mnemonic, x, y })
  }

  samples = model.random_samples(edit rng)
  expect run(model.source(lines), samples).verdicts().all(((_, verdict)) => verdict is :harmless)

  narrowed = rng.below(lines.size)
  lines[narrowed].width = 4
  profile = run(model.source(lines), samples).machine.profile
  for site in 0..lines.size {
    expect site == narrowed or profile.verdict(site) is none | some(:harmless)
  }
}

fn outputs_of(lines: [model.Line], steps: [model.Step]) -> List<i128> {
  steps.filter(step => lines[step.site].mnemonic == "out").map(step => step.result)
}

fn overflows(line: model.Line, step: model.Step) -> Bool {
  (step.used + [step.result]).any(
    number => line.wrap(Integer.from_i128(number)).to_i128() != number
  )
}

fn check_tally(tally: Tally, line: model.Line, steps: [model.Step]) {
  results = steps.map(step => step.result)
  expect tally.results == range_of(results)
  expect tally.needed() == range_of(results + steps.flat_map(step => step.used))
  expect tally.overflows == steps.count(step => overflows(line, step))
  for bit in 0..64 {
    expect tally.bits.is_always_zero(bit) == results.all(number => (number >> bit) & 1 == 0)
    expect tally.bits.is_always_one(bit) == results.all(number => (number >> bit) & 1 == 1)
  }
}

fn range_of(numbers: [i128]) -> Range {
  (some(low), some(high)) = (numbers.min(), numbers.max()) else return Range {}
  Range { low, high }
}

test "a limit on tracing changes no output, record or trap" (seed: u64) {
  var rng = random.new(seed)
  source = model.source(model.random_lines(edit rng))
  samples = model.random_samples(edit rng)
  (whole, limited) = (run(source, samples), run(source, samples, :up_to(rng.below(4))))
  expect whole.machine.traced_profile() is not none
  expect limited.outputs == whole.outputs
  expect limited.machine.profile.tallies == whole.machine.profile.tallies
  expect limited.machine.site == whole.machine.site
  expect limited.machine.trapped?.trap == whole.machine.trapped?.trap
  expect (limited.machine.trapped?.cause is none) == (whole.machine.trapped?.cause is none)
  if limited.machine.traced_profile() is not none { expect limited.verdicts() == whole.verdicts() }
  if limited.machine.stop()?.culprit is some(:overflow(_)) {
    expect limited.machine.stop() == whole.machine.stop()
  }
}

test "past the limit on tracing, no line is named" {
  source = "one = mov u8 1\ny = mov u1 2\nx = in u8\nx = div u16 1000, x"
  within = run(source, [256], :up_to(2)).machine
  expect within.stop()?.culprit is some(:overflow(first)) and first.site == 2

  past = run(source, [256], :up_to(1)).machine
  expect past.stop()?.culprit == :untraced_overflow and past.traced_profile() is none
  expect run(source, [0], :up_to(0)).machine.stop()?.culprit == :routine
}

// Runs as if the machine's patience ran out after every sample.
fn run_packing(source: Str, samples: [i128]) -> Run {
  var ran = run(source, [])
  for sample in samples {
    ran.machine.feed(ran.routine, [sample], output => ran.outputs.push(output))
    ran.machine.pack_if_all_right()
  }

  ran
}

test "packing canceled errors changes no output or record" (seed: u64) {
  var rng = random.new(seed)
  source = model.source(model.random_lines(edit rng))
  samples = model.random_samples(edit rng)
  (whole, packed) = (run(source, samples), run_packing(source, samples))
  expect packed.outputs == whole.outputs
  expect packed.machine.profile.tallies == whole.machine.profile.tallies
}

test "packing errors that offset each other doesn't change which lines are blamed" (seed: u64) {
  var rng = random.new(seed)
  var source = "var c = 0\nvar d = 0\na = in s8\nb = in s8\nc = add s64 c, a\nc = sub s64 c, b\n"
  for _ in 0..rng.between(1, 3) {
    step = pick(edit rng, ["add s64 d, c", "sub s64 c, d", "mul s64 d, 3", "max s64 d, -9999"])
    source.add("{if rng.chance(0.8) { "d" } else { "c" }} = {step}\n")
  }

  // Each burst clips a and b alike, and only the last pass has an error that's left.
  var samples = List<i128>()
  for _ in 0..rng.between(1, 12) {
    level: i128 = pick(edit rng, [200, -200, 500])
    samples += [level, level, 0, 0]
  }

  source.add("out s64 {pick(edit rng, ["c", "d"])}")
  samples += [pick(edit rng, [200, -200]), 0]
  (whole, packed) = (run(source, samples), run_packing(source, samples))
  expect packed.blamed_lines() == whole.blamed_lines()
}
