import random { Rng }
import ./model { Line }
import ./resize
import ./rewrite
import ./runs { Run, run }
import ./unrolled { Uses }

fn narrowed(source: Str, samples: [i128], guard: Guard = 0) -> Text {
  ran = run(source, samples)
  rewrite.with_formats(
    source,
    ran.routine,
    plan(ran.routine, ran.machine.tallies(), guard).formats(),
  )
}

pub const cic = """
  # Two stages, decimating by 2.
  var first = 0
  var second = 0
  var last_second = 0
  var last_step = 0
  repeat 2
    x = in s16
    first = add s32 first, x      # meant to wrap
    second = add s32 second, first
  end
  step = sub s32 second, last_second
  last_second = mov s32 second
  y = sub s32 step, last_step
  last_step = mov s32 step
  out s32 y

  """
pub const cic_samples: List<i128> = [100, 90, 110, 120, -20, 127, 100, 80, 90, 100, 110, 120]

test "integrators get the width that their combs need" {
  expect narrowed(cic, cic_samples) == """
    # Two stages, decimating by 2.
    var first = 0
    var second = 0
    var last_second = 0
    var last_step = 0
    repeat 2
      x = in s8
      first = add s10 first, x      # meant to wrap
      second = add s10 second, first
    end
    step = sub s10 second, last_second
    last_second = mov s10 second
    y = sub s10 step, last_step
    last_step = mov s10 step
    out s10 y

    """
}

test "a running sum may wrap on its way through an array" {
  source = """
    array past[2]
    var sum = 0
    var n = 0
    x = in u8
    sum = add u32 sum, x
    n = add s16 n, 1
    slot = and s16 n, 1
    t = load u32 past[slot]
    store u32 past[slot], sum
    t = sub u32 sum, t
    t = shr u32 t, 1
    out u32 t

    """
  expect narrowed(source, [200, 250, 180, 255, 3, 240, 199, 201]) == """
    array past[2]
    var sum = 0
    var n = 0
    x = in u8
    sum = add u9 sum, x
    n = add s2 n, 1
    slot = and s2 n, 1
    t = load u9 past[slot]
    store u9 past[slot], sum
    t = sub u9 sum, t
    t = shr u9 t, 1
    out u8 t

    """
}

const hash = "var h = 1\nx = in u8\nh = mul u64 h, 0x10000003\nh = add u64 h, x\n"

test "values of more than 64 bits are refused only where they're needed whole" {
  expect narrowed("{hash}top = and u64 h, 0xfff\nout u16 top\n", [7, 200, 33])
    == "var h = 1\nx = in u8\nh = mul u10 h, 0x10000003\nh = add u10 h, x\ntop = and u10 h, 0xfff\nout u10 top\n"

  expect narrowed("{hash}top = rem u64 h, 1000\nout u16 top\n", [7, 200, 33]) fails Unsized {
    line: 5,
    obstacle: :too_wide,
  }

  expect narrowed("{hash}y = select u8 h, 1, 0", [7, 200, 33]) fails Unsized {
    line: 4,
    obstacle: :too_wide,
  }
}

test "the first line that's refused is named, whatever the reason" {
  samples: List<i128> = [-1, 0, 1 << 63]
  expect narrowed("x = in s8\nout s8 x\ny = in s8", samples) fails Unsized {
    line: 2,
    obstacle: :too_wide,
  }

  expect narrowed("x = in s8\ny = in s8\nout s8 x", [1]) fails Unsized {
    line: 2,
    obstacle: :never_ran,
  }

  // The first line is a condition, although the samples ended before that was read.
  expect narrowed("repeat 4\nx = in s8\nend\ny = select s8 x, 1, 2", samples) fails Unsized {
    line: 2,
    obstacle: :too_wide,
  }
}

test "an index, a shift count or a condition is full, though its reader is unused" {
  use = each("y = load s1 t[x]", "store s1 t[x], 1", "y = shl s1 1, x", "y = select s1 x, 1, 1")
  expect narrowed("array t[8]\nx = in u8\n{use}", [7]) == "array t[8]\nx = in u3\n{use}"
}

test "a line keeps its sign unless it's full" {
  expect narrowed("x = in u8\ny = and u8 x, 3\nout u8 y", [-5])
    == "x = in u2\ny = and u2 x, 3\nout u2 y"
  expect narrowed("x = in u8\nout u8 x", [-5]) == "x = in s4\nout s4 x"
}

test "a line that made outputs wrong is widened" {
  expect narrowed("x = in s8\nx = add s8 x, 100\nx = shr s8 x, 1\nout s8 x", [100])
    == "x = in s8\nx = add s9 x, 100\nx = shr s9 x, 1\nout s8 x"
}

test "a guard reaches the lines that wrap, but not those that are unused" {
  expect narrowed("x = in u8\ny = and u8 x, 3\nout u8 y\nz = mov u8 0", [255], guard: 2)
    == "x = in u4\ny = and u4 x, 3\nout u4 y\nz = mov u1 0"
}

test "a pinned converter and bus stay as they are, around a narrowed filter" {
  source = """
    var first = 0
    var second = 0
    var last_second = 0
    var last_step = 0
    repeat 4
      x = in s8!  # the converter
      first = add s32 first, x
      second = add s32 second, first
    end
    step = sub s32 second, last_second
    last_second = mov s32 second
    y = sub s32 step, last_step
    last_step = mov s32 step
    out s16! y

    """
  samples: List<i128> = List.filled_by(48, at => [20, -7, 13][at % 3])
  expect narrowed(source, samples) == source.replace("s32", "s9")
}

fn running_sum(pin: Str) -> Text {
  "var sum = 0\nvar last = 0\nx = in u8\nsum = add {pin}! sum, x\nstep = sub u8 sum, last\nlast = mov u8 sum\nout u8 step"
}

test "a pinned line may wrap, in either sign, if no reader is wider" {
  source = running_sum(each("u8", "s8", "u9"))
  expect narrowed(source, [200, 180, 190]) == source
  expect narrowed("x = in u2!", [255], guard: 3) == "x = in u2!"
}

test "a pinned line that wraps is refused if a reader is wider, even by its guard" {
  (pin, guard) = each(("u7", 0), ("u8", 1))
  expect narrowed(running_sum(pin), [200, 180, 190], guard) fails ReadPastPin { line: 4 }
}

test "a pinned line that wraps is refused if a pinned reader or a load is wider" {
  lines = each("x = mov u8! x\ny = mov u9! x", "store u8! t[0], x\ny = load u16 t[0]\nout u16 y")
  expect narrowed("array t[1]\nx = in u16\n{lines}", [256]) fails ReadPastPin { line: 3 }
}

test "a wider line may read a pinned phase, if it masks off the lost bits" {
  phase = "var p = 0\nx = in u8!\np = add {each("u8", "s8")}! p, x\n"
  samples: List<i128> = [200, 180, 190]
  source = narrowed("{phase}p = and s32 p, 0xff\nout u8 p", samples, guard: 2)
  expect source == "{phase}p = and s10 p, 0xff\nout u10 p"
  expect run(source, samples).actual() == [200, 124, 58]
  expect narrowed("{phase}p = and s32 p, 0x1ff\nout u16 p", samples) fails ReadPastPin { line: 3 }
}

test "a pinned line that has to be full is refused unless it holds its values" {
  line = each("out u3! x", "y = shr u3! x, 1", "x = mov u3! x\ny = shl u1 1, x")
  expect narrowed("x = in u8\n{line}", [8]) fails Unsized { line: 2, obstacle: :outgrows_pin }
  expect narrowed("x = in u8\n{line}", [7], guard: 2) == "x = in u3\n{line}"
  expect narrowed("x = in s8\nout u8! x", [-1]) fails Unsized { line: 2, obstacle: :outgrows_pin }
}

test "a pinned line is refused in its turn, and even if it never ran" {
  expect narrowed("x = in u8!\nout u8 x\ny = in u8", [256]) fails ReadPastPin { line: 1 }

  expect narrowed("x = in u8!\nout u8! x", [256]) fails Unsized { line: 2, obstacle: :outgrows_pin }
  expect narrowed("x = in u8!\ny = in u8!\nout u16 x", [256]) fails Unsized {
    line: 2,
    obstacle: :never_ran,
  }
}

// Most of these lines can wrap, and few can trap, so that wraparound has far to travel.
fn random_lines(edit rng: Rng) -> List<Line> {
  var lines = model.random_lines(edit rng) + model.random_lines(edit rng)
  for edit line in lines[1..] {
    if rng.chance(0.5) {
      line.mnemonic = model.pick(edit rng, ["add", "sub", "and", "xor"])
    }

    if line.mnemonic is "load" | "store" | "shl" | "shr" | "div" | "rem" and rng.chance(0.8) {
      line.y = "{rng.between(1, 3)}"
    }
  }

  lines
}

pub data Trial {
  lines: List<Line>,
  uses: List<Uses>,
  source: Text,
  samples: List<i128>,
  guard: Guard,
  ran: Run,
}

pub fn random_trials(seed: u64) -> List<Trial> {
  var rng = random.new(seed)
  trials = List.filled_by(15, at => {
    var lines = random_lines(edit rng)
    if at >= 5 { lines = model.with_random_pins(edit rng, lines) }
    statements = unrolled.with_random_loops(edit rng, lines)
    source = unrolled.source(statements)
    samples = model.random_samples(edit rng) + model.random_samples(edit rng)
    guard: Guard = model.pick(edit rng, [0, 0, 0, 1, 5, 63])
    Trial {
      lines,
      uses: unrolled.uses(statements),
      source,
      samples,
      guard,
      ran: run(source, samples),
    }
  })

  trials.filter(trial => trial.ran.machine.stop() is none)
}

fn Trial.choices(self) -> List<Choice> {
  plan(@ran.routine, @ran.machine.tallies(), @guard).choices
}

test "a narrowed routine is exact and harmless, and no wider than a resized one" (seed: u64) {
  for trial in random_trials(seed) {
    before = trial.ran
    formats = (trial.choices() catch _ { continue }).map(choice => choice.format)
    source = rewrite.with_formats(trial.source, before.routine, formats)
    after = run(source, trial.samples)
    expect after.machine.stop() is none and after.actual() == before.exact()
    expect after.verdicts().all(((_, verdict)) => verdict is :harmless)
    expect narrowed(source, trial.samples, trial.guard) == source
    expect source.lines().filter(line => line.has('!'))
      == trial.source.lines().filter(line => line.has('!'))

    resized = resize.full_formats(before.routine, before.machine.tallies(), trial.guard) catch _ {
      continue
    }

    expect formats.size.all_below(site => formats[site].width <= resized[site].width)
  }
}

// Whether a line can use more of an operand's bits than these.
fn Trial.sees_past(self, reader: Int, bits: Int) -> Bool {
  line = @lines[reader]
  masks = [line.x, line.y].filter_map(operand => {
    is_assigned =
      @lines.any(other => other.to == operand and other.mnemonic is not ("out" | "store"))
    if is_assigned { none } else { operand.to_int() else 1 }  // Every name starts at 1.
  })

  line.mnemonic != "and" or masks.all(mask => not 0 <= mask < i128(1) << bits)
}

// The rules in README.md's Narrowing and Pinning, applied to every line again and again until
// nothing changes.
fn Trial.plain_choices(self) -> List<Choice> {
  tallies = @ran.machine.tallies()
  var fulls = List<Format?>(), is_fixed = List<Bool>()
  for site, instruction in @ran.routine.instructions {
    fit = sizing.fit(instruction, tallies[site], @guard)
    fulls.push(if fit is :full(format) { format } else { none })
    is_fixed.push(
      "out abs min max shr div rem lt le eq".words().has(@lines[site].mnemonic)
        or not @uses[site].as_steering.is_empty()
    )
  }

  var choices =
    List.filled(@lines.size, Choice { format: Format { sign: :signed, width: 1 }, is_full: false })
  loop {
    next = List.filled_by(@lines.size, site => {
      width = @uses[site].as_number.map(reader => choices[reader].format.width).max() else 1
      sign: formats.Sign = if @lines[site].is_signed { :signed } else { :unsigned }
      if @lines[site].is_pinned {
        Choice {
          format: Format { sign, width: @lines[site].width },
          is_full: tallies[site].overflows == 0,
        }
      } else if tallies[site].results.is_empty() {
        choices[site]
      } else if fulls[site] is some(full) and (is_fixed[site] or full.width <= width) {
        Choice { format: full, is_full: true }
      } else {
        Choice {
          format: Format { sign, width: if is_fixed[site] { 64 } else { width } },
          is_full: false,
        }
      }
    })

    if next == choices { break }
    choices = next
  }

  for site, written in @lines {
    line = @ran.routine.instructions[site].line
    if tallies[site].results.is_empty() { fail Unsized { line, obstacle: :never_ran } }
    if choices[site].is_full { continue }
    if is_fixed[site] {
      fail Unsized { line, obstacle: if written.is_pinned { :outgrows_pin } else { :too_wide } }
    }

    if written.is_pinned and @uses[site].as_number.any(reader => {
      choices[reader].format.width > written.width and @sees_past(reader, written.width)
    }) {
      fail ReadPastPin { line }
    }
  }

  choices
}

test "the formats and refusals are those of the rules, applied plainly" (seed: u64) {
  for trial in random_trials(seed) {
    expected = trial.plain_choices() catch refusal {
      match refusal {
        Unsized(unsized) => expect trial.choices() fails Unsized(given) and given == unsized
        ReadPastPin(pin) => expect trial.choices() fails ReadPastPin(given) and given == pin
      }

      continue
    }

    expect trial.choices() == expected
  }
}
