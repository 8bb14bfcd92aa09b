import ./model { Line }
import ./narrow { Choice, cic, cic_samples, random_trials }
import ./runs { run }
import ./sizing { Guard }
import ./unrolled { Uses }

fn explained(source: Str, samples: [i128], guard: Guard = 0) -> Text {
  ran = run(source, samples)
  render(ran.routine, narrow.plan(ran.routine, ran.machine.tallies(), guard))
}

test "the search for a reason stops at the nearest full line" {
  expect explained(cic, cic_samples, guard: 1) == """
    line 7: s16 -> s9, full
    line 8: s32 -> s11, may wrap, set by line 13
    line 9: s32 -> s11, may wrap, set by line 13
    line 11: s32 -> s11, may wrap, set by line 13
    line 12: s32 -> s11, may wrap, set by line 13
    line 13: s32 -> s11, full
    line 14: s32 -> s11, may wrap, set by line 13
    line 15: s32 -> s11, full
    total: 240 -> 86 bits

    """
}

test "a line is full, may wrap or is unused" {
  source = """
    a = in s8
    b = in s8
    both = add s8 a, b
    mean = shr s8 both, 1
    gap = sub u8 a, b
    pick = select s16 gap, mean, 0
    low = and u8 pick, 3
    out u8 low
    spare = mul s16 a, b
    spare = neg s16 spare
    d = sub u16 b, a
    d = add u16 d, 70
    d = and u16 d, 15
    out u16 d
    """
  expect explained(source, [90, 70, -4, 8, 64, 0, 8, 8]) == """
    line 1: s8 -> s8, full
    line 2: s8 -> s8, full
    line 3: s8 -> s9, full
    line 4: s8 -> s9, full
    line 5: u8 -> s8, full
    line 6: s16 -> s2, may wrap, set by line 7
    line 7: u8 -> u2, full
    line 8: u8 -> u2, full
    line 9: s16 -> s1, unused
    line 10: s16 -> s1, unused
    line 11: u16 -> u3, may wrap, set by line 13
    line 12: u16 -> u3, may wrap, set by line 13
    line 13: u16 -> u3, full
    line 14: u16 -> u3, full
    total: 168 -> 62 bits

    """
}

test "a store's width is set by its widest load, and not its first" {
  source = """
    array t[1]
    x = in u8
    store u8 t[0], x
    a = load u8 t[0]
    a = and u8 a, 1
    out u8 a
    b = load u8 t[0]
    b = and u8 b, 7
    out u8 b
    """
  expect explained(source, [255]).lines()[1] == "line 3: u8 -> u3, may wrap, set by line 8"
}

test "a line of one bit is unused only if it reaches no full line" {
  expect explained("x = in u8\ny = and u8 x, 1\nz = mov u8 x", [255]) == """
    line 1: u8 -> u1, may wrap, set by line 2
    line 2: u8 -> u1, full
    line 3: u8 -> u1, unused
    total: 24 -> 3 bits

    """
}

test "a line that needs more than 64 bits may wrap, even at 64" {
  source = "x = in u64\ny = add u64 x, x\ny = sub u64 y, x\nout u64 y"
  expect explained(source, [1 << 63]).lines()[1] == "line 2: u64 -> u64, may wrap, set by line 3"
}

test "a pinned line sets the width of the lines that it reads" {
  source = """
    var sum = 0
    var last = 0
    x = in u8
    sum = add u32 sum, x
    step = sub u10! sum, last
    last = mov u32 sum
    out u16 step
    """
  samples: List<i128> = List.filled_by(24, at => [200, 180, 190, 210][at % 4])
  expect explained(source, samples) == """
    line 3: u8 -> u8, full
    line 4: u32 -> u10, may wrap, set by line 5
    line 5: u10 -> u10, pinned
    line 6: u32 -> u10, may wrap, set by line 5
    line 7: u16 -> u8, full
    total: 98 -> 46 bits

    """
}

test "a pinned line is a reader even if it has none" {
  source = """
    var sum = 0
    x = in s8
    sum = add s32 sum, x
    probe = mov s12! sum
    spare = neg s32 sum
    low = and s32 sum, 7
    out u8! low
    """
  expect explained(source, [100, 90, 80, 70], guard: 1) == """
    line 2: s8 -> s9, full
    line 3: s32 -> s11, full
    line 4: s12 -> s12, pinned
    line 5: s32 -> s1, unused
    line 6: s32 -> s5, full
    line 7: u8 -> u8, pinned
    total: 124 -> 46 bits

    """
}

test "the search for a reason stops at a pinned line, even one that wraps" {
  expect explained("x = in u8\nx = mov u2! x\nx = and u8 x, 3\nout u8 x", [255]) == """
    line 1: u8 -> u2, may wrap, set by line 2
    line 2: u2 -> u2, pinned
    line 3: u8 -> u2, full
    line 4: u8 -> u2, full
    total: 26 -> 8 bits

    """
}

// README.md's rule for what sets a width, with a search of its own for each line.
fn plain_setter(start: Int, choices: [Choice], lines: [Line], uses: [Uses]) -> Int? {
  var reached: List<Int> = [start], done = 0
  while reached.get(done) is some(site) {
    done += 1
    if choices[site].is_full or lines[site].is_pinned { continue }
    for reader in uses[site].as_number {
      if choices[reader].format.width == choices[site].format.width { reached.push_unique(reader) }
    }
  }

  reached.filter(site => choices[site].is_full or lines[site].is_pinned).min()
}

test "each reason is the one that a plain search finds" (seed: u64) {
  for trial in random_trials(seed) {
    plan = narrow.plan(trial.ran.routine, trial.ran.machine.tallies(), trial.guard) catch _ {
      continue
    }

    setters = find_setters(trial.ran.routine, plan)
    for site, choice in plan.choices {
      expect setters[site] == plain_setter(site, plan.choices, trial.lines, trial.uses)
      expect setters[site] is not none or choice.format.width == 1
    }
  }
}
