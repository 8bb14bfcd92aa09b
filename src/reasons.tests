import ./narrow { Choice, cic, cic_samples, random_trials }
import ./resize { Guard }
import ./runs { run }
import ./unrolled { Uses }

fn explained(source: Str, samples: [i128], guard: Guard = 0) -> Text {
  ran = run(source, samples)
  render(ran.routine, narrow.plan(ran.routine, ran.machine.profile, guard))
}

test "the search for a reason stops at the nearest full line" {
  expect explained(cic, cic_samples, guard: 1) == """
    line 7: s16 -> s9, full
    line 8: s32 -> s11, may wrap, set by line 13
    line 9: s32 -> s11, may wrap, set by line 13
    line 11: s32 -> s11, may wrap, set by line 13
    line 12: s32 -> s11, may wrap, set by line 13
    line 13: s32 -> s11, full
    line 14: s32 -> s11, may wrap, set by line 13
    line 15: s32 -> s11, full
    total: 240 -> 86 bits

    """
}

test "a line is full, may wrap or is unused" {
  source = """
    a = in s8
    b = in s8
    both = add s8 a, b
    mean = shr s8 both, 1
    gap = sub u8 a, b
    pick = select s16 gap, mean, 0
    low = and u8 pick, 3
    out u8 low
    spare = mul s16 a, b
    spare = neg s16 spare
    d = sub u16 b, a
    d = add u16 d, 70
    d = and u16 d, 15
    out u16 d
    """
  expect explained(source, [90, 70, -4, 8, 64, 0, 8, 8]) == """
    line 1: s8 -> s8, full
    line 2: s8 -> s8, full
    line 3: s8 -> s9, full
    line 4: s8 -> s9, full
    line 5: u8 -> s8, full
    line 6: s16 -> s2, may wrap, set by line 7
    line 7: u8 -> u2, full
    line 8: u8 -> u2, full
    line 9: s16 -> s1, unused
    line 10: s16 -> s1, unused
    line 11: u16 -> u3, may wrap, set by line 13
    line 12: u16 -> u3, may wrap, set by line 13
    line 13: u16 -> u3, full
    line 14: u16 -> u3, full
    total: 168 -> 62 bits

    """
}

test "a store's width is set by its widest load, and not its first" {
  source = """
    array t[1]
    x = in u8
    store u8 t[0], x
    a = load u8 t[0]
    a = and u8 a, 1
    out u8 a
    b = load u8 t[0]
    b = and u8 b, 7
    out u8 b
    """
  expect explained(source, [255]).lines()[1] == "line 3: u8 -> u3, may wrap, set by line 8"
}

test "a line of one bit is unused only if it reaches no full line" {
  expect explained("x = in u8\ny = and u8 x, 1\nz = mov u8 x", [255]) == """
    line 1: u8 -> u1, may wrap, set by line 2
    line 2: u8 -> u1, full
    line 3: u8 -> u1, unused
    total: 24 -> 3 bits

    """
}

test "a line that needs more than 64 bits may wrap, even at 64" {
  source = "x = in u64\ny = add u64 x, x\ny = sub u64 y, x\nout u64 y"
  expect explained(source, [1 << 63]).lines()[1] == "line 2: u64 -> u64, may wrap, set by line 3"
}

// The ticket's rule, with a search of its own for each line.
fn plain_setter(start: Int, choices: [Choice], uses: [Uses]) -> Int? {
  var reached: List<Int> = [start], done = 0
  while reached.get(done) is some(site) {
    done += 1
    if choices[site].is_full { continue }
    for reader in uses[site].as_number {
      if choices[reader].format.width == choices[site].format.width { reached.push_unique(reader) }
    }
  }

  reached.filter(site => choices[site].is_full).min()
}

test "each reason is the one that a plain search finds" (seed: u64) {
  for trial in random_trials(seed) {
    plan = narrow.plan(trial.ran.routine, trial.ran.machine.profile, trial.guard) catch _ {
      continue
    }

    setters = find_setters(plan)
    for site, choice in plan.choices {
      expect setters[site] == plain_setter(site, plan.choices, trial.uses)
      expect setters[site] is not none or choice.format.width == 1
    }
  }
}
