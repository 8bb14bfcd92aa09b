// What `resize` and `narrow` share: the full format of a line, or the reason that it has none.

import ./formats { Format, Sign, Width, fits, max_width }
import ./observed { Range }
import ./profiles { Tally }
import ./routines { Instruction, Routine }

// Bits of headroom, for a louder recording.
pub type Guard = Int where 0 <= it < max_width, "has to be from 0 to 63"

pub spec fn keeps_pins(routine: Routine, formats: [Format]) -> Bool {
  formats.size == routine.instructions.size and every site, instruction in routine.instructions {
    if instruction.is_pinned { formats[site] == instruction.format }
  }
}

pub table Obstacle | message: LogLine {
  never_ran        | "it never ran"
  too_wide         | "it needs more than 64 bits"
  outgrows_pin     | "its pinned format doesn't hold its values"
}

pub type Fit = full(Format) | blocked(Obstacle)

// A line that's refused because it has no full format.
pub data Unsized { line: Int, obstacle: Obstacle }

pub Unsized is Shown {
  fn text(self) -> LogLine { "line {@line}: {@obstacle.message}" }
}

// Finds the format that holds all of an instruction's values. A pinned one can only have its own.
pub fn fit(instruction: Instruction, tally: Tally, guard: Guard) -> Fit {
  // With any guard, the machine wraps none of the values that were seen.
  claim if result is :full(format) {
    every number: i128 {
      if tally.results.has(number) or tally.operands.has(number) { format.wrap(number) == number }
    }
  }

  claim (result == :blocked(:never_ran)) == tally.needed().is_empty()

  // A pin that holds them is kept, with no guard, and no other format takes its place.
  claim if instruction.is_pinned and not tally.needed().is_empty() {
    (pin, seen) = (instruction.format, tally.needed())
    is_held = fits(seen.low, pin.sign, pin.width) and fits(seen.high, pin.sign, pin.width)
    result == if is_held { :full(pin) } else { :blocked(:outgrows_pin) }
  }

  needed = tally.needed()
  if needed.is_empty() { return :blocked(:never_ran) }
  if instruction.is_pinned {
    pin = instruction.format
    is_held = pin.holds(needed.low) and pin.holds(needed.high)
    return if is_held { :full(pin) } else { :blocked(:outgrows_pin) }
  }

  format = choose_format(needed, instruction.format.sign) else return :blocked(:too_wide)
  :full(Format { ..format, width: min(format.width + guard, max_width) })
}

// Keeps the sign that the author chose, unless only the other one will do.
fn choose_format(needed: Range, preferred: Sign) -> Format? {
  require not needed.is_empty()

  // The machine wraps none of the values that were seen.
  claim if result is some(format) {
    every number: i128 {
      if needed.has(number) { format.wrap(number) == number }
    }
  }

  narrowest(needed, preferred) else narrowest(needed, :signed) else narrowest(needed, :unsigned)
}

fn narrowest(needed: Range, sign: Sign) -> Format? {
  require not needed.is_empty()

  Format { sign, width: try Width.of(try needed.width(sign)) }
}
