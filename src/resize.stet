// Rewrites a routine's source with the suggested widths.

import ./formats { Format, Sign, Width, fits, max_width }
import ./observed { Range }
import ./profiles { Tally }
import ./routines { Instruction, Routine }

pub table Obstacle | message: LogLine {
  never_ran        | "it never ran"
  too_wide         | "it needs more than 64 bits"
  outgrows_pin     | "its pinned format doesn't hold its values"
  read_past_pin    | "its pinned format wraps, and a wider line reads it"
}

pub data Unsized { line: Int, obstacle: Obstacle }

// Bits of headroom, for a louder recording.
pub type Guard = Int where 0 <= it < max_width, "has to be from 0 to 63"

pub spec fn keeps_pins(routine: Routine, formats: [Format]) -> Bool {
  formats.size == routine.instructions.size and every site, instruction in routine.instructions {
    if instruction.is_pinned { formats[site] == instruction.format }
  }
}

pub fn full_formats(routine: Routine, tallies: [Tally], guard: Guard) -> List<Format>
    fails Unsized {
  claim if succeeds {
    result.size == routine.instructions.size and every site, format in result {
      full_format(routine.instructions[site], tallies[site], guard) == format
    }
  }

  claim if succeeds { keeps_pins(routine, result) }

  var formats = List<Format>()
  for site, instruction in routine.instructions {
    formats.push(
      full_format(instruction, tallies[site], guard) else fail no_full_format(instruction)
    )
  }

  formats
}

pub fn no_full_format(instruction: Instruction) -> Unsized {
  Unsized {
    line: instruction.line,
    obstacle: if instruction.is_pinned { :outgrows_pin } else { :too_wide },
  }
}

// The format that holds all of an instruction's values, or none if they need more than 64 bits. A
// pinned instruction has its own format or none.
pub fn full_format(instruction: Instruction, tally: Tally, guard: Guard) -> Format? fails Unsized {
  // With any guard, the machine wraps none of the values that were seen.
  claim if succeeds and result is some(format) {
    every number: i128 {
      if tally.results.has(number) or tally.operands.has(number) { format.wrap(number) == number }
    }
  }

  // A pin that holds them is kept, with no guard, and no other format takes its place.
  claim if succeeds and instruction.is_pinned {
    (pin, seen) = (instruction.format, tally.needed())
    match result {
      some(format) => format == pin
      none => not (fits(seen.low, pin.sign, pin.width) and fits(seen.high, pin.sign, pin.width))
    }
  }

  needed = tally.needed()
  if needed.is_empty() {
    fail Unsized { line: instruction.line, obstacle: :never_ran }
  }

  if instruction.is_pinned {
    pin = instruction.format
    return if pin.holds(needed.low) and pin.holds(needed.high) { pin } else { none }
  }

  format = try choose_format(needed, instruction.format.sign)
  Format { ..format, width: min(format.width + guard, max_width) }
}

// Changes only the formats, so comments, spacing and pinned lines stay as they are.
pub fn rewrite(source: Str, routine: Routine, formats: [Format]) -> Text {
  require formats.size == routine.instructions.size

  body = source.trim_prefix("\u{feff}")  // A byte-order mark is no part of the first line.
  var lines: List<Text> = body.split('\n').map(line => "{line}")
  for site, instruction in routine.instructions {
    if instruction.is_pinned { continue }
    (start, end) = instruction.format_columns
    edit text = lines[instruction.line - 1]
    text = "{text[..start]}{formats[site]}{text[end..]}"
  }

  source.trim_suffix(body) + lines.join("\n")
}

// Keeps the sign that the author chose, unless only the other one will do.
fn choose_format(needed: Range, preferred: Sign) -> Format? {
  require not needed.is_empty()

  // The machine wraps none of the values that were seen.
  claim if result is some(format) {
    every number: i128 {
      if needed.has(number) { format.wrap(number) == number }
    }
  }

  narrowest(needed, preferred) else narrowest(needed, :signed) else narrowest(needed, :unsigned)
}

fn narrowest(needed: Range, sign: Sign) -> Format? {
  require not needed.is_empty()

  Format { sign, width: try Width.of(try needed.width(sign)) }
}
