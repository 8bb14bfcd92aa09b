// Chooses formats that leave no overflow at all.

import ./formats { Format }
import ./profiles { Tally }
import ./routines { Routine }
import ./sizing { Guard, Unsized }

pub fn full_formats(routine: Routine, tallies: [Tally], guard: Guard) -> List<Format>
    fails Unsized {
  claim if succeeds {
    result.size == routine.instructions.size and every site, format in result {
      sizing.fit(routine.instructions[site], tallies[site], guard) == :full(format)
    }
  }

  claim if succeeds { sizing.keeps_pins(routine, result) }

  var formats = List<Format>()
  for site, instruction in routine.instructions {
    match sizing.fit(instruction, tallies[site], guard) {
      :full(format) => formats.push(format)
      :blocked(obstacle) => fail Unsized { line: instruction.line, obstacle }
    }
  }

  formats
}
