// Chooses formats that let a line wrap wherever nothing needs the bits that it loses.

import ./formats { Format, Width, max_width }
import ./profiles { Profile }
import ./readers { Node }
import ./resize { Guard, Unsized }
import ./routines { Action, Routine }

pub data Choice { format: Format, is_full: Bool }

pub data Plan {
  choices: List<Choice>,      // for each site
  widths: List<Width>,        // for each node. An array is as wide as its widest load
  sources: List<List<Node>>,  // for each node, those that it reads
}

pub fn Plan.formats(self) -> List<Format> { @choices.map(choice => choice.format) }

// How far a node's readers can change its width.
data Bounds { least: Width = 1, most: Width = max_width }

pub fn plan(routine: Routine, profile: Profile, guard: Guard) -> Plan fails Unsized {
  reads = readers.find(routine)
  var full_formats = List<Format?>(), bounds = List<Bounds>()
  for site, instruction in routine.instructions {
    full = resize.full_format(instruction, profile.tallies[site], guard)
    must_be_full = needs_whole_values(instruction.action) or reads.steers[site]
    if must_be_full and full is none {
      fail Unsized { line: instruction.line, obstacle: :too_wide }
    }

    most = full?.width else max_width
    full_formats.push(full)
    bounds.push(Bounds { least: if must_be_full { most } else { 1 }, most })
  }

  bounds.grow_by(routine.arrays.size, Bounds {})
  widths = least_widths(bounds, reads.sources)
  choices = List.filled_by(routine.instructions.size, site => {
    if full_formats[site] is some(full) and full.width == widths[site] {
      Choice { format: full, is_full: true }
    } else {
      Choice {
        format: Format { ..routine.instructions[site].format, width: widths[site] },
        is_full: false,
      }
    }
  })

  Plan { choices, widths, sources: reads.sources }
}

fn needs_whole_values(action: Action) -> Bool {
  match action {
    :output(_) => true
    :compute(_, operation, _, _) => not operation.is_modular
    :input(_) | :select(_, _, _, _) | :load(_, _) | :store(_, _) => false
  }
}

// Widths start at their least, and grow only when a reader needs more. So lines that feed one
// another never hold themselves wide, and no node is visited more than 64 times.
fn least_widths(bounds: [Bounds], sources: [List<Node>]) -> List<Width> {
  var widths: List<Width> = bounds.map(each => each.least)
  var pending: List<Node> = List.filled_by(bounds.size, node => node)
  while pending.pop() is some(reader) {
    for source in sources[reader] {
      needed = min(widths[reader], bounds[source].most)
      if widths[source] < needed {
        widths[source] = needed
        pending.push(source)
      }
    }
  }

  widths
}
