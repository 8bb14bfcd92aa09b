// Chooses formats that let a line wrap wherever nothing needs the bits that it loses.

import ./formats { Format, Width, max_width }
import ./profiles { Tally }
import ./readers { Node }
import ./routines { Action, Instruction, Routine }
import ./sizing { Fit, Guard, Unsized }

pub data Choice { format: Format, is_full: Bool }

pub data Plan {
  choices: List<Choice>,      // for each site
  widths: List<Width>,        // for each node. An array is as wide as its widest load
  sources: List<List<Node>>,  // for each node, those that it reads
}

pub fn Plan.formats(self) -> List<Format> { @choices.map(choice => choice.format) }

// A pinned line that's refused, because a reader would take bits that it has lost.
pub data ReadPastPin { line: Int }

pub ReadPastPin is Shown {
  fn text(self) -> LogLine {
    "line {@line}: its pinned format wraps, and a wider line reads it"
  }
}

// How far a node's readers can change its width.
data Bounds { least: Width = 1, most: Width = max_width } where least <= most

pub fn plan(routine: Routine, tallies: [Tally], guard: Guard) -> Plan fails Unsized | ReadPastPin {
  claim if succeeds { result.choices.size == routine.instructions.size }

  claim if succeeds { sizing.keeps_pins(routine, result.formats()) }

  // No line is wider than `resize` makes it, and one that's called full has just that format.
  claim if succeeds {
    every site, choice in result.choices {
      match sizing.fit(routine.instructions[site], tallies[site], guard) {
        :full(full) =>
          choice.format.width <= full.width and choice.is_full == (choice.format == full)
        :blocked(obstacle) => not choice.is_full and obstacle != :never_ran
      }
    }
  }

  // An output is full, and so is an operation that wraparound can't pass through.
  claim if succeeds {
    every site, choice in result.choices {
      action = routine.instructions[site].action
      if action is :output(_)
          or (action is :compute(_, operation, _, _) and not operation.is_modular) {
        choice.is_full
      }
    }
  }

  // A line that may wrap keeps every bit that its readers take. Only a pinned one may be narrower
  // than a reader, and then the reader masks off the bits that it lacks.
  claim if succeeds {
    every reader, choice in result.choices {
      every source in result.sources[reader] {
        if result.choices.get(source) is some(read) {
          read.is_full
            or read.format.width >= choice.format.width
            or (routine.instructions[source].is_pinned
              and read.format.width >= readers.unmasked_bits(routine)[reader])
        }
      }
    }
  }

  reads = readers.find(routine)
  fits = List.filled_by(routine.instructions.size, site => {
    sizing.fit(routine.instructions[site], tallies[site], guard)
  })

  var bounds = List.filled_by(routine.instructions.size, site => {
    find_bounds(routine.instructions[site], fits[site], reads.steers[site])
  })

  bounds.grow_by(routine.arrays.size, Bounds {})
  widths = least_widths(bounds, reads.sources)
  taken = bits_taken(widths, readers.unmasked_bits(routine), reads.sources)

  // Only now is a line refused, since a pin's fate depends on the widths of the lines after it.
  var choices = List<Choice>()
  for site, instruction in routine.instructions {
    invariant choices.size == site
    invariant every done, choice in choices {
      choice.format.width == widths[done]
        and if routine.instructions[done].is_pinned {
          choice.is_full or taken[done] <= widths[done]
        } else {
          choice.is_full or widths[done] < bounds[done].most or widths[done] == max_width
        }
    }

    if fits[site] is :blocked(obstacle) {
      if obstacle is :never_ran or must_be_full(instruction.action, reads.steers[site]) {
        fail Unsized { line: instruction.line, obstacle }
      }

      if obstacle is :outgrows_pin and taken[site] > widths[site] {
        fail ReadPastPin { line: instruction.line }
      }
    }

    choices.push(
      if fits[site] is :full(format) and format.width == widths[site] {
        Choice { format, is_full: true }
      } else {
        Choice { format: Format { ..instruction.format, width: widths[site] }, is_full: false }
      }
    )
  }

  Plan { choices, widths, sources: reads.sources }
}

fn find_bounds(instruction: Instruction, fit: Fit, steers: Bool) -> Bounds {
  if instruction.is_pinned {
    return Bounds { least: instruction.format.width, most: instruction.format.width }
  }

  most: Width = match fit {
    :full(format) => format.width
    :blocked(:never_ran) => 1  // It's going to be refused, and asks nothing of those that it reads.
    :blocked(:too_wide | :outgrows_pin) => max_width
  }

  Bounds { least: if must_be_full(instruction.action, steers) { most } else { 1 }, most }
}

fn must_be_full(action: Action, steers: Bool) -> Bool {
  steers or match action {
    :output(_) => true
    :compute(_, operation, _, _) => not operation.is_modular
    :input(_) | :select(_, _, _, _) | :load(_, _) | :store(_, _) => false
  }
}

spec fn is_counted(reader: Int, bits: Int, taken: [Width], sources: [List<Node>]) -> Bool {
  0 <= reader < sources.size
    and every source in sources[reader] { source < taken.size and taken[source] >= bits }
}

// For each node, how many bits of its result can matter to a reader.
fn bits_taken(widths: [Width], unmasked: [Width], sources: [List<Node>]) -> List<Width> {
  require unmasked.size == widths.size
  claim result.size == widths.size and every reader, width in widths {
    is_counted(reader, min(width, unmasked[reader]), result, sources)
  }

  var taken: List<Width> = List.filled(widths.size, 1)
  for reader, width in widths {
    for source in sources[reader] {
      taken[source] = max(taken[source], min(width, unmasked[reader]))
    }
  }

  taken
}

// Whether each node is within its bounds, and as wide as its readers if they allow that.
spec fn are_enough(widths: [Width], bounds: [Bounds], sources: [List<Node>]) -> Bool {
  widths.size == bounds.size and every node, width in widths {
    bounds[node].least <= width <= bounds[node].most and is_supplied(node, widths, bounds, sources)
  }
}

spec fn is_supplied(reader: Int, widths: [Width], bounds: [Bounds], sources: [List<Node>]) -> Bool {
  0 <= reader < min(widths.size, sources.size) and every source in sources[reader] {
    source < min(widths.size, bounds.size)
      and widths[source] >= min(widths[reader], bounds[source].most)
  }
}

spec fn are_least(widths: [Width], bounds: [Bounds], sources: [List<Node>]) -> Bool {
  widths.size == bounds.size and every other: List<Width> {
    if are_enough(other, bounds, sources) {
      every node, width in widths { width <= other[node] }
    }
  }
}

// Widths start at their least, and grow only when a reader needs more. So lines that feed one
// another never hold themselves wide, and no node is visited more than 64 times.
fn least_widths(bounds: [Bounds], sources: [List<Node>]) -> List<Width> {
  claim are_enough(result, bounds, sources) and are_least(result, bounds, sources)

  var widths: List<Width> = bounds.map(each => each.least)
  var pending: List<Node> = List.filled_by(bounds.size, node => node)
  while pending.pop() is some(reader) {
    // No width has grown further than it had to, and only a pending node can still need more.
    invariant are_least(widths, bounds, sources)
    invariant every node in 0..widths.size {
      pending.has(node) or is_supplied(node, widths, bounds, sources)
    }

    for at, source in sources[reader] {
      invariant every node, width in widths { bounds[node].least <= width <= bounds[node].most }
      invariant every node in 0..widths.size {
        node == reader or pending.has(node) or is_supplied(node, widths, bounds, sources)
      }

      invariant every done in sources[reader][..at] {
        done < widths.size and widths[done] >= min(widths[reader], bounds[done].most)
      }

      needed = min(widths[reader], bounds[source].most)
      if widths[source] < needed {
        widths[source] = needed
        pending.push(source)
      }
    }
  }

  widths
}
