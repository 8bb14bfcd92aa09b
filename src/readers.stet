// Which lines can read each line's result. That depends on the routine, and not on any samples.

import ./causes { Site }
import ./formats { Width, max_width }
import ./routines { Action, Register, Routine }

// An instruction's site, or after those, an array. An array reads its stores and is read by its
// loads, which saves linking every load to every store.
pub type Node = Size

pub data Reads {
  sources: List<List<Node>>,  // for each node, those whose results it can read in its format
  steers: List<Bool>,         // for each site, whether it can be an index, shift count or condition
}

pub fn find(routine: Routine) -> Reads {
  sites = routine.instructions.size
  writers = Writers.new(routine)
  var sources = List.filled(sites + routine.arrays.size, List<Node>())
  var steers = List.filled(sites, false)
  for site, instruction in routine.instructions {
    for register in operands(instruction.action) {
      sources[site] += writers.reaching(site, register)
    }

    if steering(instruction.action) is some(register) {
      for writer in writers.reaching(site, register) { steers[writer] = true }
    }

    if instruction.action is :load(_, from) { sources[site].push(sites + from.array) }
    if instruction.action is :store(to, _) { sources[sites + to.array].push(site) }
  }

  Reads { sources, steers }
}

// For each node, how many of an operand's low bits can matter to it, however wide it is. That's all
// of them, except in an `and` with a constant.
pub fn unmasked_bits(routine: Routine) -> List<Width> {
  claim result.size == routine.instructions.size + routine.arrays.size
  claim every site, instruction in routine.instructions {
    result[site] == max_width or instruction.action is :compute(_, :bit_and, _, _)
  }

  var constants: List<i128?> = routine.registers.map(number => some(number))
  for instruction in routine.instructions {
    if target(instruction.action) is some(register) { constants[register] = none }
    for repeat in instruction.ends { constants[repeat.counter] = none }
  }

  var unmasked: List<Width> =
    List.filled(routine.instructions.size + routine.arrays.size, max_width)
  for site, instruction in routine.instructions {
    :compute(_, :bit_and, a, b) = instruction.action else continue
    mask = (constants[a] else constants[b]) else continue
    while unmasked[site] > 1 and mask >> (unmasked[site] - 1) == 0 { unmasked[site] -= 1 }
  }

  unmasked
}

// The registers that an instruction wraps into its format.
fn operands(action: Action) -> List<Register> {
  match action {
    :input(_) | :load(_, _) => []
    :output(from) | :store(_, from) => [from]
    :compute(_, operation, a, b) => if operation.is_shift() or a == b { [a] } else { [a, b] }
    :select(_, _, if_nonzero, if_zero) => [if_nonzero, if_zero]
  }
}

// The index, shift count or condition that an instruction reads as it is.
fn steering(action: Action) -> Register? {
  match action {
    :input(_) | :output(_) => none
    :compute(_, operation, _, count) => if operation.is_shift() { count } else { none }
    :select(_, condition, _, _) => condition
    :load(_, element) | :store(element, _) => element.index
  }
}

fn target(action: Action) -> Register? {
  match action {
    :input(to) | :compute(to, _, _, _) | :select(to, _, _, _) | :load(to, _) => to
    :output(_) | :store(_, _) => none
  }
}

// Instructions that run again after the last of them.
data Cycle { first: Site, last: Site }

type Writers {
  by_register: List<List<Site>>,  // each in order
  cycles: List<Cycle>,            // each after those that are inside it
}

fn Writers.new(routine: Routine) -> Writers {
  var by_register = List.filled(routine.registers.size, List<Site>()), cycles = List<Cycle>()
  for site, instruction in routine.instructions {
    if target(instruction.action) is some(register) { by_register[register].push(site) }
    for repeat in instruction.ends {
      if repeat.count > 1 { cycles.push(Cycle { first: repeat.start, last: site }) }
    }
  }

  if routine.has_input() {
    cycles.push(Cycle { first: 0, last: routine.instructions.size - 1 })
  }

  Writers { by_register, cycles }
}

// The instructions whose result can be in a register when the one at `reader` begins. Nothing is
// ever skipped, so that's the nearest writer above, and the last writer of each cycle that gets
// from its start to the reader without meeting one.
fn Writers.reaching(self, reader: Site, register: Register) -> List<Site> {
  writers = @by_register[register]
  above = writers[..writers.partition_point(site => site < reader)].last()
  var found = List<Site>()
  if above is some(site) { found.push(site) }
  for cycle in @cycles {
    if not cycle.first <= reader <= cycle.last { continue }
    if above is some(site) and site >= cycle.first { break }
    last = writers[..writers.partition_point(site => site <= cycle.last)].last() else continue
    if found.last() != last { found.push(last) }
  }

  found
}
