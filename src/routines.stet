// A routine for the machine, with its names resolved. README.md describes the language.

import ./causes { Site }
import ./formats { Format }
import ./operations { Operation }

// Each constant has a register too, so that every operand is read in the same way.
pub type Register = Size

pub data Element { array: Size, index: Register }

pub type Action =
  | input(to: Register)
  | output(from: Register)
  | compute(to: Register, operation: Operation, a: Register, b: Register)
  | select(to: Register, condition: Register, if_nonzero: Register, if_zero: Register)
  | load(to: Register, from: Element)
  | store(to: Element, from: Register)

// The counter is 0 whenever the loop isn't running, so entering a loop takes no instruction.
pub data Loop { counter: Register, count: Size, start: Site }

pub data Instruction {
  action: Action,
  format: Format,
  is_pinned: Bool,  // whether its format is marked with `!`, so that it mustn't be changed
  line: Int,
  format_columns: (Size, Size),  // where the format starts and ends in its line
  text: Text,
  ends: List<Loop> = [],  // the loops that it's last in, from the inside out
}

pub data Routine {
  instructions: List<Instruction> = [],
  registers: List<i128> = [],  // what each holds at the start
  arrays: List<List<i128>> = [],
}

pub fn Routine.has_input(self) -> Bool { @instructions.any(each => each.action is :input(_)) }
