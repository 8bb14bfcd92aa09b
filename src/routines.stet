// A routine for the machine, with its names resolved. README.md describes the language.

import ./formats { Format }
import ./operations { Operation }

// Each constant has a register too, so that every operand is read in the same way.
pub type Register = Size

pub data Element { array: Size, index: Register }

pub type Action =
  | input(to: Register)
  | output(from: Register)
  | compute(to: Register, operation: Operation, a: Register, b: Register)
  | select(to: Register, condition: Register, if_nonzero: Register, if_zero: Register)
  | load(to: Register, from: Element)
  | store(to: Element, from: Register)

pub data Instruction { action: Action, format: Format, line: Int, text: Text }

pub data Routine {
  instructions: List<Instruction> = [],
  registers: List<i128> = [],  // what each holds at the start
  arrays: List<List<i128>> = [],
}

pub fn Routine.has_input(self) -> Bool { @instructions.any(each => each.action is :input(_)) }
