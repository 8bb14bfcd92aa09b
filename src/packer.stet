// A right value remembers its canceled losses, and a step that changes them has to copy them all.
// Once every value is right, they can be forgotten or packed. This decides when to look.

import ./shadow { Value }

// Copying so many losses takes a few milliseconds.
const least_patience = 65_536

pub type Packer {
  patience: Int = least_patience,  // how many more canceled losses to copy before the next look
  next_id: Int = 0,                // for a parcel
}

pub fn Packer.new() -> Packer { Packer {} }

// Counts a step that copies this operand's canceled losses.
pub fn Packer.charge(edit self, operand: Value) { @patience -= operand.copy_cost() }

pub fn Packer.is_due(self) -> Bool { @patience < 0 }

pub fn Packer.pack_if_all_right(edit self, edit registers: [Value], edit arrays: [List<Value>]) {
  claim have_same_numbers(registers, old registers)
  claim arrays.size == old arrays.size
    and every at, array in arrays { have_same_numbers(array, (old arrays)[at]) }

  // This reads every value, so the next look waits until the copies have cost more than that.
  @patience = least_patience + registers.size + arrays.sum(array => array.size)
  if not (are_right(registers) and arrays.all(array => are_right(array))) { return }
  @pack(edit registers)
  for edit array in arrays { @pack(edit array) }
}

fn are_right(values: [Value]) -> Bool { values.all(value => value.is_right()) }

fn Packer.pack(edit self, edit values: [Value]) {
  claim have_same_numbers(values, old values)

  for edit value in values {
    value.pack(@next_id)
    @next_id += 1
  }
}

spec fn have_same_numbers(values: [Value], others: [Value]) -> Bool {
  values.size == others.size and every at, value in values {
    value.actual == others[at].actual and value.exact == others[at].exact
  }
}
