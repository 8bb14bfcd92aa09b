test "division rounds toward zero, and a right shift rounds down" {
  expect Operation.divide.exact(-7, 2) == -3
  expect Operation.remainder.exact(-7, 2) == -1
  expect Operation.shift_right.exact(-7, 1) == -4
}

test "an operation that has no result traps" {
  expect each(Operation.divide, Operation.remainder).exact(1, 0) fails :zero_divisor
  expect each(Operation.shift_left, Operation.shift_right).exact(1, each(-1, 64)) fails :bad_shift
}

test "an exact result never wraps" {
  lowest = i128.min_value()
  operation: Operation = each(:negate, :absolute, :add, :multiply, :divide)
  expect operation.exact(lowest, -1) fails :outgrew_shadow
  expect Operation.subtract.exact(lowest, 1) fails :outgrew_shadow
  expect Operation.shift_left.exact(lowest, 1) fails :outgrew_shadow
  expect Operation.remainder.exact(lowest, -1) == 0
}

test "the machine wraps its largest results" {
  ones = i128(u64.max_value())
  unsigned = Format { sign: :unsigned, width: 64 }
  signed = Format { sign: :signed, width: 64 }
  expect Operation.multiply.wrapped(unsigned, ones, ones) == 1
  expect Operation.shift_left.wrapped(unsigned, ones, 63) == 1 << 63
  expect Operation.divide.wrapped(signed, Int.min_value(), -1) == Int.min_value()
}

test "no operands make an operation panic" (operation: Operation, a: i128, b: i128) {
  _ = operation.exact(a, b) catch _ { 0 }
}

test "bitwise operations cover all 128 bits" (a: i128, b: i128) {
  expect Operation.bit_and.exact(a, b) == a & b
  expect Operation.bit_or.exact(a, b) == a | b
  expect Operation.bit_xor.exact(a, b) == a ^ b
}
