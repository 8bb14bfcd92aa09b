part of operations

// If the machine holds x and y where the exact operands are a and b, and they agree in the
// format's bits, then so does the result of every modular operation. A chain of those therefore
// ends in the exact answer whenever that fits, however often it wrapped on the way.
pub proof fn wraparound_cancels(
  operation: Operation,
  format: Format,
  a: i128,
  b: i128,
  x: i128,
  y: i128,
) {
  require operation is :move | :negate | :add | :subtract | :multiply | :bit_and | :bit_or
    | :bit_xor | :shift_left
  require x == format.wrap(a), y == if operation is :shift_left { b } else { format.wrap(b) }
  claim if operation.exact(a, b) returns exact {
    operation.wrapped(format, x, y) == format.wrap(exact)
  }

  if operation.exact(a, b) returns exact {
    prove operation.wrapped(format, x, y) succeeds
    low_bits_stay_right(operation, format, format.width, a, b, x, y)
    low_bits.wraps_alike(format, operation.wrapped(format, x, y), exact)
  }
}

// The machine gives the exact result, if the format holds that and any operands that are used
// whole.
pub proof fn right_operands_give_exact_result(
  operation: Operation,
  format: Format,
  a: i128,
  b: i128,
) {
  y = if operation.is_shift() { b } else { format.wrap(b) }

  require operation.is_modular or (format.holds(a) and y == b)

  claim if operation.exact(a, b) returns exact and format.holds(exact) {
    operation.wrapped(format, format.wrap(a), y) == exact
  }

  if operation.is_modular {
    wraparound_cancels(operation, format, a, b, format.wrap(a), y)
  }
}

// However many of a modular operation's low bits are right in its operands, they're right in the
// machine's result.
pub proof fn low_bits_stay_right(
  operation: Operation,
  format: Format,
  bits: Int,
  a: i128,
  b: i128,
  x: i128,
  y: i128,
) {
  require 0 <= bits <= format.width, operation.passes_low_bits(bits, a, b, x, y)
  claim if operation.exact(a, b) returns exact and operation.wrapped(format, x, y) returns actual {
    agree(actual, exact, bits)
  }

  if operation.exact(a, b) returns exact and operation.wrapped(format, x, y) returns actual {
    unwrapped = if operation is :multiply {
      i128(u64.wrap(x) *% u64.wrap(y))
    } else {
      operation.exact(x, y)
    }

    if operation is :multiply {
      low_bits.fewer_zeros(unwrapped - x * y, 64, bits)
      low_bits.agree_through(unwrapped, x * y, exact, bits)
    } else {
      exact_results_agree(operation, bits, a, b, x, y)
    }

    low_bits.wrap_agrees(format, unwrapped)
    low_bits.fewer_zeros(actual - unwrapped, format.width, bits)
  }
}

proof fn exact_results_agree(operation: Operation, bits: Int, a: i128, b: i128, x: i128, y: i128) {
  require 0 <= bits <= max_width, operation.passes_low_bits(bits, a, b, x, y)
  claim if operation.exact(a, b) returns exact and operation.exact(x, y) returns unwrapped {
    agree(unwrapped, exact, bits)
  }

  if operation is :negate { low_bits.sums_agree(0, 0, x, a, bits) }
  if operation is :add | :subtract { low_bits.sums_agree(x, a, y, b, bits) }
  if operation is :multiply { low_bits.products_agree(x, a, y, b, bits) }
  if operation is :bit_and | :bit_or | :bit_xor and bits > 0 {
    low_bits.words_agree(x, a, bits)
    low_bits.words_agree(y, b, bits)
    low_bits.masks_agree(u64.wrap(x), u64.wrap(a), u64.wrap(y), u64.wrap(b), bits)
  }

  if operation is :shift_left and 0 <= b < max_width {
    low_bits.products_agree(x, a, 1 << Int(b), 1 << Int(b), bits)
  }
}

pub proof fn left_shift_multiplies(a: i128, count: i128) {
  claim if Operation.shift_left.exact(a, count) returns shifted {
    0 <= count < max_width and shifted == a * (1 << Int(count))
  }
}
