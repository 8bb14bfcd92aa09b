part of shadow

proof fn can_be_read(value: Value, ledger: Ledger, format: Format) {
  require same_amount(ledger.present.sum(), value.error())
  claim agree(ledger.present.sum(), format.wrap(value.actual) - value.exact, format.width)
  claim agree(format.wrap(value.actual) - value.exact, value.error(), format.width)

  low_bits.amounts_agree(ledger.present.sum(), value.error())
  low_bits.wrap_agrees(format, value.actual)
}

proof fn wrapped_operands_are_harmless(
  operation: Operation,
  format: Format,
  a: Value,
  b: Value,
  actual: i128,
  exact: i128,
) {
  require is_outcome(operation, format, a, b, actual, exact)
  claim if operation.passes_low_bits(format.width, a.exact, b.exact, a.actual, b.actual) {
    actual == format.wrap(exact)
  } by {
    (x, width) = (format.wrap(a.actual), format.width)
    y = if operation.is_shift() { b.actual } else { format.wrap(b.actual) }
    low_bits.wrap_agrees(format, a.actual)
    low_bits.wrap_agrees(format, b.actual)
    operations.low_bits_stay_right(operation, format, width, a.exact, b.exact, x, y)
    low_bits.wraps_alike(format, actual, exact)
  }
}

spec fn is_linear(operation: Operation, b: Value) -> Bool {
  operation is :move | :negate | :add | :subtract | :multiply | :minimum | :maximum
    or (operation is :shift_left and b.is_right())
}

// The error of an operation that only adds, scales or chooses, before its result is wrapped.
spec fn linear_error(operation: Operation, format: Format, a: Value, b: Value) -> Int {
  match operation {
    :move => a.error()
    :negate => -a.error()
    :add => a.error() + b.error()
    :subtract => a.error() - b.error()
    :multiply => a.actual * b.actual - a.exact * b.exact
    :shift_left if 0 <= b.exact < 64 => a.error() * (1 << Int(b.exact))
    :minimum => min(format.wrap(a.actual), format.wrap(b.actual)) - min(a.exact, b.exact)
    :maximum => max(format.wrap(a.actual), format.wrap(b.actual)) - max(a.exact, b.exact)
    else => 0
  }
}

proof fn linear_error_is_right(
  operation: Operation,
  format: Format,
  a: Value,
  b: Value,
  actual: i128,
  exact: i128,
) {
  require is_outcome(operation, format, a, b, actual, exact), is_linear(operation, b)
  claim agree(actual - exact, linear_error(operation, format, a, b), format.width)

  (x, y, width) = (format.wrap(a.actual), format.wrap(b.actual), format.width)
  low_bits.wrap_agrees(format, a.actual)
  low_bits.wrap_agrees(format, b.actual)
  if operation is :negate { wraps_to(format, -x, -a.actual) }

  if operation is :add | :subtract {
    wraps_to(format, x + y, a.actual + b.actual)
    wraps_to(format, x - y, a.actual - b.actual)
  }

  if operation is :multiply {
    low_product = i128(u64.wrap(x) *% u64.wrap(y))
    low_bits.fewer_zeros(low_product - x * y, 64, width)
    wraps_to(format, low_product, a.actual * b.actual)
  }

  if operation is :shift_left {
    factor = 1 << Int(b.exact)
    low_bits.products_agree(x, a.actual, factor, factor, width)
    wraps_to(format, operation.exact(x, b.exact), a.actual * factor)
    operations.left_shift_multiplies(a.exact, b.exact)
  }
}

proof fn wraps_to(format: Format, number: i128, other: Int) {
  require agree(number, other, format.width)
  claim agree(format.wrap(number), other, format.width)

  low_bits.wrap_agrees(format, number)
}

// A right factor's part of a product's error is above the format's bits, so `sum` may leave it out.
proof fn product_is_explained(format: Format, a: Value, b: Value, sum: Int) {
  (from_a, from_b, width) = (a.error() * b.exact, b.error() * a.exact, format.width)
  (is_a_right, is_b_right) = (a.is_right_factor(format), b.is_right_factor(format))
  counted = (if is_b_right { from_a } else { 0 }) + (if is_a_right { from_b } else { 0 })
  error = a.actual * b.actual - a.exact * b.exact

  require is_a_right or is_b_right, agree(sum, counted, width)

  claim agree(sum, error, width)

  right = if is_a_right { a } else { b }
  low_bits.wrap_agrees(format, right.actual)
  factor = if not is_a_right { a.actual } else if is_b_right { b.error() } else { b.actual }
  low_bits.zeros_scale(right.error(), factor, width)
}

// A result that has only wrapped needs no losses from its operands.
proof fn mere_wraparound(
  operation: Operation,
  format: Format,
  a: Value,
  b: Value,
  actual: i128,
  exact: i128,
) {
  require is_outcome(operation, format, a, b, actual, exact)
  claim if actual == exact
      or actual == format.wrap(exact)
      or errors_cancel(operation, a, b, exact) {
    agree(0, actual - exact, format.width)
  } by {
    if errors_cancel(operation, a, b, exact) {
      y = if operation.is_shift() { b.actual } else { format.wrap(b.actual) }
      operations.wraparound_cancels(operation, format, a.actual, b.actual, format.wrap(a.actual), y)
    }

    low_bits.wrap_agrees(format, exact)
  }

  claim agree(actual -% exact, actual - exact, format.width) by {
    low_bits.amounts_agree(actual -% exact, actual - exact)
  }
}

// Whether every loss where an error began leaves so many low bits alone.
spec fn origins_spare(parts: [Loss], bits: Int) -> Bool {
  every part in parts { part.is_carrier() or part.intact_bits() >= bits }
}

// The most bits that they do leave alone, up to a limit.
spec fn spared_bits(parts: [Loss], limit: formats.Width) -> Int {
  claim 0 <= result <= limit and origins_spare(parts, result)
  claim result == limit
    or any part in parts { not part.is_carrier() and part.intact_bits() == result }

  last = parts.last() else return limit
  min(
    spared_bits(parts[..parts.size - 1], limit),
    if last.is_carrier() { limit } else { last.intact_bits() },
  )
}

// Whether nothing is wrong with the operands that could change so many of the result's low bits.
spec fn has_right_operands(operation: Operation, a: Value, b: Value, bits: Int) -> Bool {
  if operation.is_modular {
    return operation.passes_low_bits(bits, a.exact, b.exact, a.actual, b.actual)
  }

  (a.is_right() or is_passed_over(operation, a, b))
    and (b.is_right() or is_passed_over(operation, b, a))
}

// A result is right in the bits that its operands' losses spare. So if it's wrong in the format's
// bits, the narrowest of those losses reaches them, and can account for the error.
proof fn corruption_has_an_origin(
  operation: Operation,
  format: Format,
  a: Value,
  b: Value,
  actual: i128,
  exact: i128,
  parts: [Loss],
) {
  require is_outcome(operation, format, a, b, actual, exact), actual != format.wrap(exact)
  require format.holds(a.actual), operation.is_shift() or format.holds(b.actual)
  require every bits in 1..=64 {
    if origins_spare(parts, bits) { has_right_operands(operation, a, b, bits) }
  }

  claim any part in parts {
    not part.is_carrier()
      and part.reaches(format)
      and ends_in_zeros(actual -% exact, part.intact_bits())
  }

  spared = spared_bits(parts, format.width)
  if spared > 0 {
    operations.low_bits_stay_right(operation, format, spared, a.exact, b.exact, a.actual, b.actual)
  }

  low_bits.wraps_alike(format, actual, exact)
  low_bits.zeros_add_wrapping(actual - exact, 0, actual -% exact, spared)
}
