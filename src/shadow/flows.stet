// How the errors in an operation's operands reach its result.

part of shadow

type Flow =
  | linear(Ledger)   // each line's error was added, scaled or chosen on its own
  | shifted(Ledger)  // those that pass whole through a right shift were, and the rest were mixed
  | mixed(Ledger)    // they can't be told apart any more

// Whether it accounts for the result's error, as far as `settle` needs that.
spec fn Flow.explains(self, format: Format, actual: Int, exact: Int) -> Bool {
  match self {
    :linear(ledger) | :mixed(ledger) => ledger.explains(actual - exact, format.width)
    :shifted(ledger) => ledger.explains_whole(actual - exact)
  }
}

// Takes the first way that suits the operation and its operands.
inline fn find_flow(
  operation: Operation,
  format: Format,
  a: Value,
  b: Value,
  here: Overflow,
  actual: i128,
  exact: i128,
) -> Flow {
  proved require is_outcome(operation, format, a, b, actual, exact)
  claim result.explains(format, actual, exact)

  if linear_ledger(operation, format, a, b, here) is some(ledger) {
    proof linear_error_is_right(operation, format, a, b, actual, exact)
    return :linear(ledger)
  }

  if shifted_ledger(operation, format, a, b, here, actual -% exact) is some(ledger) {
    return :shifted(ledger)
  }

  :mixed(Ledger(mixed_losses(operation, format, a, b, here, actual, exact)))
}

// Makes the result, which keeps the losses that still matter in its format, and adds its own.
inline fn Flow.settle(
  take self,
  format: Format,
  actual: i128,
  exact: i128,
  here: Overflow,
) -> Value {
  proved require format.holds(actual) and @explains(format, actual, exact)
  claim result.actual == actual and result.exact == exact
  claim result.has_no_canceled_wraparound(format)

  proof if self is :shifted(ledger) { low_bits.amounts_agree(ledger.present.sum(), actual - exact) }

  // All the losses of a wrong shift matter. The format mustn't discard the high ones, because the
  // operand needed their bits, and the line's own overflow was counted as it read that.
  do_all_matter = self is :shifted(_) and actual != exact
  var ledger = match take self {
    :linear(passed) | :shifted(passed) | :mixed(passed) => passed
  }

  if not do_all_matter { ledger.settle(format, actual, exact, here) }
  Value(actual, exact, ledger)
}

// Follows each line's error through an operation that only adds, scales or chooses its operands.
// Returns none for any other.
fn linear_ledger(
  operation: Operation,
  format: Format,
  a: Value,
  b: Value,
  here: Overflow,
) -> Ledger? {
  require not operation.is_shift() or 0 <= b.exact < formats.max_width
  claim if result is some(ledger) {
    is_linear(operation, b) and ledger.explains(linear_error(operation, format, a, b), format.width)
  }

  match operation {
    :move => a.ledger_in(format, here)
    :negate => a.scaled_ledger(-1, format, here)
    :add | :subtract => sum_ledger(format, a, b, here, is_difference: operation is :subtract)
    :multiply => product_ledger(format, a, b, here)
    :shift_left if b.is_right() => a.scaled_ledger(i128(1) << Int(b.exact), format, here)
    :minimum | :maximum if format.holds(a.exact) and format.holds(b.exact) => {
      (first, second) = (a.read_as(format, here), b.read_as(format, here))
      if is_passed_over(operation, first, second) { return second.used_ledger() }
      if is_passed_over(operation, second, first) { first.used_ledger() } else { none }
    }
    else => none
  }
}

fn sum_ledger(format: Format, a: Value, b: Value, here: Overflow, is_difference: Bool) -> Ledger {
  spec added = if is_difference { -b.error() } else { b.error() }
  claim result.explains(a.error() + added, format.width)

  left = a.ledger_in(format, here)
  right = if is_difference { b.scaled_ledger(-1, format, here) } else { b.ledger_in(format, here) }
  spec (x, y) = (left.present.sum(), right.present.sum())
  sum = left.plus_in(right, format, here)
  proof low_bits.agree_through(sum.present.sum(), x + y, a.error() + added, format.width)
  sum
}

// A product is linear in one factor if the other is right.
fn product_ledger(format: Format, a: Value, b: Value, here: Overflow) -> Ledger? {
  spec error = a.actual * b.actual - a.exact * b.exact
  claim if result is some(ledger) { ledger.explains(error, format.width) }

  spec (from_a, from_b) = (a.error() * b.exact, b.error() * a.exact)
  ledger = match (a.is_right_factor(format), b.is_right_factor(format)) {
    (true, true) => {
      left = a.scaled_ledger(b.exact, format, here)
      right = b.scaled_ledger(a.exact, format, here)
      spec (x, y) = (left.present.sum(), right.present.sum())
      sum = left.plus(right)
      proof low_bits.sums_agree(x, from_a, y, from_b, format.width)
      proof low_bits.agree_through(sum.present.sum(), x + y, from_a + from_b, format.width)
      sum
    }
    (true, false) => b.scaled_ledger(a.exact, format, here)
    (false, true) => a.scaled_ledger(b.exact, format, here)
    (false, false) => return none
  }

  proof product_is_explained(format, a, b, ledger.present.sum())
  ledger
}

// Its ledger, as an instruction in this format finds it.
fn Value.ledger_in(self, format: Format, here: Overflow) -> Ledger {
  claim result.explains(@error(), format.width)

  var ledger = @copy_ledger()
  spec sum = ledger.present.sum()
  proof low_bits.amounts_agree(sum, @error())
  ledger.read_in(format, @exact, here)
  proof low_bits.agree_through(ledger.present.sum(), sum, @error(), format.width)
  ledger
}

fn Value.scaled_ledger(self, factor: i128, format: Format, here: Overflow) -> Ledger {
  claim result.explains(@error() * factor, format.width)

  if @has_no_ledger() { return Ledger() }
  @ledger_in(format, here).times(factor)
}

fn Value.used_ledger(self) -> Ledger {
  claim every format: Format { result.explains(@error(), format.width) }

  ledger = @copy_ledger().used_whole()
  proof low_bits.amounts_agree(ledger.present.sum(), @error())
  ledger
}

// Whether the value brings no error of its own to a product in this format.
fn Value.is_right_factor(self, format: Format) -> Bool {
  @is_right() or format.wrap(@actual) == @exact
}

// Follows errors through a right shift by a right count, whose result is off by `error`. Returns
// none for any other operation, or if their amounts have outgrown 128 bits.
fn shifted_ledger(
  operation: Operation,
  format: Format,
  a: Value,
  count: Value,
  here: Overflow,
  error: i128,
) -> Ledger? {
  claim if result is some(ledger) { ledger.explains_whole(error) }

  if not (operation is :shift_right and count.is_right()) { return none }
  operand = a.read_as(format, here)
  (try operand.ledger).shifted_right(try ShiftCount.of(count.exact), error)
}

// The losses that an operation that isn't linear passes from its operands to its result.
fn mixed_losses(
  operation: Operation,
  format: Format,
  a: Value,
  b: Value,
  here: Overflow,
  actual: i128,
  exact: i128,
) -> Losses {
  proved require is_outcome(operation, format, a, b, actual, exact)
  claim agree(result.sum(), actual - exact, format.width)

  proof mere_wraparound(operation, format, a, b, actual, exact)
  if actual == exact or errors_cancel(operation, a, b, exact) { return Losses.new() }
  (first, second) = (a.read_as(format, here), read_second(operation, format, b, here))
  var parts = operand_losses(operation, first, second)
  proof if actual != format.wrap(exact) {
    corruption_has_an_origin(operation, format, first, second, actual, exact, parts)
  }

  parts.retain(loss => loss.reaches(format) or loss.persists(format, exact))
  Losses.mix(parts, actual -% exact)
}

fn operand_losses(operation: Operation, first: Value, second: Value) -> List<Loss> {
  claim every bits in 1..=64 {
    if origins_spare(result, bits) { has_right_operands(operation, first, second, bits) }
  }

  var parts = List<Loss>()
  if not is_passed_over(operation, first, second) {
    parts += first.losses(is_used_whole: not operation.is_modular).items
  }

  if not is_passed_over(operation, second, first) {
    parts += second.losses(is_used_whole: not operation.is_modular or operation.is_shift()).items
  }

  parts
}

// An operation can discard its operands' errors, as a mask does. If the result is wrong all the
// same, that's the instruction's own overflow.
fn errors_cancel(operation: Operation, a: Value, b: Value, exact: i128) -> Bool {
  if not operation.is_modular { return false }
  unwrapped = operation.exact(a.actual, b.actual) catch _ { return false }
  unwrapped == exact
}
