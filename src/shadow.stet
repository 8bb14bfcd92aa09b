// A machine value with its wider shadow, and the rules that tell wraparound from damage.

import ./causes { Cause, Overflow, Site, Sites }
import ./formats { Format, fits }
import ./ledgers { Ledger }
import ./losses { Loss, Losses, has_line, is_earliest }
import ./operations { Operation, Trap }

pub type Value {
  pub readonly actual: i128,
  pub readonly exact: i128,
  ledger: Frozen<Ledger>? = none,
}
  claim (@ledger is some(kept) and not kept.present.items.is_empty()) == (@actual != @exact)

pub inline fn Value.of(number: i128) -> Value {
  claim result.actual == number and result.exact == number

  Value { actual: number, exact: number }
}

pub inline fn Value.is_right(self) -> Bool { @actual == @exact }

// Whether it's right, and has no canceled losses to remember either.
pub inline fn Value.is_clean(self) -> Bool {
  claim if result { @actual == @exact }

  @ledger is none
}

// The losses that haven't canceled.
pub spec fn Value.remaining(self) -> [Loss] {
  if @ledger is some(kept) { kept.present.items } else { [] }
}

pub fn Value.cause(self) -> Cause? {
  // Every wrong value is blamed on an overflow, and no right one is.
  claim (result is none) == (@actual == @exact)

  // Of the errors that remain, the earliest is first.
  claim if result is some(cause) and any loss in @remaining() { not loss.is_carrier() } {
    is_earliest(cause.first, @remaining())
  }

  // The lines with a loss that remains share the blame, and no others do.
  claim if result is some(cause) {
    every site: Site { cause.sites.has(site) == has_line(@remaining(), site) }
  }

  (try @ledger).present.cause()
}

// The lines that have corrupted a value in this format, and not merely wrapped it.
pub fn Value.corrupted_by(self, format: Format) -> Sites {
  ledger = @ledger else return Sites.new()
  ledger.present.sites(loss => loss.reaches(format))
}

fn Value.losses(self, is_used_whole: Bool) -> Losses {
  ledger = @ledger else return Losses.new()
  if is_used_whole { ledger.present.used_whole() } else { ledger.present }
}

fn Value.copy_ledger(self) -> Ledger { @ledger?.value else Ledger() }

// Its ledger, as an instruction in this format finds it.
fn Value.ledger_in(self, format: Format, here: Overflow) -> Ledger {
  var ledger = @copy_ledger()
  if not ledger.is_in(format) { ledger.put_in(format, format.wrap(@actual), @exact, here) }
  ledger
}

fn Value.new(actual: i128, exact: i128, take ledger: Ledger) -> Value {
  claim result.actual == actual and result.exact == exact

  if ledger.present.items.is_empty() != (actual == exact) {
    panic("a value has an overflow to blame just when it's wrong")
  }

  Value { actual, exact, ledger: if ledger.is_empty() { none } else { Frozen.of(ledger) } }
}

// Reads the value in an instruction's format. `here` is the overflow to blame if it doesn't fit.
pub fn Value.read_as(self, format: Format, here: Overflow) -> Value {
  claim result.exact == @exact and result.actual == format.wrap(@actual)

  // Each use is judged by its own sign, whatever format the value was made in.
  claim if format.wrap(@actual) == format.wrap(@exact) {
    result.is_right() == fits(@exact, format.sign, format.width)
  }

  actual = format.wrap(@actual)
  var ledger = @copy_ledger()
  ledger.settle(format, actual, @exact, here)
  Value(actual, @exact, ledger)
}

// A trap has a cause if the exact routine wouldn't have met it, as when a divisor wraps to zero.
pub data Trapped { trap: Trap, cause: Cause? = none }

// Runs an operation on the machine and in the shadow.
pub fn compute(
  operation: Operation,
  format: Format,
  first: Value,
  second: Value,
  here: Overflow,
) -> Value fails Trapped {
  // Neither the machine nor the shadow affects the other.
  claim if succeeds { result.exact == operation.exact(first.exact, second.exact) }
  claim if succeeds {
    b = if operation.is_shift() { second.actual } else { format.wrap(second.actual) }
    result.actual == operation.wrapped(format, format.wrap(first.actual), b)
  }

  exact = operation.exact(first.exact, second.exact) catch trap { fail Trapped { trap } }
  b = if operation.is_shift() { second.actual } else { format.wrap(second.actual) }
  actual = operation.wrapped(format, format.wrap(first.actual), b) catch trap {
    fail Trapped { trap, cause: read_second(operation, format, second, here).cause() }
  }

  var ledger = linear_ledger(operation, format, first, second, here)
    else Ledger(mixed_losses(operation, format, first, second, here, actual, exact))
  ledger.settle(format, actual, exact, here)
  Value(actual, exact, ledger)
}

fn read_second(operation: Operation, format: Format, second: Value, here: Overflow) -> Value {
  if operation.is_shift() { second } else { second.read_as(format, here) }
}

// Follows each line's error through an operation that only adds, scales or chooses its operands.
// Returns none for any other.
fn linear_ledger(
  operation: Operation,
  format: Format,
  a: Value,
  b: Value,
  here: Overflow,
) -> Ledger? {
  match operation {
    :move => a.ledger_in(format, here)
    :negate => a.ledger_in(format, here).times(-1)
    :add => a.ledger_in(format, here).plus_in(b.ledger_in(format, here), format, here)
    :subtract =>
      a.ledger_in(format, here).plus_in(b.ledger_in(format, here).times(-1), format, here)
    :multiply => match (a.is_right_factor(format), b.is_right_factor(format)) {
      (true, true) =>
        a.ledger_in(format, here).times(b.exact).plus(b.ledger_in(format, here).times(a.exact))
      (true, false) => b.ledger_in(format, here).times(a.exact)
      (false, true) => a.ledger_in(format, here).times(b.exact)
      (false, false) => none
    }
    :shift_left if b.is_right() => a.ledger_in(format, here).times(i128(1) << Int(b.exact))
    :minimum | :maximum if format.holds(a.exact) and format.holds(b.exact) => {
      (first, second) = (a.read_as(format, here), b.read_as(format, here))
      if is_passed_over(operation, first, second) { return second.copy_ledger().used_whole() }
      if is_passed_over(operation, second, first) { first.copy_ledger().used_whole() } else { none }
    }
    else => none
  }
}

// Whether the value brings no error of its own to a product in this format.
fn Value.is_right_factor(self, format: Format) -> Bool {
  @is_right() or format.wrap(@actual) == @exact
}

// The losses that an operation that isn't linear passes from its operands to its result.
fn mixed_losses(
  operation: Operation,
  format: Format,
  a: Value,
  b: Value,
  here: Overflow,
  actual: i128,
  exact: i128,
) -> Losses {
  if actual == exact or errors_cancel(operation, a, b, exact) { return Losses.new() }
  (first, second) = (a.read_as(format, here), read_second(operation, format, b, here))
  var parts = List<Loss>()
  if not is_passed_over(operation, first, second) {
    parts += first.losses(is_used_whole: not operation.is_modular).items
  }

  if not is_passed_over(operation, second, first) {
    parts += second.losses(is_used_whole: not operation.is_modular or operation.is_shift()).items
  }

  is_corrupted = actual != format.wrap(exact)
  parts.retain(loss => if loss.reaches(format) {
    is_corrupted
  } else {
    loss.persists(format, exact)
  })

  Losses.mix(parts, actual -% exact)
}

// An operation can discard its operands' errors, as a mask does. If the result is wrong all the
// same, that's the instruction's own overflow.
fn errors_cancel(operation: Operation, a: Value, b: Value, exact: i128) -> Bool {
  if not operation.is_modular { return false }
  unwrapped = operation.exact(a.actual, b.actual) catch _ { return false }
  unwrapped == exact
}

// Whether the machine and the shadow both choose the other operand, so that this one isn't to
// blame.
fn is_passed_over(operation: Operation, operand: Value, other: Value) -> Bool {
  is_lower = operand.actual <= other.actual and operand.exact <= other.exact
  is_higher = operand.actual >= other.actual and operand.exact >= other.exact
  match operation {
    :minimum => is_higher and not is_lower
    :maximum => is_lower and not is_higher
    else => false
  }
}

// The result when a wrong condition or index, `steering`, gives the machine one value where the
// exact routine has another. The machine never reads `wanted`, so its errors aren't passed on.
pub fn misrouted(taken: Value, wanted: Value, steering: Value) -> Value {
  require not steering.is_right()
  claim result.actual == taken.actual and result.exact == wanted.exact

  if taken.actual == wanted.exact { return Value.of(wanted.exact) }
  steered = steering.losses(is_used_whole: true).items
  var ledger = Ledger(taken.losses(is_used_whole: false))
  if taken.exact != wanted.exact {
    ledger = ledger.plus(Ledger(Losses.mix(steered, taken.exact -% wanted.exact)))
  } else if taken.actual != wanted.actual {
    // The choice matters only because the value that was taken is wrong.
    ledger = Ledger(Losses.mix(ledger.present.items + steered, taken.actual -% taken.exact))
  }

  Value(taken.actual, wanted.exact, ledger)
}

pub fn select(condition: Value, if_nonzero: Value, if_zero: Value) -> Value {
  claim result.actual == if condition.actual != 0 { if_nonzero.actual } else { if_zero.actual }
  claim result.exact == if condition.exact != 0 { if_nonzero.exact } else { if_zero.exact }

  match (condition.actual != 0, condition.exact != 0) {
    (true, true) => if_nonzero
    (false, false) => if_zero
    (true, false) => misrouted(if_nonzero, if_zero, condition)
    (false, true) => misrouted(if_zero, if_nonzero, condition)
  }
}
