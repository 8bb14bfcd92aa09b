// A machine value with its wider shadow, and the rules that tell wraparound from damage.

import ./causes { Cause, Overflow }
import ./formats { Format, fits }
import ./operations { Operation, Trap }

// The overflows of one format that have gone into a value. They lost only the bits above that
// format, so they can still cancel. The format is none once an instruction has used the value
// whole, since any bit may then be wrong.
type Loss { format: Format?, cause: Cause }

// Whether the loss can have changed the bits that a format keeps.
fn Loss.reaches(self, format: Format) -> Bool {
  own = @format else return true
  own.width < format.width
}

// Whether the loss is still to blame, now that `format` has `actual` in place of `exact`.
fn Loss.persists(self, format: Format, actual: i128, exact: i128) -> Bool {
  if @format is some(own) and not @reaches(format) {
    // Wraparound has canceled once the exact number no longer needs the bits that were lost.
    return not (own.holds(exact) or Format { ..own, sign: format.sign }.holds(exact))
  }

  actual != format.wrap(exact)
}

fn add_loss(edit losses: List<Loss>, format: Format?, cause: Cause) {
  if edit losses.first_where(loss => loss.format == format) is some(same) {
    same.cause.merge(cause)
  } else {
    losses.push(Loss { format, cause })
  }
}

// A value has at most one loss for each format, however many overflows went into it.
pub type Value { pub readonly actual: i128, pub readonly exact: i128, losses: List<Loss> = [] }
  claim @losses.is_empty() == (@actual == @exact)

pub inline fn Value.of(number: i128) -> Value {
  claim result.actual == number and result.exact == number

  Value { actual: number, exact: number }
}

pub inline fn Value.is_right(self) -> Bool { @actual == @exact }

pub fn Value.cause(self) -> Cause? {
  // Every wrong value is blamed on an overflow, and no right one is.
  claim (result is none) == (@actual == @exact)

  var merged = (try @losses.first()).cause
  for loss in @losses[1..] { merged.merge(loss.cause) }
  merged
}

// Visits the causes that have corrupted a value in this format, and not merely wrapped it.
pub inline fn Value.each_corruption(self, format: Format, visit: fn(Cause)) {
  for loss in @losses {
    if loss.reaches(format) { visit(loss.cause) }
  }
}

fn Value.pass_on(self, edit losses: List<Loss>, is_used_whole: Bool) {
  for loss in @losses {
    add_loss(edit losses, if is_used_whole { none } else { loss.format }, loss.cause)
  }
}

// Makes an instruction's result. It keeps the losses that still matter, and adds its own overflow.
fn settle(
  format: Format,
  actual: i128,
  exact: i128,
  take losses: List<Loss>,
  here: Overflow,
) -> Value {
  claim result.actual == actual and result.exact == exact

  if actual == exact { return Value.of(exact) }
  losses.retain(loss => loss.persists(format, actual, exact))
  if not format.holds(exact) { add_loss(edit losses, format, Cause.of(here)) }
  if losses.is_empty() { panic("only an overflow can make a value wrong") }
  Value { actual, exact, losses }
}

// Reads the value in an instruction's format. `here` is the overflow to blame if it doesn't fit.
pub fn Value.read_as(self, format: Format, here: Overflow) -> Value {
  claim result.exact == @exact and result.actual == format.wrap(@actual)

  // Each use is judged by its own sign, whatever format the value was made in.
  claim if format.wrap(@actual) == format.wrap(@exact) {
    result.is_right() == fits(@exact, format.sign, format.width)
  }

  settle(format, format.wrap(@actual), @exact, @losses, here)
}

// A trap has a cause if the exact routine wouldn't have met it, as when a divisor wraps to zero.
pub data Trapped { trap: Trap, cause: Cause? = none }

// Runs an operation on the machine and in the shadow.
pub fn compute(
  operation: Operation,
  format: Format,
  first: Value,
  second: Value,
  here: Overflow,
) -> Value fails Trapped {
  // Neither the machine nor the shadow affects the other.
  claim if succeeds { result.exact == operation.exact(first.exact, second.exact) }
  claim if succeeds {
    b = if operation.is_shift() { second.actual } else { format.wrap(second.actual) }
    result.actual == operation.wrapped(format, format.wrap(first.actual), b)
  }

  a = first.read_as(format, here)
  b = if operation.is_shift() { second } else { second.read_as(format, here) }
  exact = operation.exact(a.exact, b.exact) catch trap { fail Trapped { trap } }
  actual = operation.wrapped(format, a.actual, b.actual) catch trap {
    fail Trapped { trap, cause: b.cause() }
  }

  if errors_cancel(operation, first, second, exact) {
    return settle(format, actual, exact, [], here)
  }

  settle(format, actual, exact, inherited_losses(operation, a, b), here)
}

// Two wrapped operands can be off by amounts that cancel each other, as in a comb filter. If the
// result is wrong all the same, that's the instruction's own overflow.
fn errors_cancel(operation: Operation, a: Value, b: Value, exact: i128) -> Bool {
  if not operation.is_modular { return false }
  unwrapped = operation.exact(a.actual, b.actual) catch _ { return false }
  unwrapped == exact
}

fn inherited_losses(operation: Operation, take a: Value, b: Value) -> List<Loss> {
  if operation.is_modular {
    var losses = take a.losses
    b.pass_on(edit losses, is_used_whole: operation.is_shift())
    return losses
  }

  var losses = List<Loss>()
  if not is_passed_over(operation, a, b) { a.pass_on(edit losses, is_used_whole: true) }
  if not is_passed_over(operation, b, a) { b.pass_on(edit losses, is_used_whole: true) }
  losses
}

// Whether the machine and the shadow both choose the other operand, so that this one isn't to
// blame.
fn is_passed_over(operation: Operation, operand: Value, other: Value) -> Bool {
  is_lower = operand.actual <= other.actual and operand.exact <= other.exact
  is_higher = operand.actual >= other.actual and operand.exact >= other.exact
  match operation {
    :minimum => is_higher and not is_lower
    :maximum => is_lower and not is_higher
    else => false
  }
}

// The result when a wrong condition or index, `steering`, gives the machine one value where the
// exact routine has another.
pub fn misrouted(taken: Value, wanted: Value, steering: Value) -> Value {
  require not steering.is_right()
  claim result.actual == taken.actual and result.exact == wanted.exact

  if taken.actual == wanted.exact { return Value.of(wanted.exact) }
  var losses = wanted.losses
  taken.pass_on(edit losses, is_used_whole: false)
  steering.pass_on(edit losses, is_used_whole: true)
  Value { actual: taken.actual, exact: wanted.exact, losses }
}

pub fn select(condition: Value, if_nonzero: Value, if_zero: Value) -> Value {
  claim result.actual == if condition.actual != 0 { if_nonzero.actual } else { if_zero.actual }
  claim result.exact == if condition.exact != 0 { if_nonzero.exact } else { if_zero.exact }

  match (condition.actual != 0, condition.exact != 0) {
    (true, true) => if_nonzero
    (false, false) => if_zero
    (true, false) => misrouted(if_nonzero, if_zero, condition)
    (false, true) => misrouted(if_zero, if_nonzero, condition)
  }
}
