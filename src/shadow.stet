// A machine value with its wider shadow, and the rules that tell wraparound from damage.

import ./causes { Cause, Overflow, merge }
import ./formats { Format, fits }
import ./operations { Operation, Trap }

// The machine's number can differ from the exact one in two ways, and each has its own cause.
// - `wrap`: the exact number has lost its high bits, which leaves `kept`. That can still cancel.
// - `damage`: the machine doesn't even have `kept`, because a wrapped value has been used.
pub type Value {
  pub readonly actual: i128,
  pub readonly exact: i128,
  kept: i128,
  wrap: Cause? = none,
  pub readonly damage: Cause? = none,
}
  claim (@wrap is none) == (@kept == @exact)
  claim (@damage is none) == (@actual == @kept)

pub inline fn Value.of(number: i128) -> Value {
  claim result.actual == number and result.exact == number

  Value { actual: number, exact: number, kept: number }
}

pub inline fn Value.is_right(self) -> Bool { @actual == @exact }

pub fn Value.cause(self) -> Cause? {
  // Every wrong value is blamed on an overflow, and no right one is.
  claim (result is none) == (@actual == @exact)

  if @is_right() { none } else { merge(@wrap, @damage) }
}

// Reads the value in an instruction's format. `here` is the overflow to blame if it doesn't fit.
pub fn Value.read_as(self, format: Format, here: Overflow) -> Value {
  claim result.exact == @exact and result.actual == format.wrap(@actual)

  // Each use is judged by its own sign, whatever format the value was made in.
  claim if format.wrap(@actual) == format.wrap(@exact) {
    result.damage is none and result.is_right() == fits(@exact, format.sign, format.width)
  }

  actual = format.wrap(@actual)
  kept = format.wrap(@exact)

  // Widening uses a wrapped value, since it makes up the high bits that were lost.
  is_wrap_used = format.wrap(@kept) != kept
  Value {
    actual,
    exact: @exact,
    kept,
    wrap: if kept == @exact { none } else { merge(Cause.of(here), @wrap) },
    damage: if actual == kept {
      none
    } else if is_wrap_used {
      merge(@damage, @wrap)
    } else {
      @damage
    },
  }
}

// A trap has a cause if the exact routine wouldn't have met it, as when a divisor wraps to zero.
pub data Trapped { trap: Trap, cause: Cause? = none }

// Runs an operation on the machine and in the shadow.
pub fn compute(
  operation: Operation,
  format: Format,
  first: Value,
  second: Value,
  here: Overflow,
) -> Value fails Trapped {
  // Neither the machine nor the shadow affects the other.
  claim if succeeds { result.exact == operation.exact(first.exact, second.exact) }
  claim if succeeds {
    b = if operation.is_shift() { second.actual } else { format.wrap(second.actual) }
    result.actual == operation.wrapped(format, format.wrap(first.actual), b)
  }

  a = first.read_as(format, here)
  b = if operation.is_shift() { second } else { second.read_as(format, here) }
  exact = operation.exact(a.exact, b.exact) catch trap { fail Trapped { trap } }
  actual = operation.wrapped(format, a.actual, b.actual) catch trap {
    fail Trapped { trap, cause: b.cause() }
  }

  kept = format.wrap(exact)
  Value {
    actual,
    exact,
    kept,
    wrap: if kept == exact { none } else { merge(merge(Cause.of(here), a.wrap), b.wrap) },
    damage: if actual == kept {
      none
    } else {
      cause_of_damage(operation, a, b) else panic("only an operand can damage a result")
    },
  }
}

fn cause_of_damage(operation: Operation, a: Value, b: Value) -> Cause? {
  // An operand that the machine and the shadow both pass over isn't to blame.
  if operation is :minimum | :maximum {
    a_is_lower = a.actual <= b.actual and a.exact <= b.exact
    b_is_lower = b.actual <= a.actual and b.exact <= a.exact
    if a_is_lower != b_is_lower {
      return if a_is_lower == (operation is :minimum) { a.cause() } else { b.cause() }
    }
  }

  if not operation.is_modular { return merge(a.cause(), b.cause()) }
  if operation.is_shift() { merge(b.cause(), a.damage) } else { merge(a.damage, b.damage) }
}

// The result when a wrong condition or index, `steering`, gives the machine one value where the
// exact routine has another.
pub fn misrouted(taken: Value, wanted: Value, steering: Value) -> Value {
  require not steering.is_right()
  claim result.actual == taken.actual and result.exact == wanted.exact

  if taken.actual == wanted.exact { return Value.of(wanted.exact) }
  damage = if taken.actual == wanted.kept { none } else { merge(steering.cause(), taken.damage) }
  Value { ..wanted, actual: taken.actual, damage }
}

pub fn select(condition: Value, if_nonzero: Value, if_zero: Value) -> Value {
  claim result.actual == if condition.actual != 0 { if_nonzero.actual } else { if_zero.actual }
  claim result.exact == if condition.exact != 0 { if_nonzero.exact } else { if_zero.exact }

  match (condition.actual != 0, condition.exact != 0) {
    (true, true) => if_nonzero
    (false, false) => if_zero
    (true, false) => misrouted(if_nonzero, if_zero, condition)
    (false, true) => misrouted(if_zero, if_nonzero, condition)
  }
}
