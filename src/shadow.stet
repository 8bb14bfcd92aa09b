// A machine value with its wider shadow, and the rules that tell wraparound from damage.

must not panic

import ./causes { Cause, Overflow, Site, Sites }
import ./formats { Format, fits }
import ./ledgers { Ledger }
import ./losses { Loss, Losses, ShiftCount, has_line, is_earliest }
import ./low_bits { agree, ends_in_zeros, same_amount }
import ./operations { Operation, Trap }

part shadow/flows, shadow/choices, shadow/shortcuts, proofs/shadow

pub type Value {
  pub readonly actual: i128,
  pub readonly exact: i128,
  ledger: Frozen<Ledger>? = none,
}
  claim (@ledger is some(kept) and not kept.present.items.is_empty()) == (@actual != @exact)

  // The losses add up to the whole error, so a wrong value can't run out of lines to blame.
  claim if @ledger is some(kept) {
    same_amount(kept.present.sum(), @actual - @exact) and kept.is_settled()
  }

spec fn Value.error(self) -> Int { @actual - @exact }

pub inline fn Value.of(number: i128) -> Value {
  claim result.actual == number and result.exact == number

  Value { actual: number, exact: number }
}

pub inline fn Value.is_right(self) -> Bool { @actual == @exact }

// How many canceled losses `read_as` or `compute` would copy one by one.
pub fn Value.copy_cost(self) -> Int { @ledger?.copy_cost() else 0 }

// For when no value is wrong: makes its canceled losses cheap to keep, under an id that's new.
pub fn Value.pack(edit self, id: Int) {
  claim @actual == old @actual and @exact == old @exact

  if @copy_cost() > 0 { self = Value(@actual, @exact, @copy_ledger().packed(id)) }
}

// The losses that haven't canceled.
pub spec fn Value.remaining(self) -> [Loss] {
  if @ledger is some(kept) { kept.present.items } else { [] }
}

pub spec fn Value.has_no_canceled_wraparound(self, format: Format) -> Bool {
  every loss in @remaining() { not loss.is_back_in_range(format, @exact) }
}

pub fn Value.cause(self) -> Cause? {
  // Every wrong value is blamed on an overflow, and no right one is.
  claim (result is none) == (@actual == @exact)

  // Of the errors that remain, the earliest is first.
  claim if result is some(cause) { is_earliest(cause.first, @remaining()) }

  // The lines with a loss that remains share the blame, and no others do.
  claim if result is some(cause) {
    every site: Site { cause.sites.has(site) == has_line(@remaining(), site) }
  }

  present = (try @ledger).present
  proof if not @is_right() { losses.has_counted_loss(present) }
  present.cause()
}

// The lines that have corrupted a value in this format, and not merely wrapped it.
pub fn Value.corrupted_by(self, format: Format) -> Sites {
  if @actual == format.wrap(@exact) { return Sites.new() }
  ledger = @ledger else return Sites.new()
  ledger.present.sites(loss => loss.reaches(format))
}

fn Value.losses(self, is_used_whole: Bool) -> Losses {
  claim same_amount(result.sum(), @error())
  claim every bits in 1..=64 {
    if origins_spare(result.items, bits) {
      if is_used_whole { @is_right() } else { agree(@actual, @exact, bits) }
    }
  } by {
    losses.sum_spares(result, bits)
    low_bits.zeros_add_wrapping(result.sum(), 0, @error(), bits)
    if not @is_right() { losses.has_counted_loss(result) }
  }

  ledger = @ledger else return Losses.new()
  if is_used_whole { ledger.present.used_whole() } else { ledger.present }
}

fn Value.copy_ledger(self) -> Ledger { @ledger?.value else Ledger() }

fn Value.new(actual: i128, exact: i128, take ledger: Ledger) -> Value {
  proved require same_amount(ledger.present.sum(), actual - exact) and ledger.is_settled()
  proved require if actual == exact { ledger.present.items.is_empty() }
  claim result.actual == actual and result.exact == exact
  claim result.remaining() == (old ledger).present.items

  Value { actual, exact, ledger: if ledger.is_empty() { none } else { Frozen.of(ledger) } }
}

// Reads the value in an instruction's format. `here` is the overflow to blame if it doesn't fit.
pub fn Value.read_as(self, format: Format, here: Overflow) -> Value {
  claim result.exact == @exact and result.actual == format.wrap(@actual)

  // Each use is judged by its own sign, whatever format the value was made in.
  claim if format.wrap(@actual) == format.wrap(@exact) {
    result.is_right() == fits(@exact, format.sign, format.width)
  }

  claim result.has_no_canceled_wraparound(format)

  if @has_no_ledger() and format.holds(@exact) { return self }
  actual = format.wrap(@actual)
  var ledger = @copy_ledger()
  proof can_be_read(self, ledger, format)
  ledger.settle(format, actual, @exact, here)
  Value(actual, @exact, ledger)
}

// A trap has a cause if the exact routine wouldn't have met it, as when a divisor wraps to zero.
pub data Trapped { trap: Trap, cause: Cause? = none }

// Whether `actual` and `exact` are what the machine and the shadow make of these operands.
pub spec fn is_outcome(
  operation: Operation,
  format: Format,
  a: Value,
  b: Value,
  actual: i128,
  exact: i128,
) -> Bool {
  y = if operation.is_shift() { b.actual } else { format.wrap(b.actual) }
  (operation.exact(a.exact, b.exact) catch _ { return false }) == exact
    and (operation.wrapped(format, format.wrap(a.actual), y) catch _ { return false }) == actual
}

// Runs an operation on the machine and in the shadow.
pub fn compute(
  operation: Operation,
  format: Format,
  first: Value,
  second: Value,
  here: Overflow,
) -> Value fails Trapped {
  // Neither the machine nor the shadow affects the other.
  claim if succeeds { result.exact == operation.exact(first.exact, second.exact) }
  claim if succeeds {
    b = if operation.is_shift() { second.actual } else { format.wrap(second.actual) }
    result.actual == operation.wrapped(format, format.wrap(first.actual), b)
  }

  // Operands that have only wrapped leave nothing to blame, if the exact result fits.
  claim if succeeds
      and fits(result.exact, format.sign, format.width)
      and operation.passes_low_bits(
        format.width, first.exact, second.exact, first.actual, second.actual,
      ) {
    result.is_right() and result.remaining().size == 0
  }

  // Nor is wraparound that came back into range blamed when something else is wrong.
  claim if succeeds { result.has_no_canceled_wraparound(format) }

  exact = operation.exact(first.exact, second.exact) catch trap { fail Trapped { trap } }
  b = if operation.is_shift() { second.actual } else { format.wrap(second.actual) }
  actual = operation.wrapped(format, format.wrap(first.actual), b) catch trap {
    fail Trapped { trap, cause: read_second(operation, format, second, here).cause() }
  }

  flow = find_flow(operation, format, first, second, here, actual, exact)
  proof wrapped_operands_are_harmless(operation, format, first, second, actual, exact)
  flow.settle(format, actual, exact, here)
}

fn read_second(operation: Operation, format: Format, second: Value, here: Overflow) -> Value {
  if operation.is_shift() { second } else { second.read_as(format, here) }
}
