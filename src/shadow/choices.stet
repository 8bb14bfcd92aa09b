// Who is blamed when `min`, `max`, a condition or an index chooses between values.

part of shadow

// Whether the machine and the shadow both choose the other operand, so that this one isn't to
// blame. In a tie the shadow could choose either, so the machine has to choose the other, and to
// go on choosing it if this one were mended.
fn is_passed_over(operation: Operation, operand: Value, other: Value) -> Bool {
  is_tie = operand.exact == other.exact
  match operation {
    :minimum if is_tie => other.actual < operand.actual and other.actual <= operand.exact
    :maximum if is_tie => other.actual > operand.actual and other.actual >= operand.exact
    :minimum => other.exact < operand.exact and other.actual <= operand.actual
    :maximum => other.exact > operand.exact and other.actual >= operand.actual
    else => false
  }
}

// Whether having it in place of `wanted` changes the machine's number to a wrong one.
pub fn Value.spoils(self, wanted: Value) -> Bool {
  @actual != wanted.actual and @actual != wanted.exact
}

// The result when a wrong condition or index, `steering`, gives the machine one value where the
// exact routine has another. The machine never reads `wanted`, so its errors aren't passed on.
pub fn misrouted(taken: Value, wanted: Value, steering: Value) -> Value {
  proved require not steering.is_right()
  claim result.actual == taken.actual and result.exact == wanted.exact

  if taken.actual == wanted.exact { return Value.of(wanted.exact) }
  steered = steering.losses(is_used_whole: true).items
  prove not origins_spare(steered, 1)
  var ledger = Ledger(taken.losses(is_used_whole: false))
  if taken.exact != wanted.exact {
    detour = Losses.mix(steered, taken.exact -% wanted.exact)
    spec expected = ledger.present.sum() + detour.sum()
    ledger = ledger.plus(Ledger(detour))
    proof low_bits.amounts_agree(ledger.present.sum(), expected)
  } else if taken.actual != wanted.actual {
    // The choice matters only because the value that was taken is wrong.
    ledger = Ledger(Losses.mix(ledger.present.items + steered, taken.actual -% taken.exact))
  }

  Value(taken.actual, wanted.exact, ledger)
}

pub fn select(condition: Value, if_nonzero: Value, if_zero: Value) -> Value {
  claim result.actual == if condition.actual != 0 { if_nonzero.actual } else { if_zero.actual }
  claim result.exact == if condition.exact != 0 { if_nonzero.exact } else { if_zero.exact }

  match (condition.actual != 0, condition.exact != 0) {
    (true, true) => if_nonzero
    (false, false) => if_zero
    (true, false) => misrouted(if_nonzero, if_zero, condition)
    (false, true) => misrouted(if_zero, if_nonzero, condition)
  }
}
