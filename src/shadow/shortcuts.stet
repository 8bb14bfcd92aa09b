// Usually nothing is wrong, and one calculation does for both the machine and the shadow. Each of
// these shortcuts returns none unless its result is right. They're tried from left to right:
//
//                   nothing to remember  canceled losses to share  anything else
//   moving a value  read_quickly         read_quickly              read_as
//   an operation    compute_plainly      compute_sharing_losses    compute

part of shadow

pub inline fn Value.read_quickly(self, format: Format) -> Value? {
  claim if result is some(value) { value.actual == @actual and value.exact == @exact }
  claim if result is not none { @actual == @exact and format.holds(@exact) }

  if not format.holds(@exact) { return none }
  if @has_no_ledger() { return Value.of(@exact) }
  if @can_share_ledger(format) { self } else { none }
}

// Whether the format holds the operands that are used whole.
spec fn do_operands_fit(operation: Operation, format: Format, a: Value, b: Value) -> Bool {
  operation.is_modular
    or (format.holds(a.exact) and (operation.is_shift() or format.holds(b.exact)))
}

// It returns just the number, since this is the machine's inner loop, and a whole value is slower.
pub inline fn compute_plainly(operation: Operation, format: Format, a: Value, b: Value) -> i128? {
  proved require do_operands_fit(operation, format, a, b)
  claim if result is some(exact) { is_outcome(operation, format, a, b, exact, exact) }

  if a.has_no_ledger() and b.has_no_ledger() {
    fitting_result(operation, format, a, b)
  } else {
    none
  }
}

// For a result that only takes over one operand's canceled losses. They're shared, so it makes no
// difference how many there are.
pub fn compute_sharing_losses(operation: Operation, format: Format, a: Value, b: Value) -> Value? {
  claim if result is some(value) {
    is_outcome(operation, format, a, b, value.actual, value.exact)
  }

  source = match operation {
    :move => a
    :add | :subtract if b.has_no_ledger() => a
    :add if a.has_no_ledger() => b
    else => return none
  }

  if not source.can_share_ledger(format) { return none }
  exact = try fitting_result(operation, format, a, b)
  Value { ..source, actual: exact, exact }
}

// A trap gives none too, so that `compute` reports it.
inline fn fitting_result(operation: Operation, format: Format, a: Value, b: Value) -> i128? {
  proved require do_operands_fit(operation, format, a, b)

  exact = operation.exact(a.exact, b.exact) catch _ { return none }
  if not format.holds(exact) { return none }
  proof operations.right_operands_give_exact_result(operation, format, a.exact, b.exact)
  exact
}

// Whether it's right, and has no canceled losses to remember either.
inline fn Value.has_no_ledger(self) -> Bool {
  claim if result { @actual == @exact }

  @ledger is none
}

// Whether it's right, and a right result in this format would remember just the same losses.
fn Value.can_share_ledger(self, format: Format) -> Bool {
  claim if result { @actual == @exact }

  ledger = @ledger else return true
  @is_right() and ledger.can_be_shared_in(format)
}
