// A value's error, divided among the lines where it began. The parts are added and scaled along
// with the value, so a line's part is zero once it has canceled.
//
// Each part is a loss, with a line, a role and an amount. On the samples 200 and 300:
//
//   line                 machine  exact  origin            lead     partner  carrier
//   1  a = in s8             -56    200  1: -256                             1: -256
//   2  b = in s8              44    300  2: -256                             2: -256
//   3  c = mov s8 a          -56    200  1: -256                             1: -256, 3: -256
//   4  d = add s16 a, b      -12    500  1: -256, 2: -256                    1: -256, 2: -256
//   5  e = div s16 d, 5       -2    100                    1: -102  2: -102  1: -102, 2: -102
//
// Errors begin at lines 1 and 2, so those are origins. Every line that's too narrow is also a
// carrier, and line 3 is only that: it adds no error, but would lose 256 if line 1 were widened.
// Line 5 mixes two errors into one of -102. The lead counts it, and the others share the blame.

import ./causes { Cause, Overflow, Site, Sites }
import ./formats { Format, fits, max_width }
import ./low_bits { agree, ends_in_zeros, same_amount }

part losses/list, losses/overflows, losses/carriers, losses/shifts, losses/mixing, proofs/losses

// The counted amounts add up to the error. The others only tell when a line's blame has canceled.
table Role | is_counted: Bool {
  origin   | true   // the error began at this line
  lead     | true   // it stands for errors that were mixed, and can't be told apart any more
  partner  | false  // it shares the blame for an error that another line's loss counts
  carrier  | false  // it's too narrow for a wrong value, and would lose this much of the right one
}

// Amounts are kept modulo 2^128, since two that offset each other can be scaled without limit.
pub type Loss {
  pub readonly first: Overflow,
  pub readonly amount: i128,
  role: Role,

  // Wraparound loses only the bits above its format, so it can still come back into range. This is
  // none once an instruction has used the value whole, since any bit may then be wrong.
  format: Format?,
  is_blurred: Bool = false,           // it was mixed, or used whole by more than a right shift
  carried: Sites = Sites.new(),       // a carrier is blamed only along with one of these lines
  pub readonly returned_at: Int = 0,  // the step at which it last came back into range
}
  // Wraparound can be dropped without changing the error in its format's bits.
  claim ends_in_zeros(if @role.is_counted { @amount } else { 0 }, @format?.width else 0)

// Its part of its value's error.
pub spec fn Loss.counted(self) -> Int {
  if @role.is_counted { @amount } else { 0 }
}

// How many of a value's low bits it's sure to have left alone.
pub fn Loss.intact_bits(self) -> Int { @format?.width else 0 }

pub fn Loss.is_carrier(self) -> Bool { @role == :carrier }

// Whether the loss can have changed the bits that a format keeps.
pub fn Loss.reaches(self, format: Format) -> Bool {
  own = @format else return true
  own.width < format.width
}

// Whether it's wraparound that nothing has used or widened, by a line whose width holds `exact`.
pub spec fn Loss.is_back_in_range(self, format: Format, exact: Int) -> Bool {
  @format is some(own)
    and own.width >= format.width
    and (fits(exact, own.sign, own.width) or fits(exact, format.sign, own.width))
}

// Whether the loss still matters once its value is put in a format.
pub fn Loss.persists(self, format: Format, exact: i128) -> Bool {
  claim if not @reaches(format) { result != @is_back_in_range(format, exact) }

  // A loss is only dropped if it changes none of the format's bits.
  claim result or not @reaches(format) or format.wrap(@amount) == 0

  if @format is some(own) and not @reaches(format) {
    // Wraparound has canceled once the exact number no longer needs the bits that were lost.
    return not (own.holds(exact) or Format { ..own, sign: format.sign }.holds(exact))
  }

  // A blurred carrier may have the sum of what it would lose of an operand and of a result. That
  // doesn't say which bits it loses, so it stays as long as what it carries does.
  if @is_carrier() and @format is none and @is_blurred { return true }

  // Any other error is gone if it's wholly above the bits of the format and of the exact number.
  lowest_bit = @amount & (0 -% @amount)
  limit = if format.sign is :signed { lowest_bit / 2 } else { lowest_bit }
  format.wrap(@amount) != 0 or not -(lowest_bit / 2) <= exact < limit
}

fn Loss.grow(edit self, added: i128) {
  proved require not @role.is_counted or ends_in_zeros(added, @intact_bits())

  proof if @role.is_counted {
    low_bits.zeros_add_wrapping(@amount, added, @amount +% added, @intact_bits())
  }

  @amount = @amount +% added
}

fn Loss.merge_history(edit self, other: Loss) {
  claim @first == old @first or @first == other.first
  claim @first.step == min(old @first.step, other.first.step)

  if other.first.step < @first.step { @first = other.first }
  @is_blurred = @is_blurred or other.is_blurred
  @carried.add_all(other.carried)
  @returned_at = max(@returned_at, other.returned_at)
}
