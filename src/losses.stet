// A value's error, divided among the lines where it began. The parts are added and scaled along
// with the value, so a line's part is zero once it has canceled.
//
// Each part is a loss, with a line, a role and an amount. On the samples 200 and 300:
//
//   line                 machine  exact  origin            lead     partner  carrier
//   1  a = in s8             -56    200  1: -256                             1: -256
//   2  b = in s8              44    300  2: -256                             2: -256
//   3  c = mov s8 a          -56    200  1: -256                             1: -256, 3: -256
//   4  d = add s16 a, b      -12    500  1: -256, 2: -256                    1: -256, 2: -256
//   5  e = div s16 d, 5       -2    100                    1: -102  2: -102  1: -102, 2: -102
//
// Errors begin at lines 1 and 2, so those are origins. Every line that's too narrow is also a
// carrier, and line 3 is only that: it adds no error, but would lose 256 if line 1 were widened.
// Line 5 mixes two errors into one of -102. The lead counts it, and the others share the blame.

import ./causes { Cause, Overflow, Site, Sites }
import ./formats { Format, fits, max_width }
import ./low_bits { agree, ends_in_zeros, same_amount }

part losses/list, losses/overflows, losses/carriers, losses/shifts, losses/mixing, proofs/losses

// The counted amounts add up to the error. The others only tell when a line's blame has canceled.
table Role | is_counted: Bool {
  origin   | true   // the error began at this line
  lead     | true   // it stands for errors that were mixed, and can't be told apart any more
  partner  | false  // it shares the blame for an error that another line's loss counts
  carrier  | false  // it's too narrow for a wrong value, and would lose this much of the right one
}

// Which of its value's bits a loss can have changed.
type Extent =
  | wraparound(Format)  // only those above this format, so it can still come back into range
  | used_whole          // any of them, since an instruction has needed the whole value

// Amounts are kept modulo 2^128, since two that offset each other can be scaled without limit.
pub type Loss {
  pub readonly first: Overflow,
  pub readonly amount: i128,
  role: Role,
  extent: Extent,
  pub readonly returned_at: Int = 0,  // the step at which it last came back into range

  // These two only matter to a carrier, and losses/carriers.stet has their rules.
  carried: Sites = Sites.new(),  // the lines whose errors it carried
  is_measured: Bool = true,      // whether its amount still tells which bits its line would lose
}
  // Wraparound can be dropped without changing the error in its format's bits.
  claim ends_in_zeros(if @role.is_counted { @amount } else { 0 }, @extent.intact_bits())

fn Extent.intact_bits(self) -> Int {
  match self {
    :wraparound(format) => format.width
    :used_whole => 0
  }
}

// Its part of its value's error.
pub spec fn Loss.counted(self) -> Int {
  if @role.is_counted { @amount } else { 0 }
}

// How many of a value's low bits it's sure to have left alone.
pub fn Loss.intact_bits(self) -> Int { @extent.intact_bits() }

pub fn Loss.is_carrier(self) -> Bool { @role == :carrier }

// Whether the loss can have changed the bits that a format keeps.
pub fn Loss.reaches(self, format: Format) -> Bool {
  :wraparound(own) = @extent else return true
  own.width < format.width
}

// Whether it's wraparound that nothing has used or widened, by a line whose width holds `exact`.
pub spec fn Loss.is_back_in_range(self, format: Format, exact: Int) -> Bool {
  @extent is :wraparound(own)
    and own.width >= format.width
    and (fits(exact, own.sign, own.width) or fits(exact, format.sign, own.width))
}

// Whether the loss still matters once its value is put in a format.
pub inline fn Loss.persists(self, format: Format, exact: i128) -> Bool {
  claim if not @reaches(format) { result != @is_back_in_range(format, exact) }

  // A loss is only dropped if it changes none of the format's bits.
  claim result or not @reaches(format) or format.wrap(@amount) == 0

  if @extent is :wraparound(own) and not @reaches(format) {
    // Wraparound has canceled once the exact number no longer needs the bits that were lost.
    return not (own.holds(exact) or Format { ..own, sign: format.sign }.holds(exact))
  }

  @is_unmeasured_carrier() or not @is_discarded_by(format, exact)
}

// Whether its amount is wholly above the bits of the format and of the exact number.
fn Loss.is_discarded_by(self, format: Format, exact: i128) -> Bool {
  lowest_bit = @amount & (0 -% @amount)
  limit = if format.sign is :signed { lowest_bit / 2 } else { lowest_bit }
  format.wrap(@amount) == 0 and -(lowest_bit / 2) <= exact < limit
}

fn Loss.grow(edit self, added: i128) {
  proved require not @role.is_counted or ends_in_zeros(added, @intact_bits())

  proof if @role.is_counted {
    low_bits.zeros_add_wrapping(@amount, added, @amount +% added, @intact_bits())
  }

  @amount = @amount +% added
}

fn Loss.merge_history(edit self, other: Loss) {
  claim @first == old @first or @first == other.first
  claim @first.step == min(old @first.step, other.first.step)

  if other.first.step < @first.step { @first = other.first }
  @returned_at = max(@returned_at, other.returned_at)
  @carried.add_all(other.carried)
  @is_measured = @is_measured and other.is_measured
}
