// The machine's arithmetic, done exactly and done in a format.

import ./formats { Format, fits, max_width }
import ./low_bits { agree }

part proofs/operations

// The low bits of a modular operation's result depend only on the low bits of its operands, so
// wraparound passes through it and can still cancel. Every other operation uses its operands whole.
pub table Operation | mnemonic: Str | operand_count: Int | is_modular: Bool {
  move              | "mov"         | 1                  | true
  negate            | "neg"         | 1                  | true
  add               | "add"         | 2                  | true
  subtract          | "sub"         | 2                  | true
  multiply          | "mul"         | 2                  | true
  bit_and           | "and"         | 2                  | true
  bit_or            | "or"          | 2                  | true
  bit_xor           | "xor"         | 2                  | true
  shift_left        | "shl"         | 2                  | true
  shift_right       | "shr"         | 2                  | false
  divide            | "div"         | 2                  | false
  remainder         | "rem"         | 2                  | false
  absolute          | "abs"         | 1                  | false
  minimum           | "min"         | 2                  | false
  maximum           | "max"         | 2                  | false
  less              | "lt"          | 2                  | false
  at_most           | "le"          | 2                  | false
  equal             | "eq"          | 2                  | false
}

// Why an instruction has no result.
pub table Trap   | message: Str {
  zero_divisor   | "division by zero"
  bad_shift      | "a shift count is outside 0..63"
  bad_index      | "an index is outside its array"
  outgrew_shadow | "an exact value outgrew the 128-bit shadow"
}

// A shift's second operand is a count, which isn't read in the instruction's format.
pub fn Operation.is_shift(self) -> Bool { self is :shift_left | :shift_right }

// Whether the operation is modular, and the machine's operands x and y have the same low bits as
// the exact ones, a and b. A shift count has to be wholly right.
pub spec fn Operation.passes_low_bits(self, bits: Int, a: Int, b: Int, x: Int, y: Int) -> Bool {
  @is_modular
    and agree(x, a, bits)
    and (@operand_count == 1 or if @is_shift() { y == b } else { agree(y, b, bits) })
}

// An operation with one operand ignores b.
pub inline fn Operation.exact(self, a: i128, b: i128) -> i128 fails Trap {
  match self {
    :move => a
    :negate => i128(0).checked_sub(a) else fail :outgrew_shadow
    :add => a.checked_add(b) else fail :outgrew_shadow
    :subtract => a.checked_sub(b) else fail :outgrew_shadow
    :multiply => product(a, b)
    :bit_and => join(high(a) & high(b), u64.wrap(a) & u64.wrap(b))
    :bit_or => join(high(a) | high(b), u64.wrap(a) | u64.wrap(b))
    :bit_xor => join(high(a) ^ high(b), u64.wrap(a) ^ u64.wrap(b))
    :shift_left => product(a, i128(1) << shift_count(b))
    :shift_right => a >> shift_count(b)
    :divide => if b == -1 { product(a, b) } else { a / divisor(b) }
    :remainder => if b == -1 { 0 } else { a % divisor(b) }
    :absolute => if a < 0 { product(a, -1) } else { a }
    :minimum => min(a, b)
    :maximum => max(a, b)
    :less => Int(a < b)
    :at_most => Int(a <= b)
    :equal => Int(a == b)
  }
}

// What the machine computes from operands that it has already read in `format`.
pub inline fn Operation.wrapped(self, format: Format, a: i128, b: i128) -> i128 fails Trap {
  claim if succeeds { fits(result, format.sign, format.width) }

  // Only a product of two 64-bit operands can be too large for an i128.
  format.wrap(if self is :multiply { i128(u64.wrap(a) *% u64.wrap(b)) } else { @exact(a, b) })
}

inline fn product(a: i128, b: i128) -> i128 fails Trap {
  // Most factors fit in 64 bits, and their product takes one multiplication and no check.
  if Int.of(a) is some(x) and Int.of(b) is some(y) { return i128(x) * y }
  a.checked_mul(b) else fail :outgrew_shadow
}

// The bitwise operations work on a word at a time, since the prover can't follow them on 128 bits.
inline fn high(number: i128) -> Int { Int.wrap(number >> 64) }

inline fn join(high_word: Int, low_word: u64) -> i128 {
  claim u64.wrap(result) == low_word

  i128(high_word) * (1 << 64) + low_word
}

fn shift_count(count: i128) -> Int fails Trap {
  if not 0 <= count < max_width { fail :bad_shift }
  Int(count)
}

fn divisor(number: i128) -> i128 fails Trap {
  if number == 0 { fail :zero_divisor }
  number
}
