// Small fixed records of the numbers seen at an instruction, however many there were.

import ./formats { Sign, fits, max_width }

// A range starts out empty, with its ends crossed, so that the first number isn't a special case.
pub data Range { low: i128 = i128.max_value(), high: i128 = i128.min_value() }

pub Range is Shown {
  fn text(self) -> Text {
    if @is_empty() { "" } else if @low == @high { "{@low}" } else { "{@low}..{@high}" }
  }
}

pub fn Range.is_empty(self) -> Bool { @low > @high }

pub spec fn Range.has(self, number: Int) -> Bool { @low <= number <= @high }

pub inline fn Range.add(edit self, number: i128) {
  claim @has(number)
  claim every earlier: i128 {
    if (old self).has(earlier) { @has(earlier) }
  }

  // It grows no more than it has to.
  claim @low == min(old @low, number) and @high == max(old @high, number)

  if number < @low { @low = number }
  if number > @high { @high = number }
}

pub fn Range.union(self, other: Range) -> Range {
  Range { low: min(@low, other.low), high: max(@high, other.high) }
}

// Returns the fewest bits that hold the whole range. No unsigned width holds a negative number.
pub fn Range.width(self, sign: Sign) -> Int? {
  require not @is_empty()
  claim (result is none) == (sign is :unsigned and @low < 0)
  claim if result is some(width) {
    every number: i128 {
      if @has(number) { fits(number, sign, width) }
    }
  }

  claim if result is some(width) {
    not (fits(@low, sign, width - 1) and fits(@high, sign, width - 1))
  }

  match sign {
    :signed => bit_length(max(@high, -1 - @low)) + 1
    :unsigned => if @low < 0 { none } else { max(bit_length(@high), 1) }
  }
}

fn bit_length(number: i128) -> Int {
  require number >= 0
  claim 0 <= result < 128 and number < 1 << result
  claim result == 0 or number >= 1 << (result - 1)

  var length = 0
  while length < 127 and number >= i128(1) << length { length += 1 }
  length
}

// Which bits have ever been zero, and which have ever been one, in two's complement.
pub data Bits { ever_zero: u64 = 0, ever_one: u64 = 0 }

pub type Position = Int where 0 <= it < max_width

spec fn is_set(number: i128, position: Position) -> Bool { (number >> position) & 1 == 1 }

// Whether the number agrees with every bit that's called always zero or always one.
pub spec fn Bits.has(self, number: i128) -> Bool {
  opaque
  every position in 0..64 {
    if is_set(number, position) {
      not @is_always_zero(position)
    } else {
      not @is_always_one(position)
    }
  }
}

pub inline fn Bits.add(edit self, number: i128) {
  claim @has(number)
  claim every earlier: i128 {
    if (old self).has(earlier) { @has(earlier) }
  }

  // A bit stays "always zero" or "always one" just as long as each number agrees.
  claim every position in 0..64 {
    @is_always_zero(position)
      == ((old self).is_always_zero(position) and not is_set(number, position))
  }

  claim every position in 0..64 {
    @is_always_one(position) == ((old self).is_always_one(position) and is_set(number, position))
  }

  @ever_zero |= ~u64.wrap(number)
  @ever_one |= u64.wrap(number)
}

pub fn Bits.is_always_zero(self, position: Position) -> Bool { (@ever_one >> position) & 1 == 0 }

pub fn Bits.is_always_one(self, position: Position) -> Bool { (@ever_zero >> position) & 1 == 0 }
