// What it means for two numbers to have the same low bits, and the algebra of that. It's only for
// claims and proofs.

import ./formats { Format, Width, fits }

pub spec fn ends_in_zeros(number: Int, bits: Int) -> Bool {
  opaque
  bits >= 0 and number % (1 << bits) == 0
}

pub spec fn agree(a: Int, b: Int, bits: Int) -> Bool { ends_in_zeros(a - b, bits) }

// Whether they're equal as 128-bit numbers that wrap.
pub spec fn same_amount(a: Int, b: Int) -> Bool { (a - b) % (1 << 128) == 0 }

pub spec fn low_part(word: u64, width: Width) -> u64 { (word <<% (64 - width)) >> (64 - width) }

pub proof fn trivial_zeros(number: Int, bits: Int) {
  about ends_in_zeros(number, bits)
  claim if bits == 0 or (number == 0 and bits >= 0) { ends_in_zeros(number, bits) }
}

pub proof fn zeros_add(a: Int, b: Int, bits: Int) {
  require ends_in_zeros(a, bits), ends_in_zeros(b, bits)
  claim ends_in_zeros(a + b, bits) and ends_in_zeros(a - b, bits)
}

pub proof fn zeros_scale(number: Int, factor: Int, bits: Int) {
  require ends_in_zeros(number, bits)
  claim ends_in_zeros(number * factor, bits)
}

pub proof fn fewer_zeros(number: Int, bits: Int, fewer: Int) {
  require ends_in_zeros(number, bits), 0 <= fewer <= bits
  claim ends_in_zeros(number, fewer)
}

pub proof fn amounts_agree(a: Int, b: Int) {
  claim same_amount(a, b) == agree(a, b, 128)
  claim every bits in 0..=128 {
    if same_amount(a, b) { agree(a, b, bits) }
  }
}

pub proof fn zeros_add_wrapping(a: Int, b: Int, total: Int, bits: Int) {
  require 0 <= bits <= 128, ends_in_zeros(a, bits), ends_in_zeros(b, bits)
  require same_amount(total, a + b) or same_amount(total, a - b)
  claim ends_in_zeros(total, bits)

  exact = if same_amount(total, a + b) { a + b } else { a - b }
  fewer_zeros(total - exact, 128, bits)
}

pub proof fn agree_through(a: Int, middle: Int, b: Int, bits: Int) {
  require agree(a, middle, bits) or agree(middle, a, bits)
  require agree(middle, b, bits) or agree(b, middle, bits)
  claim agree(a, b, bits)
}

pub proof fn sums_agree(x: Int, a: Int, y: Int, b: Int, bits: Int) {
  require agree(x, a, bits), agree(y, b, bits)
  claim agree(x + y, a + b, bits) and agree(x - y, a - b, bits)
}

pub proof fn products_agree(x: Int, a: Int, y: Int, b: Int, bits: Int) {
  require agree(x, a, bits), agree(y, b, bits)
  claim agree(x * y, a * b, bits)
}

pub proof fn words_agree(a: i128, b: i128, width: Width) {
  claim agree(a, b, width) == (low_part(u64.wrap(a), width) == low_part(u64.wrap(b), width))

  wraps_alike(Format { sign: :unsigned, width }, a, b)
}

pub proof fn masks_agree(x: u64, a: u64, y: u64, b: u64, width: Width) {
  require low_part(x, width) == low_part(a, width), low_part(y, width) == low_part(b, width)
  claim low_part(x & y, width) == low_part(a & b, width)
  claim low_part(x | y, width) == low_part(a | b, width)
  claim low_part(x ^ y, width) == low_part(a ^ b, width)
}

pub proof fn wraps_alike(format: Format, a: i128, b: i128) {
  claim (format.wrap(a) == format.wrap(b)) == agree(a, b, format.width)

  wrap_agrees(format, b)
  if agree(a, b, format.width) { agree_through(format.wrap(a), a, b, format.width) }
}

pub proof fn wrap_agrees(format: Format, number: i128) {
  claim agree(format.wrap(number), number, format.width)

  (word, low, width) = (u64.wrap(number), low_part(u64.wrap(number), format.width), format.width)
  prove low == word % (1 << width) by bits
  prove format.wrap(number) == low or format.wrap(number) == low - (1 << width)

  // The wrapped number agrees with its low bits, those with the word, and that with the number.
  prove agree(format.wrap(number), low, width)
  prove agree(low, word, width)
  fewer_zeros(word - number, 64, width)
  agree_through(low, word, number, width)
  agree_through(format.wrap(number), low, number, width)
}
