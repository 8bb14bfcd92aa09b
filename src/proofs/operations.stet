part of operations

// If the machine holds x and y where the exact operands are a and b, and they agree in the
// format's bits, then so do their sum, difference and product. A chain of those therefore ends in
// the exact answer whenever that fits, however often it wrapped on the way.
pub proof fn wraparound_cancels(format: Format, a: i128, b: i128, x: i128, y: i128) {
  require x == format.wrap(a), y == format.wrap(b)
  claim if Operation.add.exact(a, b) returns exact {
    Operation.add.wrapped(format, x, y) == format.wrap(exact)
  }

  claim if Operation.subtract.exact(a, b) returns exact {
    Operation.subtract.wrapped(format, x, y) == format.wrap(exact)
  }

  claim if Operation.multiply.exact(a, b) returns exact {
    Operation.multiply.wrapped(format, x, y) == format.wrap(exact)
  }

  wraps_alike(format, a, x)
  wraps_alike(format, b, y)
  results_are_congruent(1 << format.width, a, b, x, y)
  if Operation.add.exact(a, b) returns exact { wraps_alike(format, exact, x + y) }
  if Operation.subtract.exact(a, b) returns exact { wraps_alike(format, exact, x - y) }
  if Operation.multiply.exact(a, b) returns exact {
    low_product_is_congruent(format, x, y)
    low_product = i128(u64.wrap(x) *% u64.wrap(y))
    congruence_is_transitive(1 << format.width, exact, x * y, low_product)
    wraps_alike(format, exact, low_product)
  }
}

proof fn wraps_alike(format: Format, a: i128, b: i128) {
  claim (format.wrap(a) == format.wrap(b)) == ((a - b) % (1 << format.width) == 0) by {
    cases format.width
  }
}

proof fn results_are_congruent(modulus: Int, a: Int, b: Int, x: Int, y: Int) {
  require modulus > 0, (a - x) % modulus == 0, (b - y) % modulus == 0
  claim ((a + b) - (x + y)) % modulus == 0
  claim ((a - b) - (x - y)) % modulus == 0
  claim (a * b - x * y) % modulus == 0
}

proof fn low_product_is_congruent(format: Format, a: i128, b: i128) {
  claim (i128(u64.wrap(a) *% u64.wrap(b)) - a * b) % (1 << format.width) == 0

  smaller_modulus(format, i128(u64.wrap(a) *% u64.wrap(b)) - a * b)
}

proof fn smaller_modulus(format: Format, number: Int) {
  require number % (1 << 64) == 0
  claim number % (1 << format.width) == 0 by { cases format.width }
}

proof fn congruence_is_transitive(modulus: Int, a: Int, middle: Int, b: Int) {
  require modulus > 0, (a - middle) % modulus == 0, (b - middle) % modulus == 0
  claim (a - b) % modulus == 0
}
