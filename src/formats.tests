expect Format.parse("s12") == Format { sign: :signed, width: 12 }
expect Format.parse("u64") == Format { sign: :unsigned, width: 64 }

test "other words aren't formats" {
  expect Format.parse(each("", "s", "8", "s0", "u65", "s-1", "s+8", "i8", "ss8")) is none
}

test "wrapping is arithmetic modulo a power of two, at the edges of every format" {
  for width in 1..=max_width {
    modulus = i128(1) << width
    half = modulus / 2
    for edge in [-modulus, -half, 0, half, modulus, 5 * modulus] {
      for number in [edge - 1, edge, edge + 1] {
        expect Format { sign: :unsigned, width }.wrap(number) == number.floor_mod(modulus)
        expect Format { sign: :signed, width }.wrap(number)
          == (number + half).floor_mod(modulus) - half
      }
    }
  }
}
