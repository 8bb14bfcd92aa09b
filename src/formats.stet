// The machine's number formats, such as s12 and u8.

pub const max_width = 64

pub type Width = Int where 1 <= it <= max_width

pub table Sign | letter: Str {
  signed       | "s"
  unsigned     | "u"
}

pub data Format { sign: Sign, width: Width }

pub Format is Shown {
  fn text(self) -> Text { "{@sign.letter}{@width}" }
}

pub fn Format.parse(word: Str) -> Format? {
  sign = try Sign.all.first_where(each => word.starts_with(each.letter))
  width = try word.trim_prefix(sign.letter).parse_digits(10)
  Format { sign, width: try Width.of(width) }
}

// Whether a number can be written in so many bits.
pub spec fn fits(number: Int, sign: Sign, width: Int) -> Bool {
  width >= 1 and match sign {
    :signed => -(1 << (width - 1)) <= number < 1 << (width - 1)
    :unsigned => 0 <= number < 1 << width
  }
}

// Keeps a number's low bits, and reads them with this format's sign.
pub inline fn Format.wrap(self, number: i128) -> i128 {
  claim fits(result, @sign, @width)
  claim (result == number) == fits(number, @sign, @width)

  spare_bits = max_width - @width
  top = u64.wrap(number) <<% spare_bits
  match @sign {
    :signed => i128(Int.wrap(top) >> spare_bits)
    :unsigned => i128(top >> spare_bits)
  }
}

pub inline fn Format.holds(self, number: i128) -> Bool {
  claim result == fits(number, @sign, @width)

  @wrap(number) == number
}
