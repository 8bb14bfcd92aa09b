fn decode_all(raw: Raw?, stream: [u8], piece_size: Size) -> List<i128> {
  var decoder = Decoder.new(raw), samples = List<i128>()
  for piece in stream.chunks(piece_size) { decoder.decode(piece, edit samples) }
  samples + decoder.finish()
}

test "text has separators and comments, wherever it's cut" {
  expect decode_all(none, "# volts, 3\r\n12, -34\t0x1f# 9 x\n\n+500", each(1..40))
    == [12, -34, 31, 500]
}

test "a comment ends with its line, however lines end" {
  end = each("\n", "\r\n", "\r")
  expect decode_all(none, "# volts{end}1 # 2{end}300{end}", each(1..20)) == [1, 300]
}

test "a bad word is reported with its line" {
  expect decode_all(none, "1\n# x\n2 3.5", each(1..12)) fails :not_a_number(3)
}

test "binary data isn't buffered as one endless word" {
  var decoder = Decoder.new(none), samples = List<i128>()
  expect decoder.decode(List.filled(100, u8(0)), edit samples) fails :not_a_number(1)
}

test "leading zeros aren't buffered without end" {
  (start, number): (Str, i128) = each(("", 17), ("-", -17), ("0x", 23), ("-0x", -23))
  var decoder = Decoder.new(none), samples = List<i128>()
  for piece in "{start}{"0".repeat(1000)}17".bytes.chunks(each(1, 7, 100)) {
    decoder.decode(piece, edit samples)
    expect decoder.partial.size <= 32
  }

  expect decoder.finish() == [number]
}

test "each raw encoding, wherever it's cut" {
  stream: List<u8> = [0xfe, 0x01, 0x02, 0xff]
  size: Size = each(1..5)
  expect decode_all(:s8, stream, size) == [-2, 1, 2, -1]
  expect decode_all(:u8, stream, size) == [254, 1, 2, 255]
  expect decode_all(:s16le, stream, size) == [510, -254]
  expect decode_all(:s16be, stream, size) == [-511, 767]
  expect decode_all(:u16le, stream, size) == [0x01fe, 0xff02]
  expect decode_all(:u16be, stream, size) == [0xfe01, 0x02ff]
  expect decode_all(:s32le, stream, size) == [0xff0201fe - (1 << 32)]
  expect decode_all(:s32be, stream, size) == [0xfe0102ff - (1 << 32)]
  expect decode_all(:u32le, stream, size) == [0xff0201fe]
  expect decode_all(:u32be, stream, size) == [0xfe0102ff]
  expect decode_all(:s16le, stream[..3], size) fails :cut_short
}

// The samples that are read from a text, and the message that stops it, if any.
fn outcome(text: Str, piece_size: Size) -> (List<i128>, Text?) {
  var decoder = Decoder.new(none), samples = List<i128>()
  for piece in text.bytes.chunks(piece_size) {
    decoder.decode(piece, edit samples) catch e { return (samples, "{e}") }
  }

  (samples + decoder.finish(), none)
}

// What that should be: every field that a comma ends has a sample in it.
fn outcome_by_fields(text: Str) -> (List<i128>, Text?) {
  var samples = List<i128>()
  for index, line in text.split('\n').list() {
    for row in line.split('\r') {
      fields = row.cut('#').0.split(',').list()
      for at, field in fields {
        if field.is_blank() and at < fields.size - 1 {
          return (samples, "line {index + 1}: empty field")
        }

        for word in field.words() { samples.push(word.to_int() else panic("it has only digits")) }
      }
    }
  }

  (samples, none)
}

test "no short text has an empty field that's skipped, wherever it's cut" {
  var texts: List<Text> = [""]
  for size in 1..=6 {
    texts = texts.flat_map(text => "7, \t\r\n#".char_list().map(next => "{text}{next}"))
    for text in texts {
      expected = outcome_by_fields(text)
      for piece_size in 1..=size { expect (text, outcome(text, piece_size)) == (text, expected) }
    }
  }
}
