// Decodes a stream of samples a piece at a time, so that a recording needn't fit in memory.

import ./assembler { parse_number }
import ./formats { Format, Sign, Width }

pub table Raw | sign: Sign | width: Width | is_big_endian: Bool {
  s8          | :signed    | 8            | false
  u8          | :unsigned  | 8            | false
  s16le       | :signed    | 16           | false
  s16be       | :signed    | 16           | true
  u16le       | :unsigned  | 16           | false
  u16be       | :unsigned  | 16           | true
  s32le       | :signed    | 32           | false
  s32be       | :signed    | 32           | true
  u32le       | :unsigned  | 32           | false
  u32be       | :unsigned  | 32           | true
}

pub type BadSamples = not_a_number(line: Int) | empty_field(line: Int) | cut_short

pub BadSamples is Shown {
  fn text(self) -> LogLine {
    match self {
      :not_a_number(line) => "line {line}: expected an integer of up to 64 bits"
      :empty_field(line) => "line {line}: empty field"
      :cut_short => "the last sample is cut short"
    }
  }
}

const word_ends = ascii_set(" \t\r\n,#")

// A number can only be longer than this by leading zeros.
const max_word_size = 32

// With no `raw` encoding, the samples are text.
pub type Decoder {
  raw: Raw?,
  partial: List<u8> = [],  // the start of a sample that the last piece didn't finish
  line: Int = 1,
  is_in_comment: Bool = false,
  field_has_sample: Bool = false,  // since the last comma, or the start of the line
}

pub fn Decoder.new(raw: Raw?) -> Decoder { Decoder { raw } }

// Adds the piece's samples to `samples`. If one is bad, those before it are still added.
pub fn Decoder.decode(edit self, piece: [u8], edit samples: List<i128>) fails BadSamples {
  // Whatever the recording holds, little of it is kept.
  claim if succeeds { @partial.size <= max_word_size }

  match @raw {
    some(raw) => samples.append(@decode_raw(raw, piece))
    none => @decode_text(piece, edit samples)
  }
}

// Returns the last sample, if the stream ended right after its digits.
pub fn Decoder.finish(edit self) -> List<i128> fails BadSamples {
  if @partial.is_empty() { return [] }
  if @raw is not none { fail :cut_short }
  [@number(@partial)]
}

fn Decoder.decode_raw(edit self, raw: Raw, piece: [u8]) -> List<i128> {
  format = Format { sign: raw.sign, width: raw.width }
  size = raw.width / 8
  @partial.extend(piece)
  samples = List.filled_by(@partial.size / size, index => {
    var bits = u64(0)
    for at, byte in @partial[index * size..(index + 1) * size] {
      bits |= u64(byte) << (8 * if raw.is_big_endian { size - 1 - at } else { at })
    }

    format.wrap(bits)
  })

  @partial.remove_range(0, samples.size * size)
  samples
}

fn Decoder.decode_text(edit self, piece: [u8], edit samples: List<i128>) fails BadSamples {
  var rest = piece
  while rest.find_in(word_ends) is some(end) {
    if not @partial.is_empty() {
      @partial.extend(rest[..end])
      samples.push(@number(@partial))
      @partial.clear()
      @field_has_sample = true
    } else if end > 0 and not @is_in_comment {
      samples.push(@number(rest[..end]))
      @field_has_sample = true
    }

    if rest[end] == ',' and not (@field_has_sample or @is_in_comment) { fail :empty_field(@line) }
    if rest[end] is ',' | '\r' | '\n' { @field_has_sample = false }
    if rest[end] == '#' { @is_in_comment = true }
    if rest[end] is '\r' | '\n' { @is_in_comment = false }
    if rest[end] == '\n' { @line += 1 }
    rest = rest[end + 1..]
  }

  if not @is_in_comment { @partial.extend(rest) }

  // A word that goes on and on is refused, or else loses some of its leading zeros.
  if @partial.size > max_word_size {
    _ = @number(@partial)
    past_prefix = "-0x".size
    @partial.remove_range(past_prefix, past_prefix + @partial.size - max_word_size)
  }
}

fn Decoder.number(self, word: [u8]) -> i128 fails BadSamples {
  parse_number(word) else fail :not_a_number(@line)
}
