// Pieces of random routines, for the tests of blame.

import random { Rng }
import ../model { Line, pick }

pub fn signed(to: Str, mnemonic: Str, width: Size, x: Str, y: Str = "0") -> Line {
  Line { to, mnemonic, is_signed: true, width, x, y, z: "i" }
}

pub const gains: List<Text> = ["g", "h", "k"]

// Random steps that an error can cancel through, on the gains and on two running values. The last
// one leaves its result in a.
pub fn linear_lines(edit rng: Rng, width: Size) -> List<Line> {
  mnemonics = "add add add sub sub sub neg mov mul shl select load store".words().list()
  names = gains + ["a", "a", "b", "b"]
  lines = List.filled_by(rng.between(3, 8), _ => {
    mnemonic = pick(edit rng, mnemonics)
    y: Text = match mnemonic {
      "mul" => "{rng.between(-2, 2)}"
      "shl" | "load" | "store" => "i"
      else => pick(edit rng, names)
    }

    signed(if rng.chance(0.5) { "a" } else { "b" }, mnemonic, width, pick(edit rng, names), y)
  })

  lines + [signed("a", "sub", width, "a", pick(edit rng, gains + ["b"]))]
}

// Makes a the output of the last pass. The other passes output 0, so that the verdicts are about
// just that one.
pub fn output_last(passes: Int) -> List<Line> {
  [
    signed("c", "eq", 64, "d", "{passes}"),
    signed("d", "add", 64, "d", "1"),
    Line { ..signed("c", "select", 64, "a"), z: "c" },
    signed("c", "out", 64, "c"),
  ]
}

// A sample that goes through narrow lines, one after another, to a wide output.
pub fn chain(edit rng: Rng, length: Size, mnemonics: Str) -> List<Line> {
  steps = List.filled_by(length, _ => {
    mnemonic = pick(edit rng, mnemonics.words().list())
    signed("a", mnemonic, rng.between(5, 10), "a", "{rng.between(1, 4)}")
  })

  [signed("a", "in", rng.between(5, 10), "0")] + steps + [signed("a", "out", 64, "a")]
}
