// A slow, plain version of the machine, on integers of any size. It has no shadow: it runs a
// routine either with wrapping or without. It shares no code with the program.

import big { Integer }
import random { Rng }

// Operands are names: the variables a to d, the loop counter i, or a number.
pub data Line {
  to: Text,
  mnemonic: Text,
  is_signed: Bool,
  width: Size,
  x: Text,
  y: Text,
  z: Text,
  is_pinned: Bool = false,
}

const variables: List<Text> = ["a", "b", "c", "d"]
const mnemonics = "in out out mov neg add add sub sub mul and or xor shl shr div rem abs min max lt le eq select load store"

// Each routine is these lines, and then the generated ones inside the loop.
const header = "var a = 1\nvar b = 1\nvar c = 1\nvar d = 1\narray cells[8]\nrepeat 2 as i\n"

pub fn random_lines(edit rng: Rng) -> List<Line> {
  usual_width = pick(edit rng, [3, 4, 8, 63, 64])
  var lines = List<Line>()
  for at in 0..rng.between(3, 12) {
    mnemonic = if at == 0 { "in" } else { pick(edit rng, mnemonics.words().list()) }
    lines.push(Line {
      to: pick(edit rng, variables),
      mnemonic,
      is_signed: rng.chance(0.5),
      width: if rng.chance(0.6) { usual_width } else { rng.between(1, 10) },
      x: random_operand(edit rng),
      y: random_operand(edit rng),
      z: random_operand(edit rng),
    })
  }

  last = lines[lines.size - 1]
  lines + [Line { ..last, mnemonic: "out", x: last.to }]
}

pub fn with_random_pins(edit rng: Rng, lines: [Line]) -> List<Line> {
  share = pick(edit rng, [0.1, 0.2, 0.5])
  lines.map(line => Line { ..line, is_pinned: rng.chance(share) })
}

pub fn random_samples(edit rng: Rng) -> List<i128> {
  spare_bits = pick(edit rng, [61, 61, 60, 56, 0])
  is_signed = rng.chance(0.5)
  List.filled_by(12, _ => {
    bits = rng.next()
    if is_signed { i128(Int.wrap(bits) >> spare_bits) } else { i128(bits >> spare_bits) }
  })
}

fn random_operand(edit rng: Rng) -> Text {
  if rng.chance(0.7) { pick(edit rng, variables + ["i"]) } else { "{rng.between(-1, 7)}" }
}

pub fn pick<T: Copy>(edit rng: Rng, choices: [T]) -> T { choices[rng.below(choices.size)] }

pub fn source(lines: [Line]) -> Text {
  "{header}{lines.map(line => line.source()).join("\n")}\nend\n"
}

// Where one of the lines comes in that source.
pub fn line_number(index: Size) -> Int { header.count("\n") + index + 1 }

pub fn Line.source(self) -> Text {
  format = "{if @is_signed { "s" } else { "u" }}{@width}{if @is_pinned { "!" } else { "" }}"
  match @mnemonic {
    "in" => "{@to} = in {format}"
    "out" => "out {format} {@x}"
    "load" => "{@to} = load {format} cells[{@y}]"
    "store" => "store {format} cells[{@y}], {@x}"
    "select" => "{@to} = select {format} {@z}, {@x}, {@y}"
    "mov" | "neg" | "abs" => "{@to} = {@mnemonic} {format} {@x}"
    else => "{@to} = {@mnemonic} {format} {@x}, {@y}"
  }
}

pub fn Line.wrap(self, number: Integer) -> Integer {
  low_bits = number.sub(floor_shift(number, @width).shl(@width))
  is_negative = @is_signed and not floor_shift(low_bits, @width - 1).is_zero()
  if is_negative { low_bits.sub(integer(2).pow(@width)) } else { low_bits }
}

fn integer(number: Int) -> Integer { Integer.from_int(number) }

fn floor_shift(number: Integer, count: Size) -> Integer {
  (number.div_rem_floor(integer(2).pow(count)) else panic("a power of two isn't zero")).quotient
}

// One run of one line. `used` has the operands that it needed whole.
pub data Step { site: Size, result: i128, used: List<i128>, samples_read: Int }

type State {
  is_wrapping: Bool,
  names: Map<Text, Integer> = Map.of(variables, name => (name, integer(1))),
  cells: List<Integer> = List.filled(8, integer(0)),
  samples_read: Size = 0,
}

// Runs until the samples end, a line traps, or a result is too large for the shadow.
pub fn run(lines: [Line], samples: [i128], is_wrapping: Bool) -> List<Step> {
  var state = State { is_wrapping }, steps = List<Step>()
  loop {
    for counter in 0..2 {
      state.names["i"] = integer(counter)
      for site, line in lines {
        steps.push(state.step(site, line, samples) else return steps)
      }
    }
  }
}

fn State.step(edit self, site: Size, line: Line, samples: [i128]) -> Step? {
  x = @narrow(line, @value(line.x))
  y = @narrow(line, @value(line.y))
  unwrapped = match line.mnemonic {
    "in" => Integer.from_i128(try samples.get(@samples_read))
    "out" | "mov" | "store" => x
    "neg" => x.neg()
    "abs" => x.abs()
    "add" => x.add(y)
    "sub" => x.sub(y)
    "mul" => x.mul(y)
    "and" => x.bit_and(y)
    "or" => x.bit_or(y)
    "xor" => x.bit_xor(y)
    "shl" => x.shl(try @below(line.y, 64))
    "shr" => floor_shift(x, try @below(line.y, 64))
    "div" => (try x.div_rem_truncated(y)).quotient
    "rem" => (try x.div_rem_truncated(y)).remainder
    "min" => if x.compare(y) < 0 { x } else { y }
    "max" => if x.compare(y) > 0 { x } else { y }
    "lt" => integer(Int(x.compare(y) < 0))
    "le" => integer(Int(x.compare(y) <= 0))
    "eq" => integer(Int(x == y))
    "select" => if @value(line.z).is_zero() { y } else { x }
    "load" => @cells[try @below(line.y, 8)]
    else => panic("the model has every mnemonic")
  }

  value = @narrow(line, unwrapped)
  match line.mnemonic {
    "out" => {}
    "store" => @cells[try @below(line.y, 8)] = value
    else => @names[line.to] = value
  }

  if line.mnemonic == "in" { @samples_read += 1 }
  used: List<i128> = match line.mnemonic {
    "shr" | "abs" => [try x.to_i128()]
    "div" | "rem" | "min" | "max" | "lt" | "le" | "eq" => [try x.to_i128(), try y.to_i128()]
    else => []
  }

  Step { site, result: try value.to_i128(), used, samples_read: @samples_read }
}

fn State.narrow(self, line: Line, number: Integer) -> Integer {
  if @is_wrapping { line.wrap(number) } else { number }
}

fn State.value(self, operand: Str) -> Integer {
  if operand.to_int() is some(number) { return integer(number) }
  @names.get(operand) else panic("every name is declared")
}

fn State.below(self, operand: Str, limit: Int) -> Size? {
  number = try @value(operand).to_int()
  if 0 <= number < limit { number } else { none }
}
