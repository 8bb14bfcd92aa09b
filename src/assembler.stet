// Turns a routine's source into a Routine.

import scan { Scanner }
import ./formats { Format }
import ./operations { Operation }
import ./routines { Action, Element, Instruction, Loop, Register, Routine }

pub data Mistake { line: Int, message: Text }
pub data NoInstructions {}

// In all of a routine's arrays together.
const max_elements = 16_777_216

const name_bytes = ascii_set_where(c => c.is_letter() or c.is_digit() or c == '_')
const number_bytes = ascii_set_where(c => c.is_letter() or c.is_digit() or c is '-' | '+')

pub fn assemble(source: Str) -> Routine fails Mistake | NoInstructions {
  // A routine that does nothing would pass as clean.
  claim if succeeds { not result.instructions.is_empty() }

  // However they're declared, its arrays are within the limit.
  claim if succeeds { result.arrays.sum(array => array.size) <= 16_777_216 }

  var assembler = Assembler {}
  for index, line in source.lines() {
    assembler.line = index + 1
    if line.trim().has('\r') {
      fail Mistake { line: index + 1, message: "a line has to end in LF or CR LF" }
    }

    (code, _) = line.cut('#')
    if code.is_blank() { continue }

    var words = scan.new(code)
    assembler.statement(edit words) catch e { fail Mistake { line: index + 1, message: e.message } }
  }

  if assembler.open_loops.last() is some(open) {
    fail Mistake { line: open.line, message: "this `repeat` has no `end`" }
  }

  if assembler.routine.instructions.is_empty() { fail NoInstructions {} }
  assembler.routine
}

// Reads a decimal number, or a hexadecimal one after 0x, that fits in an s64 or a u64.
pub fn parse_number(word: [u8]) -> i128? {
  is_negative = word.starts_with("-")
  digits = if is_negative or word.starts_with("+") { word[1..] } else { word }
  magnitude = try parse_magnitude(digits)
  if is_negative { i128(try Int.of(-i128(magnitude))) } else { i128(magnitude) }
}

fn parse_magnitude(digits: [u8]) -> u64? {
  hex = digits.strip_prefix("0x") else return digits.to_u64()
  if hex.is_empty() { return none }
  var number = u64(0)
  for digit in hex {
    number = (try number.checked_mul(16)) | u64(try digit.to_digit(16))
  }

  number
}

type OpenLoop { repeat: Loop, counter_name: Text?, line: Int }

type Assembler {
  routine: Routine = Routine {},
  line: Int = 0,
  registers: Map<Text, Register> = Map(),
  arrays: Map<Text, Size> = Map(),
  elements: Size = 0,
  open_loops: List<OpenLoop> = [],
}
  claim @elements == @routine.arrays.sum(array => array.size) and @elements <= max_elements

fn Assembler.statement(edit self, edit words: Scanner) {
  first = read_name(edit words)
  if words.eat_token("=") {
    @assignment(first, edit words)
  } else {
    match first {
      "var" => @declare_variable(edit words)
      "array" => @declare_array(edit words)
      "repeat" => @begin_loop(edit words)
      "end" => @end_loop(words)
      "store" => {
        format = read_format(edit words)
        to = @element(edit words)
        from = @next_operand(edit words)
        @add_instruction(:store(to, from), format, words)
      }
      "out" => {
        format = read_format(edit words)
        from = @operand(edit words)
        @add_instruction(:output(from), format, words)
      }
      else => fail words.error("expected `=` after `{first}`")
    }
  }

  if words.skip_to_token() is not none { fail words.error("unexpected `{words.rest.trim()}`") }
}

fn Assembler.declare_variable(edit self, edit words: Scanner) {
  name = @read_new_name(edit words)
  words.expect_token("=")
  register = @new_register(read_number(edit words))
  @registers[name] = register
}

fn Assembler.declare_array(edit self, edit words: Scanner) {
  name = read_name(edit words)
  if @arrays.has(name) { fail words.error("there's already an array named `{name}`") }
  var numbers = List<i128>()
  if words.eat_token("[") {
    size = read_number(edit words)
    @check_room(size, words)
    numbers.grow_by(to_count(size, words), 0)
    words.expect_token("]")
  } else {
    words.expect_token("=")
    loop {
      number = read_number(edit words)
      @check_room(numbers.size + 1, words)
      numbers.push(number)
      if not words.eat_token(",") { break }
    }
  }

  @arrays[name] = @routine.arrays.size
  @elements += numbers.size
  @routine.arrays.push(numbers)
}

fn Assembler.check_room(self, array_size: i128, words: Scanner) {
  if array_size > max_elements - @elements {
    fail words.error(
      "a routine's arrays may have up to {max_elements.with_commas()} elements in all"
    )
  }
}

fn Assembler.begin_loop(edit self, edit words: Scanner) {
  count = to_count(read_number(edit words), words)
  counter = @new_register(0)
  counter_name = if words.eat_keyword("as", name_bytes) {
    some(@read_new_name(edit words))
  } else {
    none
  }

  if counter_name is some(name) { @registers[name] = counter }
  repeat = Loop { counter, count, start: @routine.instructions.size }
  @open_loops.push(OpenLoop { repeat, counter_name, line: @line })
}

fn Assembler.end_loop(edit self, words: Scanner) {
  open = @open_loops.pop() else fail words.error("this `end` has no `repeat`")
  size = @routine.instructions.size
  if open.repeat.start == size { fail words.error("the loop has no instructions") }
  @routine.instructions[size - 1].ends.push(open.repeat)
  if open.counter_name is some(name) { _ = @registers.swap_remove(name) }
}

fn Assembler.read_new_name(self, edit words: Scanner) -> Text {
  name = read_name(edit words)
  if @registers.has(name) { fail words.error("`{name}` already has a value") }
  name
}

// The target is looked up after the operands, so that `x = add s8 x, 1` needs an earlier x.
fn Assembler.assignment(edit self, name: Str, edit words: Scanner) {
  if @open_loops.any(open => open.counter_name == name) {
    fail words.error("`{name}` counts a loop, so it can't be assigned")
  }

  mnemonic = read_name(edit words)
  format = read_format(edit words)
  action: Action = match mnemonic {
    "in" => :input(@target(name))
    "load" => {
      from = @element(edit words)
      :load(@target(name), from)
    }
    "select" => {
      condition = @operand(edit words)
      if_nonzero = @next_operand(edit words)
      if_zero = @next_operand(edit words)
      :select(@target(name), condition, if_nonzero, if_zero)
    }
    else => {
      operation = Operation.all.first_where(each => each.mnemonic == mnemonic)
        else fail words.error("`{mnemonic}` isn't an operation")
      a = @operand(edit words)
      b = if operation.operand_count == 2 { @next_operand(edit words) } else { a }
      :compute(@target(name), operation, a, b)
    }
  }

  @add_instruction(action, format, words)
}

fn Assembler.add_instruction(edit self, action: Action, written: WrittenFormat, words: Scanner) {
  @routine.instructions.push(Instruction {
    action,
    format: written.format,
    is_pinned: written.is_pinned,
    line: @line,
    format_columns: written.columns,
    text: words.text.words().list().join(" "),
  })
}

fn Assembler.new_register(edit self, initial: i128) -> Register {
  @routine.registers.push(initial)
  @routine.registers.size - 1
}

fn Assembler.target(edit self, name: Str) -> Register {
  if @registers.get(name) is some(register) { return register }
  register = @new_register(0)
  @registers[name] = register
  register
}

fn Assembler.operand(edit self, edit words: Scanner) -> Register {
  if words.skip_to_token() is some('0'..='9' | '-' | '+') {
    return @new_register(read_number(edit words))
  }

  name = read_name(edit words)
  @registers.get(name) else fail words.error("`{name}` has no value yet")
}

fn Assembler.next_operand(edit self, edit words: Scanner) -> Register {
  words.expect_token(",")
  @operand(edit words)
}

fn Assembler.element(edit self, edit words: Scanner) -> Element {
  name = read_name(edit words)
  array = @arrays.get(name) else fail words.error("there's no array named `{name}`")
  words.expect_token("[")
  index = @operand(edit words)
  words.expect_token("]")
  Element { array, index }
}

fn read_name(edit words: Scanner) -> Text {
  name = words.eat_word(name_bytes)
  if name.is_empty() or name[0].is_digit() { fail words.error("expected a name") }
  name
}

type WrittenFormat { format: Format, columns: (Size, Size), is_pinned: Bool }

fn read_format(edit words: Scanner) -> WrittenFormat {
  word = words.eat_word(name_bytes)
  format =
    Format.parse(word) else fail words.error("expected a format, from s1 to s64 or from u1 to u64")
  columns = (words.offset() - word.size, words.offset())
  WrittenFormat { format, columns, is_pinned: words.eat("!") }
}

fn read_number(edit words: Scanner) -> i128 {
  parse_number(words.eat_word(number_bytes))
    else fail words.error("expected an integer of up to 64 bits")
}

fn to_count(count: i128, words: Scanner) -> Size {
  if not 1 <= count <= u32.max_value() {
    fail words.error("expected a positive count of up to 32 bits")
  }

  Size(count)
}
