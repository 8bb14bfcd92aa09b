fn mistake(source: Str) -> Text {
  _ = assemble(source) catch Mistake(e) { return "{e.line}: {e.message}" }
  "none"
}

test "names and constants become registers" {
  routine = assemble("var sum = -5\r\n\n  x = in s8  # a sample\nsum=add\ts16 x,0x10\nout u4 sum")
  expect routine.registers == [-5, 0, 16]
  expect routine.instructions.map(each => each.action)
    == [:input(1), :compute(0, :add, 1, 2), :output(0)]
  expect routine.instructions.map(each => "{each.line} {each.format}: {each.text}")
    == ["3 s8: x = in s8", "4 s16: sum=add s16 x,0x10", "5 u4: out u4 sum"]
}

test "numbers run from the lowest s64 to the highest u64" {
  expect parse_number("-9223372036854775808") == i128(Int.min_value())
  expect parse_number(each("18446744073709551615", "0xFFFFffffFFFFffff")) == i128(u64.max_value())
  expect parse_number("+7") == 7
}

test "other words aren't numbers" {
  expect parse_number(
    each(
      "-9223372036854775809",
      "18446744073709551616",
      "0x10000000000000000",
      "",
      "-",
      "--1",
      "0x",
      "0xg",
      "1.5",
    )
  ) is none
}

test "a mistake is reported with its line" {
  expect mistake("\nx = add s8 x, 1") == "2: `x` has no value yet"
  expect mistake("x = frob s8 1") == "1: `frob` isn't an operation"
  expect mistake("x = in s65") == "1: expected a format, from s1 to s64 or from u1 to u64"
  expect mistake("x = add s8 1") == "1: expected `,`"
  expect mistake("x = neg s8 1, 2") == "1: unexpected `, 2`"
  expect mistake("add s8 1, 2") == "1: expected `=` after `add`"
  expect mistake("3 = in s8") == "1: expected a name"
  expect mistake("var x = y") == "1: expected an integer of up to 64 bits"
  expect mistake("x = in s8\nvar x = 1") == "2: `x` already has a value"
}

test "a mark right after any instruction's format pins it" {
  line = each(
    "x = in s8!",
    "x = add s8! 1, 2",
    "x = select s8! 1, 2, 3",
    "x = load s8! t[0]",
    "store s8! t[0], 1",
    "out s8! 1",
    "out s8!-1",
  )

  routine = assemble("array t[1]\n{line}# fixed!\nout s8 1  # not fixed!")
  expect routine.instructions.map(each => (each.text, each.is_pinned))
    == [("{line}", true), ("out s8 1", false)]
}

test "any other `!` is a mistake" {
  expect mistake(each("x = in s8 !", "x = in s8\t!", "x = in s8!!", "x = in s8! !", "out s8 1!"))
    == "1: unexpected `!`"
  expect mistake(each("out s8 ! 1", "out s8 !1", "out s8!! 1", "!x = in s8"))
    == "1: expected a name"
  expect mistake(each("x = in !s8", "x = in! s8", "x = in s!8", "x = in s65!"))
    == "1: expected a format, from s1 to s64 or from u1 to u64"
  expect mistake(each("var s8 = 1!", "array t[8]!", "repeat 8!")) == "1: unexpected `!`"
}

test "lines that end in a bare CR are refused, and never hidden in a comment" {
  expect mistake("{each("# gain", "out s8 1 # gain", "out s8 1")}\rout s8 300\r")
    == "1: a line has to end in LF or CR LF"
}

test "mistakes in arrays" {
  expect mistake("x = load s8 a[0]") == "1: there's no array named `a`"
  expect mistake("array a[2]\narray a = 1") == "2: there's already an array named `a`"
  expect mistake(each("array a[0]", "array a[-1]"))
    == "1: expected a positive count of up to 32 bits"
  expect mistake("array a = 1,") == "1: expected an integer of up to 64 bits"
}

const too_many = "a routine's arrays may have up to 16,777,216 elements in all"

test "an array is refused, however far past the limit it is" {
  expect mistake("array a[{each("16777217", "0x100000000", "0xffffffffffffffff")}]")
    == "1: {too_many}"
}

test "arrays of either form share the limit, and the one that passes it is the mistake" {
  small = each("array b[3]", "array b = 1, 2, 1")
  expect mistake("array a[16777213]\n{small}\nout s8 1") == "none"
  expect mistake("{small}\narray a[16777213]\nout s8 1") == "none"
  expect mistake("array a[16777214]\n{small}\narray c[1]") == "2: {too_many}"
  expect mistake("{small}\nout s8 1\narray a[16777214]") == "3: {too_many}"
}

test "a loop's count has its own limit" {
  expect mistake("repeat 0xffffffff\nout s8 1\nend") == "none"
  expect mistake("repeat {each("0", "0x100000000")}")
    == "1: expected a positive count of up to 32 bits"
}

test "mistakes in loops" {
  expect mistake("repeat 2\nout s8 1") == "1: this `repeat` has no `end`"
  expect mistake("end") == "1: this `end` has no `repeat`"
  expect mistake("out s8 1\nrepeat 2\nend") == "3: the loop has no instructions"
  expect mistake("repeat 2 as i\ni = in s8") == "2: `i` counts a loop, so it can't be assigned"
  expect mistake("repeat 2 as i\nrepeat 2 as i") == "2: `i` already has a value"
  expect mistake("repeat 2 as i\nout s8 i\nend\nout s8 i") == "4: `i` has no value yet"
}
