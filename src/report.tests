import ./runs { run }

fn report_of(source: Str, samples: [i128]) -> Text {
  ran = run(source, samples)
  render(ran.routine, ran.machine)
}

test "a whole report, worked by hand" {
  source = """
    x = in s8
    y = shl s8 x, 2
    y = or s8 y, 1
    half = shr s8 y, 1
    out s8 half
    z = add u4 x, 4
    """
  expect report_of(source, [-4, 50, 3]) == """
    3 samples, 3 outputs, 1 wrong.

    line  instruction          results  operands      bits  signed  unsigned  overflows  verdict
       1  x = in s8             -4..50            ssxxxxxx      s7         -          0
       2  y = shl s8 x, 2     -16..200            xxxxxx00      s9         -          1  damage
       3  y = or s8 y, 1      -15..201            xxxxxx01      s9         -          1  contributes
       4  half = shr s8 y, 1   -8..100  -15..201  sxxxxxx0      s9         -          1  contributes
       5  out s8 half          -8..100            sxxxxxx0      s8         -          0
       6  z = add u4 x, 4        0..54                0xxx      s7        u6          1  harmless

    1 wrong output at line 5 (out s8 half).
      Output 2 is -28, and should be 100.
      Its first overflow was at line 2 (y = shl s8 x, 2) after 2 samples.

    bits: 0 always zero, 1 always one, s the sign or a copy of it, x varies
    harmless: its wraparound never changed a result that used it
    contributes: it fed a wrong output or a trap, along with an earlier overflow
    damage: it was the first overflow behind a wrong output or a trap

    """
}

test "an instruction that never ran has no suggestion" {
  lines = report_of("x = in s2\ny = in s2", [1]).lines().map(line => line.words().list().join(" "))
  expect lines[1] == "The samples ran out partway through the routine, at line 2 (y = in s2)."
  expect lines[5] == "2 y = in s2 none - - 0"
}

test "a trap is traced like a wrong output" {
  expect report_of("x = in u8\nx = div u8 1, x", [256]).starts_with("""
    1 sample, 0 outputs, 0 wrong.
    Stopped at line 2 (x = div u8 1, x) after 1 sample: division by zero.
      Its first overflow was at line 1 (x = in u8) after 1 sample.
    """)
}

test "the report of a copy that's subtracted and added back" {
  source = "a = in s8\nb = mov s8 a\nc = sub s16 a, b\nd = add s16 c, b\nout s16 d\n"
  expect report_of(source, [280]) == """
    1 sample, 1 output, 1 wrong.

    line  instruction       results  operands              bits  signed  unsigned  overflows  verdict
       1  a = in s8             280                    00011000     s10        u9          1  damage
       2  b = mov s8 a          280                    00011000     s10        u9          1  harmless
       3  c = sub s16 a, b        0            0000000000000000      s1        u1          0
       4  d = add s16 c, b      280            0000000100011000     s10        u9          0
       5  out s16 d             280            0000000100011000     s10        u9          0

    1 wrong output at line 5 (out s16 d).
      Output 1 is 24, and should be 280.
      Its first overflow was at line 1 (a = in s8) after 1 sample.

    bits: 0 always zero, 1 always one, s the sign or a copy of it, x varies
    harmless: its wraparound never changed a result that used it
    damage: it was the first overflow behind a wrong output or a trap

    """
}
