// These tests run the real main on a simulated machine.

import tasks
import server/scenarios { CommandResult, run_command, start_command, write_file }

const mean =
  "a = in s8\nb = in s8\nsum = add s8 a, b  # too narrow\nmean = shr s8 sum, 1\nout s16 mean\n"

const square =
  "x = in s8\nbig = shl s64 x, 56\nback = shr s64 big, 56\nsq = mul u8 back, back\nout u32 sq\n"

fn with_tool(scene: fn()) {
  scenarios.run(
    main,
    autostart: false,
    files: [
      ("mean", mean),
      ("square", square),
      ("phase", "x = in u8\nx = and u8 x, 3\nout u8 x\n"),
      ("count", "repeat 3 as i\nout u1 i\nend"),
      ("invert", "x = in u8\nx = div u8 100, x\nout u8 x"),
      ("typo", "x = in s8\nout s8 y"),
      ("pair", "a = in s8\nb = in s8\nout s8 a\nout s8 b\n"),
      ("empty", ""),
      ("declarations", "# A filter.\nvar sum = 0\narray taps = 1, 2, 1\n"),
      ("crowded", "array taps = 1, 2, 1\narray history[16777214]\nx = in s8\nout s8 x\n"),
      ("huge", "array t[4294967295]\nx = in s8\nout s8 x\n"),
      ("quiet", "10 20\n-4 -8"),
    ],
    scene,
  )
}

test "the exit code says whether an output was wrong" with scenarios {
  with_tool(() => {
    right = run_command("profile mean quiet")
    expect right.exit_code == 0 and right.stdout.starts_with("4 samples, 2 outputs, 0 wrong.\n\n")
    wrong = run_command("profile mean", input: "100 100")
    expect wrong.exit_code == 1 and wrong.stdout.contains("first overflow was at line 3")
  })
}

test "run prints the machine's outputs beside the exact ones" with scenarios {
  with_tool(() => {
    expect run_command("run mean quiet") == CommandResult { stdout: "15 15\n-6 -6\n" }
    expect run_command("run mean - --raw s8", input: "dd")
      == CommandResult { exit_code: 1, stdout: "-28 100\n" }
  })
}

test "a byte-order mark is skipped in text, and is data in a raw recording" with scenarios {
  with_tool(() => {
    expect run_command("run mean", input: "\u{feff}2,4") == CommandResult { stdout: "3 3\n" }
    expect run_command("run mean --raw s8", input: "\u{feff}")
      == CommandResult { stdout: "-43 -43\n" }
  })
}

test "a routine with no input runs once" with scenarios {
  with_tool(() => {
    expect run_command("run count") == CommandResult { exit_code: 1, stdout: "0 0\n1 1\n0 2\n" }
  })
}

test "a trap keeps what came before it" with scenarios {
  with_tool(() => {
    expect run_command("run invert", input: "5 0 1") == CommandResult {
      exit_code: 3,
      stdout: "20 20\n",
      stderr: "Stopped at line 2 (x = div u8 100, x) after 2 samples: division by zero.\n",
    }

    expect run_command("profile invert", input: "0").exit_code == 3
  })
}

test "a trap is reported though a later sample is bad" with scenarios {
  with_tool(() => {
    expect run_command("profile invert", input: "5 0 x\n")
      == run_command("profile invert", input: "5 0\n")
  })
}

test "a run ends the same way wherever its input pauses" with scenarios {
  input = "5 20 {each("4", "0", "x", ",")} {each("4", "0", "x", ",")}\n"
  pause = each(1..input.size)
  with_tool(() => {
    whole = run_command("run invert", input: input)
    paused = start_command("run invert")
    paused.type_text(input[..pause])
    _ = tasks.sleep(1s)
    paused.type_text(input[pause..])
    paused.close_input()
    expect paused.wait_for_exit(1s) == whole.exit_code
    expect paused.stdout() == whole.stdout and paused.stderr() == whole.stderr
  })
}

test "resize prints a whole routine or nothing" with scenarios {
  with_tool(() => {
    expect run_command("resize invert", input: "5 20")
      == CommandResult { stdout: "x = in u5\nx = div u7 100, x\nout u5 x" }
    expect run_command("resize invert", input: "5 0")
      is CommandResult { exit_code: 3, stdout: "", .. }
    expect run_command("resize mean", input: "1")
      == CommandResult { exit_code: 3, stderr: "rangeprof: can't resize line 2: it never ran\n" }
  })
}

test "resize leaves headroom if it's asked to" with scenarios {
  with_tool(() => {
    expect run_command("resize square --guard 2", input: "-50 12 63\n") == CommandResult {
      stdout: "x = in s9\nbig = shl s64 x, 56\nback = shr s64 big, 56\nsq = mul u14 back, back\nout u14 sq\n",
    }

    expect run_command("resize mean quiet --guard 0") == run_command("resize mean quiet")
    expect run_command("resize mean quiet --guard 63").stdout.count("s64") == 5
  })
}

test "narrow prints a whole routine or nothing" with scenarios {
  with_tool(() => {
    expect run_command("narrow phase", input: "255")
      == CommandResult { stdout: "x = in u2\nx = and u2 x, 3\nout u2 x\n" }
    expect run_command("narrow phase - --raw u8 --guard 1", input: "g")
      == CommandResult { stdout: "x = in u3\nx = and u3 x, 3\nout u3 x\n" }
    expect run_command("narrow count") == CommandResult { stdout: "repeat 3 as i\nout u2 i\nend" }
    expect run_command("narrow mean", input: "1")
      == CommandResult { exit_code: 3, stderr: "rangeprof: can't narrow line 2: it never ran\n" }
  })
}

test "narrow explains its widths if it's asked to, and no other command does" with scenarios {
  with_tool(() => {
    expect run_command("narrow phase --explain --guard 1", input: "255") == CommandResult {
      stdout: "line 1: u8 -> u3, may wrap, set by line 2\nline 2: u8 -> u3, full\nline 3: u8 -> u3, full\ntotal: 24 -> 9 bits\n",
    }

    expect run_command("narrow mean --explain", input: "1")
      == run_command("narrow mean", input: "1")
    refused = run_command("{each("profile", "run", "resize")} mean quiet --explain")
    expect refused.exit_code == 2 and refused.stdout == "" and refused.stderr.contains("--explain")
  })
}

test "narrow refuses a trap as resize does, even one that wraparound caused" with scenarios {
  input = each("5 0", "5 256")
  with_tool(() => {
    refused = run_command("narrow invert", input: input)
    expect refused is CommandResult { exit_code: 3, stdout: "", .. }
    expect refused == run_command("resize invert", input: input)
  })
}

test "only profile names a trap's first overflow once more than 32 lines have overflowed"
    with scenarios {
  lines = each(32, 33)
  with_tool(() => {
    copies = "y = mov u1 2\n".repeat(lines - 1)
    write_file("copies", "{copies}x = in u8\nx = div u16 1, x")
    stop = "Stopped at line {lines + 1} (x = div u16 1, x) after 1 sample: division by zero.\n"
    traced = CommandResult {
      exit_code: 3,
      stderr: "{stop}  Its first overflow was at line {lines} (x = in u8) after 1 sample.\n",
    }

    untraced = CommandResult {
      exit_code: 3,
      stderr: "{stop}  An overflow caused it, which `profile` can trace.\n",
    }

    expect run_command("profile copies", input: "256").stdout.contains(traced.stderr)
    for command in ["run", "resize", "narrow"] {
      expect run_command("{command} copies", input: "256")
        == if lines == 32 { traced } else { untraced }
    }
  })
}

test "profile and run treat a pinned line like any other" with scenarios {
  with_tool(() => {
    write_file(
      "pinned",
      "a = in s8!\nb = in s8!\nsum = add s8 a, b\nmean = shr s8 sum, 1\nout s16! mean\n",
    )

    input = "10 20 90 70\n"
    expect run_command("run pinned", input: input) == run_command("run mean", input: input)
    expect run_command("profile pinned", input: input) == CommandResult {
      exit_code: 1,
      stdout: """
        4 samples, 2 outputs, 1 wrong.

        line  instruction           results  operands              bits  signed  unsigned  overflows  verdict
           1  a = in s8!             10..90                    0x0x1010      s8        u7          0
           2  b = in s8!             20..70                    0x0x01x0      s8        u7          0
           3  sum = add s8 a, b     30..160                    x0xxxxx0      s9        u8          1  damage
           4  mean = shr s8 sum, 1   15..80   30..160          0x0xxxxx      s9        u8          1  contributes
           5  out s16! mean          15..80            000000000x0xxxxx      s8        u7          0

        1 wrong output at line 5 (out s16! mean).
          Output 2 is -48, and should be 80.
          Its first overflow was at line 3 (sum = add s8 a, b) after 4 samples.

        bits: 0 always zero, 1 always one, s the sign or a copy of it, x varies
        contributes: it fed a wrong output or a trap, along with an earlier overflow
        damage: it was the first overflow behind a wrong output or a trap

        """,
    }
  })
}

test "a pin that would make an output wrong is refused" with scenarios {
  with_tool(() => {
    write_file("tight", mean.replace("add s8", "add s8!"))
    expect run_command("resize tight", input: "90 70") == CommandResult {
      exit_code: 3,
      stderr: "rangeprof: can't resize line 3: its pinned format doesn't hold its values\n",
    }

    expect run_command("narrow tight", input: "90 70") == CommandResult {
      exit_code: 3,
      stderr: "rangeprof: can't narrow line 3: its pinned format wraps, and a wider line reads it\n",
    }
  })
}

test "a mark with a space before it is a mistake" with scenarios {
  with_tool(() => {
    write_file("spaced", "x = in s8!\nout s16 ! x\n")
    expect run_command("narrow spaced", input: "5\n") == refusal("spaced: line 2: expected a name")
  })
}

test "a guard is from 0 to 63, and only for a command that sets widths" with scenarios {
  arguments = each(
    "{each("resize", "narrow")} mean quiet --guard {each("64", "-1", "1.5", "x", "")}",
    "{each("profile", "run")} mean quiet --guard 0",
  )

  with_tool(() => {
    refused = run_command(arguments.trim())
    expect refused.exit_code == 2 and refused.stdout == "" and refused.stderr.contains("--guard")
  })
}

fn refusal(message: Str) -> CommandResult {
  CommandResult { exit_code: 2, stderr: "rangeprof: {message}\n" }
}

test "bad input is refused with no report" with scenarios {
  with_tool(() => {
    expect run_command("profile typo quiet") == refusal("typo: line 2: `y` has no value yet")
    expect run_command("profile mean", input: "1 2\nx")
      == refusal("samples: line 2: expected an integer of up to 64 bits")
    expect run_command("profile mean --raw s16le", input: "abc")
      == refusal("samples: the last sample is cut short")
    expect run_command("profile mean", input: "# empty") == refusal("there are no samples")
    expect run_command("profile count quiet")
      == refusal("samples were given, but the routine has no `in`")
    expect run_command("profile mean gone") == refusal("\"gone\": no such file or folder")
  })
}

test "an empty field is a bad sample, and the samples before it are run" with scenarios {
  with_tool(() => {
    refused = refusal("samples: line 2: empty field")
    expect run_command("profile pair", input: "1,100\n,101\n3,102\n4,103\n") == refused
    expect run_command("run pair", input: "1,100\n2, ,102\n4,103\n")
      == CommandResult { ..refused, stdout: "1 1\n100 100\n" }
  })
}

test "a comma may end a line, and commas in comments don't count" with scenarios {
  with_tool(() => {
    input = "# left,,right\r\n1, 100,  # ,,\r\n\r\n2 ,\t101,\r\n3,102,"
    expect run_command("run pair", input: input)
      == CommandResult { stdout: "1 1\n100 100\n2 2\n101 101\n3 3\n102 102\n" }
  })
}

test "a field that's skipped shifts the channels, and only profile shows a sign of it"
    with scenarios {
  input = each("1,#N/A\n2,102\n", "1\t\t\n2\t102\n", "1,\n2,102\n")
  with_tool(() => {
    expect run_command("run pair", input: input) == CommandResult { stdout: "1 1\n2 2\n" }
    expect run_command("profile pair", input: input).stdout.contains("ran out partway")
    (command, format) = each(("resize", "s8"), ("narrow", "s2"))
    expect run_command("{command} pair", input: input)
      == CommandResult { stdout: "a = in {format}\nb = in s3\nout s2 a\nout s3 b\n" }
  })
}

test "every command refuses a routine that has no instructions" with scenarios {
  (command, file) = (each("profile", "run", "resize", "narrow"), each("empty", "declarations"))
  with_tool(() => {
    refused = refusal("{file}: the routine has no instructions")
    expect run_command("{command} {file}", input: "1 2 3\n") == refused
    expect run_command("{command} {file} quiet") == refused
  })
}

test "a routine with no input doesn't wait for any" with scenarios {
  with_tool(() => { expect start_command("run count").wait_for_exit(1s) == 1 })
}

test "arrays that are too large are refused" with scenarios {
  with_tool(() => {
    message = "a routine's arrays may have up to 16,777,216 elements in all"
    expect run_command("profile crowded", input: "1\n") == refusal("crowded: line 2: {message}")
    expect run_command("run huge", input: "1\n") == refusal("huge: line 1: {message}")
  })
}

// Runs a command on a routine of its own, which is in the file `routine`.
fn expect_result(arguments: Str, routine: Str, input: Str, expected: CommandResult) {
  with_tool(() => {
    write_file("routine", routine)
    expect run_command(arguments, input: input) == expected
  })
}

test "errors that offset each other are remembered through a long quiet stretch" with scenarios {
  routine = """
    var c = 0
    a = in s8
    b = in s8
    c = add s16 c, a
    c = add s16 c, b
    a = mov s8 0
    b = mov s8 0
    repeat 100000
      c = neg s16 c
    end
    out s16 c
    """
  expect_result("profile routine", routine, "200 -200\n-200 0\n", CommandResult {
    exit_code: 1,
    stdout: """
      4 samples, 2 outputs, 1 wrong.

      line  instruction         results  operands              bits  signed  unsigned  overflows  verdict
         2  a = in s8         -200..200                    xxxx1000      s9         -          2  masked
         3  b = in s8           -200..0                    00xxx000      s9         -          1  damage
         4  c = add s16 c, a  -200..200            ssssssssxxxx1000      s9         -          0
         5  c = add s16 c, b    -200..0            ssssssss00xxx000      s9         -          0
         6  a = mov s8 0              0                    00000000      s1        u1          0
         7  b = mov s8 0              0                    00000000      s1        u1          0
         9  c = neg s16 c     -200..200            ssssssssxxxxx000      s9         -          0
        11  out s16 c           -200..0            ssssssss00xxx000      s9         -          0

      1 wrong output at line 11 (out s16 c).
        Output 2 is 56, and should be -200.
        Its first overflow was at line 3 (b = in s8) after 2 samples.

      bits: 0 always zero, 1 always one, s the sign or a copy of it, x varies
      masked: it corrupted a value, but no output
      damage: it was the first overflow behind a wrong output or a trap

      """,
  })
}

test "profile reports a trap's first overflow, and all that ran before it" with scenarios {
  routine = "x = in u8\ny = div u16 1000, x\nout u16 y\n"
  expect_result("profile routine", routine, "10 256 5\n", CommandResult {
    exit_code: 3,
    stdout: """
      2 samples, 1 output, 0 wrong.
      Stopped at line 2 (y = div u16 1000, x) after 2 samples: division by zero.
        Its first overflow was at line 1 (x = in u8) after 2 samples.

      line  instruction          results  operands              bits  signed  unsigned  overflows  verdict
         1  x = in u8            10..256                    0000x0x0     s10        u9          1  damage
         2  y = div u16 1000, x      100  10..1000  0000000001100100     s11       u10          0
         3  out u16 y                100            0000000001100100      s8        u7          0

      bits: 0 always zero, 1 always one, s the sign or a copy of it, x varies
      damage: it was the first overflow behind a wrong output or a trap

      """,
  })
}

test "run prints the outputs before a trap that it can't trace" with scenarios {
  overflows = "y = mov u1 2\n".repeat(32)
  routine = "one = mov u8 1\n{overflows}x = in u8\nx = div u16 1000, x\nout u16 x\n"
  expect_result("run routine", routine, "10 256 5\n", CommandResult {
    exit_code: 3,
    stdout: "100 100\n",
    stderr: """
      Stopped at line 35 (x = div u16 1000, x) after 2 samples: division by zero.
        An overflow caused it, which `profile` can trace.

      """,
  })
}

test "profile reports a wrapped index, and samples that ran out partway" with scenarios {
  routine = """
    array cells = 1, 2, 3
    i = in u1
    v = in u8
    store u8 cells[i], v
    x = load u8 cells[2]
    out u8 x
    """
  expect_result("profile routine", routine, "2 9\n1\n", CommandResult {
    exit_code: 1,
    stdout: """
      3 samples, 1 output, 1 wrong.
      The samples ran out partway through the routine, at line 3 (v = in u8).

      line  instruction           results  operands      bits  signed  unsigned  overflows  verdict
         2  i = in u1                1..2                   x      s3        u2          1  damage
         3  v = in u8                   9            00001001      s5        u4          0
         4  store u8 cells[i], v        9            00001001      s5        u4          0
         5  x = load u8 cells[2]        9            00001001      s5        u4          0
         6  out u8 x                    9            00001001      s5        u4          0

      1 wrong output at line 6 (out u8 x).
        Output 1 is 3, and should be 9.
        Its first overflow was at line 2 (i = in u1) after 1 sample.

      bits: 0 always zero, 1 always one, s the sign or a copy of it, x varies
      damage: it was the first overflow behind a wrong output or a trap

      """,
  })
}

const pinned_phase = "var p = 0\nx = in u8!\np = add u8! p, x\n"

test "narrow explains a pinned phase, whose wider reader masks off the lost bits" with scenarios {
  routine = "{pinned_phase}p = and s32 p, 0xff\nout u8 p\n"
  expect_result("narrow routine --guard 2 --explain", routine, "200 180 190\n", CommandResult {
    stdout: """
      line 2: u8 -> u8, pinned
      line 3: u8 -> u8, pinned
      line 4: s32 -> s10, may wrap, set by line 5
      line 5: u8 -> u10, full
      total: 56 -> 36 bits

      """,
  })
}

test "narrow refuses a pinned phase if a mask keeps a bit that it lost" with scenarios {
  routine = "{pinned_phase}p = and s32 p, 0x1ff\nout u16 p\n"
  expect_result("narrow routine", routine, "200 180 190\n", CommandResult {
    exit_code: 3,
    stderr: "rangeprof: can't narrow line 3: its pinned format wraps, and a wider line reads it\n",
  })
}

test "the raw samples before one that's cut short are run" with scenarios {
  routine = "x = in s16\ny = add s16 x, x\nout s16 y\n"
  expect_result("run routine --raw s16be", routine, "!#CDE", CommandResult {
    ..refusal("samples: the last sample is cut short"),
    stdout: "16966 16966\n-31096 34440\n",
  })
}

test "a routine with CR LF line endings runs on the extremes of 64 bits" with scenarios {
  routine = """
    x = in u64
    y = xor u64 x, 0xff
    out u64 y
    y = or u64 y, 1
    z = le u64 y, x
    out u1 z
    w = in s64
    q = div s64 w, -3
    out s64 q
    w = abs s64 w
    z = eq s64 w, 7
    out u1 z
    out s64 w

    """
  input = "18446744073709551615 -9223372036854775808\n0 -7\n"
  expect_result("run routine", routine.replace("\n", "\r\n"), input, CommandResult {
    exit_code: 1,
    stdout: """
      18446744073709551360 18446744073709551360
      1 1
      3074457345618258602 3074457345618258602
      0 0
      -9223372036854775808 9223372036854775808
      255 255
      0 0
      2 2
      1 1
      7 7

      """,
  })
}
