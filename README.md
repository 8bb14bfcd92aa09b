# rangeprof

rangeprof is a command for engineers who want narrower integer arithmetic without corrupting their
signals. You give it a small routine, such as a filter, and a recording of samples. It runs the
routine on an invented machine, and keeps an exact 128-bit *shadow* beside every value. It then tells
you how many bits each line really uses, which overflows were harmless, and which made an output
wrong. It can also rewrite the routine with widths that suit the recording.

## From a profile to a narrower routine

Build the program from the top of this project:

    stet build -o tmp/rangeprof

The routine `examples/mean.fx` takes a baseline from the sum of each pair of samples, and also finds
their mean. Each line has a *format*, such as `s8` for a signed number of 8 bits.

**First, profile the routine** on the three pairs in `examples/pairs.txt`.

```console
$ tmp/rangeprof profile examples/mean.fx examples/pairs.txt
6 samples, 6 outputs, 1 wrong.

line  instruction              results  operands              bits  signed  unsigned  overflows  verdict
   2  a = in s8                 -4..90                    sxxx1xx0      s8         -          0
   3  b = in s8                  8..70                    0x0xxxx0      s8        u7          0
   4  sum = add s8 a, b         4..160                    x0xxxxx0      s9        u8          1  harmless
   5  level = sub s8 sum, 100  -96..60                    s01xxxx0      s8         -          0
   6  out s8 level             -96..60                    s01xxxx0      s8         -          0
   7  both = add s8 a, b        4..160                    x0xxxxx0      s9        u8          1  damage
   8  mean = shr s8 both, 1      2..80    4..160          0x0xxxxx      s9        u8          1  contributes
   9  out s16 mean               2..80            000000000x0xxxxx      s8        u7          0

1 wrong output at line 9 (out s16 mean).
  Output 4 is -48, and should be 80.
  Its first overflow was at line 7 (both = add s8 a, b) after 4 samples.

bits: 0 always zero, 1 always one, s the sign or a copy of it, x varies
harmless: its wraparound never changed a result that used it
contributes: it fed a wrong output or a trap, along with an earlier overflow
damage: it was the first overflow behind a wrong output or a trap
```

Lines 4 and 7 overflow in the same way, because 90 + 70 doesn't fit in `s8`. The first comes back
into range on the next line, so it's harmless. The second is halved while it's wrapped, so it spoils
an output. [The report](#the-report) explains each column.

**Next, narrow it.** Each line gets only the bits that the outputs need. Lines 7 and 8 gain the bit
that they lacked, line 9 loses eight, and line 4 is left to wrap.

```console
$ tmp/rangeprof narrow examples/mean.fx examples/pairs.txt > tmp/narrowed.fx
$ cat tmp/narrowed.fx
# Removes a baseline from each pair of samples, and takes their mean.
a = in s8
b = in s8
sum = add s8 a, b
level = sub s8 sum, 100
out s8 level
both = add s9 a, b
mean = shr s9 both, 1
out s8 mean
```

**Then check the result.** `run` prints each output beside the exact one, and now they all agree.

```console
$ tmp/rangeprof run tmp/narrowed.fx examples/pairs.txt
-70 -70
15 15
60 60
80 80
-96 -96
2 2
$ tmp/rangeprof profile tmp/narrowed.fx examples/pairs.txt | grep wrong
6 samples, 6 outputs, 0 wrong.
```

The new widths are for the samples that you gave. A louder recording may need more bits, and
`--guard N` adds some.

## What is proved, and what is only tested

These things are proved, for every routine and every recording:
- A suggested width holds every value that was recorded at its line.
- An output is counted as wrong exactly when it differs from the shadow. Every wrong value has an
  overflow to blame, and no right one has.
- No line is blamed in a run that has no wrong output and doesn't stop at a trap, such as a division
  by zero.
- With the same guard, `narrow` never chooses a wider format than `resize`, the command that lets no
  result wrap. Neither chooses a new format for a line that you have [pinned](#pinning).

These things are only tested, mostly on random routines and against a separate, slow model:
- The machine computes what this page says it does.
- The lines that are blamed for a wrong output are the ones that are worth widening, within
  [four limits](#who-is-blamed).
- A resized or narrowed routine gives exact outputs on the same samples.
- Routines and samples are read correctly, and the results are printed correctly.

The [last section](#the-proofs-and-tests-in-full) has the whole list. To check it all, run
`stet prove --thorough`, and then `stet test --thorough --scripts`. The rest of this page gives the
fine points.

## Commands

    rangeprof profile ROUTINE [SAMPLES]   # prints the report
    rangeprof run ROUTINE [SAMPLES]       # prints each output, and beside it the exact one
    rangeprof resize ROUTINE [SAMPLES]    # prints the routine with the suggested widths
    rangeprof narrow ROUTINE [SAMPLES]    # prints it as narrow as harmless wraparound allows

`resize` makes every line hold its own results, so it also widens integrators whose wraparound is
harmless. `resize` and `narrow` take `--guard N`, from 0 to 63, as headroom for a louder recording.
It adds N bits to each format that the samples need, stopping at 64. Neither changes a
[pinned](#pinning) line.

**Both commands assume hardware that wraps, and not hardware that saturates.** On `1000 997`, `resize`
turns `d = sub s16 a, b` into `sub s3`. That's exact only because its operands wrap into `s3`. If they
saturated, the result would be 0 and not 3.

| Exit code | Meaning |
|-|-|
| 0 | No output was wrong, or the routine was resized or narrowed |
| 1 | An output was wrong |
| 2 | The command line, the routine or the samples couldn't be read, or output couldn't be written |
| 3 | A trap stopped the run, or `resize` or `narrow` couldn't size an instruction |
| 141 | Whatever was reading the output closed it, as `head` does |

## Samples

Samples are integers, with white space or commas between them and comments after `#`. They come
from standard input if there's no file. A comma must follow a sample on its own line. Any other, as
in `1,,2` or `,101`, marks an empty field, which is a bad sample. One comma may follow a line's last
sample.

For a binary recording, add `--raw` and one of `s8`, `u8`, `s16le`, `s16be`, `u16le`, `u16be`,
`s32le`, `s32be`, `u32le` and `u32be`:

    head -c 65536 /dev/urandom | tmp/rangeprof profile examples/cic.fx --raw s8
    head -c 65536 /dev/urandom | tmp/rangeprof resize examples/power.fx --raw s8

**Some mistakes in a recording go unnoticed:**
- A spreadsheet's `#N/A` starts a comment, so the rest of its row is lost. An empty field between tabs
  is skipped, and so is a line's missing last field. Each of those shifts interleaved channels.
- The one sign of such a shift may be that the samples ran out partway through the routine. Only
  `profile` says so, so run it before you resize or narrow.
- `1,234` is two samples, 1 and 234.
- `--raw` reads every byte as data, so a WAV file's header becomes samples.

## The report

- The **results** and **bits** describe the exact values, which the routine computes if nothing wraps.
- The **operands** are the range of those that an instruction needs whole, as `shr` does.
- The **signed** and **unsigned** columns give the narrowest formats that hold both ranges. They hold
  the data that you gave, and other data may need more.
- The **overflows** are how many times the instruction's own format didn't hold an exact value.
- The **verdict** says what came of those overflows, by the rules in [Who is blamed](#who-is-blamed).

## Narrowing

`narrow` changes only formats, as `resize` does, but lets a line wrap where nothing needs the lost
bits. Here it's given a quiet signal for the CIC filter:

    yes '20 -7 13' | head -n 100000 > tmp/quiet.txt
    tmp/rangeprof narrow examples/cic.fx tmp/quiet.txt

```text
…
repeat 16
  x = in s6
  first = add s13 first, x
  second = add s13 second, first
end

step = sub s13 second, last_second
last_second = mov s13 second
y = sub s13 step, last_step
last_step = mov s13 step
out s13 y
```

On the same samples, `resize` takes the integrators to s23 and s40. With `--explain`, `narrow` says
instead which lines must be built to wrap, and which line sets their width:

```text
line 9: s8 -> s6, full
line 10: s16 -> s13, may wrap, set by line 16
line 11: s16 -> s13, may wrap, set by line 16
line 14: s16 -> s13, may wrap, set by line 16
line 15: s16 -> s13, may wrap, set by line 16
line 16: s16 -> s13, full
line 17: s16 -> s13, may wrap, set by line 16
line 18: s16 -> s13, full
total: 120 -> 97 bits
```

- A line's *full* format is the one that `resize` would give it, with the same guard.
- Its *readers* are the lines that can read its result before its name is assigned again, counting
  later turns and passes, whether or not the samples got that far. Every `load` from an array reads
  every `store` to it.
- `out`, `abs`, `min`, `max`, `shr`, `div`, `rem`, `lt`, `le` and `eq` get their full formats. So
  does a line whose result can be read as an index, a shift count or a condition.
- Any other line keeps its sign, and gets the new width of its widest reader, or 1 bit if it has
  none. If its full format is no wider than that, it gets that instead. Lines that feed one another
  get the least widths that satisfy this.
- To find what *sets* a line's width, `--explain` follows its readers of the same width, and theirs,
  stopping at each full line. It names the first of those in the file. With none, the line is `unused`.

Wrong outputs don't stop `narrow`, so a line may come out wider than it was. It refuses a trap, a
line that never ran, a line that has to be full but needs more than 64 bits, and a pin that's too
narrow. A value that may wrap still has to fit the 128-bit shadow, so mask one that keeps
multiplying, such as a hash.

**Prefer `resize`** if something outside the routine reads its intermediate values, or if you're
still editing it. A narrowed line keeps only the bits that its present readers need, and an unused
one keeps just one. Either way, the widths are for the samples that you gave, and a louder recording
can outgrow the full lines.

## Pinning

If your hardware fixes a format, *pin* the instruction by writing `!` right after it, with no space:

    x = in s8!
    term = mul s18! past, tap
    out s16! y

`resize` and `narrow` leave a pinned line as it's written, with no guard, and size the others around
it. As a reader it counts at its written width, even if nothing reads its own result. `--explain`
gives it a row such as `line 9: s8 -> s8, pinned`, and it sets other lines' widths as a full line
does. `profile` and `run` treat it like any other line, so the report still suggests widths for it.

A pin can be too narrow for the samples, or have the wrong sign. If it doesn't hold its line's values:
- `resize` refuses the line, since it leaves no overflow.
- `narrow` lets it wrap, unless it has to be full or has a wider reader, and then refuses it. A reader
  can be wider just because of `--guard`. A wider `and` is fine if its constant masks off the lost bits.

A pinned line that never ran is refused too.

## The machine

A routine runs from top to bottom, again and again, until the samples run out. One with no `in` runs
once, without reading standard input. One with no instructions is refused, and comments, `var` and
`array` aren't instructions.

Every instruction has a format F, from `s1` to `s64` or from `u1` to `u64`. It wraps its
operands into F, computes, and wraps the result into F. Indexes, shift counts and conditions are
read as they are. An operand is a name, or a number such as `-12` or `0xff`. Names keep their
values from one pass to the next, and `#` starts a comment.

| Statement | Meaning |
|-|-|
| `var x = 5` | Gives x a starting value. Only needed if x is read before it's assigned |
| `array t = 1, -2, 3` or `array t[8]` | An array of those numbers, or of zeros |
| `repeat 8` … `end` | A loop. With `repeat 8 as i`, i counts from 0 |
| `x = in F` and `out F a` | Read the next sample, and write an output |
| `x = load F t[i]` and `store F t[i], a` | Read and write an element |
| `x = select F c, a, b` | a if c isn't zero, and otherwise b |
| `x = mov F a`, and `neg`, `abs` | A copy, a negation or a magnitude |
| `x = add F a, b`, and `sub`, `mul`, `and`, `or`, `xor`, `min`, `max` | As usual |
| `x = shl F a, n`, and `shr` | Shifts by 0 to 63 bits. `shr` rounds down |
| `x = div F a, b`, and `rem` | Division, which rounds toward zero |
| `x = lt F a, b`, and `le`, `eq` | 1 if a < b, a ≤ b or a = b, and otherwise 0 |

All of a routine's arrays together, in either form, may have up to 16,777,216 elements.

Wraparound can still cancel after `mov`, `neg`, `add`, `sub`, `mul`, `and`, `or`, `xor`, `shl`,
`select`, `load` and `store`. A wrapped value is *used* when it's widened, when it's an index, a
shift count or a condition, and by every other instruction. If a value is meant to wrap, as a phase
is, mask it with `and`, which wraps the shadow too.

A division by zero, an index or a shift count out of range, and an exact value that outgrows the
shadow are *traps*. The run stops, and the report covers what came before. If an overflow caused the
trap, `profile` names it. So do `run`, `resize` and `narrow`, unless more than 32 lines have overflowed.

## Who is blamed

Each line's part of an error is followed on its own, through sums, differences, negations, copies,
arrays and `select`, and through products and left shifts by a right value. Once that part has
canceled, the line isn't blamed, even if another line's error keeps the value wrong. The same goes
for an error that was widened, squared or otherwise used, and then added and taken away again.
The order makes no difference: neither `(a + b) - b` nor `(a - b) + b` blames the line that makes b,
even if b is a narrow copy of a.

A line's error is also followed on its own through `shr`, if the count n is right and the error is a
whole multiple of 2^n. So a CIC filter that drops low bits between its stages doesn't blame its
integrators for a clipped sample. They're `masked`, since the shift uses them while they're wrapped.

The errors that remain share the blame, and the earliest is first. A line that's too narrow for a
wrong value that passes through it contributes. A line whose overflows reach no wrong output and no
trap is `harmless`, or `masked` if it corrupted a value on the way.

There are four limits:
- Errors from two lines that any other step mixes may go on sharing the blame, as after a division of
  their sum, or a right shift that neither passes whole. Taking away the whole result clears them, but
  taking away one of them doesn't.
- Where one line has overflowed into a running sum more than once, its error may be dated and ranked
  by the earliest of those.
- A value isn't subtracted whole by a line that's too narrow for its error. Its own line may then
  still be blamed, mostly when it's added back in a wider format or in a sum that overflows.
- An error that came back into range or was taken away is remembered, in case a wrong copy is added or
  subtracted later. A long quiet stretch, in which every value is right, may forget such canceled
  errors. That can change how a later burst is judged or dated. Two lines' errors that offset each
  other are remembered all the same.

Verdicts are about the routine as it's written. Widening one line can uncover an error that it had
discarded or offset, so profile again after a change.

## Speed and memory

Expect some 50 to 80 million instructions a second, or about 5 million when nearly every value is
wrapped. A value with errors from many lines is slower still for `profile`: a sum that 128 lines keep
overflowing into ran at 250,000. The other commands stop telling lines' errors apart once more than
32 have overflowed.

Once nothing is wrapped or wrong, a run goes at about its quiet speed again. But two lines' errors
that were widened and then offset each other are still remembered. An instruction that scales or
combines such values, rather than adding to one or copying it, stays at about 5 million a second, or
less if it draws on more than eight of them.

A routine of 10,000 lines is narrowed on 100 samples in under 0.1 s. If nearly every line overflows,
expect about 1 s, or 6 s if they do so in dozens of different formats.

Samples are streamed, so memory doesn't grow with a recording. An array's element takes about 40
bytes, so the most that a routine may have take about 640 MB. That holds only while no element is
wrapped, since an element takes a few hundred bytes more for each line whose error it holds. A million
wrapped elements took 400 MB.

## The proofs and tests in full

These rules are proved, for every input:
- **Records.** Each instruction has a record of the values that it has seen. Its exact results go in
  it, along with the operands that it needs whole. It changes no other's record, and no later step
  loses a value from one. A bit is recorded as always zero or always one just as long as every result
  in the record agrees.
- **Widths.** A suggested width holds every value in its line's record. So does the format that
  `resize` chooses, with any guard.
- **Narrowing.** `narrow` never chooses a wider format than `resize` does with the same guard. Every
  `out`, `abs`, `min`, `max`, `shr`, `div`, `rem`, `lt`, `le` and `eq` gets its full format. Any other
  unpinned line gets its full format, or is at least as wide as each of its readers.
- **Pins.** `resize` and `narrow` choose a pinned line's own format, with any guard. `resize` accepts
  a pin only if it holds every value in the line's record, and so does `narrow` on the instructions
  just listed. If `narrow` lets a pin wrap, each of its readers is no wider, or is an `and` whose mask
  drops the lost bits.
- **Wraparound.** If the operands of `mov`, `neg`, `add`, `sub`, `mul`, `and`, `or`, `xor` or `shl`
  are right in its format's bits, and a shift count is wholly right, the result is right in those
  bits. If the exact result also fits, the value is right and has nothing to blame. Wraparound that
  comes back into its line's range, before it's widened or used, isn't blamed even when another error
  keeps the value wrong.
- **Signs.** A value that's right in a format's bits is judged right exactly when that format,
  signed or unsigned, holds the exact number.
- **Blame.** Every wrong value has an error to blame, and no right one has. Its lines' parts add up
  to its whole error, modulo 2^128. Following errors through an operation can't crash the program.
- **The first overflow.** Of the errors that remain in a value, the earliest is first. That leaves
  aside a line that only passed on another's error, and was too narrow for it. When errors are mixed,
  or two from one line are merged, the earliest date is kept.
- **Outputs and verdicts.** An `out` counts as wrong exactly when the machine's value differs from
  the shadow. It's then counted under its first overflow, whose line gets the verdict `damage`, and
  just the lines that remain in it are blamed. No other instruction that completes adds to the blame,
  so a run with no wrong output and no trap has no `damage` and no `contributes`.
- **Memory.** A value keeps a bounded number of entries for each line and format, however often that
  line overflows. At most 32 bytes of an unfinished sample are kept from one read to the next.
- **Routines.** The assembler never accepts a routine that has no instructions, or more than
  16,777,216 array elements.

The proofs about narrowing and pins take a line's readers and masks as given. They leave out a
`store`'s readers, and a result that's read as an index, a shift count or a condition.

The tests are the only check on the following:
- That each operation computes what the table says, that registers and arrays hold what was put in
  them, and that instructions run in order, on the right samples. Random routines are compared with a
  separate model on big integers. That also checks the counts of overflows, that records hold nothing
  extra, and that a reported overflow really happened at that line and sample.
- How an error is divided among lines, and so which of them remain in a wrong value. That includes a
  line whose error is added and then taken away while another's stays, one whose value is subtracted
  and added back, and the choice between `harmless` and `masked`. In random sums of three narrow
  lines, widening a blamed line has to change the output, and widening all that are blamed has to
  make it right. That has to mend two narrow lines in a row too, or one after a wrong choice, and a
  value that only grows has to blame every line that it overflows. The proofs alone would let one
  line take over another's error.
- That an error passes whole through `shr`. Random sums with shifts are checked by widening their
  lines in the same way, and randomly pruned CIC filters have to blame only their clipped input.
- That a line is blamed if widening it alone mends an output. That's tried on operands that tie, or
  nearly do, for each operation on two values.
- Which overflow is blamed for a trap, and that none is named once errors are no longer told apart.
- That a run is quick again after a burst, and that errors that offset each other are still
  remembered then.
- That a resized or narrowed routine gives exact outputs on the same data, and that a narrowed one
  has no trap and no verdict but `harmless`, with pins or without.
- That widths have no bits to spare, and that `--guard N` adds N bits. Two steps of that are proved:
  finding the narrowest width for a range, and `narrow`'s search for the least widths that satisfy
  the readers.
- Finding a line's readers and masks, that a `store` keeps the bits that its loads need, and that an
  index, a shift count or a condition is full. Random routines are compared with their loops written
  out. `narrow`'s formats, refusals and reasons are compared with a plain version of the rules above.
- That `resize` and `narrow` refuse only the lines that this page says they do.
- That the mark is read, and that a pinned line is printed as it was written.
- Reading routines and samples, printing the report or the new routine, and the exit code. The rule
  for commas is tried on every text of up to six digits, separators and `#`, read in pieces of every
  size.

The program checks as it runs that the assembler names only registers and arrays that exist, and
that no count outgrows 64 bits.

That the whole program's memory doesn't grow with a recording was only measured by hand.
