# Reviews

## 2027-01-08, at 8fc127b

### What I tried
- 74,000 random routines with loops, arrays, pins and guards, against a separate model on big
  integers. `run`, `resize`, `narrow` and `--explain` always agreed with it, and all 41,000 routines
  that `narrow` accepted were exact and harmless.
- The verdicts of 194,000 small routines with a wrong output, by widening sets of their lines. I read
  some 40 of the 2,000 that looked doubtful. Apart from bug 2, they were within the stated limits.
- Odd marks, numbers, line endings and byte-order marks, every raw format, raw files cut short, a
  routine from a pipe, and a full or closed output.
- Routines of 10,000 instructions, long filters, an array of a million elements, and 32 million
  samples, on which memory didn't grow.

### Bugs
**1. `resize` and `run` take minutes on a long filter whose adders are too narrow.** This is a
1,024-tap FIR filter of 2,050 instructions, with 6,000 samples:

    awk -v n=1024 -v f=s16 'BEGIN {
      print "x = in s8"
      for (i = 0; i <= n; i++) print "var z" i " = 0"
      for (i = 0; i < n; i++)
        print "p = mul s16 x, " (i * i * 37) % 255 - 127 "\nz" i " = add " f " z" i + 1 ", p"
      print "out s32 z0"
    }' > tmp/fir.fx
    awk 'BEGIN { for (i = 0; i < 6000; i++) print (i * i * 7919) % 251 - 125 }' > tmp/fir.txt
    tmp/main resize tmp/fir.fx tmp/fir.txt

It should take a second or two. `narrow` takes 1.6 s and 2 MB on the same files, and with `f=s32`,
`resize` prints the very same routine in 0.25 s. It took **248 s** and 140 MB, and so did `run`. With
512 taps it took 30 s, so twice the taps cost eight times as long. README.md warns that errors from
many lines are slow, but these two commands print no verdicts, and a routine that's too narrow is
just what `resize` is for. `profile`, which does print them, is about as slow.

**2. When the exact operands of `max` or `min` tie, a line that spoils an output can be `harmless`.**
This one is minor. Run `profile` on the samples `200 200`:

    a = in s8
    b = in u7
    m = max s16 a, b
    out s16 m

The output is 72, and should be 200. Line 1 should be blamed along with line 2, as it is on
`200 199`. Widening line 1 alone makes the output right, so its error doesn't "only show once another
line is widened", and rule 4 in NOTES.md applies. The report blames only line 2, and says of line 1
that "its wraparound never changed a result that used it". Widening line 2 mends the output too.

### For the owner to decide
These look deliberate, but could hurt a user.
- **Should a field that isn't a number be able to shift the channels?** A spreadsheet's `#N/A` starts
  a comment, so the row `2,#N/A,201` gives one sample in place of three. An empty field between
  tabs is skipped too. In a three-channel recording whose first channel held 1 to 4, the report gave
  it as `1..203`, with exit code 0.
- **Should `resize` and `narrow` say when the samples end partway through the routine?** That's the
  only sign of such a shift, or of a file cut short, and only `profile` prints it. On the recording
  above, `resize` printed widths for the mixed channels without a word.
- **Should `resize` hold the operands of `add`, `sub` and the like?** README.md recommends it for
  hardware that saturates. On `1000 997` it turns `d = sub s16 a, b` into `sub s3`, which is exact
  here because both operands wrap into s3. Hardware that saturates them into s3 would give 0, not 3.
- **Should `narrow` refuse a pin that does no harm?** With `k = mov s8! c` as a `select`'s condition
  and c = 300, the output is exact, but it refuses. This is the second question in NOTES.md.
- **Is the limit on arrays low enough?** A million elements took 45 MB, but 260 MB when many of them
  held a wrapped value. At the limit that would be about 4 GB, where README.md says 640 MB.

## 2027-01-08, at 7603bf0

The code hasn't changed since the review above, so its two bugs and five questions still stand.

### What I tried
- 12,000 runs of real designs that keep state: CIC, moving-sum and FIR filters, a correlator, a
  variance and an oscillator. Each was narrowed, and then given a loud sample or a line too narrow.
- 78,000 random routines that carry values from pass to pass, 5,900 of them with a trap that an
  overflow caused, against a separate model. The report's bits, widths and counts of overflows always
  agreed with it, and so did the line of each such trap.
- The verdicts of both sets, by widening lines. I read some 20 of the 90 that looked doubtful. One was
  bug 2 again, and I found no other that clearly goes beyond the stated limits.
- Resizing or narrowing a routine a second time, which never changed it in 8,700 tries.
- Routines of 100,000 instructions, 20,000 loops, loops 10,000 deep and a table of a million numbers.
- Odd options, text that isn't UTF-8, a link, a pipe that pauses within a sample, a routine replaced
  during a run, and 30 million outputs, on which memory didn't grow.

### Bugs
**3. One short, harmless burst makes the rest of a recording 370 times slower.** This is a running
sum of 1,024 samples a pass. The recording is a square wave of ±1, but ±500 for its first 2,048 samples:

    awk 'BEGIN {
      print "var sum = 0"
      for (i = 0; i < 1024; i++) print "x = in s16\nsum = add s16 sum, x"
      print "out s16 sum"
    }' > tmp/sum.fx
    awk -v loud=500 'BEGIN {
      for (i = 0; i < 12000000; i++) print (i < 2048 ? loud : 1) * (i % 256 < 128 ? 1 : -1)
    }' > tmp/burst.txt
    tmp/main profile tmp/sum.fx tmp/burst.txt

It should take about half a second, as it does with `loud=1` (0.46 s). All 1,000 overflows are in the
burst, and all have canceled by its end. After that no value is wrapped or wrong, so README.md's
"50 to 80 million instructions a second" applies. It took **173 s**, which is 140,000 a second, and so
did `run` and `resize`. `narrow` took 7.5 s. The report has no wrong output, and calls those lines
`harmless`, as it should. The run never recovers: a third of the recording took 53 s. Unlike bug 1,
this routine is wide enough, and `profile` has nothing to trace.

### For the owner to decide
These look deliberate, but could hurt a user.
- **Should a pruned CIC filter's integrator take the blame for a clipped sample?** It's usual to drop
  low bits between the stages, as here:

      var first = 0
      var second = 0
      var last_second = 0
      var last_step = 0
      repeat 16
        x = in s8
        first = add s16 first, x
        pruned = shr s16 first, 2
        second = add s14 second, pruned
      end
      step = sub s14 second, last_second
      last_second = mov s14 second
      y = sub s14 step, last_step
      last_step = mov s14 step
      out s14 y

  On 16,000 samples of 20, every output is exact. Make sample 15,000 a 130, and two are wrong. The
  report says that their first overflow was at line 7 "after 1,639 samples", calls that line `damage`,
  and says that line 6 only `contributes`. Yet widening lines 7 and 8 changes no output, and widening
  line 6 alone mends both. README.md's limit on errors that a right shift mixes allows this, but the
  user is sent to the wrong line, 13,000 samples too early. `examples/cic.fx`, which has no `shr`,
  names its `in` and sample 15,000.
- **Should a recording that's plainly in another form be refused?** With `--raw s16le`, a WAV file's
  header is read as samples, so `resize` chose s16 for data from -5 to 7. In text, `1,234` is read as
  1 and 234, so a thousands separator hides the loudest samples. Both end with exit code 0.
