# Notes

## Open questions about the spec
- **May errors that offset each other be forgotten once every value is right?** We say no, because of
  rule 4: a new overflow on one line can take its error away, and leave the other's in an output. So
  steps that scale or combine such values stay some ten times slower than quiet ones.
- **Should `max` blame an operand that's exactly lower, but not as low as the machine has the other?**
  We say no, and likewise for `min`. With `a = in s8` and `b = in u7` on `199 200`, widening a changes
  the output from 72 to 199, but only widening b mends it. So a is passed over, unlike in a tie.

## Rules that must always hold
1. A suggested width holds every value observed at that instruction.
2. Wraparound that cancels out before the value is used is never reported as damage, even when
   something else is wrong with that value.
3. Signed and unsigned uses are judged separately.
4. No wrong output goes unreported, and each is traced to a line whose error is really in it. A line
   whose error is in a wrong output is never called harmless or masked. README.md gives the
   limits on this tracing.
5. A bit that's reported as always zero or always one never had the other value.
6. If I apply all the suggested widths, the same data gives exact outputs.
7. Memory doesn't grow with the length of the recording.
8. Every wrong value has an overflow to blame, and no right one has. Of the errors that remain in a
   value, the earliest is the one reported as first.
9. A comma with no sample before it is never skipped, wherever the input pauses.
10. A routine that has no instructions, or too many elements, is refused with a message, and never
    passes as clean.
11. A line whose value is subtracted and added back whole isn't blamed for that, and a line whose
    error is really in a wrong output still is.
12. On the same samples, a narrowed routine gives exact outputs, with no trap, and no verdict but
    `harmless`.
13. `narrow` never makes a line wider than `resize` does, with the same guard.
14. Neither `resize` nor `narrow` ever changes a pinned line's format. A pin doesn't excuse them from
    rules 1, 6 and 12: they refuse the line instead.
15. An error that passes whole through a right shift, and then cancels, is never blamed for another
    line's wrong output.

## Other rules
- Two lines' errors that add up to nothing, and leave a value right, have canceled. They aren't
  blamed for a later error from a third line. Once either is taken away, the other is blamed again.
- An error that came back into range or was taken away is remembered, in case a wrong copy is added or
  subtracted later. It may be forgotten in a long stretch in which every value is right, and then it
  has no say in how a later burst is judged or dated.
- A line needn't be blamed if its error would only show once another line is widened. That's an
  operand that `min`, `max` or a wrong choice passes over, bits that a narrow line discards, or a
  narrow copy b of a wrapped a in `(a - b) + a`. In `(b - a) + a`, which is b, the copy contributes.
- If the exact operands of `min` or `max` tie, and making either one right would mend the result,
  neither is passed over.
- An error that a narrower format discards has canceled, if the exact value doesn't need those bits.
  If it does, the line that lost them first is blamed, and the narrower one contributes.
- A right shift needs its whole operand, so its own format doesn't count as discarding an error. One
  that only changes bits that are shifted out has canceled, even if another line's passes whole.
- When a wrong condition or index makes the machine take another value, the errors in the value that
  it should have taken aren't blamed.
- A narrow product of two wrapped values can lose lower bits than they had lost. It shares the blame
  with them, and is blamed alone if their wraparound then cancels.
- Verdicts cover only what ran. An accumulator that's still wrapped when the samples end, and hasn't
  been used, is harmless. The report says so if they ended partway through the routine.
- Wrong outputs are grouped by their `out` and the instruction of their first overflow, and the
  report shows the earliest of each group.
- A sample that doesn't fit its `in` is an overflow there. One that fits neither s64 nor u64 is refused.
- The samples before a bad one are run, so `run` prints their outputs, and a trap among them is
  reported in its place.
- A routine's lines end in LF or CR LF. Among samples a bare CR ends a line too, for comments and
  for commas, but messages count lines by LF.
- A run with no samples is refused, so that an empty recording can't pass as a clean one.
- A routine with no `in` is refused if a file of samples is named.
- `resize` keeps each instruction's sign, unless only the other one holds its values in 64 bits.
- A `repeat 1` has no later turn, and a routine with no `in` has no later pass, so neither gives a
  line more readers. A `load` reads every `store` to its array all the same.
- `narrow` refuses a trap in the routine as it's written, even one that its new widths would avoid.
- An exact value that outgrows the shadow is a trap for `narrow` too, even if only its low bits are
  needed.
- A pinned line that wraps may have a wider reader only if that's an `and` whose constant mask drops
  the lost bits. A `var` that's never assigned counts as a constant.
- A pinned line has to hold only the values that were seen, with no guard, but in its own sign.
- A refusal names the first line that's refused, whatever the reason. An unpinned line that never ran
  has no width, so it isn't held against a pinned line that it reads.
- A line whose values need more than 64 bits is never `full`, even where its readers give it 64.
- A loop's count runs from 1 to 2^32 - 1, and an array has at least one element. An element takes
  about 40 bytes, and a few hundred more for each line whose error it holds.
