# Notes

## Rules that must always hold
1. A suggested width holds every value observed at that instruction.
2. A bit that's reported as always zero or always one never had the other value.
3. Signed and unsigned uses are judged separately.
4. An error that has canceled is never blamed, even when something else is wrong with the value. That
   covers wraparound that cancels before the value is used, a value that's subtracted and added back
   whole, and an error that passes whole through a right shift and then cancels.
5. Every wrong value has an overflow to blame, and no right one has. So no wrong output goes
   unreported, and each is traced to the earliest of the errors that are really in it. A line whose
   error is in a wrong output is never called harmless or masked. README.md gives the limits on this
   tracing.
6. On the same samples, a routine that has all the suggested widths, or was resized or narrowed, gives
   exact outputs. A narrowed one has no trap, and no verdict but `harmless`.
7. `narrow` never makes a line wider than `resize` does, with the same guard.
8. Neither `resize` nor `narrow` ever changes a pinned line's format. A pin doesn't excuse them from
   rules 1 and 6: they refuse the line instead.
9. Memory doesn't grow with the length of the recording.
10. A comma with no sample before it is never skipped, wherever the input pauses.
11. A routine that has no instructions, or too many elements, is refused with a message, and never
    passes as clean.

## Other rules

### Blame
- Two lines' errors that add up to nothing, and leave a value right, have canceled. They aren't
  blamed for a later error from a third line. Once either is taken away, however much later, the
  other is blamed again.
- A line needn't be blamed if its error would only show once another line is widened. That's an
  operand that `min`, `max` or a wrong choice passes over, bits that a narrow line discards, or a
  narrow copy b of a wrapped a in `(a - b) + a`. In `(b - a) + a`, which is b, the copy contributes.
- `min` or `max` passes over an operand if the machine and the shadow both choose the other. If the
  exact operands tie, and making either one right would mend the result, neither is passed over.
- When a wrong condition or index makes the machine take another value, the errors in the value that
  it should have taken aren't blamed.
- An error that a narrower format discards has canceled, if the exact value doesn't need those bits.
  If it does, the line that lost them first is blamed, and the narrower one contributes.
- A right shift needs its whole operand, so its own format doesn't count as discarding an error. One
  that only changes bits that are shifted out has canceled, even if another line's passes whole.
- A narrow product of two wrapped values can lose lower bits than they had lost. It shares the blame
  with them, and is blamed alone if their wraparound then cancels.
- Verdicts cover only what ran. An accumulator that's still wrapped when the samples end, and hasn't
  been used, is harmless.
- Wrong outputs are grouped by their `out` and the instruction of their first overflow, and the
  report shows the earliest of each group.

### Routines and samples
- A sample that doesn't fit its `in` is an overflow there. One that fits neither s64 nor u64 is refused.
- The samples before a bad one are run, so `run` prints their outputs, and a trap among them is
  reported in its place.
- A routine's lines end in LF or CR LF. Among samples a bare CR ends a line too, for comments and
  for commas, but messages count lines by LF.
- A run with no samples is refused, so that an empty recording can't pass as a clean one.
- A routine with no `in` is refused if a file of samples is named.
- A loop's count runs from 1 to 2^32 - 1, and an array has at least one element.

### Resizing and narrowing
- `resize` keeps each instruction's sign, unless only the other one holds its values in 64 bits.
- A `repeat 1` has no later turn, and a routine with no `in` has no later pass, so neither gives a
  line more readers.
- `narrow` refuses a trap in the routine as it's written, even one that its new widths would avoid.
- A `var` that's never assigned counts as a constant, where an `and` masks a pinned line's lost bits.
- A refusal names the first line that's refused, whatever the reason. An unpinned line that never ran
  has no width, so it isn't held against a pinned line that it reads.
- A line whose values need more than 64 bits is never `full`, even where its readers give it 64.
