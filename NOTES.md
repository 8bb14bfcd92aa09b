# Notes

## Open questions about the spec
- **Which values are "observed" at an instruction?** We take the exact ones, which the shadow holds,
  and not what's left of them after wrapping. They are its results, and also its operands if it
  needs them whole, as a division does. So an integrator that wraps harmlessly still gets a width
  that holds its whole sum, and the report says beside it that its overflows were harmless.
- **Does the invented machine need jumps?** We gave it counted loops and `select`, as in a hardware
  datapath. With jumps, an overflow could send the machine down a path that the exact routine never
  takes, and the shadow could no longer say what the outputs should have been.
- **How much wider is the shadow?** It's a signed 128-bit number, and the machine has up to 64 bits.
  If an exact value outgrows the shadow, the run stops and says so. It doesn't guess.

## Rules that must always hold
1. A suggested width holds every value observed at that instruction.
2. Wraparound that cancels out before the value is used is never reported as damage.
3. Signed and unsigned uses are judged separately.
4. No wrong output goes unreported, and each is traced to the first overflow that fed it.
5. A bit that's reported as always zero or always one never had the other value.
6. If I apply all the suggested widths, the same data gives exact outputs.

## Other rules
- Blame follows the data. Once several overflows have corrupted one value, they share the blame
  until it's right again, even if a later instruction discards the bits that one of them spoiled.
- Verdicts cover only what ran. An accumulator that's still wrapped when the samples end, and hasn't
  been used, is harmless. The report says so if they ended partway through the routine.
- Wrong outputs are grouped by their `out` and the instruction of their first overflow, and the
  report shows the earliest of each group.
- A sample that doesn't fit its `in` is an overflow there. One that fits neither s64 nor u64 is refused.
- A run with no samples is refused, so that an empty recording can't pass as a clean one.
- `resize` keeps each instruction's sign, unless only the other one holds its values in 64 bits.
- A loop's count and an array's size run from 1 to 2^32 - 1. An element takes about 72 bytes.
