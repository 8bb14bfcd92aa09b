# Notes

## Open questions about the spec
- **Which values are "observed" at an instruction?** We take the exact ones, which the shadow holds,
  and not what's left of them after wrapping. They are its results, and also its operands if it
  needs them whole, as a division does. So an integrator that wraps harmlessly still gets a width
  that holds its whole sum, and the report says beside it that its overflows were harmless.
- **Does the invented machine need jumps?** We gave it counted loops and `select`, as in a hardware
  datapath. With jumps, an overflow could send the machine down a path that the exact routine never
  takes, and the shadow could no longer say what the outputs should have been.
- **How much wider is the shadow?** It's a signed 128-bit number, and the machine has up to 64 bits.
  If an exact value outgrows the shadow, the run stops and says so. It doesn't guess.

## Rules that must always hold
1. A suggested width holds every value observed at that instruction.
2. Wraparound that cancels out before the value is used is never reported as damage.
3. Signed and unsigned uses are judged separately.
4. No wrong output goes unreported, and each is traced to the first overflow that fed it.
5. A bit that's reported as always zero or always one never had the other value.
6. If I apply all the suggested widths, the same data gives exact outputs.
