// What a run has shown about each instruction. It doesn't grow with the number of samples.

import ./causes { Cause, Overflow, Site, Sites }
import ./formats { Sign, fits }
import ./observed { Bits, Range }

// The exact values seen at one instruction.
pub data Tally {
  results: Range = Range {},
  bits: Bits = Bits {},        // of the results
  operands: Range = Range {},  // only those that it uses whole
  overflows: Int = 0,          // how many times its format didn't hold one of those
}

pub spec fn Tally.has_result(self, number: i128) -> Bool {
  @results.has(number) and @bits.has(number)
}

spec fn Tally.keeps(self, earlier: Tally) -> Bool {
  @overflows >= earlier.overflows and every number: i128 {
    (not earlier.has_result(number) or @has_result(number))
      and (not earlier.operands.has(number) or @operands.has(number))
  }
}

// Everything that the instruction's format has to hold.
pub fn Tally.needed(self) -> Range {
  claim every number: i128 {
    if @results.has(number) or @operands.has(number) { result.has(number) }
  }

  @results.union(@operands)
}

// Returns none if nothing was seen, or if no width of this sign would do.
pub fn Tally.suggested_width(self, sign: Sign) -> Int? {
  claim every number: i128 {
    if @results.has(number) or @operands.has(number) {
      if result is some(width) {
        fits(number, sign, width)
      } else {
        sign is :unsigned and @needed().low < 0
      }
    }
  }

  needed = @needed()
  if needed.is_empty() { none } else { needed.width(sign) }
}

pub data Output { site: Site, actual: i128, exact: i128 }

// The wrong outputs of one `out` whose first overflow was at the same instruction.
pub data Trace {
  example: Output,  // the earliest of them
  output_number: Int,
  overflow: Overflow,
  count: Int = 0,
}

pub table Verdict | meaning: Str {
  harmless        | "its wraparound never changed a result that used it"
  masked          | "it corrupted a value, but no output"
  contributes     | "it fed a wrong output or a trap, along with an earlier overflow"
  damage          | "it was the first overflow behind a wrong output or a trap"
}

pub type Profile {
  pub readonly tallies: List<Tally>,
  pub readonly outputs: Int = 0,
  pub readonly wrong_outputs: Int = 0,
  traces: Map<(Site, Site), Trace> = Map(),
  corrupting: Sites = Sites.new(),
  contributing: Sites = Sites.new(),
  damaging: Sites = Sites.new(),
}
  // Nothing that has been recorded is ever lost.
  claim every method { @keeps(old self) }

pub spec fn Profile.keeps(self, earlier: Profile) -> Bool {
  @tallies.size == earlier.tallies.size
    and every site, tally in earlier.tallies { @tallies[site].keeps(tally) }
}

// Whether no other instruction's record has changed.
pub spec fn Profile.differs_only_at(self, site: Site, earlier: Profile) -> Bool {
  @tallies.size == earlier.tallies.size
    and every other, tally in earlier.tallies { other == site or @tallies[other] == tally }
}

pub fn Profile.new(sites: Size) -> Profile { Profile { tallies: List.filled(sites, Tally {}) } }

pub inline fn Profile.add_result(edit self, site: Site, exact: i128) {
  claim @tallies[site].has_result(exact) and @differs_only_at(site, old self)

  edit tally = @tallies[site]
  tally.results.add(exact)
  tally.bits.add(exact)
}

pub inline fn Profile.add_operand(edit self, site: Site, exact: i128) {
  claim @tallies[site].operands.has(exact) and @differs_only_at(site, old self)

  @tallies[site].operands.add(exact)
}

pub fn Profile.add_overflow(edit self, site: Site) { @tallies[site].overflows += 1 }

pub fn Profile.add_corruption(edit self, sites: Sites) { @corrupting.add_all(sites) }

// `cause` is none for an output that's right.
pub fn Profile.add_output(edit self, output: Output, cause: Cause?) {
  @outputs += 1
  blamed = cause else return
  @wrong_outputs += 1
  @blame(blamed)
  first = Trace { example: output, output_number: @outputs, overflow: blamed.first }
  @traces.get_or_insert((blamed.first.site, output.site), first).count += 1
}

pub fn Profile.blame(edit self, cause: Cause) {
  @contributing.add_all(cause.sites)
  @damaging.add(cause.first.site)
}

// They're in the order of their first wrong outputs.
pub fn Profile.traces(self) -> List<Trace> { @traces.values() }

// Returns none for an instruction that never overflowed.
pub fn Profile.verdict(self, site: Site) -> Verdict? {
  if @damaging.has(site) { return :damage }
  if @contributing.has(site) { return :contributes }
  if @corrupting.has(site) { return :masked }
  if @tallies[site].overflows > 0 { :harmless } else { none }
}
