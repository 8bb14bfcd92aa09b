// What a run has shown about each instruction. It doesn't grow with the number of samples.

import ./causes { Cause, Overflow, Site, Sites }
import ./formats { Sign, fits }
import ./observed { Bits, Range }

// The exact values seen at one instruction.
pub data Tally {
  results: Range = Range {},
  bits: Bits = Bits {},        // of the results
  operands: Range = Range {},  // only those that it uses whole
  overflows: Int = 0,          // how many times its format didn't hold one of those
}

pub spec fn Tally.has_result(self, number: i128) -> Bool {
  @results.has(number) and @bits.has(number)
}

spec fn Tally.keeps(self, earlier: Tally) -> Bool {
  @overflows >= earlier.overflows and every number: i128 {
    (not earlier.has_result(number) or @has_result(number))
      and (not earlier.operands.has(number) or @operands.has(number))
  }
}

// Everything that the instruction's format has to hold.
pub fn Tally.needed(self) -> Range {
  claim every number: i128 {
    if @results.has(number) or @operands.has(number) { result.has(number) }
  }

  @results.union(@operands)
}

// Returns none if nothing was seen, or if no width of this sign would do.
pub fn Tally.suggested_width(self, sign: Sign) -> Int? {
  claim every number: i128 {
    if @results.has(number) or @operands.has(number) {
      if result is some(width) {
        fits(number, sign, width)
      } else {
        sign is :unsigned and @needed().low < 0
      }
    }
  }

  needed = @needed()
  if needed.is_empty() { none } else { needed.width(sign) }
}

pub data Output { site: Site, actual: i128, exact: i128 }

// The wrong outputs of one `out` whose first overflow was at the same instruction.
pub data Trace {
  example: Output,  // the earliest of them
  output_number: Int,
  overflow: Overflow,
  count: Int = 0,
}

pub table Verdict | meaning: Str {
  harmless        | "its wraparound never changed a result that used it"
  masked          | "it corrupted a value, but no output"
  contributes     | "it fed a wrong output or a trap, along with an earlier overflow"
  damage          | "it was the first overflow behind a wrong output or a trap"
}

pub type Profile {
  pub readonly tallies: List<Tally>,
  pub readonly outputs: Int = 0,
  pub readonly wrong_outputs: Int = 0,
  pub readonly overflowed_lines: Int = 0,
  traces: Map<(Site, Site), Trace> = Map(),
  corrupting: Sites = Sites.new(),
  contributing: Sites = Sites.new(),
  damaging: Sites = Sites.new(),
}
  // Every wrong output is counted in one of the traces.
  claim @wrong_outputs == @traces.values().sum(each => each.count) and @wrong_outputs >= 0

  // Nothing that has been recorded is ever lost.
  claim every method { @keeps(old self) }

pub spec fn Profile.keeps(self, earlier: Profile) -> Bool {
  @tallies.size == earlier.tallies.size
    and every site, tally in earlier.tallies { @tallies[site].keeps(tally) }
}

// Whether no other instruction's record has changed.
pub spec fn Profile.differs_only_at(self, site: Site, earlier: Profile) -> Bool {
  @tallies.size == earlier.tallies.size
    and every other, tally in earlier.tallies { other == site or @tallies[other] == tally }
}

pub fn Profile.new(sites: Size) -> Profile { Profile { tallies: List.filled(sites, Tally {}) } }

pub inline fn Profile.add_result(edit self, site: Site, exact: i128) {
  claim @tallies[site].has_result(exact) and @differs_only_at(site, old self)

  edit tally = @tallies[site]
  tally.results.add(exact)
  tally.bits.add(exact)
}

pub inline fn Profile.add_operand(edit self, site: Site, exact: i128) {
  claim @tallies[site].operands.has(exact) and @differs_only_at(site, old self)

  @tallies[site].operands.add(exact)
}

pub fn Profile.add_overflow(edit self, site: Site) {
  if @tallies[site].overflows == 0 { @overflowed_lines += 1 }
  @tallies[site].overflows += 1
}

pub fn Profile.add_corruption(edit self, sites: Sites) { @corrupting.add_all(sites) }

pub spec fn Profile.is_damage(self, site: Site) -> Bool { @damaging.has(site) }

pub spec fn Profile.is_blamed(self, site: Site) -> Bool {
  @is_damage(site) or @contributing.has(site)
}

// Whether it blames the same lines as before, plus just those of the cause, if there is one.
pub spec fn Profile.adds_blame(self, cause: Cause?, earlier: Profile) -> Bool {
  every site: Site {
    is_first = cause?.first.site == site
    is_in_cause = is_first or (cause is some(blamed) and blamed.sites.has(site))
    @is_damage(site) == (earlier.is_damage(site) or is_first)
      and @is_blamed(site) == (earlier.is_blamed(site) or is_in_cause)
  }
}

// Whether a wrong output has joined the group for its first overflow, or else has begun that group.
pub spec fn Profile.adds_trace(self, output: Output, first: Overflow, earlier: Profile) -> Bool {
  group = @traces.get((first.site, output.site)) else return false
  match earlier.traces.get((first.site, output.site)) {
    some(before) =>
      group.count == before.count + 1 and Trace { ..group, count: before.count } == before
    none => group == Trace { example: output, output_number: @outputs, overflow: first, count: 1 }
  }
}

// `cause` is none for an output that's right.
pub fn Profile.add_output(edit self, output: Output, cause: Cause?) {
  claim @adds_blame(cause, old self)
  claim if cause is some(blamed) { @adds_trace(output, blamed.first, old self) }

  @outputs += 1
  blamed = cause else return
  @blame(blamed)
  @wrong_outputs += 1
  first = Trace { example: output, output_number: @outputs, overflow: blamed.first }
  @traces.get_or_insert((blamed.first.site, output.site), first).count += 1
}

pub fn Profile.blame(edit self, cause: Cause) {
  @contributing.add_all(cause.sites)
  @damaging.add(cause.first.site)
}

// They're in the order of their first wrong outputs.
pub fn Profile.traces(self) -> List<Trace> { @traces.values() }

// Returns none for an instruction that never overflowed.
pub fn Profile.verdict(self, site: Site) -> Verdict? {
  claim (result is some(:damage)) == @is_damage(site)
  claim (result is some(:damage | :contributes)) == @is_blamed(site)

  if @damaging.has(site) { return :damage }
  if @contributing.has(site) { return :contributes }
  if @corrupting.has(site) { return :masked }
  if @tallies[site].overflows > 0 { :harmless } else { none }
}
