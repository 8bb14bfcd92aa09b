// Which of a value's losses are in it now, and which have canceled.

import ./causes { Overflow }
import ./formats { Format }
import ./losses { Losses }

pub type Ledger {
  pub readonly present: Losses,

  // Errors from different lines that add up to nothing. They aren't blamed, but they're remembered,
  // since taking one of them away brings back the others.
  offset: Losses = Losses.new(),
  format: Format? = none,  // the one that the value was last put in
}

pub fn Ledger.new(take present: Losses = Losses.new()) -> Ledger { Ledger { present } }

pub fn Ledger.is_empty(self) -> Bool { @present.items.is_empty() and @offset.items.is_empty() }

// Whether putting it in the format would change nothing.
pub fn Ledger.is_in(self, format: Format) -> Bool { @format == format or @is_empty() }

pub fn Ledger.times(take self, factor: i128) -> Ledger {
  @present.scale(factor)
  @offset.scale(factor)
  self
}

pub fn Ledger.plus(take self, other: Ledger) -> Ledger {
  @offset.add_all(other.offset)
  offset_sites = @offset.sites(_ => true)
  is_upset = @present.items.any(loss => offset_sites.has(loss.first.site))
    or other.present.items.any(loss => offset_sites.has(loss.first.site))
  if is_upset { @restore_offset() }
  @present.add_all(other.present)
  self
}

pub fn Ledger.used_whole(self) -> Ledger {
  Ledger { present: @present.used_whole(), offset: @offset.used_whole() }
}

fn Ledger.restore_offset(edit self) { @present.add_all(replace(edit @offset, Losses.new())) }

// Cancels the losses that don't matter now that `format` has `actual` in place of `exact`.
pub fn Ledger.put_in(edit self, format: Format, actual: i128, exact: i128) {
  @format = format
  if not @offset.items.all(loss => loss.persists(format, exact)) { @restore_offset() }
  @present.remove_where(loss => not loss.persists(format, exact))
  if actual == format.wrap(exact) {
    var offset = @present.split_off(loss => loss.reaches(format))
    offset.absorb(0)
    @offset.add_all(offset)
  }

  // Even out of range, wraps can cancel each other, or the machine's value can wrap back.
  if @present.total(loss => not loss.reaches(format)) is some(wraps)
      and (wraps == 0 or @present.total(loss => loss.reaches(format)) == actual -% exact) {
    @present.remove_where(loss => not loss.reaches(format))
  }
}

// Accounts for an instruction's result. It keeps the losses that still matter, and adds its own.
pub fn Ledger.settle(edit self, format: Format, actual: i128, exact: i128, here: Overflow) {
  @put_in(format, actual, exact)
  @present.remove_idle_carriers()
  if format.holds(exact) {
    @present.absorb(actual -% exact)
  } else {
    @present.add_overflow(here, format, actual, exact)
  }
}
