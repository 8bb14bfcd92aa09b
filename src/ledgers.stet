// Which of a value's losses are in it now, and which have canceled.

import ./causes { Overflow }
import ./formats { Format }
import ./losses { Loss, Losses }

pub type Ledger {
  pub readonly present: Losses,

  // Errors from different lines that add up to nothing. They aren't blamed, but they're remembered,
  // since taking one of them away brings back the others.
  offset: Losses = Losses.new(),

  // Wraparound that has come back into range. It's remembered until the value is widened or used
  // whole, so that taking it away again doesn't look like an error.
  returned: Losses = Losses.new(),
  format: Format? = none,  // the one that the value was last put in
}

pub fn Ledger.new(take present: Losses = Losses.new()) -> Ledger { Ledger { present } }

pub fn Ledger.is_empty(self) -> Bool {
  @present.items.is_empty() and @offset.items.is_empty() and @returned.items.is_empty()
}

// Whether putting it in the format would change nothing.
pub fn Ledger.is_in(self, format: Format) -> Bool { @format == format or @is_empty() }

pub fn Ledger.times(take self, factor: i128) -> Ledger {
  @present.scale(factor)
  @offset.scale(factor)
  @returned.scale(factor)
  self
}

pub fn Ledger.plus(take self, other: Ledger) -> Ledger {
  if other.is_empty() { return self }
  @offset.add_all(other.offset)
  offset_sites = @offset.sites(_ => true)
  is_upset = @present.items.any(loss => offset_sites.has(loss.first.site))
    or other.present.items.any(loss => offset_sites.has(loss.first.site))

  @returned.add_all(other.returned)
  undone = @returns_undone_by(@present) + @returns_undone_by(other.present)

  // Losses that canceled together come back together.
  if is_upset { @restore_offset() }
  @present.add_all(@returned.split_off(loss => undone.has(loss.returned_at)))
  @present.add_all(other.present)
  @present.remove_idle_carriers()
  self
}

// Adds in a format, where the two sides' wraps can cancel each other even if the sum doesn't fit.
pub fn Ledger.plus_in(take self, other: Ledger, format: Format, here: Overflow) -> Ledger {
  other_wraps = other.present.total(loss => not loss.reaches(format)) else 0
  var sum = @plus(other)
  if other_wraps != 0 and sum.present.total(loss => not loss.reaches(format)) == 0 {
    sum.cancel(format, here, loss => not loss.reaches(format))
  }

  sum
}

fn Ledger.returns_undone_by(self, losses: Losses) -> List<Int> {
  if @returned.items.is_empty() { return [] }
  losses.items.filter_map(loss => @returned.return_undone_by(loss))
}

pub fn Ledger.used_whole(self) -> Ledger {
  Ledger { present: @present.used_whole(), offset: @offset.used_whole() }
}

fn Ledger.restore_offset(edit self) { @present.add_all(replace(edit @offset, Losses.new())) }

// Cancels the losses that don't matter now that `format` has `actual` in place of `exact`.
pub fn Ledger.put_in(edit self, format: Format, actual: i128, exact: i128, here: Overflow) {
  if @format is some(last) and last.width < format.width { @returned = Losses.new() }
  @format = format
  if not @offset.items.all(loss => loss.persists(format, exact)) { @restore_offset() }
  count = @present.items.size
  @cancel(format, here, loss => not loss.persists(format, exact))
  if actual == format.wrap(exact) {
    var offset = @present.split_off(loss => loss.reaches(format))
    offset.remove_where(loss => format.wrap(loss.amount) == 0)
    offset.absorb(0)
    @offset.add_all(offset)
  }

  if @present.items.size < count { @present.promote_idle_carriers(format) }
}

inline fn Ledger.cancel(edit self, format: Format, here: Overflow, is_canceled: fn(Loss) -> Bool) {
  for loss in @present.split_off(is_canceled).items {
    // A line that undoes its own wraparound leaves nothing to take away.
    if not loss.reaches(format) and loss.first.site != here.site {
      @returned.add_returned(loss, here.step)
    }
  }
}

// Accounts for an instruction's result. It keeps the losses that still matter, and adds its own.
pub fn Ledger.settle(edit self, format: Format, actual: i128, exact: i128, here: Overflow) {
  @put_in(format, actual, exact, here)
  if format.holds(exact) {
    @present.absorb(actual -% exact)
  } else {
    @present.add_overflow(here, format, actual, exact)
  }
}
