// Which of a value's losses are in it now, and which have canceled.

import ./causes { Overflow }
import ./formats { Format }
import ./losses { Loss, Losses, ShiftCount }
import ./low_bits { agree, same_amount }
import ./offsets { Offsets }

pub type Ledger {
  pub readonly present: Losses,
  offsets: Offsets = Offsets.new(),

  // Wraparound that has come back into range. It's remembered until the value is widened or used
  // whole, so that taking it away again doesn't look like an error.
  returned: Losses = Losses.new(),

  // Carriers whose errors have been taken away. They aren't blamed, but they're remembered, since
  // what was subtracted may be added back.
  idle: Losses = Losses.new(),
  format: Format? = none,  // the one that the value was last put in
}

pub fn Ledger.new(take present: Losses = Losses.new()) -> Ledger { Ledger { present } }

// Whether the losses add up to `error` in so many low bits, even if the returned ones come back.
pub spec fn Ledger.explains(self, error: Int, bits: Int) -> Bool {
  agree(@present.sum(), error, bits) and @returned.spare(bits)
}

// The same, once `enter` has forgotten the returned losses of a value that it widens.
pub spec fn Ledger.can_explain(self, error: Int, format: Format) -> Bool {
  agree(@present.sum(), error, format.width) and (@returned.spare(format.width) or @is_settled())
}

// Whether the losses add up to all of `error`, and none of them can come back into range.
pub spec fn Ledger.explains_whole(self, error: Int) -> Bool {
  same_amount(@present.sum(), error) and @present.are_used_whole() and @returned.items.is_empty()
}

// Whether the returned losses are all above the format that the value was last put in.
pub spec fn Ledger.is_settled(self) -> Bool { @returned.spare(@format?.width else 128) }

pub fn Ledger.is_empty(self) -> Bool {
  @present.items.is_empty()
    and @offsets.is_empty()
    and @returned.items.is_empty()
    and @idle.items.is_empty()
}

// How many canceled losses a step has to copy one by one.
pub fn Ledger.copy_cost(self) -> Int {
  @offsets.copy_cost() + @returned.items.size + @idle.items.size
}

// For a right value that fits the format: whether it would keep this very ledger there. Widening
// changes only the returned losses and the idle ones.
pub fn Ledger.can_be_shared_in(self, format: Format) -> Bool {
  last = @format else return false
  last == format
    or (last.width <= format.width and @returned.items.is_empty() and @idle.items.is_empty())
}

pub fn Ledger.times(take self, factor: i128) -> Ledger {
  claim every format: Format {
    if (old self).returned.spare(format.width) {
      result.explains((old self).present.sum() * factor, format.width)
    }
  }

  @present.scale(factor)
  @offsets.scale(factor)
  @returned.scale(factor)
  @idle.scale(factor)
  proof low_bits.amounts_agree(@present.sum(), (old self).present.sum() * factor)
  self
}

pub fn Ledger.plus(take self, other: Ledger) -> Ledger {
  claim every bits in 0..=128 {
    if (old self).returned.spare(bits) and other.returned.spare(bits) {
      result.explains((old self).present.sum() + other.present.sum(), bits)
    }
  }

  if other.is_empty() { return self }
  @offsets.add_all(other.offsets)
  @returned.add_all(other.returned)
  @idle.add_all(other.idle)

  // Losses that canceled together come back together, if this sum may take one of them away.
  back = @take_undone_returns(other.present)
  @offsets.restore_if_upset(edit @present, other.present)
  @present.add_all(back)

  @present.add_all(other.present)
  @park_idle_carriers()

  // Only what came back can change the total, and that's all above the format's bits.
  spec expected = (old self).present.sum() + other.present.sum()
  prove same_amount(@present.sum() - expected, back.sum())
  prove every bits in 0..=128 {
    if back.spare(bits) { agree(@present.sum(), expected, bits) }
  } by {
    losses.sum_spares(back, bits)
    low_bits.zeros_add_wrapping(back.sum(), 0, @present.sum() - expected, bits)
  }

  self
}

// Adds in a format, where the two sides' wraps can cancel each other even if the sum doesn't fit.
pub fn Ledger.plus_in(take self, other: Ledger, format: Format, here: Overflow) -> Ledger {
  claim if (old self).returned.spare(format.width) and other.returned.spare(format.width) {
    result.explains((old self).present.sum() + other.present.sum(), format.width)
  }

  other_wraps = other.present.total(loss => not loss.reaches(format)) else 0
  var sum = @plus(other)
  spec (added, expected) = (sum.present.sum(), (old self).present.sum() + other.present.sum())
  if not sum.idle.items.is_empty() { sum.present.take_back_carriers(edit sum.idle, format) }
  spec before = sum.present.sum()
  proof if agree(added, expected, format.width) {
    low_bits.amounts_agree(before, added)
    low_bits.agree_through(before, added, expected, format.width)
  }

  if other_wraps != 0 and sum.present.total(loss => not loss.reaches(format)) == 0 {
    sum.cancel(format, here, loss => not loss.reaches(format))
  }

  sum
}

// Takes out the returned losses whose return is undone by a loss that's present or being added.
fn Ledger.take_undone_returns(edit self, added: Losses) -> Losses {
  claim @present == old @present
  claim every bits: Int {
    if (old @returned).spare(bits) { result.spare(bits) and @returned.spare(bits) }
  }

  if @returned.items.is_empty() { return Losses.new() }
  undone = @returns_undone_by(@present) + @returns_undone_by(added)
  @returned.split_off(loss => undone.has(loss.returned_at))
}

fn Ledger.returns_undone_by(self, taken: Losses) -> List<Int> {
  taken.items.filter_map(loss => @returned.return_undone_by(loss))
}

inline fn Ledger.park_idle_carriers(edit self) { @idle.add_all(@present.split_off_idle_carriers()) }

// For the operand that `min` or `max` chooses. Its returned losses are forgotten. Its idle carriers
// aren't in the value, so they aren't used.
pub fn Ledger.used_whole(self) -> Ledger {
  var present = @present.used_whole()
  present.unmeasure_carriers()
  Ledger { present, offsets: @offsets.used_whole(), idle: @idle }
}

// Canceled losses are shifted too, since part of the result may be taken away or added back.
pub fn Ledger.shifted_right(self, count: ShiftCount, error: i128) -> Ledger? {
  claim if result is some(shifted) { shifted.explains_whole(error) }

  Ledger {
    present: try @present.shifted_right(count, error),
    offsets: @offsets.shifted_right(count),
    idle: @idle.shifted_right(count, 0) else Losses.new(),
  }
}

// For when no value is wrong. Returned and idle losses were kept in case one was added or taken
// away, so they go. Offset ones stay, since a new overflow on one line can bring back the others.
pub fn Ledger.packed(take self, id: Int) -> Ledger {
  claim result.present == (old self).present and result.is_settled()

  @offsets.pack(id)
  Ledger { present: @present, offsets: @offsets, format: @format }
}

// Widening forgets the returned losses, and the idle ones that the last format discarded.
inline fn Ledger.enter(edit self, format: Format, exact: i128) {
  if @format is some(last) and last.width < format.width {
    @returned = Losses.new()
    @idle.remove_above(last)
  }

  @format = format
  @offsets.enter(format, exact, edit @present)
}

// For an operand that's read in `format`: cancels the wraparound that's back in range. Any other
// loss waits for the result, since the other operand may have its opposite.
pub inline fn Ledger.read_in(edit self, format: Format, exact: i128, here: Overflow) {
  proved require @is_settled()
  claim @explains((old @present).sum(), format.width)

  // There's nothing new to cancel in the format that the value was last put in.
  if @format == format or @is_empty() { return }
  @enter(format, exact)
  spec entered = @present.sum()
  count = @present.items.size
  @cancel(format, here, loss => not (loss.reaches(format) or loss.persists(format, exact)))
  spec kept = @present.sum()
  if @present.items.size < count { @present.promote_idle_carriers(format) }
  proof {
    low_bits.amounts_agree(entered, (old @present).sum())
    low_bits.amounts_agree(@present.sum(), kept)
    low_bits.agree_through(kept, entered, (old @present).sum(), format.width)
  }
}

// Cancels the losses that don't matter now that `format` has `actual` in place of `exact`.
inline fn Ledger.put_in(edit self, format: Format, actual: i128, exact: i128, here: Overflow) {
  proved require @can_explain(actual - exact, format)
  claim @explains(actual - exact, format.width) and @is_settled()
  claim every loss in @present.items { not loss.is_back_in_range(format, exact) }
  claim if actual == exact and format.holds(exact) { @present.spare(format.width) }

  @enter(format, exact)
  spec restored = @present.sum()
  count = @present.items.size
  @cancel(format, here, loss => not loss.persists(format, exact))
  proof {
    low_bits.amounts_agree(restored, (old @present).sum())
    low_bits.agree_through(@present.sum(), restored, actual - exact, format.width)
  }

  // A wrong value keeps its losses, even if this format would have lost the same bits by itself.
  if actual == format.wrap(exact) and (actual == exact or @is_balanced(format)) {
    proof low_bits.wrap_agrees(format, exact)
    @offset_corruption(format)
    proof low_bits.agree_through(@present.sum(), 0, actual - exact, format.width)
  }

  spec kept = @present.sum()
  if @present.items.size < count { @present.promote_idle_carriers(format) }
  proof low_bits.amounts_agree(@present.sum(), kept)
}

// Whether the losses all reach the format and add up to nothing, so that any error is a new one.
fn Ledger.is_balanced(self, format: Format) -> Bool {
  @present.items.all(loss => loss.reaches(format)) and @present.total(_ => true) == 0
}

// For when the format's bits are right: the losses that reach them must offset each other.
fn Ledger.offset_corruption(edit self, format: Format) {
  proved require agree(@present.sum(), 0, format.width)
  claim agree(@present.sum(), 0, format.width)
  claim @present.items == (old @present).items.filter(loss => not loss.reaches(format))

  var offset = @present.split_off(loss => loss.reaches(format))
  proof losses.sum_spares(@present, format.width)
  offset.remove_above(format)
  proof losses.can_absorb(offset, format, 0)
  offset.absorb(0)
  @offsets.add(offset)
}

inline fn Ledger.cancel(edit self, format: Format, here: Overflow, is_canceled: fn(Loss) -> Bool) {
  proved require every loss in @present.items {
    if is_canceled(loss) and loss.reaches(format) { format.wrap(loss.amount) == 0 }
  }

  claim agree(@present.sum(), (old @present).sum(), format.width)
  claim every loss in @present.items { not is_canceled(loss) }
  claim if (old @returned).spare(format.width) { @returned.spare(format.width) }

  canceled = @present.split_off(is_canceled)
  proof losses.sum_is_discarded(canceled, format)
  for loss in canceled.items {
    // A line that undoes its own wraparound leaves nothing to take away.
    if not loss.reaches(format) and loss.first.site != here.site {
      @returned.add_returned(loss, here.step)
    }
  }
}

// Accounts for an instruction's result. It keeps the losses that still matter, and adds its own.
pub fn Ledger.settle(edit self, format: Format, actual: i128, exact: i128, here: Overflow) {
  proved require format.holds(actual) and @can_explain(actual - exact, format)
  claim same_amount(@present.sum(), actual - exact) and @is_settled()
  claim if actual == exact { @present.items.is_empty() }
  claim every loss in @present.items { not loss.is_back_in_range(format, exact) }

  @put_in(format, actual, exact, here)
  if format.holds(exact) {
    // Any wraparound is back in range, so a right value has no losses left. A wrong one is wrong in
    // the format's bits, and the losses add up to that, so there's one to absorb the rest.
    prove every loss in @present.items { loss.reaches(format) }
    proof losses.can_absorb(@present, format, actual - exact)
    @present.absorb(actual -% exact)
  } else {
    @present.add_overflow(here, format, actual, exact)
  }
}
