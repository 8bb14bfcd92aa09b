// How wraparound joins a value's losses, comes back into range or is used, and who's blamed for it.

part of losses

// Adds an instruction whose format doesn't hold its exact result. Whatever part of the error the
// losses don't explain began there.
pub inline fn Losses.add_overflow(
  edit self,
  here: Overflow,
  format: Format,
  actual: i128,
  exact: i128,
) {
  proved require agree(@sum(), actual - exact, format.width)
  claim same_amount(@sum(), actual - exact)
  claim every kept in @items {
    kept.extent == :wraparound(format) or kept.has_extent_in(old @items)
  }

  extent = Extent.wraparound(format)
  @remove_where(
    loss => loss.first.site == here.site and loss.is_carrier() and loss.extent == extent
  )
  amount = actual -% exact -% (@total(_ => true) else 0)
  prove same_amount(amount, actual - exact - @sum())
  proof low_bits.zeros_add_wrapping(0, @sum() - (actual - exact), amount, format.width)
  @add(Loss { first: here, amount, role: :origin, extent })

  // If the value's wraparound is just what the right one would lose, that's why the format is too
  // narrow, whatever else is wrong with it. Otherwise it would still lose bits with that gone.
  lost = format.wrap(exact) -% exact
  is_wrapped = @total(loss => not loss.reaches(format)) == lost
  carried = @origins(loss => not (is_wrapped and loss.reaches(format)))
  @add(Loss { first: here, amount: lost, role: :carrier, extent, carried })
}

// Makes the losses add up to `error`, after they've pushed the machine's value out of a format that
// holds the exact one. That wrap is no new overflow, so it goes to the loss that pushed furthest.
pub fn Losses.absorb(edit self, error: i128) {
  proved require @sum() != 0 or error == 0
  proved require every loss in @items { agree(@sum(), error, loss.intact_bits()) }
  claim same_amount(@sum(), error) and @items.size == old @items.size
  claim every kept in @items { kept.has_extent_in(old @items) }

  wrap = error -% (@total(_ => true) else 0)
  if wrap == 0 { return }
  proof has_counted_loss(self)
  prove every loss in @items { ends_in_zeros(wrap, loss.intact_bits()) } by {
    low_bits.zeros_add_wrapping(0, @sum() - error, wrap, loss.intact_bits())
  }

  furthest = @items.find_max_by(
    loss => (loss.role.is_counted, if wrap < 0 { loss.amount } else { 0 -% loss.amount })
  ) else never
  prove @items[furthest].role.is_counted and same_amount(@sum() + wrap, error)
  @items[furthest].grow(wrap)
  prove same_amount(@sum(), (old self).sum() + wrap)
}

pub fn Losses.add_returned(edit self, take loss: Loss, step: Int) {
  loss.returned_at = step
  @add(loss)
}

// If `taken` takes away wraparound that has come back into range, returns the step when it did so.
pub fn Losses.return_undone_by(self, taken: Loss) -> Int? {
  if taken.is_carrier() { return none }
  start = @start_of(taken.first.site)
  returned = @items[try @find_from(start, taken, each => each.extent == taken.extent)]
  is_new = taken.first.step > returned.returned_at
  if is_new or taken.amount.sign() == returned.amount.sign() { none } else { returned.returned_at }
}

// For a value that an instruction needs whole. Its wraparound can no longer come back into range.
pub fn Losses.used_whole(self) -> Losses {
  claim same_amount(result.sum(), @sum())
  claim result.are_used_whole()

  var used = Losses {}
  for at, loss in @items {
    invariant same_amount(used.sum(), @items[..at].sum(each => each.counted()))

    used.add(Loss { ..loss, extent: :used_whole })
  }

  used
}

// Whether one of the errors began with this overflow, and none began before it. A carrier is never
// first, since the error didn't begin there.
pub spec fn is_earliest(first: Overflow, losses: [Loss]) -> Bool {
  (any loss in losses { not loss.is_carrier() and loss.first == first })
    and every loss in losses { loss.is_carrier() or first.step <= loss.first.step }
}

pub spec fn has_line(losses: [Loss], site: Site) -> Bool {
  any loss in losses { loss.first.site == site }
}

pub fn Losses.cause(self) -> Cause? {
  claim (result is none) == @items.is_empty()
  claim if result is some(cause) and any loss in @items { not loss.is_carrier() } {
    is_earliest(cause.first, @items)
  }

  claim if result is some(cause) {
    every site: Site { cause.sites.has(site) == has_line(@items, site) }
  }

  earliest = try @items.min_by(loss => (loss.is_carrier(), loss.first.step))
  Cause { first: earliest.first, sites: @sites(_ => true) }
}
