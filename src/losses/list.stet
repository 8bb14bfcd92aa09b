// A value's losses, kept in order of site with like ones merged.

part of losses

pub type Losses { pub readonly items: List<Loss> = [] }
  // They're in order of site. A line has one loss at most for each role and extent, however often
  // it has overflowed, so they don't pile up over a long recording.
  claim every later in 0..@items.size {
    every earlier in 0..later { @items[earlier].can_precede(@items[later]) }
  }

spec fn Loss.can_precede(self, next: Loss) -> Bool {
  @first.site < next.first.site
    or (@first.site == next.first.site and (@role != next.role or @extent != next.extent))
}

pub fn Losses.new() -> Losses { Losses {} }

// The error that they make together.
pub spec fn Losses.sum(self) -> Int { @items.sum(loss => loss.counted()) }

// Whether they all leave so many low bits alone.
pub spec fn Losses.spare(self, bits: Int) -> Bool {
  every loss in @items { loss.intact_bits() >= bits }
}

pub spec fn Losses.are_used_whole(self) -> Bool {
  every loss in @items { loss.intact_bits() == 0 }
}

pub spec fn Loss.has_extent_in(self, losses: [Loss]) -> Bool {
  any loss in losses { loss.extent == @extent }
}

// Whether `losses` still has the error of this line, dated no later than it was.
spec fn Loss.is_kept_in(self, losses: [Loss]) -> Bool {
  @is_carrier() or any kept in losses {
    not kept.is_carrier() and kept.first.site == @first.site and kept.first.step <= @first.step
  }
}

spec fn has_overflow(losses: [Loss], overflow: Overflow) -> Bool {
  any loss in losses { loss.first == overflow }
}

pub fn Losses.add(edit self, loss: Loss) {
  claim same_amount(@sum(), (old self).sum() + loss.counted())
  claim every kept in @items { kept.extent == loss.extent or kept.has_extent_in(old @items) }

  // No overflow is made up, and other lines' losses are left alone.
  claim every kept in @items {
    kept.first == loss.first or has_overflow(old @items, kept.first)
  }

  claim every other in old @items { other.first.site == loss.first.site or @items.has(other) }

  // A loss that's wholly taken away is gone.
  claim every earlier in old @items {
    if earlier.is_like(loss)
        and earlier.extent == loss.extent
        and loss.amount != 0
        and earlier.amount + loss.amount == 0 {
      every kept in @items { not (kept.is_like(loss) and kept.extent == loss.extent) }
    }
  }

  // Unless something cancels, every error keeps its place in the order of overflows.
  claim if loss.amount != 0 and @items.size >= old @items.size {
    loss.is_kept_in(@items) and every earlier in old @items { earlier.is_kept_in(@items) }
  }

  if loss.amount == 0 { return }
  start = @start_of(loss.first.site)
  at = match @find_from(start, loss, each => each.extent == loss.extent) {
    some(same) => {
      @items[same].grow(loss.amount)
      @items[same].merge_history(loss)
      same
    }
    none => {
      @items.insert(start, loss)
      start
    }
  }

  // An error that was used whole can cancel the wraparound that it came from.
  amount = @items[at].amount
  if amount == 0 {
    _ = @items.remove(at)
  } else if @find_from(start, loss, each => each.extent != loss.extent) is some(other)
      and @items[other].amount +% amount == 0 {
    _ = @items.remove(max(at, other))
    prove every each in old @items { each.first.site == loss.first.site or @items.has(each) }
    _ = @items.remove(min(at, other))
  }
}

fn Losses.start_of(self, site: Site) -> Size {
  claim result <= @items.size
    and every at, loss in @items { (at < result) == (loss.first.site < site) }

  @items.partition_point(loss => loss.first.site < site)
}

spec fn Loss.is_like(self, other: Loss) -> Bool {
  @first.site == other.first.site and @role == other.role
}

// Searches the losses with the same line and role as `like`, given where that line's losses start.
inline fn Losses.find_from(self, start: Size, like: Loss, is_wanted: fn(Loss) -> Bool) -> Size? {
  proved require every at, loss in @items { (at < start) == (loss.first.site < like.first.site) }
  claim if result is some(at) {
    at < @items.size and @items[at].is_like(like) and is_wanted(@items[at])
  } else {
    every loss in @items { not (loss.is_like(like) and is_wanted(loss)) }
  }

  for at in start..@items.size {
    if @items[at].first.site != like.first.site { break }
    if @items[at].role == like.role and is_wanted(@items[at]) { return at }
  }

  none
}

pub fn Losses.add_all(edit self, other: Losses) {
  claim same_amount(@sum(), (old self).sum() + other.sum())
  claim every bits: Int {
    if (old self).spare(bits) and other.spare(bits) { @spare(bits) }
  }

  claim if (old self).are_used_whole() and other.are_used_whole() { @are_used_whole() }

  for at, loss in other.items {
    invariant same_amount(@sum(), (old self).sum() + other.items[..at].sum(each => each.counted()))

    @add(loss)
  }
}

pub fn Losses.scale(edit self, factor: i128) {
  claim same_amount(@sum(), (old self).sum() * factor)
  claim every bits: Int {
    if (old self).spare(bits) { @spare(bits) }
  }

  for edit loss in @items {
    proof scaling_keeps_zeros(loss, factor)
    loss.amount = loss.amount *% factor
  }

  proof sum_scales(old @items, @items, factor)
  @remove_where(loss => loss.amount == 0)
}

pub inline fn Losses.remove_where(edit self, is_removed: fn(Loss) -> Bool) {
  claim @items == (old @items).filter(loss => not is_removed(loss))
  claim if every loss in old @items { not is_removed(loss) or loss.counted() == 0 } {
    @sum() == (old self).sum()
  }

  @items.retain(loss => not is_removed(loss))
}

// Removes the losses that lie wholly above a format's bits.
pub fn Losses.remove_above(edit self, format: Format) {
  claim agree(@sum(), (old self).sum(), format.width)
  claim @items == (old @items).filter(loss => format.wrap(loss.amount) != 0)

  spec removed = Losses { items: @items.filter(loss => format.wrap(loss.amount) == 0) }
  proof sum_is_discarded(removed, format)
  proof low_bits.zeros_add(0, removed.sum(), format.width)
  @remove_where(loss => format.wrap(loss.amount) == 0)
  prove @sum() == (old self).sum() - removed.sum()
}

pub inline fn Losses.split_off(edit self, is_moved: fn(Loss) -> Bool) -> Losses {
  claim @sum() + result.sum() == (old self).sum()
  claim result.items == (old @items).filter(is_moved)
  claim @items == (old @items).filter(loss => not is_moved(loss))

  moved = Losses { items: @items.filter(is_moved) }
  if not moved.items.is_empty() { @remove_where(is_moved) }
  moved
}

// The error that some of the losses make together, or none if they have no part in it.
pub inline fn Losses.total(self, is_included: fn(Loss) -> Bool) -> i128? {
  spec is_whole = every loss in @items { is_included(loss) }
  claim if is_whole { same_amount(result else 0, @sum()) }

  var total: i128? = none
  for at, loss in @items {
    invariant if is_whole {
      same_amount(total else 0, @items[..at].sum(each => each.counted()))
    }

    if loss.role.is_counted and is_included(loss) { total = (total else 0) +% loss.amount }
  }

  total
}

// The lines where some of the losses began.
inline fn Losses.origins(self, is_included: fn(Loss) -> Bool) -> Sites {
  @sites(loss => not loss.is_carrier() and is_included(loss))
}

pub inline fn Losses.sites(self, is_included: fn(Loss) -> Bool) -> Sites {
  sites_of(@items, is_included)
}

inline fn sites_of(losses: [Loss], is_included: fn(Loss) -> Bool) -> Sites {
  claim every site: Site {
    result.has(site) == any loss in losses { loss.first.site == site and is_included(loss) }
  }

  var sites = Sites.new()
  for loss in losses {
    if is_included(loss) { sites.add(loss.first.site) }
  }

  sites
}
