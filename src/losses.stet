// A value's error, divided among the lines where it began. The parts are added and scaled along
// with the value, so a line's part is zero once it has canceled.

import ./causes { Cause, Overflow, Site, Sites }
import ./formats { Format, fits, max_width }
import ./low_bits { agree, ends_in_zeros, same_amount }

part proofs/losses

// The counted amounts add up to the error. The others only tell when a line's blame has canceled.
table Role | is_counted: Bool {
  origin   | true   // the error began at this line
  lead     | true   // it stands for errors that were mixed, and can't be told apart any more
  partner  | false  // it shares the blame for an error that another line's loss counts
  carrier  | false  // it's too narrow for a wrong value, and would lose this much of the right one
}

pub type ShiftCount = Int where 0 <= it < max_width

// Amounts are kept modulo 2^128, since two that offset each other can be scaled without limit.
pub type Loss {
  pub readonly first: Overflow,
  pub readonly amount: i128,
  role: Role,

  // Wraparound loses only the bits above its format, so it can still come back into range. This is
  // none once an instruction has used the value whole, since any bit may then be wrong.
  format: Format?,
  is_blurred: Bool = false,           // it was mixed, or used whole by more than a right shift
  carried: Sites = Sites.new(),       // a carrier is blamed only along with one of these lines
  pub readonly returned_at: Int = 0,  // the step at which it last came back into range
}
  // Wraparound can be dropped without changing the error in its format's bits.
  claim ends_in_zeros(if @role.is_counted { @amount } else { 0 }, @format?.width else 0)

// Its part of its value's error.
pub spec fn Loss.counted(self) -> Int {
  if @role.is_counted { @amount } else { 0 }
}

// How many of a value's low bits it's sure to have left alone.
pub fn Loss.intact_bits(self) -> Int { @format?.width else 0 }

pub fn Loss.is_carrier(self) -> Bool { @role == :carrier }

// Whether the loss can have changed the bits that a format keeps.
pub fn Loss.reaches(self, format: Format) -> Bool {
  own = @format else return true
  own.width < format.width
}

// Whether it's wraparound that nothing has used or widened, by a line whose width holds `exact`.
pub spec fn Loss.is_back_in_range(self, format: Format, exact: Int) -> Bool {
  @format is some(own)
    and own.width >= format.width
    and (fits(exact, own.sign, own.width) or fits(exact, format.sign, own.width))
}

// Whether the loss still matters once its value is put in a format.
pub fn Loss.persists(self, format: Format, exact: i128) -> Bool {
  claim if not @reaches(format) { result != @is_back_in_range(format, exact) }

  // A loss is only dropped if it changes none of the format's bits.
  claim result or not @reaches(format) or format.wrap(@amount) == 0

  if @format is some(own) and not @reaches(format) {
    // Wraparound has canceled once the exact number no longer needs the bits that were lost.
    return not (own.holds(exact) or Format { ..own, sign: format.sign }.holds(exact))
  }

  // A blurred carrier may have the sum of what it would lose of an operand and of a result. That
  // doesn't say which bits it loses, so it stays as long as what it carries does.
  if @is_carrier() and @format is none and @is_blurred { return true }

  // Any other error is gone if it's wholly above the bits of the format and of the exact number.
  lowest_bit = @amount & (0 -% @amount)
  limit = if format.sign is :signed { lowest_bit / 2 } else { lowest_bit }
  format.wrap(@amount) != 0 or not -(lowest_bit / 2) <= exact < limit
}

fn Loss.can_account_for(self, error: i128) -> Bool {
  claim result == ends_in_zeros(error, @intact_bits())

  own = @format else return true
  proof low_bits.wraps_alike(own, error, 0)
  own.wrap(error) == 0
}

pub fn Loss.is_whole_after(self, count: ShiftCount) -> Bool {
  u64.wrap(@amount) & ((u64(1) << count) - 1) == 0
}

// A lead counts its partners' errors, so it can't pass whole through a shift unless they do.
fn Loss.is_fraction(self, count: ShiftCount, are_partners_whole: Bool) -> Bool {
  not @is_whole_after(count) or (@role == :lead and not are_partners_whole)
}

fn Loss.is_carrying(self, origins: Sites) -> Bool { @is_carrier() and @carried.has_any(origins) }

fn Loss.is_idle(self, origins: Sites) -> Bool { @is_carrier() and not @is_carrying(origins) }

fn Loss.grow(edit self, added: i128) {
  proved require not @role.is_counted or ends_in_zeros(added, @intact_bits())

  proof if @role.is_counted {
    low_bits.zeros_add_wrapping(@amount, added, @amount +% added, @intact_bits())
  }

  @amount = @amount +% added
}

fn Loss.merge_history(edit self, other: Loss) {
  claim @first == old @first or @first == other.first
  claim @first.step == min(old @first.step, other.first.step)

  if other.first.step < @first.step { @first = other.first }
  @is_blurred = @is_blurred or other.is_blurred
  @carried.add_all(other.carried)
  @returned_at = max(@returned_at, other.returned_at)
}

pub type Losses { pub readonly items: List<Loss> = [] }
  // They're in order of site. A line has one loss at most for each role and format, however often
  // it has overflowed, so they don't pile up over a long recording.
  claim every later in 0..@items.size {
    every earlier in 0..later { @items[earlier].can_precede(@items[later]) }
  }

spec fn Loss.can_precede(self, next: Loss) -> Bool {
  @first.site < next.first.site
    or (@first.site == next.first.site and (@role != next.role or @format != next.format))
}

pub fn Losses.new() -> Losses { Losses {} }

// The error that they make together.
pub spec fn Losses.sum(self) -> Int { @items.sum(loss => loss.counted()) }

// Whether they all leave so many low bits alone.
pub spec fn Losses.spare(self, bits: Int) -> Bool {
  every loss in @items { loss.intact_bits() >= bits }
}

pub spec fn Losses.are_used_whole(self) -> Bool {
  every loss in @items { loss.intact_bits() == 0 }
}

pub spec fn Loss.has_format_in(self, losses: [Loss]) -> Bool {
  any loss in losses { loss.format == @format }
}

// Whether `losses` still has the error of this line, dated no later than it was.
spec fn Loss.is_kept_in(self, losses: [Loss]) -> Bool {
  @is_carrier() or any kept in losses {
    not kept.is_carrier() and kept.first.site == @first.site and kept.first.step <= @first.step
  }
}

spec fn has_overflow(losses: [Loss], overflow: Overflow) -> Bool {
  any loss in losses { loss.first == overflow }
}

pub fn Losses.add(edit self, loss: Loss) {
  claim same_amount(@sum(), (old self).sum() + loss.counted())
  claim every kept in @items { kept.format == loss.format or kept.has_format_in(old @items) }

  // No overflow is made up, and other lines' losses are left alone.
  claim every kept in @items {
    kept.first == loss.first or has_overflow(old @items, kept.first)
  }

  claim every other in old @items { other.first.site == loss.first.site or @items.has(other) }

  // A loss that's wholly taken away is gone.
  claim every earlier in old @items {
    if earlier.is_like(loss)
        and earlier.format == loss.format
        and loss.amount != 0
        and earlier.amount + loss.amount == 0 {
      every kept in @items { not (kept.is_like(loss) and kept.format == loss.format) }
    }
  }

  // Unless something cancels, every error keeps its place in the order of overflows.
  claim if loss.amount != 0 and @items.size >= old @items.size {
    loss.is_kept_in(@items) and every earlier in old @items { earlier.is_kept_in(@items) }
  }

  if loss.amount == 0 { return }
  start = @start_of(loss.first.site)
  at = match @find_from(start, loss, each => each.format == loss.format) {
    some(same) => {
      @items[same].grow(loss.amount)
      @items[same].merge_history(loss)
      same
    }
    none => {
      @items.insert(start, loss)
      start
    }
  }

  // An error that was used whole can cancel the wraparound that it came from.
  amount = @items[at].amount
  if amount == 0 {
    _ = @items.remove(at)
  } else if @find_from(start, loss, each => each.format != loss.format) is some(other)
      and @items[other].amount +% amount == 0 {
    _ = @items.remove(max(at, other))
    prove every each in old @items { each.first.site == loss.first.site or @items.has(each) }
    _ = @items.remove(min(at, other))
  }
}

fn Losses.start_of(self, site: Site) -> Size {
  claim result <= @items.size
    and every at, loss in @items { (at < result) == (loss.first.site < site) }

  @items.partition_point(loss => loss.first.site < site)
}

spec fn Loss.is_like(self, other: Loss) -> Bool {
  @first.site == other.first.site and @role == other.role
}

// Searches the losses with the same line and role as `like`, given where that line's losses start.
inline fn Losses.find_from(self, start: Size, like: Loss, is_wanted: fn(Loss) -> Bool) -> Size? {
  proved require every at, loss in @items { (at < start) == (loss.first.site < like.first.site) }
  claim if result is some(at) {
    at < @items.size and @items[at].is_like(like) and is_wanted(@items[at])
  } else {
    every loss in @items { not (loss.is_like(like) and is_wanted(loss)) }
  }

  for at in start..@items.size {
    if @items[at].first.site != like.first.site { break }
    if @items[at].role == like.role and is_wanted(@items[at]) { return at }
  }

  none
}

pub fn Losses.add_all(edit self, other: Losses) {
  claim same_amount(@sum(), (old self).sum() + other.sum())
  claim every bits: Int {
    if (old self).spare(bits) and other.spare(bits) { @spare(bits) }
  }

  claim if (old self).are_used_whole() and other.are_used_whole() { @are_used_whole() }

  for at, loss in other.items {
    invariant same_amount(@sum(), (old self).sum() + other.items[..at].sum(each => each.counted()))

    @add(loss)
  }
}

pub fn Losses.add_returned(edit self, take loss: Loss, step: Int) {
  loss.returned_at = step
  @add(loss)
}

// If `taken` takes away wraparound that has come back into range, returns the step when it did so.
pub fn Losses.return_undone_by(self, taken: Loss) -> Int? {
  if taken.role == :carrier { return none }
  start = @start_of(taken.first.site)
  returned = @items[try @find_from(start, taken, each => each.format == taken.format)]
  is_new = taken.first.step > returned.returned_at
  if is_new or taken.amount.sign() == returned.amount.sign() { none } else { returned.returned_at }
}

pub fn Losses.scale(edit self, factor: i128) {
  claim same_amount(@sum(), (old self).sum() * factor)
  claim every bits: Int {
    if (old self).spare(bits) { @spare(bits) }
  }

  for edit loss in @items {
    proof scaling_keeps_zeros(loss, factor)
    loss.amount = loss.amount *% factor
  }

  proof sum_scales(old @items, @items, factor)
  @remove_where(loss => loss.amount == 0)
}

pub inline fn Losses.remove_where(edit self, is_removed: fn(Loss) -> Bool) {
  claim @items == (old @items).filter(loss => not is_removed(loss))
  claim if every loss in old @items { not is_removed(loss) or loss.counted() == 0 } {
    @sum() == (old self).sum()
  }

  @items.retain(loss => not is_removed(loss))
}

// Removes the losses that lie wholly above a format's bits.
pub fn Losses.remove_above(edit self, format: Format) {
  claim agree(@sum(), (old self).sum(), format.width)
  claim @items == (old @items).filter(loss => format.wrap(loss.amount) != 0)

  spec removed = Losses { items: @items.filter(loss => format.wrap(loss.amount) == 0) }
  proof sum_is_discarded(removed, format)
  proof low_bits.zeros_add(0, removed.sum(), format.width)
  @remove_where(loss => format.wrap(loss.amount) == 0)
  prove @sum() == (old self).sum() - removed.sum()
}

pub inline fn Losses.split_off(edit self, is_moved: fn(Loss) -> Bool) -> Losses {
  claim @sum() + result.sum() == (old self).sum()
  claim result.items == (old @items).filter(is_moved)
  claim @items == (old @items).filter(loss => not is_moved(loss))

  moved = Losses { items: @items.filter(is_moved) }
  if not moved.items.is_empty() { @remove_where(is_moved) }
  moved
}

// The error that some of the losses make together, or none if they have no part in it.
pub inline fn Losses.total(self, is_included: fn(Loss) -> Bool) -> i128? {
  spec is_whole = every loss in @items { is_included(loss) }
  claim if is_whole { same_amount(result else 0, @sum()) }

  var total: i128? = none
  for at, loss in @items {
    invariant if is_whole {
      same_amount(total else 0, @items[..at].sum(each => each.counted()))
    }

    if loss.role.is_counted and is_included(loss) { total = (total else 0) +% loss.amount }
  }

  total
}

// The lines where some of the losses began.
inline fn Losses.origins(self, is_included: fn(Loss) -> Bool) -> Sites {
  @sites(loss => loss.role != :carrier and is_included(loss))
}

pub inline fn Losses.sites(self, is_included: fn(Loss) -> Bool) -> Sites {
  sites_of(@items, is_included)
}

inline fn sites_of(losses: [Loss], is_included: fn(Loss) -> Bool) -> Sites {
  claim every site: Site {
    result.has(site) == any loss in losses { loss.first.site == site and is_included(loss) }
  }

  var sites = Sites.new()
  for loss in losses {
    if is_included(loss) { sites.add(loss.first.site) }
  }

  sites
}

// Whether one of the errors began with this overflow, and none began before it. A carrier is never
// first, since the error didn't begin there.
pub spec fn is_earliest(first: Overflow, losses: [Loss]) -> Bool {
  (any loss in losses { not loss.is_carrier() and loss.first == first })
    and every loss in losses { loss.is_carrier() or first.step <= loss.first.step }
}

pub spec fn has_line(losses: [Loss], site: Site) -> Bool {
  any loss in losses { loss.first.site == site }
}

pub fn Losses.cause(self) -> Cause? {
  claim (result is none) == @items.is_empty()
  claim if result is some(cause) and any loss in @items { not loss.is_carrier() } {
    is_earliest(cause.first, @items)
  }

  claim if result is some(cause) {
    every site: Site { cause.sites.has(site) == has_line(@items, site) }
  }

  earliest = try @items.min_by(loss => (loss.role == :carrier, loss.first.step))
  Cause { first: earliest.first, sites: @sites(_ => true) }
}

pub fn Losses.used_whole(self, blurs: Bool = true) -> Losses {
  claim same_amount(result.sum(), @sum())
  claim result.are_used_whole()

  var used = Losses {}
  for at, loss in @items {
    invariant same_amount(used.sum(), @items[..at].sum(each => each.counted()))

    used.add(Loss { ..loss, format: none, is_blurred: loss.is_blurred or blurs })
  }

  used
}

// The losses of a value that's shifted right, and is then off by `error`. A multiple of 2^count
// changes no bit that's shifted out, so it passes whole. The others are mixed into what's left of
// the error. Returns none if the amounts no longer add up, as when they've outgrown 128 bits.
pub fn Losses.shifted_right(self, count: ShiftCount, error: i128) -> Losses? {
  claim if result is some(shifted) {
    same_amount(shifted.sum(), error) and shifted.are_used_whole()
  }

  if @items.is_empty() and error == 0 { return self }
  var followed = @used_whole(blurs: false)
  fractions = followed.split_off_fractions(count)
  for edit loss in followed.items {
    // A fraction that's still here only shares the blame. It's rounded to odd, so it can't vanish.
    loss.amount = (loss.amount >> count) | i128(Int(not loss.is_whole_after(count)))
  }

  rest = error -% (followed.total(_ => true) else 0)
  if rest == 0 { return followed }
  if fractions.items.all(loss => loss.is_carrier()) { return none }
  followed.add_all(Losses.mix(fractions.items, rest))
  followed
}

// Takes out the errors that don't pass whole through a right shift, along with the lines that only
// share the blame for those.
fn Losses.split_off_fractions(edit self, count: ShiftCount) -> Losses {
  claim if (old self).are_used_whole() { @are_used_whole() and result.are_used_whole() }

  are_partners_whole = @items.all(loss => loss.role != :partner or loss.is_whole_after(count))
  if not @items.any(loss => loss.role.is_counted and loss.is_fraction(count, are_partners_whole)) {
    return Losses.new()
  }

  followed = @origins(loss => not loss.is_fraction(count, are_partners_whole))
  @split_off(loss => loss.is_fraction(count, are_partners_whole) and not loss.is_carrying(followed))
}

// Makes the losses add up to `error`, after they've pushed the machine's value out of a format that
// holds the exact one. That wrap is no new overflow, so it goes to the loss that pushed furthest.
pub fn Losses.absorb(edit self, error: i128) {
  proved require @sum() != 0 or error == 0
  proved require every loss in @items { agree(@sum(), error, loss.intact_bits()) }
  claim same_amount(@sum(), error) and @items.size == old @items.size
  claim every kept in @items { kept.has_format_in(old @items) }

  wrap = error -% (@total(_ => true) else 0)
  if wrap == 0 { return }
  proof has_counted_loss(self)
  prove every loss in @items { ends_in_zeros(wrap, loss.intact_bits()) } by {
    low_bits.zeros_add_wrapping(0, @sum() - error, wrap, loss.intact_bits())
  }

  furthest = @items.find_max_by(
    loss => (loss.role.is_counted, if wrap < 0 { loss.amount } else { 0 -% loss.amount })
  ) else never
  prove @items[furthest].role.is_counted and same_amount(@sum() + wrap, error)
  @items[furthest].grow(wrap)
  prove same_amount(@sum(), (old self).sum() + wrap)
}

// Adds an instruction whose format doesn't hold its exact result. Whatever part of the error the
// losses don't explain began there.
pub fn Losses.add_overflow(edit self, here: Overflow, format: Format, actual: i128, exact: i128) {
  proved require agree(@sum(), actual - exact, format.width)
  claim same_amount(@sum(), actual - exact)
  claim every kept in @items { kept.format == format or kept.has_format_in(old @items) }

  @remove_where(
    loss => loss.first.site == here.site and loss.role == :carrier and loss.format == format
  )
  amount = actual -% exact -% (@total(_ => true) else 0)
  prove same_amount(amount, actual - exact - @sum())
  proof low_bits.zeros_add_wrapping(0, @sum() - (actual - exact), amount, format.width)
  @add(Loss { first: here, amount, role: :origin, format })

  // If the value's wraparound is just what the right one would lose, that's why the format is too
  // narrow, whatever else is wrong with it. Otherwise it would still lose bits with that gone.
  lost = format.wrap(exact) -% exact
  is_wrapped = @total(loss => not loss.reaches(format)) == lost
  carried = @origins(loss => not (is_wrapped and loss.reaches(format)))
  @add(Loss { first: here, amount: lost, role: :carrier, format, carried })
}

// For when losses have been taken away: the lines that only carried them go too.
pub fn Losses.split_off_idle_carriers(edit self) -> Losses {
  claim @sum() == (old self).sum()

  origins = @origins(_ => true)
  @split_off(loss => loss.is_idle(origins))
}

// For when what was taken away may have been added back. An idle carrier returns to cancel against
// its own line. The rest return with it, or with an error in their own direction, unless they're
// wholly above the format's bits.
pub fn Losses.take_back_carriers(edit self, edit idle: Losses, format: Format) {
  claim same_amount(@sum(), (old self).sum())

  (origins, lines) = (@origins(_ => true), @sites(_ => true))
  var is_added_back = false, lost: i128 = 0
  for loss in idle.items {
    if not loss.is_carrying(origins) { continue }
    if lines.has(loss.first.site) { is_added_back = true }
    if format.wrap(loss.amount) != 0 { lost = lost +% loss.amount }
  }

  if not is_added_back and (lost == 0 or lost.sign() != @total(_ => true)?.sign()) { return }
  @add_all(idle.split_off(loss => {
    loss.is_carrying(origins) and (lines.has(loss.first.site) or format.wrap(loss.amount) != 0)
  }))
}

// For when a format has discarded losses: a line that carried them may still be too narrow for the
// value, and is then blamed in their place.
pub fn Losses.promote_idle_carriers(edit self, format: Format) {
  claim same_amount(@sum(), (old self).sum())
  claim every kept in @items { kept.has_format_in(old @items) }

  origins = @origins(_ => true)
  for loss in @split_off(each => each.is_idle(origins)).items {
    invariant same_amount(@sum(), (old self).sum())
    invariant every kept in @items { kept.has_format_in(old @items) }

    if not loss.reaches(format) { @add(Loss { ..loss, role: :partner }) }
  }
}

// The losses of a result that doesn't depend linearly on `parts`. Each line answers for the
// whole of its error, which can still cancel as a whole.
pub fn Losses.mix(take parts: List<Loss>, error: i128) -> Losses {
  require error != 0

  // The error is counted once, if any of the parts can account for it.
  claim result.sum() == error or result.sum() == 0
  claim every part in old parts {
    if not part.is_carrier() and ends_in_zeros(error, part.intact_bits()) { result.sum() == error }
  }

  // Mixing neither loses the earliest overflow nor makes one up.
  claim every part in old parts { part.is_kept_in(result.items) }
  claim every kept in result.items { has_overflow(old parts, kept.first) }
  claim if every part in old parts { part.intact_bits() == 0 } { result.are_used_whole() }

  origins = sites_of(parts, part => not part.is_carrier())
  parts.sort_by(part => (part.first.site, part.is_carrying(origins)))
  var items = List<Loss>()
  for at, part in parts {
    invariant every done in parts[..at] { done.is_kept_in(items) }
    invariant every later in 0..items.size {
      every earlier in 0..later {
        (items[earlier].first.site, items[earlier].is_carrier())
          < (items[later].first.site, items[later].is_carrier())
      }
    }

    invariant if items.last() is some(last) {
      at > 0
        and last.first.site == parts[at - 1].first.site
        and last.is_carrier() == parts[at - 1].is_carrying(origins)
    }

    invariant every kept in items { has_overflow(parts, kept.first) }
    invariant every kept in items { not kept.role.is_counted and kept.amount == error }
    invariant every done in parts[..at] {
      done.is_carrier() or any kept in items {
        not kept.is_carrier() and kept.intact_bits() <= done.intact_bits()
      }
    }

    role: Role = if part.is_carrying(origins) { :carrier } else { :partner }

    if edit items.last() is some(same)
        and same.first.site == part.first.site
        and same.role == role {
      same.merge_history(part)
      if part.intact_bits() < same.intact_bits() { same.format = part.format }
    } else {
      items.push(Loss { ..part, amount: error, role, is_blurred: true })
    }
  }

  // The narrowest is counted, because it's the last that could come back into range. But
  // wraparound can't account for an error in lower bits than it lost. That's the instruction's own
  // overflow, which `add_overflow` goes on to count.
  partners = items.count(loss => loss.role == :partner)
  prove items.sum(loss => loss.counted()) == 0
  if items.find_min_by(loss => (loss.is_carrier(), loss.intact_bits())) is some(narrowest) {
    prove every part in old parts {
      if not part.is_carrier() and ends_in_zeros(error, part.intact_bits()) {
        ends_in_zeros(error, items[narrowest].intact_bits())
      }
    } by {
      low_bits.fewer_zeros(error, part.intact_bits(), items[narrowest].intact_bits())
    }

    if items[narrowest].can_account_for(error) {
      items[narrowest].role = if partners == 1 { :origin } else { :lead }
    }
  }

  Losses { items }
}
