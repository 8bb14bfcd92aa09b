// A value's error, divided among the lines where it began. The parts are added and scaled along
// with the value, so a line's part is zero once it has canceled.

import ./causes { Cause, Overflow, Site, Sites }
import ./formats { Format }

// The counted amounts add up to the error. The others only tell when a line's blame has canceled.
table Role | is_counted: Bool {
  origin   | true   // the error began at this line
  lead     | true   // it stands for errors that were mixed, and can't be told apart any more
  partner  | false  // another line in such a mixture, with the same amount as the lead
  carrier  | false  // it's too narrow for a wrong value, and would lose this much of the right one
}

// Amounts are kept modulo 2^128, since two that offset each other can be scaled without limit.
pub type Loss {
  pub readonly first: Overflow,
  pub readonly amount: i128,
  role: Role,

  // Wraparound loses only the bits above its format, so it can still come back into range. This is
  // none once an instruction has used the value whole, since any bit may then be wrong.
  format: Format?,
  carried: Sites = Sites.new(),       // a carrier is blamed only along with one of these lines
  pub readonly returned_at: Int = 0,  // the step at which it last came back into range
}

// Whether the loss can have changed the bits that a format keeps.
pub fn Loss.reaches(self, format: Format) -> Bool {
  own = @format else return true
  own.width < format.width
}

// Whether the loss still matters once its value is put in a format.
pub fn Loss.persists(self, format: Format, exact: i128) -> Bool {
  if @format is some(own) and not @reaches(format) {
    // Wraparound has canceled once the exact number no longer needs the bits that were lost.
    return not (own.holds(exact) or Format { ..own, sign: format.sign }.holds(exact))
  }

  format.wrap(@amount) != 0
}

// They're in order of site. A line has at most two losses in each role, one that was used whole and
// one that wasn't, however often it has overflowed.
pub type Losses { pub readonly items: List<Loss> = [] }

pub fn Losses.new() -> Losses { Losses {} }

pub fn Losses.add(edit self, take loss: Loss) {
  if loss.amount == 0 { return }
  start = @start_of(loss.first.site)
  if @find_from(start, loss, each => each.format == loss.format) is some(at) {
    same = @items.remove(at)
    loss.amount = loss.amount +% same.amount
    if same.first.step < loss.first.step { loss.first = same.first }
    loss.carried.add_all(same.carried)
    loss.returned_at = max(loss.returned_at, same.returned_at)
  }

  // An error that was used whole can cancel the wraparound that it came from.
  if @find_from(start, loss, each => each.amount +% loss.amount == 0) is some(at) {
    _ = @items.remove(at)
  } else if loss.amount != 0 {
    @items.insert(start, loss)
  }
}

fn Losses.start_of(self, site: Site) -> Size {
  @items.partition_point(loss => loss.first.site < site)
}

// Searches the losses with the same line and role as `like`. That line's begin at `start`.
inline fn Losses.find_from(self, start: Size, like: Loss, is_wanted: fn(Loss) -> Bool) -> Size? {
  for at in start..@items.size {
    if @items[at].first.site != like.first.site { break }
    if @items[at].role == like.role and is_wanted(@items[at]) { return at }
  }

  none
}

pub fn Losses.add_all(edit self, other: Losses) {
  for loss in other.items { @add(loss) }
}

pub fn Losses.add_returned(edit self, take loss: Loss, step: Int) {
  loss.returned_at = step
  @add(loss)
}

// If `taken` takes away wraparound that has come back into range, returns the step when it did so.
pub fn Losses.return_undone_by(self, taken: Loss) -> Int? {
  if taken.role == :carrier { return none }
  start = @start_of(taken.first.site)
  returned = @items[try @find_from(start, taken, each => each.format == taken.format)]
  is_new = taken.first.step > returned.returned_at
  if is_new or taken.amount.sign() == returned.amount.sign() { none } else { returned.returned_at }
}

pub fn Losses.scale(edit self, factor: i128) {
  for edit loss in @items { loss.amount = loss.amount *% factor }
  @remove_where(loss => loss.amount == 0)
}

inline fn Losses.remove_where(edit self, is_removed: fn(Loss) -> Bool) {
  @items.retain(loss => not is_removed(loss))
}

pub inline fn Losses.split_off(edit self, is_moved: fn(Loss) -> Bool) -> Losses {
  moved = Losses { items: @items.filter(is_moved) }
  if not moved.items.is_empty() { @remove_where(is_moved) }
  moved
}

// The error that some of the losses make together, or none if they have no part in it.
pub inline fn Losses.total(self, is_included: fn(Loss) -> Bool) -> i128? {
  var total: i128? = none
  for loss in @items {
    if loss.role.is_counted and is_included(loss) { total = (total else 0) +% loss.amount }
  }

  total
}

// The lines where some of the losses began.
inline fn Losses.origins(self, is_included: fn(Loss) -> Bool) -> Sites {
  @sites(loss => loss.role != :carrier and is_included(loss))
}

pub inline fn Losses.sites(self, is_included: fn(Loss) -> Bool) -> Sites {
  var sites = Sites.new()
  for loss in @items {
    if is_included(loss) { sites.add(loss.first.site) }
  }

  sites
}

// A carrier is never first, since the error didn't begin there.
pub fn Losses.cause(self) -> Cause? {
  claim (result is none) == @items.is_empty()

  earliest = try @items.min_by(loss => (loss.role == :carrier, loss.first.step))
  Cause { first: earliest.first, sites: @sites(_ => true) }
}

pub fn Losses.used_whole(self) -> Losses {
  var used = Losses {}
  for loss in @items { used.add(Loss { ..loss, format: none }) }
  used
}

// Makes the losses add up to `error`, after they've pushed the machine's value out of a format that
// holds the exact one. That wrap is no new overflow, so it goes to the loss that pushed furthest.
pub fn Losses.absorb(edit self, error: i128) {
  wrap = error -% (@total(_ => true) else 0)
  if wrap == 0 { return }
  edit furthest = @items.max_by(
    loss => (loss.role.is_counted, if wrap < 0 { loss.amount } else { 0 -% loss.amount })
  ) else panic("only an overflow can make a value wrong")
  furthest.amount = furthest.amount +% wrap
}

// Adds an instruction whose format doesn't hold its exact result. Whatever part of the error the
// losses don't explain began there.
pub fn Losses.add_overflow(edit self, here: Overflow, format: Format, actual: i128, exact: i128) {
  @remove_where(
    loss => loss.first.site == here.site and loss.role == :carrier and loss.format == format
  )
  amount = actual -% exact -% (@total(_ => true) else 0)
  @add(Loss { first: here, amount, role: :origin, format })

  // If the value is wrapped, that's why the format is too narrow, whatever else is wrong with it.
  is_wrapped = @total(loss => not loss.reaches(format)) is not none
  carried = @origins(loss => not (is_wrapped and loss.reaches(format)))
  @add(Loss { first: here, amount: format.wrap(exact) -% exact, role: :carrier, format, carried })
}

pub fn Losses.remove_idle_carriers(edit self) {
  origins = @origins(_ => true)
  @remove_where(loss => loss.role == :carrier and not loss.carried.has_any(origins))
}

// The losses of a result that doesn't depend linearly on `parts`. Each line answers for the
// whole of its error, which can still cancel as a whole.
pub fn Losses.mix(take parts: List<Loss>, error: i128) -> Losses {
  require error != 0

  parts.sort_by(loss => loss.first.site)
  var lines = List<Loss>()
  for loss in parts {
    if loss.role == :carrier { continue }
    if edit lines.last() is some(same) and same.first.site == loss.first.site {
      if loss.first.step < same.first.step { same.first = loss.first }
      if loss.format is none { same.format = none }
    } else {
      lines.push(Loss { ..loss, amount: error, role: :partner })
    }
  }

  // The narrowest is counted, because it's the last that could come back into range.
  role: Role = if lines.size == 1 { :origin } else { :lead }
  edit narrowest = lines.min_by(loss => loss.format?.width else 0) else return Losses {}
  narrowest.role = role

  var mixed = Losses { items: lines }
  for loss in parts {
    if loss.role == :carrier { mixed.add(Loss { ..loss, amount: error }) }
  }

  mixed
}
