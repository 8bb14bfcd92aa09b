// Errors from different lines that add up to nothing. They aren't blamed, but they're remembered,
// since taking one of them away brings back the others.
//
// They start out loose, and each step has to copy them one by one. Once no value is wrong they can
// be packed into a parcel, which a step adds or scales as a single amount.

import ./formats { Format, max_width }
import ./losses { Losses, ShiftCount }
import ./low_bits { same_amount }

// With more, a value's parcels could cost more than its losses, and pile up over a long recording.
const max_parcels = 8

// A multiple of some losses. The factor has the low zero bits that all their amounts share, so a
// format or a shift treats the parcel as one amount.
type Parcel { id: Int, losses: Frozen<Losses>, factor: i128 }
  claim same_amount(@losses.sum(), 0)

fn Parcel.pack(take loose: Losses, id: Int) -> Parcel {
  proved require same_amount(loose.sum(), 0)

  var zeros: ShiftCount = max_width - 1
  for loss in loose.items {
    while zeros > 0 and not losses.passes_whole(loss.amount, zeros) { zeros -= 1 }
  }

  match loose.shifted_right(zeros, 0) {
    some(shifted) => Parcel { id, losses: Frozen.of(shifted), factor: i128(1) << zeros }
    none => Parcel { id, losses: Frozen.of(loose), factor: 1 }
  }
}

fn unpack(parcels: [Parcel]) -> Losses {
  claim same_amount(result.sum(), 0)

  var unpacked = Losses.new()
  for parcel in parcels {
    var scaled = copy parcel.losses.value
    scaled.scale(parcel.factor)
    unpacked.add_all(scaled)
  }

  unpacked
}

pub type Offsets { loose: Losses = Losses.new(), parcels: List<Parcel> = [] }
  claim same_amount(@loose.sum(), 0) and @parcels.size <= max_parcels

pub fn Offsets.new() -> Offsets { Offsets {} }

pub fn Offsets.is_empty(self) -> Bool { @loose.items.is_empty() and @parcels.is_empty() }

// How many losses a step has to copy one by one.
pub fn Offsets.copy_cost(self) -> Int { @loose.items.size }

pub fn Offsets.add(edit self, balanced: Losses) {
  proved require same_amount(balanced.sum(), 0)

  @loose.add_all(balanced)
}

pub fn Offsets.add_all(edit self, other: Offsets) {
  @loose.add_all(other.loose)
  for parcel in other.parcels {
    match @parcels.find_where(each => each.id == parcel.id) {
      some(at) => @parcels[at].factor = @parcels[at].factor +% parcel.factor
      none => @parcels.push(parcel)
    }
  }

  if @parcels.size > max_parcels { @loose.add_all(unpack(replace(edit @parcels, []))) }
}

pub fn Offsets.scale(edit self, factor: i128) {
  @loose.scale(factor)
  for edit parcel in @parcels { parcel.factor = parcel.factor *% factor }
}

// The parcels stay as they are, since changing their losses would mean copying them. Packing
// shifted those, which used them whole, unless their amounts had outgrown 128 bits.
pub fn Offsets.used_whole(self) -> Offsets {
  var loose = @loose.used_whole()
  loose.unmeasure_carriers()
  Offsets { loose, parcels: @parcels }
}

// Those that don't pass whole are mixed into nothing.
pub fn Offsets.shifted_right(self, count: ShiftCount) -> Offsets {
  var parcels = @parcels.filter(parcel => losses.passes_whole(parcel.factor, count))
  for edit parcel in parcels { parcel.factor = parcel.factor >> count }
  Offsets { loose: @loose.shifted_right(count, 0) else Losses.new(), parcels }
}

// Makes one parcel of them all. No other parcel may have this id, which the packer sees to.
pub fn Offsets.pack(edit self, id: Int) {
  @loosen()
  if @loose.items.is_empty() { return }
  @parcels = [Parcel.pack(replace(edit @loose, Losses.new()), id)]
}

fn Offsets.loosen(edit self) {
  if not @parcels.is_empty() { @loose.add_all(unpack(replace(edit @parcels, []))) }
}

// For when `added` is about to join `present`. If either has an error from one of these lines, it
// may be taking that away, so they all go back into `present`.
pub inline fn Offsets.restore_if_upset(edit self, edit present: Losses, added: Losses) {
  claim same_amount(present.sum(), (old present).sum())

  // Only a wrong value can upset them, so until then they can stay packed.
  if @is_empty() or (present.items.is_empty() and added.items.is_empty()) { return }
  @loosen()
  lines = @loose.sites(_ => true)
  if present.items.any(loss => lines.has(loss.first.site))
      or added.items.any(loss => lines.has(loss.first.site)) {
    @restore(edit present)
  }
}

// For when their value is put in a format. It drops each parcel that's wholly above its bits. If it
// could cancel any of the loose losses, they all go back into `present`.
pub inline fn Offsets.enter(edit self, format: Format, exact: i128, edit present: Losses) {
  claim same_amount(present.sum(), (old present).sum())

  if not @parcels.is_empty() { @parcels.retain(parcel => format.wrap(parcel.factor) != 0) }
  if not @loose.items.all(loss => loss.persists(format, exact)) { @restore(edit present) }
}

fn Offsets.restore(edit self, edit present: Losses) {
  claim same_amount(present.sum(), (old present).sum())

  present.add_all(replace(edit @loose, Losses.new()))
}
