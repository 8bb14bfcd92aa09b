// Losses that offset each other, packed so that a step can add and scale them without copying them.

import ./formats { Format, max_width }
import ./losses { Losses, ShiftCount }
import ./low_bits { same_amount }

// With more, a value's parcels could cost more than its losses, and pile up over a long recording.
const max_parcels = 8

// A multiple of some losses. The factor has the low zero bits that all their amounts share, so a
// format or a shift treats the parcel as one amount.
type Parcel { id: Int, losses: Frozen<Losses>, factor: i128 }
  claim same_amount(@losses.sum(), 0)

pub type Parcels { items: List<Parcel> = [] }

pub fn Parcels.new() -> Parcels { Parcels {} }

// No other parcel may have this id.
pub fn Parcels.pack(offset: Losses, id: Int) -> Parcels {
  proved require same_amount(offset.sum(), 0)

  if offset.items.is_empty() { return Parcels {} }
  var zeros: ShiftCount = max_width - 1
  for loss in offset.items {
    while zeros > 0 and not loss.is_whole_after(zeros) { zeros -= 1 }
  }

  parcel = match offset.shifted_right(zeros, 0) {
    some(shifted) => Parcel { id, losses: Frozen.of(shifted), factor: i128(1) << zeros }
    none => Parcel { id, losses: Frozen.of(offset), factor: 1 }
  }

  Parcels { items: [parcel] }
}

pub fn Parcels.unpack(self) -> Losses {
  claim same_amount(result.sum(), 0)

  var offset = Losses.new()
  for parcel in @items {
    var losses = copy parcel.losses.value
    losses.scale(parcel.factor)
    offset.add_all(losses)
  }

  offset
}

pub fn Parcels.is_empty(self) -> Bool { @items.is_empty() }

pub fn Parcels.are_too_many(self) -> Bool { @items.size > max_parcels }

pub fn Parcels.add_all(edit self, other: Parcels) {
  for parcel in other.items {
    match @items.find_where(each => each.id == parcel.id) {
      some(at) => @items[at].factor = @items[at].factor +% parcel.factor
      none => @items.push(parcel)
    }
  }
}

pub fn Parcels.scale(edit self, factor: i128) {
  for edit parcel in @items { parcel.factor = parcel.factor *% factor }
}

// A parcel that doesn't pass whole is mixed into nothing.
pub fn Parcels.shifted_right(self, count: ShiftCount) -> Parcels {
  var items = @items.filter(parcel => u64.wrap(parcel.factor) % (u64(1) << count) == 0)
  for edit parcel in items { parcel.factor = parcel.factor >> count }
  Parcels { items }
}

// Removes those that lie wholly above a format's bits, or have canceled.
pub fn Parcels.remove_above(edit self, format: Format) {
  @items.retain(parcel => format.wrap(parcel.factor) != 0)
}
