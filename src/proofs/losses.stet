part of losses

pub proof fn has_counted_loss(losses: Losses) {
  require losses.sum() != 0
  claim any loss in losses.items { loss.counted() != 0 and not loss.is_carrier() }
}

proof fn sum_ends_in_zeros(items: [Loss], bits: Int) {
  require bits >= 0, every loss in items { ends_in_zeros(loss.counted(), bits) }
  claim ends_in_zeros(items.sum(loss => loss.counted()), bits)

  if items.last() is some(last) {
    rest = items[..items.size - 1]
    sum_ends_in_zeros(rest, bits)
  }
}

// Losses that each leave some low bits alone do so together.
pub proof fn sum_spares(losses: Losses, bits: Int) {
  require bits >= 0, every loss in losses.items { loss.is_carrier() or loss.intact_bits() >= bits }
  claim ends_in_zeros(losses.sum(), bits)

  sum_ends_in_zeros(losses.items, bits)
}

pub proof fn sum_is_discarded(losses: Losses, format: Format) {
  require every loss in losses.items { not loss.reaches(format) or format.wrap(loss.amount) == 0 }
  claim ends_in_zeros(losses.sum(), format.width)

  prove every loss in losses.items { ends_in_zeros(loss.counted(), format.width) } by {
    if loss.reaches(format) { low_bits.wraps_alike(format, loss.amount, 0) }
  }

  sum_ends_in_zeros(losses.items, format.width)
}

pub proof fn can_absorb(losses: Losses, format: Format, error: Int) {
  require every loss in losses.items { loss.reaches(format) }
  require agree(losses.sum(), error, format.width)
  claim every loss in losses.items { agree(losses.sum(), error, loss.intact_bits()) }
}

proof fn scaling_keeps_zeros(loss: Loss, factor: i128) {
  claim if loss.role.is_counted { ends_in_zeros(loss.amount *% factor, loss.intact_bits()) }

  if loss.role.is_counted {
    low_bits.zeros_scale(loss.amount, factor, loss.intact_bits())
    low_bits.zeros_add_wrapping(loss.amount * factor, 0, loss.amount *% factor, loss.intact_bits())
  }
}

proof fn sum_scales(items: [Loss], scaled: [Loss], factor: i128) {
  require scaled.size == items.size
  require every at, loss in items {
    scaled[at].role == loss.role and scaled[at].amount == loss.amount *% factor
  }

  claim same_amount(scaled.sum(loss => loss.counted()), items.sum(loss => loss.counted()) * factor)

  if items.size > 0 {
    last = items.size - 1
    sum_scales(items[..last], scaled[..last], factor)
    prove same_amount(scaled[last].counted(), items[last].counted() * factor)
  }
}
