// Errors that go into an operation that isn't linear can't be told apart in its result.

part of losses

// The losses of a result that doesn't depend linearly on `parts`. Each line answers for the
// whole of its error, which can still cancel as a whole.
pub fn Losses.mix(take parts: List<Loss>, error: i128) -> Losses {
  require error != 0

  // The error is counted once, if any of the parts can account for it.
  claim result.sum() == error or result.sum() == 0
  claim every part in old parts {
    if not part.is_carrier() and ends_in_zeros(error, part.intact_bits()) { result.sum() == error }
  }

  // Mixing neither loses the earliest overflow nor makes one up.
  claim every part in old parts { part.is_kept_in(result.items) }
  claim every kept in result.items { has_overflow(old parts, kept.first) }
  claim if every part in old parts { part.intact_bits() == 0 } { result.are_used_whole() }

  origins = sites_of(parts, part => not part.is_carrier())
  parts.sort_by(part => (part.first.site, part.is_carrying(origins)))
  var items = List<Loss>()
  for at, part in parts {
    invariant every done in parts[..at] { done.is_kept_in(items) }
    invariant every later in 0..items.size {
      every earlier in 0..later {
        (items[earlier].first.site, items[earlier].is_carrier())
          < (items[later].first.site, items[later].is_carrier())
      }
    }

    invariant if items.last() is some(last) {
      at > 0
        and last.first.site == parts[at - 1].first.site
        and last.is_carrier() == parts[at - 1].is_carrying(origins)
    }

    invariant every kept in items { has_overflow(parts, kept.first) }
    invariant every kept in items { not kept.role.is_counted and kept.amount == error }
    invariant every done in parts[..at] {
      done.is_carrier() or any kept in items {
        not kept.is_carrier() and kept.intact_bits() <= done.intact_bits()
      }
    }

    role: Role = if part.is_carrying(origins) { :carrier } else { :partner }

    if edit items.last() is some(same)
        and same.first.site == part.first.site
        and same.role == role {
      same.merge_history(part)
      if part.intact_bits() < same.intact_bits() { same.extent = part.extent }
    } else {
      items.push(Loss { ..part, amount: error, role, is_measured: false })
    }
  }

  // The narrowest is counted, because it's the last that could come back into range. But
  // wraparound can't account for an error in lower bits than it lost. That's the instruction's own
  // overflow, which `add_overflow` goes on to count.
  partners = items.count(loss => loss.role == :partner)
  prove items.sum(loss => loss.counted()) == 0
  if items.find_min_by(loss => (loss.is_carrier(), loss.intact_bits())) is some(narrowest) {
    prove every part in old parts {
      if not part.is_carrier() and ends_in_zeros(error, part.intact_bits()) {
        ends_in_zeros(error, items[narrowest].intact_bits())
      }
    } by {
      low_bits.fewer_zeros(error, part.intact_bits(), items[narrowest].intact_bits())
    }

    if items[narrowest].can_account_for(error) {
      items[narrowest].role = if partners == 1 { :origin } else { :lead }
    }
  }

  Losses { items }
}

fn Loss.can_account_for(self, error: i128) -> Bool {
  claim result == ends_in_zeros(error, @intact_bits())

  :wraparound(own) = @extent else return true
  proof low_bits.wraps_alike(own, error, 0)
  own.wrap(error) == 0
}
