// A carrier is blamed only while an error that it carried is in the value. Otherwise it is idle.

part of losses

fn Loss.is_carrying(self, origins: Sites) -> Bool { @is_carrier() and @carried.has_any(origins) }

fn Loss.is_idle(self, origins: Sites) -> Bool { @is_carrier() and not @is_carrying(origins) }

// Nothing shows that a format discards such a carrier, so it stays as long as what it carried does.
fn Loss.is_unmeasured_carrier(self) -> Bool {
  @is_carrier() and @extent is :used_whole and not @is_measured
}

// For a value that `min` or `max` has chosen. Using it whole merges a line's carriers, and so may
// sum what the line would lose of an operand and of a result. `mix` unmeasures carriers too.
pub fn Losses.unmeasure_carriers(edit self) {
  claim @sum() == (old self).sum()

  for edit loss in @items { loss.is_measured = false }
}

// For when losses have been taken away: the lines that only carried them go too.
pub fn Losses.split_off_idle_carriers(edit self) -> Losses {
  claim @sum() == (old self).sum()

  origins = @origins(_ => true)
  @split_off(loss => loss.is_idle(origins))
}

// For when what was taken away may have been added back. An idle carrier returns to cancel against
// its own line. The rest return with it, or with an error in their own direction, unless they're
// wholly above the format's bits.
pub fn Losses.take_back_carriers(edit self, edit idle: Losses, format: Format) {
  claim same_amount(@sum(), (old self).sum())

  (origins, lines) = (@origins(_ => true), @sites(_ => true))
  var is_added_back = false, lost: i128 = 0
  for loss in idle.items {
    if not loss.is_carrying(origins) { continue }
    if lines.has(loss.first.site) { is_added_back = true }
    if format.wrap(loss.amount) != 0 { lost = lost +% loss.amount }
  }

  if not is_added_back and (lost == 0 or lost.sign() != @total(_ => true)?.sign()) { return }
  @add_all(idle.split_off(loss => {
    loss.is_carrying(origins) and (lines.has(loss.first.site) or format.wrap(loss.amount) != 0)
  }))
}

// For when a format has discarded losses: a line that carried them may still be too narrow for the
// value, and is then blamed in their place.
pub fn Losses.promote_idle_carriers(edit self, format: Format) {
  claim same_amount(@sum(), (old self).sum())
  claim every kept in @items { kept.has_extent_in(old @items) }

  origins = @origins(_ => true)
  for loss in @split_off(each => each.is_idle(origins)).items {
    invariant same_amount(@sum(), (old self).sum())
    invariant every kept in @items { kept.has_extent_in(old @items) }

    if not loss.reaches(format) { @add(Loss { ..loss, role: :partner }) }
  }
}
