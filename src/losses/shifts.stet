// Follows errors through a right shift. Shifting by 2 turns an error of -256 into -64, whatever
// else is in the value, so that one passes whole. An error of -2 is a fraction, which may or may
// not change the result.

part of losses

pub type ShiftCount = Int where 0 <= it < max_width

// Whether an amount is a multiple of 2^count.
pub fn passes_whole(amount: i128, count: ShiftCount) -> Bool {
  u64.wrap(amount) & ((u64(1) << count) - 1) == 0
}

// A lead counts its partners' errors, so it can't pass whole through a shift unless they do.
fn Loss.is_fraction(self, count: ShiftCount, are_partners_whole: Bool) -> Bool {
  not passes_whole(@amount, count) or (@role == :lead and not are_partners_whole)
}

// The losses of a value that's shifted right, and is then off by `error`. A multiple of 2^count
// changes no bit that's shifted out, so it passes whole. The others are mixed into what's left of
// the error. Returns none if the amounts no longer add up, as when they've outgrown 128 bits.
pub fn Losses.shifted_right(self, count: ShiftCount, error: i128) -> Losses? {
  claim if result is some(shifted) {
    same_amount(shifted.sum(), error) and shifted.are_used_whole()
  }

  if @items.is_empty() and error == 0 { return self }
  var followed = @used_whole()
  fractions = followed.split_off_fractions(count)
  for edit loss in followed.items {
    // A fraction that's still here only shares the blame. It's rounded to odd, so it can't vanish.
    loss.amount = (loss.amount >> count) | i128(Int(not passes_whole(loss.amount, count)))
  }

  rest = error -% (followed.total(_ => true) else 0)
  if rest == 0 { return followed }
  if fractions.items.all(loss => loss.is_carrier()) { return none }
  followed.add_all(Losses.mix(fractions.items, rest))
  followed
}

// Takes out the errors that don't pass whole through a right shift, along with the lines that only
// share the blame for those.
fn Losses.split_off_fractions(edit self, count: ShiftCount) -> Losses {
  claim if (old self).are_used_whole() { @are_used_whole() and result.are_used_whole() }

  are_partners_whole = @items.all(loss => loss.role != :partner or passes_whole(loss.amount, count))
  if not @items.any(loss => loss.role.is_counted and loss.is_fraction(count, are_partners_whole)) {
    return Losses.new()
  }

  followed = @origins(loss => not loss.is_fraction(count, are_partners_whole))
  @split_off(loss => loss.is_fraction(count, are_partners_whole) and not loss.is_carrying(followed))
}
