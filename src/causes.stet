// Which overflows made a value wrong.

// An instruction's position in its routine.
pub type Site = Size

// One occasion on which an instruction's format didn't hold an exact value.
pub data Overflow { step: Int, site: Site, samples_read: Int }

// The first overflow behind an error, and the site of every overflow that added to it. Without the
// sites, an overflow that always came second would look harmless.
pub type Cause { pub readonly first: Overflow, pub readonly sites: Sites }

pub fn Cause.of(overflow: Overflow) -> Cause {
  claim result.first == overflow

  Cause { first: overflow, sites: Sites.of(overflow.site) }
}

pub fn Cause.merge(edit self, other: Cause) {
  claim @first == old @first or @first == other.first
  claim @first.step == min(old @first.step, other.first.step)

  if other.first.step < @first.step { @first = other.first }
  @sites.add_all(other.sites)
}

// A bit set whose first word is inline, so that a routine of up to 64 instructions never allocates.
pub type Sites { first_word: u64 = 0, later_words: List<u64> = [] }

pub fn Sites.new() -> Sites { Sites {} }

pub fn Sites.of(site: Site) -> Sites {
  bit = u64(1) << (site % 64)
  if site < 64 { return Sites { first_word: bit } }
  Sites { later_words: List.filled(site / 64 - 1, u64(0)) + [bit] }
}

pub fn Sites.has(self, site: Site) -> Bool {
  word = if site < 64 { @first_word } else { @later_words.get(site / 64 - 1) else return false }
  (word >> (site % 64)) & 1 == 1
}

pub fn Sites.add_all(edit self, other: Sites) {
  @first_word |= other.first_word
  for at, word in other.later_words {
    if at < @later_words.size { @later_words[at] |= word } else { @later_words.push(word) }
  }
}
