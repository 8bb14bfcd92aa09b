// Which overflows made a value wrong.

// An instruction's position in its routine.
pub type Site = Size

// One occasion on which an instruction's format didn't hold an exact value.
pub data Overflow { step: Int, site: Site, samples_read: Int }

// The first overflow behind an error, and the site of every overflow that added to it. Without the
// sites, an overflow that always came second would look harmless.
pub data Cause { first: Overflow, sites: Sites }

// A bit set whose first word is inline, so that a routine of up to 64 instructions never allocates.
pub type Sites { first_word: u64 = 0, later_words: List<u64> = [] }

pub fn Sites.new() -> Sites {
  claim every site: Site { not result.has(site) }

  Sites {}
}

pub fn Sites.add(edit self, site: Site) {
  claim every member: Site { @has(member) == ((old self).has(member) or member == site) }

  bit = u64(1) << (site % 64)
  if site < 64 {
    @first_word |= bit
  } else {
    @later_words.grow_to(site / 64, 0)
    @later_words[site / 64 - 1] |= bit
  }
}

fn Sites.later_word(self, index: Size) -> u64 { @later_words.get(index) else 0 }

pub fn Sites.has(self, site: Site) -> Bool {
  word = if site < 64 { @first_word } else { @later_word(site / 64 - 1) }
  (word >> (site % 64)) & 1 == 1
}

pub fn Sites.has_any(self, other: Sites) -> Bool {
  shared_words = min(@later_words.size, other.later_words.size)
  @first_word & other.first_word != 0
    or shared_words.any_below(at => @later_words[at] & other.later_words[at] != 0)
}

pub fn Sites.add_all(edit self, other: Sites) {
  claim every site: Site { @has(site) == ((old self).has(site) or other.has(site)) }

  @first_word |= other.first_word
  for at, word in other.later_words {
    invariant @later_words.size >= at and @first_word == old @first_word | other.first_word
    invariant every index: Size {
      added = if index < at { other.later_word(index) } else { 0 }
      @later_word(index) == (old self).later_word(index) | added
    }

    if at < @later_words.size { @later_words[at] |= word } else { @later_words.push(word) }
  }
}
