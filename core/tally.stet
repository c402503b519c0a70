// Adds up the free chunks that have at least some number of words, without looking through them.

// The largest number that it can be asked about.
pub const most_words = 256

pub type Least = Int where 2 <= it <= most_words

pub type Tally {
  // The words in all the chunks of each size. The last item includes every larger chunk.
  by_size: List<Int>,

  // It keeps the total for one size at hand.
  pub readonly least: Least,
  pub readonly words: Int,
}
  claim @by_size.size == most_words + 1 and @words == @by_size[@least..].sum()

pub fn Tally.new() -> Tally {
  claim result.least == most_words and every least: Least { result.total_from(least) == 0 }

  Tally { by_size: List.filled(most_words + 1, 0), least: most_words, words: 0 }
}

// Counts a chunk in, or with a negative change, out.
pub inline fn Tally.change(edit self, size: Size, change: Int) {
  claim every least: Least {
    @total_from(least) == (old self).total_from(least) + if size >= least { change } else { 0 }
  }

  @by_size[min(size, most_words)] += change
  if size >= @least { @words += change }
}

pub fn Tally.words_from(self, least: Least) -> Int {
  claim result == @total_from(least)

  if least == @least { @words } else { @by_size[least..].sum() }
}

pub fn Tally.set_least(edit self, least: Least) {
  claim @least == least
    and every other: Least { @total_from(other) == (old self).total_from(other) }

  @words = @words_from(least)
  @least = least
}

pub spec fn Tally.total_from(self, least: Least) -> Int {
  opaque

  claim least != @least or result == @words

  @by_size[least..].sum()
}
