// What the allocator's claims mean. None of this is compiled.

part of free_space

const no_span = Span { start: null, end: null }

// The free chunks, by the word that each starts at. One that was binned later has a higher turn.
spec data Chunks { sizes: List<Int>, turns: List<Int>, next_turn: Int }

spec fn no_chunks() -> Chunks {
  claim result.has_every_word() and result.assured_words() == 0
  claim every start: Int { result.size_at(start) == 0 }
  claim every least: SmallWords { result.fitting_words(least) == 0 }

  zeros = range_list(0, 1 << 32).map(_ => 0)
  Chunks { sizes: zeros, turns: zeros, next_turn: 0 }
}

spec fn Chunks.has_every_word(self) -> Bool { @sizes.size == 1 << 32 and @turns.size == 1 << 32 }

// It's zero where no chunk starts.
spec fn Chunks.size_at(self, start: Int) -> Int {
  opaque

  @sizes.get(start) else 0
}

spec fn Chunks.turn_at(self, start: Int) -> Int {
  opaque

  @turns.get(start) else 0
}

spec fn Chunks.assured_words(self) -> Int {
  opaque

  @sizes.sum(words => sure_part(words))
}

spec fn sure_part(words: Int) -> Int { max(0, words - 255) }

spec fn Chunks.fitting_words(self, least: SmallWords) -> Int {
  opaque

  claim result >= 0

  @sizes.sum(words => fitting_part(words, least))
}

spec fn fitting_part(words: Int, least: Int) -> Int {
  if words >= least { words } else { 0 }
}

// Adds a chunk, or with a size of zero, removes one.
spec fn Chunks.with_size(self, start: Address, words: Int) -> Chunks {
  opaque

  claim if @has_every_word() {
    result.has_every_word()
      and result.next_turn == @next_turn + 1
      and result.assured_words() == @assured_words() - sure_part(@size_at(start)) + sure_part(words)
      and (every least: SmallWords {
        result.fitting_words(least)
          == @fitting_words(least)
            - fitting_part(@size_at(start), least)
            + fitting_part(words, least)
      })
      and (every at: Int {
        result.size_at(at) == if at == start { words } else { @size_at(at) }
      })
      and every at: Int {
        result.turn_at(at) == if at == start { @next_turn } else { @turn_at(at) }
      }
  }

  if not @has_every_word() { return self }
  Chunks {
    sizes: @sizes.with_item_at(start, words),
    turns: @turns.with_item_at(start, @next_turn),
    next_turn: @next_turn + 1,
  }
}

// Whether a word is before the tail, and in no free chunk.
pub spec fn FreeSpace.is_used(self, word: Int) -> Bool {
  opaque

  word < @tail.start and every start: Int { not start <= word < start + @chunks.size_at(start) }
}

// Whether a word is in use, and not just part of a run that's being handed out.
pub spec fn FreeSpace.is_taken(self, word: Int, run: Span) -> Bool {
  @is_used(word) and not run.start <= word < run.end
}

// Whether all of a span is in use. An empty one may be anywhere.
pub spec fn FreeSpace.has_lent(self, span: Span) -> Bool {
  span.start == span.end
    or 0 < span.start < span.end <= @tail.start
      and every word in Int(span.start)..Int(span.end) { @is_used(word) }
}

// Whether the words in use are those of `other`, and a span that's free there.
pub spec fn FreeSpace.differs_by(self, other: FreeSpace, span: Span) -> Bool {
  every word: Int {
    if span.start <= word < span.end {
      @is_used(word) and not other.is_used(word)
    } else {
      @is_used(word) == other.is_used(word)
    }
  }
}

// What `assured_words` would be if a span were given back, and merged with what follows it.
pub spec fn FreeSpace.assured_with(self, span: Span) -> Int {
  fitting = @fitting_with(span)
  max(@sure_with(span), if fitting >= least_relied_on_words { fitting / 2 } else { 0 })
}

// Its two measures: what large chunks are sure to hold, and all of the chunks that fit.
spec fn FreeSpace.sure_with(self, span: Span) -> Int {
  following = @words_after(span)
  @assured_in_bins
    + sure_part(@tail.words())
    - sure_part(following)
    + sure_part(span.words() + following)
}

spec fn FreeSpace.fitting_with(self, span: Span) -> Int {
  following = @words_after(span)
  @tally.words
    + fitting_part(@tail.words(), @tally.least)
    - fitting_part(following, @tally.least)
    + fitting_part(span.words() + following, @tally.least)
}

spec fn FreeSpace.words_after(self, span: Span) -> Int {
  if span.end == @tail.start { @tail.words() } else { @chunks.size_at(span.end) }
}

// Whether both measures are at least what they were, each time with a span given back.
pub spec fn FreeSpace.has_as_much_room(
  self,
  span: Span,
  before: FreeSpace,
  span_before: Span,
) -> Bool {
  @sure_with(span) >= before.sure_with(span_before)
    and @fitting_with(span) >= before.fitting_with(span_before)
}

// What's left of the promise of `assured_words`, partway through a run. An object may use up twice
// its size of the chunks that fit, but within a run it uses only its own. That saving pays for the
// end that a full run cut off, so the words of a long one count twice.
pub spec fn FreeSpace.packable_with(self, run: Span) -> Int {
  in_run = run.words() + max(0, run.words() - max_small_words)
  max(@sure_with(run), (@fitting_with(no_span) + in_run) / 2)
}

// A chunk of one word is in no bin, so it isn't counted.
pub spec fn FreeSpace.has_no_room_for(self, words: Int) -> Bool {
  @tail.words() < words and every start: Int { @chunks.size_at(start) < max(words, 2) }
}

// Whether the bookkeeping, in the memory and outside it, describes the free chunks exactly.
pub spec fn FreeSpace.is_sound(self, memory: Memory) -> Bool {
  opaque

  0 < @tail.start <= @tail.end <= 1 << 31
    and @chunks.has_every_word()
    and @assured_in_bins == @chunks.assured_words()
    and (every least: SmallWords { @tally.total_from(least) == @chunks.fitting_words(least) })
    and (every start: Int { @chunks.size_at(start) <= @most_chunk_words })
    and @chunks.are_apart(@tail.start)
    and @chunks.have_their_edges(memory)
    and @chunks.own_every_edge(memory)
    and @chunks.link_forward(memory)
    and @chunks.link_back(memory, @bins)
    and @chunks.head_the_bins(memory, @bins)
}

// No chunk touches another, or the tail, since they'd have been merged.
spec fn Chunks.are_apart(self, tail_start: Int) -> Bool {
  (every start: Int {
    @size_at(start) == 0 or 0 < start < start + @size_at(start) < tail_start
  })
    and every first: Int {
      every second: Int {
        if first < second and @size_at(first) > 0 and @size_at(second) > 0 {
          first + @size_at(first) < second
        }
      }
    }
}

spec fn Chunks.have_their_edges(self, memory: Memory) -> Bool {
  every start: Int {
    words = @size_at(start)
    if words > 0 {
      memory.low_at(start) == words
        and memory.high_at(start + words - 1) == words
        and memory.tag_at(start) == free_edge
        and memory.tag_at(start + words - 1) == free_edge
    }
  }
}

spec fn Chunks.own_every_edge(self, memory: Memory) -> Bool {
  every word: Int {
    if memory.tag_at(word) == free_edge {
      any start: Int {
        @size_at(start) > 0 and (word == start or word == start + @size_at(start) - 1)
      }
    }
  }
}

spec fn Chunks.is_in_bin(self, start: Int, bin: Int) -> Bool {
  @size_at(start) >= least_binned_words and bin_for(@size_at(start)) == bin
}

spec fn Chunks.link_forward(self, memory: Memory) -> Bool {
  every start: Int {
    next = memory.high_at(start)
    if @size_at(start) >= least_binned_words and next != null {
      @is_in_bin(next, bin_for(@size_at(start))) and memory.low_at(next + 1) == start
    }
  }
}

// The turns rule out a ring, so going back from any chunk leads to the first in its bin.
spec fn Chunks.link_back(self, memory: Memory, bins: Bins) -> Bool {
  every start: Int {
    previous = memory.low_at(start + 1)
    bin = bin_for(@size_at(start))
    if @size_at(start) >= least_binned_words {
      @turn_at(start) < @next_turn
        and if previous == null {
          bins.first_at(bin) == start
        } else {
          @is_in_bin(previous, bin)
            and memory.high_at(previous) == start
            and @turn_at(previous) > @turn_at(start)
        }
    }
  }
}

spec fn Chunks.head_the_bins(self, memory: Memory, bins: Bins) -> Bool {
  bins.is_valid() and every bin: Int {
    first = Int(bins.first_at(bin))
    first == null or @is_in_bin(first, bin) and memory.low_at(first + 1) == null
  }
}

spec fn bin_for(words: Int) -> Int {
  opaque

  claim result >= 0
  claim if 0 <= words < 1 << 31 { min(result, 1 << 16) == min(words, 1 << 16) }

  if not 0 <= words < 1 << 31 { return 0 }
  if words < 1 << 16 { return words }
  shift = words.bit_width() - 5
  (1 << 16) + (shift - 13) * 16 + (words >> shift)
}

// Every word that was in use has the bytes and the tag that it had.
pub spec fn FreeSpace.spares_used_words(self, before: Memory, after: Memory) -> Bool {
  every word: Int {
    if @is_used(word) { after.has_same_word(before, word) }
  }
}

pub spec fn adds_no_marks(before: Memory, after: Memory) -> Bool {
  every word: Int {
    after.tag_at(word) <= free_edge or after.tag_at(word) == before.tag_at(word)
  }
}

// Whether every chunk that starts before a span ends also stops short of its start.
spec fn Chunks.end_before(self, span: Span) -> Bool {
  every start: Int {
    @size_at(start) == 0 or start + @size_at(start) < span.start or span.end <= start
  }
}

// Whether a span touches no chunk, nor the tail.
spec fn FreeSpace.has_gap_around(self, span: Span) -> Bool {
  0 < span.start < span.end < @tail.start
    and @chunks.end_before(span)
    and @chunks.size_at(span.end) == 0
}

// Whether a span that's being given back has grown, by words that were free.
spec fn FreeSpace.has_widened(
  self,
  before: FreeSpace,
  memory: Memory,
  memory_before: Memory,
  span: Span,
  wider: Span,
) -> Bool {
  @is_sound(memory)
    and @has_lent(wider)
    and wider.start <= span.start
    and span.end <= wider.end
    and @has_as_much_room(wider, before, span)
    and every word: Int {
      @is_taken(word, wider) == before.is_taken(word, span)
        and (not @is_taken(word, wider) or memory.has_same_word(memory_before, word))
    }
}

// Whether a search that has got to one chunk of a bin is going to get to another.
spec fn Chunks.leads_to(self, memory: Memory, from: Int, to: Int) -> Bool {
  decreases @next_turn - @turn_at(to)

  previous = memory.low_at(to + 1)
  from != null
    and (from == to
      or previous != null
        and @turn_at(to) < @turn_at(previous) < @next_turn
        and @leads_to(memory, from, previous))
}

proof fn first_leads_to(space: FreeSpace, memory: Memory, to: Int) {
  spec chunks = space.chunks

  require space.is_sound(memory), chunks.size_at(to) >= least_binned_words
  decreases chunks.next_turn - chunks.turn_at(to)

  claim chunks.leads_to(memory, space.bins.first_at(bin_for(chunks.size_at(to))), to)

  if memory.low_at(to + 1) != null { first_leads_to(space, memory, memory.low_at(to + 1)) }
}

proof fn next_leads_to(space: FreeSpace, memory: Memory, from: Int, to: Int) {
  spec chunks = space.chunks

  require space.is_sound(memory), chunks.size_at(to) >= least_binned_words
  require chunks.leads_to(memory, from, to), from != to
  decreases chunks.next_turn - chunks.turn_at(to)

  claim chunks.leads_to(memory, memory.high_at(from), to)

  if memory.low_at(to + 1) != from { next_leads_to(space, memory, from, memory.low_at(to + 1)) }
}

proof fn assured_words_are_there(space: FreeSpace, memory: Memory) {
  claim if space.is_sound(memory) and space.has_no_room_for(max_small_words) {
    space.sure_with(no_span) == 0
  }

  claim if space.is_sound(memory) and space.has_no_room_for(space.largest_assured()) {
    space.fitting_with(no_span) == 0
  }
}

// The words that are in use can be changed in any way, as long as none is tagged as free.
pub proof fn stays_sound(space: FreeSpace, before: Memory, after: Memory) {
  claim if space.is_sound(before) and every word: Int {
    if space.is_used(word) {
      after.tag_at(word) != free_edge or before.tag_at(word) == free_edge
    } else {
      after.low_at(word) == before.low_at(word)
        and after.high_at(word) == before.high_at(word)
        and (after.tag_at(word) == free_edge) == (before.tag_at(word) == free_edge)
    }
  } {
    space.is_sound(after)
  }
}

// With nothing in use from some word on, all of that has been merged into the tail.
pub proof fn all_free_is_one_span(space: FreeSpace, memory: Memory, first: Int) {
  require space.is_sound(memory),
    first > 0,
    every word: Int { space.is_used(word) == (word < first) }
  claim space.tail.start == first

  prove space.is_used(space.tail.start - 1)
}

// The tags on either side of a span that's in use say whether a chunk touches it there.
proof fn tags_tell_neighbors(space: FreeSpace, memory: Memory, span: Span) {
  spec chunks = space.chunks
  spec words = memory.high_at(span.start - 1)

  require space.is_sound(memory), space.has_lent(span), span.start != span.end

  claim every start: Int {
    chunks.size_at(start) == 0 or start + chunks.size_at(start) <= span.start or span.end <= start
  }

  claim if memory.tag_at(span.start - 1) == free_edge {
    words > 0 and chunks.size_at(span.start - words) == words
  } else {
    chunks.end_before(span)
  }

  claim if memory.tag_at(span.end) == free_edge {
    chunks.size_at(span.end) == memory.low_at(span.end) and memory.low_at(span.end) > 0
  } else {
    chunks.size_at(span.end) == 0
  }

  prove space.is_used(span.start) and space.is_used(span.end - 1)
}
