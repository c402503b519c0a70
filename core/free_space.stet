// The allocator of the old space. Free chunks are kept in bins by size, and a chunk is merged with
// its free neighbors as soon as it's given back, so memory that held one size can hold any other.
//
// A free chunk stores its own bookkeeping, in halves of its words:
//
//   first word, low    its size in words
//   first word, high   the next chunk in its bin
//   second word, low   the previous chunk in its bin
//   last word, high    its size again, for the neighbor that follows it
//
// A chunk of one word has just the sizes. It's in no bin, so it waits for a neighbor. The first and
// last word of every chunk are tagged `free_edge`.
//
// The free words at the end of the space, its tail, are in no bin either, and store nothing. So the
// memory for them needn't exist until they're taken.

part free_chunks

import ./bins { Bins }
import ./layout { Address, null }
import ./memory { Memory, free_edge, untagged }
import ./tally { Tally }

// The largest size, in words, that `assured_words` can make its promise for.
pub const max_small_words = tally.most_words

pub type SmallWords = tally.Least

// Small objects are packed into runs of up to this many words. Longer runs would spread into
// untouched memory while holes go unused. With shorter ones, the ends that are cut off could waste
// more than `assured_words` allows for.
const run_words = 3 * max_small_words

// Only half of a small chunk can be relied on. That's not worth it when the last few are needed.
const least_relied_on_words = 8 * max_small_words

const least_binned_words = 2

// Each size below this has a bin to itself, so nothing smaller ever has to search one. A bin that's
// shared can't hold as many chunks as one of them has words.
const least_shared_words = 1 << 16

type ChunkWords = Int where 0 <= it < 1 << 31

// The words from start up to end.
pub data Span { start: Address, end: Address }

pub fn Span.words(self) -> Int { Int(@end) - Int(@start) }

pub type FreeSpace {
  bins: Bins,
  pub readonly tail: Span,
  assured_in_bins: Int = 0,
  tally: Tally = Tally.new(),

  // No chunk has more words than this. A search that fails lowers it, and so isn't repeated until
  // there's a chunk to find.
  most_chunk_words: Int = 0,
  chunks: ProofOnly<Chunks> = proof_only(no_chunks()),
}

pub fn FreeSpace.new(whole: Span) -> FreeSpace {
  claim result.tail == whole and result.assured_words() == sure_part(whole.words())
  claim every word: Int { result.is_used(word) == (word < whole.start) }
  claim every memory: Memory {
    if 0 < whole.start <= whole.end <= 1 << 31
        and every word: Int { memory.tag_at(word) == untagged } {
      result.is_sound(memory)
    }
  }

  FreeSpace { bins: Bins.new(bin_of(whole.words()) + 1), tail: whole }
}

// The size that `assured_words` makes its promise for. A lower one lets it rely on more chunks.
pub fn FreeSpace.largest_assured(self) -> SmallWords { @tally.least }

pub fn FreeSpace.set_largest_assured(edit self, largest: SmallWords) {
  claim @largest_assured() == largest and @assured_words() == (old self).assured_for(largest)
  claim every word: Int { @is_used(word) == (old self).is_used(word) }
  claim every memory: Memory {
    if (old self).is_sound(memory) { @is_sound(memory) }
  }

  @tally.set_least(largest)
}

// Objects that add up to this many words are sure to fit, in any order, however scattered the
// chunks are, if none is over `largest_assured`.
pub fn FreeSpace.assured_words(self) -> Int { @assured_for(@largest_assured()) }

// What that would be for another size. Packing only leaves a gap where the next object is too long
// for it, so the gaps take no more than the objects do, and half of each chunk that fits is enough.
pub fn FreeSpace.assured_for(self, largest: SmallWords) -> Int {
  fitting = @tally.words_from(largest) + if @tail.words() >= largest { @tail.words() } else { 0 }
  max(@assured_in_large_chunks(), if fitting >= least_relied_on_words { fitting / 2 } else { 0 })
}

// Small objects of any size are sure to fill this much.
pub fn FreeSpace.assured_in_large_chunks(self) -> Int { @assured_in_bins + assured_part(@tail) }

// Takes from `least` to `most` words, out of about the smallest chunk that has `least`, or else out
// of the tail. Returns none only if neither has that many, not counting chunks of one word.
pub fn FreeSpace.carve(edit self, edit memory: Memory, least: Int, most: Int) -> Span? {
  spec was_sound = (old self).is_sound(old memory)

  require 1 <= least <= most
  claim if was_sound {
    @is_sound(memory) and (old self).spares_used_words(old memory, memory)
  }

  // It hands out only words that were free, and no other word changes hands.
  claim if was_sound and result is some(span) {
    least <= span.words() <= most and @has_lent(span) and @differs_by(old self, span)
  }

  claim if was_sound and result is some(span) { @has_as_much_room(span, old self, no_span) }

  // Besides the span, only an end that it cuts off can stop counting as room.
  claim if was_sound and result is some(span) {
    cut_off = if span.words() == most { max_small_words - 1 } else { 0 }
    @fitting_with(no_span) + span.words() + cut_off >= (old self).fitting_with(no_span)
  }

  // It only refuses if nothing fits, and then changes nothing but what it knows of the chunks.
  claim if was_sound and result is none { (old self).has_no_room_for(least) }
  claim if result is none { @differs_by(old self, no_span) }
  claim if result is none {
    identical(self, FreeSpace { ..old self, most_chunk_words: @most_chunk_words })
      and identical(memory, old memory)
  }

  claim @tail.end == old @tail.end and adds_no_marks(old memory, memory)

  // For under 512 KiB, it reads only the chunk that it takes, however many there are.
  claim if least < 1 << 16 { Memory.low.calls.size <= 3 and Memory.high.calls.size <= 1 }

  chunk = @find(memory, try ChunkWords.of(least)) else {
    if @tail.words() < least { @rule_out(proof_only(memory), least) }
    return @carve_tail(edit memory, least, most)
  }

  @remove(edit memory, chunk)
  if chunk.words() <= most { return chunk }

  cut = chunk.start + u32(most)
  @insert(edit memory, Span { start: cut, end: chunk.end })
  Span { start: chunk.start, end: cut }
}

// No chunk has this many words, unless it's a chunk of one.
fn FreeSpace.rule_out(edit self, memory: ProofOnly<Memory>, words: Int) {
  claim identical(self, FreeSpace { ..old self, most_chunk_words: @most_chunk_words })
  claim every word: Int { @is_used(word) == (old self).is_used(word) }
  claim if (old self).is_sound(memory) and (old self).has_no_room_for(words) { @is_sound(memory) }

  @most_chunk_words = min(@most_chunk_words, max(words, least_binned_words) - 1)
}

fn FreeSpace.carve_tail(edit self, edit memory: Memory, least: Int, most: Int) -> Span? {
  if @tail.words() < least { return none }
  span = Span { start: @tail.start, end: @tail.start + u32(min(most, @tail.words())) }
  @tail.start = span.end
  memory.extend_to(span.end)
  span
}

// Takes a small object's words from the start of a run. If that's too short, it's exchanged for
// another. Begin with an empty run, and give back what's left of the last one.
pub inline fn FreeSpace.pack(
  edit self,
  edit memory: Memory,
  edit run: Span,
  words: Int,
) -> Address? {
  spec is_fair = (old self).is_sound(old memory)
    and (old self).has_lent(old run)
    and 1 <= words <= (old self).largest_assured()

  // This is the promise of `assured_words`: an object fits in them, and uses up only its own size.
  claim if is_fair and words <= (old self).packable_with(old run) { result is not none }
  claim if is_fair and result is not none {
    @is_sound(memory)
      and @has_lent(run)
      and @packable_with(run) >= (old self).packable_with(old run) - words
  }

  // The object gets words that nothing had, and all that was in use outside the run is left alone.
  claim if is_fair and result is some(home) {
    home > 0 and home + words == run.start and every word: Int {
      was_taken = (old self).is_taken(word, old run)
      is_taken = @is_taken(word, run)
      if home <= word < home + words {
        is_taken and not was_taken
      } else {
        is_taken == was_taken and (not was_taken or memory.has_same_word(old memory, word))
      }
    }
  }

  claim @tail.end == old @tail.end and adds_no_marks(old memory, memory)

  if run.words() < words { run = try @next_run(edit memory, run, words) }
  replace(edit run.start, run.start + u32(words))
}

fn FreeSpace.next_run(edit self, edit memory: Memory, unused: Span, least: Int) -> Span? {
  @give_back(edit memory, unused)
  proof assured_words_are_there(self, memory)
  @carve(edit memory, least, run_words)
}

// Frees a span that's in use, and has no tags.
pub fn FreeSpace.give_back(edit self, edit memory: Memory, span: Span) {
  spec is_fair = (old self).is_sound(old memory) and (old self).has_lent(span)

  claim if is_fair { @is_sound(memory) and @spares_used_words(old memory, memory) }

  // Exactly those words become free.
  claim if is_fair { (old self).differs_by(self, span) }
  claim if is_fair {
    @has_as_much_room(no_span, old self, span)
      and (old self).has_as_much_room(span, old self, no_span)
  }

  claim @tail.end == old @tail.end and adds_no_marks(old memory, memory)

  if span.words() == 0 { return }

  merged = @merge_backward(edit memory, span)
  if span.end == @tail.start {
    @tail.start = merged.start
  } else {
    whole = @merge_forward(edit memory, merged)
    @insert(edit memory, whole)
  }
}

// These take the free chunk that's next to a span, if there is one, and return the two as one span.
inline fn FreeSpace.merge_backward(edit self, edit memory: Memory, span: Span) -> Span {
  spec is_fair =
    (old self).is_sound(old memory) and (old self).has_lent(span) and span.start != span.end

  claim if is_fair { @has_widened(old self, memory, old memory, span, result) }
  claim if is_fair { @chunks.end_before(result) }
  claim result.end == span.end and adds_no_marks(old memory, memory)

  proof if is_fair { tags_tell_neighbors(self, memory, span) }
  before = chunk_before(memory, span.start) else return span
  @remove(edit memory, before)
  Span { start: before.start, end: span.end }
}

inline fn FreeSpace.merge_forward(edit self, edit memory: Memory, span: Span) -> Span {
  spec is_fair = (old self).is_sound(old memory)
    and (old self).has_lent(span)
    and span.start < span.end < old @tail.start
    and (old @chunks).end_before(span)

  claim if is_fair { @has_widened(old self, memory, old memory, span, result) }
  claim if is_fair { @has_gap_around(result) }
  claim adds_no_marks(old memory, memory)

  // A tag is all that says whether the next word starts a chunk.
  proof if is_fair { tags_tell_neighbors(self, memory, span) }
  after = chunk_after(memory, span.end) else return span
  @remove(edit memory, after)
  Span { start: span.start, end: after.end }
}

fn chunk_after(memory: Memory, boundary: Address) -> Span? {
  if memory.tag(boundary) == free_edge { chunk_at(memory, boundary) } else { none }
}

fn chunk_before(memory: Memory, boundary: Address) -> Span? {
  if memory.tag(boundary - 1) != free_edge { return none }
  Span { start: boundary - memory.high(boundary - 1), end: boundary }
}

fn chunk_at(memory: Memory, start: Address) -> Span {
  Span { start, end: start + memory.low(start) }
}

// From `least_shared_words` on, each doubling has 16 bins.
fn bin_of(words: ChunkWords) -> Int {
  claim result == bin_for(words)

  if words < least_shared_words { return words }
  doublings = words.bit_width() - 17
  least_shared_words + doublings * 16 + (words >> (doublings + 12)) - 16
}

fn FreeSpace.find(self, memory: Memory, words: ChunkWords) -> Span? {
  claim if @is_sound(memory) and result is some(chunk) {
    @chunks.size_at(chunk.start) == chunk.words() and chunk.words() >= words and chunk.words() > 0
  }

  claim if @is_sound(memory) and result is none and @tail.words() < words {
    @has_no_room_for(words)
  }

  if words > @most_chunk_words { return none }

  bin = bin_of(words)
  var candidate = @bins.first(bin)
  if candidate != null and chunk_at(memory, candidate).words() >= words {
    return chunk_at(memory, candidate)
  }

  if @bins.filled_from(bin + 1) is some(larger) { return chunk_at(memory, @bins.first(larger)) }

  prove every start: Int {
    if @is_sound(memory) and @chunks.size_at(start) >= max(words, 2) {
      @chunks.is_in_bin(start, bin) and @chunks.leads_to(memory, candidate, start)
    }
  } by {
    first_leads_to(self, memory, start)
    bins_are_in_order(words, @chunks.size_at(start))  // One that fits isn't in an earlier bin.
  }

  // Only a shared bin can have a chunk that fits behind one that doesn't. Searching it takes a
  // while, so that's only done when the alternative is to refuse.
  if words < least_shared_words or @tail.words() >= words { return none }

  while candidate != null {
    invariant if @is_sound(memory) { candidate == null or @chunks.is_in_bin(candidate, bin) }
    invariant if @is_sound(memory) {
      every start: Int {
        if @chunks.is_in_bin(start, bin) and @chunks.size_at(start) >= words {
          @chunks.leads_to(memory, candidate, start)
        }
      }
    }

    chunk = chunk_at(memory, candidate)
    if chunk.words() >= words { return chunk }
    prove every start: Int {
      if @is_sound(memory) and @chunks.is_in_bin(start, bin) and @chunks.size_at(start) >= words {
        @chunks.leads_to(memory, memory.high_at(candidate), start)
      }
    } by {
      next_leads_to(self, memory, candidate, start)
    }

    candidate = memory.high(candidate)
  }

  none
}

// How much of a chunk small objects are sure to fill. The rest may be too short for the next one.
fn assured_part(chunk: Span) -> Int { max(0, chunk.words() - (max_small_words - 1)) }

fn FreeSpace.insert(edit self, edit memory: Memory, chunk: Span) {
  spec is_fair = (old self).is_sound(old memory) and (old self).has_gap_around(chunk)

  claim @chunks == (old @chunks).with_size(chunk.start, chunk.words())
  claim adds_no_marks(old memory, memory)
  claim if is_fair { @is_sound(memory) }
  claim if is_fair {
    (old self).differs_by(self, chunk) and @spares_used_words(old memory, memory)
  }

  @chunks = proof_only(@chunks.with_size(chunk.start, chunk.words()))
  memory.set_low(chunk.start, u32(chunk.words()))
  memory.set_high(chunk.end - 1, u32(chunk.words()))
  memory.set_tag(chunk.start, free_edge)
  memory.set_tag(chunk.end - 1, free_edge)
  @assured_in_bins += assured_part(chunk)
  @tally.change(chunk.words(), chunk.words())
  @most_chunk_words = max(@most_chunk_words, chunk.words())
  if chunk.words() < least_binned_words { return }

  bin = bin_of(chunk.words())
  next = @bins.first(bin)
  @bins.set_first(bin, chunk.start)
  memory.set_high(chunk.start, next)
  memory.set_low(Int(chunk.start) + 1, null)
  if next != null { memory.set_low(Int(next) + 1, chunk.start) }

  // Of the other chunks, only the one that was first in this bin has a link changed.
  prove if is_fair { next == null or (old @chunks).is_in_bin(next, bin) }
  prove if is_fair {
    every start: Int {
      if start != chunk.start and start != next and @chunks.size_at(start) >= least_binned_words {
        memory.low_at(start + 1) == (old memory).low_at(start + 1)
      }
    }
  }

  prove if is_fair {
    every start: Int {
      if start != chunk.start and @chunks.size_at(start) >= least_binned_words {
        memory.high_at(start) == (old memory).high_at(start)
      }
    }
  }

  prove if is_fair { @chunks.link_back(memory, @bins) }
}

fn FreeSpace.remove(edit self, edit memory: Memory, chunk: Span) {
  spec is_fair = (old self).is_sound(old memory)
    and (old @chunks).size_at(chunk.start) == chunk.words()
    and chunk.words() > 0

  claim @chunks == (old @chunks).with_size(chunk.start, 0)
  claim adds_no_marks(old memory, memory)
  claim if is_fair { @is_sound(memory) }
  claim if is_fair {
    @differs_by(old self, chunk) and (old self).spares_used_words(old memory, memory)
  }

  @chunks = proof_only(@chunks.with_size(chunk.start, 0))
  memory.set_tag(chunk.start, untagged)
  memory.set_tag(chunk.end - 1, untagged)
  @assured_in_bins -= assured_part(chunk)
  @tally.change(chunk.words(), -chunk.words())
  if chunk.words() < least_binned_words { return }

  next = memory.high(chunk.start)
  previous = memory.low(Int(chunk.start) + 1)
  if next != null { memory.set_low(Int(next) + 1, previous) }

  if previous != null {
    memory.set_high(previous, next)
  } else {
    @bins.set_first(bin_of(chunk.words()), next)
    if next != null { memory.prefetch_tag(next) }
  }
}

// `find` relies on this: any chunk in a later bin is large enough.
pub proof fn bins_are_in_order(a: Int, b: Int) {
  about bin_for(a), bin_for(b)
  claim if 0 <= a <= b < 1 << 31 { bin_for(a) <= bin_for(b) } by bits
}
