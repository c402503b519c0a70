// The heap's memory, which is reserved whole and grows as the old space is first used.
//
// One long list of zeros would also take its pages as they're used, but the runtime gives it small
// ones, and a random read of a large heap then spends much of its time finding the page. Reserved
// room gets huge pages. So that a small heap doesn't pay for one, it starts outside that room.

part proofs/tags

import ./layout { Address, offset, word_bytes }

// How much of the old space a new heap starts with.
const first_words = 32 << 10

// The move to reserved room copies the nursery too. If that's larger than this, it would make one
// pause far longer than the rest, so the heap starts at its full size and keeps its small pages.
const most_moved_bytes = 16 << 20

// It grows in pieces that are still in the cache when they're used.
const growth_words = 2 << 10

// Each word has a tag of two bits, which is kept outside it. An object's data can look like
// anything, so the word itself couldn't say what it is. Tags are also far quicker to search.
pub const untagged: u64 = 0
pub const free_edge: u64 = 1  // The first or last word of a free chunk.
pub const linking: u64 = 2    // The start of an old object that has links.
pub const marked: u64 = 3     // The same, once a trace has reached it.

const tags_per_group = 32
const low_bits: u64 = 0x5555_5555_5555_5555

pub type Memory {
  pub bytes: List<u8>,
  tag_groups: List<u64>,
  byte_room: List<u8>? = none,
  tag_room: List<u64>? = none,
  end: Address,
}
  claim if @byte_room is some(room) { room.is_empty() }
  claim if @tag_room is some(room) { room.is_empty() }

// A word's tag, for any word. Those that the memory hasn't grown to have none.
pub spec fn Memory.tag_at(self, word: Int) -> u64 {
  opaque

  if 0 <= word < @tag_groups.size * 32 {
    tag_in(@tag_groups[word / 32], word % 32)
  } else {
    untagged
  }
}

spec fn tag_in(group: u64, place: Int) -> u64 {
  opaque

  require 0 <= place < 32

  (group >> (place * 2)) & 3
}

// A byte, for any offset. Those that the memory hasn't grown to are zero.
pub spec fn Memory.byte_at(self, at: Int) -> Int {
  opaque

  claim 0 <= result < 256

  @bytes.get(at) else 0
}

pub spec fn Memory.number_at(self, at: Int) -> Int {
  @byte_at(at) + (@byte_at(at + 1) << 8) + (@byte_at(at + 2) << 16) + (@byte_at(at + 3) << 24)
}

pub spec fn Memory.is_zeroed(self, start: Int, end: Int) -> Bool {
  every at in start * 8..end * 8 { @byte_at(at) == 0 }
}

// Whether nothing has changed but some of the bytes from `start` up to `end`.
pub spec fn Memory.differs_only_in(self, before: Memory, start: Int, end: Int) -> Bool {
  (every word: Int { @tag_at(word) == before.tag_at(word) })
    and every at: Int { start <= at < end or @byte_at(at) == before.byte_at(at) }
}

// The halves of a word.
pub spec fn Memory.low_at(self, word: Int) -> Int {
  opaque

  claim 0 <= result < 1 << 32

  @number_at(word * 8)
}

pub spec fn Memory.high_at(self, word: Int) -> Int {
  opaque

  claim 0 <= result < 1 << 32

  @number_at(word * 8 + 4)
}

// Whether a word has the bytes and the tag that it had before.
pub spec fn Memory.has_same_word(self, before: Memory, word: Int) -> Bool {
  @low_at(word) == before.low_at(word)
    and @high_at(word) == before.high_at(word)
    and @tag_at(word) == before.tag_at(word)
}

// Whether one word has been given a tag, and nothing else has changed.
pub spec fn Memory.only_tagged(self, before: Memory, word: Int, tag: u64) -> Bool {
  (every other: Int {
    @tag_at(other) == if other == word { tag } else { before.tag_at(other) }
  }) and @has_same_bytes(before)
}

pub spec fn Memory.has_same_bytes(self, before: Memory) -> Bool {
  (every word: Int { @low_at(word) == before.low_at(word) })
    and (every word: Int { @high_at(word) == before.high_at(word) })
    and every at: Int { @byte_at(at) == before.byte_at(at) }
}

// A word's halves say the same as its bytes.
pub proof fn halves_are_bytes(memory: Memory, before: Memory, word: Int) {
  claim (memory.low_at(word) == before.low_at(word)
      and memory.high_at(word) == before.high_at(word))
    == every at in word * 8..word * 8 + 8 { memory.byte_at(at) == before.byte_at(at) }
}

// Makes the memory for an old space, and for all that comes before it.
pub fn Memory.new(start: Address, end: Address) -> Memory {
  claim result.bytes.size >= offset(min(start, end))
  claim every word: Int { result.tag_at(word) == untagged }

  first_end = if offset(start) > most_moved_bytes + word_bytes {
    end
  } else {
    min(start + first_words, end)
  }

  var memory = Memory {
    bytes: List.filled(offset(first_end), u8(0)),
    tag_groups: List.filled(groups_for(first_end), u64(0)),
    end,
  }

  if first_end < end {
    memory.byte_room = room_for(offset(end))
    memory.tag_room = room_for(groups_for(end))
  }

  memory
}

// Makes sure that the words before an address can be used. New ones are zeroed.
pub fn Memory.extend_to(edit self, wanted: Address) {
  claim if wanted <= @end { offset(wanted) <= @bytes.size }
  claim (old @bytes).is_prefix_of(@bytes)
  claim every word: Int { @has_same_word(old self, word) }

  if offset(wanted) <= @bytes.size { return }
  end = min(wanted + growth_words, @end)
  grow(edit @bytes, edit @byte_room, offset(end), 0)
  grow(edit @tag_groups, edit @tag_room, groups_for(end), 0)
}

fn groups_for(words: Address) -> Size { Int(words).ceil_div(tags_per_group) }

fn room_for<T>(size: Size) -> List<T> {
  claim result.is_empty()

  var room = List<T>()
  room.reserve_exact(size)
  room
}

// The first time, this moves the items into the room that was reserved for them.
fn grow<T: Plain>(edit items: List<T>, edit room: List<T>?, size: Size, zero: T) {
  if take room.take() is some(reserved) {
    first_items = replace(edit items, take reserved)
    items.extend(first_items)
  }

  items.grow_to(size, zero)
}

pub inline fn Memory.low(self, word: Int) -> u32 {
  claim result == @low_at(word)

  @bytes.load_le32(word * word_bytes)
}

pub inline fn Memory.high(self, word: Int) -> u32 {
  claim result == @high_at(word)

  @bytes.load_le32(word * word_bytes + 4)
}

pub inline fn Memory.set_low(edit self, word: Int, half: u32) {
  claim every other: Int {
    @low_at(other) == if other == word { half } else { (old self).low_at(other) }
  }

  claim every other: Int { @high_at(other) == (old self).high_at(other) }
  claim every other: Int { @tag_at(other) == (old self).tag_at(other) }

  @bytes.store_le32(word * word_bytes, half)
}

pub inline fn Memory.set_high(edit self, word: Int, half: u32) {
  claim every other: Int {
    @high_at(other) == if other == word { half } else { (old self).high_at(other) }
  }

  claim every other: Int { @low_at(other) == (old self).low_at(other) }
  claim every other: Int { @tag_at(other) == (old self).tag_at(other) }

  @bytes.store_le32(word * word_bytes + 4, half)
}

fn shift_of(word: Address) -> Int { Int(word % tags_per_group) * 2 }

pub fn Memory.tag(self, word: Address) -> u64 {
  claim result == @tag_at(word)

  (@tag_groups[word / tags_per_group] >> shift_of(word)) & 3
}

pub fn Memory.set_tag(edit self, word: Address, tag: u64) {
  claim @bytes == old @bytes
  claim if tag <= marked { @only_tagged(old self, word, tag) }

  edit group = @tag_groups[word / tags_per_group]
  proof writing_a_tag(group, word % 32, tag)
  group = (group & ~(u64(3) <<% shift_of(word))) | (tag <<% shift_of(word))
}

pub fn Memory.prefetch_tag(self, word: Address) { @tag_groups.prefetch(word / tags_per_group) }

// Returns the first word from `start` up to `end` whose tag is `linking`.
pub fn Memory.find_linking(self, start: Address, end: Address) -> Address? {
  claim if result is some(word) { start <= word < end and @tag_at(word) == linking }
  claim every word in Int(start)..Int(result else end) { @tag_at(word) != linking }

  var wanted = low_bits <<% shift_of(start)
  for group in Int(start / tags_per_group)..groups_for(end) {
    spec first = if group == start / 32 { Int(start % 32) } else { 0 }

    invariant wanted == low_bits <<% (first * 2)
    invariant every word in Int(start)..group * 32 { @tag_at(word) != linking }

    tags = @tag_groups[group]
    found = (tags >> 1) & ~tags & wanted
    proof finding_a_tag(tags, first)
    if found != 0 {
      word = u32(group * tags_per_group + found.trailing_zeros() / 2)
      return if word < end { word } else { none }
    }

    wanted = low_bits
  }

  none
}

// Turns `marked` tags back into `linking`. They all have to be from `start` up to `end`.
pub fn Memory.unmark(edit self, start: Address, end: Address) {
  claim @bytes == old @bytes and @has_same_bytes(old self)
  claim every word: Int {
    before = (old self).tag_at(word)
    if before != marked {
      @tag_at(word) == before
    } else if start <= word < end {
      @tag_at(word) == linking
    }
  }

  claim every word: Int {
    if (old self).tag_at(word) == marked { @tag_at(word) >= linking }
  }

  for edit tags in @tag_groups[Int(start / tags_per_group)..groups_for(end)] {
    proof unmarking_a_group(tags)
    tags &= ~((tags >> 1) & low_bits)
  }
}

// Unmarks from `start` on, and returns where it stopped: at the first `linking` tag, at the end of
// the group of tags or at `end`.
pub inline fn Memory.unmark_stretch(edit self, start: Address, end: Address) -> Address {
  require start < end
  claim start <= result <= end and (result > start or (old self).tag_at(start) == linking)
  claim every word in Int(start)..Int(result) { (old self).tag_at(word) != linking }
  claim @bytes == old @bytes and @has_same_bytes(old self)
  claim every word: Int {
    before = (old self).tag_at(word)
    @tag_at(word) == if start <= word < result and before == marked { linking } else { before }
  }

  group_end = min(end, start - start % tags_per_group + tags_per_group)
  stop = @find_linking(start, group_end) else group_end
  if stop == start { return stop }

  edit tags = @tag_groups[start / tags_per_group]
  proof unmarking_some(tags, start % 32, (stop - 1) % 32)
  passed = (low_bits <<% shift_of(start)) & (low_bits >> (62 - shift_of(stop - 1)))
  tags &= ~((tags >> 1) & passed)
  stop
}
