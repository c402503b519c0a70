// The heap's memory, which is reserved whole and grows as the old space is first used.
//
// One long list of zeros would also take its pages as they're used, but the runtime gives it small
// ones, and a random read of a large heap then spends much of its time finding the page. Reserved
// room gets huge pages. So that a small heap doesn't pay for one, it starts outside that room.

import ./layout { Address, offset, word_bytes }

// How much of the old space a new heap starts with.
const first_words = 32 << 10

// The move to reserved room copies the nursery too. If that's larger than this, it would make one
// pause far longer than the rest, so the heap starts at its full size and keeps its small pages.
const most_moved_bytes = 16 << 20

// It grows in pieces that are still in the cache when they're used.
const growth_words = 2 << 10

// Each word has a tag of two bits, which is kept outside it. An object's data can look like
// anything, so the word itself couldn't say what it is. Tags are also far quicker to search.
pub const untagged: u64 = 0
pub const free_edge: u64 = 1  // The first or last word of a free chunk.
pub const linking: u64 = 2    // The start of an old object that has links.
pub const marked: u64 = 3     // The same, once the full trace has reached it.

const tags_per_group = 32
const low_bits: u64 = 0x5555_5555_5555_5555

pub type Memory {
  pub bytes: List<u8>,
  tag_groups: List<u64>,
  byte_room: List<u8>? = none,
  tag_room: List<u64>? = none,
  end: Address,
}

// Whether nothing has changed but some of the bytes from `start` up to `end`.
pub spec fn Memory.differs_only_in(self, before: Memory, start: Int, end: Int) -> Bool {
  @tag_groups == before.tag_groups
    and @end == before.end
    and @bytes.size == before.bytes.size
    and every at in 0..@bytes.size { start <= at < end or @bytes[at] == before.bytes[at] }
}

// Makes the memory for an old space, and for all that comes before it.
pub fn Memory.new(start: Address, end: Address) -> Memory {
  first_end = if offset(start) > most_moved_bytes + word_bytes {
    end
  } else {
    min(start + first_words, end)
  }

  var memory = Memory {
    bytes: List.filled(offset(first_end), u8(0)),
    tag_groups: List.filled(groups_for(first_end), u64(0)),
    end,
  }

  if first_end < end {
    memory.byte_room = room_for(offset(end))
    memory.tag_room = room_for(groups_for(end))
  }

  memory
}

// Makes sure that the words before an address can be used. New ones are zeroed.
pub fn Memory.extend_to(edit self, wanted: Address) {
  if offset(wanted) <= @bytes.size { return }
  end = min(wanted + growth_words, @end)
  grow(edit @bytes, edit @byte_room, offset(end), 0)
  grow(edit @tag_groups, edit @tag_room, groups_for(end), 0)
}

fn groups_for(words: Address) -> Size { Int(words).ceil_div(tags_per_group) }

fn room_for<T>(size: Size) -> List<T> {
  var room = List<T>()
  room.reserve_exact(size)
  room
}

// The first time, this moves the items into the room that was reserved for them.
fn grow<T: Plain>(edit items: List<T>, edit room: List<T>?, size: Size, zero: T) {
  if take room.take() is some(reserved) {
    first_items = replace(edit items, take reserved)
    items.extend(first_items)
  }

  items.grow_to(size, zero)
}

fn shift_of(word: Address) -> Int { Int(word % tags_per_group) * 2 }

pub fn Memory.tag(self, word: Address) -> u64 {
  (@tag_groups[word / tags_per_group] >> shift_of(word)) & 3
}

pub fn Memory.set_tag(edit self, word: Address, tag: u64) {
  edit group = @tag_groups[word / tags_per_group]
  group = (group & ~(u64(3) <<% shift_of(word))) | (tag <<% shift_of(word))
}

pub fn Memory.prefetch_tag(self, word: Address) { @tag_groups.prefetch(word / tags_per_group) }

// Returns the first word from `start` up to `end` whose tag is `linking`.
pub fn Memory.find_linking(self, start: Address, end: Address) -> Address? {
  var wanted = low_bits <<% shift_of(start)
  for group in Int(start / tags_per_group)..groups_for(end) {
    tags = @tag_groups[group]
    found = (tags >> 1) & ~tags & wanted
    if found != 0 {
      word = u32(group * tags_per_group + found.trailing_zeros() / 2)
      return if word < end { word } else { none }
    }

    wanted = low_bits
  }

  none
}

// Turns `marked` tags back into `linking`. They all have to be from `start` up to `end`.
pub fn Memory.unmark(edit self, start: Address, end: Address) {
  for edit tags in @tag_groups[Int(start / tags_per_group)..groups_for(end)] {
    tags &= ~((tags >> 1) & low_bits)
  }
}
