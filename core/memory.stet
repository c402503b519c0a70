// The heap's memory, which is reserved whole and grows as the old space is first used.
//
// One long list of zeros would also take its pages as they're used, but the runtime gives it small
// ones, and a random read of a large heap then spends much of its time finding the page. Reserved
// room gets huge pages. So that a small heap doesn't pay for one, it starts outside that room.

import ./layout { Address, offset }

// How much of the old space a new heap starts with.
const first_words = 32 << 10

// It grows in pieces that are still in the cache when they're used.
const growth_words = 2 << 10

pub type Memory { pub bytes: List<u8>, byte_room: List<u8>? = none, end: Address }

// Makes the memory for an old space, and for all that comes before it.
pub fn Memory.new(start: Address, end: Address) -> Memory {
  first_end = min(start + first_words, end)
  var memory = Memory { bytes: List.filled(offset(first_end), u8(0)), end }
  if first_end < end { memory.byte_room = room_for(offset(end)) }
  memory
}

// Makes sure that the words before an address can be used. New ones are zeroed.
pub fn Memory.extend_to(edit self, wanted: Address) {
  if offset(wanted) <= @bytes.size { return }
  grow(edit @bytes, edit @byte_room, offset(min(wanted + growth_words, @end)), 0)
}

fn room_for<T>(size: Size) -> List<T> {
  var room = List<T>()
  room.reserve_exact(size)
  room
}

// The first time, this moves the items into the room that was reserved for them.
fn grow<T: Plain>(edit items: List<T>, edit room: List<T>?, size: Size, zero: T) {
  if take room.take() is some(reserved) {
    first_items = replace(edit items, take reserved)
    items.extend(first_items)
  }

  items.grow_to(size, zero)
}
