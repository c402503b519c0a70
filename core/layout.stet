// How an object is laid out in the heap's memory. It starts on a word, which is eight bytes.
//
//   byte 0    how many links it has
//   byte 1    how many bytes of data it has
//   byte 2    its status, of 16 bits
//   byte 4    its links, of four bytes each, and then its data
//
// An object whose lengths don't fit there is wide. It has zero at byte 0, `wide_mark` at byte 1,
// its two lengths at bytes 4 and 8, and its links from byte 12.
//
// The status holds:
//
//   while it's young     zero
//   once it's copied     one, and the copy's address is at byte 4
//   while it's old       its counts, as counts.stet keeps them
//   while it's dying     zero

part layout_terms

import ./memory { Memory }

pub const word_bytes = 8

const link_bytes = 4
const links_per_word = word_bytes / link_bytes
const short_header_bytes = 4
const wide_header_bytes = 12

// What's charged for a header, in every size that a user gives or sees.
pub const charged_header_bytes = 16

const max_short_links = 255
const max_short_bytes = 254
const wide_mark = 255

// A link is an address of 31 bits, and this bit, which says that it's in the log of changes.
const logged_bit: u32 = 1 << 31

// The number of a word in memory.
pub type Address = u32

// No object is put in the first word, so that its address can stand for an empty link.
pub const null: Address = 0

// Where a word starts, in bytes.
pub fn offset(address: Address) -> Size { Int(address) * word_bytes }

pub data Shape { links: u32, bytes: u32 }

fn Shape.is_wide(self) -> Bool { @links > max_short_links or @bytes > max_short_bytes }

fn Shape.header_bytes(self) -> Size {
  if @is_wide() { wide_header_bytes } else { short_header_bytes }
}

pub fn Shape.body_bytes(self) -> Size { Int(@links) * link_bytes + Int(@bytes) }

fn Shape.words_with(self, header_bytes: Size) -> Size {
  (header_bytes + @body_bytes() + word_bytes - 1) >> 3
}

// Any object whose links and data take no more than this can be stored in so many words.
pub fn body_bytes_within(words: u32) -> Int {
  if_short = Int(words) * word_bytes - short_header_bytes
  if if_short <= max_short_bytes { if_short } else { Int(words) * word_bytes - wide_header_bytes }
}

// What an object counts as, toward the heap's capacity, its totals and its next collection.
pub fn Shape.charged_words(self) -> Size {
  claim 0 <= result * 8 - (16 + Int(@links) * 4 + Int(@bytes)) < 8
  claim result == charge_of(self)

  @words_with(charged_header_bytes)
}

// The same for any lengths, even those that no Shape can hold. The links and bytes that fill whole
// words are charged those words, and what's left over is a small Shape.
pub fn charged_words_for(links: Int, bytes: Int) -> Int {
  require links >= 0 and bytes >= 0
  claim 0 <= result * 8 - (16 + links * 4 + bytes) < 8

  left_over = Shape { links: u32(links % links_per_word), bytes: u32(bytes % word_bytes) }
  links / links_per_word + bytes / word_bytes + left_over.charged_words()
}

// What an object takes in the old space.
pub fn Shape.stored_words(self) -> Size {
  // It has room for all that it holds, wastes less than a word, and takes no more than it's
  // charged.
  claim 0 <= result * 8 - (@header_bytes() + Int(@links) * 4 + Int(@bytes)) < 8
  claim result <= @charged_words() and result == words_of(self)

  @words_with(@header_bytes())
}

// What follows an object's header.
pub data Body { start: Int where 0 <= it < 1 << 36, shape: Shape }

pub fn Body.link_offset(self, index: u32) -> Size { @start + Int(index) * link_bytes }

pub fn Body.data_offset(self) -> Size {
  // Writing an object's data can't touch its header or its links.
  claim result >= @start
  claim every index: u32 {
    if index < @shape.links { @link_offset(index) + 4 <= result }
  }

  // Nor can it touch the next object.
  claim result + Int(@shape.bytes) <= @start - @shape.header_bytes() + @shape.stored_words() * 8

  @link_offset(@shape.links)
}

pub inline fn body_of(memory: Memory, object: Address) -> Body {
  claim every shape: Shape {
    if has_shape(memory, object, shape) {
      result.shape == shape and result.start == place_of(object, shape, 0)
    }
  }

  bytes = memory.bytes[offset(object) + 1]
  if bytes == wide_mark {
    both = memory.bytes.load_le64(offset(object) + short_header_bytes)
    shape = Shape { links: u32.wrap(both), bytes: u32(both >> 32) }
    return Body { start: offset(object) + wide_header_bytes, shape }
  }

  shape = Shape { links: memory.bytes[offset(object)], bytes }
  Body { start: offset(object) + short_header_bytes, shape }
}

// Returns the offset of a link, unless the object is wide or has no such link.
pub inline fn find_short_link(memory: Memory, object: Address, index: Int) -> Size? {
  claim every shape: Shape {
    if has_shape(memory, object, shape) {
      is_found(result, object, shape, index, short_header_bytes)
    }
  }

  if not 0 <= index < memory.bytes[offset(object)] { return none }
  offset(object) + short_header_bytes + index * link_bytes
}

// Returns the offset of a link, if the object is wide and has that link.
pub inline fn find_wide_link(memory: Memory, object: Address, index: Int) -> Size? {
  claim every shape: Shape {
    if has_shape(memory, object, shape) {
      is_found(result, object, shape, index, wide_header_bytes)
    }
  }

  header = memory.bytes[offset(object)..offset(object) + word_bytes]
  if header[1] != wide_mark or not 0 <= index < header.load_le32(short_header_bytes) { return none }
  offset(object) + wide_header_bytes + index * link_bytes
}

// Makes a young object out of zeroed memory.
pub inline fn set_shape(edit memory: Memory, object: Address, shape: Shape) {
  // The shape reads back, and the body starts where the header ends.
  claim body_of(memory, object) == Body { start: offset(object) + shape.header_bytes(), shape }
  claim only_wrote(memory, old memory, offset(object), offset(object) + shape.header_bytes())

  // The object is young, and has exactly the links that were asked for, where the collector looks.
  claim if (old memory).bytes.le64(offset(object)) == 0 {
    not is_old(memory, object) and every index: Int {
      found = find_short_link(memory, object, index) else find_wide_link(memory, object, index)
      if 0 <= index < shape.links {
        found == body_of(memory, object).link_offset(u32(index))
      } else {
        found is none
      }
    }
  }

  claim if (old memory).is_zeroed(object, object + words_of(shape)) {
    has_shape(memory, object, shape)
      and status_at(memory, object) == 0
      and (every index in 0..Int(shape.links) {
        link_at(memory, place_of(object, shape, index)) == Link {}
      })
      and data_at(memory, object, shape).all(byte => byte == 0)
  }

  if shape.is_wide() {
    memory.bytes[offset(object) + 1] = wide_mark
    memory.bytes.store_le32(offset(object) + short_header_bytes, shape.links)
    memory.bytes.store_le32(offset(object) + short_header_bytes + 4, shape.bytes)
  } else {
    // Written as single bytes, they needn't be read again by the calls that follow an allocation.
    memory.bytes[offset(object) + 1] = u8(shape.bytes)
    memory.bytes[offset(object)] = u8(shape.links)
  }
}

pub fn status_of(memory: Memory, object: Address) -> u16 {
  claim result == status_at(memory, object)

  memory.bytes.load_le16(offset(object) + 2)
}

pub fn set_status(edit memory: Memory, object: Address, status: u16) {
  claim status_at(memory, object) == status
  claim only_wrote_status(memory, old memory, object)

  memory.bytes.store_le16(offset(object) + 2, status)
}

// Counts only change in the collector, so an old object that the program can reach always has one.
pub fn is_old(memory: Memory, object: Address) -> Bool { status_of(memory, object) != 0 }

// Returns where an object of the nursery has been copied to, if it has.
pub fn copy_of(memory: Memory, object: Address) -> Address? {
  claim (result is none) == (status_at(memory, object) == 0)
  claim every home: Address {
    if has_copy(memory, object, home) { result == home }
  }

  if status_of(memory, object) == 0 { none } else { memory.bytes.load_le32(offset(object) + 4) }
}

pub fn set_copy(edit memory: Memory, object: Address, home: Address) {
  claim has_copy(memory, object, home) and status_at(memory, object) != 0
  claim only_wrote(memory, old memory, offset(object), offset(object) + word_bytes)

  memory.bytes.store_le64(offset(object), (u64(home) << 32) | (1 << 16))
}

// Whether an address stays clear of a link's logged bit.
pub spec fn fits_in_link(address: Int) -> Bool { 0 <= address < logged_bit }

// These take the offset of a link.
pub fn target_at(memory: Memory, link: Size) -> Address {
  claim result == link_at(memory, link).target

  memory.bytes.load_le32(link) & ~logged_bit
}

pub fn is_logged(memory: Memory, link: Size) -> Bool {
  claim result == link_at(memory, link).is_logged

  (memory.bytes.load_le32(link) & logged_bit) != 0
}

// Writes a link, and leaves it marked as not logged.
pub fn set_target(edit memory: Memory, link: Size, target: Address) {
  claim if fits_in_link(target) { link_at(memory, link) == Link { target } }

  claim only_wrote(memory, old memory, link, link + link_bytes)

  memory.bytes.store_le32(link, target)
}

pub fn set_logged_target(edit memory: Memory, link: Size, target: Address) {
  claim link_at(memory, link).is_logged
  claim if fits_in_link(target) { link_at(memory, link).target == target }
  claim only_wrote(memory, old memory, link, link + link_bytes)

  memory.bytes.store_le32(link, target | logged_bit)
}

// Zeroes the words from `start` up to `end`.
pub inline fn clear(edit memory: Memory, start: Address, end: Address) {
  claim start <= end and memory.is_zeroed(start, end)
  claim only_wrote(memory, old memory, offset(start), offset(end))

  memory.bytes[offset(start)..offset(end)].fill(0)
}

// Copies the words of an object to another place.
pub inline fn copy_object(edit memory: Memory, object: Address, home: Address, shape: Shape) {
  claim has_copied(memory, old memory, object, home, shape)

  memory.bytes.copy_items(offset(object), offset(home), shape.stored_words() * word_bytes)
  prove every at in offset(home)..(home + words_of(shape)) * 8 {
    memory.byte_at(at) == (old memory).byte_at(at - offset(home) + offset(object))
  }

  proof others_read_same(memory, old memory, offset(home), (home + words_of(shape)) * 8)
}
