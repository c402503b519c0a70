// How an object is laid out in the heap's memory. It starts on a word, which is eight bytes.
//
//   byte 0    its status, a word whose meaning changes over its life
//   byte 8    how many links it has
//   byte 12   how many bytes of data it has
//   byte 16   its links, of four bytes each, and then its data
//
// The status holds:
//
//   while it's young     zero, so zeroed memory only needs a shape to become an object
//   once it's copied     the address of the copy
//   while it's old       its count of links in the low half, and of roots in the high half
//   while it's dying     a Dying

import ./memory { Memory }

pub const word_bytes = 8
pub const header_words = 2

const header_bytes = header_words * word_bytes
const link_bytes = 4

// What each holder adds to an old object's status.
pub const one_link: u64 = 1
pub const one_root: u64 = 1 << 32

// A link is an address of 31 bits, and this bit, which says that it's in the log of changes.
const logged_bit: u32 = 1 << 31

// The number of a word in memory.
pub type Address = u32

// No object is put in the first word, so that its address can stand for an empty link.
pub const null: Address = 0

pub data Shape { links: u32, bytes: u32 }

pub fn Shape.words(self) -> Int {
  // An object has room for all that it holds, and wastes less than a word.
  claim 0 <= result * 8 - (16 + Int(@links) * 4 + Int(@bytes)) < 8

  (header_bytes + Int(@links) * link_bytes + Int(@bytes) + word_bytes - 1) / word_bytes
}

// Where a word starts, in bytes.
pub fn offset(address: Address) -> Int { Int(address) * word_bytes }

pub fn link_offset(object: Address, index: u32) -> Int {
  offset(object) + header_bytes + Int(index) * link_bytes
}

pub fn data_offset(object: Address, shape: Shape) -> Int {
  // Writing an object's data can't touch its header, its links or the next object.
  claim result >= Int(object) * 8 + 16
  claim every index: u32 {
    if index < shape.links { link_offset(object, index) + 4 <= result }
  }

  claim result + Int(shape.bytes) <= (Int(object) + shape.words()) * 8

  link_offset(object, shape.links)
}

pub fn shape_of(memory: Memory, object: Address) -> Shape {
  both = memory.bytes.load_le64(offset(object) + word_bytes)
  Shape { links: u32.wrap(both), bytes: u32(both >> 32) }
}

pub fn set_shape(edit memory: Memory, object: Address, shape: Shape) {
  memory.bytes.store_le64(offset(object) + word_bytes, u64(shape.links) | (u64(shape.bytes) << 32))
}

pub fn status_of(memory: Memory, object: Address) -> u64 { memory.bytes.load_le64(offset(object)) }

pub fn set_status(edit memory: Memory, object: Address, status: u64) {
  memory.bytes.store_le64(offset(object), status)
}

// Counts only change in the collector, so an old object that the program can reach always has one.
pub fn is_old(memory: Memory, object: Address) -> Bool { status_of(memory, object) != 0 }

// An old object that nothing holds waits on a stack to be freed. The stack is threaded through the
// objects, so it needs no memory however deep it gets.
pub data Dying { next: Address, links_done: u32 }

pub fn dying_of(memory: Memory, object: Address) -> Dying {
  status = status_of(memory, object)
  Dying { next: u32.wrap(status), links_done: u32(status >> 32) }
}

pub fn set_dying(edit memory: Memory, object: Address, dying: Dying) {
  set_status(edit memory, object, u64(dying.next) | (u64(dying.links_done) << 32))
}

pub fn target_of(memory: Memory, object: Address, index: u32) -> Address {
  memory.bytes.load_le32(link_offset(object, index)) & ~logged_bit
}

pub fn is_logged(memory: Memory, object: Address, index: u32) -> Bool {
  (memory.bytes.load_le32(link_offset(object, index)) & logged_bit) != 0
}

// Writes a link, and leaves it marked as not logged.
pub fn set_target(edit memory: Memory, object: Address, index: u32, target: Address) {
  memory.bytes.store_le32(link_offset(object, index), target)
}

pub fn set_logged_target(edit memory: Memory, object: Address, index: u32, target: Address) {
  memory.bytes.store_le32(link_offset(object, index), target | logged_bit)
}
