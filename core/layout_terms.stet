// What the layout's claims mean, byte by byte. None of this is compiled.

part of layout

// What `stored_words` and `charged_words` work out.
pub spec fn words_of(shape: Shape) -> Int {
  opaque

  claim 0 <= result * 8 - (header_of(shape) + shape.links * 4 + shape.bytes) < 8

  (header_of(shape) + shape.links * 4 + shape.bytes + 7) / 8
}

pub spec fn charge_of(shape: Shape) -> Int {
  opaque

  claim result >= words_of(shape)

  (16 + shape.links * 4 + shape.bytes + 7) / 8
}

pub spec fn header_of(shape: Shape) -> Int {
  opaque

  claim result == 4 or result == 12

  if shape.links <= 255 and shape.bytes <= 254 { 4 } else { 12 }
}

// The offset of an object's link. Its data starts where one more link would.
pub spec fn place_of(object: Address, shape: Shape, index: Int) -> Int {
  object * 8 + header_of(shape) + index * 4
}

// Whether a search among the objects with one size of header found a link exactly if it's there.
spec fn is_found(found: Size?, object: Address, shape: Shape, index: Int, header: Int) -> Bool {
  match found {
    some(link) => 0 <= index < shape.links and link == place_of(object, shape, index)
    none => not 0 <= index < shape.links or header_of(shape) != header
  }
}

pub spec fn has_shape(memory: Memory, object: Address, shape: Shape) -> Bool {
  opaque

  at = object * 8
  if header_of(shape) == 4 {
    memory.byte_at(at) == shape.links and memory.byte_at(at + 1) == shape.bytes
  } else {
    memory.byte_at(at) == 0
      and memory.byte_at(at + 1) == 255
      and memory.number_at(at + 4) == shape.links
      and memory.number_at(at + 8) == shape.bytes
  }
}

pub spec fn status_at(memory: Memory, object: Address) -> Int {
  opaque

  claim 0 <= result < 1 << 16

  memory.byte_at(object * 8 + 2) + memory.byte_at(object * 8 + 3) * 256
}

pub spec fn has_copy(memory: Memory, object: Address, home: Address) -> Bool {
  opaque

  status_at(memory, object) != 0 and memory.number_at(object * 8 + 4) == home
}

pub spec data Link { target: Address = null, is_logged: Bool = false }

pub spec fn link_at(memory: Memory, link: Int) -> Link {
  opaque

  both = memory.number_at(link)
  Link { target: u32(both % (1 << 31)), is_logged: both >= 1 << 31 }
}

pub spec fn data_at(memory: Memory, object: Address, shape: Shape) -> List<Int> {
  opaque

  range_list(0, shape.bytes).map(at => memory.byte_at(place_of(object, shape, shape.links) + at))
}

// Whether each part of an object that lies from `start` up to `end` reads as it did before.
pub spec fn reads_same_in(memory: Memory, before: Memory, start: Int, end: Int) -> Bool {
  (every object: Address {
    if start <= object * 8 + 2 and object * 8 + 4 <= end {
      status_at(memory, object) == status_at(before, object)
    }
  })
    and (every object: Address {
      every home: Address {
        if start <= object * 8 and object * 8 + 8 <= end {
          has_copy(memory, object, home) == has_copy(before, object, home)
        }
      }
    })
    and (every object: Address {
      every shape: Shape {
        if start <= object * 8 and place_of(object, shape, 0) <= end {
          has_shape(memory, object, shape) == has_shape(before, object, shape)
        }
      }
    })
    and (every link: Int {
      if start <= link and link + 4 <= end { link_at(memory, link) == link_at(before, link) }
    })
    and every object: Address {
      every shape: Shape {
        first = place_of(object, shape, shape.links)
        if start <= first and first + shape.bytes <= end {
          data_at(memory, object, shape) == data_at(before, object, shape)
        }
      }
    }
}

pub proof fn same_bytes_read_same(memory: Memory, before: Memory, start: Int, end: Int) {
  claim if 0 <= start
      and end <= 1 << 60
      and every at in start..end { memory.byte_at(at) == before.byte_at(at) } {
    reads_same_in(memory, before, start, end)
  }
}

// Whether a write stayed from `start` up to `end`, so that all else reads as it did.
pub spec fn only_wrote(memory: Memory, before: Memory, start: Int, end: Int) -> Bool {
  memory.differs_only_in(before, start, end)
    and reads_same_in(memory, before, 0, start)
    and reads_same_in(memory, before, end, 1 << 60)
}

pub spec fn only_wrote_status(memory: Memory, before: Memory, object: Address) -> Bool {
  only_wrote(memory, before, object * 8 + 2, object * 8 + 4) and every shape: Shape {
    has_shape(memory, object, shape) == has_shape(before, object, shape)
  }
}

pub proof fn others_read_same(memory: Memory, before: Memory, start: Int, end: Int) {
  require 0 <= start <= end <= 1 << 60
  claim if memory.differs_only_in(before, start, end) { only_wrote(memory, before, start, end) }
}

// Whether an object now reads at its home as it did where it was, and nothing else has changed.
pub spec fn has_copied(
  memory: Memory,
  before: Memory,
  object: Address,
  home: Address,
  shape: Shape,
) -> Bool {
  has_shape(memory, home, shape) == has_shape(before, object, shape)
    and status_at(memory, home) == status_at(before, object)
    and data_at(memory, home, shape) == data_at(before, object, shape)
    and only_wrote(memory, before, home * 8, (home + words_of(shape)) * 8)
    and every index in 0..Int(shape.links) {
      link_at(memory, place_of(home, shape, index))
        == link_at(before, place_of(object, shape, index))
    }
}
