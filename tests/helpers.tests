import ulterior { Heap, Options, Ref }

pub fn heap_with(nursery_bytes: Size, free_steps: Size = 1000) -> Heap {
  Heap(Options { capacity_bytes: 1 << 20, nursery_bytes, free_steps })
}

// Makes an object with two links, whose data is its name.
pub fn named(edit heap: Heap, name: Str) -> Ref {
  object = heap.allocate(links: 2, bytes: name.size)
  heap.bytes(object).copy_from(name)
  object
}

pub fn name_of(heap: Heap, object: Ref) -> Text { heap.bytes(object).utf8_lossy() }

// Makes an object with one link, whose data is a number.
pub fn node(edit heap: Heap, number: Int) -> Ref {
  object = heap.allocate(links: 1, bytes: 8)
  heap.bytes(object).store_le64(0, u64(number))
  object
}

pub fn number_in(heap: Heap, object: Ref) -> Int { Int(heap.bytes(object).load_le64(0)) }

// Makes objects of one link that each lead to the next, and returns the first.
pub fn chain(edit heap: Heap, length: Int) -> Ref {
  var first = heap.allocate(links: 1)
  for _ in 1..length {
    rest = first
    first = heap.allocate(links: 1)
    heap.set_link(first, 0, rest)
  }

  first
}

// Makes an object whose links each lead to an empty object.
pub fn fan(edit heap: Heap, links: Int) -> Ref {
  hub = heap.allocate(links)
  for index in 0..links { heap.set_link(hub, index, heap.allocate()) }
  hub
}
