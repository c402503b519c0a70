// The objects that tests and scripts build.

import ulterior { Heap, OutOfMemory, Ref, Root }

// Returns none if the object is refused.
pub fn allocate_if_room(edit heap: Heap, links: Int = 0, bytes: Int = 0) -> Ref? {
  heap.allocate(links, bytes) catch OutOfMemory(_) { none }
}

pub fn hold_if_room(edit heap: Heap, bytes: Int = 0) -> Root? {
  heap.hold(try allocate_if_room(edit heap, bytes: bytes))
}

// Holds a list of nodes with one link, each to the one before. It collects whenever that's due.
pub fn hold_list(edit heap: Heap, length: Int) -> Root {
  root = heap.hold(heap.allocate(links: 1))
  for _ in 1..length {
    heap.collect_if_due()
    added = heap.allocate(links: 1)
    heap.set_link(added, 0, heap.get(root))
    heap.set(root, added)
  }

  heap.collect_if_due()
  root
}
