// The objects that tests and scripts build.

import ulterior { Heap, Root }

// Holds a list of nodes with one link, each to the one before. It collects whenever that's due.
pub fn hold_list(edit heap: Heap, length: Int) -> Root {
  root = heap.hold(heap.allocate(links: 1))
  for _ in 1..length {
    heap.collect_if_due()
    added = heap.allocate(links: 1)
    heap.set_link(added, 0, heap.get(root))
    heap.set(root, added)
  }

  heap.collect_if_due()
  root
}
