// The objects that tests and scripts build.

import ulterior { Heap, OutOfMemory, Ref, Root }

// Returns none if the object is refused.
pub fn allocate_if_room(edit heap: Heap, links: Int = 0, bytes: Int = 0) -> Ref? {
  heap.allocate(links, bytes) catch OutOfMemory(_) { none }
}

pub fn hold_if_room(edit heap: Heap, bytes: Int = 0) -> Root? {
  heap.hold(try allocate_if_room(edit heap, bytes: bytes))
}

// Makes an object whose data starts with a number, if it has the 8 bytes for one.
pub fn node(edit heap: Heap, number: Int, links: Int = 1, bytes: Int = 8) -> Ref {
  object = heap.allocate(links, bytes)
  if bytes >= 8 { heap.bytes(object).store_le64(0, u64(number)) }
  object
}

pub fn number_in(heap: Heap, object: Ref) -> Int { Int(heap.bytes(object).load_le64(0)) }

// Makes an object whose links each lead to an object with no links.
pub fn fan(edit heap: Heap, links: Int, bytes_each: Int = 0) -> Ref {
  hub = heap.allocate(links)
  for index in 0..links { heap.set_link(hub, index, heap.allocate(bytes: bytes_each)) }
  hub
}

// Makes nodes 0 and 1, whose first links lead to each other, and returns node 0.
pub fn pair(edit heap: Heap, links: Int = 1, bytes: Int = 0) -> Ref {
  (first, second) = (node(edit heap, 0, links, bytes), node(edit heap, 1, links, bytes))
  heap.set_link(first, 0, second)
  heap.set_link(second, 0, first)
  first
}

// A list is built from its end, and numbered from 0 at its front. Each node's last link leads to
// the next, and any others to nodes of its own.
fn node_before(edit heap: Heap, next: Ref?, number: Int, links: Int, bytes: Int) -> Ref {
  added = node(edit heap, number, links, bytes)
  for index in 0..links - 1 { heap.set_link(added, index, node(edit heap, number)) }
  heap.set_link(added, links - 1, next)
  added
}

// Makes a list with no collection, and returns its front.
pub fn list_of(edit heap: Heap, length: Int, bytes: Int = 0) -> Ref {
  var front = node_before(edit heap, none, length - 1, 1, bytes)
  for number in reverse 0..length - 1 { front = node_before(edit heap, front, number, 1, bytes) }
  front
}

// Makes a list whose front is held, and collects after each node if that's due.
pub fn hold_list(edit heap: Heap, length: Int, links: Int = 1, bytes: Int = 0) -> Root {
  root = heap.hold(node_before(edit heap, none, length - 1, links, bytes))
  heap.collect_if_due()
  for number in reverse 0..length - 1 {
    heap.set(root, node_before(edit heap, heap.get(root), number, links, bytes))
    heap.collect_if_due()
  }

  root
}

// Links the end of a list to an object.
pub fn append(edit heap: Heap, front: Ref, target: Ref) {
  next_link = heap.link_slots(front) - 1
  var end = front
  while heap.link(end, next_link) is some(next) { end = next }
  heap.set_link(end, next_link, target)
}

pub fn ring_of(edit heap: Heap, length: Int, bytes: Int = 0) -> Ref {
  front = list_of(edit heap, length, bytes)
  append(edit heap, front, front)
  front
}

pub fn hold_ring(edit heap: Heap, length: Int, links: Int = 1, bytes: Int = 0) -> Root {
  root = hold_list(edit heap, length, links, bytes)
  append(edit heap, heap.get(root), heap.get(root))
  root
}
