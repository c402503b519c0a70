// Laws about several calls, as a program would make them. Nothing imports this file.
//
// Each call claims what it does in terms of the model. These show that those claims fit together,
// and mean what the rules say, for any sound heap whatever else is in it.

import ./ulterior { Heap, Ref, Root }

// `bytes` lends a place, so it can't have claims of its own.
pub fn write_data(edit heap: Heap, object: Ref, contents: [u8]) {
  spec is_fair = (old heap).is_sound() and (old heap).knows(object)

  claim (old heap).accepts(object)
  claim if is_fair {
    heap.is_sound() and heap.only_changed_data(old heap, object) and heap.has_data(object, contents)
  }

  heap.bytes(object).copy_from(contents)
  proof if is_fair { heap.after_changing_data(old heap, object) }
}

pub fn write_byte(edit heap: Heap, object: Ref, at: Int, byte: u8) {
  spec is_fair = (old heap).is_sound() and (old heap).knows(object)

  claim (old heap).accepts(object)
  claim if is_fair { heap.is_sound() and heap.only_changed_data(old heap, object) }

  heap.bytes(object)[at] = byte
  proof if is_fair { heap.after_changing_data(old heap, object) }
}

pub fn read_data(heap: Heap, object: Ref) -> List<u8> {
  claim heap.accepts(object)
  claim if heap.is_sound() and heap.knows(object) { heap.has_data(object, result) }

  copy heap.bytes(object)
}

// Rule 1: a young object that only an old one holds survives, with its data.
pub fn young_survives(edit heap: Heap, owner: Root, contents: [u8]) -> Bool {
  spec is_fair = (old heap).is_sound() and (old heap).holds(owner)

  claim if is_fair and succeeds { result }

  heap.collect()
  proof if is_fair { heap.keeps_root(old heap, owner, 0, contents) }
  young = heap.allocate(bytes: contents.size)
  write_data(edit heap, young, contents)
  prove if is_fair {
    heap.is_sound() and heap.holds(owner) and heap.knows(young) and heap.has_data(young, contents)
  }

  heap.set_link(heap.get(owner), 0, young)
  prove if is_fair { heap.is_sound() and heap.leads_to_data(owner, 0, contents) }
  spec linked = heap
  heap.collect()

  // The owner and its target may both have moved, but the one still leads to the other.
  proof if is_fair { heap.keeps_root(linked, owner, 0, contents) }
  heap.link(heap.get(owner), 0) is some(kept) and read_data(heap, kept) == contents
}

// Rule 1: so does an object whose only link is moved from an old object to a young one.
pub fn moved_survives(edit heap: Heap, owner: Root) -> Bool {
  spec is_fair = (old heap).is_sound() and (old heap).holds(owner)

  claim if is_fair and succeeds { result }

  moved = heap.link(heap.get(owner), 0) else return true
  contents = read_data(heap, moved)
  heap.set_link(heap.get(owner), 0, none)
  prove if is_fair {
    heap.is_sound() and heap.knows(moved) and heap.has_data(moved, contents)
  }

  young = heap.allocate(links: 1)
  prove if is_fair {
    heap.is_sound() and heap.knows(moved) and heap.has_data(moved, contents)
  }

  heap.set_link(young, 0, moved)
  prove if is_fair {
    heap.is_sound() and heap.knows(young) and heap.has_data(moved, contents)
  }

  root = heap.hold(young)
  prove if is_fair { heap.is_sound() and heap.leads_to_data(root, 0, contents) }
  spec linked = heap
  heap.collect_cycles()

  // The young object is old now, and still leads to the one that was moved.
  proof if is_fair { heap.keeps_root(linked, root, 0, contents) }
  heap.link(heap.get(root), 0) is some(kept) and read_data(heap, kept) == contents
}

// Rule 7: after collections, a number still gives its Root, which can be moved and released.
pub fn number_lasts(edit heap: Heap, original: Root) -> Bool {
  spec is_fair = (old heap).is_sound() and (old heap).holds(original)

  claim if is_fair and succeeds { result }

  number = heap.number_of(original)
  heap.ask_for_trace()
  spec asked = heap
  heap.collect()

  // Each collection leaves the Root held, and its number depends on nothing else.
  proof if is_fair { heap.keeps_root(asked, original, 0, []) }
  spec collected = heap
  heap.collect_cycles()
  proof if is_fair { heap.keeps_root(collected, original, 0, []) }

  found = heap.find_root(number) else return false
  object = heap.allocate()
  heap.set(found, object)
  if heap.get(original) != object or heap.number_of(original) != number { return false }

  heap.release(found)
  heap.find_root(number) is none
}
