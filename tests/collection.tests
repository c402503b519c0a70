// With no nursery, young objects start in the old space, so most of these try both.

import ulterior { Report }
import /test/support/charges { bytes_to_fill, charge_of }
import /test/support/objects { fan }
import ./helpers { heap_with, name_of, named }

test "only the young objects that a root leads to survive, and each is copied once" {
  var heap = heap_with(each(0, 4096))
  parent = named(edit heap, "parent")
  child = named(edit heap, "child")
  garbage = named(edit heap, "garbage")
  heap.set_link(parent, 0, child)
  heap.set_link(parent, 1, child)
  heap.set_link(garbage, 0, child)
  root = heap.hold(parent)
  expect heap.count(child) is none

  expect heap.collect() == Report { promoted: 2, scanned_links: 4, settled: 1 }
  kept = try heap.link(heap.get(root), 0)
  expect name_of(heap, kept) == "child" and heap.link(heap.get(root), 1) == kept
  expect heap.count(kept) == 2 and heap.count(heap.get(root)) == 0
  expect heap.old_objects == 2 and heap.old_bytes == 64
}

test "a young object held only by an old one survives" {
  var heap = heap_with(each(0, 4096))
  root = heap.hold(named(edit heap, "old"))
  heap.collect()
  heap.set_link(heap.get(root), 1, named(edit heap, "young"))

  heap.collect()
  kept = try heap.link(heap.get(root), 1)
  expect name_of(heap, kept) == "young" and heap.count(kept) == 1
}

test "many writes to a link or a root change no count, and are settled once" {
  var heap = heap_with(4096)
  owner = heap.hold(named(edit heap, "owner"))
  first = heap.hold(named(edit heap, "first"))
  second = heap.hold(named(edit heap, "second"))
  heap.set_link(heap.get(owner), 0, heap.get(first))
  heap.collect()

  for _ in 0..100 {
    heap.set_link(heap.get(owner), 0, heap.allocate())
    heap.set_link(heap.get(owner), 0, heap.get(second))
    heap.set(first, heap.get(first))
  }

  expect heap.count(heap.get(first)) == 1 and heap.count(heap.get(second)) == 0
  expect heap.collect() == Report { settled: 2 }
  expect heap.count(heap.get(first)) == 0 and heap.count(heap.get(second)) == 1
  expect heap.collect() == Report {}
}

test "an object's links to itself follow it, and aren't counted" {
  var heap = heap_with(each(0, 4096))
  root = heap.hold(named(edit heap, "loop"))
  for index in 0..2 {
    heap.set_link(heap.get(root), index, heap.get(root))
    heap.collect()
    expect heap.link(heap.get(root), index) == heap.get(root) and heap.count(heap.get(root)) == 0
  }
}

test "memory that's used again starts zeroed" {
  var heap = heap_with(each(0, 4096))
  garbage = named(edit heap, "secret")
  heap.set_link(garbage, 0, garbage)
  heap.collect()
  object = heap.allocate(links: 1, bytes: 20)
  expect heap.link(object, 0) is none and heap.bytes(object).all(byte => byte == 0)
}

test "all of a large nursery starts zeroed when it's used again" {
  var heap = heap_with(40_000)
  for size in [1000, 100, 2000] {
    for _ in 0..40_000 / charge_of(bytes: size) {
      object = heap.allocate(bytes: size)
      expect heap.bytes(object) == List.filled(size, u8(0))
      heap.bytes(object).fill(0xff)
    }

    heap.collect()
  }
}

test "a collection is due once the nursery is over three quarters full" {
  var heap = heap_with(4096)
  for _ in 0..3 { _ = heap.allocate(bytes: bytes_to_fill(1024)) }
  expect heap.collect_if_due() is none
  _ = heap.allocate()
  expect heap.collect_if_due() is not none and heap.collect_if_due() is none
}

test "large objects, changed links and changed roots each make a collection due" {
  var heap = heap_with(4096)
  root = heap.hold(fan(edit heap, 100))
  heap.collect()
  match each("large", "links", "roots") {
    "large" => _ = heap.allocate(bytes: 4000)
    "links" => for index in 0..100 { heap.set_link(heap.get(root), index, none) }
    else => for _ in 0..100 { _ = heap.hold(heap.get(root)) }
  }

  expect heap.collect_if_due() is not none and heap.collect_if_due() is none
}
