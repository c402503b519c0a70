// The nursery may only take what the old space is sure to have room for.

import ulterior { Heap, Options, OutOfMemory, Root }
import /test/support/charges { bytes_to_fill }
import /test/support/objects { hold_if_room, list_of, pair }

test "a large object takes room away from the nursery's survivors" {
  var heap = Heap(Options { capacity_bytes: 16_000, nursery_bytes: 16_000 })
  _ = heap.hold(heap.allocate(bytes: 10_000))
  var held = 1
  while hold_if_room(edit heap) is not none { held += 1 }
  expect held > 200 and heap.collect().promoted == held
}

test "a large object can't take room that the nursery's survivors need" {
  var heap = Heap(Options { capacity_bytes: 16_000, nursery_bytes: 16_000 })
  _ = heap.hold(list_of(edit heap, 400))
  expect heap.allocate(bytes: 10_000) fails OutOfMemory { .. }
  expect heap.collect().promoted == 400
}

test "the nursery is used again once a full trace has made room" {
  var heap = Heap(Options { capacity_bytes: 8000, nursery_bytes: 4096 })
  root = heap.hold(pair(edit heap, links: 2, bytes: bytes_to_fill(4000, links: 2)))
  heap.collect()
  heap.release(root)
  heap.collect_cycles()

  _ = list_of(edit heap, 100)
  expect not heap.is_due()
}

test "a full trace gives the nursery its room back before anything more is allocated" {
  var heap = Heap(Options { capacity_bytes: 8016, nursery_bytes: 4096 })
  first = pair(edit heap, bytes: bytes_to_fill(4000, links: 1))
  kept = heap.hold(heap.allocate())
  dropped = heap.hold(first)
  heap.collect()
  heap.release(dropped)
  expect heap.collect_cycles().freed == 2

  // With no room in the nursery, even this much would make a collection due.
  heap.set(kept, heap.get(kept))
  expect not heap.is_due()
}

// Half of this heap is free, but only 10,000 bytes of that can hold an object of 2,000.
fn heap_with_small_holes() -> Heap {
  var heap = Heap(Options { capacity_bytes: 50_000, nursery_bytes: 50_000 })
  var roots = List<Root>()
  for _ in 0..40 {
    roots.push(heap.hold(heap.allocate(bytes: bytes_to_fill(1000))))
    heap.collect()
  }

  for index in 0..40 by 2 { heap.release(roots[index]) }
  heap.drain()
  heap
}

test "small holes aren't counted as room for the nursery's survivors" {
  var heap = heap_with_small_holes()
  _ = heap.hold(heap.allocate())
  large_bytes = each(2100, 5000)
  _ = heap.hold(heap.allocate(bytes: large_bytes))
  var held = 2
  while hold_if_room(edit heap, 2000) is not none { held += 1 }
  expect held > 2 and heap.collect().promoted == held
}

test "small holes don't let a large object take the room that survivors need" {
  var heap = heap_with_small_holes()
  for _ in 0..3 { _ = heap.hold(heap.allocate(bytes: 2000)) }
  expect heap.allocate(bytes: 7000) fails OutOfMemory { .. }
  expect heap.collect().promoted == 3
}

test "a heap that's full of survivors can be collected, and emptied" {
  var heap = Heap(Options { capacity_bytes: 24_000, nursery_bytes: each(0, 1024, 100_000) })
  root = heap.hold(heap.allocate(links: 1))
  for _ in 1..1000 {
    first = heap.allocate(links: 1) catch _ {
      heap.collect()
      heap.allocate(links: 1)
    }

    heap.set_link(first, 0, heap.get(root))
    heap.set(root, first)
  }

  heap.collect()
  expect heap.old_bytes == 24_000
  expect heap.allocate() fails OutOfMemory { .. }

  heap.release(root)
  expect heap.drain().freed == 1000
  expect heap.allocate(bytes: bytes_to_fill(24_000)) succeeds
}
