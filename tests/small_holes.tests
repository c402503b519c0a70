// Heaps that were once full, and now have little but small holes.

import random
import ulterior { Heap, Options, OutOfMemory, Root }
import /test/support/charges { charge_of }

const nursery_bytes = 16 << 10

// Fills a heap with records, in order, and then lets go of every other one. `spare_bytes` are left
// in one piece.
fn half_empty(record_bytes: [Int], spare_bytes: Int = 0) -> Heap {
  charges = record_bytes.sum(bytes => charge_of(bytes: bytes))
  var heap = Heap(Options { capacity_bytes: charges + spare_bytes, nursery_bytes })
  roots = record_bytes.map(bytes => {
    root = heap.hold(heap.allocate(bytes: bytes))
    heap.collect()
    root
  })

  for index in 0..roots.size by 2 { heap.release(roots[index]) }
  heap.drain()
  heap
}

fn even_holes(record_bytes: Int, spare_bytes: Int = 0) -> Heap {
  half_empty(List.filled(nursery_bytes * 6 / record_bytes, record_bytes), spare_bytes)
}

// Returns how many collections it took to make these objects, none of which is kept.
fn serve(edit heap: Heap, lengths: [Int]) -> Int {
  lengths.count(bytes => {
    _ = heap.allocate(bytes: bytes)
    heap.collect_if_due() is not none
  })
}

fn serve_with_room(lengths: [Int]) -> Int {
  var heap = Heap(Options { capacity_bytes: 1 << 20, nursery_bytes })
  serve(edit heap, lengths)
}

test "objects that fit in the holes take as many collections as they would with room" (seed: u32) {
  var rng = random.new(seed)
  record_bytes = rng.between(100, 2032)
  least = try rng.choice([0, rng.below(record_bytes), record_bytes])
  lengths = List.filled_by(500, _ => rng.between(least, record_bytes))
  var heap = even_holes(record_bytes)
  expect serve(edit heap, lengths) == serve_with_room(lengths)
}

test "a rare object that fits only in the one large hole adds no collections" {
  lengths = List.filled_by(8000, at => if at % 400 == 0 { 1500 } else { 16 })
  var heap = even_holes(1000, spare_bytes: 14_000)
  expect serve(edit heap, lengths) == serve_with_room(lengths)
}

test "refusing an object that fits in no hole adds just one collection" {
  lengths = List.filled(2000, 16)
  var heap = even_holes(1000)
  expect heap.allocate(bytes: 1500) fails OutOfMemory { .. }

  // The refusal's own collection follows the first object.
  expect serve(edit heap, lengths) == 1 + serve_with_room(lengths[1..])
}

test "a collection is due before brief objects use up the only hole that they fit in" {
  large_bytes = each(1500, 2100)
  lengths = List.filled_by(600, at => if at % 30 == 29 { large_bytes } else { 16 })
  var heap = even_holes(1000, spare_bytes: 8000)
  expect serve(edit heap, lengths) succeeds
}

test "every hole can be filled again" {
  record_bytes = each(200, 1000, 1990)
  var heap = even_holes(record_bytes)
  for _ in 0..(nursery_bytes * 6 / record_bytes).ceil_div(2) {
    _ = heap.hold(heap.allocate(bytes: record_bytes))
    heap.collect_if_due()
  }

  expect heap.allocate(bytes: record_bytes) fails OutOfMemory { .. }
}

test "whatever the holes are like, all that's accepted can survive" (seed: u32) {
  var rng = random.new(seed), kept = List<(Root, List<u8>)>()
  most_bytes = try rng.choice([300, 1000, 2000, 7000])
  least_bytes = try rng.choice([0, most_bytes / 2, most_bytes])
  var heap = half_empty(
    List.filled_by(
      rng.between(40_000, 80_000) / most_bytes,
      _ => rng.between(least_bytes, most_bytes),
    ),
    spare_bytes: rng.below(8000),
  )

  // A tiny object between two large ones can spoil a whole hole.
  for _ in 0..3 {
    largest = rng.between(100, min(most_bytes, 2100))
    for _ in 0..150 {
      bytes = try rng.choice([0, largest / 2 + 8, largest, rng.below(largest)])
      object = heap.allocate(bytes: bytes) catch OutOfMemory(_) { continue }
      contents = rng.bytes(bytes)
      heap.bytes(object).copy_from(contents)
      kept.push((heap.hold(object), contents))
    }

    heap.collect()
    for (root, contents) in kept { expect heap.bytes(heap.get(root)) == contents }
    for _ in 0..kept.size / 2 { heap.release(kept.swap_remove(rng.below(kept.size)).0) }
    heap.drain()
  }
}

test "the holes that objects of 4 bytes left can't be used again, and those of 5 bytes can" {
  (bytes, rest_bytes, given) = each((4, 1_020_560, 0), (5, 1_019_760, 66))
  var heap = Heap(Options { capacity_bytes: 1 << 20, nursery_bytes: 0 })
  small = List.filled_by(100, _ => {
    root = heap.hold(heap.allocate(bytes: bytes))
    _ = heap.hold(heap.allocate(bytes: 256))
    root
  })

  heap.collect()
  for root in small { heap.release(root) }
  heap.drain()

  expect heap.allocate(bytes: rest_bytes) succeeds
  for _ in 0..given { expect heap.allocate(bytes: bytes) succeeds }
  expect heap.allocate(bytes: bytes) fails OutOfMemory { .. }
}
