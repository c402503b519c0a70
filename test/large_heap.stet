// What only shows at full size: deep structures, and fragmentation over a long run.

import random { Rng }
import ulterior { Heap, Options, Root }

data Mismatch { what: Text, found: Int, expected: Int }

fn check_equal(what: Str, found: Int, expected: Int) {
  if found != expected { fail Mismatch { what, found, expected } }
}

// Returns a root for one object in a ring.
fn build_ring(edit heap: Heap, length: Int) -> Root {
  root = heap.hold(heap.allocate(links: 1))
  heap.set_link(heap.get(root), 0, heap.get(root))
  for _ in 1..length {
    added = heap.allocate(links: 1)
    heap.set_link(added, 0, heap.link(heap.get(root), 0))
    heap.set_link(heap.get(root), 0, added)
    heap.collect_if_due()
  }

  root
}

fn free_long_rings() {
  length = 3_000_000
  var heap = Heap()
  cut = build_ring(edit heap, length)
  whole = build_ring(edit heap, length)
  check_equal("freed while held", heap.collect_cycles().freed, 0)

  heap.set_link(heap.get(cut), 0, none)
  heap.release(cut)
  heap.release(whole)
  check_equal("steps in one pause", heap.collect().free_steps, 4096)
  heap.drain()
  check_equal("left by counting", heap.old_objects, length)
  check_equal("freed by the trace", heap.collect_cycles().freed, length)
  check_equal("bytes left", heap.old_bytes, 0)
}

fn replace_value(edit heap: Heap, table: Root, key: Int, edit rng: Rng) {
  value = heap.allocate(bytes: 8 + rng.below(if rng.chance(0.01) { 8000 } else { 200 }))
  heap.bytes(value).store_le64(0, u64(key))
  heap.set_link(heap.get(table), key, value)
  heap.collect_if_due()
}

// About 32 MiB of values are replaced 25 times over, in a heap with a quarter more room than that.
fn churn_mixed_sizes() {
  keys = 200_000
  var heap = Heap(Options { capacity_bytes: 40 << 20 }), rng = random.new(1)
  table = heap.hold(heap.allocate(links: keys))
  for key in 0..keys { replace_value(edit heap, table, key, edit rng) }
  for _ in 0..keys * 25 { replace_value(edit heap, table, rng.below(keys), edit rng) }

  heap.drain()
  check_equal("objects", heap.old_objects, keys + 1)
  for key in 0..keys {
    value = heap.link(heap.get(table), key) else panic("every key has a value")
    check_equal("stored key", Int(heap.bytes(value).load_le64(0)), key)
    check_equal("count", heap.count(value) else panic("every value is old"), 1)
  }
}

fn main() {
  free_long_rings()
  churn_mixed_sizes()
}
