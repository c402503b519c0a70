// What only shows at full size: deep structures, and fragmentation over a long run.

import random { Rng }
import ulterior { Heap, Options, Root }
import ./support/objects { hold_ring, node, number_in }

data Mismatch { what: Text, found: Int, expected: Int }

fn check_equal(what: Str, found: Int, expected: Int) {
  if found != expected { fail Mismatch { what, found, expected } }
}

fn free_long_rings() {
  length = 3_000_000
  var heap = Heap()
  cut = hold_ring(edit heap, length)
  whole = hold_ring(edit heap, length)
  check_equal("freed while held", heap.collect_cycles().freed, 0)

  heap.set_link(heap.get(cut), 0, none)
  heap.release(cut)
  heap.release(whole)
  check_equal("steps in one pause", heap.collect().free_steps, 4096)
  heap.drain()
  check_equal("left by counting", heap.old_objects, length)
  check_equal("freed by the trace", heap.collect_cycles().freed, length)
  check_equal("bytes left", heap.old_bytes, 0)
}

fn replace_value(edit heap: Heap, table: Root, key: Int, edit rng: Rng) {
  bytes = 8 + rng.below(if rng.chance(0.01) { 8000 } else { 200 })
  heap.set_link(heap.get(table), key, node(edit heap, key, links: 0, bytes))
  heap.collect_if_due()
}

// About 32 MiB of values are replaced 25 times over, in a heap with a quarter more room than that.
fn churn_mixed_sizes() {
  keys = 200_000
  var heap = Heap(Options { capacity_bytes: 40 << 20 }), rng = random.new(1)
  table = heap.hold(heap.allocate(links: keys))
  for key in 0..keys { replace_value(edit heap, table, key, edit rng) }
  for _ in 0..keys * 25 { replace_value(edit heap, table, rng.below(keys), edit rng) }

  heap.drain()
  check_equal("objects", heap.old_objects, keys + 1)
  for key in 0..keys {
    value = heap.link(heap.get(table), key) else panic("every key has a value")
    check_equal("stored key", number_in(heap, value), key)
    check_equal("count", heap.count(value) else panic("every value is old"), 1)
  }
}

fn main() {
  free_long_rings()
  churn_mixed_sizes()
}
