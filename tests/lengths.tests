// A length may come straight from a request, so none of 0 or more may end the program.

import ulterior { Heap, Options, OutOfMemory }
import /test/support/charges { wide_charge_of }
import /test/support/objects { hold_list, node, number_in }

// Returns the wanted bytes, or none if the object is given.
fn refusal_of(edit heap: Heap, links: Int, bytes: Int) -> Int? {
  _ = heap.allocate(links, bytes) catch OutOfMemory(refusal) { return refusal.wanted_bytes }
  none
}

test "an object with 2^32 or more links or bytes is refused at once, in any heap" {
  most = Int.max_value()
  (capacity_bytes, links, bytes, wanted_bytes) = each(
    (256 << 20, 0, 4_294_967_296, 4_294_967_312),
    (256 << 20, 4_294_967_296, 0, 17_179_869_200),
    (256 << 20, most, most, most),
    (12 << 30, 0, 5_000_000_000, 5_000_000_016),
  )

  var heap = Heap(Options { capacity_bytes, trace_growth_percent: 50 })
  object = node(edit heap, 7)
  expect refusal_of(edit heap, links, bytes) == wanted_bytes
  expect not heap.is_due() and not heap.is_tracing() and number_in(heap, object) == 7
}

type Bits = Int where 0 <= it <= 63
type Nudge = Int where -20 <= it <= 20

// A length at or near a power of two, which is where a limit or an overflow would be.
fn near(bits: Bits, nudge: Nudge) -> Int {
  Int(((i128(1) << bits) + nudge).clamp(0, Int.max_value()))
}

test "any lengths of 0 or more are given or refused, by their charge" (
  link_bits: Bits,
  link_nudge: Nudge,
  byte_bits: Bits,
  byte_nudge: Nudge,
) {
  (links, bytes) = (near(link_bits, link_nudge), near(byte_bits, byte_nudge))
  charge = wide_charge_of(links, bytes)
  var heap = Heap(Options { capacity_bytes: 1 << 16, trace_growth_percent: 50 })
  expected: Int? = if charge <= 1 << 16 { none } else { Int(min(charge, Int.max_value())) }
  expect refusal_of(edit heap, links, bytes) == expected
  if expected is not none { expect not heap.is_due() and not heap.is_tracing() }
}

test "an object with 2^32 links is refused before anything is freed" {
  var heap = Heap(Options { free_steps: 10, trace_growth_percent: 50 })
  root = hold_list(edit heap, 1000)
  heap.drain()
  heap.release(root)
  heap.collect()
  expect heap.old_objects == 995

  expect heap.allocate(links: 4_294_967_296, bytes: 1) fails OutOfMemory {
    wanted_bytes: 17_179_869_208,
  }

  expect heap.old_objects == 995 and heap.has_pending_frees()
  expect not heap.is_due() and not heap.is_tracing()
}
