// Which allocations are refused, what's tried first, and what a refusal sets going.

import ulterior { Heap, Options, OutOfMemory, Percent }
import /test/support/charges { bytes_to_fill, wide_charge_of }
import /test/support/objects { hold_list, list_of, node, number_in, pair }
import ./helpers { name_of, named }

expect "{OutOfMemory { wanted_bytes: 32 }}"
  == "the heap's capacity_bytes leaves no room for 32 more bytes"

test "a full heap refuses an object, and keeps the others" {
  var heap = Heap(Options { capacity_bytes: 64, nursery_bytes: 4096 })
  kept = heap.allocate(bytes: 24)
  heap.bytes(kept).fill(7)
  expect heap.allocate(bytes: 16) fails OutOfMemory { wanted_bytes: 32 }
  expect heap.allocate(links: 0xffff_ffff, bytes: 0xffff_ffff) fails OutOfMemory { .. }
  expect heap.allocate(bytes: 8) succeeds
  expect heap.bytes(kept).all(byte => byte == 7)
}

test "the capacity holds what objects are charged, though they take less" {
  var heap = Heap(Options { capacity_bytes: 160_000, nursery_bytes: each(0, 4096, 200_000) })
  for _ in 0..10_000 {
    _ = heap.hold(heap.allocate() catch _ {
      heap.collect()
      heap.allocate()
    })
  }

  expect heap.allocate() fails OutOfMemory { wanted_bytes: 16 }
  heap.collect()
  expect heap.old_bytes == 160_000
  expect heap.allocate() fails OutOfMemory { wanted_bytes: 16 }
}

test "an object that fits in no hole is refused at once, and not by the next collection" {
  var heap = Heap(Options { capacity_bytes: 30_000, nursery_bytes: 16_000 })
  roots = List.filled_by(10, _ => heap.hold(heap.allocate(bytes: bytes_to_fill(3000))))
  heap.collect()
  for index in 0..10 by 2 { heap.release(roots[index]) }
  heap.drain()

  expect heap.allocate(bytes: 3000) fails OutOfMemory { .. }
  expect heap.allocate(bytes: bytes_to_fill(3000)) succeeds
}

test "an allocation does pending freeing before it gives up" {
  var heap = Heap(Options { capacity_bytes: 32_000, nursery_bytes: 1024, free_steps: 1 })
  root = heap.hold(list_of(edit heap, 1000))
  heap.collect()
  heap.release(root)
  heap.collect()

  young = named(edit heap, "young")
  expect heap.allocate(bytes: 28_000) succeeds
  expect name_of(heap, young) == "young"
}

test "an allocation stops freeing once its object fits, and one that fits does none" {
  var heap = Heap(Options { capacity_bytes: 240_000, nursery_bytes: 0, free_steps: 10 })
  root = heap.hold(list_of(edit heap, 9000))
  heap.collect()
  heap.release(root)
  heap.collect()
  expect heap.old_objects == 8995

  // That leaves 24,120 bytes, and each turn frees five objects of 24.
  _ = heap.allocate(bytes: bytes_to_fill(24_120))
  expect heap.old_objects == 8995
  _ = heap.allocate(bytes: bytes_to_fill(2400))
  expect heap.old_objects == 8895 and heap.has_pending_frees()
}

test "an object that's charged more than the capacity is refused before anything is freed" {
  var heap = Heap(Options { capacity_bytes: 1_048_576, free_steps: 10 })
  head = heap.hold(list_of(edit heap, 1000))
  heap.drain()
  heap.release(head)
  heap.collect()
  expect heap.old_objects == 995

  expect heap.allocate(bytes: 1_048_561) fails OutOfMemory { wanted_bytes: 1_048_584 }
  expect heap.old_objects == 995 and heap.has_pending_frees()

  // This one is charged exactly the capacity.
  expect heap.allocate(bytes: 1_048_560) succeeds
  expect heap.old_objects == 0 and not heap.has_pending_frees()
}

test "an object with 2^32 links is refused before anything is freed" {
  var heap = Heap(Options { free_steps: 10, trace_growth_percent: 50 })
  root = hold_list(edit heap, 1000)
  heap.drain()
  heap.release(root)
  heap.collect()
  expect heap.old_objects == 995

  expect heap.allocate(links: 4_294_967_296, bytes: 1) fails OutOfMemory {
    wanted_bytes: 17_179_869_208,
  }

  expect heap.old_objects == 995 and heap.has_pending_frees()
  expect not heap.is_due() and not heap.is_tracing()
}

// Returns the wanted bytes, or none if the object is given.
fn refusal_of(edit heap: Heap, links: Int, bytes: Int) -> Int? {
  _ = heap.allocate(links, bytes) catch OutOfMemory(refusal) { return refusal.wanted_bytes }
  none
}

test "an object with 2^32 or more links or bytes is refused at once, in any heap" {
  most = Int.max_value()
  (capacity_bytes, links, bytes, wanted_bytes) = each(
    (256 << 20, 0, 4_294_967_296, 4_294_967_312),
    (256 << 20, 4_294_967_296, 0, 17_179_869_200),
    (256 << 20, most, most, most),
    (12 << 30, 0, 5_000_000_000, 5_000_000_016),
  )

  var heap = Heap(Options { capacity_bytes, trace_growth_percent: 50 })
  object = node(edit heap, 7)
  expect refusal_of(edit heap, links, bytes) == wanted_bytes
  expect not heap.is_due() and not heap.is_tracing() and number_in(heap, object) == 7
}

type Bits = Int where 0 <= it <= 63
type Nudge = Int where -20 <= it <= 20

// A length at or near a power of two, which is where a limit or an overflow would be.
fn near(bits: Bits, nudge: Nudge) -> Int {
  Int(((i128(1) << bits) + nudge).clamp(0, Int.max_value()))
}

// A length may come straight from a request, so none of 0 or more may end the program.
test "any lengths of 0 or more are given or refused, by their charge" (
  link_bits: Bits,
  link_nudge: Nudge,
  byte_bits: Bits,
  byte_nudge: Nudge,
) {
  (links, bytes) = (near(link_bits, link_nudge), near(byte_bits, byte_nudge))
  charge = wide_charge_of(links, bytes)
  var heap = Heap(Options { capacity_bytes: 1 << 16, trace_growth_percent: 50 })
  expected: Int? = if charge <= 1 << 16 { none } else { Int(min(charge, Int.max_value())) }
  expect refusal_of(edit heap, links, bytes) == expected
  if expected is not none { expect not heap.is_due() and not heap.is_tracing() }
}

// It was already full when its last trace finished, so it has no room to grow.
fn full_of_garbage(trace_growth_percent: Percent?) -> Heap {
  var heap = Heap(Options { capacity_bytes: 32_000, trace_steps: 1, trace_growth_percent })
  root = heap.hold(pair(edit heap, bytes: 15_980))
  heap.collect_cycles()
  heap.release(root)
  heap.drain()
  expect not heap.is_tracing() and not heap.is_due()
  heap
}

test "a refusal asks for a trace, and makes one collection due" {
  var heap = full_of_garbage(50)
  expect node(edit heap, 0) fails OutOfMemory { .. }
  expect heap.old_objects == 2 and heap.is_tracing() and heap.is_due()

  heap.collect()
  expect heap.is_tracing() and not heap.is_due()
  expect node(edit heap, 0) fails OutOfMemory { .. }
  expect heap.is_due()

  while heap.is_tracing() { heap.collect() }
  heap.drain()
  expect heap.old_objects == 0 and heap.traces == 2
  expect node(edit heap, 0) succeeds
}

test "an object that's charged more than the capacity asks for nothing, and one that isn't does" {
  var heap = full_of_garbage(50)
  bytes = each(32_000, 31_985, 31_984)
  expect heap.allocate(bytes: bytes) fails OutOfMemory { .. }
  expect heap.is_tracing() == (bytes == 31_984) and heap.is_due() == (bytes == 31_984)
}

test "with no growth percentage, a refusal makes a collection due, and asks for no trace" {
  var heap = full_of_garbage(none)
  expect node(edit heap, 0) fails OutOfMemory { .. }
  expect not heap.is_tracing() and heap.is_due()
}

test "a refusal expires no Ref, and the collection stays due until one of any kind" {
  var heap = Heap(Options { capacity_bytes: 32_000, trace_growth_percent: 50 })
  _ = heap.hold(heap.allocate(bytes: 10_000))
  heap.collect_cycles()
  object = node(edit heap, 7)
  expect not heap.is_due()
  expect heap.allocate(bytes: 30_000) fails OutOfMemory { .. }

  heap.set_link(node(edit heap, 8), 0, object)
  expect number_in(heap, object) == 7 and heap.is_due()
  match each("if due", "drain", "full trace") {
    "if due" => expect heap.collect_if_due() is not none
    "drain" => heap.drain()
    else => heap.collect_cycles()
  }

  expect not heap.is_due() and not heap.is_tracing() and heap.traces == 2
}

test "refusals neither restart a trace nor hurry it" {
  var refused = full_of_garbage(50), asked = full_of_garbage(50)
  asked.ask_for_trace()
  while asked.old_objects > 0 {
    for _ in 0..3 {
      expect refused.allocate(bytes: 31_984) fails OutOfMemory { .. }
    }

    expect refused.collect_if_due() == asked.collect()
  }

  expect refused.old_objects == 0
}

test "a heap that was full when its last trace finished starts the next at a refusal" {
  var heap = Heap(Options { capacity_bytes: 48, nursery_bytes: 0, trace_growth_percent: 1 })
  root = heap.hold(pair(edit heap))
  heap.collect_cycles()
  heap.release(root)
  heap.drain()
  expect not heap.is_tracing()
  expect heap.allocate() fails OutOfMemory { .. }
  expect heap.is_tracing()

  while heap.is_tracing() { heap.collect() }
  expect heap.allocate() succeeds
}
