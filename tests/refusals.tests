// A refusal sets going what it takes to get the garbage back.

import random
import ulterior { Heap, Options, OutOfMemory, Percent, Ref, Root }
import /test/support/objects { allocate_if_room, node, number_in, pair }

// It was already full when its last trace finished, so it has no room to grow.
fn full_of_garbage(trace_growth_percent: Percent?) -> Heap {
  var heap = Heap(Options { capacity_bytes: 32_000, trace_steps: 1, trace_growth_percent })
  root = heap.hold(pair(edit heap, bytes: 15_980))
  heap.collect_cycles()
  heap.release(root)
  heap.drain()
  expect not heap.is_tracing() and not heap.is_due()
  heap
}

test "a refusal asks for a trace, and makes one collection due" {
  var heap = full_of_garbage(50)
  expect node(edit heap, 0) fails OutOfMemory { .. }
  expect heap.old_objects == 2 and heap.is_tracing() and heap.is_due()

  heap.collect()
  expect heap.is_tracing() and not heap.is_due()
  expect node(edit heap, 0) fails OutOfMemory { .. }
  expect heap.is_due()

  while heap.is_tracing() { heap.collect() }
  heap.drain()
  expect heap.old_objects == 0 and heap.traces == 2
  expect node(edit heap, 0) succeeds
}

test "an object that's charged more than the capacity asks for nothing, and one that isn't does" {
  var heap = full_of_garbage(50)
  bytes = each(32_000, 31_985, 31_984)
  expect heap.allocate(bytes: bytes) fails OutOfMemory { .. }
  expect heap.is_tracing() == (bytes == 31_984) and heap.is_due() == (bytes == 31_984)
}

test "with no growth percentage, a refusal makes a collection due, and asks for no trace" {
  var heap = full_of_garbage(none)
  expect node(edit heap, 0) fails OutOfMemory { .. }
  expect not heap.is_tracing() and heap.is_due()
}

test "a refusal expires no Ref, and the collection stays due until one of any kind" {
  var heap = Heap(Options { capacity_bytes: 32_000, trace_growth_percent: 50 })
  _ = heap.hold(heap.allocate(bytes: 10_000))
  heap.collect_cycles()
  object = node(edit heap, 7)
  expect not heap.is_due()
  expect heap.allocate(bytes: 30_000) fails OutOfMemory { .. }

  heap.set_link(node(edit heap, 8), 0, object)
  expect number_in(heap, object) == 7 and heap.is_due()
  match each("if due", "drain", "full trace") {
    "if due" => expect heap.collect_if_due() is not none
    "drain" => heap.drain()
    else => heap.collect_cycles()
  }

  expect not heap.is_due() and not heap.is_tracing() and heap.traces == 2
}

test "refusals neither restart a trace nor hurry it" {
  var refused = full_of_garbage(50), asked = full_of_garbage(50)
  asked.ask_for_trace()
  while asked.old_objects > 0 {
    for _ in 0..3 {
      expect refused.allocate(bytes: 31_984) fails OutOfMemory { .. }
    }

    expect refused.collect_if_due() == asked.collect()
  }

  expect refused.old_objects == 0
}

test "a service that only collects when it's due gets its room back, time after time" {
  var heap = Heap(Options {
    capacity_bytes: 32_000,
    nursery_bytes: each(0, 1024, 1 << 20),
    free_steps: each(1, 4096),
    trace_steps: each(1, 4096),
    trace_growth_percent: each(1, Int.max_value()),
  })

  // Each cycle fills the heap, and is held until a trace has finished.
  for _ in 0..5 {
    var refusals = 0, first: Ref? = none
    while first is none {
      heap.collect_if_due()
      first = pair(edit heap, bytes: 15_980) catch OutOfMemory(_) { none }
      refusals += Int(first is none)
      expect refusals < 300
    }

    root = heap.hold(try first)
    traces = heap.traces
    heap.ask_for_trace()
    while heap.traces == traces { heap.collect() }
    heap.release(root)
  }
}

test "once all is dropped, garbage with no cycle refuses an object at most once" (seed: u32) {
  var rng = random.new(seed)
  var heap = Heap(Options {
    capacity_bytes: 32_000,
    nursery_bytes: try rng.choice([0, 1024, 1 << 20]),
    free_steps: try rng.choice([1, 4096]),
    trace_growth_percent: if rng.chance(0.2) { 50 } else { none },
  })

  for _ in 0..10 {
    var roots = List<Root>()
    for _ in 0..rng.below(30) {
      bytes = rng.below(try rng.choice([20, 3000, 20_000]))
      object = heap.allocate(links: 1, bytes) catch OutOfMemory(_) { break }

      // An object only links to an earlier one, so there's no cycle.
      heap.set_link(object, 0, rng.choice(roots).map(root => heap.get(root)))
      if rng.chance(0.7) { roots.push(heap.hold(object)) }
      heap.collect_if_due()
    }

    for root in roots { heap.release(root) }
    wanted = rng.between(0, 31_984)
    if allocate_if_room(edit heap, bytes: wanted) is none {
      heap.collect_if_due()
      expect heap.allocate(bytes: wanted) succeeds
    }
  }
}

// This is the first exception to rule 8.
test "room that each trace's newer garbage takes only comes back once the service makes less" {
  var heap = Heap(Options { capacity_bytes: 32_000, trace_steps: 1, trace_growth_percent: 50 })
  _ = heap.hold(heap.allocate(links: 100))
  latest = heap.hold(heap.allocate())
  var served = List<Int>()
  for request in 0..2000 {
    if request < 1000 { heap.set(latest, pair(edit heap)) }
    if allocate_if_room(edit heap, bytes: 31_300) is not none { served.push(request) }
    heap.collect_if_due()
  }

  expect not served.any(request => 100 <= request < 1000) and served.has(1999)
}

// This is the second exception to rule 8.
test "a small survivor beside a brief buffer keeps a larger one out until it's released" {
  var heap = Heap()
  _ = heap.allocate(bytes: 130 << 20)
  small = heap.hold(heap.allocate(bytes: 8))
  heap.collect_cycles()
  expect heap.old_bytes == 24
  expect heap.allocate(bytes: 140 << 20) fails OutOfMemory { .. }

  heap.release(small)
  heap.collect_if_due()
  expect heap.allocate(bytes: 140 << 20) succeeds
}

test "a large object is given once holes have joined, though a search of them failed before" {
  var heap = Heap(Options { capacity_bytes: 4_000_064 })
  roots = List.filled_by(4, _ => heap.hold(heap.allocate(bytes: 1_000_000)))
  heap.collect()
  heap.release(roots[0])
  heap.release(roots[2])
  heap.drain()
  expect heap.allocate(bytes: 1_010_000) fails OutOfMemory { .. }

  heap.release(roots[1])
  heap.collect_if_due()
  expect heap.allocate(bytes: 3_000_032) succeeds
}
