// Rule 8: a service that was refused gets its room back, though it only collects when that's due.

import random
import ulterior { Heap, Options, OutOfMemory, Ref, Root }
import /test/support/charges { charge_of }
import /test/support/jobs { Job }
import /test/support/objects { allocate_if_room, pair }
import /test/support/sessions { bytes_per_record, load }
import ./helpers { any_length }

test "a service that only collects when it's due gets its room back, time after time" {
  var heap = Heap(Options {
    capacity_bytes: 32_000,
    nursery_bytes: each(0, 1024, 1 << 20),
    free_steps: each(1, 4096),
    trace_steps: each(1, 4096),
    trace_growth_percent: each(1, Int.max_value()),
  })

  // Each cycle fills the heap, and is held until a trace has finished.
  for _ in 0..5 {
    var refusals = 0, first: Ref? = none
    while first is none {
      heap.collect_if_due()
      first = pair(edit heap, bytes: 15_980) catch OutOfMemory(_) { none }
      refusals += Int(first is none)
      expect refusals < 300
    }

    root = heap.hold(try first)
    traces = heap.traces
    heap.ask_for_trace()
    while heap.traces == traces { heap.collect() }
    heap.release(root)
  }
}

test "once all is dropped, garbage with no cycle refuses an object at most once" (seed: u32) {
  var rng = random.new(seed)
  var heap = Heap(Options {
    capacity_bytes: 32_000,
    nursery_bytes: try rng.choice([0, 1024, 1 << 20]),
    free_steps: try rng.choice([1, 4096]),
    trace_growth_percent: if rng.chance(0.2) { 50 } else { none },
  })

  for _ in 0..10 {
    var roots = List<Root>()
    for _ in 0..rng.below(30) {
      bytes = rng.below(try rng.choice([20, 3000, 20_000]))
      object = heap.allocate(links: 1, bytes) catch OutOfMemory(_) { break }

      // An object only links to an earlier one, so there's no cycle.
      heap.set_link(object, 0, rng.choice(roots).map(root => heap.get(root)))
      if rng.chance(0.7) { roots.push(heap.hold(object)) }
      heap.collect_if_due()
    }

    for root in roots { heap.release(root) }
    wanted = rng.between(0, 31_984)
    if allocate_if_room(edit heap, bytes: wanted) is none {
      heap.collect_if_due()
      expect heap.allocate(bytes: wanted) succeeds
    }
  }
}

test "a large object is given once holes have joined, though a search of them failed before" {
  var heap = Heap(Options { capacity_bytes: 4_000_064 })
  roots = List.filled_by(4, _ => heap.hold(heap.allocate(bytes: 1_000_000)))
  heap.collect()
  heap.release(roots[0])
  heap.release(roots[2])
  heap.drain()
  expect heap.allocate(bytes: 1_010_000) fails OutOfMemory { .. }

  heap.release(roots[1])
  heap.collect_if_due()
  expect heap.allocate(bytes: 3_000_032) succeeds
}

test "jobs of any shape go on being served in a heap that's too tight for its traces" (seed: u32) {
  var rng = random.new(seed)
  (records, spare_bytes) = (rng.below(1500), rng.between(10_000, 20_000))
  var heap = Heap(Options {
    capacity_bytes: records * bytes_per_record + spare_bytes,
    nursery_bytes: rng.between(0, 8000),
    free_steps: try rng.choice([1, 4096]),
    trace_steps: rng.between(8, 100),
    trace_growth_percent: try rng.choice([1, 50, Int.max_value()]),
  })

  _ = load(edit heap, records)
  (links, bytes) = (2 + any_length(edit rng, 40), any_length(edit rng, 100))
  nodes = spare_bytes * rng.between(10, 40) / 100 / charge_of(links, bytes)
  job = Job { links, bytes, nodes, per_check: rng.between(1, nodes) }

  var traces_when_served = 0
  for _ in 0..1500 {
    if job.run(edit heap) { traces_when_served = heap.traces }
    expect heap.traces - traces_when_served <= 4
    if heap.traces >= 12 { break }
  }
}

// One that starts over at each refusal may never finish. README.md gives that as a limit.
test "a job that needs most of the spare room finishes, if it keeps what it has" (seed: u32) {
  var rng = random.new(seed)
  records = rng.below(1500)
  var heap = Heap(Options {
    capacity_bytes: records * bytes_per_record + 20_000,
    nursery_bytes: rng.between(0, 8000),
    trace_steps: 50,
    trace_growth_percent: 50,
  })

  _ = load(edit heap, records)
  _ = Job { links: 2, bytes: 40, nodes: 50, per_check: 1 }.repeat(edit heap, rng.below(20))

  var last: Root? = none, nodes = 0, traces = heap.traces
  while nodes < 280 {
    heap.collect_if_due()
    expect heap.traces <= traces + 2
    node = heap.allocate(links: 2, bytes: 40) catch OutOfMemory(_) { continue }
    if last is some(root) {
      heap.set_link(heap.get(root), 0, node)
      heap.set_link(node, 1, heap.get(root))
      heap.release(root)
    }

    last = heap.hold(node)
    nodes += 1
    traces = heap.traces
  }
}

// This is the first exception to rule 8.
test "room that each trace's newer garbage takes only comes back once the service makes less" {
  var heap = Heap(Options { capacity_bytes: 32_000, trace_steps: 1, trace_growth_percent: 50 })
  _ = heap.hold(heap.allocate(links: 100))
  latest = heap.hold(heap.allocate())
  var served = List<Int>()
  for request in 0..2000 {
    if request < 1000 { heap.set(latest, pair(edit heap)) }
    if allocate_if_room(edit heap, bytes: 31_300) is not none { served.push(request) }
    heap.collect_if_due()
  }

  expect not served.any(request => 100 <= request < 1000) and served.has(1999)
}

// This is the second exception to rule 8.
test "a small survivor beside a brief buffer keeps a larger one out until it's released" {
  var heap = Heap()
  _ = heap.allocate(bytes: 130 << 20)
  small = heap.hold(heap.allocate(bytes: 8))
  heap.collect_cycles()
  expect heap.old_bytes == 24
  expect heap.allocate(bytes: 140 << 20) fails OutOfMemory { .. }

  heap.release(small)
  heap.collect_if_due()
  expect heap.allocate(bytes: 140 << 20) succeeds
}
