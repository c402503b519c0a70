// A paced trace has to free cycles faster than a service can make them, whatever their shape.

import random { Rng }
import ulterior { Heap, Options, OutOfMemory, Ref, Root }
import /test/support/charges { charge_of }
import /test/support/jobs { Job }
import /test/support/objects { hold_list }
import /test/support/sessions { bytes_per_record, load }

// Often next to nothing, since that's where an object has the most work for its size.
fn any_length(edit rng: Rng, most: Int) -> Int {
  limit = [0, 2, 12, most][rng.below(4)]
  rng.between(0, limit)
}

// Makes a hub that links to many objects, and those link to it and to each other.
fn tangle(edit heap: Heap, edit rng: Rng) -> Ref {
  (links, bytes, filled) = (any_length(edit rng, 300), any_length(edit rng, 300), rng.float())
  var objects = List.filled_by(200, _ => heap.allocate(links, bytes))
  hub = heap.allocate(links: objects.size + 1)
  objects.push(hub)
  for index, object in objects {
    heap.set_link(hub, index, object)
    if object == hub { continue }
    for link in 0..links {
      if rng.chance(filled) { heap.set_link(object, link, rng.choice(objects)) }
    }
  }

  partner = heap.allocate(links: 1)
  heap.set_link(partner, 0, hub)
  heap.set_link(hub, objects.size - 1, partner)
  hub
}

// A collection gets a step for every 3 bytes that it promotes, whatever those are. So this is what
// lets a trace free over three times what's promoted meanwhile.
test "sweeping garbage of any shape takes at most a step for 10 bytes, besides its memory" (
  seed: u32,
) {
  var rng = random.new(seed)
  var heap = Heap(Options { nursery_bytes: try rng.choice([0, 1 << 20]), trace_steps: 1 << 40 })
  root = heap.hold(tangle(edit heap, edit rng))
  heap.drain()
  heap.release(root)
  heap.drain()

  garbage_bytes = heap.old_bytes
  heap.ask_for_trace()
  expect heap.collect().trace_steps <= garbage_bytes / 10 + garbage_bytes / 256 + 2
  expect heap.old_objects == 0
}

test "jobs of any shape go on being served in a heap that's too tight for its traces" (seed: u32) {
  var rng = random.new(seed)
  (records, spare_bytes) = (rng.below(1500), rng.between(10_000, 20_000))
  var heap = Heap(Options {
    capacity_bytes: records * bytes_per_record + spare_bytes,
    nursery_bytes: rng.between(0, 8000),
    free_steps: try rng.choice([1, 4096]),
    trace_steps: rng.between(8, 100),
    trace_growth_percent: try rng.choice([1, 50, Int.max_value()]),
  })

  _ = load(edit heap, records)
  (links, bytes) = (2 + any_length(edit rng, 40), any_length(edit rng, 100))
  nodes = spare_bytes * rng.between(10, 40) / 100 / charge_of(links, bytes)
  job = Job { links, bytes, nodes, per_check: rng.between(1, nodes) }

  var traces_when_served = 0
  for _ in 0..1500 {
    if job.run(edit heap) { traces_when_served = heap.traces }
    expect heap.traces - traces_when_served <= 4
    if heap.traces >= 12 { break }
  }
}

// One that starts over at each refusal may never finish. README.md gives that as a limit.
test "a job that needs most of the spare room finishes, if it keeps what it has" (seed: u32) {
  var rng = random.new(seed)
  records = rng.below(1500)
  var heap = Heap(Options {
    capacity_bytes: records * bytes_per_record + 20_000,
    nursery_bytes: rng.between(0, 8000),
    trace_steps: 50,
    trace_growth_percent: 50,
  })

  _ = load(edit heap, records)
  _ = Job { links: 2, bytes: 40, nodes: 50, per_check: 1 }.repeat(edit heap, rng.below(20))

  var last: Root? = none, nodes = 0, traces = heap.traces
  while nodes < 280 {
    heap.collect_if_due()
    expect heap.traces <= traces + 2
    node = heap.allocate(links: 2, bytes: 40) catch OutOfMemory(_) { continue }
    if last is some(root) {
      heap.set_link(heap.get(root), 0, node)
      heap.set_link(node, 1, heap.get(root))
      heap.release(root)
    }

    last = heap.hold(node)
    nodes += 1
    traces = heap.traces
  }
}

test "a collection gets a trace step for every 3 bytes that it promotes, and none for garbage" {
  var heap = Heap()
  _ = hold_list(edit heap, 100_000)
  heap.drain()
  heap.ask_for_trace()

  _ = heap.hold(heap.allocate(bytes: 30_000))
  expect heap.collect().trace_steps == 14_101
  _ = heap.allocate(bytes: 30_000)
  expect heap.collect().trace_steps == 4096 and heap.is_tracing()
}
