// A paced trace has to free cycles faster than a service can make them, whatever their shape.

import random { Rng }
import ulterior { Heap, Options, Ref }
import /test/support/objects { hold_list }
import ./helpers { any_length }

// Makes a hub that links to many objects, and those link to it and to each other.
fn tangle(edit heap: Heap, edit rng: Rng) -> Ref {
  (links, bytes, filled) = (any_length(edit rng, 300), any_length(edit rng, 300), rng.float())
  var objects = List.filled_by(200, _ => heap.allocate(links, bytes))
  hub = heap.allocate(links: objects.size + 1)
  objects.push(hub)
  for index, object in objects {
    heap.set_link(hub, index, object)
    if object == hub { continue }
    for link in 0..links {
      if rng.chance(filled) { heap.set_link(object, link, rng.choice(objects)) }
    }
  }

  partner = heap.allocate(links: 1)
  heap.set_link(partner, 0, hub)
  heap.set_link(hub, objects.size - 1, partner)
  hub
}

// A collection gets a step for every 3 bytes that it promotes, whatever those are. So this is what
// lets a trace free over three times what's promoted meanwhile.
test "sweeping garbage of any shape takes at most a step for 10 bytes, besides its memory" (
  seed: u32,
) {
  var rng = random.new(seed)
  var heap = Heap(Options { nursery_bytes: try rng.choice([0, 1 << 20]), trace_steps: 1 << 40 })
  root = heap.hold(tangle(edit heap, edit rng))
  heap.drain()
  heap.release(root)
  heap.drain()

  garbage_bytes = heap.old_bytes
  heap.ask_for_trace()
  expect heap.collect().trace_steps <= garbage_bytes / 10 + garbage_bytes / 256 + 2
  expect heap.old_objects == 0
}

test "a collection gets a trace step for every 3 bytes that it promotes, and none for garbage" {
  var heap = Heap()
  _ = hold_list(edit heap, 100_000)
  heap.drain()
  heap.ask_for_trace()

  _ = heap.hold(heap.allocate(bytes: 30_000))
  expect heap.collect().trace_steps == 14_101
  _ = heap.allocate(bytes: 30_000)
  expect heap.collect().trace_steps == 4096 and heap.is_tracing()
}
