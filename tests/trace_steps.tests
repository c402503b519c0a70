// How many steps a paced trace gets, and how many it needs. It has to free cycles faster than a
// service can make them, whatever their shape.

import random { Rng }
import ulterior { Heap, Options, Ref, Report }
import /test/support/objects { hold_list, hold_ring, ring_of }
import ./helpers { any_length }

// Makes a hub that links to many objects, and those link to it and to each other.
fn tangle(edit heap: Heap, edit rng: Rng) -> Ref {
  (links, bytes, filled) = (any_length(edit rng, 300), any_length(edit rng, 300), rng.float())
  var objects = List.filled_by(200, _ => heap.allocate(links, bytes))
  hub = heap.allocate(links: objects.size + 1)
  objects.push(hub)
  for index, object in objects {
    heap.set_link(hub, index, object)
    if object == hub { continue }
    for link in 0..links {
      if rng.chance(filled) { heap.set_link(object, link, rng.choice(objects)) }
    }
  }

  partner = heap.allocate(links: 1)
  heap.set_link(partner, 0, hub)
  heap.set_link(hub, objects.size - 1, partner)
  hub
}

// A collection gets a step for every 3 bytes that it promotes, whatever those are. So this is what
// lets a trace free over three times what's promoted meanwhile.
test "sweeping garbage of any shape takes at most a step for 10 bytes, besides its memory" (
  seed: u32,
) {
  var rng = random.new(seed)
  var heap = Heap(Options { nursery_bytes: try rng.choice([0, 1 << 20]), trace_steps: 1 << 40 })
  root = heap.hold(tangle(edit heap, edit rng))
  heap.drain()
  heap.release(root)
  heap.drain()

  garbage_bytes = heap.old_bytes
  heap.ask_for_trace()
  expect heap.collect().trace_steps <= garbage_bytes / 10 + garbage_bytes / 256 + 2
  expect heap.old_objects == 0
}

test "a collection gets a trace step for every 3 bytes that it promotes, and none for garbage" {
  var heap = Heap()
  _ = hold_list(edit heap, 100_000)
  heap.drain()
  heap.ask_for_trace()

  _ = heap.hold(heap.allocate(bytes: 30_000))
  expect heap.collect().trace_steps == 14_101
  _ = heap.allocate(bytes: 30_000)
  expect heap.collect().trace_steps == 4096 and heap.is_tracing()
}

type Flood = roots | survivors | links | buffers

test "a trace of one step at a time finishes, whatever floods in between its steps" {
  flood = each(Flood.all)
  var heap = Heap(Options { trace_steps: 1 })
  table = heap.hold(heap.allocate(links: 50))
  for index in 0..50 {
    heap.set_link(heap.get(table), index, ring_of(edit heap, 2, bytes: 8))
  }

  dropped = hold_ring(edit heap, 50, bytes: 8)
  heap.drain()
  heap.release(dropped)

  heap.ask_for_trace()
  for round in 0..500 {
    for index in 0..50 {
      held = heap.get(table)
      match flood {
        :roots => _ = heap.hold(held)
        :survivors => _ = heap.hold(heap.allocate(links: 1))
        :links => heap.set_link(held, index, heap.link(held, (index + round) % 50))
        :buffers => _ = heap.allocate(bytes: 3000 + round)
      }
    }

    heap.collect()
  }

  expect heap.traces == 1
}

test "with no garbage in a cycle, counting reports the same with a trace as without" {
  var (traced, untraced) =
    (Heap(Options { free_steps: 7, trace_steps: 5 }), Heap(Options { free_steps: 7 }))
  lists = [hold_list(edit traced, 200, bytes: 8), hold_list(edit untraced, 200, bytes: 8)]
  _ = (hold_ring(edit traced, 200, bytes: 8), hold_ring(edit untraced, 200, bytes: 8))
  traced.ask_for_trace()
  for round in 0..80 {
    if round == 2 {
      traced.release(lists[0])
      untraced.release(lists[1])
    }

    expect Report { ..traced.collect(), trace_steps: 0 } == untraced.collect()
  }

  expect traced.old_objects == 200
}
