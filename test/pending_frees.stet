// An allocation that has to do pending freeing takes at most about as long as a drain would, even
// if it looks for room after every step. Each time is the least of a few runs.

import ulterior { Heap, Options, OutOfMemory, Root }

const most_runs = 5
const most_ratio = 2

data Slower { what: Text, allocation: Duration, drain: Duration }

fn hold_if_room(edit heap: Heap, bytes: Int) -> Root? {
  object = heap.allocate(bytes: bytes) catch OutOfMemory(_) { return none }
  heap.hold(object)
}

fn push_record(edit heap: Heap, list: Root) {
  record = heap.allocate(links: 1, bytes: 40)
  heap.set_link(record, 0, heap.get(list))
  heap.set(list, record)
}

// Makes two like heaps, and times an allocation in one and a drain in the other.
fn compare<E>(what: Str, bytes: Int, is_given: Bool, prepare: fn() -> Heap fails E) {
  var allocation = 1h, drain = 1h
  for _ in 0..most_runs {
    allocation = min(allocation, time_allocation(prepare(), bytes, is_given))
    drain = min(drain, time_drain(prepare()))
    if allocation <= drain * most_ratio { break }
  }

  Console.print("{what}: {allocation}, against {drain} for a drain")
  if allocation > drain * most_ratio { fail Slower { what, allocation, drain } }
}

fn time_allocation(take heap: Heap, bytes: Int, is_given: Bool) -> Duration {
  start = Clock.monotonic()
  if (hold_if_room(edit heap, bytes) is not none) != is_given { panic("it's given if it fits") }
  Clock.monotonic() - start
}

fn time_drain(take heap: Heap) -> Duration {
  start = Clock.monotonic()
  heap.drain()
  Clock.monotonic() - start
}

// Its holes are a little too small for 1,010,000 bytes, until the records beside one are freed.
fn buffers_between_lists() -> Heap {
  var heap = Heap(Options { capacity_bytes: 1 << 30, free_steps: 1 }), buffers = List<Root>()
  [kept, dropped] = [0, 1].map(_ => heap.hold(heap.allocate(links: 1, bytes: 40))) else never
  {
    while hold_if_room(edit heap, 1_000_000) is some(buffer) {
      buffers.push(buffer)
      for at in 0..5000 {
        push_record(edit heap, if at % 100 == 0 or at == 4999 { kept } else { dropped })
      }

      heap.collect()
    }
  } catch OutOfMemory(_) {}

  heap.drain()
  for index in 1..buffers.size by 2 { heap.release(buffers[index]) }
  heap.drain()
  while hold_if_room(edit heap, 1_010_000) is not none {}
  heap.release(dropped)
  heap.collect()
  heap
}

fn main() {
  compare("buffers between lists", 1_010_000, true, buffers_between_lists)
}
