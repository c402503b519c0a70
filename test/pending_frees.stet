// An allocation that has to do pending freeing takes at most about as long as a drain would, even
// if it looks for room after every step. Each time is the least of a few runs.

import random
import ulterior { Heap, Options, OutOfMemory, Root }
import ./support/objects { hold_if_room }
import ./support/timing { Limit, time_of }

const most_runs = 5

// A look after every step can double the time. Searching the holes takes dozens of times as long.
const limit = Limit { most_ratio: 4 }

fn push_record(edit heap: Heap, list: Root) {
  record = heap.allocate(links: 1, bytes: 40)
  heap.set_link(record, 0, heap.get(list))
  heap.set(list, record)
}

// Makes two like heaps, and times an allocation in one and a drain in the other.
fn compare<E>(what: Str, bytes: Int, is_given: Bool, prepare: fn() -> Heap fails E) {
  var allocation = 1h, drain = 1h
  for _ in 0..most_runs {
    allocation = min(allocation, time_allocation(prepare(), bytes, is_given))
    drain = min(drain, time_drain(prepare()))
    if limit.allows(drain, allocation) { break }
  }

  limit.check(what, drain, allocation)
}

fn time_allocation(take heap: Heap, bytes: Int, is_given: Bool) -> Duration {
  time_of(() => {
    if (hold_if_room(edit heap, bytes) is not none) != is_given { panic("it's given if it fits") }
  })
}

fn time_drain(take heap: Heap) -> Duration {
  time_of(() => { heap.drain() })
}

// Its holes are a little too small for 1,010,000 bytes, until the records beside one are freed.
fn buffers_between_lists() -> Heap {
  var heap = Heap(Options { capacity_bytes: 1 << 30, free_steps: 1 }), buffers = List<Root>()
  [kept, dropped] = [0, 1].map(_ => heap.hold(heap.allocate(links: 1, bytes: 40))) else never
  {
    while hold_if_room(edit heap, 1_000_000) is some(buffer) {
      buffers.push(buffer)
      for at in 0..5000 {
        push_record(edit heap, if at % 100 == 0 or at == 4999 { kept } else { dropped })
      }

      heap.collect()
    }
  } catch OutOfMemory(_) {}

  heap.drain()
  for index in 1..buffers.size by 2 { heap.release(buffers[index]) }
  heap.drain()
  while hold_if_room(edit heap, 1_010_000) is not none {}
  heap.release(dropped)
  heap.collect()
  heap
}

// Its holes have this many bytes, and the records that are waiting to be freed leave only small
// ones. So a larger object is only refused after the last of them.
fn holes_and_records(bytes: Int, free_steps: Size) -> Heap {
  (holes, records) = (min(5000, (64 << 20) / bytes), 300_000)
  capacity_bytes = holes * (bytes + 40) + records * 64
  var heap = Heap(Options { capacity_bytes, nursery_bytes: 0, free_steps })
  [kept, dropped] = [0, 1].map(_ => heap.hold(heap.allocate())) else never
  for at in 1..records {
    push_record(edit heap, if at % 10 == 0 { kept } else { dropped })
  }

  buffers = List.filled_by(holes, _ => {
    _ = heap.hold(heap.allocate())  // This keeps it apart from the last.
    heap.hold(heap.allocate(bytes: bytes))
  })

  _ = heap.hold(heap.allocate())
  heap.collect()
  for buffer in buffers { heap.release(buffer) }
  heap.drain()
  while hold_if_room(edit heap, bytes + 8) is not none {}
  heap.release(dropped)
  heap.collect()
  heap
}

fn main() {
  // A size from each doubling, up to 4 MiB.
  var rng = random.new(1)
  for bits in 10..22 {
    bytes = (1 << bits) + rng.below(1 << bits)
    for free_steps in [1, rng.between(2, 20)] {
      what = "holes of {bytes} bytes, and free steps of {free_steps}"
      compare(what, bytes + 8, false, () => holes_and_records(bytes, free_steps))
    }
  }

  compare("buffers between lists", 1_010_000, true, buffers_between_lists)
}
