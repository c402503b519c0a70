// Allocating in a heap that has only holes left, by the clock.

import random { Rng }
import ulterior { Heap, Options, Root }
import ./support/objects { hold_if_room }
import ./support/timing { Limit, time_of }

const turns = 101
const calls_per_turn = 100

// They're about equal. Looking through the holes takes dozens of times as long.
const limit = Limit { most_ratio: 4, tick: 1us }

// A cache that evicts records at random whenever the heap refuses a new one.
type Cache { heap: Heap, records: List<Root> = [], rng: Rng = random.new(1) }

fn Cache.full_of(bytes: Int) -> Cache {
  var cache = Cache { heap: Heap(Options { capacity_bytes: 32 << 20 }) }
  while cache.insert(bytes) {}
  cache
}

fn Cache.insert(edit self, bytes: Int) -> Bool {
  record = hold_if_room(edit @heap, bytes) else return false
  @records.push(record)
  @heap.collect_if_due()
  true
}

fn Cache.time_inserts(edit self, bytes: Int) -> Duration {
  time_of(() => {
    for _ in 0..calls_per_turn {
      while not @insert(bytes) {
        @heap.release(@records.swap_remove(@rng.below(@records.size)))
        @heap.drain()
      }
    }
  })
}

// Either way, the new records don't fit in the holes that single evictions leave.
fn grow_records() {
  var by_much = Cache.full_of(1030), by_little = Cache.full_of(1030)
  limit.check_turns(
    "records that grow a little",
    turns,
    () => by_much.time_inserts(1100),
    () => by_little.time_inserts(1060),
  )
}

// Returns a heap with this many holes, and no room for an object that's a word larger than one.
fn heap_with_holes(count: Int, bytes: Int) -> Heap {
  var heap = Heap(Options { capacity_bytes: count * (bytes + 40), nursery_bytes: 0 })
  dropped = List.filled_by(count, _ => {
    root = heap.hold(heap.allocate(bytes: bytes))
    _ = heap.hold(heap.allocate())  // This keeps it apart from the next.
    root
  })

  heap.collect()
  for root in dropped { heap.release(root) }
  heap.drain()
  while hold_if_room(edit heap, bytes + 8) is not none {}
  heap
}

fn time_refusals(edit heap: Heap, bytes: Int) -> Duration {
  time_of(() => {
    for _ in 0..calls_per_turn {
      if hold_if_room(edit heap, bytes) is not none { panic("the heap has no room for it") }
    }
  })
}

// A refusal is the longest search, since it has to rule out every hole.
fn refuse_among_holes(bytes: Int) {
  var few = heap_with_holes(4, bytes), many = heap_with_holes(min(5000, (64 << 20) / bytes), bytes)
  limit.check_turns(
    "many holes of {bytes} bytes",
    turns,
    () => time_refusals(edit few, bytes + 8),
    () => time_refusals(edit many, bytes + 8),
  )
}

fn main() {
  grow_records()

  // Some sizes from each doubling, up to 512 KiB.
  var rng = random.new(1)
  for bits in 6..19 {
    for _ in 0..3 {
      refuse_among_holes((1 << bits) + rng.below((1 << bits) - 32))
    }
  }
}
