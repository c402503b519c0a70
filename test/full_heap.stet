// Allocating in a heap that has only holes left, by the clock. Two heaps take turns and their
// medians are compared, so a slow or busy machine affects both.

import random { Rng }
import ulterior { Heap, Options, OutOfMemory, Root }

const turns = 101
const calls_per_turn = 100

// They're about equal. Looking through the holes takes dozens of times as long.
const most_ratio = 4
const tick = 1us

data Slower { what: Text, usual: Duration, found: Duration }

fn median(times: [Duration]) -> Duration { times.sorted()[times.size / 2] }

fn compare(what: Str, usual_times: [Duration], times: [Duration]) {
  (usual, found) = (median(usual_times), median(times))
  Console.print("{what}: {found}, against {usual}")
  if found > (usual + tick) * most_ratio { fail Slower { what, usual, found } }
}

// A cache that evicts records at random whenever the heap refuses a new one.
type Cache { heap: Heap, records: List<Root> = [], rng: Rng = random.new(1) }

fn Cache.full_of(bytes: Int) -> Cache {
  var cache = Cache { heap: Heap(Options { capacity_bytes: 32 << 20 }) }
  while cache.add_if_room(bytes) {}
  cache
}

fn Cache.add_if_room(edit self, bytes: Int) -> Bool {
  record = @heap.allocate(bytes: bytes) catch OutOfMemory(_) { return false }
  @records.push(@heap.hold(record))
  @heap.collect_if_due()
  true
}

fn Cache.time_adding(edit self, bytes: Int) -> Duration {
  start = Clock.monotonic()
  for _ in 0..calls_per_turn {
    while not @add_if_room(bytes) {
      @heap.release(@records.swap_remove(@rng.below(@records.size)))
      @heap.drain()
    }
  }

  Clock.monotonic() - start
}

// Either way, the new records don't fit in the holes that single evictions leave.
fn grow_records() {
  var by_much = Cache.full_of(1030), by_little = Cache.full_of(1030)
  var usual_times = List<Duration>(), times = List<Duration>()
  for _ in 0..turns {
    usual_times.push(by_much.time_adding(1100))
    times.push(by_little.time_adding(1060))
  }

  compare("records that grow a little", usual_times, times)
}

fn main() { grow_records() }
