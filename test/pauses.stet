// Rule 3, by the clock: the same activity has to give the same pauses in a small heap and in a
// large one. A Report can't show that, since it leaves out any work that the collector forgets to
// count.

import ulterior { Heap, Options, Root }
import ./support/objects { fan, list_of }
import ./support/timing { Limit, time_pause }

// Even the small heap has garbage left for every pause, if it was dropped.
const few = 60_000
const many = 4_000_000
const pauses = 1001

// They're about equal, and about one tick of the clock. A walk of just the tags takes dozens.
const limit = Limit { most_ratio: 4, tick: 1us }

// What a heap has few or many of.
type Bulk = objects | roots | holes | dropped_chain | dropped_table

// A survivor with this much data belongs in the same bin as the holes, and is too large for them.
const hole_bytes = 252
const survivor_bytes = 254

type Subject { heap: Heap, kept: Root }

fn Subject.new(bulk: Bulk, size: Int) -> Subject {
  var heap = Heap(Options { capacity_bytes: 1 << 30, free_steps: 50 })
  owner = heap.allocate(links: 2)
  kept = heap.hold(owner)
  match bulk {
    :objects | :dropped_table => heap.set_link(owner, 0, fan(edit heap, size, 8))
    :dropped_chain => heap.set_link(owner, 0, list_of(edit heap, size))
    :roots => for _ in 0..size { _ = heap.hold(heap.allocate()) }
    :holes => heap.set_link(owner, 0, fan(edit heap, size / 20, hole_bytes))
  }

  heap.collect()
  if bulk == :holes and heap.link(heap.get(kept), 0) is some(table) {
    for index in 0..heap.link_slots(table) by 2 { heap.set_link(table, index, none) }
    heap.drain()
  }

  if bulk is :dropped_chain | :dropped_table { heap.set_link(heap.get(kept), 0, none) }
  Subject { heap, kept }
}

// Adds one survivor to a chain, and times its collection.
fn Subject.pause(edit self) -> Duration {
  survivor = @heap.allocate(links: 1, bytes: survivor_bytes)
  @heap.set_link(survivor, 0, @heap.link(@heap.get(@kept), 1))
  @heap.set_link(@heap.get(@kept), 1, survivor)
  time_pause(edit @heap)
}

fn main() {
  for bulk in Bulk.all {
    var small = Subject(bulk, few), large = Subject(bulk, many)
    limit.check_turns(bulk.name, pauses, () => small.pause(), () => large.pause())
  }
}
