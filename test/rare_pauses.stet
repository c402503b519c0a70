// Rule 4 for the longest pause: it's about the same in a large heap as in a small one.
//
// A busy machine lengthens other pauses in each run, but the heap does the same work every time.
// So a run is repeated, and each of its pauses is judged by the least time that it ever took.

import random
import ulterior { Heap, Options, Root }

// A passing test stops early, usually after two or three.
const most_runs = 10

const most_ratio = 4

// A few pauses wait for small pages, in any heap.
const page_wait = 50us

data LongerPause { what: Text, at: Int, small: Duration, large: Duration }

// Repeats a run until none of its pauses is over the limit. Returns the longest, and its position.
fn longest_pause<E>(limit: Duration, run: fn() -> List<Duration> fails E) -> (Duration, Int) {
  var least = run()
  for _ in 1..most_runs {
    if least.all(time => time <= limit) { break }
    for at, time in run() { least[at] = min(least[at], time) }
  }

  at = least.find_max_by(time => time) else panic("a run has pauses")
  (least[at], at)
}

// `wait` is how long any of the pauses may have to wait for new memory.
fn compare<E>(
  what: Str,
  few: Int,
  many: Int,
  wait: Duration,
  run: fn(Int) -> List<Duration> fails E,
) {
  (small, _) = longest_pause(wait, () => run(few))
  limit = (small + wait) * most_ratio
  (large, at) = longest_pause(limit, () => run(many))
  Console.print("{what}: {small} with {few}, {large} with {many}, of {limit} allowed")
  if large > limit { fail LongerPause { what, at, small, large } }
}

fn time_pause(edit heap: Heap) -> Duration {
  start = Clock.monotonic()
  heap.collect()
  Clock.monotonic() - start
}

// This heap already has its huge pages, since waiting for one is an exception to the rule.
fn grown_heap(capacity_bytes: Size, used_bytes: Int, free_steps: Size = 4096) -> Heap {
  var heap = Heap(Options { capacity_bytes, free_steps })
  _ = heap.allocate(bytes: used_bytes + (1 << 20))
  heap.collect()
  heap
}

// These pauses need two or three new huge pages.
fn pauses_while_growing() -> List<Duration> {
  var heap = grown_heap(1 << 30, 0)
  List.filled_by(3000, _ => {
    _ = heap.hold(heap.allocate(bytes: 2000))
    time_pause(edit heap)
  })
}

// An object with this much data, which this many roots hold, and this many links of a held object.
data Item { bytes: Int = 8, roots: Int = 0, links: Int = 0 }

fn Item.root_count(self) -> Int { @roots + Int(@links > 0) }

fn Item.add_to(self, edit heap: Heap, edit roots: List<Root>) {
  object = heap.allocate(bytes: @bytes)
  for _ in 0..@roots { roots.push(heap.hold(object)) }
  if @links == 0 { return }

  owner = heap.allocate(links: @links)
  for index in 0..@links { heap.set_link(owner, index, object) }
  roots.push(heap.hold(owner))
}

fn Item.is_counted(self, heap: Heap, roots: [Root]) -> Bool {
  held = heap.get(roots[0])
  object = if @roots > 0 { held } else { heap.link(held, 0) else return false }
  heap.count(object) == @links
}

// Adds one item before each pause, and then lets go of one before each. Every other one goes first,
// so that the holes come and go too.
fn come_and_go(item: Item, capacity_bytes: Size, count: Int) -> List<Duration> {
  var heap = grown_heap(capacity_bytes, count * (item.bytes + item.links * 4 + 32))
  var roots = List<Root>(), times = List<Duration>()
  for _ in 0..count {
    item.add_to(edit heap, edit roots)
    times.push(time_pause(edit heap))
  }

  for first in 0..2 {
    for index in first..count by 2 {
      own = roots[index * item.root_count()..][..item.root_count()]
      if not item.is_counted(heap, own) { panic("a count is exact, however large") }
      for root in own { heap.release(root) }
      times.push(time_pause(edit heap))
    }
  }

  if heap.old_objects != 0 { panic("every item has been let go") }
  times
}

// What a heap has few or many of, while only one link changes between its pauses.
type Bulk = table | roots | holes | dropped

fn heap_with(bulk: Bulk, size: Int) -> (Heap, Root) {
  var heap = grown_heap(1 << 30, size * 20, if bulk == :dropped { 1 } else { 4096 })
  table = heap.hold(heap.allocate(links: if bulk == :table { size } else { 1 }))
  var roots = List<Root>()
  for index in 0..size {
    object = heap.allocate(bytes: 8)
    if bulk == :table {
      heap.set_link(heap.get(table), index, object)
    } else {
      roots.push(heap.hold(object))
    }
  }

  heap.drain()
  for index, root in roots {
    if bulk == :dropped or bulk == :holes and index % 2 == 0 { heap.release(root) }
  }

  if bulk == :dropped { heap.collect() } else { heap.drain() }
  (heap, table)
}

// These pauses are so short that the longest of each 2,000 can stand for them all. That also shows
// a long one that comes at another point in each run.
fn replace_one_link(bulk: Bulk, size: Int) -> List<Duration> {
  var (heap, table) = heap_with(bulk, size)
  List.filled_by(50, _ => {
    var longest = 0s
    for _ in 0..2000 {
      heap.set_link(heap.get(table), 0, heap.allocate(bytes: 8))
      longest = max(longest, time_pause(edit heap))
    }

    longest
  })
}

fn main() {
  for bulk in Bulk.all {
    compare(bulk.name, 60_000, 4_000_000, page_wait, size => replace_one_link(bulk, size))
  }

  // The rest add to the table of large counts, which the runtime may put in huge pages too.
  wait = page_wait + longest_pause(0s, () => pauses_while_growing()).0
  compare(
    "32 roots",
    100_000,
    2_200_000,
    wait,
    count => come_and_go(Item { roots: 32 }, 1 << 30, count),
  )
  compare(
    "1,024 links",
    5000,
    300_000,
    wait,
    count => come_and_go(Item { links: 1024 }, 8 << 30, count),
  )

  // Whatever else a heap keeps for an object has to grow as smoothly. Each of these lengths is
  // drawn from below and from above the point where the heap treats it differently.
  var rng = random.new(1)
  for least_bytes in [0, 2048] {
    for least_roots in [1, 32] {
      for least_links in [0, 1024] {
        item = Item {
          bytes: least_bytes + rng.below(250),
          roots: least_roots + rng.below(15),
          links: least_links + rng.below(8),
        }

        compare("{item}", 3000, 140_000, wait, count => come_and_go(item, 2 << 30, count))
      }
    }
  }
}
