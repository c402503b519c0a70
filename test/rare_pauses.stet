// Rule 3 for the longest pause: it's about the same in a large heap as in a small one.

import ulterior { Heap, Root }
import ./support/items { compare_drawn_items }
import ./support/longest { compare, grown_heap, page_wait }
import ./support/timing { time_pause }

// What a heap has few or many of, while only one link changes between its pauses.
type Bulk = table | roots | holes | dropped

fn heap_with(bulk: Bulk, size: Int) -> (Heap, Root) {
  var heap = grown_heap(1 << 30, size * 20, if bulk == :dropped { 1 } else { 4096 })
  table = heap.hold(heap.allocate(links: if bulk == :table { size } else { 1 }))
  var roots = List<Root>()
  for index in 0..size {
    object = heap.allocate(bytes: 8)
    if bulk == :table {
      heap.set_link(heap.get(table), index, object)
    } else {
      roots.push(heap.hold(object))
    }
  }

  heap.drain()
  for index, root in roots {
    if bulk == :dropped or bulk == :holes and index % 2 == 0 { heap.release(root) }
  }

  if bulk == :dropped { heap.collect() } else { heap.drain() }
  (heap, table)
}

// These pauses are so short that the longest of each 2,000 can stand for them all. That also shows
// a long one that comes at another point in each run.
fn replace_one_link(bulk: Bulk, size: Int) -> List<Duration> {
  var (heap, table) = heap_with(bulk, size)
  List.filled_by(50, _ => {
    var longest = 0s
    for _ in 0..2000 {
      heap.set_link(heap.get(table), 0, heap.allocate(bytes: 8))
      longest = max(longest, time_pause(edit heap))
    }

    longest
  })
}

fn main() {
  for bulk in Bulk.all {
    compare(bulk.name, 60_000, 4_000_000, page_wait, size => replace_one_link(bulk, size))
  }

  compare_drawn_items(least_links: 0)
}
