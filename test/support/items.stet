// Runs in which objects come and go, one before each pause.

import random
import ulterior { Heap, Root }
import ./longest { compare, grown_heap, huge_page_wait }
import ./timing { time_pause }

// An object with this much data, which this many roots hold, and this many links of a held object.
pub data Item { bytes: Int = 8, roots: Int = 0, links: Int = 0 }

fn Item.root_count(self) -> Int { @roots + Int(@links > 0) }

fn Item.add_to(self, edit heap: Heap, edit roots: List<Root>) {
  object = heap.allocate(bytes: @bytes)
  for _ in 0..@roots { roots.push(heap.hold(object)) }
  if @links == 0 { return }

  owner = heap.allocate(links: @links)
  for index in 0..@links { heap.set_link(owner, index, object) }
  roots.push(heap.hold(owner))
}

fn Item.is_counted(self, heap: Heap, roots: [Root]) -> Bool {
  held = heap.get(roots[0])
  object = if @roots > 0 { held } else { heap.link(held, 0) else return false }
  heap.count(object) == @links
}

// Adds one item before each pause, and then lets go of one before each. Every other one goes first,
// so that the holes come and go too.
pub fn come_and_go(item: Item, capacity_bytes: Size, count: Int) -> List<Duration> {
  var heap = grown_heap(capacity_bytes, count * (item.bytes + item.links * 4 + 32))
  var roots = List<Root>(), times = List<Duration>()
  for _ in 0..count {
    item.add_to(edit heap, edit roots)
    times.push(time_pause(edit heap))
  }

  for first in 0..2 {
    for index in first..count by 2 {
      own = roots[index * item.root_count()..][..item.root_count()]
      if not item.is_counted(heap, own) { panic("a count is exact, however large") }
      for root in own { heap.release(root) }
      times.push(time_pause(edit heap))
    }
  }

  if heap.old_objects != 0 { panic("every item has been let go") }
  times
}

// Whatever a heap keeps for an object has to grow smoothly. The data and the roots are drawn from
// below and from above the point where the heap treats them differently.
pub fn compare_drawn_items(least_links: Int) {
  var rng = random.new(1)
  wait = huge_page_wait()
  for least_bytes in [0, 2048] {
    for least_roots in [1, 32] {
      item = Item {
        bytes: least_bytes + rng.below(250),
        roots: least_roots + rng.below(15),
        links: least_links + rng.below(8),
      }

      compare("{item}", 3000, 140_000, wait, count => come_and_go(item, 2 << 30, count))
    }
  }
}
