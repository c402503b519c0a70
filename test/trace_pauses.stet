// Rule 3 for a paced trace: from its start to its end, its longest pause is about the same in a
// large heap as in a small one.

import ulterior { Heap, Options, Root }
import ./support/longest { compare, page_wait }
import ./support/objects { hold_ring, node }

fn hold_table(edit heap: Heap, size: Int) -> Root {
  table = heap.hold(heap.allocate(links: size))
  for index in 0..size {
    heap.set_link(heap.get(table), index, node(edit heap, index))
    heap.collect_if_due()
  }

  table
}

// Drops a root's objects, and times each pause of the trace that frees them.
fn trace_away(edit heap: Heap, dropped: Root, objects_left: Int) -> List<Duration> {
  heap.drain()
  heap.release(dropped)
  heap.drain()

  var start = Clock.monotonic(), pauses = List<Duration>()
  heap.ask_for_trace()
  while heap.is_tracing() {
    report = heap.collect()
    pauses.push(Clock.monotonic() - start)
    if report.trace_steps > 4096 { panic("a collection keeps to its trace steps") }
    if pauses.size > 12_000 { panic("the trace takes at most 12,000 collections") }
    start = Clock.monotonic()
  }

  heap.drain()
  if heap.old_objects != objects_left { panic("the trace frees just the garbage") }
  pauses
}

fn table_roots_and_ring(size: Int) -> List<Duration> {
  var heap = Heap(Options { capacity_bytes: 1 << 30 })
  _ = hold_table(edit heap, 4 * size)
  for number in 0..size {
    _ = heap.hold(node(edit heap, number))
    heap.collect_if_due()
  }

  trace_away(edit heap, hold_ring(edit heap, size, bytes: 8), 5 * size + 1)
}

// Marking the ring leaves a node on the stack for each that it passes, and the garbage is wide.
fn deep_stack_and_wide_garbage(size: Int) -> List<Duration> {
  var heap = Heap(Options { capacity_bytes: 1 << 30 })
  _ = hold_ring(edit heap, size, links: 2, bytes: 8)
  table = hold_table(edit heap, size)
  for index in 0..size {
    entry = heap.link(heap.get(table), index) else panic("the table is full")
    heap.set_link(entry, 0, heap.get(table))
    heap.collect_if_due()
  }

  trace_away(edit heap, table, 2 * size)
}

fn main() {
  compare("table, roots and ring", 10_000, 1_000_000, page_wait, table_roots_and_ring)
  compare("deep stack and wide garbage", 30_000, 3_000_000, page_wait, deep_stack_and_wide_garbage)
}
