// What a paced trace frees and what it keeps, whatever the program does meanwhile.

import ulterior { Heap, Options, OutOfMemory, Ref, Report, Root }
import /test/support/objects { append, fan, hold_list, hold_ring, node, number_in, ring_of }

// A heap, with the totals of its Reports.
type Watched { heap: Heap, freed: Int = 0, most_trace_steps: Int = 0 }

fn Watched.new(trace_steps: Size) -> Watched { Watched { heap: Heap(Options { trace_steps }) } }

fn Watched.note(edit self, report: Report) {
  @freed += report.freed
  @most_trace_steps = max(@most_trace_steps, report.trace_steps)
}

fn Watched.collect(edit self, times: Int) {
  for _ in 0..times { @note(@heap.collect()) }
}

fn Watched.finish_trace(edit self) {
  while @heap.is_tracing() { @collect(1) }
  @note(@heap.drain())
}

// Checks each node's number and each count but the first, and returns what the last one links to.
fn after_nodes(heap: Heap, first: Ref, length: Int) -> Ref? {
  var next: Ref? = first
  for number in 0..length {
    object = next else panic("no node is missing")
    expect number_in(heap, object) == number
    expect number == 0 or heap.count(object) == 1
    next = heap.link(object, 0)
  }

  next
}

// One ring is held and the other is garbage, 20 collections into a trace.
fn partway_through_two_rings() -> (Watched, Root) {
  var watched = Watched(10)
  kept = hold_ring(edit watched.heap, 1000, bytes: 8)
  dropped = hold_ring(edit watched.heap, 500, bytes: 8)
  watched.heap.drain()
  watched.heap.release(dropped)
  watched.heap.drain()
  expect watched.heap.old_objects == 1500 and not watched.heap.is_tracing()

  watched.heap.ask_for_trace()
  watched.collect(20)
  (watched, kept)
}

fn expect_one_ring_left(heap: Heap, kept: Root) {
  expect heap.old_objects == 1000 and heap.old_bytes == 32_000
  expect after_nodes(heap, heap.get(kept), 1000) == heap.get(kept)
  expect heap.count(heap.get(kept)) == 1
  expect heap.traces == 1 and not heap.is_tracing()
}

test "a paced trace frees an old ring within its steps, and a refusal leaves it under way" {
  var (watched, kept) = partway_through_two_rings()
  if each(false, true) {
    expect watched.heap.allocate(bytes: 268_435_440) fails OutOfMemory { .. }
  }

  expect watched.heap.is_tracing() and watched.heap.traces == 0

  watched.heap.ask_for_trace()
  watched.finish_trace()
  expect_one_ring_left(watched.heap, kept)
  expect watched.most_trace_steps == 10 and watched.freed == 500
}

fn collections_left() -> Int {
  var (watched, _) = partway_through_two_rings()
  var left = 0
  while watched.heap.is_tracing() {
    watched.collect(1)
    left += 1
  }

  left
}

test "the full trace replaces a paced one, while it marks or up to the end of its sweep" {
  var (watched, kept) = partway_through_two_rings()
  watched.collect(if each(true, false) { 0 } else { collections_left() - each(1..=15) })
  expect watched.heap.is_tracing()

  report = watched.heap.collect_cycles()
  expect report.trace_steps == 0 and watched.freed + report.freed == 500
  expect_one_ring_left(watched.heap, kept)

  watched.heap.release(kept)
  watched.heap.ask_for_trace()
  watched.finish_trace()
  expect watched.heap.old_objects == 0 and watched.heap.traces == 2
}

test "asking for a trace expires no Ref and makes no collection due, and the full trace answers it" {
  var heap = Heap()
  object = node(edit heap, 7)
  heap.ask_for_trace()
  expect heap.is_tracing() and not heap.is_due() and heap.collections == 0
  expect number_in(heap, object) == 7

  heap.collect_cycles()
  expect not heap.is_tracing() and heap.traces == 1 and heap.collect() == Report {}
}

type Holder = other_node | new_root | new_node

test "a ring survives though its only holder changes before each collection" {
  holder = each(Holder.all)
  var heap = Heap(Options { trace_steps: 1 })
  var (from, to) = (heap.hold(node(edit heap, 0)), heap.hold(node(edit heap, 1)))
  if each(false, true) { swap(edit from, edit to) }
  first = ring_of(edit heap, 100, bytes: 8)
  if holder == :new_root {
    from = heap.hold(first)
  } else {
    heap.set_link(heap.get(from), 0, first)
  }

  heap.drain()

  heap.ask_for_trace()
  var is_first_move = true
  while heap.is_tracing() {
    ring = if holder == :new_root { heap.get(from) } else { try heap.link(heap.get(from), 0) }
    if holder != :other_node {
      to = heap.hold(if holder == :new_root { ring } else { node(edit heap, 2) })
    }

    if holder != :new_root { heap.set_link(heap.get(to), 0, ring) }
    if holder == :other_node or holder == :new_node and is_first_move {
      heap.set_link(heap.get(from), 0, none)
    } else {
      heap.release(from)
    }

    swap(edit from, edit to)
    is_first_move = false
    heap.collect()
  }

  heap.drain()
  expect heap.old_objects == if holder == :new_node { 103 } else { 102 }
  ring = if holder == :new_root { heap.get(from) } else { try heap.link(heap.get(from), 0) }
  expect after_nodes(heap, ring, 100) == ring
}

test "counting frees a list from under a trace, and a new one can take its place" {
  var watched = Watched(10)
  roots = if each(false, true) {
    [hold_ring(edit watched.heap, 1000, bytes: 8), hold_list(edit watched.heap, 1000, bytes: 8)]
  } else {
    [hold_list(edit watched.heap, 1000, bytes: 8), hold_ring(edit watched.heap, 1000, bytes: 8)]
  }

  watched.heap.drain()
  watched.heap.ask_for_trace()
  watched.collect(20)
  for root in roots { watched.heap.release(root) }
  expect watched.heap.drain().trace_steps <= 10 and watched.heap.old_objects <= 1000

  list = hold_list(edit watched.heap, 1000, bytes: 8)
  watched.finish_trace()
  watched.heap.ask_for_trace()
  watched.finish_trace()
  expect watched.heap.old_objects == 1000 and watched.heap.traces == 2
  expect after_nodes(watched.heap, watched.heap.get(list), 1000) is none
}

test "a wide object can die and be replaced at any step of its scan or its sweep" {
  var watched = Watched(1)
  kept = hold_ring(edit watched.heap, 3, bytes: 8)
  wide = watched.heap.hold(fan(edit watched.heap, 20))
  if each(false, true) {
    // Then it's garbage in a cycle, and the sweep kills it partway through its links.
    watched.heap.set_link(watched.heap.get(wide), 5, node(edit watched.heap, 0))
    watched.heap.set_link(
      try watched.heap.link(watched.heap.get(wide), 5),
      0,
      watched.heap.get(wide),
    )
  }

  watched.heap.drain()
  is_dropped_first = each(false, true)
  if is_dropped_first { watched.heap.release(wide) }
  watched.heap.ask_for_trace()
  watched.collect(each(1..35))
  if not is_dropped_first { watched.heap.release(wide) }
  watched.heap.drain()

  links = each(0, 2, 20)
  successor = watched.heap.hold(fan(edit watched.heap, links))
  watched.finish_trace()
  watched.heap.ask_for_trace()
  watched.finish_trace()
  expect watched.heap.old_objects == 3 + 1 + links
  expect after_nodes(watched.heap, watched.heap.get(kept), 3) == watched.heap.get(kept)
  for index in 0..links {
    expect watched.heap.count(try watched.heap.link(watched.heap.get(successor), index)) == 1
  }
}

test "garbage that's waiting to be freed doesn't save a cycle from the trace" {
  var heap = Heap(Options { free_steps: 1, trace_steps: each(1, 1000) })
  list = hold_list(edit heap, 300, bytes: 8)
  append(edit heap, heap.get(list), ring_of(edit heap, 10, bytes: 8))
  heap.drain()
  heap.release(list)
  heap.collect()

  heap.ask_for_trace()
  while heap.is_tracing() { heap.collect() }
  heap.drain()
  expect heap.old_objects == 0
}

test "a trace of a full heap has room on its stack, though every link is written meanwhile" {
  var heap = Heap(Options { capacity_bytes: 24_000, trace_steps: 1 })
  root = hold_list(edit heap, 1000)
  heap.drain()
  heap.ask_for_trace()
  heap.collect()

  var object = heap.get(root)
  while heap.link(object, 0) is some(next) {
    heap.set_link(object, 0, next)
    object = next
  }

  while heap.is_tracing() { heap.collect() }
  expect heap.traces == 1 and heap.old_objects == 1000 and heap.old_bytes == 24_000
}

// What it left waiting would count toward the base, and put off the next trace.
test "a trace that has finished has freed its garbage, however slow counting is" {
  var heap = Heap(Options { free_steps: 1, trace_steps: each(1, 7, 100) })
  (partner, hub) = (heap.allocate(links: 1), heap.allocate(links: 1000))
  for index in 1..1000 { heap.set_link(hub, index, heap.allocate()) }
  heap.set_link(hub, 0, partner)
  heap.set_link(partner, 0, hub)
  root = heap.hold(if each(true, false) { hub } else { partner })
  heap.drain()
  heap.release(root)
  heap.ask_for_trace()
  while heap.is_tracing() { heap.collect() }
  expect heap.old_objects == 0
}

test "a drain can free what a sweep has killed, and the trace still finishes" {
  var heap = Heap(Options { free_steps: 1, trace_steps: 1 })
  (hub, partner) = (heap.allocate(links: 1001), heap.allocate(links: 1))
  heap.set_link(partner, 0, hub)
  heap.set_link(hub, 0, partner)
  for index in 1..1001 { heap.set_link(hub, index, heap.allocate()) }
  root = heap.hold(hub)
  heap.drain()
  heap.release(root)
  heap.ask_for_trace()
  while heap.old_objects > 500 { heap.collect() }
  expect heap.is_tracing() and heap.has_pending_frees()

  heap.drain()
  expect heap.old_objects == 0 and heap.is_tracing()
  while heap.is_tracing() { heap.collect() }
  expect heap.traces == 1
}

test "a sweep frees what it kills next, after a drain has emptied the stack from under it" {
  var heap = Heap(Options { free_steps: 1, trace_steps: 100 })
  cycles = List.filled_by(2, _ => {
    (partner, hub) = (node(edit heap, 0), fan(edit heap, 1000))
    heap.set_link(partner, 0, hub)
    heap.set_link(hub, 0, partner)
    heap.hold(partner)
  })

  // This is still waiting to be freed when the sweep starts on the first cycle.
  waiting = heap.hold(fan(edit heap, 100))
  heap.drain()
  for root in cycles + [waiting] { heap.release(root) }
  heap.ask_for_trace()
  while heap.old_objects > 1800 { heap.collect() }
  heap.drain()
  expect heap.old_objects == 1001

  while heap.is_tracing() { heap.collect() }
  expect heap.old_objects == 0
}
