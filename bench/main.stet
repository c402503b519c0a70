// Times the same requests on top of more and more old data. The pauses shouldn't grow with it.

import random
import ulterior { Heap, Options, Ref, Root }
import /test/support/timing { Percentiles, time_full_trace, time_pause, time_pause_if_due }

const requests = 5_000_000
const scratch_per_request = 40
const requests_per_update = 10

fn summary_of(pauses: [Duration]) -> Text {
  "{pauses.size} pauses: {Percentiles(pauses, :up).summary()}"
}

// A record is two objects: an entry and its value.
fn new_record(edit heap: Heap, key: Int) -> Ref {
  entry = heap.allocate(links: 1, bytes: 8)
  heap.bytes(entry).store_le64(0, u64(key))
  heap.set_link(entry, 0, heap.allocate(bytes: 8 + key % 40))
  entry
}

fn load(edit heap: Heap, table: Root, records: Int) {
  var pauses = List<Duration>()
  start = Clock.monotonic()
  for key in 0..records {
    heap.set_link(heap.get(table), key, new_record(edit heap, key))
    time_pause_if_due(edit heap, edit pauses)
  }

  Console.print("  load   {nanos_each(start, records * 2)} ns an object, {summary_of(pauses)}")
}

// Each request links a chain of scratch objects to an old record, and some replace that record.
fn serve(edit heap: Heap, table: Root, records: Int) {
  var pauses = List<Duration>(), rng = random.new(1)
  start = Clock.monotonic()
  for request in 0..requests {
    key = rng.below(records)
    var last = heap.link(heap.get(table), key)
    for _ in 0..scratch_per_request {
      scratch = heap.allocate(links: 2, bytes: 8)
      heap.set_link(scratch, 0, last)
      heap.bytes(scratch).store_le64(0, u64(request))
      last = scratch
    }

    if request % requests_per_update == 0 {
      heap.set_link(heap.get(table), key, new_record(edit heap, request))
    }

    time_pause_if_due(edit heap, edit pauses)
  }

  each_object = nanos_each(start, requests * scratch_per_request)
  Console.print("  serve  {each_object} ns an object, {summary_of(pauses)}")
}

fn trace_all(edit heap: Heap) {
  time = time_full_trace(edit heap)
  Console.print("  trace  {time} for {heap.old_bytes >> 20} MiB")
}

fn drop_all(edit heap: Heap, table: Root) {
  var pauses = List<Duration>()
  objects = heap.old_objects
  start = Clock.monotonic()
  heap.release(table)
  while heap.old_objects > 0 { pauses.push(time_pause(edit heap)) }
  Console.print("  drop   {nanos_each(start, objects)} ns an object, {summary_of(pauses)}")
}

fn nanos_each(start: MonotonicTime, count: Int) -> Text {
  ((Clock.monotonic() - start).float_seconds() * 1e9 / F64(count)).to_fixed(1)
}

fn main() {
  for records in [100_000, 1_000_000, 10_000_000] {
    Console.print("{(records * 2).with_commas()} old objects")
    var heap = Heap(Options { capacity_bytes: 2 << 30 })
    table = heap.hold(heap.allocate(links: records))
    heap.collect()

    load(edit heap, table, records)
    serve(edit heap, table, records)
    trace_all(edit heap)
    drop_all(edit heap, table)
  }
}
