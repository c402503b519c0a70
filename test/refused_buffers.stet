// With the default options, a service that collects when it's due gets back the room of its
// buffers, whether they died old or young.

import ulterior { Heap, Root }
import ./support/objects { allocate_if_room, hold_if_room }

// Asks for brief buffers, and returns how many were given.
fn serve(edit heap: Heap, bytes: Int, requests: Int) -> Int {
  var given = 0
  for _ in 0..requests {
    if allocate_if_room(edit heap, bytes: bytes) is not none { given += 1 }
    heap.collect_if_due()
  }

  Console.print("{given} of {requests} buffers of {bytes} bytes were given")
  if heap.is_tracing() { panic("no trace starts unasked") }
  given
}

fn after_a_release() {
  bytes = 157_286_400
  var heap = Heap()
  buffer = heap.hold(heap.allocate(bytes: bytes))
  heap.collect()
  heap.release(buffer)
  if serve(edit heap, bytes, 1) != 0 { panic("the first is refused") }
  if serve(edit heap, bytes, 999) != 999 { panic("the rest are given") }
}

fn among_small_holes() {
  var heap = Heap(), records = List<Root>()
  buffer = heap.hold(heap.allocate(bytes: 650_000))
  loop {
    heap.collect_if_due()
    record = hold_if_room(edit heap, 4000) else break
    records.push(record)
  }

  heap.release(buffer)
  for index in 1..records.size by 2 { heap.release(records[index]) }
  heap.collect_cycles()
  if serve(edit heap, 100_000, 10_000) < 8572 { panic("six in seven are given") }
  if heap.traces != 1 { panic("only the full trace has run") }
}

fn main() {
  after_a_release()
  among_small_holes()
}
