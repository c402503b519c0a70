import ulterior { Heap, Options, Root }
import /test/support/charges { bytes_to_fill, charge_of }
import /test/support/objects { pair }

const mebibyte = 1 << 20

fn hold_charged(edit heap: Heap, charge: Int) -> Root {
  heap.hold(heap.allocate(bytes: bytes_to_fill(charge)))
}

// The next trace is asked for by the first collection that ends with more old bytes than this.
fn expect_threshold(edit heap: Heap, old_bytes: Int) {
  _ = hold_charged(edit heap, old_bytes - heap.old_bytes)
  heap.collect()
  expect not heap.is_tracing()

  _ = heap.hold(heap.allocate())
  expect heap.collect().trace_steps == 0 and heap.is_tracing()
}

test "a trace starts by itself above the base and its margin, which leaves half of the rest" {
  (capacity_bytes, second) = each((256 << 20, 2_097_136), (6_291_456, 1_048_560))
  var heap = Heap(Options { capacity_bytes, trace_growth_percent: 50 })
  _ = heap.hold(heap.allocate(bytes: 4_194_288))
  heap.collect_cycles()
  expect heap.traces == 1 and not heap.is_tracing()
  expect_threshold(edit heap, 4_194_304 + charge_of(bytes: second))
}

test "by default no trace starts unasked" {
  var heap = Heap(Options { capacity_bytes: 4 * mebibyte })
  _ = hold_charged(edit heap, 4 * mebibyte)
  for _ in 0..2 {
    expect heap.collect().trace_steps == 0 and not heap.is_tracing()
  }
}

test "the base is zero until a trace has finished, and then what that one left" {
  var heap = Heap(Options { trace_growth_percent: 200 })
  expect_threshold(edit heap, mebibyte)
  while heap.is_tracing() { heap.collect() }
  expect heap.traces == 1
  expect_threshold(edit heap, 3 * (mebibyte + charge_of()))
}

test "the base follows the old bytes down, in a collection or to the end of a drain" {
  is_drained = each(false, true)
  var heap = Heap(Options { trace_growth_percent: 100, free_steps: if is_drained { 1 } else { 9 } })
  _ = hold_charged(edit heap, 2 * mebibyte)
  dropped = List.filled_by(3, _ => hold_charged(edit heap, mebibyte))
  heap.collect_cycles()
  for root in dropped { heap.release(root) }
  if is_drained { heap.drain() } else { heap.collect() }
  expect_threshold(edit heap, 4 * mebibyte)
}

test "a drain asks for a trace by what it ends with" {
  var heap = Heap(Options { trace_growth_percent: 100, free_steps: 1 })
  dropped = List.filled_by(10, _ => hold_charged(edit heap, 100_000))
  heap.collect()
  for root in dropped { heap.release(root) }
  charge = each(mebibyte, mebibyte + 8)
  _ = hold_charged(edit heap, charge)
  heap.drain()
  expect heap.is_tracing() == (charge > mebibyte)
}

test "cycles that come and go never fill a small heap" {
  var heap = Heap(Options {
    capacity_bytes: 1 << 16,
    nursery_bytes: 2048,
    free_steps: 1,
    trace_steps: 1,
    trace_growth_percent: each(1, Int.max_value()),
  })

  table = heap.hold(heap.allocate(links: 50))
  for number in 0..20_000 {
    heap.set_link(heap.get(table), number % 50, pair(edit heap))
    heap.collect_if_due()
  }

  heap.collect_cycles()
  expect heap.old_objects == 101
}
