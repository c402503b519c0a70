// Times paced traces on 10 million records, in a service whose sessions are cycles. It runs with
// the records in the order of their table, and then scattered, so that marking misses the cache.

import ulterior { Heap, Options }
import /test/support/sessions { load, open, open_sessions }
import /test/support/timing { Percentiles, time_full_trace, time_pause }

const records = 10_000_000
const session_count = 30_000_000

fn print_pauses(what: Str, pauses: [Duration]) {
  Console.print("  {what}: {pauses.size} pauses, {Percentiles(pauses).summary()}")
}

fn idle_trace(edit heap: Heap) -> List<Duration> {
  var pauses = List<Duration>()
  heap.ask_for_trace()
  while heap.is_tracing() { pauses.push(time_pause(edit heap)) }
  pauses
}

fn run(stride: Int) {
  var heap = Heap(Options { capacity_bytes: 2 << 30, trace_growth_percent: 25 })
  print_pauses("loading", load(edit heap, records, stride))

  var traced = List<Duration>(), untraced = List<Duration>(), peak = 0
  table = heap.hold(heap.allocate(links: open_sessions))
  (start, traces) = (Clock.monotonic(), heap.traces)
  for number in 0..session_count {
    open(edit heap, table, number, 40)
    if not heap.is_due() { continue }
    edit pauses = if heap.is_tracing() { traced } else { untraced }
    pauses.push(time_pause(edit heap))
    peak = max(peak, heap.old_bytes)
  }

  Console.print(
    "  served in {(Clock.monotonic() - start).ms()} ms, with {heap.traces - traces} traces"
  )
  print_pauses("serving, with no trace", untraced)
  print_pauses("serving, in a trace", traced)

  // The last sessions would give the first idle pause more steps.
  heap.collect()
  while heap.is_tracing() { heap.collect() }
  print_pauses("idle, in a trace", idle_trace(edit heap))

  Console.print("  full trace {time_full_trace(edit heap).ms()} ms")
  Console.print("  old bytes: {heap.old_bytes >> 20} MiB live, {peak >> 20} MiB at most")
}

fn main() {
  for (order, stride) in [("in order", 1), ("scattered", 6_180_343)] {
    Console.print(order)
    run(stride)
  }
}
