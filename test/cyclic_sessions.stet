// Traces that start by themselves keep up with a service whose sessions are cycles, and their
// longest pause is about the same with many records as with few.

import ulterior { Heap, Options }
import ./support/longest { compare, huge_page_wait }
import ./support/sessions { load, open_sessions, serve }

// A refusal fails the script.
fn run(records: Int, sessions: Int, state_bytes: Int) -> List<Duration> {
  var heap = Heap(Options { capacity_bytes: 512 << 20, trace_growth_percent: 50 })
  pauses = load(edit heap, records) + serve(edit heap, sessions, state_bytes)
  heap.collect_cycles()
  if heap.old_objects != records + 2 * open_sessions + 2 { panic("only closed sessions are freed") }
  pauses
}

fn main() {
  _ = run(2_000_000, 500_000, 8000)
  compare(
    "sessions",
    200_000,
    2_000_000,
    huge_page_wait(),
    records => run(records, 10 * records, 40),
  )
}
