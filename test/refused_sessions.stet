// A service with too little spare capacity for its traces is refused now and then, but never for
// long. It only collects when that's due, and never asks for a trace.

import ulterior { Heap, Options, OutOfMemory }
import ./support/sessions { load, open, open_sessions }

const records = 2_000_000

fn main() {
  var heap = Heap(Options { capacity_bytes: 140 << 20, trace_growth_percent: 50 })
  _ = load(edit heap, records)
  table = heap.hold(heap.allocate(links: open_sessions))

  var served = 0, in_a_row = 0, most_in_a_row = 0
  for number in 0..5_000_000 {
    {
      open(edit heap, table, number, 40)
      served += 1
      in_a_row = 0
    } catch OutOfMemory(_) {
      in_a_row += 1
      most_in_a_row = max(most_in_a_row, in_a_row)
    }

    heap.collect_if_due()
  }

  Console.print("{served} sessions were served, and at most {most_in_a_row} in a row were refused")
  if served <= 4_500_000 or most_in_a_row >= 10_000 { panic("the service recovers by itself") }

  heap.collect_cycles()
  if heap.old_objects != 2_010_002 { panic("only closed sessions are freed") }
}
