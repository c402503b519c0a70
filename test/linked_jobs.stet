// A tight heap recovers from jobs whose garbage is mostly links.

import ulterior { Heap, Options }
import ./support/jobs { Job }
import ./support/sessions { load }

fn main() {
  job = Job { links: 3, bytes: 4, per_check: 10_000 }
  var heap = Heap(Options { capacity_bytes: 140 << 20, trace_growth_percent: 50 })
  _ = load(edit heap, 2_000_000)
  outcome = job.repeat(edit heap, 10_000)
  Console.print("{outcome}")
  if outcome.most_refused_in_a_row >= 4000 { panic("the service recovers by itself") }
}
