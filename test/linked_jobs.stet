// Traces keep up with jobs whose garbage is mostly links, and a tight heap recovers from them.

import ulterior { Heap, Options }
import ./support/jobs { Job }
import ./support/sessions { load }

fn main() {
  job = Job { links: 3, bytes: 4, per_check: 10_000 }
  var roomy = Heap(Options { trace_growth_percent: 50 })
  job.serve_all(edit roomy)

  var tight = Heap(Options { capacity_bytes: 140 << 20, trace_growth_percent: 50 })
  _ = load(edit tight, 2_000_000)
  outcome = job.repeat(edit tight, 10_000)
  Console.print("in a tight heap: {outcome}")
  if outcome.most_refused_in_a_row >= 4000 { panic("the service recovers by itself") }
}
