// The jobs of test/linked_jobs.stet, with other nodes and other checks. It's too slow for the gate,
// so build it and run it by hand.

import ulterior { Heap, Options }
import /test/support/jobs { Job }

fn main() {
  for job in [
    Job { links: 2, bytes: 0, per_check: 10_000 },
    Job { links: 8, bytes: 8, per_check: 1000 },
    Job { links: 3, bytes: 4, per_check: 1 },
    Job { links: 16, bytes: 8, per_check: 1 },
  ] {
    var heap = Heap(Options { trace_growth_percent: 50 })
    job.serve_all(edit heap)
  }
}
