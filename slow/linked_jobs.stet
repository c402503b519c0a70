// Traces keep up with jobs whose garbage is mostly links, in the default capacity and in the one
// that README.md advises. It's too slow for the gate, so build it and run it by hand.

import ulterior { Heap, Options }
import /test/support/advice { Holdings }
import /test/support/jobs { Job }

fn main() {
  for job in [
    Job { links: 3, bytes: 4, per_check: 10_000 },
    Job { links: 2, bytes: 0, per_check: 10_000 },
    Job { links: 8, bytes: 8, per_check: 1000 },
    Job { links: 3, bytes: 4, per_check: 1 },
    Job { links: 16, bytes: 8, per_check: 1 },
  ] {
    var heap = Heap(Options { trace_growth_percent: 50 })
    job.serve_all(edit heap)
    if job.per_check > 1 { continue }

    holdings = Holdings {
      live_bytes: job.nodes * job.node_charge(),
      roots: 1,
      links: job.nodes * job.links,
      objects_with_links: job.nodes,
    }

    heap = Heap(Options { capacity_bytes: holdings.advised_capacity(), trace_growth_percent: 50 })
    job.serve_all(edit heap)
  }
}
