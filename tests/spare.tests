// With a growth percentage and the spare capacity that README.md advises, cycles never get a
// service refused. A refusal fails these tests.

import random { Rng }
import ulterior { Heap, Options }
import /test/support/advice { Holdings }
import /test/support/charges { charge_of }
import /test/support/jobs { Job }
import /test/support/sessions { load, record_charge }

const nursery_bytes = 256
const most_links = 30
const most_bytes = 200

// Its nodes are all links, all data, as small as can be, or anything.
fn any_job(edit rng: Rng, live_bytes: Int) -> Job {
  (links, bytes) = match rng.below(4) {
    0 => (most_links, 0)
    1 => (2, most_bytes)
    2 => (2, 0)
    else => (rng.between(2, most_links), rng.below(most_bytes))
  }

  Job { links, bytes, per_check: 1, nodes: max(2, live_bytes / charge_of(links, bytes)) }
}

// README.md's 10 million records, with their tables and sessions.
expect Holdings {
  live_bytes: 680_660_032,
  roots: 2,
  links: 20_015_000,
  objects_with_links: 10_010_002,
}.advised_spare() >> 20 == 729

test "the advised spare is enough for cycles that change shape, whatever is held or was" (
  seed: u32,
) {
  var rng = random.new(seed)
  [records, buffer_bytes, roots, job_bytes] =
    [200, 100_000, 1000, 4000].map(most => rng.below(2) * rng.below(most)) else never
  jobs = List.filled_by(4, _ => any_job(edit rng, job_bytes))
  nodes = try jobs.map(job => job.nodes).max()
  job_links = try jobs.map(job => job.nodes * job.links).max()
  job_charge = try jobs.map(job => job.nodes * job.node_charge()).max()
  held_bytes = charge_of(records, 0) + records * record_charge + charge_of(0, buffer_bytes)
  holdings = Holdings {
    live_bytes: max(roots * charge_of(), held_bytes + job_charge),
    roots: max(roots, 3),
    links: 2 * records + job_links,
    objects_with_links: 1 + records + nodes,
    bytes_between_collections: nursery_bytes + charge_of(most_links, most_bytes),
  }

  capacity_bytes = holdings.advised_capacity()
  var heap = Heap(Options {
    capacity_bytes,
    nursery_bytes,
    free_steps: 1,
    trace_steps: 1,
    trace_growth_percent: try rng.choice([1, 50, Int.max_value()]),
  })

  for root in List.filled_by(roots, _ => heap.hold(heap.allocate())) { heap.release(root) }
  heap.drain()
  _ = load(edit heap, records)
  _ = heap.hold(heap.allocate(bytes: buffer_bytes))
  heap.collect()

  // The shape changes just as a trace starts, so it sweeps one at the pace that the next one sets.
  for job in jobs {
    while heap.is_tracing() { expect job.run(edit heap) }
    for _ in 0..capacity_bytes / 100 {
      expect job.run(edit heap)
      if heap.is_tracing() { break }
    }
  }
}
