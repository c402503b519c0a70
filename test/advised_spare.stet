// Sessions are never refused in the capacity that README.md advises, beside large buffers or after
// many roots were released. A refusal fails the script.

import ulterior { Heap, Options }
import ./support/advice { Holdings }
import ./support/charges { charge_of }
import ./support/sessions { open_sessions, record_charge, serve }

const mebibyte = 1 << 20

fn run(released_roots: Int, buffers: Int) {
  records = 2 * (open_sessions + 1)
  session_bytes = charge_of(links: open_sessions) + records * record_charge
  holdings = Holdings {
    live_bytes: buffers * charge_of(bytes: mebibyte) + session_bytes,
    roots: max(released_roots, buffers + 1),
    links: open_sessions + records,
    objects_with_links: 1 + records,
  }

  Console.print("{holdings.advised_spare()} bytes are spare beside {buffers} buffers")
  var heap = Heap(Options { capacity_bytes: holdings.advised_capacity(), trace_growth_percent: 50 })
  for root in List.filled_by(released_roots, _ => heap.hold(heap.allocate())) { heap.release(root) }
  if released_roots > 0 { heap.collect_cycles() }

  for _ in 0..buffers { _ = heap.hold(heap.allocate(bytes: mebibyte)) }
  _ = serve(edit heap, 5_000_000, 40)
}

fn main() {
  run(released_roots: 0, buffers: 245)
  run(released_roots: 5_000_000, buffers: 200)
}
