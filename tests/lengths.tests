// A length may come straight from a request, so none of 0 or more may end the program.

import ulterior { Heap, Options, OutOfMemory }
import ./helpers { node, number_in }

// Returns the wanted bytes, or none if the object is given.
fn refusal_of(edit heap: Heap, links: Int, bytes: Int) -> Int? {
  _ = heap.allocate(links, bytes) catch OutOfMemory(refusal) { return refusal.wanted_bytes }
  none
}

test "an object with 2^32 or more links or bytes is refused at once, in any heap" {
  most = Int.max_value()
  (capacity_bytes, links, bytes, wanted_bytes) = each(
    (256 << 20, 0, 4_294_967_296, 4_294_967_312),
    (256 << 20, 4_294_967_296, 0, 17_179_869_200),
    (256 << 20, most, most, most),
    (12 << 30, 0, 5_000_000_000, 5_000_000_016),
  )

  var heap = Heap(Options { capacity_bytes, trace_growth_percent: 50 })
  object = node(edit heap, 7)
  expect refusal_of(edit heap, links, bytes) == wanted_bytes
  expect not heap.is_due() and not heap.is_tracing() and number_in(heap, object) == 7
}
