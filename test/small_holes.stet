// A heap that was once full and is now half empty, with no hole over 2 KiB. Its brief objects have
// to be about as cheap as those of a heap with as much live data that never filled.

import random { Rng }
import ulterior { Heap, Options, OutOfMemory, Root }
import ./support/charges { charge_of }
import ./support/objects { hold_if_room, node, number_in }
import ./support/timing { Limit, time_of }

const turns = 200

const most_collections_ratio = 2
const time_limit = Limit { most_ratio: 3 }

// A table of records, each of which starts with its index.
type Cache { heap: Heap, table: Root, records: Int = 0 }

fn Cache.new(capacity_bytes: Size, record_bytes: Int) -> Cache {
  var heap = Heap(Options { capacity_bytes })
  table = heap.hold(heap.allocate(links: capacity_bytes / charge_of(bytes: record_bytes)))
  Cache { heap, table }
}

fn Cache.put(edit self, index: Int, bytes: Int) {
  record = node(edit @heap, index, links: 0, bytes)
  @heap.set_link(@heap.get(@table), index, record)
  @heap.collect_if_due()
  @records = index + 1
}

fn Cache.half_empty(capacity_bytes: Size, record_bytes: Int) -> Cache {
  var cache = Cache(capacity_bytes, record_bytes)
  loop {
    cache.put(cache.records, record_bytes) catch OutOfMemory(_) { break }
  }

  for index in 0..cache.records by 2 {
    cache.heap.set_link(cache.heap.get(cache.table), index, none)
    cache.heap.collect_if_due()
  }

  cache.heap.drain()
  cache
}

// Records take less than they're charged, so small ones leave much of a full heap untouched.
fn Cache.use_up_tail(edit self) {
  while hold_if_room(edit @heap, 2100) is not none {}
  @heap.drain()
}

fn Cache.never_filled(capacity_bytes: Size, record_bytes: Int, records: Int) -> Cache {
  var cache = Cache(capacity_bytes, record_bytes)
  for index in 1..records by 2 { cache.put(index, record_bytes) }
  cache.heap.drain()
  cache
}

// The requests of one turn. Each makes an object with two links for each of these lengths of data.
data Load { lengths: List<Int>, requests: Int = 1000 }

fn Cache.time_turn(edit self, load: Load) -> Duration {
  time_of(() => {
    for _ in 0..load.requests {
      for bytes in load.lengths { _ = @heap.allocate(2, bytes) }
      @heap.collect_if_due()
    }
  })
}

// Returns how many collections the scattered heap took.
fn compare(what: Str, edit roomy: Cache, edit scattered: Cache, load: Load) -> ignorable Int {
  (usual_before, before) = (roomy.heap.collections, scattered.heap.collections)
  time_limit.check_turns(what, turns, () => roomy.time_turn(load), () => scattered.time_turn(load))

  (usual, found) = (roomy.heap.collections - usual_before, scattered.heap.collections - before)
  Console.print("  {found} collections, against {usual}")
  if found > usual * most_collections_ratio { panic("they take about as many collections") }
  found
}

// A held list, with its newest object first.
type Chain { head: Root, length: Int = 0 }

fn Chain.add(edit self, edit heap: Heap) {
  object = node(edit heap, @length, bytes: 8 + @length % 900)
  heap.set_link(object, 0, heap.link(heap.get(@head), 0))
  heap.set_link(heap.get(@head), 0, object)
  @length += 1
}

fn Cache.check_intact(self, chain: Chain) {
  var object = @heap.get(chain.head)
  for number in reverse 0..chain.length {
    object = @heap.link(object, 0) else panic("the list is whole")
    if number_in(@heap, object) != number or @heap.bytes(object).size != 8 + number % 900 {
      panic("the list's objects are as they were made")
    }
  }

  for index in 1..@records by 2 {
    record = @heap.link(@heap.get(@table), index) else panic("every odd record is there")
    if number_in(@heap, record) != index { panic("the records are as they were made") }
  }
}

fn Cache.fill_with_survivors(edit self) {
  var chain = Chain { head: @heap.hold(@heap.allocate(links: 1)) }
  for _ in 0..100_000 {
    chain.add(edit @heap)
    @heap.collect_if_due()
  }

  @heap.drain()
  @check_intact(chain)
  loop {
    chain.add(edit @heap) catch OutOfMemory(_) { break }
  }

  @heap.collect()
  @check_intact(chain)
  Console.print("the list was refused at {chain.length} objects")
}

fn serve_in_default_heap() {
  var scattered = Cache.half_empty(256 << 20, 1000)
  var roomy = Cache.never_filled(256 << 20, 1000, scattered.records)
  collections =
    compare("objects of 8 bytes", edit roomy, edit scattered, Load { lengths: List.filled(40, 8) })
  if collections > 650 { panic("they take at most 650 collections") }

  mixed = Load { lengths: List.filled_by(40, at => 5 * (at + 1)) }
  compare("5 to 200 bytes", edit roomy, edit scattered, mixed)
  scattered.fill_with_survivors()
}

// The holes have plenty of room for any object that's no larger than a record.
fn serve_among_holes(record_bytes: Int, edit rng: Rng) {
  var scattered = Cache.half_empty(16 << 20, record_bytes)
  var roomy = Cache.never_filled(16 << 20, record_bytes, scattered.records)
  scattered.use_up_tail()
  most = record_bytes - 8
  for (what, lengths) in [
    ("the smallest", List.filled(40, 0)),
    ("mixed", List.filled_by(40, _ => rng.below(most + 1))),
    ("just fitting", List.filled(40, most)),
  ] {
    load = Load { lengths, requests: 200 }
    compare("{what}, in holes of {record_bytes}", edit roomy, edit scattered, load)
  }
}

fn main() {
  serve_in_default_heap()

  // Some sizes from each doubling, up to 2 KiB.
  var rng = random.new(1)
  for bits in 4..11 {
    for _ in 0..2 {
      serve_among_holes((1 << bits) + rng.below((1 << bits) - 7), edit rng)
    }
  }
}
