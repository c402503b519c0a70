// Times the heap of a long-running service, as a whole and by its pauses. It loads 10 million
// objects into a wide table and some trees, and then serves 10 million requests.
//
// The times go to standard error. Standard output has only what the service read and what the heap
// reported, so two builds of the package can be compared by `stet profile`.

import random { Rng }
import ulterior { Heap, Options, Ref, Root }
import /test/support/timing { Percentiles, time_full_trace, time_pause_if_due }

const records = 3_800_000
const trees = 8
const tree_nodes = 300_000
const most_sessions = 100_000  // About half are open at a time.

const requests = 10_000_000
const requests_per_rebuild = 1_000_000
const requests_per_trace = 3_000_000

// A record is an entry with these links, and a value. Values can be shared.
const value_link = 0
const related_link = 1

type Service {
  heap: Heap,
  table: Root,
  forest: Root,
  sessions: List<Root?>,
  rng: Rng = random.new(1),
  checksum: u64 = 0,
  pauses: List<Duration> = [],
}

fn Service.new() -> Service {
  var heap = Heap(Options { capacity_bytes: 2 << 30 })
  table = heap.hold(heap.allocate(links: records))
  forest = heap.hold(heap.allocate(links: trees))
  heap.collect()
  Service { heap, table, forest, sessions: List.filled(most_sessions, none) }
}

fn Service.collect_if_due(edit self) { time_pause_if_due(edit @heap, edit @pauses) }

// Makes an object that's meant to last. One in a thousand has several KiB of data.
fn Service.new_lasting(edit self, links: Int) -> Ref {
  size = if @rng.below(1000) == 0 { @rng.between(2048, 8192) } else { @rng.between(8, 200) }
  object = @heap.allocate(links, size)
  @heap.bytes(object).store_le64(0, @rng.next())
  object
}

fn Service.put_record(edit self, key: Int) {
  entry = @new_lasting(@rng.between(2, 4))
  @heap.set_link(entry, value_link, @new_lasting(0))
  @heap.set_link(@heap.get(@table), key, entry)
}

fn Service.any_entry(edit self) -> Ref {
  @heap.link(@heap.get(@table), @rng.below(records)) else panic("every key has a record")
}

fn Service.value_of(self, entry: Ref) -> Ref {
  @heap.link(entry, value_link) else panic("every entry has a value")
}

// Gives a node this many descendants. The node is held by a root, since this collects as it goes.
fn Service.grow(edit self, parent: Root, descendants: Int) {
  if descendants < 100 {
    @grow_at_once(@heap.get(parent), descendants)
    return @collect_if_due()
  }

  children = @heap.link_slots(@heap.get(parent))
  for index in 0..children {
    child = @add_child(@heap.get(parent), index, share_of(descendants, children, index))
    root = @heap.hold(child)

    // allow(may-not-terminate): each child gets a smaller share of the descendants.
    @grow(root, share_of(descendants, children, index) - 1)
    @heap.release(root)
  }
}

fn Service.grow_at_once(edit self, parent: Ref, descendants: Int) {
  children = @heap.link_slots(parent)
  for index in 0..min(children, descendants) {
    nodes = share_of(descendants, children, index)

    // allow(may-not-terminate): each child gets a smaller share of the descendants.
    @grow_at_once(@add_child(parent, index, nodes), nodes - 1)
  }
}

fn share_of(total: Int, parts: Int, index: Int) -> Int { (total + parts - 1 - index) / parts }

// Adds the top of a subtree that's going to have this many nodes.
fn Service.add_child(edit self, parent: Ref, index: Int, nodes: Int) -> Ref {
  child = @new_lasting(if nodes == 1 { 0 } else { @rng.between(2, 4) })
  @heap.set_link(parent, index, child)
  child
}

// Drops the tree that was there, if there was one.
fn Service.plant_tree(edit self, index: Int) {
  top = @heap.hold(@add_child(@heap.get(@forest), index, tree_nodes))
  @grow(top, tree_nodes - 1)
  @heap.release(top)
}

// A session is two objects, and one session in four is a cycle.
fn Service.open_or_close_session(edit self, index: Int) {
  if @sessions[index].take() is some(root) { return @heap.release(root) }

  session = @new_lasting(2)
  state = @new_lasting(1)
  @heap.set_link(session, 0, state)
  if @rng.below(4) == 0 { @heap.set_link(state, 0, session) }
  @sessions[index] = @heap.hold(session)
}

fn Service.load(edit self) {
  for key in 0..records {
    @put_record(key)
    @collect_if_due()
  }

  for index in 0..trees { @plant_tree(index) }
  for index in 0..most_sessions by 2 {
    @open_or_close_session(index)
    @collect_if_due()
  }
}

fn Service.read(edit self, object: Ref) {
  @checksum = @checksum *% 31 +% @heap.bytes(object).load_le64(0)
}

// Makes a chain of brief objects that lead to an old one, and reads them back.
fn Service.use_brief_objects(edit self, record: Ref) {
  count = @rng.between(20, 60)
  var last = record
  for _ in 0..count {
    bits = @rng.next()
    object = @heap.allocate(links: 1 + Int(bits & 3), bytes: 8 + Int((bits >> 2) & 63))
    @heap.bytes(object).store_le64(0, bits)
    @heap.set_link(object, 0, last)
    last = object
  }

  for _ in 0..count {
    @read(last)
    last = @heap.link(last, 0) else panic("the chain is whole")
  }
}

fn Service.use_buffer(edit self) {
  size = @rng.between(4 << 10, 16 << 10)
  buffer = @heap.allocate(bytes: size)
  @heap.bytes(buffer).fill(u8.wrap(size))
  @read(buffer)
}

fn Service.change_record(edit self) {
  if @rng.below(2) == 0 {
    @put_record(@rng.below(records))
  } else {
    @heap.set_link(@any_entry(), related_link, @value_of(@any_entry()))
  }
}

fn Service.handle_request(edit self) {
  entry = @any_entry()
  @read(entry)
  for _ in 0..2 { @read(@value_of(@any_entry())) }
  @use_brief_objects(entry)

  if @rng.below(10) == 0 { @change_record() }
  if @rng.below(20) == 0 { @open_or_close_session(@rng.below(most_sessions)) }
  if @rng.below(100) == 0 { @use_buffer() }
}

// Returns how long each full trace took.
fn Service.serve(edit self) -> List<Duration> {
  var traces = List<Duration>()
  for request in 1..=requests {
    @handle_request()
    @collect_if_due()
    if request % requests_per_rebuild == 0 { @plant_tree(@rng.below(trees)) }
    if request % requests_per_trace == 0 { traces.push(time_full_trace(edit @heap)) }
  }

  traces
}

fn Service.log_phase(edit self, start: MonotonicTime) {
  elapsed = (Clock.monotonic() - start).ms()
  pauses = @pauses.take()
  paused_micros = pauses.sum(time => time.micros())
  Log.line("  {elapsed} ms, with {paused_micros / 1000} ms in {pauses.size} pauses")

  times = Percentiles(pauses)
  Log.line("  median {times.micros(500)} us, 99% {times.micros(990)} us")
  Log.line("  99.9% {times.micros(999)} us, longest {times.micros(1000)} us")
}

fn main() {
  start = Clock.monotonic()
  var service = Service.new()
  Log.line("load")
  service.load()
  service.log_phase(start)

  loaded = Clock.monotonic()
  Log.line("serve")
  traces = service.serve()
  service.log_phase(loaded)
  Log.line("  full traces: {traces.map(time => time.ms())} ms")
  Log.line("in all: {(Clock.monotonic() - start).ms()} ms")

  service.heap.drain()
  Console.print("{service.heap.old_objects} objects in {service.heap.old_bytes} bytes")
  Console.print("{service.heap.collections} collections, checksum {service.checksum}")
}
