// The full trace, which frees what counting can't: old objects that hold each other in a cycle.

part of ulterior

// How many objects are being fetched from memory while one is marked.
const prefetch_distance = 16

// Drains the heap, and then frees every object that no root leads to. Its pause follows the size of
// the whole heap, so it only ever runs when you call it.
pub fn Heap.collect_cycles(edit self) -> ignorable Report {
  // After this, every object is old and every link is counted.
  var report = @drain()

  objects_before = @old_objects
  @sweep(@mark())
  report.freed += objects_before - @old_objects
  @update_nursery_limit()
  report
}

// Returns the addresses of the objects that a root leads to.
fn Heap.mark(self) -> BitSet {
  var live = BitSet.new(), unvisited = List<Address>()
  @roots.each_target(object => if live.add(object) { unvisited.push(object) })

  // An object waits in a short queue while its memory is fetched.
  var fetching = Deque<Address>()
  loop {
    while fetching.size < prefetch_distance and unvisited.pop() is some(next) {
      @memory.bytes.prefetch(layout.link_offset(next, 0))
      fetching.push_back(next)
    }

    object = fetching.pop_front() else return live
    for index in 0..layout.shape_of(@memory, object).links {
      target = layout.target_of(@memory, object, index)
      if target != null and live.add(target) { unvisited.push(target) }
    }
  }
}

fn Heap.sweep(edit self, live: BitSet) {
  var at = @old_space.start
  while at < @free_space.tail.start {
    if @free_space.chunk_after(@memory, at) is some(chunk) {
      at = chunk.end
      continue
    }

    shape = layout.shape_of(@memory, at)
    if live.has(at) {
      at += u32(shape.words())
      continue
    }

    // Only live targets are touched, since the others may have been freed already.
    for index in 0..shape.links {
      target = layout.target_of(@memory, at, index)
      if live.has(target) { @decrease(target, layout.one_link) }
    }

    at = @free_object(at, shape).end
  }
}
