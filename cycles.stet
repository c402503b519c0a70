// The full trace, which frees what counting can't: old objects that hold each other in a cycle.
//
// It marks and sweeps by tags, and only the objects that have links. The others can't be in a
// cycle, so their counts free them along with whatever holds them.

part of ulterior

// How many objects are being fetched from memory while one is scanned.
const prefetch_distance = 32

// A wide object is scanned this many links at a time, so that its targets aren't all on the stack.
const links_per_turn = 1024

// Drains the heap, and then frees every object that no root leads to. Its pause follows the size of
// the whole heap, so it only ever runs when you call it.
pub fn Heap.collect_cycles(edit self) -> ignorable Report {
  // After this, every object is old and every link is counted.
  var report = @drain()

  objects_before = @old_objects
  @mark()
  @sweep()
  report.freed += objects_before - @old_objects
  report
}

// The links of an object that are yet to be scanned.
type Unscanned { owner: Address, first_link: u32 }

// Marks each object that has links, if a root leads to it.
fn Heap.mark(edit self) {
  hint.no_inline()
  var found = List<Address>(), unfinished = List<Unscanned>()
  @roots.each_target(object => reach(edit @memory, edit found, object))

  // An object waits in a ring while its memory is fetched.
  var fetching = [null; prefetch_distance], added: Size = 0, taken: Size = 0
  loop {
    while added - taken < prefetch_distance and found.pop() is some(object) {
      @memory.bytes.prefetch(offset(object))
      @memory.bytes.prefetch(offset(object) + 24)
      fetching[added % prefetch_distance] = object
      added += 1
    }

    var next = Unscanned { owner: fetching[taken % prefetch_distance], first_link: 0 }
    if taken < added { taken += 1 } else { next = unfinished.pop() else return }

    body = layout.body_of(@memory, next.owner)
    var end = body.shape.links
    if end - next.first_link > links_per_turn {
      end = next.first_link + links_per_turn
      unfinished.push(Unscanned { ..next, first_link: end })
    }

    for index in next.first_link..end {
      reach(edit @memory, edit found, layout.target_at(@memory, body.link_offset(index)))
    }
  }
}

fn reach(edit memory: Memory, edit found: List<Address>, object: Address) {
  if memory.tag(object) == linking {
    memory.set_tag(object, marked)
    found.push(object)
  }
}

// Empties the links of each unmarked object. That breaks its cycles, and counting does the rest.
fn Heap.sweep(edit self) {
  hint.no_inline()
  var at = @old_space.start, unreported = Report {}
  while @memory.find_linking(at, @free_space.tail.start) is some(garbage) {
    body = layout.body_of(@memory, garbage)
    @let_go(garbage, body, 0, body.shape.links)
    @memory.bytes[body.start..body.data_offset()].fill(0)
    @finish_freeing(edit unreported)
    at = garbage + 1
  }

  @memory.unmark_all()
}
