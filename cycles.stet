// The full trace, which frees what counting can't: old objects that hold each other in a cycle.
//
// It marks and sweeps by tags, and only the objects that have links. The others can't be in a
// cycle, so their counts free them along with whatever holds them.

part of ulterior

const batch_size = 64

// A wide object is scanned this many links at a time, so that its targets aren't all on the stack.
const links_per_turn = 1024

// Drains the heap, and then frees every object that no root leads to. Its pause follows the size of
// the whole heap, so it only ever runs when you call it.
pub fn Heap.collect_cycles(edit self) -> ignorable Report {
  claim @collections == old @collections + 1

  // After this, every object is old and every link is counted.
  var report = @drain()

  objects_before = @old_objects
  @mark()
  @sweep()
  report.freed += objects_before - @old_objects
  report
}

// The links of an object that are yet to be scanned.
type Unscanned { owner: Address, first_link: u32 }

// Marks each object that has links, if a root leads to it. It takes them in batches, so that the
// waits for their memory, and then for their targets' tags, overlap.
fn Heap.mark(edit self) {
  var found = List<Address>(), unfinished = List<Unscanned>(), targets = List<Address>()
  @roots.each_target(object => reach(edit @memory, edit found, object))
  loop {
    if found.is_empty() {
      Unscanned { owner, first_link } = unfinished.pop() else return
      gather_targets(@memory, owner, first_link, edit targets, edit unfinished)
    } else {
      batch = found.last_items(batch_size)
      for object in batch {
        // Its first few links may run into the next cache line.
        for at in [0, 24] { @memory.bytes.prefetch(offset(object) + at) }
      }

      for object in batch {
        gather_targets(@memory, object, 0, edit targets, edit unfinished)
      }

      found.truncate(found.size - batch.size)
    }

    for target in targets { reach(edit @memory, edit found, target) }
    targets.clear()
  }
}

inline fn gather_targets(
  memory: Memory,
  owner: Address,
  first_link: u32,
  edit targets: List<Address>,
  edit unfinished: List<Unscanned>,
) {
  body = layout.body_of(memory, owner)
  var end = body.shape.links
  if end - first_link > links_per_turn {
    end = first_link + links_per_turn
    unfinished.push(Unscanned { owner, first_link: end })
  }

  for index in first_link..end {
    target = layout.target_at(memory, body.link_offset(index))
    memory.prefetch_tag(target)
    targets.push(target)
  }
}

inline fn reach(edit memory: Memory, edit found: List<Address>, object: Address) {
  if memory.tag(object) == linking {
    memory.set_tag(object, marked)
    found.push(object)
  }
}

// Frees each unmarked object that has links, and the objects without links that only those hold.
fn Heap.sweep(edit self) {
  end = @free_space.tail.start

  // Their links to each other needn't be let go. Only the tags can tell those links from the rest,
  // so this comes before any of them is freed.
  var at = @old_space.start, unreported = Report {}
  while @memory.find_linking(at, end) is some(garbage) {
    body = layout.body_of(@memory, garbage)
    for index in 0..body.shape.links {
      target = layout.target_at(@memory, body.link_offset(index))
      if target != null and @memory.tag(target) != linking { @decrease(target, counts.links) }
    }

    @finish_freeing(edit unreported)
    at = garbage + 1
  }

  at = @old_space.start
  while @memory.find_linking(at, end) is some(garbage) {
    @counts.forget(@memory, garbage)
    @free_object(garbage, layout.body_of(@memory, garbage).shape)
    at = garbage + 1
  }

  @memory.unmark(@old_space.start, end)
  @update_nursery_limit()
}
