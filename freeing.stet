// Freeing old objects whose counts have reached zero. One of them may be all that held millions of
// others, or have millions of links itself, so the work is done in steps and can stop after any of
// them. A step lets go of one link, or frees one object.
//
// The program can't reach a dying object, so what's left over can wait for as long as need be.

part of ulterior

// Whether freeing has been carried forward. Each collection does some more of it.
pub fn Heap.has_pending_frees(self) -> Bool { @first_dying != null }

// Collects, and then finishes all freeing, however long it takes. Every count then exactly matches
// the links from other old objects.
pub fn Heap.drain(edit self) -> ignorable Report {
  var report = @collect()
  @free_dying(Int.max_value(), edit report)
  report
}

// Freeing gets twice the steps that this collection's survivors will need one day, so garbage can't
// pile up faster than it's freed, whatever the option is.
fn Heap.freeing_budget(self, report: Report) -> Int {
  @free_steps + 2 * (report.promoted + report.scanned_links)
}

fn Heap.decrease(edit self, object: Address, amount: u64) {
  counts = layout.status_of(@memory, object) - amount
  if counts != 0 {
    layout.set_status(edit @memory, object, counts)
  } else {
    layout.set_dying(edit @memory, object, Dying { next: @first_dying, links_done: 0 })
    @first_dying = object
  }
}

fn Heap.free_dying(edit self, budget: Int, edit report: Report) {
  var steps_left = budget
  while @has_pending_frees() and steps_left > 0 {
    object = @first_dying
    Dying { next, links_done } = layout.dying_of(@memory, object)
    shape = layout.shape_of(@memory, object)
    steps_needed = Int(shape.links - links_done) + 1

    // Letting go of links puts more objects on the stack, so this one's entry is updated first.
    if steps_needed <= steps_left {
      @first_dying = next
      @let_go(object, links_done, shape.links)
      @free_object(object, shape)
      report.freed += 1
      steps_left -= steps_needed
    } else {
      stop = links_done + u32(steps_left)
      layout.set_dying(edit @memory, object, Dying { next, links_done: stop })
      @let_go(object, links_done, stop)
      steps_left = 0
    }
  }

  report.free_steps += budget - steps_left
  @update_nursery_limit()
}

fn Heap.let_go(edit self, owner: Address, first_link: u32, end: u32) {
  for index in first_link..end {
    target = layout.target_of(@memory, owner, index)
    if is_counted(owner, target) { @decrease(target, layout.one_link) }
  }
}

fn Heap.free_object(edit self, object: Address, shape: Shape) {
  @memory.set_tag(object, untagged)
  @old_objects -= 1
  @old_bytes -= shape.words() * word_bytes
  @free_space.give_back(edit @memory, Span { start: object, end: object + u32(shape.words()) })
}
