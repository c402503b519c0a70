// Freeing old objects whose counts have reached zero. One of them may be all that held millions of
// others, or have millions of links itself, so the work is done in steps and can stop after any of
// them. A step lets go of one link, or frees one object.
//
// The program can't reach a dying object, so what's left over can wait for as long as need be.

part of ulterior

const steps_per_turn = 4096

// An old object that nothing holds, and how many of its links it has let go.
type Dying { object: Address, links_done: u32 }

// Whether freeing has been carried forward. Each collection does some more of it.
pub fn Heap.has_pending_frees(self) -> Bool { not @dying.is_empty() }

// Collects, and then finishes all freeing, however long it takes. Every count then exactly matches
// the links from other old objects.
pub fn Heap.drain(edit self) -> ignorable Report {
  claim @collections == old @collections + 1 and not @has_pending_frees()

  var report = @collect()
  @finish_freeing(edit report)
  report
}

// It goes in turns, so that a wide object's targets aren't all on the stack at once.
fn Heap.finish_freeing(edit self, edit report: Report) {
  while @has_pending_frees() { @free_dying(steps_per_turn, edit report) }
}

// Freeing gets twice the steps that this collection's survivors will need one day, so garbage can't
// pile up faster than it's freed, whatever the option is.
fn Heap.freeing_budget(self, report: Report) -> Int {
  @free_steps + 2 * (report.promoted + report.scanned_links)
}

inline fn Heap.decrease(edit self, object: Address, field: Field) {
  proved require field == counts.links or field == counts.roots

  if @counts.decrease(edit @memory, object, field) { @dying.push(Dying { object, links_done: 0 }) }
}

fn Heap.free_dying(edit self, budget: Int, edit report: Report) {
  claim 0 <= report.free_steps - old report.free_steps <= max(budget, 0)
  claim if @has_pending_frees() { report.free_steps - old report.free_steps >= budget }

  var steps_left = budget
  while steps_left > 0 and @dying.pop() is some(Dying { object, links_done }) {
    // A tree is freed in about the order that it was copied in, so its next objects lie ahead.
    for line in [16, 17] {
      @memory.bytes.prefetch(offset(object) + line * cache_line_bytes)
    }

    body = layout.body_of(@memory, object)
    steps_needed = Int(body.shape.links - links_done) + 1
    if steps_needed <= steps_left {
      @let_go(object, body, links_done, body.shape.links)
      @free_object(object, body.shape)
      report.freed += 1
      steps_left -= steps_needed
    } else {
      stop = links_done + u32(steps_left)
      @dying.push(Dying { object, links_done: stop })
      @let_go(object, body, links_done, stop)
      steps_left = 0
    }
  }

  report.free_steps += budget - steps_left
  @update_nursery_limit()
}

fn Heap.let_go(edit self, owner: Address, body: Body, first_link: u32, end: u32) {
  for index in first_link..end {
    target = layout.target_at(@memory, body.link_offset(index))
    if is_counted(owner, target) { @decrease(target, counts.links) }
  }
}

fn Heap.free_object(edit self, object: Address, shape: Shape) {
  @memory.set_tag(object, untagged)
  @old_objects -= 1
  @old_bytes -= shape.charged_words() * word_bytes
  @free_space.give_back(edit @memory, Span {
    start: object,
    end: object + u32(shape.stored_words()),
  })
}
