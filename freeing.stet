// Freeing old objects whose counts have reached zero. One of them may be all that held millions of
// others, or have millions of links itself, so the work is done in steps and can stop after any of
// them. A step lets go of one link, or frees one object.
//
// The program can't reach a dying object, so what's left over can wait for as long as need be.

part of ulterior

const steps_per_turn = 4096

// An old object that nothing holds, and how many of its links it has let go.
type Dying { object: Address, links_done: u32 }

// Whether freeing has been carried forward. Each collection does some more of it.
pub fn Heap.has_pending_frees(self) -> Bool { not @dying.is_empty() }

// Collects, and then finishes all freeing, however long it takes. Every count then exactly matches
// the links from other old objects.
pub fn Heap.drain(edit self) -> ignorable Report {
  claim @collections == old @collections + 1 and not @has_pending_frees()
  claim if (old self).is_sound() { @is_drained() and @has_same_graph(old self) }

  // It takes no more trace steps than any collection.
  claim if (old self).is_sound() { 0 <= result.trace_steps <= @most_trace_steps(old self) }
  claim if (old self).is_sound() and old @is_trace_asked { @has_begun_trace() }
  claim if not (old self).is_tracing() {
    result.trace_steps == 0 and @traces == old @traces and @trace.stage == :idle
  }

  var report = @collect()
  spec collected = self
  @finish_freeing(edit report)
  @watch_growth_again()
  proof if (old self).is_sound() { @keeps_graph(collected, old self) }
  report
}

// It goes in turns, so that a wide object's targets aren't all on the stack at once.
fn Heap.finish_freeing(edit self, edit report: Report) {
  claim not @has_pending_frees()
  claim if (old self).may_free() { @may_free() and @only_freed(old self) }
  claim if (old self).has_right_limit() { @has_right_limit() }

  while @has_pending_frees() { @free_dying(steps_per_turn, edit report) }
}

// Freeing gets twice the steps that this collection's survivors will need one day, so garbage can't
// pile up faster than it's freed, whatever the option is.
fn Heap.freeing_budget(self, report: Report) -> Int {
  @free_steps + 2 * (report.promoted + report.scanned_links)
}

inline fn Heap.decrease(edit self, object: Address, field: Field) {
  spec is_fair = (old self).may_decrease(object, field)

  claim if is_fair { @is_consistent(no_run) and @only_freed(old self) }
  claim @model == (old @model).after_decrease(object, field)

  @model = proof_only(@model.after_decrease(object, field))
  if @counts.decrease(edit @memory, object, field) { @dying.push(Dying { object, links_done: 0 }) }
  proof if is_fair { @after_decreasing(old self, object, field) }
}

fn Heap.free_dying(edit self, budget: Int, edit report: Report) {
  claim 0 <= report.free_steps - old report.free_steps <= max(budget, 0)
  claim if @has_pending_frees() { report.free_steps - old report.free_steps >= budget }
  claim if (old self).may_free() { @may_free() and @only_freed(old self) }
  claim @has_right_limit()

  var steps_left = budget
  while steps_left > 0 and @has_pending_frees() {
    invariant if (old self).may_free() { @may_free() and @only_freed(old self) }

    steps_left -= @free_next(steps_left, edit report)
  }

  report.free_steps += budget - steps_left
  @update_nursery_limit()
}

// Frees the object that died last, or lets go of as many of its links as it has steps for. Returns
// the steps that it took.
inline fn Heap.free_next(edit self, most_steps: Int, edit report: Report) -> Int {
  claim if most_steps > 0 { 0 < result <= most_steps }
  claim if (old self).may_free() and most_steps > 0 { @may_free() and @only_freed(old self) }

  Dying { object, links_done } = @next_dying() else panic("an object is dying")

  // A tree is freed in about the order that it was copied in, so its next objects lie ahead.
  for line in [16, 17] {
    @memory.bytes.prefetch(offset(object) + line * cache_line_bytes)
  }

  body = layout.body_of(@memory, object)
  steps_needed = Int(body.shape.links - links_done) + 1
  if steps_needed > most_steps {
    @let_go_of_some(object, body, links_done, links_done + u32(most_steps))
    return most_steps
  }

  @let_go(object, body, links_done, body.shape.links)
  @free_object(object, body.shape)
  report.freed += 1
  steps_needed
}

inline fn Heap.next_dying(edit self) -> Dying? {
  claim if result is none { @dying.is_empty() and identical(self, old self) }
  claim if (old self).may_free() and result is some(next) {
    @is_freeing(next.object, next.links_done)
      and @model.resumes_at is none
      and @only_freed(old self)
  }

  next = try @dying.pop()
  @model = proof_only(Model { ..@model, busy: next.object })
  proof if (old self).may_free() { @after_taking_dying(old self, next) }
  next
}

// Puts an object back, below the targets that die as it lets them go.
inline fn Heap.let_go_of_some(edit self, owner: Address, body: Body, first_link: u32, end: u32) {
  spec is_fair = (old self).is_freeing(owner, first_link)
    and (old @model).resumes_at is none
    and (old @model).has_body(owner, body)
    and first_link <= end <= body.shape.links

  claim if is_fair { @may_free() and @only_freed(old self) }

  @dying.push(Dying { object: owner, links_done: end })
  @model = proof_only(Model { ..@model, resumes_at: end })
  proof if is_fair { @after_putting_back(old self, owner, end) }
  @let_go(owner, body, first_link, end)
  spec unpaused = self
  @model = proof_only(Model { ..@model, busy: null, resumes_at: none })
  proof if is_fair { @after_pausing(unpaused, owner, end) }
}

fn Heap.let_go(edit self, owner: Address, body: Body, first_link: u32, end: u32) {
  spec is_fair = (old self).is_freeing(owner, first_link)
    and (old @model).has_body(owner, body)
    and first_link <= end <= body.shape.links

  claim if is_fair {
    @is_freeing(owner, end) and @model.has_body(owner, body) and @only_freed(old self)
  }

  claim @model.resumes_at == (old @model).resumes_at

  for index in first_link..end {
    invariant if is_fair {
      @is_freeing(owner, index) and @model.has_body(owner, body) and @only_freed(old self)
    }

    invariant @model.resumes_at == (old @model).resumes_at

    target = @unlink(owner, body.link_offset(index))
    if is_counted(owner, target) { @decrease(target, counts.links) }
  }
}

// Reads the next link that an object is going to let go. The model stops counting it.
inline fn Heap.unlink(edit self, owner: Address, link: Size) -> Address {
  spec is_fair = (old self).may_unlink(owner, link)

  claim @model == (old @model).after_letting_go(owner)
  claim if is_fair {
    @is_whole(no_run)
      and @keeps_live_objects(old self)
      and @counts_are_off_by(result, counts.links, Int(result != owner))
  }

  @model = proof_only(@model.after_letting_go(owner))
  proof if is_fair { @after_unlinking(old self, owner, link) }
  layout.target_at(@memory, link)
}

fn Heap.free_object(edit self, object: Address, shape: Shape) {
  spec is_fair = (old self).may_give_back(object) and (old @model).at(object).shape == shape

  claim if is_fair { @may_free() and @keeps_live_objects(old self) }
  claim @model == (old @model).after_freeing(object)

  span = Span { start: object, end: object + u32(shape.stored_words()) }
  @memory.set_tag(object, untagged)
  @old_objects -= 1
  @old_bytes -= shape.charged_words() * word_bytes
  @model = proof_only(@model.after_freeing(object))
  proof if is_fair { @after_forgetting(old self, object, span) }
  @give_back(span)
}
