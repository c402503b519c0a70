// The paced trace, which frees old cycles a little in each collection. It marks what the roots lead
// to, and then sweeps. Like the full trace it goes by tags, and only sees objects that have links.
//
// It only runs once a collection has settled every change. Each new link or root marks its target
// as it's settled, and survivors start out marked, so the program can neither hide an object from
// it nor add to its work. Garbage is never marked in that way, since the program can't reach it.
//
// The sweep just cuts the links of what's unmarked, and the counts do the rest. So they stay exact,
// and counting is free to take any object from under the trace.

part of ulterior

// A collection gets one more step for this many bytes that it promotes. A link is charged as much.
const bytes_per_trace_step = 4

// An object is scanned this many steps at a time. Its targets are prefetched together, and a wide
// one's aren't all on the stack at once.
const steps_per_scan = 64

type TraceStage = idle | marking | sweeping

type Trace {
  stage: TraceStage = :idle,

  // The old space that was in use when it began, less what it has swept. No mark is anywhere else,
  // and nothing else needs one.
  unswept: Span = Span { start: null, end: null },

  // The slots below this are yet to be scanned.
  roots_left: Size = 0,
  unscanned: Stack<Unscanned>,

  // How far the sweep has got in an unmarked object at the start of `unswept`.
  links_cut: u32 = 0,
}

// The stack has at most one entry for each object that had links when the trace began.
fn Trace.new(old_space: Span) -> Trace {
  most_objects = old_space.words() / Shape { links: 1, bytes: 0 }.charged_words()
  Trace { unscanned: Stack.new(most_objects, Unscanned { owner: null, first_link: 0 }) }
}

inline fn Trace.covers(self, object: Address) -> Bool {
  object < @unswept.end and object >= @unswept.start
}

// The tag of a survivor that has links.
inline fn Trace.tag_for(self, survivor: Address) -> u64 {
  if @covers(survivor) { marked } else { linking }
}

// Asks for a paced trace, unless one is under way. It begins at the next collection, and frees all
// that no root leads to then.
pub fn Heap.ask_for_trace(edit self) {
  if @trace.stage == :idle { @is_trace_asked = true }
}

// Whether a paced trace is under way. Each collection does some more of it.
pub fn Heap.is_tracing(self) -> Bool { @is_trace_asked or @trace.stage != :idle }

fn Heap.advance_trace(edit self, budget: Int, edit report: Report) {
  if @is_trace_asked { @begin_trace() }

  var steps_left = budget
  if @trace.stage == :marking { @mark_some(edit steps_left) }
  if @trace.stage == :sweeping { @sweep_some(edit steps_left, edit report) }
  report.trace_steps = budget - steps_left
}

fn Heap.begin_trace(edit self) {
  @is_trace_asked = false
  @trace.stage = :marking
  @trace.unswept = Span { start: @old_space.start, end: @free_space.tail.start }
  @trace.roots_left = @roots.slot_count()
  @trace.links_cut = 0
}

// Marks an object and has its links scanned, if it's waiting for that.
inline fn Heap.shade(edit self, object: Address) {
  if @trace.covers(object) and @memory.tag(object) == linking { @mark_for_scanning(object) }
}

fn Heap.mark_for_scanning(edit self, object: Address) {
  @memory.set_tag(object, marked)
  @memory.bytes.prefetch(offset(object))
  @trace.unscanned.push(Unscanned { owner: object, first_link: 0 })
}

fn Heap.mark_some(edit self, edit steps_left: Int) {
  while steps_left > 0 {
    if @trace.unscanned.pop() is some(next) {
      steps_left -= @scan_some(next, min(steps_left, steps_per_scan))
    } else if @trace.roots_left > 0 {
      @shade(@roots.target_at(u32(@trace.roots_left - 1)))
      @trace.roots_left -= 1
      steps_left -= 1
    } else {
      @trace.stage = :sweeping
      return
    }
  }
}

// Returns the steps that it took: one for each link, and one to finish the object.
inline fn Heap.scan_some(edit self, next: Unscanned, most_steps: Int) -> Int {
  // Since it was marked, the object may have died, and its words may be another's. One that starts
  // in the same place is marked too, and scanning it does no harm, but it may have fewer links.
  Unscanned { owner, first_link } = next
  if @memory.tag(owner) != marked or not layout.is_old(@memory, owner) { return 1 }
  body = layout.body_of(@memory, owner)
  if first_link >= body.shape.links { return 1 }

  steps_needed = Int(body.shape.links - first_link) + 1
  var end = body.shape.links
  if steps_needed > most_steps {
    end = first_link + u32(most_steps)
    @trace.unscanned.push(Unscanned { owner, first_link: end })
  }

  for index in first_link..end { @shade(layout.target_at(@memory, body.link_offset(index))) }
  min(steps_needed, most_steps)
}

// It frees what it kills before it goes on, so that the stack of dying objects stays short. What
// was already waiting is left to counting, which gets its own steps.
fn Heap.sweep_some(edit self, edit steps_left: Int, edit report: Report) {
  already_dying = @dying.size
  while steps_left > 0 {
    if @dying.size > already_dying {
      steps_left -= @free_next(steps_left, edit report)
    } else if @trace.unswept.words() > 0 {
      @sweep_step()
      steps_left -= 1
    } else {
      @trace.stage = :idle
      return @count_trace()
    }
  }
}

// Passes a stretch of memory or an unmarked object, or cuts one link of that object.
inline fn Heap.sweep_step(edit self) {
  Span { start, end } = @trace.unswept
  if @memory.tag(start) != linking { return @trace.sweep_to(@memory.unmark_stretch(start, end)) }

  // One that's dying lets go of its own links.
  body = layout.body_of(@memory, start)
  if @trace.links_cut >= body.shape.links or not layout.is_old(@memory, start) {
    return @trace.sweep_to(start + 1)
  }

  target = @cut_link(start, body.link_offset(@trace.links_cut))
  if is_counted(start, target) { @decrease(target, counts.links) }
}

inline fn Trace.sweep_to(edit self, address: Address) {
  @unswept.start = address
  @links_cut = 0
}

// Empties a link, and returns what it led to.
inline fn Heap.cut_link(edit self, owner: Address, link: Size) -> Address {
  target = layout.target_at(@memory, link)
  layout.set_target(edit @memory, link, null)
  @trace.links_cut += 1
  target
}

// Makes way for the full trace. Links that have been cut stay so, since they were garbage's.
fn Heap.abandon_trace(edit self) {
  @memory.unmark(@trace.unswept.start, @trace.unswept.end)
  @is_trace_asked = false
  @trace.stage = :idle
  @trace.unswept.start = @trace.unswept.end
  @trace.unscanned.clear()
}

// A trace of either kind has finished.
fn Heap.count_trace(edit self) {
  @traces += 1
  @growth.restart()
}

// Ends a collection, which has begun any trace that the program asked for. A call that goes on to
// free more calls this again, and so only asks for a trace by what it ends with.
fn Heap.watch_growth(edit self) {
  @growth.observe(@old_bytes)
  @is_trace_asked = @trace.stage == :idle and @growth.calls_for_trace(@old_bytes)
}
