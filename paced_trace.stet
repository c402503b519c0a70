// The paced trace, which frees old cycles a little in each collection. It marks what the roots lead
// to, and then sweeps. Like the full trace it goes by tags, and only sees objects that have links.
//
// It only runs once a collection has settled every change. Each new link or root marks its target
// as it's settled, and survivors start out marked, so the program can neither hide an object from
// it nor add to its work. Garbage is never marked in that way, since the program can't reach it.
//
// The sweep just cuts the links of what's unmarked, and the counts do the rest. So they stay exact,
// and counting is free to take any object from under the trace.

part of ulterior

// The pace. A collection's budget is in steps. Marking counts in whole ones, and the sweep in parts
// of one, since it has to free garbage of any shape far faster than more is promoted.
//
// README.md's spare capacity rests on these constants. Say that L bytes are live, F are spare, a
// trace begins with L + G in use, and marking takes M steps.
// - Marking, and passing the memory, let A = 3 * (M + (L + F) / 256) bytes be promoted.
// - Sweeping takes at most a step for 10 bytes of garbage, which lets 0.3 be promoted for each. So
//   the next base is at most L + A + 0.3 * G, and the next trace starts by halfway from there:
//   G <= (F + A) / 1.7.
// - At worst every link is cut before anything is freed. That takes a part for 4 bytes, which lets
//   3 / 32 be promoted for each byte in use. So the heap never fills if
//   G + A + (L + G) * 3 / 32 <= F.
//
// That comes to F >= 14.6 * M + 0.34 * L. All of this only happens at collections, and being late
// for each by N bytes adds under 12 * N.

// A collection gets one more step for this many bytes that it promotes.
const bytes_per_trace_step = 3

const parts_per_step = 8

// A step passes 256 bytes of memory. Passing an unmarked object or cutting a link takes a part.
const swept_words_per_part = 256 / word_bytes / parts_per_step

// A free step, as freeing.stet counts them, lets go of one link or frees one object.
const parts_per_free_step = 1

// Freeing an object is the slow work, so it takes these too, which keeps a pause short. A small one
// takes fewer, or a heap of those would be swept too slowly.
const parts_per_freed_word = 3
const most_parts_for_size = 3 * parts_per_step

// An object is scanned this many steps at a time. Its targets are prefetched together, and a wide
// one's aren't all on the stack at once.
const steps_per_scan = 64

// The sweep frees a wide object this many free steps at a time, so that its targets aren't all on
// the dying stack at once.
const free_steps_at_once = 64

const no_entry = Unscanned { owner: null, first_link: 0 }

type TraceStage = idle | marking | sweeping

type Trace {
  stage: TraceStage = :idle,

  // The old space that was in use when it began, less what it has swept. No mark is anywhere else,
  // and nothing else needs one.
  unswept: Span = Span { start: null, end: null },

  // The slots below this are yet to be scanned.
  roots_left: Size = 0,
  unscanned: Stack<Unscanned>,

  // The entry that's off the stack while it's scanned. A build leaves this out.
  scanning: ProofOnly<Unscanned> = proof_only(no_entry),

  // How far the sweep has got in an unmarked object at the start of `unswept`.
  links_cut: u32 = 0,

  // If the sweep paused before it had freed all that it killed, how many dying objects lay below
  // those on the stack.
  paused_floor: Size? = none,
}

// The stack has at most one entry for each object that had links when the trace began.
fn Trace.new(old_space: Span) -> Trace {
  most_objects = old_space.words() / Shape { links: 1, bytes: 0 }.charged_words()
  Trace { unscanned: Stack.new(most_objects, no_entry) }
}

inline fn Trace.covers(self, object: Address) -> Bool {
  object < @unswept.end and object >= @unswept.start
}

// The tag of a survivor that has links.
inline fn Trace.tag_for(self, survivor: Address) -> u64 {
  if @covers(survivor) { marked } else { linking }
}

// Asks for a paced trace, unless one is under way. It begins at the next collection, and frees all
// that no root leads to then.
pub fn Heap.ask_for_trace(edit self) {
  claim @is_tracing() and identical(self, Heap { ..old self, is_trace_asked: @is_trace_asked })
  claim if (old self).is_tracing() { identical(self, old self) }
  claim if (old self).is_sound() { @is_sound() }

  if @trace.stage == :idle { @is_trace_asked = true }
}

// Whether a paced trace is under way. Each collection does some more of it.
pub fn Heap.is_tracing(self) -> Bool { @is_trace_asked or @trace.stage != :idle }

fn Heap.advance_trace(edit self, budget: Int, edit report: Report) {
  spec is_fair = (old self).may_trace()
    and old @trace.scanning == no_entry
    and (not old @is_trace_asked or old @trace.stage == :idle)

  require budget >= 0
  claim if is_fair {
    @has_begun_or_traced(old self, old @is_trace_asked) and @trace.scanning == no_entry
  }

  claim not @is_trace_asked
  claim 0 <= report.trace_steps <= budget
  claim if (old self).is_tracing() and @traces == old @traces {
    @trace.stage != :idle and report.trace_steps == budget
  }

  if @is_trace_asked { @begin_trace() }

  var steps_left = budget
  if @trace.stage == :marking { @mark_some(edit steps_left) }
  if @trace.stage == :sweeping {
    parts_left = @sweep_some(steps_left * parts_per_step, edit report)
    steps_left = parts_left / parts_per_step
  }

  report.trace_steps = budget - steps_left
}

fn Heap.begin_trace(edit self) {
  spec is_fair = (old self).may_trace() and old @trace.stage == :idle

  claim if is_fair { @has_begun_or_traced(old self, true) }
  claim @trace.stage == :marking and not @is_trace_asked

  @is_trace_asked = false
  @trace.stage = :marking
  @trace.unswept = Span { start: @old_space.start, end: @free_space.tail.start }
  @trace.roots_left = @roots.slot_count()
  @trace.links_cut = 0
  @trace.paused_floor = none
  @model = proof_only(@model.after_beginning_trace())
  proof if is_fair { @after_beginning_trace(old self) }
}

// Marks an object and has its links scanned, if it's waiting for that.
inline fn Heap.shade(edit self, run: ProofOnly<Span>, object: Address) {
  spec is_fair = (old self).may_shade(run) and not (old @model).is_condemned(object)

  claim if is_fair {
    @is_consistent(run) and @only_shaded(old self) and not @model.suspects.has(object)
  }

  claim @model == Model { ..old @model, suspects: @model.suspects }
  claim (old @trace).unscanned.items().is_prefix_of(@trace.unscanned.items())

  if @trace.covers(object) and @memory.tag(object) == linking { @mark_for_scanning(run, object) }
}

fn Heap.mark_for_scanning(edit self, run: ProofOnly<Span>, object: Address) {
  spec is_fair = (old self).may_shade(run)
    and (old @model).suspects.has(object)
    and not (old @model).is_condemned(object)

  claim if is_fair { @is_consistent(run) and @keeps_all_data(old self) }
  claim @model == (old @model).after_clearing(object)
  claim (old @trace).unscanned.items().is_prefix_of(@trace.unscanned.items())

  @memory.set_tag(object, marked)
  @memory.bytes.prefetch(offset(object))
  @trace.unscanned.push(Unscanned { owner: object, first_link: 0 })
  @model = proof_only(@model.after_clearing(object))
  proof if is_fair { @after_shading(old self, run, object) }
}

fn Heap.mark_some(edit self, edit steps_left: Int) {
  spec is_fair =
    (old self).may_trace() and old @trace.stage == :marking and old @trace.scanning == no_entry

  require steps_left >= 0
  claim if is_fair { @has_traced(old self) and @trace.scanning == no_entry }
  claim 0 <= steps_left <= old steps_left
  claim @trace.stage == :sweeping or @trace.stage == old @trace.stage and steps_left == 0

  while steps_left > 0 {
    invariant if is_fair { @has_traced(old self) and @trace.scanning == no_entry }

    spec before = self
    if @trace.unscanned.pop() is some(next) {
      @trace.scanning = proof_only(next)
      proof if is_fair { @after_popping(before, next) }
      steps_left -= @scan_some(next, min(steps_left, steps_per_scan))
      spec scanned = self
      @trace.scanning = proof_only(no_entry)
      proof if is_fair { @after_dropping_entry(scanned) }
    } else if @trace.roots_left > 0 {
      @scan_root()
      steps_left -= 1
    } else {
      @trace.stage = :sweeping
      proof if is_fair { @after_all_marked(before) }
      return
    }
  }
}

inline fn Heap.scan_root(edit self) {
  spec is_fair = (old self).may_trace()

  claim if is_fair { @has_traced(old self) }

  proof if is_fair { @live_is_spared(no_run) }
  @shade(proof_only(no_run), @roots.target_at(u32(@trace.roots_left - 1)))
  spec shaded = self
  @trace.roots_left -= 1
  proof if is_fair {
    @after_scanning_root(shaded)
    @stays_traced(old self)
  }
}

// Returns the steps that it took: one for each link, and one to finish the object.
inline fn Heap.scan_some(edit self, next: Unscanned, most_steps: Int) -> Int {
  spec is_fair = (old self).may_trace() and most_steps > 0

  claim if most_steps > 0 { 0 < result <= most_steps }
  claim if is_fair { @has_traced(old self) and @is_done_with(next) }

  // Since it was marked, the object may have died, and its words may be another's. One that starts
  // in the same place is marked too, and scanning it does no harm, but it may have fewer links.
  Unscanned { owner, first_link } = next
  proof if is_fair { @about_to_scan_entry(owner) }
  if @memory.tag(owner) != marked or not layout.is_old(@memory, owner) { return 1 }
  body = layout.body_of(@memory, owner)
  if first_link >= body.shape.links { return 1 }

  steps_needed = Int(body.shape.links - first_link) + 1
  var end = body.shape.links
  if steps_needed > most_steps {
    end = first_link + u32(most_steps)
    @trace.unscanned.push(Unscanned { owner, first_link: end })
  }

  proof if is_fair { @after_putting_entry_back(old self) }
  spec stacked = @trace.unscanned.items()
  for index in first_link..end {
    invariant if is_fair { @is_consistent(no_run) and @only_shaded(old self) }
    invariant stacked.is_prefix_of(@trace.unscanned.items())
    invariant if is_fair {
      every at in Int(first_link)..Int(index) {
        not @model.suspects.has(@model.at(owner).target(at))
      }
    }

    proof if is_fair { @reads_as_modeled(owner, no_run) }
    target = layout.target_at(@memory, body.link_offset(index))
    prove if is_fair { target == (old @model).at(owner).links[index].target }
    @shade(proof_only(no_run), target)
  }

  proof if is_fair { @stays_traced(old self) }
  min(steps_needed, most_steps)
}

// It frees what it kills before it goes on, even if that takes several collections. So the stack of
// dying objects stays short, and its garbage can't raise the next base. What was already waiting is
// left to counting, which gets its own steps.
//
// Returns the parts that it has left, which is 0 unless the trace has finished.
fn Heap.sweep_some(edit self, parts: Int, edit report: Report) -> Int {
  spec is_fair = (old self).may_trace() and old @trace.stage == :sweeping

  require parts >= 0
  claim if is_fair { @has_traced(old self) }
  claim 0 <= result <= parts
  claim if @traces == old @traces {
    @trace.stage == old @trace.stage and result == 0
  } else {
    @trace.stage == :idle and @traces == old @traces + 1
  }

  floor = @dying_floor()
  var parts_left = parts
  while parts_left > 0 {
    invariant if is_fair { @has_traced(old self) }

    spec before = self
    if @dying.size > floor {
      parts_left -= @free_killed(parts_left, edit report)
      proof if is_fair { @stays_traced(before) }
    } else if @trace.unswept.words() > 0 {
      parts_left -= @sweep_next()
    } else {
      @trace.stage = :idle
      proof if is_fair { @after_sweeping(before) }
      @count_trace()
      return parts_left
    }
  }

  spec swept = self
  @trace.paused_floor = if @dying.size > floor { floor } else { none }
  proof if is_fair { @after_pausing_sweep(swept) }
  0
}

// The height of the dying stack above which the objects are the sweep's to free.
fn Heap.dying_floor(self) -> Size {
  paused_floor = @trace.paused_floor else return @dying.size

  // Counting frees from the same stack, and may have taken it below that floor since. What the
  // sweep kills next would then land under the floor, and be left waiting.
  min(paused_floor, @dying.size)
}

// Frees the object that died last, or lets go of some of its links. Returns the parts that it took,
// which may be more than were left, since an object's size is only paid for once it's freed.
inline fn Heap.free_killed(edit self, parts_left: Int, edit report: Report) -> Int {
  require parts_left > 0
  claim result > 0
  claim if (old self).may_free() { @may_free() and @only_freed(old self) }

  bytes_before = @old_bytes
  most_free_steps = min(parts_left.ceil_div(parts_per_free_step), free_steps_at_once)
  free_steps = @free_next(most_free_steps, edit report)
  free_steps * parts_per_free_step + parts_for_size(bytes_before - @old_bytes)
}

fn parts_for_size(freed_bytes: Size) -> Size {
  min(freed_bytes / word_bytes * parts_per_freed_word, most_parts_for_size)
}

// Passes a stretch of memory or an unmarked object, or cuts one link of that object. Returns the
// parts that it took.
inline fn Heap.sweep_next(edit self) -> Int {
  spec is_fair =
    (old self).may_trace() and old @trace.stage == :sweeping and (old @trace).unswept.words() > 0

  claim result > 0
  claim if is_fair { @has_traced(old self) }

  Span { start, end } = @trace.unswept
  proof if is_fair { @tags_tell_suspects(no_run, start) }
  if @memory.tag(start) != linking {
    @trace.sweep_to(@memory.unmark_stretch(start, end))
    proof if is_fair { @after_passing_stretch(old self) }
    return max(1, Int(@trace.unswept.start - start) / swept_words_per_part)
  }

  // One that's dying lets go of its own links.
  proof if is_fair { @reads_as_modeled(start, no_run) }
  body = layout.body_of(@memory, start)
  if @trace.links_cut >= body.shape.links or not layout.is_old(@memory, start) {
    @trace.sweep_to(start + 1)
    @model = proof_only(@model.after_clearing(start))
    proof if is_fair { @after_passing_suspect(old self) }
    return 1
  }

  target = @cut_link(start, body.link_offset(@trace.links_cut))
  if is_counted(start, target) { @decrease(target, counts.links) }
  proof if is_fair { @stays_traced(old self) }
  1
}

inline fn Trace.sweep_to(edit self, address: Address) {
  @unswept.start = address
  @links_cut = 0
}

// Empties a link, and returns what it led to. The model stops counting it.
inline fn Heap.cut_link(edit self, owner: Address, link: Size) -> Address {
  spec is_fair = (old self).may_cut(owner, link)

  claim @model == (old @model).after_cutting(owner, old @trace.links_cut)
  claim if is_fair {
    @is_whole(no_run)
      and @keeps_live_objects(old self)
      and @counts_are_off_by(result, counts.links, Int(result != owner))
  }

  target = layout.target_at(@memory, link)
  layout.set_target(edit @memory, link, null)
  @model = proof_only(@model.after_cutting(owner, @trace.links_cut))
  @trace.links_cut += 1
  proof if is_fair { @after_cutting(old self, owner, link) }
  target
}

// Makes way for the full trace. Links that have been cut stay so, since they were garbage's.
fn Heap.abandon_trace(edit self) {
  claim not @is_tracing()
  claim if (old self).is_sound() { @is_sound() and @has_same_live_objects(old self) }

  @memory.unmark(@trace.unswept.start, @trace.unswept.end)
  @is_trace_asked = false
  @trace.stage = :idle
  @trace.unswept.start = @trace.unswept.end
  @trace.unscanned.clear()
  @model = proof_only(@model.after_abandoning())
  proof if (old self).is_sound() { @after_abandoning(old self) }
}

// A trace of either kind has finished.
fn Heap.count_trace(edit self) {
  @traces += 1
  @growth.restart()
}

// Ends a collection, by asking for a trace if the old bytes have grown enough.
fn Heap.watch_growth(edit self) {
  @growth.observe(@old_bytes)
  if @growth.calls_for_trace(@old_bytes) { @ask_for_trace() }
}

// A call that has freed more since its collection goes by what it ends with. That collection began
// any trace that the program or a refusal had asked for, so only growth's own request is withdrawn.
fn Heap.watch_growth_again(edit self) {
  @is_trace_asked = false
  @watch_growth()
}
