// A collection, which makes the young survivors old and brings the counts up to date. It starts
// from the logs of changed roots and links, and never looks through old objects.

part of ulterior

// How many words of allocation a logged change weighs as, in deciding when a collection is due.
const words_per_change = 4

// Prefetching for more changes than this would push the first of them out of the cache.
const most_prefetched = 1024

// What a collection did.
pub data Report {
  // Young objects that became old, and how many links they have.
  promoted: Int = 0,
  scanned_links: Int = 0,

  // Roots, and links of old objects, that had been written. Each counts once.
  settled: Int = 0,

  // Old objects that were freed, by counts or by a trace.
  freed: Int = 0,

  // The work of freeing by counts: one step for each object, and one for each of its links.
  free_steps: Int = 0,

  // The work of a paced trace. A step marks one root, object or link, or sweeps 256 bytes of memory
  // or 8 links. Freeing an object takes up to about 3, by its size.
  trace_steps: Int = 0,
}

// Collects if enough has happened since the last collection. Call it often, wherever you have no
// Ref that you still need, such as between requests.
pub fn Heap.collect_if_due(edit self) -> ignorable Report? {
  claim if result is none { identical(self, old self) }
  claim if old @is_collection_asked { result is not none }
  claim if (old self).is_sound() and result is not none {
    @is_settled() and @has_same_graph(old self)
  }

  if @is_due() { @collect() } else { none }
}

// Whether recent activity calls for a collection. A quarter of the nursery is kept back for what's
// allocated before the next chance to collect. What starts in the old space may not fit in the
// small holes that the nursery relies on, so it's weighed against the large ones too.
// A refused allocation also makes one due.
pub fn Heap.is_due(self) -> Bool {
  activity = @nursery_used().words() + @charged_in_place + @logged_changes() * words_per_change
  activity * 4 > Int(@nursery_limit - nursery_start) * 3
    or @charged_in_place * 4 > @free_space.assured_in_large_chunks() * 3
    or @is_collection_asked
}

fn Heap.logged_changes(self) -> Int { @roots.changes.size + @changed_links.size }

// Frees the young objects that nothing holds, and makes the rest old. It can't run out of memory.
// Objects may move, so every Ref expires. Keep a Root to find an object again.
pub fn Heap.collect(edit self) -> ignorable Report {
  spec was_sound = (old self).is_sound()

  claim @collections == old @collections + 1 and not @is_collection_asked

  // All that a root leads to is still there, with the same links and data, and there was room.
  claim if was_sound { @is_settled() and @has_same_graph(old self) }
  claim if was_sound { FreeSpace.pack never returned none }

  // Every increase is applied before any decrease.
  claim before counts.Counts.increase { counts.Counts.decrease never called }

  // It settles what was logged, and its freeing stops at the budget.
  claim result.settled == (old self).logged_changes()
  claim 0 <= result.free_steps <= @free_steps + 2 * (result.promoted + result.scanned_links)

  // It leaves garbage waiting only if it has used all of that budget.
  claim if @has_pending_frees() {
    result.free_steps == @free_steps + 2 * (result.promoted + result.scanned_links)
  }

  // A paced trace takes no more than its steps, and all of them unless it finishes.
  claim if was_sound { 0 <= result.trace_steps <= @most_trace_steps(old self) }
  claim if was_sound and (old self).is_tracing() and @traces == old @traces {
    @is_tracing() and result.trace_steps == @most_trace_steps(old self)
  }

  // One that was asked for begins here, with all that no root leads to as its garbage.
  claim if was_sound and old @is_trace_asked { @has_begun_trace() }

  claim if not (old self).is_tracing() {
    result.trace_steps == 0 and @traces == old @traces and @trace.stage == :idle
  }

  var report = Report { settled: @logged_changes() }

  @prefetch_previous_targets()

  // Increases come first, so that a count only reaches zero if it's going to stay there.
  bytes_before = @old_bytes
  @apply_increases(edit report)
  promoted_bytes = @old_bytes - bytes_before
  spec increased = self
  @discard_young()
  proof if was_sound { @after_moving(increased, old self) }
  @apply_decreases()

  prove if was_sound { @may_trace() and @is_serving() }
  spec decreased = self
  if @is_tracing() {
    @advance_trace(@trace_steps + promoted_bytes / bytes_per_trace_step, edit report)
  }

  @free_dying(@freeing_budget(report), edit report)
  @set_largest_in_nursery(@starting_largest())
  @watch_growth()
  @is_collection_asked = false
  @collections += 1
  @stamp += 1
  proof if was_sound { @keeps_graph(decreased, old self) }
  report
}

// What the changed links and roots used to hold is scattered, and much of it is about to be freed.
// Fetching it all at once takes little longer than fetching one.
fn Heap.prefetch_previous_targets(self) {
  for change in @roots.changes.last_items(most_prefetched) {
    @prefetch_for_freeing(change.previous)
  }

  for change in @changed_links.last_items(most_prefetched) {
    @prefetch_for_freeing(change.previous)
  }
}

fn Heap.prefetch_for_freeing(self, object: Address) {
  if object == null { return }
  @memory.bytes.prefetch(offset(object))
  @memory.prefetch_tag(object)
  @prefetch_after(object)
}

fn Heap.apply_increases(edit self, edit report: Report) {
  spec is_fair = (old self).is_sound()

  claim report.promoted >= old report.promoted and report.scanned_links >= old report.scanned_links
  claim @old_bytes >= old @old_bytes
  claim if is_fair { @has_increased() and @view().follows((old self).view()) }
  claim if is_fair { FreeSpace.pack never returned none }

  var run = Span { start: null, end: null }
  @model = proof_only(Model { ..@model, phase: :increasing })
  proof if is_fair { @after_starting(old self) }
  for at in 0..@roots.changes.size {
    invariant if is_fair {
      @is_between_changes(run, at, 0) and @view().follows((old self).view())
    }

    @settle_root(edit run, at)
    @scan_survivors(edit run, edit report)
  }

  for at in 0..@changed_links.size {
    invariant if is_fair {
      @is_between_changes(run, @roots.changes.size, at) and @view().follows((old self).view())
    }

    @settle_link(edit run, at)
    @scan_survivors(edit run, edit report)
  }

  spec packed = self
  @give_back(run)
  proof if is_fair { @follows_in_place(packed) }
}

// This follows each change, so that an object's children are copied to just after it, where `link`
// prefetches them.
inline fn Heap.scan_survivors(edit self, edit run: Span, edit report: Report) {
  spec is_fair = (old self).is_increasing(old run) and (old @model).busy == null

  claim @unscanned.is_empty()
  claim report.promoted >= old report.promoted and report.scanned_links >= old report.scanned_links
  claim @old_bytes >= old @old_bytes
  claim if is_fair { @has_scanned(old self, run) }
  claim if is_fair { FreeSpace.pack never returned none }

  proof if is_fair { @follows_in_place(self) }
  while not @unscanned.is_empty() {
    invariant if is_fair { @has_scanned(old self, run) }

    @scan_survivor(edit run, edit report)
  }
}

inline fn Heap.scan_survivor(edit self, edit run: Span, edit report: Report) {
  spec is_fair = (old self).is_increasing(old run) and (old @model).busy == null

  require not @unscanned.is_empty()
  claim report.promoted >= old report.promoted and report.scanned_links >= old report.scanned_links
  claim @old_bytes >= old @old_bytes
  claim if is_fair { @has_scanned(old self, run) }
  claim if is_fair { FreeSpace.pack never returned none }

  survivor = @unscanned.pop() else never
  proof if is_fair { (old self).about_to_scan(run, survivor) }
  body = layout.body_of(@memory, survivor)
  shape = body.shape
  if shape.links > 0 { @memory.set_tag(survivor, @trace.tag_for(survivor)) }
  @model = proof_only(Model { ..@model, busy: survivor })
  proof if is_fair { @after_taking_survivor(old self, run, survivor) }
  for index in 0..shape.links {
    invariant if is_fair { @is_scanning(old self, run, survivor, body, index) }

    @count_link(edit run, survivor, body.link_offset(index))
  }

  spec scanned = self
  report.promoted += 1
  report.scanned_links += shape.links
  @old_objects += 1
  @old_bytes += shape.charged_words() * word_bytes
  @model = proof_only(@model.after_scanning())
  proof if is_fair { @after_scanning(scanned, run) }
}

fn Heap.settle_root(edit self, edit run: Span, at: Int) {
  spec is_fair = (old self).is_increasing(old run)
    and (old @model).busy == null
    and (old @roots).is_logged_from(at)

  claim @roots.changes.size == old @roots.changes.size
  claim if is_fair {
    @has_scanned(old self, run) and @roots.is_logged_from(at + 1)
  }

  claim if is_fair { FreeSpace.pack never returned none }

  change = @roots.changes[at]
  prove if is_fair {
    @roots.is_logged_at(change.index) and @model.is_live_or_null(@roots.held_at(change.index))
  }

  prove if is_fair {
    change.previous == null
      or @roots.counted_for(change.previous) > 0 and @model.objects.has(change.previous)
  }

  target = @evacuate(edit run, @roots.target_at(change.index))
  spec unshaded = self
  @shade(proof_only(run), target)
  proof if is_fair { @follows_in_place(unshaded) }
  spec evacuated = self
  @roots.settle(change.index, target)
  prove if is_fair { @roots.is_logged_from(at + 1) }
  if target == change.previous {
    @roots.forget_previous(at)
    prove if is_fair { @roots.is_logged_from(at + 1) }
    proof if is_fair {
      @after_settling_root(evacuated, run, change.index, target, 0)
    }
  } else {
    proof if is_fair {
      @after_settling_root(evacuated, run, change.index, target, Int(target != null))
    }

    if target != null { @increase(proof_only(run), target, counts.roots) }
  }
}

fn Heap.settle_link(edit self, edit run: Span, at: Int) {
  spec is_fair =
    (old self).is_increasing(old run) and (old @model).busy == null and (old @model).settled == at

  claim @changed_links.size == old @changed_links.size
  claim if is_fair {
    @is_increasing(run)
      and @model.busy == null
      and @model.settled == at + 1
      and @view().follows((old self).view())
  }

  claim if is_fair { FreeSpace.pack never returned none }

  LinkChange { link, owner, previous } = @changed_links[at]
  proof if is_fair { @about_to_count(run, owner, link) }

  // A link that was put back needs neither an increase nor a decrease.
  if layout.target_at(@memory, link) == previous {
    @set_counted_link(proof_only(run), owner, link, previous)
    spec counted = self
    @changed_links[at].previous = null
    proof if is_fair { @after_canceling(counted, run, at) }
  } else {
    @count_link(edit run, owner, link)
  }
}

// Points a link at its target's final address, and adds it to that object's count.
inline fn Heap.count_link(edit self, edit run: Span, owner: Address, link: Size) {
  spec is_fair = (old self).is_increasing(old run) and (old self).may_count(owner, link)

  claim if is_fair {
    @is_increasing(run) and @has_counted(old self, owner) and @view().follows((old self).view())
  }

  claim if is_fair { FreeSpace.pack never returned none }

  proof if is_fair { @about_to_count(run, owner, link) }
  target = @evacuate(edit run, layout.target_at(@memory, link))
  prove if is_fair {
    @model.at(owner) == (old @model).at(owner) and @may_count(owner, link)
  }

  @set_counted_link(proof_only(run), owner, link, target)
  if is_counted(owner, target) { @increase(proof_only(run), target, counts.links) }
}

// Writes a link that's no longer logged, and shows its target to the paced trace. The model counts
// it from here on.
inline fn Heap.set_counted_link(
  edit self,
  run: ProofOnly<Span>,
  owner: Address,
  link: Size,
  target: Address,
) {
  spec model = old @model
  spec is_fair = (old self).is_consistent(run)
    and model.is_increasing()
    and (old self).may_count(owner, link)
    and model.is_live_or_null(target)
    and model.objects.home_of(target) == model.objects.home_of(model.link(owner, link).target)

  claim if is_fair {
    @is_whole(run)
      and @counts_are_off_by(target, counts.links, -Int(target != owner))
      and @model.is_increasing()
      and @has_counted(old self, owner)
      and @view().follows((old self).view())
  }

  claim @model.live == model.live and @model.arriving == model.arriving
  claim @model.objects.needs() == model.objects.needs()

  proof if is_fair { @live_is_spared(run) }
  @shade(run, target)
  spec shaded = self
  proof if is_fair { @follows_in_place(old self) }
  layout.set_target(edit @memory, link, target)
  @model = proof_only(@model.after_counting(owner, link, target))
  proof if is_fair {
    shaded.fits_in_link(target, run)
    @after_counting(shaded, run, owner, link, target)
  }
}

// An object's links to itself are left out, so that they can't keep it alive.
fn is_counted(owner: Address, target: Address) -> Bool { target != null and target != owner }

// Returns an object's final address. If it's in the nursery, the first call copies it out.
inline fn Heap.evacuate(edit self, edit run: Span, object: Address) -> Address {
  spec is_fair = (old self).is_increasing(old run) and (old @model).is_live_or_null(object)

  claim if is_fair { @has_evacuated(old self, run, object, result) }

  // A collection never runs out of memory.
  claim if is_fair { FreeSpace.pack never returned none }

  if object == null or object >= @old_space.start { return object }
  proof if is_fair { @about_to_evacuate(run, object) }
  if layout.copy_of(@memory, object) is some(home) { return home }
  @copy_out(edit run, object)
}

inline fn Heap.copy_out(edit self, edit run: Span, object: Address) -> Address {
  spec is_fair = (old self).is_increasing(old run)
    and (old @model).live.has(object)
    and object < old @old_space.start
    and (old @model).at(object).age == :young

  claim if is_fair { @has_evacuated(old self, run, object, result) }
  claim if is_fair { FreeSpace.pack never returned none }

  proof if is_fair { @about_to_evacuate(run, object) }
  shape = layout.body_of(@memory, object).shape
  words = shape.stored_words()
  home = @free_space.pack(edit @memory, edit run, words) else panic("survivors' room is reserved")
  proof if is_fair { @after_packing(old self, old run, run, home) }
  spec packed = self
  layout.copy_object(edit @memory, object, home, shape)
  spec filled = @memory
  layout.set_copy(edit @memory, object, home)
  @model = proof_only(@model.after_copying(object, home))
  proof if is_fair {
    @stores_copy(packed, filled, run, object, home)
    @after_copying(old self, old run, run, object, home)
  }

  home
}

// An object's first count is what makes it old, and then its own links have to be counted.
inline fn Heap.increase(edit self, run: ProofOnly<Span>, object: Address, field: Field) {
  spec is_fair = (old self).may_increase(run, object, field)

  claim if is_fair { @is_increasing(run) and @view().follows((old self).view()) }
  claim @model == (old @model).after_increase(object, field)

  if @counts.increase(edit @memory, object, field) { @unscanned.push(object) }
  @model = proof_only(@model.after_increase(object, field))
  proof if is_fair { @after_increasing(old self, run, object, field) }
}

// Whatever is still young is garbage. Its links were never counted, so there's nothing to undo.
fn Heap.discard_young(edit self) {
  spec is_fair = (old self).has_increased()

  claim if is_fair {
    @is_settling(:decreasing) and @model.is_traced(@roots) and @has_part_of(old self)
  }

  claim @young_in_place.is_empty() and @moves == (old @model).objects

  @nursery_next = nursery_start
  @zeroed_end = nursery_start
  @charged_in_place = 0
  @moves = proof_only(@model.objects)
  @model = proof_only(@model.after_emptying_nursery(@roots, @old_space.start))
  proof if is_fair { @after_emptying_nursery(old self) }

  while not @young_in_place.is_empty() {
    invariant if is_fair {
      @is_settling(:discarding) and @model.is_traced(@roots) and @has_part_of(old self)
    }

    @discard_if_young()
  }

  spec discarded = self
  @model = proof_only(Model { ..@model, phase: :decreasing })
  proof if is_fair { @after_all_discarded(discarded) }
}

inline fn Heap.discard_if_young(edit self) {
  spec is_fair = (old self).is_settling(:discarding)
    and (old @model).is_traced(old @roots)
    and (old self).has_part_of(old self)

  require not @young_in_place.is_empty()
  claim if is_fair {
    @is_settling(:discarding) and @model.is_traced(@roots) and @has_part_of(old self)
  }

  span = @young_in_place.pop() else never
  proof if is_fair { (old self).about_to_discard(span) }
  if layout.is_old(@memory, span.start) { return }

  @model = proof_only(@model.with_object(span.start, Object {}))
  proof if is_fair { @after_discarding(old self, span) }
  @give_back(span)
  proof if is_fair { @stays_traced(old self) }
}

fn Heap.apply_decreases(edit self) {
  spec is_fair = (old self).is_settling(:decreasing)

  claim @changed_links.is_empty()
    and @roots.changes.is_empty()
    and @roots.holds_the_same(old @roots)
  claim if is_fair { @may_free() and @has_same_live_objects(old self) }
  claim if is_fair {
    @model.phase == :serving and @model.settled == 0 and @roots.is_logged_from(0)
  }

  loop {
    invariant if is_fair {
      @is_settling(:decreasing) and @has_same_live_objects(old self)
    }

    spec logged = self
    change = @roots.pop_change() else break
    proof if is_fair { @after_unlogging(logged, change.previous, counts.roots, 1) }
    if change.previous != null { @decrease(change.previous, counts.roots) }
  }

  loop {
    invariant if is_fair {
      @is_settling(:decreasing) and @has_same_live_objects(old self)
    }

    spec logged = self
    change = @changed_links.pop() else break
    proof if is_fair {
      @after_unlogging(logged, change.previous, counts.links, Int(change.previous != change.owner))
    }

    if is_counted(change.owner, change.previous) { @decrease(change.previous, counts.links) }
  }

  spec decreased = self
  @model = proof_only(Model { ..@model, phase: :serving, settled: 0 })
  proof if is_fair { @after_all_decreased(decreased) }
}
