// A collection, which makes the young survivors old and brings the counts up to date. It starts
// from the logs of changed roots and links, and never looks through old objects.

part of ulterior

// How many words of allocation a logged change weighs as, in deciding when a collection is due.
const words_per_change = 4

// Prefetching for more changes than this would push the first of them out of the cache.
const most_prefetched = 1024

// What a collection did.
pub data Report {
  // Young objects that became old, and how many links they have.
  promoted: Int = 0,
  scanned_links: Int = 0,

  // Roots, and links of old objects, that had been written. Each counts once.
  settled: Int = 0,

  // Old objects that were freed.
  freed: Int = 0,

  // The work of freeing by counts: one step for each object, and one for each of its links.
  free_steps: Int = 0,
}

// Collects if enough has happened since the last collection. Call it often, wherever you have no
// Ref that you still need, such as between requests.
pub fn Heap.collect_if_due(edit self) -> ignorable Report? {
  if @is_due() { @collect() } else { none }
}

// Whether recent activity calls for a collection. A quarter of the nursery is kept back for what's
// allocated before the next chance to collect.
pub fn Heap.is_due(self) -> Bool {
  activity = @nursery_used().words() + @charged_in_place + @logged_changes() * words_per_change
  activity * 4 > Int(@nursery_limit - nursery_start) * 3
}

fn Heap.logged_changes(self) -> Int { @roots.changes.size + @changed_links.size }

// Frees the young objects that nothing holds, and makes the rest old. It can't run out of memory.
// Objects may move, so every Ref expires. Keep a Root to find an object again.
pub fn Heap.collect(edit self) -> ignorable Report {
  claim @collections == old @collections + 1

  // Every increase is applied before any decrease.
  claim before counts.Counts.increase { counts.Counts.decrease never called }

  // It settles what was logged, and its freeing stops at the budget.
  claim result.settled == (old self).logged_changes()
  claim 0 <= result.free_steps <= @free_steps + 2 * (result.promoted + result.scanned_links)

  // It leaves garbage waiting only if it has used all of that budget.
  claim if @has_pending_frees() {
    result.free_steps == @free_steps + 2 * (result.promoted + result.scanned_links)
  }

  var report = Report { settled: @logged_changes() }

  @prefetch_previous_targets()

  // Increases come first, so that a count only reaches zero if it's going to stay there.
  @apply_increases(edit report)
  @discard_young()
  @apply_decreases()

  @free_dying(@freeing_budget(report), edit report)
  @collections += 1
  @stamp += 1
  report
}

// What the changed links and roots used to hold is scattered, and much of it is about to be freed.
// Fetching it all at once takes little longer than fetching one.
fn Heap.prefetch_previous_targets(self) {
  for change in @roots.changes.last_items(most_prefetched) {
    @prefetch_for_freeing(change.previous)
  }

  for change in @changed_links.last_items(most_prefetched) {
    @prefetch_for_freeing(change.previous)
  }
}

fn Heap.prefetch_for_freeing(self, object: Address) {
  if object == null { return }
  @memory.bytes.prefetch(offset(object))
  @memory.prefetch_tag(object)
  @prefetch_after(object)
}

fn Heap.apply_increases(edit self, edit report: Report) {
  var run = Span { start: null, end: null }
  for at in 0..@roots.changes.size {
    @settle_root(edit run, at)
    @scan_survivors(edit run, edit report)
  }

  for at in 0..@changed_links.size {
    @settle_link(edit run, at)
    @scan_survivors(edit run, edit report)
  }

  @free_space.give_back(edit @memory, run)
}

// This follows each change, so that an object's children are copied to just after it, where `link`
// prefetches them.
inline fn Heap.scan_survivors(edit self, edit run: Span, edit report: Report) {
  while @unscanned.pop() is some(survivor) {
    body = layout.body_of(@memory, survivor)
    shape = body.shape
    if shape.links > 0 { @memory.set_tag(survivor, linking) }
    for index in 0..shape.links { @count_link(edit run, survivor, body.link_offset(index)) }
    report.promoted += 1
    report.scanned_links += shape.links
    @old_objects += 1
    @old_bytes += shape.charged_words() * word_bytes
  }
}

fn Heap.settle_root(edit self, edit run: Span, at: Int) {
  change = @roots.changes[at]
  target = @evacuate(edit run, @roots.target_at(change.index))
  @roots.settle(change.index, target)
  if target == change.previous {
    @roots.forget_previous(at)
  } else if target != null {
    @increase(target, counts.roots)
  }
}

fn Heap.settle_link(edit self, edit run: Span, at: Int) {
  LinkChange { link, owner, previous } = @changed_links[at]

  // A link that was put back needs neither an increase nor a decrease.
  if layout.target_at(@memory, link) == previous {
    layout.set_target(edit @memory, link, previous)
    @changed_links[at].previous = null
  } else {
    @count_link(edit run, owner, link)
  }
}

// Points a link at its target's final address, and adds it to that object's count.
inline fn Heap.count_link(edit self, edit run: Span, owner: Address, link: Size) {
  target = @evacuate(edit run, layout.target_at(@memory, link))
  layout.set_target(edit @memory, link, target)
  if is_counted(owner, target) { @increase(target, counts.links) }
}

// An object's links to itself are left out, so that they can't keep it alive.
fn is_counted(owner: Address, target: Address) -> Bool { target != null and target != owner }

// Returns an object's final address. If it's in the nursery, the first call copies it out.
inline fn Heap.evacuate(edit self, edit run: Span, object: Address) -> Address {
  if object == null or object >= @old_space.start { return object }
  if layout.copy_of(@memory, object) is some(home) { return home }

  shape = layout.body_of(@memory, object).shape
  words = shape.stored_words()
  home = @free_space.pack(edit @memory, edit run, words) else panic("survivors' room is reserved")
  layout.copy_object(edit @memory, object, home, shape)
  layout.set_copy(edit @memory, object, home)
  home
}

// An object's first count is what makes it old, and then its own links have to be counted.
inline fn Heap.increase(edit self, object: Address, field: Field) {
  proved require field == counts.links or field == counts.roots

  if @counts.increase(edit @memory, object, field) { @unscanned.push(object) }
}

// Whatever is still young is garbage. Its links were never counted, so there's nothing to undo.
fn Heap.discard_young(edit self) {
  @nursery_next = nursery_start
  @zeroed_end = nursery_start

  @charged_in_place = 0
  while @young_in_place.pop() is some(span) {
    if not layout.is_old(@memory, span.start) { @free_space.give_back(edit @memory, span) }
  }
}

fn Heap.apply_decreases(edit self) {
  while @roots.pop_change() is some(change) {
    if change.previous != null { @decrease(change.previous, counts.roots) }
  }

  while @changed_links.pop() is some(change) {
    if is_counted(change.owner, change.previous) { @decrease(change.previous, counts.links) }
  }
}
