// A collection, which makes the young survivors old and brings the counts up to date. It starts
// from the logs of changed roots and links, and never looks through old objects.

part of heap

// Survivors are packed into runs of up to this many words. Longer runs would spread into untouched
// memory while holes go unused.
const run_words = 512

// How many words of allocation a logged change weighs as, in deciding when a collection is due.
const words_per_change = 4

// What a collection did.
pub data Report {
  // Young objects that became old, and how many links they have.
  promoted: Int = 0,
  scanned_links: Int = 0,

  // Roots, and links of old objects, that had been written. Each counts once.
  settled: Int = 0,

  // Old objects that were freed.
  freed: Int = 0,

  // The work of freeing by counts: one step for each object, and one for each of its links.
  free_steps: Int = 0,

  // This version has no paced trace, so it never takes any.
  trace_steps: Int = 0,
}

// Collects if enough has happened since the last collection. Call it often, wherever you have no
// Ref that you still need, such as between requests.
pub fn Heap.collect_if_due(edit self) -> ignorable Report? {
  if @is_due() { @collect() } else { none }
}

// Whether recent activity calls for a collection. A quarter of the nursery is kept back for what's
// allocated before the next chance to collect.
pub fn Heap.is_due(self) -> Bool {
  activity = @nursery_used().words() + @words_in_place + @logged_changes() * words_per_change
  activity * 4 > Int(@nursery_limit - nursery_start) * 3
}

fn Heap.logged_changes(self) -> Int { @roots.changes.size + @changed_links.size }

// Frees the young objects that nothing holds, and makes the rest old. It can't run out of memory.
// Objects may move, so every Ref expires. Keep a Root to find an object again.
pub fn Heap.collect(edit self) -> ignorable Report {
  var report = Report { settled: @logged_changes() }

  // Increases come first, so that a count only reaches zero if it's going to stay there.
  @apply_increases(edit report)
  @discard_young()
  @apply_decreases()

  @free_dying(@freeing_budget(report), edit report)
  @collections += 1
  report
}

fn Heap.apply_increases(edit self, edit report: Report) {
  var run = Span { start: null, end: null }
  for at in 0..@roots.changes.size { @settle_root(edit run, at) }
  for at in 0..@changed_links.size { @settle_link(edit run, at) }

  while @unscanned.pop() is some(survivor) {
    shape = layout.shape_of(@memory, survivor)
    for index in 0..shape.links { @count_link(edit run, survivor, index) }
    report.promoted += 1
    report.scanned_links += shape.links
    @old_objects += 1
    @old_bytes += shape.words() * word_bytes
  }

  @free_space.give_back(edit @memory, run)
}

fn Heap.settle_root(edit self, edit run: Span, at: Int) {
  change = @roots.changes[at]
  target = @evacuate(edit run, @roots.target_at(change.index))
  @roots.settle(change.index, target)
  if target == change.previous {
    @roots.changes[at].previous = null
  } else if target != null {
    @increase(target, layout.one_root)
  }
}

fn Heap.settle_link(edit self, edit run: Span, at: Int) {
  LinkChange { owner, index, previous } = @changed_links[at]

  // A link that was put back needs neither an increase nor a decrease. Since no link or root is
  // ever counted twice, even for a moment, a count can't outgrow its 32 bits.
  if layout.target_of(@memory, owner, index) == previous {
    layout.set_target(edit @memory, owner, index, previous)
    @changed_links[at].previous = null
  } else {
    @count_link(edit run, owner, index)
  }
}

// Points a link at its target's final address, and adds it to that object's count.
fn Heap.count_link(edit self, edit run: Span, owner: Address, index: u32) {
  target = @evacuate(edit run, layout.target_of(@memory, owner, index))
  layout.set_target(edit @memory, owner, index, target)
  if is_counted(owner, target) { @increase(target, layout.one_link) }
}

// An object's links to itself are left out, so that they can't keep it alive.
fn is_counted(owner: Address, target: Address) -> Bool { target != null and target != owner }

// Returns an object's final address. If it's in the nursery, the first call copies it out.
fn Heap.evacuate(edit self, edit run: Span, object: Address) -> Address {
  if object == null or object >= @old_space.start { return object }
  forwarded = layout.status_of(@memory, object)
  if forwarded != 0 { return u32(forwarded) }

  words = layout.shape_of(@memory, object).words()
  if run.words() < words {
    @free_space.give_back(edit @memory, run)
    run = @free_space.carve(edit @memory, words, run_words)
      else panic("survivors' room is reserved")
  }

  home = run.start
  run.start += u32(words)
  @memory.copy_items(offset(object), offset(home), words * word_bytes)
  layout.set_status(edit @memory, object, home)
  home
}

// An object's first count is what makes it old, and then its own links have to be counted.
fn Heap.increase(edit self, object: Address, amount: u64) {
  counts = layout.status_of(@memory, object)
  layout.set_status(edit @memory, object, counts + amount)
  if counts == 0 { @unscanned.push(object) }
}

// Whatever is still young is garbage. Its links were never counted, so there's nothing to undo.
fn Heap.discard_young(edit self) {
  @memory[offset(nursery_start)..offset(@nursery_next)].fill(0)
  @nursery_next = nursery_start

  @words_in_place = 0
  while @young_in_place.pop() is some(span) {
    if not layout.is_old(@memory, span.start) { @free_space.give_back(edit @memory, span) }
  }
}

fn Heap.apply_decreases(edit self) {
  while @roots.changes.pop() is some(change) {
    if change.previous != null { @decrease(change.previous, layout.one_root) }
  }

  while @changed_links.pop() is some(change) {
    if is_counted(change.owner, change.previous) { @decrease(change.previous, layout.one_link) }
  }
}
