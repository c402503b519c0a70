// Finding room for an object that can't take `allocate`'s quick way. It goes in the nursery if it
// may, or else in the old space, after pending freeing if need be. Failing that, it's refused.

part of ulterior

fn Heap.allocate_slowly(edit self, shape: Shape) -> Address {
  claim if (old self).is_sound() and succeeds { @has_added(old self, result, shape) }
  claim if (old self).is_sound() and fails { @is_sound() and @keeps_live_objects(old self) }
  claim if charge_of(shape) > @old_space.words() {
    fails and identical(self, old self)
  } else {
    succeeds or not @has_pending_frees()
  }

  // No amount of freeing could make room for it.
  words = shape.charged_words()
  if words > @old_space.words() { fail refusal_of(shape.links, shape.bytes) }

  end = Int(@nursery_next) + words
  if words > max_small_words or end > @nursery_limit { return @allocate_in_place(shape) }

  if shape.stored_words() > @free_space.largest_assured() {
    if not @should_admit(shape) { return @allocate_in_place(shape) }
    @set_largest_in_nursery(shape.stored_words())
  }

  spec unzeroed = self
  zeroed_end = min(u32(end) + zeroing_words, @nursery_limit)
  layout.clear(edit @memory, @zeroed_end, zeroed_end)
  @zeroed_end = zeroed_end
  proof if (old self).is_sound() { @after_zeroing(unzeroed) }
  @bump_nursery(shape)
}

// An object that's too large to copy, or that the nursery can't take, starts in the old space. It's
// as young as any other, but if it survives, it stays where it is.
fn Heap.allocate_in_place(edit self, shape: Shape) -> Address {
  claim if (old self).is_sound() and succeeds { @has_added(old self, result, shape) }
  claim if (old self).is_sound() and fails { @is_sound() and @keeps_live_objects(old self) }
  claim if fails { not @has_pending_frees() }

  span = @make_room(shape)
  spec carved = self
  layout.clear(edit @memory, span.start, span.end)
  @young_in_place.push(span)
  @charged_in_place += shape.charged_words()
  @model = proof_only(@model.after_adding(span.start, shape, false))
  proof if (old self).is_sound() { @after_placing(carved, span, shape) }
  @update_nursery_limit()
  span.start
}

// Does as much of the pending freeing as it has to before it refuses. That can't affect a Ref,
// since it only frees what was already out of reach at the last collection.
fn Heap.make_room(edit self, shape: Shape) -> Span {
  // It frees a turn at a time, and only while the object doesn't fit.
  claim before Heap.free_dying(_, budget, _) {
    budget == old @free_steps and last Heap.carve_unreserved returned none
  }

  claim after Heap.free_dying returned _ { Heap.carve_unreserved called }
  claim never uses Heap.free_object except [Heap.free_dying]
  claim if fails { not @has_pending_frees() }
  claim if (old self).is_sound() { @keeps_live_objects(old self) }
  claim if (old self).is_sound() {
    if succeeds { @has_carved(result, shape) } else { @is_sound() }
  }

  var report = Report {}
  loop {
    invariant if (old self).is_sound() { @is_sound() and @keeps_live_objects(old self) }

    if @carve_unreserved(shape) is some(span) { return span }
    if not @has_pending_frees() {
      @ask_for_room()
      fail refusal_of(shape.links, shape.bytes)
    }

    @free_dying(@free_steps, edit report)
  }
}

// Takes words from the old space, unless the nursery's objects might need them.
fn Heap.carve_unreserved(edit self, shape: Shape) -> Span? {
  claim if (old self).is_sound() { @keeps_live_objects(old self) }
  claim if (old self).is_sound() {
    if result is some(span) { @has_carved(span, shape) } else { @is_sound() }
  }

  if shape.charged_words() + @nursery_used().words() > @uncharged_words() { return none }
  words = shape.stored_words()
  span = @free_space.carve(edit @memory, words, words) else {
    proof if (old self).is_sound() { @after_exchanging_runs(old self, no_run, no_run) }
    return none
  }

  proof if (old self).is_sound() { @after_exchanging_runs(old self, no_run, span) }
  if @free_space.assured_words() < @nursery_used().words() {
    @give_back(span)
    return none
  }

  span
}

inline fn Heap.give_back(edit self, run: Span) {
  claim if (old self).is_consistent(run) {
    @is_consistent(no_run)
      and @keeps_all_data(old self)
      and @free_space.assured_with(no_run) >= (old @free_space).assured_with(run)
  }

  @free_space.give_back(edit @memory, run)
  proof if (old self).is_consistent(run) { @after_exchanging_runs(old self, run, no_run) }
}

// How much of the capacity isn't charged to an object in the old space.
fn Heap.uncharged_words(self) -> Int {
  @old_space.words() - @old_bytes / word_bytes - @charged_in_place
}

// An allocation is being refused. Garbage may hold the room, and a heap that's full has neither the
// activity to make a collection due nor the growth to start a trace.
fn Heap.ask_for_room(edit self) {
  if @growth.percent is not none { @ask_for_trace() }
  @is_collection_asked = true
}

// Lengths that no Shape can hold are refused too, and their charge in bytes may not fit in an Int.
fn refusal_of(links: WantedLength, bytes: WantedLength) -> OutOfMemory {
  words = layout.charged_words_for(links, bytes)
  OutOfMemory { wanted_bytes: words.checked_mul(word_bytes) else Int.max_value() }
}
