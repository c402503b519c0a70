// The nursery: which objects it takes, and how far it may fill. The old space always has room for
// all that's in it, so both depend on what the holes there are like.

part of ulterior

const nursery_start: Address = 1

// The nursery is zeroed this much at a time, just before it's used, and not in a pause.
const zeroing_words = 1024

inline fn Heap.bump_nursery(edit self, shape: Shape) -> Address {
  spec is_fair = (old self).is_sound()
    and words_of(shape) <= (old @free_space).largest_assured()
    and old @nursery_next + charge_of(shape) <= old @zeroed_end

  claim if is_fair { @has_added(old self, result, shape) }

  address = replace(edit @nursery_next, u32(Int(@nursery_next) + shape.charged_words()))
  @model = proof_only(@model.after_adding(address, shape, true))
  proof if is_fair { @after_bumping(old self, shape) }
  address
}

fn Heap.nursery_used(self) -> Span { Span { start: nursery_start, end: @nursery_next } }

// Whether the nursery should take an object that's larger than its others. From then on it could
// only rely on the holes that this one fits in.
fn Heap.should_admit(self, shape: Shape) -> Bool {
  used = @nursery_used().words()
  room = @free_space.assured_for(shape.stored_words())
  if room < used + shape.charged_words() { return false }
  if room >= @nursery_limit - nursery_start { return true }

  // It would shrink the nursery, which a rare one isn't worth while large holes can take it.
  is_rare = @young_in_place.size * max_small_words <= used
  charged = @charged_in_place + shape.charged_words()
  not is_rare or charged * 4 > @free_space.assured_in_large_chunks()
}

// Sets the size, in stored words, of the largest object that the nursery takes.
fn Heap.set_largest_in_nursery(edit self, largest: SmallWords) {
  spec used = old @nursery_next - nursery_start
  spec room = (old @free_space).assured_for(largest)
  spec is_fair = (old self).may_free()
    and (used == 0 or (old @free_space).largest_assured() <= largest and used <= room)

  claim @free_space.largest_assured() == largest
  claim @nursery_limit == min(@old_space.start, nursery_start + min(room, @uncharged()))
  claim @has_right_limit()
  claim if is_fair { @may_free() }

  @free_space.set_largest_assured(largest)
  @quick_body_bytes = quick_body_bytes_for(largest)
  proof if is_fair { @after_changing_largest(old self) }
  @update_nursery_limit()
}

fn quick_body_bytes_for(largest: SmallWords) -> Int {
  min(
    layout.body_bytes_within(u32(largest)),
    max_small_words * word_bytes - layout.charged_header_bytes,
  )
}

// An empty nursery takes every small object if large holes have room for all of it. Otherwise it
// starts with the smallest, which any hole fits, and admits larger ones as they come.
fn Heap.starting_largest(self) -> SmallWords {
  is_roomy = @free_space.assured_in_large_chunks() >= @old_space.start - nursery_start
  if is_roomy { max_small_words } else { 2 }
}

fn Heap.update_nursery_limit(edit self) {
  claim @nursery_limit == min(@old_space.start, nursery_start + @room_for_nursery())
  claim @zeroed_end == min(old @zeroed_end, @nursery_limit)
  claim if (old self).is_idle() { @is_idle() }

  room = min(@free_space.assured_words(), @uncharged_words())
  @nursery_limit = min(@old_space.start, nursery_start + u32(room))
  @zeroed_end = min(@zeroed_end, @nursery_limit)
}
