// Why a write to one object, or a call of the allocator, leaves the other objects as they were.

part of ulterior

// The allocator leaves the objects and the nursery alone, since it leaves their words alone.
proof fn taken_words_are_spared(heap: Heap, before: Memory, run: Span) {
  spec objects = heap.model.objects

  require objects.fill_taken_words(heap.free_space, heap.old_space.start, run)
  require every word: Int {
    if heap.free_space.is_taken(word, run) {
      heap.memory.low_at(word) == before.low_at(word)
        and heap.memory.high_at(word) == before.high_at(word)
    }
  }

  claim every address: Address {
    if objects.has(address) {
      layout.reads_same_in(heap.memory, before, address * 8, objects.end_of(address) * 8)
    }
  } by {
    words_are_spared(heap.memory, before, address, objects.end_of(address))
  }

  claim every at in 0..heap.old_space.start * 8 {
    heap.memory.byte_at(at) == before.byte_at(at)
  } by {
    memories.halves_are_bytes(heap.memory, before, at / 8)
  }
}

proof fn words_are_spared(memory: Memory, before: Memory, start: Int, end: Int) {
  require 0 <= start, end <= 1 << 40
  claim if every word in start..end {
    memory.low_at(word) == before.low_at(word) and memory.high_at(word) == before.high_at(word)
  } {
    layout.reads_same_in(memory, before, start * 8, end * 8)
  } by {
    prove every at in start * 8..end * 8 { memory.byte_at(at) == before.byte_at(at) }
  }
}

// A write to words that are in use leaves the allocator sound.
proof fn writing_in_use(space: FreeSpace, memory: Memory, before: Memory, start: Int, end: Int) {
  claim if space.is_sound(before)
      and memory.differs_only_in(before, start * 8, end * 8)
      and every word in start..end { space.is_used(word) } {
    space.is_sound(memory)
  } by {
    free_space.stays_sound(space, before, memory)
  }
}

proof fn a_counted_link_counts(objects: Objects, owner: Address, target: Address) {
  claim objects.links_to(target) >= objects.at(owner).counted.count_of(target)
}

// An object's words are its own.
proof fn Heap.owns_its_words(self, run: Span, object: Address) {
  spec end = @model.objects.end_of(object)

  require @is_stored(run), @model.objects.has(object)

  claim object != null and end <= @old_space.end and end <= @free_space.tail.start
  claim every word in Int(object)..end { @free_space.is_taken(word, run) }
  claim @free_space.is_taken(object, run)
}

// The allocator has exchanged one run for another.
proof fn Heap.after_exchanging_runs(self, before: Heap, run_before: Span, run: Span) {
  require before.is_stored(run_before)
  require identical(self, Heap { ..before, memory: @memory, free_space: @free_space })
  require @free_space.is_sound(@memory),
    @free_space.has_lent(run),
    @free_space.tail.end == @old_space.end,
    @free_space.largest_assured() == before.free_space.largest_assured()
  require run.start == run.end or run.start >= @old_space.start
  require free_space.adds_no_marks(before.memory, @memory)
  require every word: Int {
    @free_space.is_taken(word, run) == before.free_space.is_taken(word, run_before)
      and (not @free_space.is_taken(word, run) or @memory.has_same_word(before.memory, word))
  }

  claim @is_stored(run) and @keeps_all_data(before)

  taken_words_are_spared(self, before.memory, run)

  prove @model.is_written_in(@memory)
  prove @model.is_counted_in(@memory, @counts)
}

proof fn after_tagging(space: FreeSpace, memory: Memory, before: Memory, word: Int, tag: u64) {
  require space.is_sound(before),
    space.is_used(word),
    memory.only_tagged(before, word, tag),
    tag != memories.free_edge
  claim space.is_sound(memory) and layout.reads_same_in(memory, before, 0, 1 << 60)
}

// No object has any of a run's words, from its start up to `end`.
proof fn Heap.run_is_vacant(self, run: Span, end: Int) {
  require @is_stored(run), run.start < end <= run.end
  claim @old_space.start <= run.start and end <= @old_space.end
  claim every address: Address {
    if @model.objects.has(address) {
      @model.objects.end_of(address) <= run.start or address >= end
    }
  }
}

// What the code finds when it reads an object.
proof fn Heap.reads_as_modeled(self, address: Address, run: Span) {
  spec object = @model.at(address)

  require @is_whole(run),
    @model.live.has(address) or object.is_old(),
    object.age != :copied,
    address != @model.blank

  claim address != null and layout.has_shape(@memory, address, object.shape)
  claim object.links.size == object.shape.links and object.counted.size == object.shape.links
  claim every index, link in object.links {
    layout.link_at(@memory, place_of(address, object.shape, index)) == link
  }

  claim @counts.holders(@memory, address) == object.holders
  claim (layout.status_at(@memory, address) == 0) == (object.age is :young | :dying)
  claim if address < @old_space.start { object.age == :young }
  claim if @model.phase != :increasing and @model.live.has(address) {
    object.age is :young | :mature
  }

  claim if @model.live.has(address) {
    every link in object.links { @model.is_live_or_null(link.target) }
  }
}

proof fn Heap.fits_in_link(self, address: Address, run: Span) {
  require @is_whole(run), @model.is_live_or_null(address)
  claim layout.fits_in_link(address) and not @model.live.has(null)
}

// One link has been written, as the model says, and perhaps its owner has got further.
proof fn Heap.after_storing_link(self, before: Heap, run: Span, owner: Address, index: Int) {
  spec was = before.model.at(owner)
  spec object = @model.at(owner)
  spec link = place_of(owner, was.shape, index)

  require before.is_stored(run),
    was.age is :young | :promoted | :mature,
    0 <= index < was.shape.links,
    was.links.size == was.shape.links
  require identical(self, Heap {
    ..before,
    memory: @memory,
    changed_links: @changed_links,
    trace: Trace { ..before.trace, links_cut: @trace.links_cut },
    model: Model { ..before.model.with_object(owner, object), settled: @model.settled },
  })

  require object == Object {
    ..was.with_link(index, layout.link_at(@memory, link)),
    counted: object.counted,
    done: object.done,
  }

  require layout.only_wrote(@memory, before.memory, link, link + 4)

  claim @is_stored(run) and @keeps_all_data(before)

  before.owns_its_words(run, owner)
  writing_in_use(@free_space, @memory, before.memory, owner, owner + words_of(was.shape))
  prove every other: Address {
    if @model.objects.has(other) and other != owner {
      @model.objects.end_of(other) * 8 <= link or link + 4 <= other * 8
    }
  }

  prove @model.objects.are_apart()
  prove @model.objects.are_in_bounds(@old_space, @nursery_next, @free_space.largest_assured())
  prove @model.objects.fill_taken_words(@free_space, @old_space.start, run)
  prove @model.is_written_in(@memory)
  prove @model.is_counted_in(@memory, @counts)
  prove @model.is_tagged_in(@memory, @trace.unswept)
}
