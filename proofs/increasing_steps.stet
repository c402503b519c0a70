// Why each step that applies a collection's increases keeps a heap consistent, and loses nothing.

part of ulterior

proof fn following_is_transitive(last: View, middle: View, first: View) {
  about last.follows(middle), middle.follows(first)
  claim if last.follows(middle) and middle.follows(first) { last.follows(first) } by {
    prove every address: Address {
      last.objects.home_of(middle.objects.home_of(address)) == last.objects.home_of(address)
    }
  }
}

// A step that copies nothing only has to keep what each link and root will lead to.
proof fn Heap.follows_in_place(self, before: Heap) {
  spec objects = @model.objects

  require before.model.has_orderly_objects(@old_space.start),
    before.model.has_no_dangling_links(before.roots)
  require @model.live == before.model.live,
    @keeps_all_data(before),
    @roots.has_same_roots(before.roots)
  require every index: Int {
    objects.home_of(@roots.held_at(index)) == objects.home_of(before.roots.held_at(index))
  }

  require every address: Address {
    object = @model.at(address)
    was = before.model.at(address)
    object.shape == was.shape
      and object.home == was.home
      and objects.has(address) == (was.age != :absent)
      and objects.is_copied(address) == (was.age == :copied)
      and every index: Int {
        objects.home_of(object.target(index)) == objects.home_of(was.target(index))
      }
  }

  claim @view().follows(before.view())
}

proof fn Heap.after_starting(self, before: Heap) {
  require before.is_sound(),
    identical(self, Heap { ..before, model: Model { ..before.model, phase: :increasing } })
  claim @is_between_changes(no_run, 0, 0) and @view().follows(before.view())

  prove if @unscanned.size > 0 { @unscanned.count_of(@unscanned[0]) > 0 }
  prove @unscanned.is_empty()
  prove @model.is_written_in(@memory)
  prove @model.has_orderly_objects(@old_space.start)
  prove @model.has_no_dangling_links(@roots)
  prove @model.agrees_with_log(@changed_links)
  prove @model.agrees_with_trace(@trace, @roots)
  prove @model.agrees_with_unscanned(@unscanned)
  prove @counts_are_off_by(null, counts.links, 0)
}

// What the code finds when it reads an object of the nursery, and that there's room for it.
proof fn Heap.about_to_evacuate(self, run: Span, address: Address) {
  spec object = @model.at(address)

  require @is_increasing(run), @model.live.has(address), address < @old_space.start

  claim if object.age == :copied {
    layout.has_copy(@memory, address, object.home)
      and layout.status_at(@memory, address) != 0
      and @is_evacuated(object.home)
  } else {
    object.age == :young
      and layout.status_at(@memory, address) == 0
      and layout.has_shape(@memory, address, object.shape)
      and words_of(object.shape)
        <= min(@free_space.largest_assured(), @free_space.packable_with(run))
  }
}

// The allocator has set aside a home, which counts as the start of the run until it's filled.
proof fn Heap.after_packing(self, before: Heap, run_before: Span, run: Span, home: Address) {
  spec wider = Span { start: home, end: run.end }

  require before.is_stored(run_before), 0 < home < run.start
  require identical(self, Heap { ..before, memory: @memory, free_space: @free_space })
  require @free_space.is_sound(@memory),
    @free_space.has_lent(run),
    @free_space.tail.end == @old_space.end,
    @free_space.largest_assured() == before.free_space.largest_assured()
  require free_space.adds_no_marks(before.memory, @memory)
  require every word: Int {
    was_taken = before.free_space.is_taken(word, run_before)
    if home <= word < run.start {
      @free_space.is_taken(word, run) and not was_taken
    } else {
      @free_space.is_taken(word, run) == was_taken
        and (not was_taken or @memory.has_same_word(before.memory, word))
    }
  }

  claim @is_stored(wider) and @keeps_all_data(before) and run.start <= run.end

  prove @free_space.is_taken(home, run) and @free_space.is_taken(run.start - 1, run)
  @after_exchanging_runs(before, run_before, wider)
}

proof fn Heap.stores_copy(
  self,
  packed: Heap,
  filled: Memory,
  run: Span,
  address: Address,
  home: Address,
) {
  spec was = packed.model.at(address)
  spec wider = Span { start: home, end: run.end }

  require packed.is_stored(wider), run.start == home + words_of(was.shape), run.start <= run.end
  require packed.model.has_orderly_objects(@old_space.start),
    packed.model.is_increasing(),
    was.age == :young,
    address < @old_space.start
  require identical(self, Heap {
    ..packed,
    memory: @memory,
    model: packed.model.after_copying(address, home),
  })

  require layout.has_copied(filled, packed.memory, address, home, was.shape)
  require layout.only_wrote(@memory, filled, address * 8, address * 8 + 8),
    layout.has_copy(@memory, address, home)

  claim @is_stored(run) and not packed.model.objects.has(home) and home >= @old_space.start
  claim @data_of(home) == packed.data_of(address)
  claim every other: Address {
    if other != address and packed.model.objects.has(other) {
      @data_of(other) == packed.data_of(other)
    }
  }

  packed.run_is_vacant(wider, run.start)
  packed.owns_its_words(wider, address)
  writing_in_use(@free_space, filled, packed.memory, home, run.start)
  writing_in_use(@free_space, @memory, filled, address, address + 1)
  prove not packed.model.objects.has(home) and not packed.model.objects.has(null)
  prove was.holders.is_zero() and was.links.size == was.shape.links
  prove packed.counts.holders(packed.memory, address) == was.holders
  counts.what_holders_mean(@counts, packed.memory, address)
  prove every other: Address {
    if packed.model.objects.has(other) and other != address {
      packed.model.objects.end_of(other) <= address or address < other
    }
  }

  prove layout.has_shape(@memory, home, was.shape) and layout.status_at(@memory, home) == 0
  prove every index, link in was.links {
    layout.link_at(@memory, place_of(home, was.shape, index)) == link
  }

  prove not @counts.has_entry(home) and not @counts.has_entry(address)
  prove @counts.holders(@memory, home) == was.holders
  prove @free_space.has_lent(run)
  prove @memory.is_zeroed(@nursery_next, @zeroed_end)
  prove @model.objects.are_apart()
  prove @model.objects.are_in_bounds(@old_space, @nursery_next, @free_space.largest_assured())
  prove @model.objects.fill_taken_words(@free_space, @old_space.start, run)
  prove @model.is_written_in(@memory)
  prove @model.is_counted_in(@memory, @counts)
  prove @model.is_tagged_in(@memory, @trace.unswept)
}

proof fn Heap.after_copying(
  self,
  before: Heap,
  run_before: Span,
  run: Span,
  address: Address,
  home: Address,
) {
  spec was = before.model.at(address)

  require before.is_increasing(run_before),
    before.model.live.has(address),
    was.age == :young,
    address < @old_space.start
  require identical(self, Heap {
    ..before,
    memory: @memory,
    free_space: @free_space,
    model: before.model.after_copying(address, home),
  })

  require @is_stored(run), not before.model.objects.has(home), home >= @old_space.start
  require @free_space.packable_with(run)
    >= before.free_space.packable_with(run_before) - words_of(was.shape)
  require @data_of(home) == before.data_of(address)
  require every other: Address {
    if other != address and before.model.objects.has(other) {
      @data_of(other) == before.data_of(other)
    }
  }

  claim @is_consistent(run) and @model.is_increasing() and @view().follows(before.view())
  claim @can_pack_survivors(run)

  prove not before.model.live.has(home) and not before.model.objects.has(null)
  prove every target in was.counted { target == null }
  prove every target: Address { target == null or was.counted.count_of(target) == 0 }
  prove before.model.at(home).counted.size == 0
    and before.model.at(home).needs == 0
    and was.needs == words_of(was.shape)
  prove before.young_in_place.count(span => span.start == home) == 0
  prove @model.has_orderly_objects(@old_space.start)
  prove @model.has_no_dangling_links(@roots)
  prove @model.agrees_with_log(@changed_links)
  prove @model.agrees_with_unscanned(@unscanned)
  prove @model.agrees_with_dying(@dying)
  prove @model.agrees_with_young(@young_in_place, @old_space.start)
  prove @model.has_anchors(@roots, @changed_links)
  prove @model.agrees_with_trace(@trace, @roots)
  prove @counts_are_off_by(null, counts.links, 0)
  prove @has_room_for_survivors(run)
  prove @view().only_moved(before.view())
  prove @view().has_same_contents(before.view())
  prove @view().follows(before.view())
}

proof fn Heap.after_increasing(self, before: Heap, run: Span, object: Address, field: Field) {
  spec was = before.model.at(object)

  require before.may_increase(run, object, field)
  require identical(self, Heap {
    ..before,
    memory: @memory,
    counts: @counts,
    unscanned: @unscanned,
    model: @model,
  })

  require @model == before.model.after_increase(object, field)
  require layout.only_wrote_status(@memory, before.memory, object)
  require @counts.holders(@memory, object) == was.holders.plus(field, 1),
    @counts.keeps_others(before.counts, object)
  require @unscanned
    == if was.holders.is_zero() { before.unscanned + [object] } else { before.unscanned }

  claim @is_increasing(run) and @view().follows(before.view())

  prove was.age is :young | :promoted | :mature
  before.reads_as_modeled(object, run)
  before.owns_its_words(run, object)
  counts.what_holders_mean(before.counts, before.memory, object)
  writing_in_use(@free_space, @memory, before.memory, object, object + 1)
  prove @free_space.is_sound(@memory)
  prove @memory.is_zeroed(@nursery_next, @zeroed_end)
  prove @model.objects.are_apart()
  prove @model.objects.are_in_bounds(@old_space, @nursery_next, @free_space.largest_assured())
  prove @model.objects.fill_taken_words(@free_space, @old_space.start, run)
  prove @model.is_written_in(@memory)
  prove @model.is_counted_in(@memory, @counts)
  prove @model.is_tagged_in(@memory, @trace.unswept)
  prove @model.has_orderly_objects(@old_space.start)
  prove @model.has_no_dangling_links(@roots)
  prove @model.agrees_with_log(@changed_links)
  prove @model.agrees_with_unscanned(@unscanned)
  prove @model.agrees_with_dying(@dying)
  prove @model.agrees_with_young(@young_in_place, @old_space.start)
  prove @model.has_anchors(@roots, @changed_links)
  prove @model.agrees_with_trace(@trace, @roots)
  prove @counts_are_off_by(null, counts.links, 0)
  prove @keeps_all_data(before)
  @follows_in_place(before)
}

// The link whose turn it is has a live owner.
proof fn Heap.about_to_count(self, run: Span, owner: Address, link: Int) {
  require @is_whole(run), @model.is_increasing(), @may_count(owner, link)
  claim @model.live.has(owner) and @model.has_link(owner, link) and owner >= @old_space.start
  claim @model.at(owner).age == if @model.busy == null { :mature } else { :promoted }
  claim @model.link(owner, link).is_logged == (@model.busy == null)
  claim layout.link_at(@memory, link) == @model.link(owner, link)
    and @model.is_live_or_null(@model.link(owner, link).target)
}

proof fn Heap.after_counting(
  self,
  before: Heap,
  run: Span,
  owner: Address,
  link: Int,
  target: Address,
) {
  spec was = before.model.at(owner)
  spec index = before.model.index_of(owner, link)

  require before.is_consistent(run),
    before.model.is_increasing(),
    before.may_count(owner, link),
    before.model.is_live_or_null(target),
    not before.model.suspects.has(target)
  require before.model.objects.home_of(target)
    == before.model.objects.home_of(before.model.link(owner, link).target)
  require identical(self, Heap {
    ..before,
    memory: @memory,
    model: before.model.after_counting(owner, link, target),
  })

  require layout.only_wrote(@memory, before.memory, link, link + 4),
    layout.link_at(@memory, link) == Link { target }

  claim @is_whole(run) and @counts_are_off_by(target, counts.links, -Int(target != owner))
  claim @model.is_increasing() and @has_counted(before, owner) and @view().follows(before.view())

  before.about_to_count(run, owner, link)
  before.reads_as_modeled(owner, run)
  prove was.counted[index] == null and was.done >= 0
  @after_storing_link(before, run, owner, index)
  prove @model.has_orderly_objects(@old_space.start)
  prove @model.has_no_dangling_links(@roots)
  prove @model.agrees_with_log(@changed_links)
  prove @model.agrees_with_unscanned(@unscanned)
  prove @model.agrees_with_dying(@dying)
  prove @model.agrees_with_young(@young_in_place, @old_space.start)
  prove @model.has_anchors(@roots, @changed_links)
  prove @model.agrees_with_trace(@trace, @roots)
  prove @counts_are_off_by(target, counts.links, -Int(target != owner))
  @follows_in_place(before)
}

// A link that was put back keeps the count that it had.
proof fn Heap.after_canceling(self, before: Heap, run: Span, at: Int) {
  require 0 <= at < before.changed_links.size, at < before.model.settled
  require before.is_whole(run), before.model.is_increasing()
  require before.counts_are_off_by(
    before.changed_links[at].previous,
    counts.links,
    -Int(before.changed_links[at].previous != before.changed_links[at].owner),
  )
  require identical(self, Heap { ..before, changed_links: @changed_links })
  require @changed_links == before.changed_links.with_item_at(at, LinkChange {
    ..before.changed_links[at],
    previous: null,
  })

  claim @is_consistent(run)

  prove @model.agrees_with_log(@changed_links)
}

proof fn Heap.after_taking_survivor(self, before: Heap, run: Span, survivor: Address) {
  spec was = before.model.at(survivor)

  require before.is_increasing(run),
    before.model.busy == null,
    before.unscanned == @unscanned + [survivor]
  require identical(self, Heap {
    ..before,
    memory: @memory,
    unscanned: @unscanned,
    model: Model { ..before.model, busy: survivor },
  })

  require if was.shape.links > 0 {
    @memory.only_tagged(before.memory, survivor, @trace.tag_for(survivor))
  } else {
    identical(@memory, before.memory)
  }

  claim @is_increasing(run)
    and survivor != null
    and was.done == 0
    and @view().follows(before.view())

  before.about_to_scan(run, survivor)
  before.owns_its_words(run, survivor)
  if was.shape.links > 0 {
    after_tagging(@free_space, @memory, before.memory, survivor, @trace.tag_for(survivor))
  }

  prove @memory.is_zeroed(@nursery_next, @zeroed_end)
  prove @model.is_written_in(@memory)
  prove @model.is_counted_in(@memory, @counts)
  prove @model.is_tagged_in(@memory, @trace.unswept)
  prove @model.has_orderly_objects(@old_space.start)
  prove @model.has_no_dangling_links(@roots)
  prove @model.agrees_with_log(@changed_links)
  prove @model.agrees_with_unscanned(@unscanned)
  prove @model.agrees_with_dying(@dying)
  prove @model.agrees_with_young(@young_in_place, @old_space.start)
  prove @model.agrees_with_trace(@trace, @roots)
  prove @counts_are_off_by(null, counts.links, 0)
  @follows_in_place(before)
}

proof fn Heap.about_to_scan(self, run: Span, survivor: Address) {
  require @is_increasing(run), @unscanned.last() == survivor
  claim @model.at(survivor).age == :promoted
    and layout.has_shape(@memory, survivor, @model.at(survivor).shape)
}

proof fn Heap.after_scanning(self, before: Heap, run: Span) {
  spec was = before.model.at(before.model.busy)

  require before.is_increasing(run), before.model.busy != null, was.done == was.shape.links
  require identical(self, Heap {
    ..before,
    old_objects: @old_objects,
    old_bytes: @old_bytes,
    model: before.model.after_scanning(),
  })

  require @old_objects == before.old_objects + 1,
    @old_bytes == before.old_bytes + charge_of(was.shape) * 8

  claim @is_increasing(run) and @view().follows(before.view())

  prove not before.model.objects.has(null)
  prove @model.objects.are_apart()
  prove @model.objects.are_in_bounds(@old_space, @nursery_next, @free_space.largest_assured())
  prove @model.objects.fill_taken_words(@free_space, @old_space.start, run)
  prove @model.is_written_in(@memory)
  prove @model.is_counted_in(@memory, @counts)
  prove @model.is_tagged_in(@memory, @trace.unswept)
  prove @model.has_orderly_objects(@old_space.start)
  prove @model.has_no_dangling_links(@roots)
  prove @model.agrees_with_log(@changed_links)
  prove @model.agrees_with_unscanned(@unscanned)
  prove @model.agrees_with_dying(@dying)
  prove @model.agrees_with_young(@young_in_place, @old_space.start)
  prove @model.has_anchors(@roots, @changed_links)
  prove @model.agrees_with_trace(@trace, @roots)
  prove @counts_are_off_by(null, counts.links, 0)
  @follows_in_place(before)
}

// A root's slot has been settled, and if it held the same object before, so has its count.
proof fn Heap.after_settling_root(
  self,
  before: Heap,
  run: Span,
  index: Int,
  target: Address,
  lacking: Int,
) {
  require before.is_consistent(run),
    before.model.is_increasing(),
    before.model.is_live_or_null(target),
    not before.model.suspects.has(target)
  require before.model.objects.home_of(target)
    == before.model.objects.home_of(before.roots.held_at(index))
  require identical(self, Heap { ..before, roots: @roots }), @roots.has_same_roots(before.roots)
  require every other: Int {
    @roots.held_at(other) == if other == index { target } else { before.roots.held_at(other) }
  }

  require every other: Int {
    other == index or @roots.is_logged_at(other) == before.roots.is_logged_at(other)
  }

  require every object: Address {
    object == null
      or @roots.counted_for(object)
        == before.roots.counted_for(object) + if object == target { lacking } else { 0 }
  }

  claim @is_whole(run)
    and @counts_are_off_by(target, counts.roots, -lacking)
    and @view().follows(before.view())

  prove @model.has_no_dangling_links(@roots)
  prove @model.has_anchors(@roots, @changed_links)
  prove @model.agrees_with_trace(@trace, @roots)
}
