// Why the rest of a collection keeps a heap consistent: what it discards, and what it lets go of,
// can't be reached.

part of ulterior

proof fn reachable_is_least(objects: Objects, roots: RootTable) {
  spec reachable = objects.reachable(roots)

  claim every set: Addresses {
    if set.is_closed(objects, roots) { reachable.is_within(set) }
  }

  claim reachable.is_closed(objects, roots)
}

spec fn Objects.mature(self) -> Addresses {
  opaque

  claim every address: Address { result.has(address) == (@at(address).age == :mature) }

  Addresses { all: @all.map(object => object.age == :mature) }
}

// Whatever a counted link leads to has a count, and so is old.
proof fn Heap.counted_is_mature(self, owner: Address, index: Int) {
  spec target = @model.at(owner).counted.get(index) else null

  require @is_consistent(no_run), @model.phase != :sweeping

  claim target == null or @model.at(target).age is :promoted | :mature

  a_counted_link_counts(@model.objects, owner, target)
}

// Once every change is settled, the roots lead only to objects that are live and mature.
proof fn Heap.only_mature_is_reachable(self) {
  spec reachable = @model.objects.reachable(@roots)

  require @has_increased()

  claim @roots.has_nothing_logged() and reachable.is_closed(@model.objects, @roots)
  claim every address: Address { @model.at(address).age != :promoted }
  claim every address: Address {
    if reachable.has(address) {
      @model.live.has(address) and @model.at(address).age == :mature
    }
  }

  claim every address: Address {
    every link in @model.at(address).links { not link.is_logged }
  }

  reachable_is_least(@model.objects, @roots)
  prove @roots.has_nothing_logged()
  prove every address: Address { @model.at(address).age != :promoted }
  prove every address: Address {
    every link in @model.at(address).links { not link.is_logged }
  }

  prove every index: Int {
    @roots.held_at(index) == null or @model.at(@roots.held_at(index)).age == :mature
  } by {
    roots.a_settled_root_counts(@roots, index)
  }

  prove every address: Address {
    every index, link in @model.at(address).links {
      if @model.at(address).age == :mature {
        link.target == null or @model.at(link.target).age == :mature
      }
    }
  } by {
    @counted_is_mature(address, index)
  }

  prove @model.objects.mature().is_closed(@model.objects, @roots)
  prove @model.live.is_closed(@model.objects, @roots)
}

// Taking an object with no anchor out of the live set would leave a smaller one that's closed.
proof fn Heap.traced_has_anchors(self, address: Address) {
  spec rest = @model.live.with_member(address, false)

  require @model.is_traced(@roots),
    @model.has_no_dangling_links(@roots),
    @model.has_orderly_objects(@old_space.start)
  require @roots.has_nothing_logged(), @model.live.has(address), address != null
  require every owner: Address {
    if @model.live.has(owner) {
      @model.at(owner).age == :mature
        and every link in @model.at(owner).links { not link.is_logged }
    }
  }

  claim @roots.settled_for(address) > 0 or any owner: Address {
    @model.live.has(owner) and @model.at(owner).counted.has(address)
  }

  if @roots.settled_for(address) <= 0 and every owner: Address {
    not @model.live.has(owner) or not @model.at(owner).counted.has(address)
  } {
    prove rest.is_within(@model.live) and rest.is_closed(@model.objects, @roots)
  }
}

// The nursery has nothing that's counted, or that counts.
proof fn emptying_keeps_totals(objects: Objects, old_start: Address) {
  spec rest = objects.without_nursery(old_start)

  require every address: Address {
    object = objects.at(address)
    if address < old_start {
      not object.is_old() and object.counted.all(target => target == null)
    } else {
      object.needs == 0
    }
  }

  claim every target: Address {
    target == null or rest.links_to(target) == objects.links_to(target)
  }

  claim rest.needs() == 0
    and rest.old_count() == objects.old_count()
    and rest.old_words() == objects.old_words()
  claim rest.charged_words() <= objects.charged_words()

  prove every at in 0..1 << 32 {
    objects.all[at] == objects.at(u32(at)) and rest.all[at] == rest.at(u32(at))
  }

  prove every at in 0..1 << 32 {
    rest.all[at] == if at < old_start { Object {} } else { objects.all[at] }
  }
}

proof fn Heap.after_emptying_nursery(self, before: Heap) {
  require before.has_increased()
  require identical(self, Heap {
    ..before,
    nursery_next: nursery_start,
    zeroed_end: nursery_start,
    charged_in_place: 0,
    model: before.model.after_emptying_nursery(@roots, @old_space.start),
    moves: before.model.objects,
  })

  claim @is_settling(:discarding) and @model.is_traced(@roots) and @has_part_of(before)

  before.only_mature_is_reachable()
  reachable_is_least(before.model.objects, @roots)
  emptying_keeps_totals(before.model.objects, @old_space.start)
  prove every address: Address {
    if @model.live.has(address) {
      address >= @old_space.start and @model.at(address) == before.model.at(address)
    }
  }

  prove every set: Addresses {
    if set.is_within(@model.live) and set.is_closed(@model.objects, @roots) {
      set.is_closed(before.model.objects, @roots)
    }
  }

  prove every address: Address {
    if address < @old_space.start { not @counts.has_entry(address) }
  } by {
    counts.what_holders_mean(@counts, @memory, address)
  }

  prove @model.objects.are_apart()
  prove @model.objects.are_in_bounds(@old_space, @nursery_next, @free_space.largest_assured())
  prove @model.objects.fill_taken_words(@free_space, @old_space.start, no_run)
  prove @model.is_written_in(@memory)
  prove @model.is_counted_in(@memory, @counts)
  prove @model.is_tagged_in(@memory, @trace.unswept)
  prove @model.has_orderly_objects(@old_space.start)
  prove @model.agrees_with_dying(@dying)
  prove @model.agrees_with_young(@young_in_place, @old_space.start)
  prove @counts_are_off_by(null, counts.links, 0)
  prove every address: Address {
    if @model.live.has(address) {
      @roots.settled_for(address) > 0 or any owner: Address {
        @model.live.has(owner) and @model.at(owner).counted.has(address)
      }
    }
  } by {
    if @model.live.has(address) { @traced_has_anchors(address) }
  }

  prove @model.has_anchors(@roots, @changed_links)
  prove @model.agrees_with_trace(@trace, @roots)
}

// What the code finds when it looks at an object that started in the old space.
proof fn Heap.about_to_discard(self, span: Span) {
  spec object = @model.at(span.start)

  require @is_settling(:discarding), @young_in_place.last() == span

  claim object.age is :young | :mature
    and (layout.status_at(@memory, span.start) == 0) == (object.age == :young)
}

proof fn Heap.after_discarding(self, before: Heap, run: Span) {
  spec address = run.start
  spec was = before.model.at(address)

  require before.is_settling(:discarding), before.young_in_place == @young_in_place + [run]
  require was.age == :young, not before.model.live.has(address)
  require identical(self, Heap {
    ..before,
    young_in_place: @young_in_place,
    model: before.model.with_object(address, Object {}),
  })

  claim @is_consistent(run) and @has_same_live_objects(before)

  prove before.young_in_place[@young_in_place.size] == run
  prove address >= @old_space.start and run.end == address + words_of(was.shape) and was.needs == 0
  prove every target in was.counted { target == null }
  prove every target: Address { target == null or was.counted.count_of(target) == 0 }
  prove @young_in_place.count(span => span.start == address) == 0
  before.owns_its_words(no_run, address)
  prove @model.objects.are_apart()
  prove @model.objects.are_in_bounds(@old_space, @nursery_next, @free_space.largest_assured())
  prove @model.objects.fill_taken_words(@free_space, @old_space.start, run)
  prove @model.is_written_in(@memory)
  prove @model.is_counted_in(@memory, @counts)
  prove @model.is_tagged_in(@memory, @trace.unswept)
  prove @model.has_orderly_objects(@old_space.start)
  prove @model.has_no_dangling_links(@roots)
  prove @model.agrees_with_log(@changed_links)
  prove @model.agrees_with_dying(@dying)
  prove @model.agrees_with_young(@young_in_place, @old_space.start)
  prove @model.has_anchors(@roots, @changed_links)
  prove @model.agrees_with_trace(@trace, @roots)
  prove @counts_are_off_by(null, counts.links, 0)
}

// With no young objects, all that's charged is old.
proof fn only_old_is_charged(objects: Objects) {
  require every address: Address {
    objects.at(address).age is :absent | :mature | :dying and objects.at(address).needs == 0
  }

  claim objects.charged_words() == objects.old_words() and objects.needs() == 0
}

proof fn Heap.has_no_young(self) {
  require @is_whole(no_run),
    @model.phase != :increasing,
    @young_in_place.is_empty(),
    @nursery_next == nursery_start
  claim every address: Address {
    @model.at(address).age is :absent | :mature | :dying and @model.at(address).needs == 0
  }
}

proof fn Heap.after_all_discarded(self, before: Heap) {
  require before.is_settling(:discarding), @young_in_place.is_empty()
  require identical(self, Heap { ..before, model: Model { ..before.model, phase: :decreasing } })
  claim @is_consistent(no_run)

  before.has_no_young()
  only_old_is_charged(@model.objects)
  prove @model.is_written_in(@memory)
  prove @model.is_tagged_in(@memory, @trace.unswept)
  prove @model.has_orderly_objects(@old_space.start)
  prove @model.has_no_dangling_links(@roots)
  prove @model.agrees_with_log(@changed_links)
  prove @model.has_anchors(@roots, @changed_links)
  prove @model.agrees_with_trace(@trace, @roots)
  prove @counts_are_off_by(null, counts.links, 0)
}

// A change has left one of the logs, so the count of what it used to hold is one too many.
proof fn Heap.after_unlogging(self, before: Heap, object: Address, field: Field, excess: Int) {
  require before.is_settling(:decreasing)
  require identical(self, Heap { ..before, roots: @roots, changed_links: @changed_links })
  require @roots.holds_the_same(before.roots), @changed_links.size <= before.changed_links.size
  require every address: Address {
    lost = if address == object { excess } else { 0 }
    address == null
      or @roots.settled_for(address) == before.roots.settled_for(address)
        and @roots.counted_for(address)
          == before.roots.counted_for(address) - (if field == counts.roots { lost } else { 0 })
        and logged_for(@changed_links, address)
          == logged_for(before.changed_links, address)
            - if field == counts.links { lost } else { 0 }
  }

  claim @is_whole(no_run) and @counts_are_off_by(object, field, excess)
  claim if object == null or excess == 0 { @is_consistent(no_run) }

  prove @model.agrees_with_log(@changed_links)
  prove @model.agrees_with_trace(@trace, @roots)
}

proof fn Heap.after_all_decreased(self, before: Heap) {
  require before.is_settling(:decreasing), @changed_links.is_empty(), @roots.changes.is_empty()
  require identical(self, Heap {
    ..before,
    model: Model { ..before.model, phase: :serving, settled: 0 },
  })

  claim @may_free() and @roots.is_logged_from(0)

  prove @model.is_written_in(@memory)
  prove @model.is_tagged_in(@memory, @trace.unswept)
  prove @model.has_orderly_objects(@old_space.start)
  prove @model.has_no_dangling_links(@roots)
  prove @model.agrees_with_log(@changed_links)
  prove @model.has_anchors(@roots, @changed_links)
  prove @model.agrees_with_trace(@trace, @roots)
  prove @counts_are_off_by(null, counts.links, 0)
}

// All that's live once the nursery is empty was in its final place, and linked to final places.
proof fn Heap.after_moving(self, increased: Heap, before: Heap) {
  require before.is_sound(), increased.has_increased(), increased.view().follows(before.view())
  require @has_part_of(increased),
    @moves == increased.model.objects,
    @roots.holds_the_same(increased.roots)
  require @model.has_no_dangling_links(@roots)
  claim @has_same_graph(before)

  unfold increased.view().follows(before.view())
  prove not @moves.has(null) and not before.model.live.has(null)
  prove every address: Address { not before.model.objects.is_copied(address) }
  prove every address: Address {
    if @model.is_live_or_null(address) { @moved(address) == address }
  }

  prove every address: Address {
    if @moves.is_copied(address) { @moved(address) != null }
  }
}

// Freeing what isn't live changes nothing that the program can see.
proof fn Heap.keeps_graph(self, middle: Heap, before: Heap) {
  require middle.has_same_graph(before), middle.model.is_traced(middle.roots)
  require @has_same_live_objects(middle),
    @roots.holds_the_same(middle.roots),
    @moves == middle.moves
  claim @has_same_graph(before) and @model.is_traced(@roots)
}

proof fn Heap.stays_traced(self, before: Heap) {
  require before.model.is_traced(before.roots),
    @has_same_live_objects(before),
    @roots.holds_the_same(before.roots)
  claim @model.is_traced(@roots)
}

proof fn Heap.counts_every_link(self, target: Address) {
  spec objects = @model.objects
  spec others = objects.with_object(target, Object {})

  require @is_drained(), target != null

  claim objects.links_to(target) == @links_from_others(target)

  @has_no_young()
  @has_none_dying()
  prove every owner: Address {
    every link in objects.at(owner).links { not link.is_logged }
  }

  prove every owner: Address {
    others.at(owner).counted.count_of(target) == others.at(owner).links_to(target)
  } by {
    if owner != target { counts_each_link(objects.at(owner), owner, target) }
  }

  prove every at in 0..1 << 32 { others.all[at] == others.at(u32(at)) }
  prove others.links_to(target) == others.all.sum(owner => owner.links_to(target))
  prove others.all == objects.all.with_item_at(target, Object {})
    and objects.all[target] == objects.at(target)
  prove every each in objects.at(target).counted { each != target }
}

proof fn counts_each_link(object: Object, owner: Address, target: Address) {
  require object.age is :absent | :mature, object.done == 0, owner != target, target != null
  require object.counted.size == object.links.size, object.age == :mature or object.links.is_empty()
  require every index, link in object.links {
    not link.is_logged and object.counted[index] == object.counted_at(owner, index)
  }

  claim object.counted.count_of(target) == object.links_to(target)
}
