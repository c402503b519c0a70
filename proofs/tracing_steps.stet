// Why the full trace marks exactly the live objects, and its sweep keeps a heap consistent.

part of ulterior

proof fn Heap.about_to_mark(self) {
  require @is_drained(), @trace.stage == :idle
  claim @model.is_readable(@memory) and @memory.tag_at(null) != linking
  claim every address: Address { @memory.tag_at(address) != marked }
  claim every index: Int { @model.is_live_or_null(@roots.held_at(index)) }
}

proof fn Model.stays_readable(self, memory: Memory, before: Memory) {
  require @is_readable(before), memory.has_same_bytes(before)
  claim @is_readable(memory)
}

// The live objects that aren't waiting for a mark.
spec fn Addresses.reached(self, memory: Memory) -> Addresses {
  opaque

  claim every address: Address {
    result.has(address) == (@has(address) and memory.tag_at(address) != linking)
  }

  Addresses { all: range_list(0, 1 << 32).map(at => @all[at] and memory.tag_at(at) != linking) }
}

// Changing only marks leaves the objects, and the allocator, as they were.
proof fn Heap.after_retagging(self, before: Heap, run: Span) {
  require before.is_stored(run), @memory.has_same_bytes(before.memory)
  require identical(self, Heap {
    ..before,
    memory: @memory,
    trace: @trace,
    is_trace_asked: @is_trace_asked,
    model: Model {
      ..before.model,
      phase: @model.phase,
      suspects: @model.suspects,
      spared: @model.spared,
    },
  })

  require every word: Int {
    @memory.tag_at(word) == before.memory.tag_at(word)
      or @memory.tag_at(word) >= linking and before.memory.tag_at(word) >= linking
  }

  require @model.is_tagged_in(@memory, @trace.unswept)
  claim @is_stored(run) and @has_same_live_objects(before) and @keeps_all_data(before)

  layout.same_bytes_read_same(@memory, before.memory, 0, 1 << 60)
  prove @model.is_written_in(@memory)
}

proof fn Heap.after_marking(self, before: Heap) {
  spec reached = @model.live.reached(@memory)

  require before.is_drained(),
    @trace.stage == :idle,
    before.model.is_marking(@memory, before.memory, [], [], [])
  require every index: Int { @memory.tag_at(@roots.held_at(index)) != linking }
  require identical(self, Heap {
    ..before,
    memory: @memory,
    model: Model { ..before.model, phase: :sweeping },
  })

  claim @is_sweeping() and @has_same_live_objects(before)
  claim every address: Address {
    if @model.is_doomed(address) { @model.at(address).done == 0 }
  }

  before.has_no_young()
  before.has_none_dying()
  prove every address: Address {
    @model.at(address).links.size == @model.at(address).shape.links
  }

  prove every address: Address {
    if reached.has(address) and @model.at(address).shape.links > 0 {
      @memory.tag_at(address) == marked
    }
  }

  prove every address: Address {
    every index, link in @model.at(address).links {
      if reached.has(address) { link.target == null or reached.has(link.target) }
    }
  } by {
    prove link.target == @model.at(address).target(index)
  }

  prove reached.is_closed(@model.objects, @roots) and reached.is_within(@model.live)
  prove @model.live.is_within(reached)
  @after_retagging(before, no_run)
  prove @model.has_orderly_objects(@old_space.start)
  prove @model.has_no_dangling_links(@roots)
  prove @model.agrees_with_log(@changed_links)
  prove @model.agrees_with_unscanned(@unscanned)
  prove @model.agrees_with_dying(@dying)
  prove @model.has_anchors(@roots, @changed_links)
  prove @model.agrees_with_trace(@trace, @roots)
  prove @counts_are_off_by(null, counts.links, 0)
}

proof fn Heap.has_none_dying(self) {
  require @is_idle(), @dying.is_empty()
  claim every address: Address { @model.at(address).age != :dying }
}

proof fn Heap.about_to_sweep(self) {
  require @is_sweeping()
  claim every address: Address {
    if @model.objects.has(address) { @old_space.start <= address < @free_space.tail.start }
  }

  claim every address: Address {
    if @model.live.has(address) or @model.is_doomed(address) { @model.objects.has(address) }
  }
}

proof fn Heap.tags_tell_doomed(self) {
  require @is_whole(no_run), @model.phase == :sweeping, @model.busy == null, @trace.stage == :idle
  claim every address: Address {
    (@memory.tag_at(address) == linking) == @model.is_doomed(address)
  }

  claim every address: Address {
    if @model.is_doomed(address) { address >= @old_space.start }
  }
}

proof fn Heap.about_to_read_garbage(self, garbage: Address) {
  require @is_sweeping(), @model.is_doomed(garbage)
  claim layout.has_shape(@memory, garbage, @model.at(garbage).shape)
    and @counts.holders(@memory, garbage) is not none
}

proof fn no_counted_link_is_none(objects: Objects, target: Address) {
  require every owner: Address { not objects.at(owner).counted.has(target) }
  claim objects.links_to(target) == 0
}

// Once the doomed objects have let go, nothing is counted for an object that isn't live.
proof fn Heap.garbage_is_unheld(self, garbage: Address) {
  require @is_sweeping(), @model.has_let_go_of_all(), not @model.is_live_or_null(garbage)
  claim @model.objects.links_to(garbage) == 0 and @roots.counted_for(garbage) == 0

  prove every owner: Address {
    every index, target in @model.at(owner).counted { target != garbage }
  } by {
    prove target == @model.at(owner).counted_at(owner, index)
  }

  no_counted_link_is_none(@model.objects, garbage)
}

proof fn Heap.after_uncounting(self, before: Heap, garbage: Address) {
  require before.is_sweeping(), before.model.is_doomed(garbage), before.model.has_let_go_of_all()
  require identical(self, Heap {
    ..before,
    counts: @counts,
    model: Model { ..before.model, blank: garbage },
  })

  require not @counts.has_entry(garbage), @counts.keeps_others(before.counts, garbage)
  claim @may_give_back(garbage)

  before.garbage_is_unheld(garbage)
  prove @model.is_written_in(@memory)
  prove @model.is_counted_in(@memory, @counts)
  prove @model.is_tagged_in(@memory, @trace.unswept)
  prove @model.has_orderly_objects(@old_space.start)
  prove @model.has_no_dangling_links(@roots)
  prove @model.agrees_with_log(@changed_links)
  prove @model.agrees_with_unscanned(@unscanned)
  prove @model.agrees_with_dying(@dying)
  prove @model.has_anchors(@roots, @changed_links)
  prove @model.agrees_with_trace(@trace, @roots)
  prove @counts_are_off_by(null, counts.links, 0)
}

proof fn Heap.after_unmarking(self, before: Heap, end: Address) {
  require before.is_sweeping(), every address: Address { not before.model.is_doomed(address) }
  require every address: Address {
    if before.model.live.has(address) { @old_space.start <= address < end }
  }

  require identical(self, Heap {
    ..before,
    memory: @memory,
    model: Model { ..before.model, phase: :serving },
  })

  require @memory.has_same_bytes(before.memory)
  require every word: Int {
    if before.memory.tag_at(word) != marked {
      @memory.tag_at(word) == before.memory.tag_at(word)
    } else {
      @memory.tag_at(word) == linking
        or @memory.tag_at(word) >= linking and not @old_space.start <= word < end
    }
  }

  claim @may_free() and @has_same_live_objects(before) and @holds_only_live_objects()

  before.has_none_dying()
  @after_retagging(before, no_run)
  prove @model.has_orderly_objects(@old_space.start)
  prove @model.has_no_dangling_links(@roots)
  prove @model.agrees_with_log(@changed_links)
  prove @model.agrees_with_unscanned(@unscanned)
  prove @model.agrees_with_dying(@dying)
  prove @model.has_anchors(@roots, @changed_links)
  prove @model.agrees_with_trace(@trace, @roots)
  prove @counts_are_off_by(null, counts.links, 0)
  prove every address: Address {
    if not @model.is_live_or_null(address) { not @model.objects.has(address) }
  } by {
    if not @model.is_live_or_null(address) { before.garbage_is_unheld(address) }
  }
}
