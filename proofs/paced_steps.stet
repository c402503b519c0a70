// Why each step of the paced trace keeps a heap consistent, and why it only cuts garbage's links.

part of ulterior

proof fn Heap.tags_tell_suspects(self, run: Span, address: Address) {
  require @may_shade(run)
  claim @model.suspects.has(address)
    == (@trace.covers(address) and @memory.tag_at(address) == linking)
  claim if @model.suspects.has(address) { @model.at(address).is_old() }
}

proof fn Heap.live_is_spared(self, run: Span) {
  require @is_whole(run)
  claim every address: Address {
    if @model.is_live_or_null(address) { not @model.is_condemned(address) }
  }

  claim every index: Int { not @model.is_condemned(@roots.held_at(index)) }
}

proof fn Heap.after_beginning_trace(self, before: Heap) {
  require before.may_trace(), before.trace.stage == :idle, @trace.stage == :marking
  require identical(self, Heap {
    ..before,
    is_trace_asked: @is_trace_asked,
    trace: @trace,
    model: before.model.after_beginning_trace(),
  })

  require @trace.links_cut == 0
  require @trace.unswept == Span { start: @old_space.start, end: @free_space.tail.start }
  require every index: Int {
    0 <= index < @trace.roots_left or @roots.held_at(index) == null
  }

  claim @has_begun_or_traced(before, true)

  before.has_no_young()
  prove every address: Address {
    if @model.suspects.has(address) { @model.at(address).is_old() and @trace.covers(address) }
  } by {
    before.owns_its_words(no_run, address)
  }

  prove not @model.objects.has(null) and not @model.suspects.has(null)
  @after_retagging(before, no_run)
  prove @model.has_orderly_objects(@old_space.start)
  prove @model.has_no_dangling_links(@roots)
  prove @model.agrees_with_log(@changed_links)
  prove @model.agrees_with_unscanned(@unscanned)
  prove @model.agrees_with_dying(@dying)
  prove @model.agrees_with_young(@young_in_place, @old_space.start)
  prove @model.has_anchors(@roots, @changed_links)
  prove @counts_are_off_by(null, counts.links, 0)
  prove @model.will_cut_condemned(@trace)
  prove @model.has_fair_suspects(@trace)
  prove @model.will_scan_links(@trace)
}

proof fn Heap.after_shading(self, before: Heap, run: Span, object: Address) {
  spec entry = Unscanned { owner: object, first_link: 0 }

  require before.may_shade(run),
    before.model.suspects.has(object),
    not before.model.is_condemned(object)
  require identical(self, Heap {
    ..before,
    memory: @memory,
    trace: Trace { ..before.trace, unscanned: @trace.unscanned },
    model: before.model.after_clearing(object),
  })

  require @memory.only_tagged(before.memory, object, marked)
  require @trace.unscanned.items() == before.trace.unscanned.items() + [entry]

  claim @is_consistent(run) and @keeps_all_data(before)

  before.tags_tell_suspects(run, object)
  prove every owner: Address {
    every index: Int {
      if before.trace.will_scan(owner, index) or owner == object and index >= 0 {
        @trace.will_scan(owner, index)
      }
    }
  } by {
    prove @trace.unscanned.items()[before.trace.unscanned.items().size] == entry
  }

  prove @model.is_tagged_in(@memory, @trace.unswept)
  @after_retagging(before, run)
  prove @model.has_orderly_objects(@old_space.start)
  prove @model.has_no_dangling_links(@roots)
  prove @model.agrees_with_log(@changed_links)
  prove @model.agrees_with_unscanned(@unscanned)
  prove @model.agrees_with_dying(@dying)
  prove @model.agrees_with_young(@young_in_place, @old_space.start)
  prove @model.has_anchors(@roots, @changed_links)
  prove @counts_are_off_by(null, counts.links, 0)
  prove @model.will_cut_condemned(@trace)
  prove @model.has_fair_suspects(@trace)
  prove @model.will_scan_roots(@trace, @roots)
  prove @model.will_scan_links(@trace)
}

// Only the roots and the stack have been worked on, and no work that's needed has been dropped.
proof fn Heap.after_changing_work(self, before: Heap) {
  require before.may_trace(), identical(self, Heap { ..before, trace: @trace })
  require @trace.stage == before.trace.stage, @trace.unswept == before.trace.unswept
  require @trace.links_cut == before.trace.links_cut
  require @model.will_scan_roots(@trace, @roots), @model.will_scan_links(@trace)
  claim @has_traced(before)
}

proof fn Heap.after_popping(self, before: Heap, next: Unscanned) {
  require before.may_trace(), before.trace.scanning == no_entry
  require identical(self, Heap {
    ..before,
    trace: Trace { ..before.trace, unscanned: @trace.unscanned, scanning: next },
  })

  require before.trace.unscanned.items() == @trace.unscanned.items() + [next]

  claim @has_traced(before)

  prove every owner: Address {
    every index: Int {
      if owner != null and before.trace.will_scan(owner, index) { @trace.will_scan(owner, index) }
    }
  }

  @after_changing_work(before)
}

proof fn Heap.after_putting_entry_back(self, before: Heap) {
  require before.may_trace(), before.trace.unscanned.items().is_prefix_of(@trace.unscanned.items())
  require identical(self, Heap {
    ..before,
    trace: Trace { ..before.trace, unscanned: @trace.unscanned },
  })

  claim @has_traced(before)

  prove every owner: Address {
    every index: Int {
      if before.trace.will_scan(owner, index) { @trace.will_scan(owner, index) }
    }
  }

  @after_changing_work(before)
}

proof fn Heap.after_dropping_entry(self, before: Heap) {
  require before.may_trace(), before.is_done_with(before.trace.scanning)
  require identical(self, Heap { ..before, trace: Trace { ..before.trace, scanning: no_entry } })
  claim @has_traced(before)

  prove @model.will_scan_links(@trace)

  @after_changing_work(before)
}

proof fn Heap.after_scanning_root(self, before: Heap) {
  require before.is_consistent(no_run), not @model.suspects.has(@roots.held_at(@trace.roots_left))
  require identical(self, Heap {
    ..before,
    trace: Trace { ..before.trace, roots_left: @trace.roots_left },
  })

  require @trace.roots_left == before.trace.roots_left - 1

  claim @is_consistent(no_run)

  prove every owner: Address {
    every index: Int {
      @trace.will_scan(owner, index) == before.trace.will_scan(owner, index)
    }
  }

  prove @model.will_scan_links(@trace)
}

// What the code finds when it looks at an object that was on the stack.
proof fn Heap.about_to_scan_entry(self, owner: Address) {
  spec object = @model.at(owner)

  require @may_trace()

  claim object.counted.size == object.shape.links
  claim every index, target in object.counted { target == null or target == object.target(index) }
  claim not @model.suspects.has(null)
  claim if object.age == :mature and not @model.suspects.has(owner) {
    every link in object.links { not @model.is_condemned(link.target) }
  }

  claim if @model.live.has(owner) { object.age == :mature }
  claim (@memory.tag_at(owner) == marked)
    == (object.is_old()
      and object.shape.links > 0
      and @trace.covers(owner)
      and not @model.suspects.has(owner))
  claim if object.is_old() {
    layout.has_shape(@memory, owner, object.shape)
      and (layout.status_at(@memory, owner) == 0) == (object.age == :dying)
  }

  @has_no_young()
  if object.is_old() { @reads_as_modeled(owner, no_run) }
}

spec fn Addresses.without(self, others: Addresses) -> Addresses {
  opaque

  claim every address: Address {
    result.has(address) == (@has(address) and not others.has(address))
  }

  Addresses { all: range_list(0, 1 << 32).map(at => @all[at] and not others.all[at]) }
}

// With nothing left to scan, the live objects that aren't suspects are closed. So they're all of
// them.
proof fn Heap.after_all_marked(self, before: Heap) {
  spec cleared = @model.live.without(@model.suspects)

  require before.may_trace(), before.trace.stage == :marking
  require @trace.roots_left == 0, @trace.unscanned.items().is_empty(), @trace.scanning == no_entry
  require identical(self, Heap { ..before, trace: Trace { ..before.trace, stage: :sweeping } })

  claim @has_traced(before)

  before.has_no_young()
  prove every owner: Address {
    every index: Int { owner == null or not before.trace.will_scan(owner, index) }
  }

  prove every owner: Address {
    every link in @model.at(owner).links { not link.is_logged }
  }

  prove every owner: Address {
    every index, link in @model.at(owner).links {
      if cleared.has(owner) { link.target == null or cleared.has(link.target) }
    }
  } by {
    prove @model.at(owner).age == :mature and @model.at(owner).done == 0
    prove link.target == owner or @model.at(owner).counted[index] == link.target
  }

  prove cleared.is_closed(@model.objects, @roots) and cleared.is_within(@model.live)
  prove @model.live.is_within(cleared)
  prove @model.will_cut_condemned(@trace)
  @has_nothing_to_scan()
}

// Once the marking is over, no root or live object leads to a suspect.
proof fn Heap.has_nothing_to_scan(self) {
  require @trace.stage != :marking, @model.has_fair_suspects(@trace), not @model.objects.has(null)
  require @model.has_orderly_objects(@old_space.start), @model.has_no_dangling_links(@roots)
  claim @model.will_scan_roots(@trace, @roots) and @model.will_scan_links(@trace)
}

proof fn Heap.after_passing_stretch(self, before: Heap) {
  spec start = before.trace.unswept.start
  spec stop = @trace.unswept.start

  require before.may_trace(), before.trace.stage == :sweeping, start <= stop <= @trace.unswept.end
  require identical(self, Heap {
    ..before,
    memory: @memory,
    trace: Trace {
      ..before.trace,
      unswept: Span { ..before.trace.unswept, start: stop },
      links_cut: 0,
    },
  })

  require @memory.has_same_bytes(before.memory)
  require every word in Int(start)..Int(stop) { before.memory.tag_at(word) != linking }
  require every word: Int {
    tag = before.memory.tag_at(word)
    @memory.tag_at(word) == if start <= word < stop and tag == marked { linking } else { tag }
  }

  claim @has_traced(before)

  prove every address: Address {
    if @model.suspects.has(address) { address >= stop }
  } by {
    before.tags_tell_suspects(no_run, address)
  }

  @after_retagging(before, no_run)
  prove @model.will_cut_condemned(@trace)
  @has_nothing_to_scan()
}

proof fn Heap.after_passing_suspect(self, before: Heap) {
  spec object = before.trace.unswept.start

  require before.may_trace(), before.trace.stage == :sweeping, before.model.suspects.has(object)
  require identical(self, Heap {
    ..before,
    trace: Trace {
      ..before.trace,
      unswept: Span { ..before.trace.unswept, start: @trace.unswept.start },
      links_cut: 0,
    },
    model: before.model.after_clearing(object),
  })

  require @trace.unswept.start == object + 1
  require @model.at(object).age == :dying or before.trace.links_cut >= @model.at(object).shape.links

  claim @has_traced(before)

  @after_retagging(before, no_run)
  prove @model.has_orderly_objects(@old_space.start)
  prove @model.agrees_with_log(@changed_links)
  prove @model.agrees_with_unscanned(@unscanned)
  prove @model.agrees_with_dying(@dying)
  prove @model.agrees_with_young(@young_in_place, @old_space.start)
  prove @model.has_anchors(@roots, @changed_links)
  prove @counts_are_off_by(null, counts.links, 0)
  prove @model.will_cut_condemned(@trace)
  @has_nothing_to_scan()
}

proof fn Heap.after_cutting(self, before: Heap, owner: Address, link: Int) {
  spec index = before.trace.links_cut
  spec was = before.model.at(owner)
  spec target = layout.link_at(before.memory, link).target

  require before.may_cut(owner, link)
  require identical(self, Heap {
    ..before,
    memory: @memory,
    trace: Trace { ..before.trace, links_cut: @trace.links_cut },
    model: before.model.after_cutting(owner, index),
  })

  require @trace.links_cut == index + 1
  require layout.only_wrote(@memory, before.memory, link, link + 4),
    layout.link_at(@memory, link) == Link {}

  claim @is_whole(no_run) and @keeps_live_objects(before)
  claim @counts_are_off_by(target, counts.links, Int(target != owner))

  before.reads_as_modeled(owner, no_run)
  prove not before.model.live.has(owner) and was.done == 0
  prove was.links[index] == Link { target }
  prove was.counted[index] == if target == owner { null } else { target }
  @after_storing_link(before, no_run, owner, index)
  prove @model.has_orderly_objects(@old_space.start)
  prove @model.has_no_dangling_links(@roots)
  prove @model.agrees_with_log(@changed_links)
  prove @model.agrees_with_unscanned(@unscanned)
  prove @model.has_anchors(@roots, @changed_links)
  prove @model.will_cut_condemned(@trace)
  @has_nothing_to_scan()
}

proof fn Heap.after_sweeping(self, before: Heap) {
  require before.may_trace(), before.trace.unswept.words() <= 0
  require identical(self, Heap { ..before, trace: Trace { ..before.trace, stage: :idle } })
  claim @has_traced(before)

  prove @model.will_cut_condemned(@trace)
  prove @model.has_fair_suspects(@trace)
}

proof fn Heap.after_pausing_sweep(self, before: Heap) {
  require before.may_trace()
  require identical(self, Heap {
    ..before,
    trace: Trace { ..before.trace, paused_floor: @trace.paused_floor },
  })

  claim @has_traced(before)

  prove @model.will_cut_condemned(@trace)
  prove @model.has_fair_suspects(@trace)
}

proof fn Heap.after_abandoning(self, before: Heap) {
  require before.is_sound(), not @is_tracing(), @trace.unswept.words() == 0
  require identical(self, Heap {
    ..before,
    memory: @memory,
    is_trace_asked: @is_trace_asked,
    trace: @trace,
    model: before.model.after_abandoning(),
  })

  require @trace.scanning == no_entry, @memory.has_same_bytes(before.memory)
  require every word: Int {
    if before.memory.tag_at(word) != marked {
      @memory.tag_at(word) == before.memory.tag_at(word)
    } else {
      @memory.tag_at(word) == linking
        or @memory.tag_at(word) >= linking
          and not before.trace.unswept.start <= word < before.trace.unswept.end
    }
  }

  claim @is_sound() and @has_same_live_objects(before)

  @after_retagging(before, no_run)
  prove @model.has_orderly_objects(@old_space.start)
  prove @model.has_no_dangling_links(@roots)
  prove @model.agrees_with_log(@changed_links)
  prove @model.agrees_with_unscanned(@unscanned)
  prove @model.agrees_with_dying(@dying)
  prove @model.has_anchors(@roots, @changed_links)
  prove @counts_are_off_by(null, counts.links, 0)
  prove @model.will_cut_condemned(@trace)
}

// With no suspects and nothing dying, nothing would hold a condemned object.
proof fn Heap.condemned_is_unheld(self, address: Address) {
  require @is_drained(), @trace.stage == :idle, @model.is_condemned(address)
  claim @model.objects.links_to(address) == 0 and @roots.counted_for(address) == 0

  @live_is_spared(no_run)

  prove every owner: Address {
    every index, target in @model.at(owner).counted { target != address }
  } by {
    prove target == @model.at(owner).counted_at(owner, index)
  }

  no_counted_link_is_none(@model.objects, address)
}
