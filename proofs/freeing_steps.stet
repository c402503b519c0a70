// Why each step of freeing keeps a heap consistent. Each lemma takes the parts of that one at a
// time, since the prover does far better with them apart.

part of ulterior

// A live object has another holder, so it can't be the one that dies.
proof fn about_to_decrease(heap: Heap, object: Address, field: Field) {
  spec model = heap.model

  require heap.may_decrease(object, field)

  claim model.at(object).age == :mature
  claim if model.live.has(object) { not model.at(object).holders.plus(field, -1).is_zero() }

  prove every owner: Address {
    if model.at(owner).counted.has(object) { model.objects.links_to(object) > 0 }
  }
}

proof fn Heap.after_decreasing(self, before: Heap, object: Address, field: Field) {
  spec holders = before.model.at(object).holders.plus(field, -1)

  require before.may_decrease(object, field)
  require identical(self, Heap {
    ..before,
    memory: @memory,
    counts: @counts,
    dying: @dying,
    model: @model,
  })

  require @model == before.model.after_decrease(object, field)
  require layout.only_wrote_status(@memory, before.memory, object)
  require @counts.holders(@memory, object) == holders, @counts.keeps_others(before.counts, object)
  require @dying
    == if holders.is_zero() {
      before.dying + [Dying { object, links_done: 0 }]
    } else {
      before.dying
    }

  claim @is_consistent(no_run) and @only_freed(before)

  about_to_decrease(before, object, field)
  before.owns_its_words(no_run, object)
  writing_in_use(@free_space, @memory, before.memory, object, object + 1)
  prove @free_space.is_sound(@memory)
  prove @memory.is_zeroed(@nursery_next, @zeroed_end)
  prove @model.objects.are_apart()
  prove @model.objects.are_in_bounds(@old_space, @nursery_next, @free_space.largest_assured())
  prove @model.objects.fill_taken_words(@free_space, @old_space.start, no_run)
  prove @model.is_written_in(@memory)
  prove @model.is_counted_in(@memory, @counts)
  prove @model.is_tagged_in(@memory, @trace.unswept)
  prove @model.has_orderly_objects(@old_space.start)
  prove @model.has_no_dangling_links(@roots)
  prove @model.agrees_with_log(@changed_links)
  prove @model.agrees_with_unscanned(@unscanned)
  prove @model.agrees_with_dying(@dying)
  prove @model.agrees_with_young(@young_in_place, @old_space.start)
  prove @model.has_anchors(@roots, @changed_links)
  prove @model.agrees_with_trace(@trace, @roots)
  prove @counts_are_off_by(null, counts.links, 0)
  prove @keeps_live_objects(before)
}

proof fn Heap.after_taking_dying(self, before: Heap, next: Dying) {
  require before.may_free(), before.dying == @dying + [next]
  require identical(self, Heap {
    ..before,
    dying: @dying,
    model: Model { ..before.model, busy: next.object },
  })

  claim @is_freeing(next.object, next.links_done)

  prove @model.is_written_in(@memory)
  prove @model.has_orderly_objects(@old_space.start)
  prove @model.has_no_dangling_links(@roots)
  prove @model.agrees_with_log(@changed_links)
  prove @model.agrees_with_dying(@dying)
  prove @model.has_anchors(@roots, @changed_links)
  prove @model.agrees_with_trace(@trace, @roots)
  prove @counts_are_off_by(null, counts.links, 0)
}

proof fn Heap.after_putting_back(self, before: Heap, object: Address, links_done: u32) {
  require before.is_freeing(object, before.model.at(object).done), before.model.resumes_at is none
  require identical(self, Heap {
    ..before,
    dying: @dying,
    model: Model { ..before.model, resumes_at: links_done },
  })

  require @dying == before.dying + [Dying { object, links_done }]
  claim @is_consistent(no_run)

  prove @model.is_written_in(@memory)
  prove @model.is_counted_in(@memory, @counts)
  prove @model.is_tagged_in(@memory, @trace.unswept)
  prove @model.has_orderly_objects(@old_space.start)
  prove @model.has_no_dangling_links(@roots)
  prove @model.agrees_with_log(@changed_links)
  prove @model.agrees_with_dying(@dying)
  prove @model.has_anchors(@roots, @changed_links)
  prove @model.agrees_with_trace(@trace, @roots)
  prove @counts_are_off_by(null, counts.links, 0)
}

proof fn Heap.after_pausing(self, before: Heap, object: Address, links_done: u32) {
  require before.is_freeing(object, links_done), before.model.resumes_at == links_done
  require identical(self, Heap {
    ..before,
    model: Model { ..before.model, busy: null, resumes_at: none },
  })

  claim @may_free()

  prove @model.is_written_in(@memory)
  prove @model.is_tagged_in(@memory, @trace.unswept)
  prove @model.has_orderly_objects(@old_space.start)
  prove @model.has_no_dangling_links(@roots)
  prove @model.agrees_with_log(@changed_links)
  prove @model.agrees_with_unscanned(@unscanned)
  prove @model.agrees_with_dying(@dying)
  prove @model.has_anchors(@roots, @changed_links)
  prove @model.agrees_with_trace(@trace, @roots)
  prove @counts_are_off_by(null, counts.links, 0)
}

proof fn Heap.after_unlinking(self, before: Heap, owner: Address, link: Int) {
  spec target = layout.link_at(@memory, link).target
  spec object = before.model.at(owner)

  require before.may_unlink(owner, link)
  require identical(self, Heap { ..before, model: before.model.after_letting_go(owner) })

  claim @is_whole(no_run) and @keeps_live_objects(before)
  claim @counts_are_off_by(target, counts.links, Int(target != owner))
  claim target == object.target(object.done)

  prove object.is_old()
    and not before.model.live.has(owner)
    and object.links.size == object.shape.links
    and object.counted.size == object.shape.links
    and object.done >= 0
  prove target == object.links[object.done].target
  prove object.counted[object.done] == if target == owner { null } else { target }
  prove @model.objects.are_apart()
  prove @model.objects.are_in_bounds(@old_space, @nursery_next, @free_space.largest_assured())
  prove @model.objects.fill_taken_words(@free_space, @old_space.start, no_run)
  prove @model.is_written_in(@memory)
  prove @model.is_counted_in(@memory, @counts)
  prove @model.is_tagged_in(@memory, @trace.unswept)
  prove @model.has_orderly_objects(@old_space.start)
  prove @model.has_no_dangling_links(@roots)
  prove @model.agrees_with_log(@changed_links)
  prove @model.agrees_with_unscanned(@unscanned)
  prove @model.agrees_with_dying(@dying)
  prove @model.agrees_with_young(@young_in_place, @old_space.start)
  prove @model.has_anchors(@roots, @changed_links)
  prove @model.agrees_with_trace(@trace, @roots)
  prove @counts_are_off_by(target, counts.links, Int(target != owner))
  prove @keeps_live_objects(before)
}

// The object is gone, and its words are a run that's yet to be given back.
proof fn Heap.after_forgetting(self, before: Heap, object: Address, run: Span) {
  spec was = before.model.at(object)

  require before.may_give_back(object), run.start == object, run.end == object + words_of(was.shape)
  require identical(self, Heap {
    ..before,
    memory: @memory,
    old_objects: @old_objects,
    old_bytes: @old_bytes,
    model: @model,
  })

  require @model == before.model.after_freeing(object)
  require @old_objects == before.old_objects - 1,
    @old_bytes == before.old_bytes - charge_of(was.shape) * 8
  require @memory.only_tagged(before.memory, object, untagged)

  claim @is_consistent(run) and @keeps_live_objects(before)

  prove was.is_old()
    and object >= @old_space.start
    and not before.model.live.has(object)
    and was.needs == 0
  prove every target in was.counted { target == null }
  before.owns_its_words(no_run, object)
  after_tagging(@free_space, @memory, before.memory, object, untagged)
  prove @model.objects.are_apart()
  prove @model.objects.are_in_bounds(@old_space, @nursery_next, @free_space.largest_assured())
  prove @model.objects.fill_taken_words(@free_space, @old_space.start, run)
  prove @model.is_written_in(@memory)
  prove @model.is_counted_in(@memory, @counts)
  prove @model.is_tagged_in(@memory, @trace.unswept)
  prove @model.has_orderly_objects(@old_space.start)
  prove @model.has_no_dangling_links(@roots)
  prove @model.agrees_with_unscanned(@unscanned)
  prove @model.agrees_with_dying(@dying)
  prove @model.agrees_with_young(@young_in_place, @old_space.start)
  prove @model.has_anchors(@roots, @changed_links)
  prove @model.agrees_with_trace(@trace, @roots)
  prove @counts_are_off_by(null, counts.links, 0)
  prove @keeps_live_objects(before)
  prove @has_room_for_survivors(run)
}
