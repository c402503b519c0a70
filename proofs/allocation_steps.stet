// Why each step of an allocation keeps a heap consistent.

part of ulterior

proof fn Heap.after_zeroing(self, before: Heap) {
  require before.is_sound(), before.zeroed_end <= @zeroed_end <= @nursery_limit
  require identical(self, Heap { ..before, memory: @memory, zeroed_end: @zeroed_end })
  require @memory.is_zeroed(before.zeroed_end, @zeroed_end)
  require layout.only_wrote(@memory, before.memory, before.zeroed_end * 8, @zeroed_end * 8)
  claim @is_sound() and @keeps_live_objects(before)

  writing_in_use(@free_space, @memory, before.memory, before.zeroed_end, @zeroed_end)
  prove every address: Address {
    if @model.objects.has(address) {
      @model.objects.end_of(address) <= before.zeroed_end or address >= @zeroed_end
    }
  }

  prove @model.is_written_in(@memory)
  prove @model.is_counted_in(@memory, @counts)
  prove @model.is_tagged_in(@memory, @trace.unswept)
}

proof fn Heap.after_changing_largest(self, before: Heap) {
  spec used = @nursery_next - nursery_start

  require before.may_free(),
    identical(self, Heap { ..before, free_space: @free_space, quick_body_bytes: @quick_body_bytes })
  require @quick_body_bytes == quick_body_bytes_for(@free_space.largest_assured())
  require @free_space.is_sound(@memory), @free_space.tail == before.free_space.tail
  require every word: Int { @free_space.is_used(word) == before.free_space.is_used(word) }
  require used == 0
    or before.free_space.largest_assured() <= @free_space.largest_assured()
      and used <= @free_space.assured_with(no_run)

  claim @may_free()

  prove @model.objects.are_in_bounds(@old_space, @nursery_next, @free_space.largest_assured())
  prove @model.objects.fill_taken_words(@free_space, @old_space.start, no_run)
}

proof fn Heap.after_bumping(self, before: Heap, shape: Shape) {
  spec address = before.nursery_next

  require before.is_sound(), words_of(shape) <= @free_space.largest_assured()
  require identical(self, Heap {
    ..before,
    nursery_next: @nursery_next,
    model: before.model.after_adding(address, shape, true),
  })

  require @nursery_next == address + charge_of(shape), @nursery_next <= @zeroed_end

  claim @has_added(before, address, shape)

  prove not before.model.objects.has(address) and not before.model.live.has(address)
  prove every target: Address {
    target == null or before.model.at(address).counted.count_of(target) == 0
  }

  prove every target: Address {
    target == null or @model.at(address).counted.count_of(target) == 0
  }

  prove @memory.is_zeroed(@nursery_next, @zeroed_end)
  prove @model.objects.are_apart()
  prove @model.objects.are_in_bounds(@old_space, @nursery_next, @free_space.largest_assured())
  prove @model.objects.fill_taken_words(@free_space, @old_space.start, no_run)
  prove @model.is_written_in(@memory)
  prove @model.is_counted_in(@memory, @counts)
  prove @model.is_tagged_in(@memory, @trace.unswept)
  prove @model.has_orderly_objects(@old_space.start)
  prove @model.has_no_dangling_links(@roots)
  prove @model.agrees_with_log(@changed_links)
  prove @model.agrees_with_unscanned(@unscanned)
  prove @model.agrees_with_dying(@dying)
  prove @model.agrees_with_young(@young_in_place, @old_space.start)
  prove @model.has_anchors(@roots, @changed_links)
  prove @model.agrees_with_trace(@trace, @roots)
  prove @counts_are_off_by(null, counts.links, 0)
  prove @keeps_live_objects(before)
  prove @has_room_for_survivors(no_run)
}

proof fn Heap.after_placing(self, before: Heap, run: Span, shape: Shape) {
  spec address = run.start

  require before.has_carved(run, shape)
  require identical(self, Heap {
    ..before,
    memory: @memory,
    young_in_place: @young_in_place,
    charged_in_place: @charged_in_place,
    model: before.model.after_adding(address, shape, false),
  })

  require @young_in_place == before.young_in_place + [run],
    @charged_in_place == before.charged_in_place + charge_of(shape)
  require layout.only_wrote(@memory, before.memory, run.start * 8, run.end * 8)

  claim @is_consistent(no_run) and @keeps_live_objects(before)
  claim not before.model.live.has(address) and address >= @old_space.start

  before.run_is_vacant(run, run.end)
  writing_in_use(@free_space, @memory, before.memory, run.start, run.end)
  prove not before.model.objects.has(address) and not before.model.live.has(address)

  prove every target: Address {
    target == null or @model.at(address).counted.count_of(target) == 0
  }

  prove before.young_in_place.count(span => span.start == address) == 0
  prove @model.objects.are_apart()
  prove @model.objects.are_in_bounds(@old_space, @nursery_next, @free_space.largest_assured())
  prove @model.objects.fill_taken_words(@free_space, @old_space.start, no_run)
  prove @model.is_written_in(@memory)
  prove @model.is_counted_in(@memory, @counts)
  prove @model.is_tagged_in(@memory, @trace.unswept)
  prove @model.has_orderly_objects(@old_space.start)
  prove @model.has_no_dangling_links(@roots)
  prove @model.agrees_with_log(@changed_links)
  prove @model.agrees_with_dying(@dying)
  prove @model.agrees_with_young(@young_in_place, @old_space.start)
  prove @model.has_anchors(@roots, @changed_links)
  prove @model.agrees_with_trace(@trace, @roots)
  prove @counts_are_off_by(null, counts.links, 0)
}

proof fn Heap.after_shaping(self, before: Heap, address: Address) {
  spec shape = before.model.at(address).shape

  require before.is_ready(), before.model.blank == address
  require before.model.at(address) == new_object(shape, address < @old_space.start)
  require identical(self, Heap {
    ..before,
    memory: @memory,
    model: Model { ..before.model, blank: null },
  })

  require layout.only_wrote(@memory, before.memory, address * 8, place_of(address, shape, 0))
  require layout.has_shape(@memory, address, shape), layout.status_at(@memory, address) == 0
  require every index in 0..Int(shape.links) {
    layout.link_at(@memory, place_of(address, shape, index)) == Link {}
  }

  claim @is_sound() and @keeps_live_objects(before)

  before.owns_its_words(no_run, address)
  writing_in_use(@free_space, @memory, before.memory, address, address + words_of(shape))
  prove not @model.objects.has(null)
  prove not @counts.has_entry(address)
  prove @counts.holders(@memory, address) == @model.at(address).holders
  prove @memory.is_zeroed(@nursery_next, @zeroed_end)
  prove @model.is_written_in(@memory)
  prove @model.is_counted_in(@memory, @counts)
  prove @model.is_tagged_in(@memory, @trace.unswept)
  prove @model.has_orderly_objects(@old_space.start)
  prove @model.has_no_dangling_links(@roots)
  prove @model.agrees_with_log(@changed_links)
  prove @model.agrees_with_unscanned(@unscanned)
  prove @model.agrees_with_dying(@dying)
  prove @model.agrees_with_young(@young_in_place, @old_space.start)
  prove @model.has_anchors(@roots, @changed_links)
  prove @model.agrees_with_trace(@trace, @roots)
  prove @counts_are_off_by(null, counts.links, 0)
  prove @keeps_live_objects(before)
}
