// Why the program's own writes keep a heap sound.

part of ulterior

proof fn Heap.after_linking(self, before: Heap, owner: Address, index: Int, target: Address) {
  spec was = before.model.at(owner)
  spec link = place_of(owner, was.shape, index)
  spec previous = was.links.get(index) else Link {}

  require before.is_sound(),
    before.model.live.has(owner),
    before.model.is_live_or_null(target),
    0 <= index < was.shape.links
  require identical(self, Heap {
    ..before,
    memory: @memory,
    changed_links: @changed_links,
    model: @model,
  })

  require @model == before.model.after_writing(owner, index, target)
  require layout.only_wrote(@memory, before.memory, link, link + 4)
  require layout.link_at(@memory, link) == Link { target, is_logged: was.age == :mature }
  require if was.age == :mature and not previous.is_logged {
    @changed_links == before.changed_links + [LinkChange { link, owner, previous: previous.target }]
  } else {
    @changed_links == before.changed_links
  }

  claim @is_sound() and @only_linked(before, owner, index, target)

  before.reads_as_modeled(owner, no_run)
  @after_storing_link(before, no_run, owner, index)
  prove was.counted[index]
    == if was.age == :mature and not previous.is_logged and previous.target != owner {
      previous.target
    } else {
      null
    }

  prove every address: Address {
    address == null
      or logged_for(@changed_links, address)
        == logged_for(before.changed_links, address) + Int(was.counted[index] == address)
  }

  prove @model.has_orderly_objects(@old_space.start)
  prove @model.has_no_dangling_links(@roots)
  prove @model.agrees_with_log(@changed_links)
  prove @model.agrees_with_unscanned(@unscanned)
  prove @model.agrees_with_dying(@dying)
  prove @model.agrees_with_young(@young_in_place, @old_space.start)
  prove @model.has_anchors(@roots, @changed_links)
  prove @model.agrees_with_trace(@trace, @roots)
  prove @counts_are_off_by(null, counts.links, 0)
}

proof fn Heap.after_rooting(self, before: Heap, target: Address) {
  require before.is_sound(), before.model.is_live_or_null(target)
  require identical(self, Heap { ..before, roots: @roots }),
    @roots.only_logged(before.roots, target),
    @roots.is_valid(),
    @roots.is_numbered()
  claim @is_sound()
}

// Whatever is written to an object's data, the heap stays sound.
pub proof fn Heap.after_changing_data(self, before: Heap, object: Ref) {
  spec address = object.address
  spec shape = before.model.at(address).shape
  spec start = place_of(address, shape, shape.links)

  require before.is_sound(), before.knows(object), @only_wrote_data(before, object)

  claim @is_sound() and @only_changed_data(before, object)

  before.reads_as_modeled(address, no_run)
  before.owns_its_words(no_run, address)
  layout.others_read_same(@memory, before.memory, start, start + shape.bytes)
  writing_in_use(@free_space, @memory, before.memory, address, address + words_of(shape))
  prove every other: Address {
    if @model.objects.has(other) and other != address {
      @model.objects.end_of(other) <= address or other >= @model.objects.end_of(address)
    }
  }

  prove @memory.is_zeroed(@nursery_next, @zeroed_end)
  prove @model.is_written_in(@memory)
  prove @model.is_counted_in(@memory, @counts)
  prove @model.is_tagged_in(@memory, @trace.unswept)
}
