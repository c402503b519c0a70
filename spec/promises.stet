// The terms in which the public calls make their claims, and then what follows from those claims
// about a heap as a whole.

part of ulterior

// Whether a Ref is from this heap, since its last collection. A claim covers the calls that return,
// so one that claims this of its argument says that it panics on any other.
pub spec fn Heap.accepts(self, object: Ref) -> Bool { object.stamp == @stamp }

// Whether a Ref is to an object that the program has. Every call that returns one claims that it
// is.
pub spec fn Heap.knows(self, object: Ref) -> Bool {
  @accepts(object) and @model.live.has(object.address)
}

pub spec fn Heap.knows_any(self, object: Ref?) -> Bool {
  if object is some(known) { @knows(known) } else { true }
}

// Whether a Root is this heap's, and hasn't been released.
pub spec fn Heap.holds(self, root: Root) -> Bool { @roots.holds(root) }

spec fn Heap.data_of(self, address: Address) -> List<Int> {
  layout.data_at(@memory, address, @model.at(address).shape)
}

pub spec fn Heap.has_data(self, object: Ref, contents: [u8]) -> Bool {
  bytes = @data_of(object.address)
  bytes.size == contents.size and every at, byte in contents { bytes[at] == byte }
}

// Whether all that was live still is, with the same links and the same data.
spec fn Heap.keeps_live_objects(self, before: Heap) -> Bool {
  every address: Address {
    if before.model.live.has(address) {
      @model.live.has(address)
        and @model.at(address).shape == before.model.at(address).shape
        and @model.at(address).links == before.model.at(address).links
        and @data_of(address) == before.data_of(address)
    }
  }
}

spec fn Heap.keeps_all_data(self, before: Heap) -> Bool {
  every address: Address {
    if before.model.objects.has(address) and @model.objects.has(address) {
      @data_of(address) == before.data_of(address)
    }
  }
}

// Whether one link has been given a target, and all other links and all data are as they were.
spec fn Heap.only_linked(self, before: Heap, owner: Address, index: Int, target: Address) -> Bool {
  @model.live == before.model.live and @keeps_all_data(before) and every address: Address {
    object = @model.at(address)
    was = before.model.at(address)
    object.shape == was.shape and every at in 0..Int(object.shape.links) {
      object.target(at) == if address == owner and at == index { target } else { was.target(at) }
    }
  }
}

spec fn Heap.only_changed_roots(self, before: Heap) -> Bool {
  identical(self, Heap { ..before, roots: @roots })
}

// Whether nothing has changed but some of the bytes that `bytes` lends for an object.
pub spec fn Heap.only_wrote_data(self, before: Heap, object: Ref) -> Bool {
  shape = before.model.at(object.address).shape
  start = place_of(object.address, shape, shape.links)
  identical(self, Heap { ..before, memory: @memory })
    and @memory.differs_only_in(before.memory, start, start + shape.bytes)
}

// The same, as the program sees it: no link or root has changed, and no other object's data.
pub spec fn Heap.only_changed_data(self, before: Heap, object: Ref) -> Bool {
  identical(self, Heap { ..before, memory: @memory }) and every other: Address {
    if other != object.address and @model.objects.has(other) {
      @data_of(other) == before.data_of(other)
    }
  }
}

// Where the last collection put an object.
spec fn Heap.moved(self, address: Address) -> Address { @moves.home_of(address) }

// Whether each root holds the same object as before, and each object that's live has the same data
// and links to the same objects, wherever they've been moved. In a sound heap, the roots' objects
// are live, and so is whatever a live object links to.
pub spec fn Heap.has_same_graph(self, before: Heap) -> Bool {
  @roots.has_same_roots(before.roots)
    and @moved(null) == null
    and (every index: Int { @roots.held_at(index) == @moved(before.roots.held_at(index)) })
    and (every address: Address {
      was = before.model.at(address)
      object = @model.at(@moved(address))
      if before.model.live.has(address) and @model.live.has(@moved(address)) {
        object.shape == was.shape
          and @data_of(@moved(address)) == before.data_of(address)
          and every index: Int { object.target(index) == @moved(was.target(index)) }
      }
    })
    and every first: Address {
      every second: Address {
        if before.model.is_live_or_null(first)
            and before.model.live.has(second)
            and first != second {
          @moved(first) != @moved(second)
        }
      }
    }
}

// The option, and a step for every 3 bytes that are charged to what the last collection promoted.
spec fn Heap.most_trace_steps(self, before: Heap) -> Int {
  @trace_steps + (@moves.old_words() - before.model.objects.old_words()) * 8 / 3
}

// Whether nothing has been allocated or written since a collection.
pub spec fn Heap.is_settled(self) -> Bool {
  @is_sound()
    and @model.is_traced(@roots)
    and @changed_links.is_empty()
    and @roots.changes.is_empty()
    and @nursery_next == nursery_start
    and @young_in_place.is_empty()
}

pub spec fn Heap.is_drained(self) -> Bool { @is_settled() and @dying.is_empty() }

// Whether everything that's live can be reached from a root, so that no smaller set is closed.
spec fn Model.is_traced(self, roots: RootTable) -> Bool {
  opaque

  every set: Addresses {
    if set.is_within(@live) and set.is_closed(@objects, roots) { @live.is_within(set) }
  }
}

pub spec fn Heap.holds_only_live_objects(self) -> Bool {
  every address: Address {
    if @model.objects.has(address) { @model.live.has(address) }
  }
}

// The links that lead to an object, from all the objects but itself.
pub spec fn Heap.links_from_others(self, target: Address) -> Int {
  @model.objects.all.sum(owner => owner.links_to(target)) - @model.at(target).links_to(target)
}

spec fn Object.links_to(self, target: Address) -> Int {
  @links.count(link => link.target == target)
}

// In a drained heap every object is old, and has an exact count. It's still there only because a
// root or another object holds it, so any garbage that's left is held by a cycle.
pub proof fn Heap.counts_are_exact(self, address: Address) {
  spec object = @model.at(address)

  require @is_drained()

  claim if @model.objects.has(address) {
    object.age == :mature
      and object.holders.links == @links_from_others(address)
      and (object.holders.links > 0 or any index: Int { @roots.held_at(index) == address })
  }

  @has_no_young()
  @has_none_dying()
  if @model.objects.has(address) {
    @counts_every_link(address)
    if every index: Int { @roots.held_at(index) != address } {
      roots.an_unheld_object_has_no_roots(@roots, address)
    }
  }
}

// Whether the objects that are condemned are exactly those that no root leads to.
spec fn Heap.has_begun_trace(self) -> Bool {
  @model.is_traced(@roots) and @model.spared == @model.live
}

// Once a paced trace has finished and pending freeing is done, none of the garbage that it began
// with is left. That's so even if the next one has been asked for.
pub proof fn Heap.has_freed_traced_garbage(self, address: Address) {
  require @is_drained(), @trace.stage == :idle
  claim not @model.is_condemned(address)

  @has_none_dying()
  if @model.is_condemned(address) { @condemned_is_unheld(address) }
}

// The table of large counts has an entry only for an object that 512 links or 16 roots hold.
pub proof fn Heap.has_few_large_counts(self, address: Address, mask: u16) {
  spec holders = @model.at(address).holders

  require @is_sound(), @counts.batches.has((address, mask))

  claim mask == counts.links.mask and holders.links >= 512
    or mask == counts.roots.mask and holders.roots >= 16
}

// The totals count the old objects, and a drained heap that has none has all its memory in one
// piece.
pub proof fn Heap.is_one_span_when_empty(self) {
  require @is_drained(), @old_objects == 0
  claim @old_bytes == 0 and @free_space.tail == @old_space

  @has_no_young()
  prove every address: Address { not @model.objects.has(address) } by {
    prove @model.objects.with_object(address, Object {}).old_count() >= 0
  }

  prove every at in 0..1 << 32 { @model.objects.all[at] == @model.at(u32(at)) }
  free_space.all_free_is_one_span(@free_space, @memory, @old_space.start)
}

// A released Root's number gives none for good, since no call revives a Root.
pub proof fn Heap.forgets_number(self, root: Root, number: u64) {
  require @is_sound(), @roots.has_released(root), root.number() == number
  claim @find_root(number) is none
}

// Whether a Root's object has a link to an object with this data.
pub spec fn Heap.leads_to_data(self, root: Root, index: Int, contents: [u8]) -> Bool {
  address = @model.at(@roots.held_by(root) else null).target(index)
  @holds(root) and address != null and @has_data(Ref { address, stamp: @stamp }, contents)
}

// What `has_same_graph` means for one Root, and for one link from it.
pub proof fn Heap.keeps_root(self, before: Heap, root: Root, index: Int, contents: [u8]) {
  spec owner = before.roots.held_by(root) else null
  spec target = before.model.at(owner).target(index)

  require before.is_sound(), @is_sound(), @has_same_graph(before), before.holds(root)

  claim @holds(root)
  claim if before.leads_to_data(root, index, contents) { @leads_to_data(root, index, contents) }

  prove before.model.live.has(owner) and before.model.is_live_or_null(target)
  prove @model.live.has(@moved(owner))
  prove @model.is_live_or_null(@moved(target))
}
