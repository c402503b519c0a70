// What follows from a heap's being sound, about its counts and its memory as a whole.

part of ulterior

// The links that lead to an object, from all the objects but itself.
pub spec fn Heap.links_from_others(self, target: Address) -> Int {
  @model.objects.all.sum(owner => owner.links_to(target)) - @model.at(target).links_to(target)
}

spec fn Object.links_to(self, target: Address) -> Int {
  @links.count(link => link.target == target)
}

// In a drained heap every object is old, and has an exact count. It's still there only because a
// root or another object holds it, so any garbage that's left is held by a cycle.
pub proof fn Heap.counts_are_exact(self, address: Address) {
  spec object = @model.at(address)

  require @is_drained()

  claim if @model.objects.has(address) {
    object.age == :mature
      and object.holders.links == @links_from_others(address)
      and (object.holders.links > 0 or any index: Int { @roots.held_at(index) == address })
  }

  @has_no_young()
  @has_none_dying()
  prove not @model.objects.has(null)
  if @model.objects.has(address) {
    @counts_every_link(address)
    if every index: Int { @roots.held_at(index) != address } {
      roots.an_unheld_object_has_no_roots(@roots, address)
    }
  }
}

// The table of large counts has an entry only for an object that 512 links or 16 roots hold.
pub proof fn Heap.has_few_large_counts(self, address: Address, mask: u16) {
  spec holders = @model.at(address).holders

  require @is_sound(), @counts.batches.has((address, mask))

  claim mask == counts.links.mask and holders.links >= 512
    or mask == counts.roots.mask and holders.roots >= 16

  counts.what_holders_mean(@counts, @memory, address)
}

// The totals count the old objects, and a drained heap that has none has all its memory in one
// piece.
pub proof fn Heap.is_one_span_when_empty(self) {
  require @is_drained(), @old_objects == 0
  claim @old_bytes == 0 and @free_space.tail == @old_space

  @has_no_young()
  prove every address: Address { not @model.objects.has(address) } by {
    prove @model.objects.with_object(address, Object {}).old_count() >= 0
  }

  prove every at in 0..1 << 32 { @model.objects.all[at] == @model.at(u32(at)) }
  free_space.all_free_is_one_span(@free_space, @memory, @old_space.start)
}

// Whether a Root's object has a link to an object with this data.
pub spec fn Heap.leads_to_data(self, root: Root, index: Int, contents: [u8]) -> Bool {
  address = @model.at(@roots.held_by(root) else null).target(index)
  @holds(root) and address != null and @has_data(Ref { address, stamp: @stamp }, contents)
}

// What `has_same_graph` means for one Root, and for one link from it.
pub proof fn Heap.keeps_root(self, before: Heap, root: Root, index: Int, contents: [u8]) {
  spec owner = before.roots.held_by(root) else null
  spec target = before.model.at(owner).target(index)

  require before.is_sound(), @is_sound(), @has_same_graph(before), before.holds(root)

  claim @holds(root)
  claim if before.leads_to_data(root, index, contents) { @leads_to_data(root, index, contents) }

  prove before.model.live.has(owner) and before.model.is_live_or_null(target)
  prove @roots.held_by(root) == @moved(owner) and @moved(owner) != null
  prove @model.live.has(@moved(owner))
  prove @model.at(@moved(owner)).target(index) == @moved(target)
  prove @model.is_live_or_null(@moved(target))
}
