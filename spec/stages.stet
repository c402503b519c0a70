// What holds partway through a call. Each helper claims that it leads from one of these stages to
// the next, if it's called at the right one, which its claims call `is_fair`.

part of ulterior

// Allocating.

// Whether there's a new object, which only lacks its header.
spec fn Heap.has_added(self, before: Heap, address: Address, shape: Shape) -> Bool {
  @is_ready()
    and @keeps_live_objects(before)
    and not before.model.live.has(address)
    and @model.blank == address
    and @model.live.has(address)
    and @model.at(address) == new_object(shape, address < @old_space.start)
    and @memory.is_zeroed(address, address + words_of(shape))
}

// Whether a run is just the size of a new object, and the nursery's survivors can do without it.
spec fn Heap.has_carved(self, run: Span, shape: Shape) -> Bool {
  @is_consistent(run)
    and @is_serving()
    and @model.blank == null
    and run.words() == words_of(shape)
    and @nursery_next - nursery_start
      <= min(@free_space.assured_with(no_run), @uncharged() - charge_of(shape))
}

// Freeing.

// Holds between the steps of freeing.
spec fn Heap.is_idle(self) -> Bool {
  @is_consistent(no_run) and @model.can_free() and @model.busy == null and @model.resumes_at is none
}

spec fn Heap.may_free(self) -> Bool { @is_idle() and @model.blank == null }

spec fn Heap.is_freeing(self, object: Address, links_done: Int) -> Bool {
  @is_consistent(no_run)
    and @model.can_free()
    and @model.blank == null
    and @model.busy == object
    and @model.at(object).age == :dying
    and @model.at(object).done == links_done
}

spec fn Model.has_body(self, object: Address, body: Body) -> Bool {
  body.shape == @at(object).shape and body.start == place_of(object, body.shape, 0)
}

// Whether it's the turn of this link to be let go.
spec fn Heap.may_unlink(self, owner: Address, link: Int) -> Bool {
  object = @model.at(owner)
  @is_consistent(no_run)
    and @model.blank == null
    and (object.age == :dying and @model.busy == owner or @model.is_doomed(owner))
    and object.done < object.shape.links
    and link == place_of(owner, object.shape, object.done)
}

// Whether an object's count still includes a holder that has let go.
spec fn Heap.may_decrease(self, object: Address, field: Field) -> Bool {
  @is_whole(no_run)
    and @counts_are_off_by(object, field, 1)
    and object != null
    and @model.can_free()
    and @model.blank == null
    and not @model.is_doomed(object)
    and (@model.busy == null or @model.at(@model.busy).age == :dying)
}

// Whether an old object has let go of all its links, and nothing is counted for it.
spec fn Heap.may_give_back(self, object: Address) -> Bool {
  @model.resumes_at is none
    and if @model.is_doomed(object) {
      @is_idle()
        and @model.blank == object
        and @model.at(object).done == @model.at(object).shape.links
        and @model.objects.links_to(object)
            + logged_for(@changed_links, object)
            + @roots.counted_for(object)
          == 0
    } else {
      @is_freeing(object, @model.at(object).shape.links)
    }
}

// Whether freeing has left alone all but the counts of the live objects, and of those to be swept.
spec fn Heap.only_freed(self, before: Heap) -> Bool {
  @has_same_live_objects(before)
    and @model.phase == before.model.phase
    and @model.settled == before.model.settled
    and @model.spared == before.model.spared
    and every address: Address {
      if before.model.is_doomed(address) or @model.is_doomed(address) {
        @model.at(address) == before.model.at(address)
      }
    }
}

spec fn Heap.has_same_live_objects(self, before: Heap) -> Bool {
  @model.live == before.model.live and @keeps_live_objects(before)
}

// Applying a collection's increases.

// Holds between the steps that apply a collection's increases.
spec fn Heap.is_increasing(self, run: Span) -> Bool {
  @is_consistent(run)
    and @model.is_increasing()
    and @model.arriving == null
    and @can_pack_survivors(run)
}

// Whether there's room for all of the nursery's objects that haven't been copied.
spec fn Heap.can_pack_survivors(self, run: Span) -> Bool {
  @model.objects.needs() <= @free_space.packable_with(run)
}

spec fn Model.is_increasing(self) -> Bool {
  @phase == :increasing
    and @blank == null
    and @resumes_at is none
    and (@busy == null or @at(@busy).age == :promoted)
}

// Whether this many changes of roots and of links have been settled, with all that they lead to.
spec fn Heap.is_between_changes(self, run: Span, roots_done: Int, links_done: Int) -> Bool {
  @is_increasing(run)
    and @model.busy == null
    and @roots.is_logged_from(roots_done)
    and @model.settled == links_done
    and @unscanned.is_empty()
}

spec fn Heap.has_increased(self) -> Bool {
  @is_consistent(no_run)
    and @model.is_increasing()
    and @model.arriving == null
    and @model.busy == null
    and @roots.is_logged_from(@roots.changes.size)
    and @model.settled == @changed_links.size
    and @unscanned.is_empty()
}

spec fn Heap.is_scanning(
  self,
  before: Heap,
  run: Span,
  survivor: Address,
  body: Body,
  index: Int,
) -> Bool {
  @is_increasing(run)
    and @model.settled == before.model.settled
    and @view().follows(before.view())
    and survivor != null
    and @model.busy == survivor
    and @model.has_body(survivor, body)
    and @model.at(survivor).done == index
}

spec fn Heap.has_scanned(self, before: Heap, run: Span) -> Bool {
  @is_increasing(run)
    and @model.busy == null
    and @model.settled == before.model.settled
    and @view().follows(before.view())
}

// Whether it's the turn of this link to be counted.
spec fn Heap.may_count(self, owner: Address, link: Int) -> Bool {
  if @model.busy == null {
    @changed_links.get(@model.settled) is some(change)
      and change.owner == owner
      and change.link == link
  } else {
    object = @model.at(owner)
    owner == @model.busy
      and object.done < object.shape.links
      and link == place_of(owner, object.shape, object.done)
  }
}

spec fn Heap.has_counted(self, before: Heap, owner: Address) -> Bool {
  @model.busy == before.model.busy
    and @model.at(owner).shape == before.model.at(owner).shape
    and if @model.busy == null {
      @model.settled == before.model.settled + 1
    } else {
      @model.settled == before.model.settled
        and @model.at(owner).done == before.model.at(owner).done + 1
    }
}

// Whether an object is live, at its final address, and the only one that may be waiting for its
// first count.
spec fn Heap.is_evacuated(self, target: Address) -> Bool {
  (@model.arriving == null or @model.arriving == target)
    and (target == null or @model.live.has(target) and target >= @old_space.start)
}

spec fn Heap.has_evacuated(self, before: Heap, run: Span, object: Address, home: Address) -> Bool {
  @is_consistent(run)
    and @model.is_increasing()
    and @can_pack_survivors(run)
    and @is_evacuated(home)
    and @view().follows(before.view())
    and @model.objects.home_of(object) == home
    and not @model.objects.is_copied(home)
    and @model.busy == before.model.busy
    and @model.settled == before.model.settled
    and (@model.arriving == null or not before.model.objects.has(home))
    and every address: Address {
      if address >= @old_space.start and before.model.objects.has(address) {
        @model.at(address) == before.model.at(address)
      }
    }
}

// Whether a count is about to include a holder that it lacks.
spec fn Heap.may_increase(self, run: Span, object: Address, field: Field) -> Bool {
  @is_whole(run)
    and @counts_are_off_by(object, field, -1)
    and @model.is_increasing()
    and @can_pack_survivors(run)
    and object != null
    and @is_evacuated(object)
}

// All that the program could read, with the forwarding that a collection has done so far.
spec data View { objects: Objects, live: Addresses, memory: Memory, roots: RootTable }

spec fn Heap.view(self) -> View {
  View { objects: @model.objects, live: @model.live, memory: @memory, roots: @roots }
}

// Whether nothing has happened to the live objects and the roots, except that some have been
// copied.
spec fn View.follows(self, before: View) -> Bool {
  opaque

  @only_moved(before)
    and @has_same_contents(before)
    and @roots.has_same_roots(before.roots)
    and every index: Int {
      @objects.home_of(@roots.held_at(index)) == @objects.home_of(before.roots.held_at(index))
    }
}

// An object is copied at most once, to a place of its own.
spec fn View.only_moved(self, before: View) -> Bool {
  (every address: Address {
    home = @objects.home_of(address)
    (@live.has(address) or not before.live.has(address))
      and if before.objects.is_copied(address) {
        @objects.is_copied(address)
          and home == before.objects.home_of(address)
          and not @objects.is_copied(home)
      } else {
        not @objects.is_copied(address)
          or @live.has(home) and not before.live.has(home) and not @objects.is_copied(home)
      }
  })
    and every first: Address {
      every second: Address {
        if first != second
            and @objects.is_copied(first)
            and @objects.is_copied(second)
            and not before.objects.is_copied(first)
            and not before.objects.is_copied(second) {
          @objects.home_of(first) != @objects.home_of(second)
        }
      }
    }
}

spec fn View.has_same_contents(self, before: View) -> Bool {
  every address: Address {
    if before.live.has(address) and not before.objects.is_copied(address) {
      was = before.objects.at(address)
      home = @objects.home_of(address)
      @objects.at(home).shape == was.shape
        and layout.data_at(@memory, home, was.shape)
          == layout.data_at(before.memory, address, was.shape)
        and every index: Int {
          @objects.home_of(@objects.at(home).target(index)) == @objects.home_of(was.target(index))
        }
    }
  }
}

// The rest of a collection.

// Holds once the nursery is empty, and only what the roots lead to is live.
spec fn Heap.is_settling(self, phase: Phase) -> Bool {
  @is_consistent(no_run)
    and @model.phase == phase
    and @model.blank == null
    and @model.busy == null
    and @model.resumes_at is none
    and @model.settled >= @changed_links.size
    and @roots.has_nothing_logged()
    and @nursery_next == nursery_start
    and @charged_in_place == 0
}

// Whether each live object is mature, and as it was before.
spec fn Heap.has_part_of(self, before: Heap) -> Bool {
  every address: Address {
    if @model.live.has(address) {
      @model.at(address).age == :mature
        and @model.at(address) == before.model.at(address)
        and @data_of(address) == before.data_of(address)
    }
  }
}

// The full trace.

// Whether the live objects read as the model says, and link only to each other.
spec fn Model.is_readable(self, memory: Memory) -> Bool {
  opaque

  every address: Address {
    object = @at(address)
    if @live.has(address) {
      layout.has_shape(memory, address, object.shape)
        and every index in 0..Int(object.shape.links) {
          layout.link_at(memory, place_of(address, object.shape, index)).target
              == object.target(index)
            and @is_live_or_null(object.target(index))
        }
    }
  }
}

// Whether each link of a marked object has been followed, or is still to be.
spec fn Model.is_marking(
  self,
  memory: Memory,
  before: Memory,
  found: [Address],
  unfinished: [Unscanned],
  targets: [Address],
) -> Bool {
  @has_only_marks(memory, before)
    and @is_live_work(found, unfinished, targets)
    and every owner: Address {
      every index in 0..Int(@at(owner).shape.links) {
        if memory.tag_at(owner) == marked {
          found.has(owner)
            or @is_ahead(owner, index, unfinished, targets)
            or memory.tag_at(@at(owner).target(index)) != linking
        }
      }
    }
}

spec fn Model.is_ahead(
  self,
  owner: Address,
  index: Int,
  unfinished: [Unscanned],
  targets: [Address],
) -> Bool {
  targets.has(@at(owner).target(index))
    or any rest in unfinished { rest.owner == owner and rest.first_link <= index }
}

spec fn Model.is_live_work(
  self,
  found: [Address],
  unfinished: [Unscanned],
  targets: [Address],
) -> Bool {
  (every object in found { @live.has(object) })
    and (every rest in unfinished { @live.has(rest.owner) })
    and every target in targets { @is_live_or_null(target) }
}

// Whether nothing has changed, except that some live objects have been marked.
spec fn Model.has_only_marks(self, memory: Memory, before: Memory) -> Bool {
  memory.has_same_bytes(before) and every word: Int {
    memory.tag_at(word) == before.tag_at(word)
      or before.tag_at(word) == linking
        and memory.tag_at(word) == marked
        and 0 <= word < 1 << 32
        and @live.has(u32(word))
  }
}

// The same, and each of those has been added to the objects that were found.
spec fn Model.has_marked(
  self,
  memory: Memory,
  before: Memory,
  found: [Address],
  found_before: [Address],
) -> Bool {
  @has_only_marks(memory, before)
    and (every object in found { @live.has(object) or found_before.has(object) })
    and every object: Address {
      if found_before.has(object) or memory.tag_at(object) != before.tag_at(object) {
        found.has(object)
      }
    }
}

spec fn Heap.is_sweeping(self) -> Bool {
  @may_free()
    and @model.phase == :sweeping
    and @trace.stage == :idle
    and @trace.scanning == no_entry
    and @model.settled == 0
    and @roots.is_logged_from(0)
    and @roots.is_valid()
    and @roots.is_numbered()
    and @dying.is_empty()
    and @changed_links.is_empty()
    and @roots.changes.is_empty()
}

// Whether the doomed objects before an address have let go of their links, and no others have.
spec fn Model.has_let_go(self, at: Address, end: Address) -> Bool {
  every address: Address {
    if @is_doomed(address) {
      address < end and @at(address).done == if address < at { @at(address).shape.links } else { 0 }
    }
  }
}

spec fn Model.has_let_go_of_all(self) -> Bool {
  every address: Address {
    if @is_doomed(address) { @at(address).done == @at(address).shape.links }
  }
}

spec fn Model.has_freed(self, at: Address, end: Address) -> Bool {
  @has_let_go_of_all() and every address: Address {
    if @is_doomed(address) { at <= address < end }
  }
}

// Whether one doomed object has got as far as a link, and the others are as they were.
spec fn Heap.is_unlinking(self, before: Heap, garbage: Address, links_done: Int) -> Bool {
  @has_same_live_objects(before)
    and @model.phase == :sweeping
    and @model.settled == 0
    and @model.at(garbage).shape == before.model.at(garbage).shape
    and @model.at(garbage).done == links_done
    and every address: Address {
      if address != garbage and (before.model.is_doomed(address) or @model.is_doomed(address)) {
        @model.at(address) == before.model.at(address)
      }
    }
}

// The paced trace.

// Holds between its steps. Every change has been settled, and only what the roots lead to is live.
spec fn Heap.may_trace(self) -> Bool {
  @may_free()
    and @model.phase == :serving
    and @model.is_traced(@roots)
    and @roots.has_nothing_logged()
    and @changed_links.is_empty()
    and @young_in_place.is_empty()
    and @nursery_next == nursery_start
}

spec fn Heap.has_traced(self, before: Heap) -> Bool { @may_trace() and @only_freed(before) }

// The same, except that a trace may have begun.
spec fn Heap.has_begun_or_traced(self, before: Heap, has_begun: Bool) -> Bool {
  @may_trace()
    and @has_same_live_objects(before)
    and @model.settled == before.model.settled
    and @model.spared == if has_begun { @model.live } else { before.model.spared }
}

spec fn Heap.may_shade(self, run: Span) -> Bool {
  @is_consistent(run) and @model.phase != :sweeping
}

// Whether some suspects have been cleared, and nothing else has changed in the model or the
// objects.
spec fn Heap.only_shaded(self, before: Heap) -> Bool {
  @model == Model { ..before.model, suspects: @model.suspects }
    and @model.suspects.is_within(before.model.suspects)
    and @keeps_all_data(before)
}

// Whether an entry can be dropped, since any suspect that it led to is cleared or back on the
// stack.
spec fn Heap.is_done_with(self, entry: Unscanned) -> Bool {
  every index, target in @model.at(entry.owner).counted {
    if @model.live.has(entry.owner)
        and not @model.suspects.has(entry.owner)
        and @trace.covers(entry.owner)
        and index >= entry.first_link
        and @model.suspects.has(target) {
      @trace.has_stacked(entry.owner, index)
    }
  }
}

// Whether it's the turn of this link of a suspect to be cut.
spec fn Heap.may_cut(self, owner: Address, link: Int) -> Bool {
  object = @model.at(owner)
  @may_trace()
    and @trace.stage == :sweeping
    and owner == @trace.unswept.start
    and @model.suspects.has(owner)
    and object.age == :mature
    and @trace.links_cut < object.shape.links
    and link == place_of(owner, object.shape, @trace.links_cut)
}
