// What it means for a heap to be sound. A new one is, and each call keeps it so.

part of ulterior

const no_run = Span { start: null, end: null }

// Holds between the program's calls.
pub spec fn Heap.is_sound(self) -> Bool { @is_ready() and @model.blank == null }

spec fn Heap.is_ready(self) -> Bool {
  @is_consistent(no_run) and @is_serving() and @has_right_limit()
}

spec fn Heap.is_serving(self) -> Bool {
  @model.phase == :serving
    and @model.busy == null
    and @model.resumes_at is none
    and @model.settled == 0
    and @roots.is_logged_from(0)
    and @roots.is_valid()
}

spec fn Heap.has_right_limit(self) -> Bool { @nursery_limit - nursery_start <= @room_for_nursery() }

spec fn Heap.room_for_nursery(self) -> Int { min(@free_space.assured_with(no_run), @uncharged()) }

spec fn Heap.uncharged(self) -> Int {
  @old_space.end - @old_space.start - @old_bytes / 8 - @charged_in_place
}

// Holds between the steps of freeing.
spec fn Heap.is_idle(self) -> Bool {
  @is_consistent(no_run) and @model.can_free() and @model.busy == null and @model.resumes_at is none
}

// Holds between any two steps. The run is words that have been taken, and given to no object yet.
spec fn Heap.is_consistent(self, run: Span) -> Bool {
  @is_whole(run) and @counts_are_off_by(null, counts.links, 0)
}

// Everything but that the counts are right.
spec fn Heap.is_whole(self, run: Span) -> Bool {
  @is_stored(run)
    and @model.has_orderly_objects(@old_space.start)
    and @model.has_no_dangling_links(@roots)
    and @model.agrees_with_log(@changed_links)
    and @model.agrees_with_unscanned(@unscanned)
    and @model.agrees_with_dying(@dying)
    and @model.agrees_with_young(@young_in_place, @old_space.start)
    and @model.has_anchors(@roots, @changed_links)
    and @has_room_for_survivors(run)
    and @old_objects == @model.objects.old_count()
    and @old_bytes == @model.objects.old_words() * 8
}

// The memory holds the model's objects.

spec fn Heap.is_stored(self, run: Span) -> Bool {
  @free_space.is_sound(@memory)
    and @free_space.has_lent(run)
    and @free_space.tail.end == @old_space.end
    and nursery_start
      <= @nursery_next
      <= @zeroed_end
      <= @nursery_limit
      <= @old_space.start
      <= @old_space.end
    and @memory.is_zeroed(@nursery_next, @zeroed_end)
    and @model.objects.are_apart()
    and @model.objects.are_in_bounds(@old_space, @nursery_next)
    and @model.objects.fill_taken_words(@free_space, @old_space.start, run)
    and @model.is_written_in(@memory)
    and @model.is_counted_in(@memory, @counts)
    and @model.is_tagged_in(@memory)
}

spec fn Objects.end_of(self, address: Address) -> Int { address + words_of(@at(address).shape) }

spec fn Objects.has(self, address: Address) -> Bool { @at(address).age != :absent }

spec fn Objects.are_apart(self) -> Bool {
  opaque

  every first: Address {
    every second: Address {
      if first < second and @has(first) and @has(second) { @end_of(first) <= second }
    }
  }
}

spec fn Objects.are_in_bounds(self, old_space: Span, nursery_next: Address) -> Bool {
  opaque

  every address: Address {
    if @has(address) {
      if address < old_space.start {
        address != null
          and @end_of(address) <= nursery_next
          and words_of(@at(address).shape) <= max_small_words
      } else {
        @end_of(address) <= old_space.end
      }
    }
  }
}

// The allocator has lent out the objects' words, and no others.
spec fn Objects.fill_taken_words(self, space: FreeSpace, old_start: Address, run: Span) -> Bool {
  opaque

  (every word: Int {
    if word < old_start { space.is_used(word) }
  })
    and (run.start == run.end or run.start >= old_start)
    and (every address: Address {
      every word in Int(address)..@end_of(address) {
        not @has(address) or space.is_taken(word, run)
      }
    })
    and every word: Int {
      if word >= old_start and space.is_taken(word, run) {
        any address: Address { @has(address) and address <= word < @end_of(address) }
      }
    }
}

spec fn Model.is_written_in(self, memory: Memory) -> Bool {
  opaque

  every address: Address {
    object = @at(address)
    if object.age == :copied {
      layout.has_copy(memory, address, object.home)
    } else if object.age != :absent and address != @blank {
      layout.has_shape(memory, address, object.shape) and every index, link in object.links {
        index >= object.shape.links
          or layout.link_at(memory, place_of(address, object.shape, index)) == link
      }
    }
  }
}

spec fn Model.is_counted_in(self, memory: Memory, table: Counts) -> Bool {
  opaque

  every address: Address {
    if @at(address).age is :absent | :copied or address == @blank {
      not table.has_entry(address)
    } else {
      table.holders(memory, address) == @at(address).holders
    }
  }
}

spec fn Model.is_tagged(self, address: Address) -> Bool {
  @objects.has(address)
    and @at(address).shape.links > 0
    and (@at(address).is_old() or address == @busy)
}

spec fn Model.is_tagged_in(self, memory: Memory) -> Bool {
  opaque

  every address: Address {
    if not @is_tagged(address) {
      memory.tag_at(address) < linking
    } else if @phase == :sweeping and @live.has(address) {
      memory.tag_at(address) == marked
    } else {
      memory.tag_at(address) == linking
    }
  }
}

// The model makes sense.

// Each object's age agrees with its count, and says which of its links are counted.
spec fn Model.has_orderly_objects(self, old_start: Address) -> Bool {
  opaque

  (@phase == :increasing or @arriving == null) and every address: Address {
    object = @at(address)
    object.links.size == object.shape.links
      and object.counted.size == object.shape.links
      and 0 <= object.done <= object.shape.links
      and object.holders.is_zero() == (object.age is not :promoted | :mature)
      and object.needs
        == if object.age == :young and address < old_start { words_of(object.shape) } else { 0 }
      and match object.age {
        :absent => object.shape.links == 0
        :young => @phase != :sweeping and object.done == 0
        :copied => @phase == :increasing and address < old_start <= object.home
        :promoted =>
          @phase == :increasing and address >= old_start and (address == @busy or object.done == 0)
        :mature => address >= old_start and (@is_doomed(address) or object.done == 0)
        :dying => address >= old_start and not @is_doomed(address)
      }
      and every index in 0..object.links.size {
        object.counted[index] == object.counted_at(address, index)
          and (not object.links[index].is_logged or object.age == :mature and @live.has(address))
      }
  }
}

// What a link ought to be counted for. An object's links to itself never are.
spec fn Object.counted_at(self, address: Address, index: Int) -> Address {
  link = @links.get(index) else return null
  is_due = if @age == :promoted { index < @done } else { @is_old() and index >= @done }
  if is_due and not link.is_logged and link.target != address { link.target } else { null }
}

// Roots and live objects lead only to live objects, and none of those is dying or has been freed.
spec fn Model.has_no_dangling_links(self, roots: RootTable) -> Bool {
  opaque

  (every index: Int { @is_live_or_null(roots.held_at(index)) }) and every address: Address {
    object = @at(address)
    if @live.has(address) {
      object.age is not :absent | :dying
        and (every link in object.links { @is_live_or_null(link.target) })
        and (object.age != :copied or @live.has(object.home))
    } else {
      object.age is not :promoted | :copied
    }
  }
}

spec fn Model.is_live_or_null(self, address: Address) -> Bool {
  address == null or @live.has(address)
}

// The entries that are yet to be settled list each logged link once, and no other.
spec fn Model.agrees_with_log(self, log: [LinkChange]) -> Bool {
  opaque

  @settled >= 0
    and (every at in @settled..log.size {
      @has_link(log[at].owner, log[at].link)
        and @link(log[at].owner, log[at].link).is_logged
        and every other in @settled..at {
          log[other].link != log[at].link or log[other].owner != log[at].owner
        }
    })
    and every owner: Address {
      every index, link in @at(owner).links {
        if link.is_logged {
          any at in @settled..log.size {
            log[at].owner == owner and log[at].link == place_of(owner, @at(owner).shape, index)
          }
        }
      }
    }
}

// These find one of an object's links by its offset.
spec fn Model.index_of(self, owner: Address, link: Int) -> Int {
  (link - place_of(owner, @at(owner).shape, 0)) / 4
}

spec fn Model.has_link(self, owner: Address, link: Int) -> Bool {
  index = @index_of(owner, link)
  0 <= index < @at(owner).links.size and link == place_of(owner, @at(owner).shape, index)
}

spec fn Model.link(self, owner: Address, link: Int) -> Link {
  @at(owner).links.get(@index_of(owner, link)) else Link {}
}

spec fn Model.agrees_with_unscanned(self, stack: [Address]) -> Bool {
  opaque

  every address: Address {
    stack.count_of(address) == Int(@at(address).age == :promoted and address != @busy)
  }
}

spec fn Model.agrees_with_dying(self, stack: [Dying]) -> Bool {
  opaque

  (every address: Address {
    is_waiting = @at(address).age == :dying and (address != @busy or @resumes_at is not none)
    stack.count(entry => entry.object == address) == Int(is_waiting)
  })
    and every entry in stack {
      @at(entry.object).age == :dying
        and if entry.object == @busy {
          @resumes_at == entry.links_done
        } else {
          @at(entry.object).done == entry.links_done
        }
    }
}

spec fn Model.agrees_with_young(self, spans: [Span], old_start: Address) -> Bool {
  opaque

  (every address: Address {
    listed = spans.count(span => span.start == address)
    listed <= 1
      and (listed == 1 or address < old_start or address == @arriving or @at(address).age != :young)
  })
    and every span in spans {
      age = @at(span.start).age
      span.start >= old_start
        and span.end == @objects.end_of(span.start)
        and (age == :young or age is :promoted | :mature and not @can_free())
    }
}

// Each live old object has a holder that freeing can't take away.
spec fn Model.has_anchors(self, roots: RootTable, log: [LinkChange]) -> Bool {
  opaque

  @phase == :increasing or every address: Address {
    if @live.has(address) and @at(address).age == :mature {
      roots.settled_for(address) > 0
        or @phase == :serving and (roots.counted_for(address) > 0 or logged_for(log, address) > 0)
        or any owner: Address { @live.has(owner) and @at(owner).counted.has(address) }
    }
  }
}

// The links that used to lead to an object, and are counted for it until they're settled.
spec fn logged_for(log: [LinkChange], address: Address) -> Int {
  log.count(change => change.previous == address and change.owner != address)
}

// Whether every count is right, except that one may be about to change.
spec fn Heap.counts_are_off_by(self, object: Address, field: Field, excess: Int) -> Bool {
  @model.has_counts(@roots, @changed_links, object, field, excess)
}

spec fn Model.has_counts(
  self,
  roots: RootTable,
  log: [LinkChange],
  object: Address,
  field: Field,
  excess: Int,
) -> Bool {
  opaque

  every address: Address {
    if address != null and not @is_doomed(address) {
      due = Holders {
        links: @objects.links_to(address) + logged_for(log, address),
        roots: roots.counted_for(address),
      }

      @at(address).holders == due.plus(field, if address == object { excess } else { 0 })
    }
  }
}

spec fn Heap.has_room_for_survivors(self, run: Span) -> Bool {
  objects = @model.objects
  used = @nursery_next - nursery_start
  objects.charged_words() <= @old_space.end - @old_space.start
    and if @model.can_free() {
      objects.needs() <= used <= min(@free_space.assured_with(run), @uncharged())
        and objects.charged_words() <= objects.old_words() + used + @charged_in_place
    } else {
      objects.needs() <= @free_space.assured_with(run)
    }
}

// What a step leaves alone.

spec fn Heap.data_of(self, address: Address) -> List<Int> {
  layout.data_at(@memory, address, @model.at(address).shape)
}

// Whether all that was live still is, with the same links and the same data.
spec fn Heap.keeps_live_objects(self, before: Heap) -> Bool {
  every address: Address {
    if before.model.live.has(address) {
      @model.live.has(address)
        and @model.at(address).shape == before.model.at(address).shape
        and @model.at(address).links == before.model.at(address).links
        and @data_of(address) == before.data_of(address)
    }
  }
}

// Whether freeing has left alone all but the counts of the live objects, and of those to be swept.
spec fn Heap.only_freed(self, before: Heap) -> Bool {
  @has_same_live_objects(before)
    and @model.phase == before.model.phase
    and @model.settled == before.model.settled
    and every address: Address {
      if before.model.is_doomed(address) or @model.is_doomed(address) {
        @model.at(address) == before.model.at(address)
      }
    }
}

spec fn Heap.has_same_live_objects(self, before: Heap) -> Bool {
  @model.live == before.model.live and @keeps_live_objects(before)
}

// Whether an object's count still includes a holder that has let go.
spec fn Heap.may_decrease(self, object: Address, field: Field) -> Bool {
  @is_whole(no_run)
    and @counts_are_off_by(object, field, 1)
    and object != null
    and @model.can_free()
    and @model.blank == null
    and not @model.is_doomed(object)
    and (@model.busy == null or @model.at(@model.busy).age == :dying)
}

spec fn Heap.may_free(self) -> Bool { @is_idle() and @model.blank == null }

spec fn Heap.is_freeing(self, object: Address, links_done: Int) -> Bool {
  @is_consistent(no_run)
    and @model.can_free()
    and @model.blank == null
    and @model.busy == object
    and @model.at(object).age == :dying
    and @model.at(object).done == links_done
}

// Whether an old object has let go of all its links, and nothing is counted for it.
spec fn Heap.may_give_back(self, object: Address) -> Bool {
  @model.resumes_at is none
    and if @model.is_doomed(object) {
      @is_idle()
        and @model.blank == object
        and @model.at(object).done == @model.at(object).shape.links
        and @model.objects.links_to(object)
            + logged_for(@changed_links, object)
            + @roots.counted_for(object)
          == 0
    } else {
      @is_freeing(object, @model.at(object).shape.links)
    }
}

spec fn Model.has_body(self, object: Address, body: Body) -> Bool {
  body.shape == @at(object).shape and body.start == place_of(object, body.shape, 0)
}

spec fn Heap.keeps_all_data(self, before: Heap) -> Bool {
  every address: Address {
    if before.model.objects.has(address) and @model.objects.has(address) {
      @data_of(address) == before.data_of(address)
    }
  }
}

// Whether it's the turn of this link to be let go.
spec fn Heap.may_unlink(self, owner: Address, link: Int) -> Bool {
  object = @model.at(owner)
  @is_consistent(no_run)
    and @model.blank == null
    and (object.age == :dying and @model.busy == owner or @model.is_doomed(owner))
    and object.done < object.shape.links
    and link == place_of(owner, object.shape, object.done)
}

// Whether there's a new object, which only lacks its header.
spec fn Heap.has_added(self, before: Heap, address: Address, shape: Shape) -> Bool {
  @is_ready()
    and @keeps_live_objects(before)
    and not before.model.live.has(address)
    and @model.blank == address
    and @model.live.has(address)
    and @model.at(address) == new_object(shape, address < @old_space.start)
    and @memory.is_zeroed(address, address + words_of(shape))
}

// Whether a run is just the size of a new object, and the nursery's survivors can do without it.
spec fn Heap.has_carved(self, run: Span, shape: Shape) -> Bool {
  @is_consistent(run)
    and @is_serving()
    and @model.blank == null
    and run.words() == words_of(shape)
    and @nursery_next - nursery_start
      <= min(@free_space.assured_with(no_run), @uncharged() - charge_of(shape))
}

// Whether one link has been given a target, and all other links and all data are as they were.
spec fn Heap.only_linked(self, before: Heap, owner: Address, index: Int, target: Address) -> Bool {
  @model.live == before.model.live and @keeps_all_data(before) and every address: Address {
    object = @model.at(address)
    was = before.model.at(address)
    object.shape == was.shape and every at in 0..Int(object.shape.links) {
      object.target(at) == if address == owner and at == index { target } else { was.target(at) }
    }
  }
}

// Holds between the steps that apply a collection's increases.
spec fn Heap.is_increasing(self, run: Span) -> Bool {
  @is_consistent(run) and @model.is_increasing() and @model.arriving == null
}

spec fn Model.is_increasing(self) -> Bool {
  @phase == :increasing
    and @blank == null
    and @resumes_at is none
    and (@busy == null or @at(@busy).age == :promoted)
}

// Whether it's the turn of this link to be counted.
spec fn Heap.may_count(self, owner: Address, link: Int) -> Bool {
  if @model.busy == null {
    @changed_links.get(@model.settled) is some(change)
      and change.owner == owner
      and change.link == link
  } else {
    object = @model.at(owner)
    owner == @model.busy
      and object.done < object.shape.links
      and link == place_of(owner, object.shape, object.done)
  }
}

spec fn Heap.has_counted(self, before: Heap, owner: Address) -> Bool {
  @model.busy == before.model.busy
    and @model.at(owner).shape == before.model.at(owner).shape
    and if @model.busy == null {
      @model.settled == before.model.settled + 1
    } else {
      @model.settled == before.model.settled
        and @model.at(owner).done == before.model.at(owner).done + 1
    }
}

// Whether an object is live, at its final address, and the only one that may be waiting for its
// first count.
spec fn Heap.is_evacuated(self, target: Address) -> Bool {
  (@model.arriving == null or @model.arriving == target)
    and (target == null or @model.live.has(target) and target >= @old_space.start)
}

// Whether a count is about to include a holder that it lacks.
spec fn Heap.may_increase(self, run: Span, object: Address, field: Field) -> Bool {
  @is_whole(run)
    and @counts_are_off_by(object, field, -1)
    and @model.is_increasing()
    and object != null
    and @is_evacuated(object)
}

// All that the program could read, with the forwarding that a collection has done so far.
spec data View { objects: Objects, live: Addresses, memory: Memory, roots: RootTable }

spec fn Heap.view(self) -> View {
  View { objects: @model.objects, live: @model.live, memory: @memory, roots: @roots }
}

spec fn Objects.is_copied(self, address: Address) -> Bool { @at(address).age == :copied }

spec fn Objects.home_of(self, address: Address) -> Address {
  if @is_copied(address) { @at(address).home } else { address }
}

// Whether nothing has happened to the live objects and the roots, except that some have been
// copied.
spec fn View.follows(self, before: View) -> Bool {
  opaque

  @only_moved(before)
    and @has_same_contents(before)
    and @roots.has_same_roots(before.roots)
    and every index: Int {
      @objects.home_of(@roots.held_at(index)) == @objects.home_of(before.roots.held_at(index))
    }
}

// An object is copied at most once, to a place of its own.
spec fn View.only_moved(self, before: View) -> Bool {
  (every address: Address {
    home = @objects.home_of(address)
    (@live.has(address) or not before.live.has(address))
      and if before.objects.is_copied(address) {
        @objects.is_copied(address)
          and home == before.objects.home_of(address)
          and not @objects.is_copied(home)
      } else {
        not @objects.is_copied(address)
          or @live.has(home) and not before.live.has(home) and not @objects.is_copied(home)
      }
  })
    and every first: Address {
      every second: Address {
        if first != second
            and @objects.is_copied(first)
            and @objects.is_copied(second)
            and not before.objects.is_copied(first)
            and not before.objects.is_copied(second) {
          @objects.home_of(first) != @objects.home_of(second)
        }
      }
    }
}

spec fn View.has_same_contents(self, before: View) -> Bool {
  every address: Address {
    if before.live.has(address) and not before.objects.is_copied(address) {
      was = before.objects.at(address)
      home = @objects.home_of(address)
      @objects.at(home).shape == was.shape
        and layout.data_at(@memory, home, was.shape)
          == layout.data_at(before.memory, address, was.shape)
        and every index: Int {
          @objects.home_of(@objects.at(home).target(index)) == @objects.home_of(was.target(index))
        }
    }
  }
}

spec fn Heap.has_evacuated(self, before: Heap, run: Span, object: Address, home: Address) -> Bool {
  @is_consistent(run)
    and @model.is_increasing()
    and @is_evacuated(home)
    and @view().follows(before.view())
    and @model.objects.home_of(object) == home
    and not @model.objects.is_copied(home)
    and @model.busy == before.model.busy
    and @model.settled == before.model.settled
    and (@model.arriving == null or not before.model.objects.has(home))
    and every address: Address {
      if address >= @old_space.start and before.model.objects.has(address) {
        @model.at(address) == before.model.at(address)
      }
    }
}

spec fn Heap.is_scanning(
  self,
  before: Heap,
  run: Span,
  survivor: Address,
  body: Body,
  index: Int,
) -> Bool {
  @is_increasing(run)
    and @model.settled == before.model.settled
    and @view().follows(before.view())
    and survivor != null
    and @model.busy == survivor
    and @model.has_body(survivor, body)
    and @model.at(survivor).done == index
}

spec fn Heap.has_scanned(self, before: Heap, run: Span) -> Bool {
  @is_increasing(run)
    and @model.busy == null
    and @model.settled == before.model.settled
    and @view().follows(before.view())
}

// Whether this many changes of roots and of links have been settled, with all that they lead to.
spec fn Heap.is_between_changes(self, run: Span, roots_done: Int, links_done: Int) -> Bool {
  @is_increasing(run)
    and @model.busy == null
    and @roots.is_logged_from(roots_done)
    and @model.settled == links_done
    and @unscanned.is_empty()
}

spec fn Heap.has_increased(self) -> Bool {
  @is_between_changes(no_run, @roots.changes.size, @changed_links.size)
}

// Holds once the nursery is empty, and only what the roots lead to is live.
spec fn Heap.is_settling(self, phase: Phase) -> Bool {
  @is_consistent(no_run)
    and @model.phase == phase
    and @model.blank == null
    and @model.busy == null
    and @model.resumes_at is none
    and @model.settled >= @changed_links.size
    and @roots.has_nothing_logged()
    and @nursery_next == nursery_start
    and @charged_in_place == 0
}

// Whether everything that's live can be reached from a root, so that no smaller set is closed.
spec fn Model.is_traced(self, roots: RootTable) -> Bool {
  opaque

  every set: Addresses {
    if set.is_within(@live) and set.is_closed(@objects, roots) { @live.is_within(set) }
  }
}

// Whether nothing has been allocated or written since a collection.
pub spec fn Heap.is_settled(self) -> Bool {
  @is_sound()
    and @model.is_traced(@roots)
    and @changed_links.is_empty()
    and @roots.changes.is_empty()
    and @nursery_next == nursery_start
    and @young_in_place.is_empty()
}

pub spec fn Heap.is_drained(self) -> Bool { @is_settled() and @dying.is_empty() }

pub spec fn Heap.holds_only_live_objects(self) -> Bool {
  every address: Address {
    if @model.objects.has(address) { @model.live.has(address) }
  }
}

// Where the last collection put an object.
spec fn Heap.moved(self, address: Address) -> Address { @moves.home_of(address) }

// Whether each root holds the same object as before, and each object that's live has the same data
// and links to the same objects, wherever they've been moved. In a sound heap, the roots' objects
// are live, and so is whatever a live object links to.
pub spec fn Heap.has_same_graph(self, before: Heap) -> Bool {
  @roots.has_same_roots(before.roots)
    and @moved(null) == null
    and (every index: Int { @roots.held_at(index) == @moved(before.roots.held_at(index)) })
    and (every address: Address {
      was = before.model.at(address)
      object = @model.at(@moved(address))
      if before.model.live.has(address) and @model.live.has(@moved(address)) {
        object.shape == was.shape
          and @data_of(@moved(address)) == before.data_of(address)
          and every index: Int { object.target(index) == @moved(was.target(index)) }
      }
    })
    and every first: Address {
      every second: Address {
        if before.model.is_live_or_null(first)
            and before.model.live.has(second)
            and first != second {
          @moved(first) != @moved(second)
        }
      }
    }
}

// Whether each live object is mature, and as it was before.
spec fn Heap.has_part_of(self, before: Heap) -> Bool {
  every address: Address {
    if @model.live.has(address) {
      @model.at(address).age == :mature
        and @model.at(address) == before.model.at(address)
        and @data_of(address) == before.data_of(address)
    }
  }
}

// Whether the live objects read as the model says, and link only to each other.
spec fn Model.is_readable(self, memory: Memory) -> Bool {
  opaque

  every address: Address {
    object = @at(address)
    if @live.has(address) {
      layout.has_shape(memory, address, object.shape)
        and every index in 0..Int(object.shape.links) {
          layout.link_at(memory, place_of(address, object.shape, index)).target
              == object.target(index)
            and @is_live_or_null(object.target(index))
        }
    }
  }
}

// Whether each link of a marked object has been followed, or is still to be.
spec fn Model.is_marking(
  self,
  memory: Memory,
  before: Memory,
  found: [Address],
  unfinished: [Unscanned],
  targets: [Address],
) -> Bool {
  @has_only_marks(memory, before)
    and @is_live_work(found, unfinished, targets)
    and every owner: Address {
      every index in 0..Int(@at(owner).shape.links) {
        if memory.tag_at(owner) == marked {
          found.has(owner)
            or @is_ahead(owner, index, unfinished, targets)
            or memory.tag_at(@at(owner).target(index)) != linking
        }
      }
    }
}

spec fn Model.is_ahead(
  self,
  owner: Address,
  index: Int,
  unfinished: [Unscanned],
  targets: [Address],
) -> Bool {
  targets.has(@at(owner).target(index))
    or any rest in unfinished { rest.owner == owner and rest.first_link <= index }
}

spec fn Model.is_live_work(
  self,
  found: [Address],
  unfinished: [Unscanned],
  targets: [Address],
) -> Bool {
  (every object in found { @live.has(object) })
    and (every rest in unfinished { @live.has(rest.owner) })
    and every target in targets { @is_live_or_null(target) }
}

// Whether nothing has changed, except that some live objects have been marked.
spec fn Model.has_only_marks(self, memory: Memory, before: Memory) -> Bool {
  memory.has_same_bytes(before) and every word: Int {
    memory.tag_at(word) == before.tag_at(word)
      or before.tag_at(word) == linking
        and memory.tag_at(word) == marked
        and 0 <= word < 1 << 32
        and @live.has(u32(word))
  }
}

// The same, and each of those has been added to the objects that were found.
spec fn Model.has_marked(
  self,
  memory: Memory,
  before: Memory,
  found: [Address],
  found_before: [Address],
) -> Bool {
  @has_only_marks(memory, before)
    and (every object in found { @live.has(object) or found_before.has(object) })
    and every object: Address {
      if found_before.has(object) or memory.tag_at(object) != before.tag_at(object) {
        found.has(object)
      }
    }
}

spec fn Heap.is_sweeping(self) -> Bool {
  @may_free()
    and @model.phase == :sweeping
    and @model.settled == 0
    and @roots.is_logged_from(0)
    and @roots.is_valid()
    and @dying.is_empty()
    and @changed_links.is_empty()
    and @roots.changes.is_empty()
}

// Whether the doomed objects before an address have let go of their links, and no others have.
spec fn Model.has_let_go(self, at: Address, end: Address) -> Bool {
  every address: Address {
    if @is_doomed(address) {
      address < end and @at(address).done == if address < at { @at(address).shape.links } else { 0 }
    }
  }
}

spec fn Model.has_let_go_of_all(self) -> Bool {
  every address: Address {
    if @is_doomed(address) { @at(address).done == @at(address).shape.links }
  }
}

spec fn Model.has_freed(self, at: Address, end: Address) -> Bool {
  @has_let_go_of_all() and every address: Address {
    if @is_doomed(address) { at <= address < end }
  }
}

// Whether one doomed object has got as far as a link, and the others are as they were.
spec fn Heap.is_unlinking(self, before: Heap, garbage: Address, links_done: Int) -> Bool {
  @has_same_live_objects(before)
    and @model.phase == :sweeping
    and @model.settled == 0
    and @model.at(garbage).shape == before.model.at(garbage).shape
    and @model.at(garbage).done == links_done
    and every address: Address {
      if address != garbage and (before.model.is_doomed(address) or @model.is_doomed(address)) {
        @model.at(address) == before.model.at(address)
      }
    }
}

spec fn Heap.only_changed_roots(self, before: Heap) -> Bool {
  identical(self, Heap { ..before, roots: @roots })
}

pub spec fn Heap.has_data(self, object: Ref, contents: [u8]) -> Bool {
  bytes = @data_of(object.address)
  bytes.size == contents.size and every at, byte in contents { bytes[at] == byte }
}

// Whether nothing has changed but some of the bytes that `bytes` lends for an object.
pub spec fn Heap.only_wrote_data(self, before: Heap, object: Ref) -> Bool {
  shape = before.model.at(object.address).shape
  start = place_of(object.address, shape, shape.links)
  identical(self, Heap { ..before, memory: @memory })
    and @memory.differs_only_in(before.memory, start, start + shape.bytes)
}

// The same, as the program sees it: no link or root has changed, and no other object's data.
pub spec fn Heap.only_changed_data(self, before: Heap, object: Ref) -> Bool {
  identical(self, Heap { ..before, memory: @memory }) and every other: Address {
    if other != object.address and @model.objects.has(other) {
      @data_of(other) == before.data_of(other)
    }
  }
}
