// What it means for a heap to be sound. A new one is, and each call keeps it so.

part of ulterior

const no_run = Span { start: null, end: null }

// Holds between the program's calls.
pub spec fn Heap.is_sound(self) -> Bool { @is_ready() and @model.blank == null }

spec fn Heap.is_ready(self) -> Bool {
  @is_consistent(no_run) and @is_serving() and @has_right_limit()
}

spec fn Heap.is_serving(self) -> Bool {
  @model.phase == :serving
    and @model.busy == null
    and @model.resumes_at is none
    and @model.settled == 0
    and @roots.is_logged_from(0)
    and @roots.is_valid()
    and @roots.is_numbered()
    and @trace.scanning == no_entry
    and (not @is_trace_asked or @trace.stage == :idle)
}

spec fn Heap.has_right_limit(self) -> Bool { @nursery_limit - nursery_start <= @room_for_nursery() }

spec fn Heap.room_for_nursery(self) -> Int { min(@free_space.assured_with(no_run), @uncharged()) }

spec fn Heap.uncharged(self) -> Int {
  @old_space.end - @old_space.start - @old_bytes / 8 - @charged_in_place
}

// Holds between any two steps. The run is words that have been taken, and given to no object yet.
spec fn Heap.is_consistent(self, run: Span) -> Bool {
  @is_whole(run) and @counts_are_off_by(null, counts.links, 0)
}

// Everything but that the counts are right.
spec fn Heap.is_whole(self, run: Span) -> Bool {
  @is_stored(run)
    and @model.has_orderly_objects(@old_space.start)
    and @model.has_no_dangling_links(@roots)
    and @model.agrees_with_log(@changed_links)
    and @model.agrees_with_unscanned(@unscanned)
    and @model.agrees_with_dying(@dying)
    and @model.agrees_with_young(@young_in_place, @old_space.start)
    and @model.has_anchors(@roots, @changed_links)
    and @model.agrees_with_trace(@trace, @roots)
    and @has_room_for_survivors(run)
    and @old_objects == @model.objects.old_count()
    and @old_bytes == @model.objects.old_words() * 8
}

// The memory holds the model's objects.

spec fn Heap.is_stored(self, run: Span) -> Bool {
  @free_space.is_sound(@memory)
    and @free_space.has_lent(run)
    and @free_space.tail.end == @old_space.end
    and nursery_start
      <= @nursery_next
      <= @zeroed_end
      <= @nursery_limit
      <= @old_space.start
      <= @old_space.end
    and @memory.is_zeroed(@nursery_next, @zeroed_end)
    and @quick_body_bytes == quick_body_bytes_for(@free_space.largest_assured())
    and @model.objects.are_apart()
    and @model.objects.are_in_bounds(@old_space, @nursery_next, @free_space.largest_assured())
    and @model.objects.fill_taken_words(@free_space, @old_space.start, run)
    and @model.is_written_in(@memory)
    and @model.is_counted_in(@memory, @counts)
    and @model.is_tagged_in(@memory, @trace.unswept)
}

spec fn Objects.are_apart(self) -> Bool {
  opaque

  every first: Address {
    every second: Address {
      if first < second and @has(first) and @has(second) { @end_of(first) <= second }
    }
  }
}

spec fn Objects.are_in_bounds(self, old_space: Span, nursery_next: Address, largest: Int) -> Bool {
  opaque

  every address: Address {
    if @has(address) {
      if address < old_space.start {
        address != null
          and @end_of(address) <= nursery_next
          and words_of(@at(address).shape) <= largest
      } else {
        @end_of(address) <= old_space.end
      }
    }
  }
}

// The allocator has lent out the objects' words, and no others.
spec fn Objects.fill_taken_words(self, space: FreeSpace, old_start: Address, run: Span) -> Bool {
  opaque

  (every word: Int {
    if word < old_start { space.is_used(word) }
  })
    and (run.start == run.end or run.start >= old_start)
    and (every address: Address {
      every word in Int(address)..@end_of(address) {
        not @has(address) or space.is_taken(word, run)
      }
    })
    and every word: Int {
      if word >= old_start and space.is_taken(word, run) {
        any address: Address { @has(address) and address <= word < @end_of(address) }
      }
    }
}

spec fn Model.is_written_in(self, memory: Memory) -> Bool {
  opaque

  every address: Address {
    object = @at(address)
    if object.age == :copied {
      layout.has_copy(memory, address, object.home)
    } else if object.age != :absent and address != @blank {
      layout.has_shape(memory, address, object.shape) and every index, link in object.links {
        index >= object.shape.links
          or layout.link_at(memory, place_of(address, object.shape, index)) == link
      }
    }
  }
}

spec fn Model.is_counted_in(self, memory: Memory, table: Counts) -> Bool {
  opaque

  every address: Address {
    if @at(address).age is :absent | :copied or address == @blank {
      not table.has_entry(address)
    } else {
      table.holders(memory, address) == @at(address).holders
    }
  }
}

spec fn Model.is_tagged(self, address: Address) -> Bool {
  @objects.has(address)
    and @at(address).shape.links > 0
    and (@at(address).is_old() or address == @busy)
}

spec fn Model.is_tagged_in(self, memory: Memory, unswept: Span) -> Bool {
  opaque

  every address: Address {
    if not @is_tagged(address) {
      memory.tag_at(address) < linking
    } else if @phase == :sweeping and @live.has(address)
        or unswept.start <= address < unswept.end and not @suspects.has(address) {
      memory.tag_at(address) == marked
    } else {
      memory.tag_at(address) == linking
    }
  }
}

// The model makes sense.

// Each object's age agrees with its count, and says which of its links are counted.
spec fn Model.has_orderly_objects(self, old_start: Address) -> Bool {
  opaque

  (@phase == :increasing or @arriving == null) and every address: Address {
    object = @at(address)
    object.links.size == object.shape.links
      and object.counted.size == object.shape.links
      and 0 <= object.done <= object.shape.links
      and object.holders.is_zero() == (object.age is not :promoted | :mature)
      and object.needs
        == if object.age == :young and address < old_start { words_of(object.shape) } else { 0 }
      and match object.age {
        :absent => object.shape.links == 0
        :young => @phase != :sweeping and object.done == 0
        :copied => @phase == :increasing and address < old_start <= object.home
        :promoted =>
          @phase == :increasing and address >= old_start and (address == @busy or object.done == 0)
        :mature => address >= old_start and (@is_doomed(address) or object.done == 0)
        :dying => address >= old_start and not @is_doomed(address)
      }
      and every index in 0..object.links.size {
        object.counted[index] == object.counted_at(address, index)
          and (not object.links[index].is_logged or object.age == :mature and @live.has(address))
      }
  }
}

// What a link ought to be counted for. An object's links to itself never are.
spec fn Object.counted_at(self, address: Address, index: Int) -> Address {
  link = @links.get(index) else return null
  is_due = if @age == :promoted { index < @done } else { @is_old() and index >= @done }
  if is_due and not link.is_logged and link.target != address { link.target } else { null }
}

// Roots and live objects lead only to live objects, and none of those is dying or has been freed.
spec fn Model.has_no_dangling_links(self, roots: RootTable) -> Bool {
  opaque

  (every index: Int { @is_live_or_null(roots.held_at(index)) }) and every address: Address {
    object = @at(address)
    if @live.has(address) {
      object.age is not :absent | :dying
        and (every link in object.links { @is_live_or_null(link.target) })
        and (object.age != :copied or @live.has(object.home))
    } else {
      object.age is not :promoted | :copied
    }
  }
}

spec fn Model.is_live_or_null(self, address: Address) -> Bool {
  address == null or @live.has(address)
}

// The entries that are yet to be settled list each logged link once, and no other.
spec fn Model.agrees_with_log(self, log: [LinkChange]) -> Bool {
  opaque

  @settled >= 0
    and (every at in @settled..log.size {
      @has_link(log[at].owner, log[at].link)
        and @link(log[at].owner, log[at].link).is_logged
        and every other in @settled..at {
          log[other].link != log[at].link or log[other].owner != log[at].owner
        }
    })
    and every owner: Address {
      every index, link in @at(owner).links {
        if link.is_logged {
          any at in @settled..log.size {
            log[at].owner == owner and log[at].link == place_of(owner, @at(owner).shape, index)
          }
        }
      }
    }
}

// These find one of an object's links by its offset.
spec fn Model.index_of(self, owner: Address, link: Int) -> Int {
  (link - place_of(owner, @at(owner).shape, 0)) / 4
}

spec fn Model.has_link(self, owner: Address, link: Int) -> Bool {
  index = @index_of(owner, link)
  0 <= index < @at(owner).links.size and link == place_of(owner, @at(owner).shape, index)
}

spec fn Model.link(self, owner: Address, link: Int) -> Link {
  @at(owner).links.get(@index_of(owner, link)) else Link {}
}

spec fn Model.agrees_with_unscanned(self, stack: [Address]) -> Bool {
  opaque

  every address: Address {
    stack.count_of(address) == Int(@at(address).age == :promoted and address != @busy)
  }
}

spec fn Model.agrees_with_dying(self, stack: [Dying]) -> Bool {
  opaque

  (every address: Address {
    is_waiting = @at(address).age == :dying and (address != @busy or @resumes_at is not none)
    stack.count(entry => entry.object == address) == Int(is_waiting)
  })
    and every entry in stack {
      @at(entry.object).age == :dying
        and if entry.object == @busy {
          @resumes_at == entry.links_done
        } else {
          @at(entry.object).done == entry.links_done
        }
    }
}

spec fn Model.agrees_with_young(self, spans: [Span], old_start: Address) -> Bool {
  opaque

  (every address: Address {
    listed = spans.count(span => span.start == address)
    listed <= 1
      and (listed == 1 or address < old_start or address == @arriving or @at(address).age != :young)
  })
    and every span in spans {
      age = @at(span.start).age
      span.start >= old_start
        and span.end == @objects.end_of(span.start)
        and (age == :young or age is :promoted | :mature and not @can_free())
    }
}

// Each live old object has a holder that freeing can't take away.
spec fn Model.has_anchors(self, roots: RootTable, log: [LinkChange]) -> Bool {
  opaque

  @phase == :increasing or every address: Address {
    if @live.has(address) and @at(address).age == :mature {
      roots.settled_for(address) > 0
        or @phase == :serving and (roots.counted_for(address) > 0 or logged_for(log, address) > 0)
        or any owner: Address { @live.has(owner) and @at(owner).counted.has(address) }
    }
  }
}

// The paced trace can't miss a live object, or any of the garbage that it began with.
spec fn Model.agrees_with_trace(self, trace: Trace, roots: RootTable) -> Bool {
  (trace.stage != :idle or trace.unswept.words() <= 0)
    and @has_fair_suspects(trace)
    and @will_scan_roots(trace, roots)
    and @will_scan_links(trace)
    and @will_cut_condemned(trace)
}

// Once the marking is over, no suspect is live.
spec fn Model.has_fair_suspects(self, trace: Trace) -> Bool {
  opaque

  every address: Address {
    if @suspects.has(address) {
      @at(address).is_old()
        and @at(address).shape.links > 0
        and trace.unswept.start <= address < trace.unswept.end
        and (trace.stage == :marking or not @live.has(address))
    }
  }
}

// A root that holds a suspect is yet to be settled or scanned.
spec fn Model.will_scan_roots(self, trace: Trace, roots: RootTable) -> Bool {
  opaque

  every index: Int {
    if @suspects.has(roots.held_at(index)) { roots.is_logged_at(index) or index < trace.roots_left }
  }
}

// So is a link to a suspect from any other live object. One that isn't settled isn't counted.
spec fn Model.will_scan_links(self, trace: Trace) -> Bool {
  opaque

  every owner: Address {
    every index, target in @at(owner).counted {
      if @live.has(owner) and not @suspects.has(owner) and @suspects.has(target) {
        trace.covers(owner) and trace.will_scan(owner, index)
      }
    }
  }
}

spec fn Trace.will_scan(self, owner: Address, index: Int) -> Bool {
  opaque

  @scanning.owner == owner and @scanning.first_link <= index or @has_stacked(owner, index)
}

spec fn Trace.has_stacked(self, owner: Address, index: Int) -> Bool {
  any rest in @unscanned.items() { rest.owner == owner and rest.first_link <= index }
}

// Only condemned objects link to each other, and each of their links is yet to be cut or let go.
spec fn Model.will_cut_condemned(self, trace: Trace) -> Bool {
  opaque

  every address: Address {
    object = @at(address)
    if @is_condemned(address) {
      object.is_old() and not @live.has(address) and every index, link in object.links {
        object.age == :dying
          or link.target == null
          or @suspects.has(address) and (address != trace.unswept.start or index >= trace.links_cut)
      }
    } else {
      every link in object.links { not @is_condemned(link.target) }
    }
  }
}

// The links that used to lead to an object, and are counted for it until they're settled.
spec fn logged_for(log: [LinkChange], address: Address) -> Int {
  log.count(change => change.previous == address and change.owner != address)
}

// Whether every count is right, except that one may be about to change.
spec fn Heap.counts_are_off_by(self, object: Address, field: Field, excess: Int) -> Bool {
  @model.has_counts(@roots, @changed_links, object, field, excess)
}

spec fn Model.has_counts(
  self,
  roots: RootTable,
  log: [LinkChange],
  object: Address,
  field: Field,
  excess: Int,
) -> Bool {
  opaque

  every address: Address {
    if address != null and not @is_doomed(address) {
      due = Holders {
        links: @objects.links_to(address) + logged_for(log, address),
        roots: roots.counted_for(address),
      }

      @at(address).holders == due.plus(field, if address == object { excess } else { 0 })
    }
  }
}

// While a collection is copying them, `can_pack_survivors` takes over.
spec fn Heap.has_room_for_survivors(self, run: Span) -> Bool {
  objects = @model.objects
  used = @nursery_next - nursery_start
  objects.charged_words() <= @old_space.end - @old_space.start
    and (not @model.can_free()
      or objects.needs() <= used <= min(@free_space.assured_with(run), @uncharged())
        and objects.charged_words() <= objects.old_words() + used + @charged_in_place)
}
