// The full trace, which frees what counting can't: old objects that hold each other in a cycle.
//
// It marks and sweeps by tags, and only the objects that have links. The others can't be in a
// cycle, so their counts free them along with whatever holds them.

part of ulterior

const batch_size = 64

// A wide object is scanned this many links at a time, so that its targets aren't all on the stack.
const links_per_turn = 1024

// Drains the heap, and then frees every object that no root leads to. Its pause follows the size of
// the whole heap, so it only ever runs when you call it. It replaces a paced trace.
pub fn Heap.collect_cycles(edit self) -> ignorable Report {
  spec was_sound = (old self).is_sound()

  claim @collections == old @collections + 1

  // All that a root leads to is still there as it was, and nothing else is.
  claim if was_sound {
    @is_drained() and @has_same_graph(old self) and @holds_only_live_objects()
  }

  // It replaces any paced trace, and counts as the one that finished.
  claim @traces == old @traces + 1 and @trace.stage == :idle and result.trace_steps == 0

  @abandon_trace()

  // After this, every object is old and every link is counted.
  var report = @drain()
  spec drained = self

  objects_before = @old_objects
  @mark()
  @sweep()
  @count_trace()
  @watch_growth_again()
  report.freed += objects_before - @old_objects
  proof if was_sound { @keeps_graph(drained, old self) }

  report
}

// The links of an object that are yet to be scanned.
type Unscanned { owner: Address, first_link: u32 }

// Marks each object that has links, if a root leads to it. It takes them in batches, so that the
// waits for their memory, and then for their targets' tags, overlap.
fn Heap.mark(edit self) {
  spec is_fair = (old self).is_drained() and old @trace.stage == :idle

  claim if is_fair {
    @is_sweeping()
      and @has_same_live_objects(old self)
      and @model.has_let_go(null, @free_space.tail.start)
  }

  var found = List<Address>(), unfinished = List<Unscanned>(), targets = List<Address>()
  proof if is_fair { @about_to_mark() }
  for index in 0..@roots.slot_count() {
    invariant if is_fair {
      @model.is_marking(@memory, old @memory, found, unfinished, targets)
    }

    invariant if is_fair {
      every at in 0..index { @memory.tag_at(@roots.held_at(at)) != linking }
    }

    reach(proof_only(@model), edit @memory, edit found, @roots.target_at(u32(index)))
  }

  loop {
    invariant if is_fair {
      @model.is_marking(@memory, old @memory, found, unfinished, targets)
    }

    // No root's object is waiting for a mark, so when no work is left, no live object is.
    invariant if is_fair {
      every at: Int { @memory.tag_at(@roots.held_at(at)) != linking }
    }

    proof if is_fair { @model.stays_readable(@memory, old @memory) }
    if found.is_empty() {
      Unscanned { owner, first_link } = unfinished.pop() else break
      gather_targets(proof_only(@model), @memory, owner, first_link, edit targets, edit unfinished)
    } else {
      gather_batch(proof_only(@model), @memory, edit found, edit targets, edit unfinished)
    }

    prove if is_fair {
      @model.is_marking(@memory, old @memory, found, unfinished, targets)
    }

    reach_all(proof_only(@model), edit @memory, edit found, targets)
    targets.clear()
  }

  @model = proof_only(Model { ..@model, phase: :sweeping })
  proof if is_fair {
    @after_marking(old self)
    @about_to_sweep()
  }
}

inline fn gather_batch(
  model: ProofOnly<Model>,
  memory: Memory,
  edit found: List<Address>,
  edit targets: List<Address>,
  edit unfinished: List<Unscanned>,
) {
  spec is_fair =
    model.is_readable(memory) and model.is_live_work(old found, old unfinished, old targets)

  claim if is_fair { model.is_live_work(found, unfinished, targets) }
  claim if is_fair {
    every owner: Address {
      every index in 0..Int(model.at(owner).shape.links) {
        if (old found).has(owner) or model.is_ahead(owner, index, old unfinished, old targets) {
          found.has(owner) or model.is_ahead(owner, index, unfinished, targets)
        }
      }
    }
  }

  batch = found.last_items(batch_size)
  for object in batch {
    // Its first few links may run into the next cache line.
    for at in [0, 24] { memory.bytes.prefetch(offset(object) + at) }
  }

  for done, object in batch {
    invariant if is_fair { model.is_live_work(found, unfinished, targets) }
    invariant if is_fair {
      every owner: Address {
        every index in 0..Int(model.at(owner).shape.links) {
          if batch[..done].has(owner) or model.is_ahead(owner, index, old unfinished, old targets) {
            model.is_ahead(owner, index, unfinished, targets)
          }
        }
      }
    }

    gather_targets(model, memory, object, 0, edit targets, edit unfinished)
  }

  found.truncate(found.size - batch.size)
}

inline fn gather_targets(
  model: ProofOnly<Model>,
  memory: Memory,
  owner: Address,
  first_link: u32,
  edit targets: List<Address>,
  edit unfinished: List<Unscanned>,
) {
  spec is_fair = model.is_readable(memory)
    and model.live.has(owner)
    and model.is_live_work([], old unfinished, old targets)

  claim if is_fair { model.is_live_work([], unfinished, targets) }
  claim if is_fair {
    every other: Address {
      every index in 0..Int(model.at(other).shape.links) {
        if other == owner and index >= first_link
            or model.is_ahead(other, index, old unfinished, old targets) {
          model.is_ahead(other, index, unfinished, targets)
        }
      }
    }
  }

  body = layout.body_of(memory, owner)
  var end = body.shape.links
  if end - first_link > links_per_turn {
    end = first_link + links_per_turn
    unfinished.push(Unscanned { owner, first_link: end })
  }

  for index in first_link..end {
    invariant (old targets).is_prefix_of(targets)
    invariant if is_fair { model.is_live_work([], unfinished, targets) }
    invariant if is_fair {
      every at in Int(first_link)..Int(index) { targets.has(model.at(owner).target(at)) }
    }

    target = layout.target_at(memory, body.link_offset(index))
    memory.prefetch_tag(target)
    targets.push(target)
  }
}

inline fn reach_all(
  model: ProofOnly<Model>,
  edit memory: Memory,
  edit found: List<Address>,
  targets: [Address],
) {
  spec is_fair = model.is_live_work(old found, [], targets) and (old memory).tag_at(null) != linking

  claim if is_fair { model.has_marked(memory, old memory, found, old found) }
  claim every target in targets { memory.tag_at(target) != linking }

  for target in targets { reach(model, edit memory, edit found, target) }
}

inline fn reach(
  model: ProofOnly<Model>,
  edit memory: Memory,
  edit found: List<Address>,
  object: Address,
) {
  claim if model.live.has(object) or (old memory).tag_at(object) != linking {
    model.has_marked(memory, old memory, found, old found)
  }

  claim every word: Int {
    if word == object or (old memory).tag_at(word) != linking { memory.tag_at(word) != linking }
  }

  if memory.tag(object) == linking {
    memory.set_tag(object, marked)
    found.push(object)
  }
}

// Frees each unmarked object that has links, and the objects without links that only those hold.
fn Heap.sweep(edit self) {
  spec is_fair =
    (old self).is_sweeping() and (old @model).has_let_go(null, old @free_space.tail.start)

  claim if is_fair {
    @is_ready()
      and @model.blank == null
      and @dying.is_empty()
      and @has_same_live_objects(old self)
      and @holds_only_live_objects()
  }

  claim @nursery_limit == min(@old_space.start, nursery_start + @room_for_nursery())

  end = @free_space.tail.start
  proof if is_fair { @about_to_sweep() }

  // Their links to each other needn't be let go. Only the tags can tell those links from the rest,
  // so this comes before any of them is freed.
  var at = @old_space.start
  while @memory.find_linking(at, end) is some(garbage) {
    invariant if is_fair {
      @is_sweeping() and @has_same_live_objects(old self) and @model.has_let_go(at, end)
    }

    proof if is_fair { @tags_tell_doomed() }
    @let_go_of_garbage(garbage)
    at = garbage + 1
  }

  proof if is_fair { @tags_tell_doomed() }
  at = @old_space.start
  while @memory.find_linking(at, end) is some(garbage) {
    invariant if is_fair {
      @is_sweeping() and @has_same_live_objects(old self) and @model.has_freed(at, end)
    }

    proof if is_fair { @tags_tell_doomed() }
    @free_garbage(garbage)
    at = garbage + 1
  }

  proof if is_fair { @tags_tell_doomed() }
  spec swept = self
  @memory.unmark(@old_space.start, end)
  @model = proof_only(Model { ..@model, phase: :serving })
  proof if is_fair { @after_unmarking(swept, end) }
  @update_nursery_limit()
}

inline fn Heap.let_go_of_garbage(edit self, garbage: Address) {
  spec is_fair = (old self).is_sweeping()
    and (old @model).is_doomed(garbage)
    and (old @model).at(garbage).done == 0

  claim if is_fair {
    @is_sweeping() and @is_unlinking(old self, garbage, (old @model).at(garbage).shape.links)
  }

  proof if is_fair { @about_to_read_garbage(garbage) }
  body = layout.body_of(@memory, garbage)
  for index in 0..body.shape.links {
    invariant if is_fair { @may_free() and @is_unlinking(old self, garbage, index) }

    target = @unlink(garbage, body.link_offset(index))
    proof if is_fair { @tags_tell_doomed() }
    if target != null and @memory.tag(target) != linking { @decrease(target, counts.links) }
  }

  var unreported = Report {}
  @finish_freeing(edit unreported)
}

inline fn Heap.free_garbage(edit self, garbage: Address) {
  spec is_fair = (old self).is_sweeping()
    and (old @model).is_doomed(garbage)
    and (old @model).has_let_go_of_all()

  claim if is_fair { @is_sweeping() and @has_same_live_objects(old self) }
  claim @model.objects == (old @model).objects.with_object(garbage, Object {})

  proof if is_fair { @about_to_read_garbage(garbage) }
  @counts.forget(@memory, garbage)
  @model = proof_only(Model { ..@model, blank: garbage })
  proof if is_fair { @after_uncounting(old self, garbage) }
  @free_object(garbage, layout.body_of(@memory, garbage).shape)
}
