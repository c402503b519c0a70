// A garbage-collected heap that traces young objects and counts links to old ones, which is known
// as ulterior reference counting.
//
// An object has a fixed number of links to other objects, and a fixed number of bytes of data.

pub module

part allocation
part nursery
part collector
part freeing
part cycles
part paced_trace
part spec/model
part spec/soundness
part spec/promises
part spec/stages
part proofs/storage
part proofs/allocation_steps
part proofs/freeing_steps
part proofs/writing_steps
part proofs/increasing_steps
part proofs/decreasing_steps
part proofs/tracing_steps
part proofs/paced_steps

import ./core/counts { Counts, Field, Holders }
import ./core/free_space { FreeSpace, SmallWords, Span, max_small_words }
import ./core/growth { Growth }
import ./core/layout {
  Address, Body, Link, Shape, charge_of, null, offset, place_of, word_bytes, words_of,
}
import ./core/memory as memories { Memory, linking, marked, untagged }
import ./core/roots { RootTable }
import ./core/stack { Stack }

// An address has 31 bits, and counts words.
const addressable_bytes = 16 << 30

// Each heap draws an id below this, which leaves its stamp as much room again to count up in.
const heap_ids = 1 << 62

// An object's header has 32 bits for each of its lengths.
const max_length = (1 << 32) - 1

const cache_line_bytes = 64

pub data Options {
  // The room for all that's alive at once. The system supplies its pages as they're first used.
  capacity_bytes: Size = 256 << 20,

  // A smaller nursery makes pauses shorter, and a larger one gives objects more time to die.
  nursery_bytes: Size = 1 << 20,

  // The steps of freeing that a collection may take, besides those that its survivors add.
  free_steps: Size = 4096,

  // The same for a paced trace, which gets one more for every 3 bytes that are promoted.
  trace_steps: Size = 4096,

  // A paced trace starts by itself once the old bytes have grown this much since the last trace.
  // If this is set, a refused allocation asks for one too.
  trace_growth_percent: Percent? = none,
} where capacity_bytes + nursery_bytes < addressable_bytes and free_steps > 0 and trace_steps > 0

// A whole percentage, of at least 1.
pub type Percent = growth.Percent

// How many links, or bytes of data, an object has.
pub type Length = Int where 0 <= it <= max_length

// How many a program may ask for. One that isn't a Length is refused.
pub type WantedLength = Int where it >= 0

// Refers to an object until the next collection, after which using it panics. So does using it
// with another heap.
pub type Ref { address: Address, stamp: Int }

Ref is Equal

// Keeps an object alive until it's released. Using it after that, or with another heap, panics.
pub type Root = roots.Root

pub type TooManyRoots = roots.TooManyRoots

pub data OutOfMemory { wanted_bytes: Int }

OutOfMemory is Shown {
  fn text(self) -> Text {
    "the heap's capacity_bytes leaves no room for {@wanted_bytes} more bytes"
  }
}

// A link of an old object that has been written since the last collection, and its target then.
type LinkChange { link: Size, owner: Address, previous: Address }

pub unique type Heap {
  // The null word, the nursery and then the old space.
  memory: Memory,
  old_space: Span,
  free_space: FreeSpace,
  roots: RootTable,
  counts: Counts = Counts.new(),

  // An object takes as much of the nursery as it's charged.
  nursery_next: Address = nursery_start,

  // The nursery is zeroed from nursery_next up to here, which is never past its limit.
  zeroed_end: Address = nursery_start,

  // The nursery is only filled as far as the old space is sure to have room for all of it, so that
  // a collection can't run out of memory halfway.
  nursery_limit: Address = nursery_start,

  // That room is for objects up to some size. One comparison with this says that a body is within
  // it.
  quick_body_bytes: Int = quick_body_bytes_for(max_small_words),
  young_in_place: List<Span> = [],
  charged_in_place: Int = 0,
  changed_links: List<LinkChange> = [],

  // Survivors whose links are yet to be counted. It's only here so that its memory is reused.
  unscanned: List<Address> = [],
  dying: List<Dying> = [],
  free_steps: Size,

  // The paced trace, and whether the next collection is to begin one.
  trace: Trace,
  is_trace_asked: Bool = false,
  trace_steps: Size,
  growth: Growth,

  // Whether a refused allocation has made a collection due.
  is_collection_asked: Bool = false,

  // What a Ref has to match. It starts at the heap's id and goes up with each collection, so one
  // comparison refuses both a Ref that has expired and a Ref of another heap.
  stamp: Int,
  pub readonly collections: Int = 0,

  // How many traces have finished, whether full or paced.
  pub readonly traces: Int = 0,

  // The old objects that haven't been freed, and the bytes that they're charged.
  pub readonly old_objects: Int = 0,
  pub readonly old_bytes: Int = 0,

  // What the memory holds, as plain values for the proofs. A build leaves these two out.
  model: ProofOnly<Model> = proof_only(Model {}),

  // The objects just after the last collection had copied them, which says where each one went.
  moves: ProofOnly<Objects> = proof_only(no_objects()),
}
  // Whatever the options are, a link can hold the address of any word.
  claim layout.fits_in_link(Int(@old_space.end) - 1)

  // No call revives a Ref that has expired, or a Root that has been released.
  claim every method except [bytes] { @stamp >= old @stamp and @roots.keeps_released(old @roots) }

  // Each collection expires every Ref, and nothing else does.
  claim every method except [bytes] { @stamp - old @stamp == @collections - old @collections }

  // A collection that a refusal has made due stays so until there's been one.
  claim every method except [bytes] {
    if old @is_collection_asked and @collections == old @collections { @is_collection_asked }
  }

  claim every method except [bytes] { @growth.percent == old @growth.percent }

pub fn Heap.new(options: Options = Options {}) -> Heap uses Random.below {
  claim result.is_sound() and result.old_objects == 0
  claim result.growth.percent == options.trace_growth_percent

  id = Random.below(heap_ids)
  start = nursery_start + u32(options.nursery_bytes / word_bytes)
  old_space = Span { start, end: start + u32(options.capacity_bytes / word_bytes) }
  var heap = Heap {
    memory: Memory.new(old_space.start, old_space.end),
    old_space,
    free_space: FreeSpace.new(old_space),
    roots: RootTable.new(id),
    free_steps: options.free_steps,
    trace: Trace.new(old_space),
    trace_steps: options.trace_steps,
    growth: Growth.new(options.trace_growth_percent, options.capacity_bytes),
    stamp: id,
  }

  heap.update_nursery_limit()
  heap
}

// Makes a young object whose links are empty and whose data is zeroed.
pub inline fn Heap.allocate(edit self, links: WantedLength = 0, bytes: WantedLength = 0) -> Ref
    fails OutOfMemory {
  spec is_too_large =
    max(links, bytes) >= 1 << 32 or 16 + links * 4 + bytes > (old @old_space).words() * 8
  spec asks_for_room = fails and not is_too_large
  spec asks_for_trace = asks_for_room and old @growth.percent is not none

  claim if succeeds { @accepts(result) }

  // What's too long, or is charged more than the capacity, is refused with nothing done. Anything
  // else is only refused once there's nothing left to free.
  claim if (old self).is_sound() and is_too_large { fails and identical(self, old self) }
  claim if fails and not is_too_large { not @has_pending_frees() }

  // Whether or not it's refused, all that the program has is left as it was.
  claim if (old self).is_sound() { @is_sound() and @keeps_live_objects(old self) }
  claim identical(@roots, old @roots) and @collections == old @collections

  // A refusal asks for a collection, and may for a trace, but nothing here takes a step of either.
  claim identical(@trace, old @trace)
  claim @is_tracing() == ((old self).is_tracing() or asks_for_trace)
  claim @is_collection_asked == (old @is_collection_asked or asks_for_room)
  claim if asks_for_room { @is_due() }

  claim if (old self).is_sound() and succeeds {
    object = @model.at(result.address)
    @knows(result)
      and not (old self).knows(result)
      and object.age == :young
      and object.shape.links == links
      and object.shape.bytes == bytes
      and object.links.all(link => link.target == null)
      and @data_of(result.address).all(byte => byte == 0)
  }

  if links > max_length or bytes > max_length { fail refusal_of(links, bytes) }
  shape = Shape { links: u32(links), bytes: u32(bytes) }
  words = shape.charged_words()
  end = Int(@nursery_next) + words

  // What's too large can't take the quick way. Saying so keeps the proof short.
  prove if (old self).is_sound() and is_too_large {
    charge_of(shape) > @old_space.words() and end > @zeroed_end
  }

  address = if shape.body_bytes() <= @quick_body_bytes and end <= @zeroed_end {
    // By the time that the next piece is zeroed, this has brought it into the cache.
    @memory.bytes.prefetch((end + zeroing_words) * word_bytes)
    @bump_nursery(shape)
  } else {
    @allocate_slowly(shape)
  }

  spec blank = self
  layout.set_shape(edit @memory, address, shape)
  @model = proof_only(Model { ..@model, blank: null })
  proof if (old self).is_sound() { @after_shaping(blank, address) }
  @ref_to(address)
}

// How many links an object has, including empty ones.
pub fn Heap.link_slots(self, object: Ref) -> Length {
  claim @accepts(object)
  claim if @is_sound() and @knows(object) { result == @model.at(object.address).shape.links }

  @body_of(object).shape.links
}

// Returns what one of an object's links leads to, or none if it's empty.
pub inline fn Heap.link(self, object: Ref, index: Int) -> Ref? {
  claim @accepts(object)
  claim if result is some(target) { @accepts(target) }
  claim if @is_sound() and @knows(object) {
    0 <= index < @model.at(object.address).shape.links
      and @knows_any(result)
      and (result?.address else null) == @model.at(object.address).target(index)
  }

  owner = @address_of(object)
  proof if @is_sound() and @knows(object) { @reads_as_modeled(owner, no_run) }
  if layout.find_short_link(@memory, owner, index) is some(link) {
    return @ref_if_any(layout.target_at(@memory, link))
  }

  target = layout.target_at(@memory, @wide_link(owner, index))
  @prefetch_after(target)
  @ref_if_any(target)
}

// What a table leads to is seldom in the cache. Its data comes next in memory, and often its first
// child too, so fetching them with its header makes one wait for memory out of two or three.
fn Heap.prefetch_after(self, object: Address) {
  for line in 1..=3 {
    @memory.bytes.prefetch(offset(object) + line * cache_line_bytes)
  }
}

// Changes no count. The first write to a link of an old object is logged for the next collection.
pub inline fn Heap.set_link(edit self, object: Ref, index: Int, target: Ref?) {
  spec is_fair = (old self).is_sound() and (old self).knows(object) and (old self).knows_any(target)

  claim @accepts(object)
  claim if target is some(other) { @accepts(other) }

  // That one link changes, and nothing else that the program can read.
  claim identical(@roots, old @roots) and @collections == old @collections
  claim if is_fair { 0 <= index < (old @model).at(object.address).shape.links }
  claim if is_fair {
    @is_sound() and @only_linked(old self, object.address, index, target?.address else null)
  }

  owner = @address_of(object)
  link = layout.find_short_link(@memory, owner, index) else @wide_link(owner, index)
  address = if target is some(other) { @address_of(other) } else { null }
  if owner < @old_space.start {
    layout.set_target(edit @memory, link, address)
  } else {
    @set_link_in_old_space(owner, link, address)
  }

  @model = proof_only(@model.after_writing(owner, index, address))
  proof if is_fair {
    (old self).reads_as_modeled(owner, no_run)
    (old self).fits_in_link(address, no_run)
    @after_linking(old self, owner, index, address)
  }
}

fn Heap.set_link_in_old_space(edit self, owner: Address, link: Size, target: Address) {
  spec is_old = layout.status_at(old @memory, owner) != 0
  spec was = layout.link_at(old @memory, link)

  claim layout.only_wrote(@memory, old @memory, link, link + 4)
  claim if layout.fits_in_link(target) {
    layout.link_at(@memory, link) == Link { target, is_logged: is_old }
  }

  // The first write to a link of an old object is logged with what it held, and no other write is.
  claim if is_old and not was.is_logged {
    @changed_links == old @changed_links + [LinkChange { link, owner, previous: was.target }]
  } else {
    @changed_links == old @changed_links
  }

  if not layout.is_old(@memory, owner) { return layout.set_target(edit @memory, link, target) }

  if not layout.is_logged(@memory, link) {
    @changed_links.push(LinkChange { link, owner, previous: layout.target_at(@memory, link) })
  }

  layout.set_logged_target(edit @memory, link, target)
}

// Lends an object's data, to read or to change in place.
pub inline fn Heap.bytes(self, object: Ref) -> edit [u8] {
  body = @body_of(object)
  start = body.data_offset()
  @memory.bytes[start..start + Int(body.shape.bytes)]
}

// Keeps an object alive, with all that it leads to, until the Root is released.
pub fn Heap.hold(edit self, object: Ref) -> Root fails TooManyRoots {
  spec is_fair = (old self).is_sound() and (old self).knows(object)

  claim @accepts(object)
  claim @only_changed_roots(old self)
  claim if fails { identical(self, old self) }
  claim if is_fair { @is_sound() }
  claim if is_fair and succeeds {
    @roots.held_by(result) == object.address and @roots.keeps_others(old @roots, result)
  }

  // The Root is a new one, so releasing it can't let go of what an earlier one holds.
  claim if is_fair and succeeds {
    not (old self).holds(result) and not (old @roots).has_released(result)
  }

  root = @roots.add(@address_of(object))
  proof if is_fair { @after_rooting(old self, object.address) }
  root
}

pub fn Heap.get(self, root: Root) -> Ref {
  claim @roots.accepts(root) and @accepts(result)
  claim if @is_sound() and @roots.held_by(root) is some(address) and address != null {
    @knows(result) and result.address == address
  }

  @ref_to(@roots.get(root))
}

// Makes a Root hold another object instead.
pub fn Heap.set(edit self, root: Root, object: Ref) {
  spec is_fair =
    (old self).is_sound() and (old self).knows(object) and (old @roots).held_by(root) is not none

  claim (old @roots).accepts(root) and @accepts(object) and @only_changed_roots(old self)
  claim if is_fair {
    @is_sound() and @roots.held_by(root) == object.address and @roots.keeps_others(old @roots, root)
  }

  @roots.set(root, @address_of(object))
  proof if is_fair { @after_rooting(old self, object.address) }
}

// Lets go of an object. Any later use of the Root panics.
pub fn Heap.release(edit self, root: Root) {
  spec is_fair = (old self).is_sound() and (old @roots).held_by(root) is not none

  claim (old @roots).accepts(root) and @roots.has_released(root) and @only_changed_roots(old self)
  claim if is_fair { @is_sound() and @roots.keeps_others(old @roots, root) }

  @roots.release(root)
  proof if is_fair { @after_rooting(old self, null) }
}

// A number that stands for a Root where only 8 bytes fit. It's never 0, and keeps nothing alive.
// It stays the same while the Root is held, and no other Root of this heap ever has it.
pub fn Heap.number_of(self, root: Root) -> u64 {
  claim @roots.accepts(root) and result == root.number() and result != 0
  claim if @is_sound() and @holds(root) { @find_root(result) == root }

  @roots.number_of(root)
}

// Returns the held Root that has a number, or none if there isn't one. Any number may be given.
pub fn Heap.find_root(self, number: u64) -> Root? {
  claim never panics

  // Whatever a client sends, it gets no Root but the held one that has that number.
  claim if @is_sound() and result is some(root) { @holds(root) and root.number() == number }
  claim every root: Root {
    if @is_sound() and @holds(root) and root.number() == number { result == root }
  }

  @roots.find(number)
}

// How many links from other old objects have been counted for an object, or none if it's young.
pub fn Heap.count(self, object: Ref) -> Int? {
  claim @accepts(object)
  claim if @is_sound() and @knows(object) {
    modeled = @model.at(object.address)
    if result is some(links) {
      modeled.age == :mature and links == modeled.holders.links
    } else {
      modeled.age == :young
    }
  }

  // Once pending work is drained, it's exactly the links from other objects, which are all old.
  claim if @is_drained() and @knows(object) {
    result is some(links) and links == @links_from_others(object.address)
  }

  address = @address_of(object)
  proof if @is_sound() and @knows(object) { @reads_as_modeled(address, no_run) }
  proof if @is_drained() { @counts_are_exact(address) }
  if not layout.is_old(@memory, address) { return none }
  @counts.of(@memory, address, counts.links)
}

fn Heap.ref_to(self, address: Address) -> Ref { Ref { address, stamp: @stamp } }

fn Heap.ref_if_any(self, address: Address) -> Ref? {
  if address == null { none } else { @ref_to(address) }
}

fn Heap.address_of(self, object: Ref) -> Address {
  if object.stamp != @stamp {
    panic("the Ref is from another heap, or from before the last collection")
  }

  object.address
}

inline fn Heap.body_of(self, object: Ref) -> Body {
  claim @accepts(object)
  claim if @is_sound() and @knows(object) { @model.has_body(object.address, result) }

  layout.body_of(@memory, @address_of(object))
}

inline fn Heap.wide_link(self, owner: Address, index: Int) -> Size {
  layout.find_wide_link(@memory, owner, index) else panic("the object has no such link")
}
