// The package as it was before it was tuned. It's only here for tests/same_answers.tests, which
// compares the two, so don't tune it or let it share code with the package.

part collector, freeing, cycles

import bitset { BitSet }
import ./free_space { FreeSpace, Span, max_small_words }
import ./layout { Address, Dying, Shape, null, offset, word_bytes }
import ./roots { RootTable }

// An address has 31 bits, and counts words.
const addressable_bytes = 16 << 30

const nursery_start: Address = 1

pub data Options {
  // The room for all that's alive at once. The system supplies its pages as they're first used.
  capacity_bytes: Size = 256 << 20,

  // A smaller nursery makes pauses shorter, and a larger one gives objects more time to die.
  nursery_bytes: Size = 1 << 20,

  // The steps of freeing that a collection may take, besides those that its survivors add.
  free_steps: Size = 4096,
} where capacity_bytes + nursery_bytes < addressable_bytes and free_steps > 0

// How many links, or bytes of data, an object has.
pub type Length = Int where 0 <= it < 1 << 32

// Refers to an object until the next collection, after which using it panics. Nothing ties it to
// one heap, so use it only with the heap that it came from.
pub type Ref { address: Address, collections: Int }

Ref is Equal

// Keeps an object alive until it's released. Use it only with the heap that it came from.
pub type Root = roots.Root

pub type TooManyRoots = roots.TooManyRoots

pub data OutOfMemory { wanted_bytes: Int }

OutOfMemory is Shown {
  fn text(self) -> Text {
    "the heap's capacity_bytes leaves no room for {@wanted_bytes} more bytes"
  }
}

// A link of an old object that has been written since the last collection, and its target then.
type LinkChange { owner: Address, index: u32, previous: Address }

pub unique type Heap {
  // The null word, the nursery and then the old space. The nursery is zeroed from nursery_next on.
  memory: List<u8>,
  old_space: Span,
  free_space: FreeSpace,
  roots: RootTable = RootTable.new(),
  nursery_next: Address = nursery_start,

  // The nursery is only filled as far as the old space is sure to have room for all of it, so that
  // a collection can't run out of memory halfway.
  nursery_limit: Address = nursery_start,
  young_in_place: List<Span> = [],
  words_in_place: Int = 0,
  changed_links: List<LinkChange> = [],

  // Survivors whose links are yet to be counted. It's only here so that its memory is reused.
  unscanned: List<Address> = [],
  first_dying: Address = null,
  free_steps: Size,
  pub readonly collections: Int = 0,

  // The old objects that haven't been freed, and their size with headers.
  pub readonly old_objects: Int = 0,
  pub readonly old_bytes: Int = 0,
}

pub fn Heap.new(options: Options = Options {}) -> Heap {
  start = nursery_start + u32(options.nursery_bytes / word_bytes)
  old_space = Span { start, end: start + u32(options.capacity_bytes / word_bytes) }
  var memory = List.filled(offset(old_space.end), u8(0))
  space = FreeSpace.new(edit memory, old_space)
  var heap = Heap { memory, old_space, free_space: space, free_steps: options.free_steps }
  heap.update_nursery_limit()
  heap
}

// Makes a young object whose links are empty and whose data is zeroed.
pub fn Heap.allocate(edit self, links: Length = 0, bytes: Length = 0) -> Ref fails OutOfMemory {
  shape = Shape { links: u32(links), bytes: u32(bytes) }
  words = shape.words()
  if words > @old_space.words() { fail OutOfMemory { wanted_bytes: words * word_bytes } }
  address = @allocate_in_nursery(words) else { @allocate_in_place(words) }
  layout.set_shape(edit @memory, address, shape)
  @ref_to(address)
}

fn Heap.allocate_in_nursery(edit self, words: Int) -> Address? {
  end = Int(@nursery_next) + words
  if words > max_small_words or end > @nursery_limit { return none }
  replace(edit @nursery_next, u32(end))
}

// An object that's too large to copy, or that finds the nursery full, starts in the old space. It's
// as young as any other, but if it survives, it stays where it is.
fn Heap.allocate_in_place(edit self, words: Int) -> Address {
  span = @make_room(words)
  @memory[offset(span.start)..offset(span.end)].fill(0)
  @young_in_place.push(span)
  @words_in_place += words
  span.start
}

// Does as much of the pending freeing as it has to before it refuses. That can't affect a Ref,
// since it only frees what was already out of reach at the last collection.
fn Heap.make_room(edit self, words: Int) -> Span {
  var report = Report {}
  loop {
    if @carve_unreserved(words) is some(span) { return span }
    if not @has_pending_frees() { fail OutOfMemory { wanted_bytes: words * word_bytes } }
    @free_dying(@free_steps, edit report)
  }
}

// Takes words from the old space, unless the nursery's objects might need them.
fn Heap.carve_unreserved(edit self, words: Int) -> Span? {
  span = try @free_space.carve(edit @memory, words, words)
  if @free_space.assured_words < @nursery_used().words() {
    @free_space.give_back(edit @memory, span)
    return none
  }

  @update_nursery_limit()
  span
}

fn Heap.nursery_used(self) -> Span { Span { start: nursery_start, end: @nursery_next } }

fn Heap.update_nursery_limit(edit self) {
  @nursery_limit = min(@old_space.start, nursery_start + u32(@free_space.assured_words))
}

// How many links an object has, including empty ones.
pub fn Heap.link_slots(self, object: Ref) -> Length {
  layout.shape_of(@memory, @address_of(object)).links
}

// Returns what one of an object's links leads to, or none if it's empty.
pub fn Heap.link(self, object: Ref, index: Int) -> Ref? {
  owner = @address_of(object)
  target = layout.target_of(@memory, owner, @link_index(owner, index))
  if target == null { none } else { @ref_to(target) }
}

// Changes no count. The first write to a link of an old object is logged for the next collection.
pub fn Heap.set_link(edit self, object: Ref, index: Int, target: Ref?) {
  owner = @address_of(object)
  link = @link_index(owner, index)
  address = if target is some(other) { @address_of(other) } else { null }
  if not layout.is_old(@memory, owner) {
    layout.set_target(edit @memory, owner, link, address)
    return
  }

  if not layout.is_logged(@memory, owner, link) {
    previous = layout.target_of(@memory, owner, link)
    @changed_links.push(LinkChange { owner, index: link, previous })
  }

  layout.set_logged_target(edit @memory, owner, link, address)
}

// Lends an object's data, to read or to change in place.
pub fn Heap.bytes(self, object: Ref) -> edit [u8] {
  address = @address_of(object)
  shape = layout.shape_of(@memory, address)
  start = layout.data_offset(address, shape)
  @memory[start..start + Int(shape.bytes)]
}

// Keeps an object alive, with all that it leads to, until the Root is released.
pub fn Heap.hold(edit self, object: Ref) -> Root fails TooManyRoots {
  @roots.add(@address_of(object))
}

pub fn Heap.get(self, root: Root) -> Ref { @ref_to(@roots.get(root)) }

// Makes a Root hold another object instead.
pub fn Heap.set(edit self, root: Root, object: Ref) { @roots.set(root, @address_of(object)) }

// Lets go of an object. Any later use of the Root panics.
pub fn Heap.release(edit self, root: Root) { @roots.release(root) }

// How many links from other old objects have been counted for an object, or none if it's young.
pub fn Heap.count(self, object: Ref) -> Int? {
  address = @address_of(object)
  if not layout.is_old(@memory, address) { return none }
  Int(layout.status_of(@memory, address) % layout.one_root)
}

fn Heap.ref_to(self, address: Address) -> Ref { Ref { address, collections: @collections } }

fn Heap.address_of(self, object: Ref) -> Address {
  if object.collections != @collections { panic("the Ref is from before the last collection") }
  object.address
}

fn Heap.link_index(self, owner: Address, index: Int) -> u32 {
  if not 0 <= index < layout.shape_of(@memory, owner).links { panic("the object has no such link") }
  u32(index)
}
