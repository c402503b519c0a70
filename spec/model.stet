// A heap as its proofs see it: a plain list of objects, which is never compiled. Each step of the
// real heap takes the same step here, and soundness.stet says how the two have to agree.

part of ulterior

// An object of the nursery is `copied` once it has a new home. One that has just got its first
// count is `promoted`, until its own links have been counted.
spec type Age = absent | young | copied | promoted | mature | dying

spec data Object {
  age: Age = :absent,
  shape: Shape = Shape { links: 0, bytes: 0 },
  links: List<Link> = [],
  holders: Holders = Holders { links: 0, roots: 0 },

  // For each link, the object whose count includes it, or null.
  counted: List<Address> = [],

  // How many links have been counted while it's promoted, or let go while it's being freed.
  done: Int = 0,

  // The words that it would take if it were copied out of the nursery, and then where it went.
  needs: Int = 0,
  home: Address = null,
}

spec fn new_object(shape: Shape, is_in_nursery: Bool) -> Object {
  Object {
    age: :young,
    shape,
    links: range_list(0, shape.links).map(_ => Link {}),
    counted: range_list(0, shape.links).map(_ => null),
    needs: if is_in_nursery { words_of(shape) } else { 0 },
  }
}

spec fn Object.is_old(self) -> Bool { @age is :mature | :dying }

spec fn Object.target(self, index: Int) -> Address { @links.get(index)?.target else null }

spec fn Object.with_counted(self, index: Int, target: Address) -> Object {
  claim every other: Address {
    if 0 <= index < @counted.size {
      result.counted.count_of(other)
        == @counted.count_of(other) - Int(@counted[index] == other) + Int(target == other)
    }
  }

  if not 0 <= index < @counted.size { return self }
  Object { ..self, counted: @counted.with_item_at(index, target) }
}

spec fn Object.with_link(self, index: Int, link: Link) -> Object {
  if not 0 <= index < @links.size { return self }
  Object { ..self, links: @links.with_item_at(index, link) }
}

// An object for each address.
spec type Objects { all: List<Object> } where all.size == 1 << 32

spec fn no_objects() -> Objects {
  opaque

  claim every address: Address {
    result.at(address) == Object {} and result.links_to(address) == 0
  }

  claim result.needs() == 0
    and result.old_count() == 0
    and result.old_words() == 0
    and result.charged_words() == 0

  Objects { all: range_list(0, 1 << 32).map(_ => Object {}) }
}

spec fn Objects.at(self, address: Address) -> Object {
  opaque

  @all[address]
}

spec fn Objects.has(self, address: Address) -> Bool { @at(address).age != :absent }

spec fn Objects.end_of(self, address: Address) -> Int { address + words_of(@at(address).shape) }

spec fn Objects.is_copied(self, address: Address) -> Bool { @at(address).age == :copied }

spec fn Objects.home_of(self, address: Address) -> Address {
  if @is_copied(address) { @at(address).home } else { address }
}

// How many links are counted for an object.
spec fn Objects.links_to(self, target: Address) -> Int {
  opaque

  claim result >= 0

  @all.sum(object => object.counted.count_of(target))
}

spec fn Objects.needs(self) -> Int {
  opaque

  claim result >= 0

  @all.sum(object => max(0, object.needs))
}

spec fn Objects.old_count(self) -> Int {
  opaque

  claim result >= 0

  @all.count(object => object.is_old())
}

spec fn Objects.old_words(self) -> Int {
  opaque

  @all.sum(object => object.old_words())
}

spec fn Object.old_words(self) -> Int {
  if @is_old() { charge_of(@shape) } else { 0 }
}

spec fn Objects.charged_words(self) -> Int {
  opaque

  @all.sum(object => object.charged_words())
}

spec fn Object.charged_words(self) -> Int {
  if @age is :absent | :copied { 0 } else { charge_of(@shape) }
}

spec fn Objects.with_object(self, address: Address, object: Object) -> Objects {
  opaque
  spec was = @at(address)

  claim every other: Address {
    result.at(other) == if other == address { object } else { @at(other) }
  }

  claim every target: Address {
    result.links_to(target)
      == @links_to(target) - was.counted.count_of(target) + object.counted.count_of(target)
  }

  claim result.needs() == @needs() - max(0, was.needs) + max(0, object.needs)
  claim result.old_count() == @old_count() - Int(was.is_old()) + Int(object.is_old())
  claim result.old_words() == @old_words() - was.old_words() + object.old_words()
  claim result.charged_words() == @charged_words() - was.charged_words() + object.charged_words()

  Objects { all: @all.with_item_at(address, object) }
}

spec fn Objects.without_nursery(self, old_start: Address) -> Objects {
  opaque

  claim every address: Address {
    result.at(address) == if address < old_start { Object {} } else { @at(address) }
  }

  Objects {
    all: range_list(0, 1 << 32).map(at => if at < old_start { Object {} } else { @all[at] }),
  }
}

// A set of addresses.
spec type Addresses { all: List<Bool> } where all.size == 1 << 32

spec fn no_addresses() -> Addresses {
  opaque

  claim every address: Address { not result.has(address) }

  Addresses { all: range_list(0, 1 << 32).map(_ => false) }
}

spec fn all_addresses() -> Addresses {
  opaque

  claim every address: Address { result.has(address) }

  Addresses { all: range_list(0, 1 << 32).map(_ => true) }
}

spec fn Addresses.has(self, address: Address) -> Bool {
  opaque

  @all[address]
}

spec fn Addresses.with_member(self, address: Address, is_member: Bool) -> Addresses {
  opaque

  claim every other: Address {
    result.has(other) == if other == address { is_member } else { @has(other) }
  }

  Addresses { all: @all.with_item_at(address, is_member) }
}

// The objects that have links.
spec fn Objects.linking(self) -> Addresses {
  opaque

  claim every address: Address { result.has(address) == (@at(address).shape.links > 0) }

  Addresses { all: @all.map(object => object.shape.links > 0) }
}

// Whether a set has all that the roots hold, and all that its own members link to.
spec fn Addresses.is_closed(self, objects: Objects, roots: RootTable) -> Bool {
  (every index: Int { roots.held_at(index) == null or @has(roots.held_at(index)) })
    and every address: Address {
      if @has(address) {
        every link in objects.at(address).links { link.target == null or @has(link.target) }
      }
    }
}

spec fn Addresses.is_within(self, other: Addresses) -> Bool {
  every address: Address {
    if @has(address) { other.has(address) }
  }
}

// What the roots lead to, which is what's in every closed set.
spec fn Objects.reachable(self, roots: RootTable) -> Addresses {
  opaque

  claim every address: Address { result.has(address) == @is_reachable(roots, address) }

  Addresses {
    all: range_list(0, 1 << 32).map(at => 0 <= at < 1 << 32 and @is_reachable(roots, u32(at))),
  }
}

spec fn Objects.is_reachable(self, roots: RootTable, address: Address) -> Bool {
  opaque

  every set: Addresses {
    if set.is_closed(self, roots) { set.has(address) }
  }
}

// A collection is `increasing`, `discarding` and then `decreasing`. The full trace is `sweeping`
// once it has marked.
spec type Phase = serving | increasing | discarding | decreasing | sweeping

spec data Model {
  objects: Objects = no_objects(),
  phase: Phase = :serving,

  // What the program may have a Ref to: all that a root led to at the last collection, and all that
  // has been allocated since.
  live: Addresses = no_addresses(),

  // The objects with links that were there when the paced trace began, and that it has neither
  // marked nor swept.
  suspects: Addresses = no_addresses(),

  // What was live when the last paced trace began, and all that has been allocated or copied since.
  // That trace has to free any other object, unless the full trace replaces it.
  spared: Addresses = no_addresses(),

  // How many entries of the log of changed links have been settled.
  settled: Int = 0,

  // An object that has its words, but no header.
  blank: Address = null,

  // A copy that's yet to get its first count.
  arriving: Address = null,

  // The object that's being scanned or freed. If it's back on the stack of dying objects, this also
  // has the link that it will go on from.
  busy: Address = null,
  resumes_at: u32? = none,
}

spec fn Model.can_free(self) -> Bool { @phase is not :increasing | :discarding }

spec fn Model.at(self, address: Address) -> Object { @objects.at(address) }

spec fn Model.with_object(self, address: Address, object: Object) -> Model {
  Model { ..self, objects: @objects.with_object(address, object) }
}

// Whether it's garbage that the full trace is going to sweep, whatever its count is.
spec fn Model.is_doomed(self, address: Address) -> Bool {
  @phase == :sweeping and @at(address).shape.links > 0 and not @live.has(address)
}

// Whether it's an object that no root led to when the last paced trace began.
spec fn Model.is_condemned(self, address: Address) -> Bool {
  @objects.has(address) and not @spared.has(address)
}

// The steps.

spec fn Model.after_decrease(self, address: Address, field: Field) -> Model {
  holders = @at(address).holders.plus(field, -1)
  age: Age = if holders.is_zero() { :dying } else { :mature }
  @with_object(address, Object { ..@at(address), holders, age })
}

spec fn Model.after_letting_go(self, owner: Address) -> Model {
  object = @at(owner)
  @with_object(owner, Object { ..object.with_counted(object.done, null), done: object.done + 1 })
}

spec fn Model.after_freeing(self, address: Address) -> Model {
  Model { ..@with_object(address, Object {}).after_clearing(address), blank: null, busy: null }
}

spec fn Model.after_clearing(self, address: Address) -> Model {
  Model { ..self, suspects: @suspects.with_member(address, false) }
}

spec fn Model.after_beginning_trace(self) -> Model {
  Model { ..self, suspects: @objects.linking(), spared: @live }
}

spec fn Model.after_abandoning(self) -> Model {
  Model { ..self, suspects: no_addresses(), spared: all_addresses() }
}

spec fn Model.after_cutting(self, owner: Address, index: Int) -> Model {
  @with_object(owner, @at(owner).with_counted(index, null).with_link(index, Link {}))
}

spec fn Model.after_adding(self, address: Address, shape: Shape, is_in_nursery: Bool) -> Model {
  Model {
    ..@with_object(address, new_object(shape, is_in_nursery)),
    live: @live.with_member(address, true),
    spared: @spared.with_member(address, true),
    blank: address,
  }
}

// A link that the program writes isn't counted until the next collection.
spec fn Model.after_writing(self, owner: Address, index: Int, target: Address) -> Model {
  object = @at(owner).with_counted(index, null)
  @with_object(owner, object.with_link(index, Link { target, is_logged: object.age == :mature }))
}

spec fn Model.after_copying(self, address: Address, home: Address) -> Model {
  twin = Object { ..@at(address), needs: 0 }
  moved = @with_object(home, twin).with_object(address, Object { ..twin, age: :copied, home })
  Model {
    ..moved,
    live: @live.with_member(home, true),
    spared: @spared.with_member(home, true),
    arriving: home,
  }
}

spec fn Model.after_increase(self, address: Address, field: Field) -> Model {
  object = @at(address)
  age: Age = if object.age == :young { :promoted } else { object.age }
  Model {
    ..@with_object(address, Object { ..object, holders: object.holders.plus(field, 1), age }),
    arriving: null,
  }
}

// The link is either the next of a survivor, or the next in the log.
spec fn Model.after_counting(self, owner: Address, link: Int, target: Address) -> Model {
  index = @index_of(owner, link)
  object = @at(owner)
    .with_counted(index, if target == owner { null } else { target })
    .with_link(index, Link { target })
  if object.age == :promoted {
    @with_object(owner, Object { ..object, done: object.done + 1 })
  } else {
    Model { ..@with_object(owner, object), settled: @settled + 1 }
  }
}

spec fn Model.after_scanning(self) -> Model {
  Model { ..@with_object(@busy, Object { ..@at(@busy), age: :mature, done: 0 }), busy: null }
}

spec fn Model.after_emptying_nursery(self, roots: RootTable, old_start: Address) -> Model {
  Model {
    ..self,
    objects: @objects.without_nursery(old_start),
    live: @objects.reachable(roots),
    phase: :discarding,
  }
}
