// The table of objects that the program holds from outside the heap.

import ./layout { Address, null }

// A slot that reaches this generation is retired, since starting over would revive its old Roots.
const last_generation: u32 = 0xffff_ffff

// How many values each half of a Root's number has.
const half_of_number: u64 = 1 << 32

pub type Root { table: Int, index: u32, generation: u32 }

Root is Equal

pub data TooManyRoots {}

TooManyRoots is Shown {
  fn text(self) -> Text { "a heap has fewer than 2^32 roots" }
}

// The generation counts the times that the slot has been released.
type Slot { target: Address = null, generation: u32 = 0, is_logged: Bool = false }

// A slot that has been written since the last collection, and what it held then.
pub data RootChange { index: u32, previous: Address }

// Changes are logged so that a collection needn't look at the roots that stayed as they were.
pub type RootTable {
  pub readonly id: Int,
  most_slots: u32,
  slots: List<Slot> = [],
  vacant: List<u32> = [],
  pub readonly changes: List<RootChange> = [],
}
  claim every method { @keeps_released(old self) }

// Tables with different ids refuse each other's Roots. Only a test lowers the limit.
pub fn RootTable.new(id: Int, most_slots: u32 = u32.max_value()) -> RootTable {
  claim result.is_valid() and result.is_numbered() and result.id == id and result.is_logged_from(0)
  claim every index: Int { result.held_at(index) == null }
  claim every object: Address { result.counted_for(object) == 0 }

  RootTable { id, most_slots }
}

pub fn RootTable.add(edit self, target: Address) -> Root fails TooManyRoots {
  // It's only refused if there's no slot to be had, and then nothing changes.
  claim fails == (old @vacant.is_empty() and old @slots.size >= @most_slots)
  claim if fails { identical(self, old self) }

  // The Root is a new one, and every other still holds what it did.
  claim if succeeds and (old self).is_valid() {
    @is_valid()
      and @held_by(result) == target
      and @keeps_others(old self, result)
      and (old self).held_by(result) is none
      and not (old self).has_released(result)
  }

  claim if succeeds { @only_logged(old self, target) }
  claim if (old self).is_valid() and (old self).is_numbered() { @is_numbered() }

  index = @vacant.pop() else { @add_slot() }
  root = Root { table: @id, index, generation: @slots[index].generation }
  @set(root, target)
  root
}

fn RootTable.add_slot(edit self) -> u32 {
  if @slots.size >= @most_slots { fail TooManyRoots {} }
  @slots.push(Slot {})
  u32(@slots.size - 1)
}

pub fn RootTable.get(self, root: Root) -> Address {
  claim @accepts(root)
  claim if @held_by(root) is some(target) { result == target }

  @slots[@index_of(root)].target
}

pub fn RootTable.set(edit self, root: Root, target: Address) {
  claim (old self).accepts(root)
  claim if (old self).held_by(root) is not none { @held_by(root) == target }
  claim @keeps_others(old self, root)
  claim if (old self).is_valid() { @is_valid() }
  claim if (old self).is_numbered() and (old self).held_by(root) is not none { @is_numbered() }
  claim @logs_once(old self, root.index) and @only_logged(old self, target)

  index = @index_of(root)
  edit slot = @slots[index]
  if not slot.is_logged { @changes.push(RootChange { index, previous: slot.target }) }
  slot.is_logged = true
  slot.target = target
}

pub fn RootTable.release(edit self, root: Root) {
  claim (old self).accepts(root) and @has_released(root) and @target_at(root.index) == null
  claim if (old self).is_valid() and (old self).held_by(root) is not none {
    @is_valid() and @keeps_others(old self, root)
  }

  claim if (old self).is_numbered() { @is_numbered() }
  claim @logs_once(old self, root.index) and @only_logged(old self, null)

  @set(root, null)
  edit slot = @slots[root.index]
  slot.generation += 1
  if slot.generation < last_generation { @vacant.push(root.index) }
}

// The low half is the index plus one, so that no number is 0. The high half is the generation,
// offset by the table's id so that another table's numbers seldom match.
pub fn RootTable.number_of(self, root: Root) -> u64 {
  claim @accepts(root) and result == root.number() and result != 0

  index = @index_of(root)
  u64(root.generation +% u32.wrap(@id)) * half_of_number + u64(index + 1)
}

pub fn RootTable.find(self, number: u64) -> Root? {
  claim never panics
  claim if @is_numbered() and result is some(root) { @holds(root) and root.number() == number }
  claim every root: Root {
    if @is_numbered() and @holds(root) and root.number() == number { result == root }
  }

  index = try u32.of(Int(number % half_of_number) - 1)
  slot = try @slots.get(index)
  generation = u32(number / half_of_number) -% u32.wrap(@id)

  // An empty slot already has the generation of its next Root, which hasn't been handed out.
  if slot.target == null or slot.generation != generation { return none }
  Root { table: @id, index, generation }
}

pub fn RootTable.slot_count(self) -> Size {
  claim every index: Int { 0 <= index < result or @held_at(index) == null }

  @slots.size
}

pub fn RootTable.target_at(self, index: u32) -> Address { @slots[index].target }

// Gives a changed slot its object's final address, and has its next change logged again.
pub fn RootTable.settle(edit self, index: u32, target: Address) {
  claim @target_at(index) == target and not @slots[index].is_logged
  claim every root: Root {
    if root.index != index { @held_by(root) == (old self).held_by(root) }
  }

  claim if (old self).is_valid() { @is_valid() }

  claim @changes == old @changes
  claim every other: Int {
    @held_at(other) == if other == index { target } else { (old self).held_at(other) }
  }

  claim every other: Int {
    @is_logged_at(other) == (other != index and (old self).is_logged_at(other))
  }

  claim if (old self).is_logged_at(index) {
    every object: Address {
      @counted_for(object) == (old self).counted_for(object) + Int(object == target)
    }
  }

  @slots[index].target = target
  @slots[index].is_logged = false
}

// Forgets what a logged slot used to hold, so that nothing is let go for it.
pub fn RootTable.forget_previous(edit self, at: Int) {
  claim @changes
    == (old @changes).with_item_at(at, RootChange { ..(old @changes)[at], previous: null })
  claim every object: Address {
    object == null
      or @counted_for(object)
        == (old self).counted_for(object) - Int(object == (old @changes)[at].previous)
  }

  @changes[at].previous = null
}

pub fn RootTable.pop_change(edit self) -> RootChange? {
  claim if result is some(change) {
    old @changes == @changes + [change]
  } else {
    @changes.is_empty() and identical(self, old self)
  }

  claim every object: Address {
    @counted_for(object) == (old self).counted_for(object) - Int(result?.previous == object)
  }

  claim @holds_the_same(old self) and @has_nothing_logged() == (old self).has_nothing_logged()
  claim every object: Address { @settled_for(object) == (old self).settled_for(object) }

  @changes.pop()
}

fn RootTable.index_of(self, root: Root) -> u32 {
  if root.table != @id { panic("the Root is from another heap") }
  if @slots[root.index].generation != root.generation { panic("the Root has been released") }
  root.index
}

// The terms that the claims use.

// Whether a call may use a Root. With any other, it panics.
pub spec fn RootTable.accepts(self, root: Root) -> Bool {
  root.table == @id
    and root.index < @slots.size
    and root.generation == @slots[root.index].generation
}

pub spec fn RootTable.has_released(self, root: Root) -> Bool {
  root.table == @id and root.index < @slots.size and root.generation < @slots[root.index].generation
}

// A Root that had been released still is.
pub spec fn RootTable.keeps_released(self, before: RootTable) -> Bool {
  @id == before.id and @slots.size >= before.slots.size and every index in 0..before.slots.size {
    @slots[index].generation >= before.slots[index].generation
  }
}

// What a Root holds, if it has been handed out and not released.
pub spec fn RootTable.held_by(self, root: Root) -> Address? {
  if @accepts(root) and not @vacant.has(root.index) { @slots[root.index].target } else { none }
}

pub spec fn RootTable.holds(self, root: Root) -> Bool {
  @held_by(root) is some(target) and target != null
}

// It depends on the Root alone, so nothing that's done to the table can change it.
pub spec fn Root.number(self) -> Int {
  (@generation + @table).floor_mod(1 << 32) * (1 << 32) + @index + 1
}

// Each index fits in its half of a number, and a vacant slot can be told by its being empty.
pub spec fn RootTable.is_numbered(self) -> Bool {
  @slots.size < 1 << 32 and every index in @vacant { @held_at(index) == null }
}

pub spec fn RootTable.keeps_others(self, before: RootTable, root: Root) -> Bool {
  every other: Root {
    if other != root and before.held_by(other) is not none {
      @held_by(other) == before.held_by(other)
    }
  }
}

// No slot is listed as vacant twice.
pub spec fn RootTable.is_valid(self) -> Bool {
  (every index in @vacant { index < @slots.size }) and every i in 0..@vacant.size {
    every j in 0..i { @vacant[i] != @vacant[j] }
  }
}

// A slot's first change is logged, with what it held, and no later one is.
spec fn RootTable.logs_once(self, before: RootTable, index: u32) -> Bool {
  slot = before.slots.get(index) else return false
  added = if slot.is_logged { [] } else { [RootChange { index, previous: slot.target }] }
  @changes == before.changes + added and @slots.get(index)?.is_logged == true
}

// A released Root is refused from then on, and so is a Root of a table with another id.
pub proof fn stays_refused(before: RootTable, after: RootTable, root: Root) {
  require after.keeps_released(before)
  claim if before.has_released(root) { after.has_released(root) and not after.accepts(root) }
  claim if root.table != before.id { not after.accepts(root) }
}

// What a slot holds, for any index.
pub spec fn RootTable.held_at(self, index: Int) -> Address { @slots.get(index)?.target else null }

pub spec fn RootTable.is_logged_at(self, index: Int) -> Bool {
  @slots.get(index)?.is_logged else false
}

// The roots that are counted for an object: those that hold it and haven't changed, and those that
// held it before they did.
pub spec fn RootTable.counted_for(self, object: Address) -> Int {
  @settled_for(object) + @changes.count(change => change.previous == object)
}

pub spec fn RootTable.settled_for(self, object: Address) -> Int {
  @slots.count(slot => not slot.is_logged and slot.target == object)
}

// Whether the log, from one entry on, lists each changed slot once and no other.
pub spec fn RootTable.is_logged_from(self, first: Int) -> Bool {
  opaque

  first >= 0
    and (every at in first..@changes.size {
      @is_logged_at(@changes[at].index)
        and every other in first..at { @changes[other].index != @changes[at].index }
    })
    and every index: Int {
      if @is_logged_at(index) {
        any at in first..@changes.size { @changes[at].index == index }
      }
    }
}

// Whether a change is in the log and no count depends on it, and it brought no object but this one.
pub spec fn RootTable.only_logged(self, before: RootTable, target: Address) -> Bool {
  (not before.is_logged_from(0) or @is_logged_from(0))
    and (every object: Address {
      object == null or @counted_for(object) == before.counted_for(object)
    })
    and every index: Int {
      (@held_at(index) == before.held_at(index) or @held_at(index) == target)
        and (@is_logged_at(index)
          or not before.is_logged_at(index) and @held_at(index) == before.held_at(index))
    }
}

// Whether the same Roots are held, though their objects may have moved.
pub spec fn RootTable.has_same_roots(self, before: RootTable) -> Bool {
  @vacant == before.vacant
    and @id == before.id
    and @slots.size == before.slots.size
    and every index in 0..@slots.size { @slots[index].generation == before.slots[index].generation }
}

pub proof fn a_settled_root_counts(roots: RootTable, index: Int) {
  claim roots.held_at(index) == null
    or roots.is_logged_at(index)
    or roots.settled_for(roots.held_at(index)) > 0
}

pub spec fn RootTable.has_nothing_logged(self) -> Bool {
  every index: Int { not @is_logged_at(index) }
}

pub spec fn RootTable.holds_the_same(self, before: RootTable) -> Bool {
  @has_same_roots(before) and every index: Int { @held_at(index) == before.held_at(index) }
}

pub proof fn an_unheld_object_has_no_roots(roots: RootTable, object: Address) {
  require every index: Int { roots.held_at(index) != object }
  claim roots.settled_for(object) == 0
}
