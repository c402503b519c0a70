// The table of objects that the program holds from outside the heap.

import ./layout { Address, null }

// A slot that reaches this generation is retired, since starting over would revive its old Roots.
const last_generation: u32 = 0xffff_ffff

pub type Root { table: Int, index: u32, generation: u32 }

Root is Equal

pub data TooManyRoots {}

TooManyRoots is Shown {
  fn text(self) -> Text { "a heap has fewer than 2^32 roots" }
}

// The generation counts the times that the slot has been released.
type Slot { target: Address = null, generation: u32 = 0, is_logged: Bool = false }

// A slot that has been written since the last collection, and what it held then.
pub data RootChange { index: u32, previous: Address }

// Changes are logged so that a collection needn't look at the roots that stayed as they were.
pub type RootTable {
  id: Int,
  most_slots: u32,
  slots: List<Slot> = [],
  vacant: List<u32> = [],
  pub changes: List<RootChange> = [],
}

// Tables with different ids refuse each other's Roots. Only a test lowers the limit.
pub fn RootTable.new(id: Int, most_slots: u32 = u32.max_value()) -> RootTable {
  RootTable { id, most_slots }
}

pub fn RootTable.add(edit self, target: Address) -> Root fails TooManyRoots {
  index = @vacant.pop() else { @add_slot() }
  root = Root { table: @id, index, generation: @slots[index].generation }
  @set(root, target)
  root
}

fn RootTable.add_slot(edit self) -> u32 {
  if @slots.size >= @most_slots { fail TooManyRoots {} }
  @slots.push(Slot {})
  u32(@slots.size - 1)
}

pub fn RootTable.get(self, root: Root) -> Address { @slots[@index_of(root)].target }

pub fn RootTable.set(edit self, root: Root, target: Address) {
  index = @index_of(root)
  edit slot = @slots[index]
  if not slot.is_logged { @changes.push(RootChange { index, previous: slot.target }) }
  slot.is_logged = true
  slot.target = target
}

pub fn RootTable.release(edit self, root: Root) {
  @set(root, null)
  edit slot = @slots[root.index]
  slot.generation += 1
  if slot.generation < last_generation { @vacant.push(root.index) }
}

pub fn RootTable.each_target(self, visit: fn(Address)) {
  for slot in @slots {
    if slot.target != null { visit(slot.target) }
  }
}

pub fn RootTable.target_at(self, index: u32) -> Address { @slots[index].target }

// Gives a changed slot its object's final address, and has its next change logged again.
pub fn RootTable.settle(edit self, index: u32, target: Address) {
  @slots[index].target = target
  @slots[index].is_logged = false
}

fn RootTable.index_of(self, root: Root) -> u32 {
  if root.table != @id { panic("the Root is from another heap") }
  if @slots[root.index].generation != root.generation { panic("the Root has been released") }
  root.index
}
