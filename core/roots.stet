// The table of objects that the program holds from outside the heap.

import ./layout { Address, null }

// A slot that reaches this generation is retired, since starting over would revive its old Roots.
const last_generation: u32 = 0xffff_ffff

pub type Root { index: u32, generation: u32 }

Root is Equal

pub data TooManyRoots {}

TooManyRoots is Shown {
  fn text(self) -> Text { "a heap has at most 2^32 roots" }
}

// The generation counts the times that the slot has been released.
type Slot { target: Address = null, generation: u32 = 0 }

pub type RootTable { slots: List<Slot>, vacant: List<u32> }

pub fn RootTable.new() -> RootTable { RootTable { slots: [], vacant: [] } }

pub fn RootTable.add(edit self, target: Address) -> Root fails TooManyRoots {
  index = @vacant.pop() else { @add_slot() }
  root = Root { index, generation: @slots[index].generation }
  @set(root, target)
  root
}

fn RootTable.add_slot(edit self) -> u32 {
  index = u32.of(@slots.size) else fail TooManyRoots {}
  @slots.push(Slot {})
  index
}

pub fn RootTable.get(self, root: Root) -> Address { @slots[@index_of(root)].target }

pub fn RootTable.set(edit self, root: Root, target: Address) {
  index = @index_of(root)
  @slots[index].target = target
}

pub fn RootTable.release(edit self, root: Root) {
  @set(root, null)
  edit slot = @slots[root.index]
  slot.generation += 1
  if slot.generation < last_generation { @vacant.push(root.index) }
}

fn RootTable.index_of(self, root: Root) -> u32 {
  if @slots[root.index].generation != root.generation { panic("the Root has been released") }
  root.index
}
