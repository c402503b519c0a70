// How many links and roots hold each old object.
//
// An object's status has 10 bits for its links and 5 for its roots. When either field fills up,
// half of it is moved to a table, and it's moved back when the field runs out. So even an object
// that everything links to is only looked up once in hundreds of changes.

import ./layout { Address }
import ./memory { Memory }

// Where a kind of holder is counted in a status, and how much of its count moves at a time.
pub data Field { one: u16, mask: u16, batch: u16 }

pub const links = Field { one: 1, mask: 0x03ff, batch: 0x0200 }
pub const roots = Field { one: 0x0400, mask: 0x7c00, batch: 0x4000 }

// The object has batches in the table. With this bit, a status is only zero if nothing holds it.
const spilled_bit: u16 = 0x8000

// For an object and a field's mask, how many batches have been moved out. None of them is zero.
pub type Counts { batches: Map<(Address, u16), Int> = Map() }

pub fn Counts.new() -> Counts { Counts {} }

// Returns whether this is the object's first holder.
pub inline fn Counts.increase(
  edit self,
  edit memory: Memory,
  object: Address,
  field: Field,
) -> Bool {
  var status = layout.status_of(memory, object)
  if (status & field.mask) == field.mask { status = @spill(object, field, status) }
  layout.set_status(edit memory, object, status + field.one)
  status == 0
}

// Returns whether that was the object's last holder.
pub inline fn Counts.decrease(
  edit self,
  edit memory: Memory,
  object: Address,
  field: Field,
) -> Bool {
  var status = layout.status_of(memory, object)
  if (status & field.mask) == 0 { status = @refill(object, field, status) }
  layout.set_status(edit memory, object, status - field.one)
  status == field.one
}

fn Counts.spill(edit self, object: Address, field: Field, status: u16) -> u16 {
  @batches.increment((object, field.mask))
  (status - field.batch) | spilled_bit
}

fn Counts.refill(edit self, object: Address, field: Field, status: u16) -> u16 {
  edit left = @batches.get((object, field.mask)) else panic("only what was counted is let go")
  left -= 1
  if left == 0 { _ = @batches.swap_remove((object, field.mask)) }

  is_spilled = @batches.has((object, links.mask)) or @batches.has((object, roots.mask))
  (if is_spilled { status } else { status & ~spilled_bit }) + field.batch
}

// Call this before freeing an object that's still counted, as one in a cycle is.
pub fn Counts.forget(edit self, memory: Memory, object: Address) {
  if (layout.status_of(memory, object) & spilled_bit) == 0 { return }
  for field in [links, roots] { _ = @batches.swap_remove((object, field.mask)) }
}

pub fn Counts.of(self, memory: Memory, object: Address, field: Field) -> Int {
  status = layout.status_of(memory, object)
  batches = if (status & spilled_bit) == 0 { 0 } else { @batches.get((object, field.mask)) else 0 }
  (Int(status & field.mask) + batches * field.batch) / field.one
}
