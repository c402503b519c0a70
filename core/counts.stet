// How many links and roots hold each old object.
//
// An object's status has 10 bits for its links and 5 for its roots. When either field fills up,
// half of it is moved to a table, and it's moved back when the field runs out. So even an object
// that everything links to is only looked up once in hundreds of changes.

import ./batches { Batches }
import ./layout { Address }
import ./memory { Memory }

// Where a kind of holder is counted in a status, and how much of its count moves at a time.
pub table Field | one: u16 | mask: u16 | batch: u16 {
  links         | 0x0001   | 0x03ff    | 0x0200
  roots         | 0x0400   | 0x7c00    | 0x4000
}

pub const links = Field.links
pub const roots = Field.roots

// The object has batches in the table. With this bit, a status is only zero if nothing holds it.
const spilled_bit: u16 = 0x8000

pub type Counts { pub readonly batches: Batches = Batches.new() }
  claim every key: (Address, u16) {
    if @batches.at(key) is some(moved) {
      moved > 0 and (key.1 == links.mask or key.1 == roots.mask)
    }
  }

pub fn Counts.new() -> Counts {
  claim every key: (Address, u16) { not result.batches.has(key) }

  Counts {}
}

// Returns whether this is the object's first holder.
pub inline fn Counts.increase(
  edit self,
  edit memory: Memory,
  object: Address,
  field: Field,
) -> Bool {
  spec before = (old self).holders(old memory, object)

  claim if before is some(held) {
    @holders(memory, object) == held.plus(field, 1) and result == held.is_zero()
  }

  claim @keeps_others(old self, object)
  claim layout.only_wrote_status(memory, old memory, object)

  var status = layout.status_of(memory, object)
  if (status & field.mask) == field.mask { status = @spill(object, field, status) }
  layout.set_status(edit memory, object, status + field.one)
  status == 0
}

// Returns whether that was the object's last holder.
pub inline fn Counts.decrease(
  edit self,
  edit memory: Memory,
  object: Address,
  field: Field,
) -> Bool {
  spec before = (old self).holders(old memory, object)

  claim if before is some(held) {
    @holders(memory, object) == held.plus(field, -1) and result == held.plus(field, -1).is_zero()
  }

  claim @keeps_others(old self, object)
  claim layout.only_wrote_status(memory, old memory, object)

  var status = layout.status_of(memory, object)
  if (status & field.mask) == 0 { status = @refill(object, field, status) }
  layout.set_status(edit memory, object, status - field.one)
  status == field.one
}

fn Counts.spill(edit self, object: Address, field: Field, status: u16) -> u16 {
  claim if (status & field.mask) == field.mask {
    result == status % spilled_bit - field.batch + spilled_bit
  }

  claim @batches.at((object, field.mask)) == ((old @batches).at((object, field.mask)) else 0) + 1
  claim every key: (Address, u16) {
    key == (object, field.mask) or @batches.at(key) == (old @batches).at(key)
  }

  moved = @batches.get((object, field.mask)) else 0
  @batches.put((object, field.mask), moved + 1)
  (status - field.batch) | spilled_bit
}

fn Counts.refill(edit self, object: Address, field: Field, status: u16) -> u16 {
  key = (object, field.mask)
  moved = @batches.get(key) else panic("only what was counted is let go")
  if moved > 1 { @batches.put(key, moved - 1) } else { @batches.remove(key) }

  is_spilled =
    @batches.get((object, links.mask)) is not none or @batches.get((object, roots.mask)) is not none
  (if is_spilled { status } else { status & ~spilled_bit }) + field.batch
}

// Call this before freeing an object that's still counted, as one in a cycle is.
pub fn Counts.forget(edit self, memory: Memory, object: Address) {
  claim if (old self).holders(memory, object) is not none { not @has_entry(object) }
  claim @keeps_others(old self, object)

  if (layout.status_of(memory, object) & spilled_bit) == 0 { return }
  for field in [links, roots] { @batches.remove((object, field.mask)) }
}

pub fn Counts.of(self, memory: Memory, object: Address, field: Field) -> Int {
  claim if @holders(memory, object) is some(held) {
    (field != links or result == held.links) and (field != roots or result == held.roots)
  }

  status = layout.status_of(memory, object)
  batches = if (status & spilled_bit) == 0 { 0 } else { @batches.get((object, field.mask)) else 0 }
  (Int(status & field.mask) + batches * field.batch) / field.one
}

// The terms that the claims use.

// An object's two counts, as plain numbers.
pub spec data Holders { links: Int, roots: Int }

pub spec fn Holders.is_zero(self) -> Bool { @links == 0 and @roots == 0 }

pub spec fn Holders.plus(self, field: Field, change: Int) -> Holders {
  if field == links {
    Holders { ..self, links: @links + change }
  } else {
    Holders { ..self, roots: @roots + change }
  }
}

// What a status and the table add up to. It's none if they disagree on whether there's an entry.
pub spec fn Counts.holders(self, memory: Memory, object: Address) -> Holders? {
  @holders_by(layout.status_at(memory, object), object)
}

pub spec fn Counts.holders_by(self, status: Int, object: Address) -> Holders? {
  if (status >= 1 << 15) != @has_entry(object) { return none }
  Holders {
    links: status % 1024 + (@batches.at((object, links.mask)) else 0) * 512,
    roots: status / 1024 % 32 + (@batches.at((object, roots.mask)) else 0) * 16,
  }
}

pub spec fn Counts.has_entry(self, object: Address) -> Bool {
  @batches.has((object, links.mask)) or @batches.has((object, roots.mask))
}

pub spec fn Counts.keeps_others(self, before: Counts, object: Address) -> Bool {
  every key: (Address, u16) {
    if key != (object, links.mask) and key != (object, roots.mask) {
      @batches.at(key) == before.batches.at(key)
    }
  }
}

// An object looks old exactly while something is counted for it. It only has an entry in the table
// while it has 512 links or 16 roots, so one that's freed by its count leaves none.
pub proof fn what_holders_mean(counts: Counts, memory: Memory, object: Address) {
  claim if counts.holders(memory, object) is some(held) {
    held.links >= 0
      and held.roots >= 0
      and (layout.status_at(memory, object) == 0) == held.is_zero()
      and (held.links >= 512 or not counts.batches.has((object, links.mask)))
      and (held.roots >= 16 or not counts.batches.has((object, roots.mask)))
  }
}
