// The first chunk in each of the allocator's bins.
//
// Most bins are empty, so each has a bit that says whether it's filled, and so does each group of
// 64. Finding the next filled bin then reads only a few words, however far away that is.

import bitset { BitSet }
import ./layout { Address, null }

const bins_per_group = 64

pub type Bins { firsts: List<Address>, groups: List<u64>, filled_groups: BitSet }

pub fn Bins.new(count: Size) -> Bins {
  claim result.is_valid() and every bin: Int { result.first_at(bin) == null }

  Bins {
    firsts: List.filled(count, null),
    groups: List.filled(count.ceil_div(bins_per_group), u64(0)),
    filled_groups: BitSet.new(),
  }
}

// It's null if the bin is empty, or is past the last one.
pub fn Bins.first(self, bin: Int) -> Address {
  claim result == @first_at(bin)

  @firsts.get(bin) else null
}

pub inline fn Bins.set_first(edit self, bin: Size, chunk: Address) {
  claim if (old self).is_valid() { @is_valid() }
  claim every other: Int {
    @first_at(other) == if other == bin { chunk } else { (old self).first_at(other) }
  }

  @firsts[bin] = chunk
  index = bin / bins_per_group
  edit group = @groups[index]
  proof writing_a_bit(group, bin % 64)
  if chunk != null {
    if group == 0 { @filled_groups.add(index) }
    group |= bit_of(bin)
  } else {
    group &= ~bit_of(bin)
    if group == 0 { @filled_groups.remove(index) }
  }
}

// Returns the lowest bin from `start` on that has a chunk.
pub fn Bins.filled_from(self, start: Size) -> Int? {
  claim if @is_valid() and result is some(bin) { bin >= start and @first_at(bin) != null }
  claim if @is_valid() {
    every bin: Int {
      if bin >= start and @first_at(bin) != null { result is some(lowest) and lowest <= bin }
    }
  }

  index = start / bins_per_group
  group = try @groups.get(index)
  rest = group >> (start % bins_per_group)
  proof finding_a_bit(group, start % 64)
  if rest != 0 { return start + rest.trailing_zeros() }

  later = try @filled_groups.first_from(index + 1)
  later_group = @groups[later]
  proof finding_a_bit(later_group, 0)
  later * bins_per_group + later_group.trailing_zeros()
}

fn bit_of(bin: Size) -> u64 { u64(1) <<% (bin % bins_per_group) }

// The terms that the claims use.

pub spec fn Bins.first_at(self, bin: Int) -> Address {
  opaque

  @firsts.get(bin) else null
}

// Whether the bits say exactly which bins, and which groups, are filled.
pub spec fn Bins.is_valid(self) -> Bool {
  opaque

  @firsts.size <= @groups.size * 64
    and (every bin in 0..@groups.size * 64 {
      has_bit(@groups[bin / 64], bin % 64) == (@first_at(bin) != null)
    })
    and every index: Int {
      @filled_groups.has(index) == ((@groups.get(index) else 0) != 0)
    }
}

spec fn has_bit(group: u64, place: Int) -> Bool {
  opaque

  require 0 <= place < 64
  claim group != 0 or not result

  ((group >> place) & 1) == 1
}

proof fn writing_a_bit(group: u64, place: Int) {
  require 0 <= place < 64

  spec bit = u64(1) <<% place
  claim every other in 0..64 {
    has_bit(group | bit, other) == (other == place or has_bit(group, other))
      and has_bit(group & ~bit, other) == (other != place and has_bit(group, other))
  } by bits
}

proof fn finding_a_bit(group: u64, first: Int) {
  require 0 <= first < 64

  spec rest = group >> first
  spec found = first + rest.trailing_zeros()
  claim rest == 0 or found < 64 and has_bit(group, found) by bits
  claim every place in 0..64 {
    if first <= place < found { not has_bit(group, place) }
  } by bits
}
