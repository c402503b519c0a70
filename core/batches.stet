// The table of large counts: for an object and a field's mask, how many batches have been moved
// out.
//
// A Map that grows moves all of its entries at once, so one Map for the whole heap would make a
// pause follow how much is kept. This has a small one for each block of addresses that has had an
// entry, and finds the blocks by region in the same way. None ever has more than a few thousand
// keys.

import ./layout { Address }

const words_per_block = 1 << 10
const words_per_region = 1 << 20

pub type Key = (Address, u16)

type Block = Map<Key, Int>
type Region = Map<u32, Block>

pub type Batches { regions: Map<u32, Region> = Map() }

pub fn Batches.new() -> Batches {
  claim every key: Key { result.at(key) is none }

  Batches {}
}

fn region_of(key: Key) -> u32 { key.0 / words_per_region }

fn block_of(key: Key) -> u32 { key.0 / words_per_block }

pub fn Batches.get(self, key: Key) -> Int? {
  claim result == @at(key)

  region = try @regions.get(region_of(key))
  block = try region.get(block_of(key))
  block.get(key)
}

pub fn Batches.put(edit self, key: Key, moved: Int) {
  claim every other: Key {
    @at(other) == if other == key { moved } else { (old self).at(other) }
  }

  edit region = @regions.get_or_insert(region_of(key), Map())
  edit block = region.get_or_insert(block_of(key), Map())
  block[key] = moved
}

// An empty block is kept for reuse. Once half of its memory has been freed, the runtime returns
// that to the system all at once, which took 33 ms for a table of 20 million entries.
pub fn Batches.remove(edit self, key: Key) {
  claim never frees
  claim every other: Key {
    @at(other) == if other == key { none } else { (old self).at(other) }
  }

  edit region = @regions.get(region_of(key)) else return
  edit block = region.get(block_of(key)) else return
  block.swap_remove(key)
}

// How many entries there are. It looks through the whole table.
pub fn Batches.count(self) -> Int {
  var total = 0
  for _, region in @regions {
    for _, block in region { total += block.size }
  }

  total
}

// The terms that the claims use.

pub spec fn Batches.at(self, key: Key) -> Int? {
  opaque

  @regions.get(region_of(key))?.get(block_of(key))?.get(key)
}

pub spec fn Batches.has(self, key: Key) -> Bool { @at(key) is not none }
