// A stack whose pushes never take long, however many items it has.
//
// A List that grows moves all of its items at once, and reserved room waits for huge pages. This
// starts as one long list of zeros, which takes small pages as they're first used.

pub type Stack<T: Plain> { slots: List<T>, size: Size = 0 } where size <= slots.size

// It can hold up to `most` items. Every bit of `zero` has to be zero, or it takes all its pages
// now.
pub fn Stack.new(most: Size, zero: T) -> Stack<T> {
  claim result.items().is_empty()

  Stack { slots: List.filled(most, zero) }
}

pub inline fn Stack.push(edit self, item: T) {
  claim @items() == (old self).items() + [item]

  @slots[@size] = item
  @size += 1
}

pub inline fn Stack.pop(edit self) -> T? {
  claim if result is some(item) {
    (old self).items() == @items() + [item]
  } else {
    @items().is_empty() and identical(self, old self)
  }

  if @size == 0 { return none }
  @size -= 1
  @slots[@size]
}

pub fn Stack.clear(edit self) {
  claim @items().is_empty()

  @size = 0
}

// What the claims call its items, with the top one last.
pub spec fn Stack.items(self) -> [T] {
  opaque

  @slots[..@size]
}
