import random { Rng }
import ulterior { Heap, Options, Ref }

pub fn heap_with(nursery_bytes: Size, free_steps: Size = 1000) -> Heap {
  Heap(Options { capacity_bytes: 1 << 20, nursery_bytes, free_steps })
}

// Makes an object with two links, whose data is its name.
pub fn named(edit heap: Heap, name: Str) -> Ref {
  object = heap.allocate(links: 2, bytes: name.size)
  heap.bytes(object).copy_from(name)
  object
}

pub fn name_of(heap: Heap, object: Ref) -> Text { heap.bytes(object).utf8_lossy() }

// Often next to nothing, since that's where an object has the most work for its size.
pub fn any_length(edit rng: Rng, most: Int) -> Int {
  limit = [0, 2, 12, most][rng.below(4)]
  rng.between(0, limit)
}
