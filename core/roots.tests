test "a steady turnover of roots needs one slot" {
  var roots = RootTable.new(1)
  for _ in 0..100 { roots.release(roots.add(5)) }
  expect roots.slots.size == 1
}

test "a slot is retired before its generation can wrap around" {
  var roots = RootTable.new(1)
  roots.release(roots.add(5))
  roots.slots[0].generation = last_generation - 1
  roots.release(roots.add(5))
  expect roots.add(5).index == 1
}

expect RootTable.new(1).most_slots == (1 << 32) - 1
expect "{TooManyRoots {}}" == "a heap has fewer than 2^32 roots"

test "a full table refuses a root, keeps the others, and takes one again after a release" {
  var roots = RootTable.new(1, most_slots: 2)
  (first, second) = (roots.add(5), roots.add(6))
  expect roots.add(7) fails TooManyRoots {}
  expect roots.get(first) == 5 and roots.get(second) == 6 and roots.changes.size == 2

  roots.release(first)
  third = roots.add(8)
  expect roots.get(third) == 8 and roots.get(second) == 6
  expect roots.add(9) fails TooManyRoots {}
}
