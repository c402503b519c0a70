test "a steady turnover of roots needs one slot" {
  var roots = RootTable.new(1)
  for _ in 0..100 { roots.release(roots.add(5)) }
  expect roots.slots.size == 1
}

test "a slot is retired before its generation can wrap around" {
  var roots = RootTable.new(1)
  roots.release(roots.add(5))
  roots.slots[0].generation = last_generation - 1
  roots.release(roots.add(5))
  expect roots.add(5).index == 1
}

expect RootTable.new(1).most_slots == (1 << 32) - 1
expect "{TooManyRoots {}}" == "a heap has fewer than 2^32 roots"

test "a full table refuses a root, keeps the others, and takes one again after a release" {
  var roots = RootTable.new(1, most_slots: 2)
  (first, second) = (roots.add(5), roots.add(6))
  expect roots.add(7) fails TooManyRoots {}
  expect roots.get(first) == 5 and roots.get(second) == 6 and roots.changes.size == 2

  roots.release(first)
  third = roots.add(8)
  expect roots.get(third) == 8 and roots.get(second) == 6
  expect roots.add(9) fails TooManyRoots {}
}

test "an empty slot answers to no number, not even its next Root's" {
  var roots = RootTable.new(each(0, 1, (1 << 32) - 1, (1 << 62) - 1))
  first = roots.add(5)
  roots.release(first)

  var later = copy roots
  next = later.add(6)
  expect next.index == first.index and later.find(later.number_of(next)) == next
  expect roots.find(later.number_of(next)) is none
}

test "a slot's last Root has a number, and the retired slot has none" {
  var roots = RootTable.new(each(0, 1, 2, (1 << 62) - 1))
  roots.release(roots.add(5))
  roots.slots[0].generation = last_generation - 1
  last = roots.add(5)
  number = roots.number_of(last)
  expect number != 0 and roots.find(number) == last

  roots.release(last)
  expect roots.find(number) is none and roots.find(number +% half_of_number) is none
}
