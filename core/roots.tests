test "a steady turnover of roots needs one slot" {
  var roots = RootTable.new(1)
  for _ in 0..100 { roots.release(roots.add(5)) }
  expect roots.slots.size == 1
}

test "a slot is retired before its generation can wrap around" {
  var roots = RootTable.new(1)
  roots.release(roots.add(5))
  roots.slots[0].generation = last_generation - 1
  roots.release(roots.add(5))
  expect roots.add(5).index == 1
}
