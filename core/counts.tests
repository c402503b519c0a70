test "counts go up and down in runs as plain numbers would" (runs: List<(Bool, Bool, u8)>) {
  var memory = Memory.new(0, 2), counts = Counts.new(), expected = [0, 0]
  fields = [links, roots]
  for (is_root, is_increase, length) in runs + [(false, true, 255), (true, true, 255)] {
    kind = Int(is_root)
    for _ in 0..Int(length) * if is_root { 1 } else { 9 } {
      if is_increase {
        expect counts.increase(edit memory, 1, fields[kind]) == (expected == [0, 0])
        expected[kind] += 1
      } else if expected[kind] > 0 {
        expected[kind] -= 1
        expect counts.decrease(edit memory, 1, fields[kind]) == (expected == [0, 0])
      }
    }

    expect counts.of(memory, 1, links) == expected[0] and counts.of(memory, 1, roots) == expected[1]
  }

  for kind in if runs.size % 2 == 0 { [0, 1] } else { [1, 0] } {
    while expected[kind] > 0 {
      expected[kind] -= 1
      expect counts.decrease(edit memory, 1, fields[kind]) == (expected == [0, 0])
    }
  }

  expect counts.batches.count() == 0 and layout.status_of(memory, 1) == 0
}
