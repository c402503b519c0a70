// Tests that have to see inside a heap.

test "a heap that has too many roots refuses one more, and goes on working" {
  var heap = Heap(Options { capacity_bytes: 8192, nursery_bytes: 1024 })
  heap.roots = RootTable.new(1, most_slots: 1)
  root = heap.hold(heap.allocate(bytes: 3))
  expect heap.hold(heap.allocate()) fails TooManyRoots {}
  expect heap.collect().promoted == 1 and heap.bytes(heap.get(root)).size == 3
}
