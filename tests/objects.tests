import ulterior { Heap, Options }

test "a new object is empty, and keeps what it's given" {
  var heap = Heap(Options { capacity_bytes: 1 << 16, nursery_bytes: each(0, 4096) })
  size = each(0, 5, 5000)
  first = heap.allocate(links: 3, bytes: size)
  second = heap.allocate(links: 1, bytes: 2)
  expect heap.link_slots(first) == 3 and heap.link(first, 2) is none
  expect heap.bytes(first) == List.filled(size, u8(0))

  heap.set_link(first, 2, second)
  heap.set_link(second, 0, first)
  heap.bytes(second).copy_from("hi")
  heap.bytes(first).fill(0xff)
  expect heap.link(first, 2) == second and heap.link(second, 0) == first
  expect heap.link(first, 1) is none and heap.bytes(second) == "hi".bytes

  heap.set_link(first, 2, none)
  expect heap.link(first, 2) is none
}

test "each root finds its own object" {
  var heap = Heap(Options { capacity_bytes: 8192, nursery_bytes: 1024 })
  first = heap.allocate()
  second = heap.allocate()
  steady = heap.hold(first)
  moved = heap.hold(first)
  heap.set(moved, second)
  expect heap.get(steady) == first and heap.get(moved) == second

  heap.release(moved)
  expect heap.hold(second) != moved and heap.get(steady) == first
}
