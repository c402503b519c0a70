// Tests that have to see inside a heap.

test "a heap that has too many roots refuses one more, and goes on working" {
  var heap = Heap(Options { capacity_bytes: 8192, nursery_bytes: 1024 })
  heap.roots = RootTable.new(1, most_slots: 1)
  root = heap.hold(heap.allocate(bytes: 3))
  expect heap.hold(heap.allocate()) fails TooManyRoots {}
  expect heap.collect().promoted == 1 and heap.bytes(heap.get(root)).size == 3
}

test "the table of large counts has at most an entry for every 512 links and every 16 roots" {
  var heap = Heap(Options { capacity_bytes: 1 << 16, nursery_bytes: 1024 })
  hub = heap.hold(heap.allocate(links: 2100))
  popular = heap.hold(heap.allocate())
  var held = List<Root>()
  for (links, roots) in [
    (1023, 30),
    (1024, 31),
    (2100, 70),
    (512, 15),
    (511, 14),
    (2100, 70),
    (0, 0),
  ] {
    for index in 0..2100 {
      heap.set_link(heap.get(hub), index, if index < links { heap.get(popular) } else { none })
    }

    while held.size < roots { held.push(heap.hold(heap.get(popular))) }
    while held.size > roots { heap.release(held.remove(0)) }
    heap.drain()
    expect heap.count(heap.get(popular)) == links
    expect heap.counts.batches.count() <= min(1, links / 512) + min(1, (roots + 1) / 16)
    if links >= 1024 { expect heap.counts.batches.count() == 2 }
  }
}
