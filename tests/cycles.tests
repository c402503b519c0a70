import ulterior { Report }
import /test/support/objects { list_of, number_in, pair }
import ./helpers { heap_with, name_of, named }

test "a young cycle needs no full trace" {
  var heap = heap_with(each(0, 4096))
  _ = pair(edit heap, links: 2, bytes: 8)
  expect heap.collect() == Report {} and heap.old_objects == 0
}

test "an old cycle is only freed by the full trace, which corrects the counts of what it held" {
  var heap = heap_with(4096)
  kept = heap.hold(pair(edit heap, links: 2, bytes: 8))
  dropped = heap.hold(pair(edit heap, links: 2, bytes: 8))
  heap.set_link(heap.get(dropped), 1, heap.get(kept))
  heap.collect()
  heap.release(dropped)
  expect heap.drain().freed == 0 and heap.count(heap.get(kept)) == 2

  expect heap.collect_cycles().freed == 2 and heap.old_objects == 2
  expect heap.count(heap.get(kept)) == 1
  expect number_in(heap, try heap.link(heap.get(kept), 0)) == 1
}

test "the full trace can start with young objects, logged changes and pending frees" {
  var heap = heap_with(4096, free_steps: 1)
  kept = heap.hold(pair(edit heap, links: 2, bytes: 8))
  dropped = heap.hold(list_of(edit heap, 500))
  heap.collect()
  heap.release(dropped)
  heap.collect()
  heap.set_link(heap.get(kept), 1, named(edit heap, "young"))
  expect heap.has_pending_frees()

  heap.collect_cycles()
  expect heap.old_objects == 3 and not heap.has_pending_frees()
  expect name_of(heap, try heap.link(heap.get(kept), 1)) == "young"
}

test "the full trace follows every link of a wide object" {
  var heap = heap_with(4096)
  links = each(1023, 1024, 1025, 2500)
  hub = heap.hold(heap.allocate(links))
  for index in 0..links {
    heap.set_link(heap.get(hub), index, pair(edit heap, links: 2, bytes: 8))
  }

  expect heap.collect_cycles().freed == 0

  heap.set_link(try heap.link(heap.get(hub), links - 1), 1, heap.get(hub))
  heap.release(hub)
  expect heap.drain().freed == 0
  expect heap.collect_cycles().freed == 1 + 2 * links and heap.old_bytes == 0
}

test "a large count in a freed cycle isn't passed on to the object that takes its place" {
  var heap = heap_with(0)
  for _ in 0..2 {
    popular = heap.allocate(links: 1)
    hub = heap.allocate(links: 2000)
    heap.set_link(popular, 0, hub)
    for index in 0..2000 { heap.set_link(hub, index, popular) }
    root = heap.hold(popular)
    heap.collect()
    expect heap.count(heap.get(root)) == 2000

    heap.release(root)
    expect heap.collect_cycles().freed == 2
  }
}
