import ulterior { Report }
import /test/support/objects { fan, list_of }
import ./helpers { heap_with, name_of, named }

test "an old object held only by a young one survives exactly if that one does" {
  var heap = heap_with(each(0, 4096))
  is_young_live = each(true, false)
  owner = heap.hold(named(edit heap, "owner"))
  heap.set_link(heap.get(owner), 0, named(edit heap, "old"))
  heap.collect()

  young = named(edit heap, "young")
  heap.set_link(young, 0, heap.link(heap.get(owner), 0))
  heap.set_link(heap.get(owner), 0, none)
  if is_young_live {
    root = heap.hold(young)
    expect heap.drain().freed == 0
    kept = try heap.link(heap.get(root), 0)
    expect name_of(heap, kept) == "old" and heap.count(kept) == 1
  } else {
    expect heap.drain().freed == 1 and heap.old_objects == 1
  }
}

test "moving the only link to an object doesn't free it, whichever write is logged first" {
  var heap = heap_with(4096)
  root = heap.hold(named(edit heap, "owner"))
  heap.set_link(heap.get(root), 0, named(edit heap, "moved"))
  heap.collect()

  owner = heap.get(root)
  moved = heap.link(owner, 0)
  if each(true, false) { heap.set_link(owner, 0, none) }
  heap.set_link(owner, 1, moved)
  heap.set_link(owner, 0, none)
  expect heap.drain().freed == 0
  expect heap.count(try heap.link(heap.get(root), 1)) == 1
}

test "an object that only holds itself is freed by its count" {
  var heap = heap_with(4096)
  root = heap.hold(named(edit heap, "loop"))
  heap.set_link(heap.get(root), 0, heap.get(root))
  heap.collect()
  heap.release(root)
  expect heap.collect().freed == 1 and heap.old_bytes == 0
}

test "a pause doesn't grow with the old objects, the roots or the object that was changed" {
  var heap = heap_with(4096)
  size = each(10, 5000)
  table = heap.hold(fan(edit heap, size))
  for _ in 0..size { _ = heap.hold(heap.allocate()) }
  heap.collect()

  heap.set_link(heap.get(table), 7, list_of(edit heap, 3))
  expect heap.collect()
    == Report { promoted: 3, scanned_links: 3, settled: 1, freed: 1, free_steps: 1 }
}

test "freeing a long chain or one wide object is spread over collections" {
  var heap = heap_with(4096, free_steps: 100)
  is_chain = each(true, false)
  root = heap.hold(if is_chain { list_of(edit heap, 5000) } else { fan(edit heap, 5000) })
  heap.collect()
  heap.release(root)

  for _ in 0..60 {
    expect heap.collect().free_steps == 100 and heap.has_pending_frees()
  }

  expect heap.drain().free_steps == if is_chain { 4000 } else { 4001 }
  expect not heap.has_pending_frees() and heap.old_objects == 0 and heap.old_bytes == 0
}

test "a count includes links from garbage until that's drained" {
  var heap = heap_with(4096, free_steps: 4)
  kept = heap.hold(named(edit heap, "kept"))
  dropped = heap.hold(heap.allocate(links: 10))
  for index in 0..10 { heap.set_link(heap.get(dropped), index, heap.get(kept)) }
  heap.collect()

  heap.release(dropped)
  heap.collect()
  expect heap.count(heap.get(kept)) == 6
  heap.drain()
  expect heap.count(heap.get(kept)) == 0
}

test "freeing keeps up with survivors, even on the smallest budget" {
  var heap = heap_with(4096, free_steps: 1)
  root = heap.hold(heap.allocate())
  for _ in 0..50 {
    heap.set(root, list_of(edit heap, 100))
    heap.collect()
    expect heap.old_objects == 100
  }
}

test "an object that very many links and roots hold is freed with the last of them" {
  var heap = heap_with(4096)
  popular = named(edit heap, "popular")
  hub = heap.hold(heap.allocate(links: 3000))
  for index in 0..3000 { heap.set_link(heap.get(hub), index, popular) }
  var roots = List.filled_by(100, _ => heap.hold(popular))
  heap.collect()
  expect heap.count(heap.get(roots[0])) == 3000

  roots.insert(each(0, 100), hub)
  for root in roots[..100] { heap.release(root) }
  heap.drain()
  expect heap.old_objects == if roots[100] == hub { 2 } else { 1 }
  heap.release(roots[100])
  heap.drain()
  expect heap.old_objects == 0
}
