// A caller's mistake has to panic, and not read or change some other object.

import runtime
import sim
import tasks
import ulterior { Heap, Options, Ref, Root }

fn small_heap() -> Heap { Heap(Options { capacity_bytes: 8192, nursery_bytes: 1024 }) }

fn panics_with<E: Copy>(message: Str, mistake: concurrent fn() fails E) -> Bool {
  sim.allow_panics(1)
  tasks.isolated(() => mistake()) catch _ {
    return runtime.last_stop() is some(stop) and stop.message.contains(message)
  }

  false
}

fn use_root(edit heap: Heap, root: Root, call: Str) {
  match call {
    "get" => _ = heap.get(root)
    "set" => heap.set(root, heap.allocate())
    "number_of" => _ = heap.number_of(root)
    else => heap.release(root)
  }
}

// First makes an object, which takes the nursery's first place if that's free.
fn use_ref(edit heap: Heap, object: Ref, call: Str) {
  current = heap.allocate(links: 1, bytes: 8)
  root = heap.hold(current)
  match call {
    "link" => _ = heap.link(object, 0)
    "link_slots" => _ = heap.link_slots(object)
    "bytes" => heap.bytes(object).fill(1)
    "count" => _ = heap.count(object)
    "hold" => _ = heap.hold(object)
    "set" => heap.set(root, object)
    "link from" => heap.set_link(object, 0, current)
    else => heap.set_link(current, 0, object)
  }
}

test "a link that an object doesn't have can't be used" {
  (links, bytes) = each((2, 8), (0, 0), (0, 8), (2, 255), (255, 0), (256, 0))
  index = each(-1, links, 1 << 32)
  is_write = each(true, false)
  expect panics_with("no such link", () => {
    var heap = small_heap()
    object = heap.allocate(links, bytes)
    heap.bytes(object).fill(0xff)
    if is_write { heap.set_link(object, index, object) } else { _ = heap.link(object, index) }
  })
}

test "a negative length panics, even beside one that would be refused" {
  (links, bytes) = each((-1, 0), (0, -1), (-1, 1 << 32), (1 << 32, -1))
  expect panics_with("", () => {
    var heap = small_heap()
    _ = heap.allocate(links, bytes) catch _ { return }
  })
}

test "a released root doesn't reach the object that took its slot" {
  call = each("get", "set", "release", "number_of")
  expect panics_with("has been released", () => {
    var heap = small_heap()
    released = heap.hold(heap.allocate())
    heap.release(released)
    _ = heap.hold(heap.allocate())
    use_root(edit heap, released, call)
  })
}

test "a root that was released by way of its number can't be used" {
  call = each("get", "set", "release", "number_of")
  expect panics_with("has been released", () => {
    var heap = small_heap()
    original = heap.hold(heap.allocate())
    heap.release(heap.find_root(heap.number_of(original)) else panic("the root is held"))
    heap.drain()
    use_root(edit heap, original, call)
  })
}

test "a Ref from before a collection doesn't reach the object that took its place" {
  call = each("link", "link_slots", "bytes", "count", "hold", "set", "link from", "link to")
  expect panics_with("before the last collection", () => {
    var heap = small_heap()
    expired = heap.allocate(links: 1)
    heap.collect()
    use_ref(edit heap, expired, call)
  })
}

test "a Ref of another heap doesn't reach the object at the same place in this one" {
  call = each("link", "link_slots", "bytes", "count", "hold", "set", "link from", "link to")
  collections = each(0, 1)
  expect panics_with("the Ref is from another heap", () => {
    var heap = small_heap(), other = small_heap()
    for _ in 0..collections {
      heap.collect()
      other.collect()
    }

    foreign = other.allocate(links: 1, bytes: 8)
    use_ref(edit heap, foreign, call)
  })
}

test "a Root of another heap doesn't reach the object in the same slot of this one" {
  call = each("get", "set", "release", "number_of")
  has_same_slot = each(true, false)
  expect panics_with("the Root is from another heap", () => {
    var heap = small_heap(), other = small_heap()
    foreign = other.hold(other.allocate())
    if has_same_slot { _ = heap.hold(heap.allocate()) }
    use_root(edit heap, foreign, call)
  })
}

test "Refs and Roots of two heaps are never equal" {
  var heap = small_heap(), other = small_heap()
  (object, foreign) = (heap.allocate(), other.allocate())
  expect object != foreign and heap.hold(object) != other.hold(foreign)
}

test "a heap of 16 GiB, whose last words a link couldn't hold, can't be asked for" {
  nursery_bytes = each(0, 1 << 20)
  expect Options { capacity_bytes: (16 << 30) - nursery_bytes - 1, nursery_bytes }.free_steps > 0
  expect panics_with("", () => {
    _ = Options { capacity_bytes: (16 << 30) - nursery_bytes, nursery_bytes }
  })
}
