// A caller's mistake has to panic, and not read or change some other object.

import runtime
import sim
import tasks
import ulterior { Heap, Options }

fn small_heap() -> Heap { Heap(Options { capacity_bytes: 8192, nursery_bytes: 1024 }) }

fn panics_with<E: Copy>(message: Str, mistake: concurrent fn() fails E) -> Bool {
  sim.allow_panics(1)
  tasks.isolated(() => mistake()) catch _ {
    return runtime.last_stop() is some(stop) and stop.message.contains(message)
  }

  false
}

test "a link that an object doesn't have can't be used" {
  (links, bytes) = each((2, 8), (0, 0), (0, 8), (2, 255), (255, 0), (256, 0))
  index = each(-1, links, 1 << 32)
  is_write = each(true, false)
  expect panics_with("no such link", () => {
    var heap = small_heap()
    object = heap.allocate(links, bytes)
    heap.bytes(object).fill(0xff)
    if is_write { heap.set_link(object, index, object) } else { _ = heap.link(object, index) }
  })
}

test "a released root doesn't reach the object that took its slot" {
  call = each("get", "set", "release")
  expect panics_with("has been released", () => {
    var heap = small_heap()
    object = heap.allocate()
    released = heap.hold(object)
    heap.release(released)
    _ = heap.hold(heap.allocate())
    match call {
      "get" => _ = heap.get(released)
      "set" => heap.set(released, object)
      else => heap.release(released)
    }
  })
}

test "a Ref from before a collection doesn't reach the object that took its place" {
  call = each("link", "link_slots", "bytes", "count", "hold", "set", "link from", "link to")
  expect panics_with("before the last collection", () => {
    var heap = small_heap()
    expired = heap.allocate(links: 1)
    heap.collect()
    current = heap.allocate(links: 1)
    root = heap.hold(current)
    match call {
      "link" => _ = heap.link(expired, 0)
      "link_slots" => _ = heap.link_slots(expired)
      "bytes" => heap.bytes(expired).fill(1)
      "count" => _ = heap.count(expired)
      "hold" => _ = heap.hold(expired)
      "set" => heap.set(root, expired)
      "link from" => heap.set_link(expired, 0, current)
      else => heap.set_link(current, 0, expired)
    }
  })
}
