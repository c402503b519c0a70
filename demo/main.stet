// A chat service. Its rooms and their messages last, and each request makes scratch objects that
// don't.

import ulterior { Heap, Options, Ref, Root }

const room_count = 100

// A room's links, and a message's.
const newest_message = 0
const partner_room = 1
const earlier_message = 0

fn handle_request(edit heap: Heap, rooms: Root, number: Int) {
  room = room_at(heap, rooms, number / 10 % room_count)

  // Allocating never moves anything, so room is still good afterward.
  text = "message {number}"
  draft = heap.allocate(links: 1, bytes: text.size)
  heap.bytes(draft).copy_from(text)
  heap.set_link(draft, earlier_message, heap.link(room, newest_message))

  // One draft in ten is posted. The others are never counted, copied or even looked at.
  if number % 10 == 0 { heap.set_link(room, newest_message, draft) }
}

fn room_at(heap: Heap, rooms: Root, index: Int) -> Ref {
  heap.link(heap.get(rooms), index) else panic("the room is open")
}

fn serve(edit heap: Heap, rooms: Root) {
  for number in 0..200_000 {
    handle_request(edit heap, rooms, number)
    heap.collect_if_due()  // No Ref is in use between requests.
  }

  Console.print("200000 requests took {heap.collections} collections")
  heap.collect()
  if heap.link(room_at(heap, rooms, 0), newest_message) is some(message) {
    Console.print("{heap.old_objects} objects are old, such as {heap.bytes(message).utf8_lossy()}")
  }
}

fn close_one_room(edit heap: Heap, rooms: Root) {
  heap.set_link(heap.get(rooms), 0, none)
  Console.print("closing a room frees {heap.collect().freed} objects at first")
  while heap.has_pending_frees() { Console.print("  and then {heap.collect().freed}") }
}

fn close_as_partners(edit heap: Heap, rooms: Root, indexes: [Int; 2]) {
  first = room_at(heap, rooms, indexes[0])
  second = room_at(heap, rooms, indexes[1])
  heap.set_link(first, partner_room, second)
  heap.set_link(second, partner_room, first)
  for index in indexes { heap.set_link(heap.get(rooms), index, none) }
}

fn close_partner_rooms(edit heap: Heap, rooms: Root) {
  close_as_partners(edit heap, rooms, [1, 2])
  Console.print("closing two rooms that link to each other frees {heap.drain().freed} by counting")
  Console.print("  and {heap.collect_cycles().freed} by a full trace")

  close_as_partners(edit heap, rooms, [3, 4])
  heap.ask_for_trace()
  var freed = 0, pauses = 0
  while heap.is_tracing() or heap.has_pending_frees() {
    freed += heap.collect().freed
    pauses += 1
  }

  Console.print("closing two more frees {freed} by a paced trace, in {pauses} short pauses")
}

fn main() {
  var heap = Heap(Options { capacity_bytes: 4 << 20, nursery_bytes: 64 << 10, free_steps: 150 })
  rooms = heap.hold(heap.allocate(links: room_count))
  for index in 0..room_count {
    heap.set_link(heap.get(rooms), index, heap.allocate(links: 2))
  }

  serve(edit heap, rooms)
  close_one_room(edit heap, rooms)
  close_partner_rooms(edit heap, rooms)
}
