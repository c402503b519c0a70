// A service whose sessions are cycles. It never asks for a trace.

import ulterior { Heap, Root }
import ./charges { charge_of, link_bytes }
import ./timing { time_pause_if_due }

pub const open_sessions = 5000

pub const record_charge = charge_of(links: 1, bytes: 40)

// That and its link in the table.
pub const bytes_per_record = record_charge + link_bytes

// Holds a table of records. Record n is in link n * stride of it, so a large prime scatters them.
pub fn load(edit heap: Heap, records: Int, stride: Int = 1) -> List<Duration> {
  var pauses = List<Duration>()
  table = heap.hold(heap.allocate(links: records))
  for number in 0..records {
    heap.set_link(heap.get(table), number * stride % records, heap.allocate(links: 1, bytes: 40))
    time_pause_if_due(edit heap, edit pauses)
  }

  pauses
}

// Puts a new session in the place of an earlier one.
pub fn open(edit heap: Heap, table: Root, number: Int, state_bytes: Int) {
  session = heap.allocate(links: 1, bytes: 40)
  state = heap.allocate(links: 1, bytes: state_bytes)
  heap.set_link(session, 0, state)
  heap.set_link(state, 0, session)
  heap.set_link(heap.get(table), number % open_sessions, session)
}

pub fn serve(edit heap: Heap, sessions: Int, state_bytes: Int) -> List<Duration> {
  var pauses = List<Duration>()
  table = heap.hold(heap.allocate(links: open_sessions))
  for number in 0..sessions {
    open(edit heap, table, number, state_bytes)
    time_pause_if_due(edit heap, edit pauses)
  }

  pauses
}
