// A service whose jobs each build a doubly linked list, and then drop it. It only collects when
// that's due, and never asks for a trace.

import ulterior { Heap, OutOfMemory, Root }
import ./charges { charge_of }

// Its nodes have at least two links. It collects if that's due after every `per_check` of them.
pub data Job { links: Int, bytes: Int, per_check: Int, nodes: Int = 100_000 }

pub data Outcome { served: Int = 0, most_refused_in_a_row: Int = 0 }

pub fn Job.node_charge(self) -> Int { charge_of(@links, @bytes) }

fn Job.build(self, edit heap: Heap, last: Root) {
  for number in 1..@nodes {
    node = heap.allocate(@links, @bytes)
    heap.set_link(heap.get(last), 0, node)
    heap.set_link(node, 1, heap.get(last))
    heap.set(last, node)
    if number % @per_check == 0 { heap.collect_if_due() }
  }
}

// A job stops at its first refusal. Returns whether it had none.
pub fn Job.run(self, edit heap: Heap) -> Bool {
  var last: Root? = none, is_served = true
  {
    root = heap.hold(heap.allocate(@links, @bytes))
    last = root
    @build(edit heap, root)
  } catch OutOfMemory(_) {
    is_served = false
  }

  if last is some(root) { heap.release(root) }
  heap.collect_if_due()
  is_served
}

pub fn Job.repeat(self, edit heap: Heap, times: Int) -> Outcome {
  var outcome = Outcome {}, in_a_row = 0
  for _ in 0..times {
    is_served = @run(edit heap)
    in_a_row = if is_served { 0 } else { in_a_row + 1 }
    outcome.served += Int(is_served)
    outcome.most_refused_in_a_row = max(outcome.most_refused_in_a_row, in_a_row)
  }

  outcome
}

// Panics unless each of 1,000 jobs is served, and they leave only garbage.
pub fn Job.serve_all(self, edit heap: Heap) {
  served = @repeat(edit heap, 1000).served
  Console.print("{self}: {served} were served")
  if served != 1000 { panic("every job is served") }

  heap.collect_cycles()
  if heap.old_objects != 0 { panic("a job leaves nothing") }
}
