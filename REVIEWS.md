# Reviews

## 2027-01-08, of commit b933749
Three bugs, and no lost or changed object. Options are the defaults unless they're given.

### 1. Garbage leaves a service refused for good, in a heap with nothing live
Each job builds a doubly linked list of 3.2 MB out of 32-byte nodes, and then drops it.

```stet
import ulterior { Heap, Options, OutOfMemory, Root }

fn build(edit heap: Heap, last: Root) {
  for i in 1..100_000 {
    node = heap.allocate(links: 3, bytes: 4)
    heap.set_link(heap.get(last), 0, node)
    heap.set_link(node, 1, heap.get(last))
    heap.set(last, node)
    if i % 10_000 == 0 { heap.collect_if_due() }
  }
}

fn main() {
  var heap = Heap(Options { trace_growth_percent: 50 })
  var served = 0, last_served = 0
  for job in 1..=1_000_000 {
    {
      last = heap.hold(heap.allocate(links: 3, bytes: 4))
      var is_built = true
      build(edit heap, last) catch OutOfMemory(_) { is_built = false }
      heap.release(last)
      if is_built {
        served += 1
        last_served = job
      }
    } catch OutOfMemory(_) {}
    heap.collect_if_due()
  }
  Console.print("served {served}, last {last_served}, traces {heap.traces}, old_bytes {heap.old_bytes}")
  heap.collect_cycles()
  Console.print("{heap.old_objects}")
}
```

**Right:** jobs go on being served. Rule 11 and TICKET.md say that garbage never leaves such a service refused for good, and README.md says that "the room comes back". It isn't the exception in NOTES.md, since there's no large object, and a job needs 1.2% of the heap.

**Seen:** `served 290, last 290, traces 604, old_bytes 268152736`, and then `0`. So the last 999,710 jobs were all refused, while nearly 600 traces finished, and all 256 MiB was garbage. That run takes 6 minutes, but 20,000 jobs show it too. After `collect_cycles`, a job is served.

It also happens with a capacity of 1 GiB, with a growth of 1%, with nodes of 2 links and no data, and with nodes of 8 links and 8 bytes and a `collect_if_due` every 1,000 nodes. Nodes of 2 links and 8 or 40 bytes were never refused in 3,000 jobs.

### 2. README.md's spare capacity is far too little for cycles that are mostly links
Run 20,000 of those jobs, but call `collect_if_due` after every node.

**Right:** no refusal. At most 3.2 MB is live, and marking it takes 400,000 steps. So README.md's "16 bytes spare for each of those steps" comes to 6.4 MB, and there's 40 times that.

**Seen:** `old_bytes` reaches the capacity, and 9,884 of the 20,000 jobs are refused. With nodes of 16 links and 8 bytes, 18,036 are. README.md's own example of sessions, with 64 links and no data in each object, isn't refused, but peaks at 252 MiB for 2.7 MB that's live.

### 3. With `free_steps` of 1, one allocation takes minutes
1. Use a capacity of 4 GiB and `free_steps: 1`. Hold the heads of two lists, A and B.
2. Until it's refused: hold a buffer of 1,000,000 bytes, push 5,000 nodes of 1 link and 40 bytes, and collect. Every 100th of those nodes, and the last, goes on A, and the rest on B.
3. Drain, release every other buffer, and drain. Hold buffers of 1,010,000 bytes until one is refused.
4. Release B, collect, and allocate 1,010,000 bytes.

**Right:** under 2 s. Asking for 2,000,000 bytes instead does all of the pending freeing, and is refused in 1.5 s.

**Seen:** that one call took 210 s, and succeeded. It took 6.6 s in 1 GiB, and 0.3 s in 256 MiB. With `free_steps` of 64 or 4,096 it took 30 ms, so few users would meet this.

### For the owner to decide
These are known gaps, which I tried.
- **The open question in NOTES.md isn't limited to tight heaps.** Take the ticket's case 7 with the default 256 MiB, so that 127 MiB is spare, and ask for a brief buffer of 100 MiB after every 10,000 sessions. Two of the first 23 tries are served, and none of the other 3,977, through 164 traces. No session is refused. Buffers of 80 MiB are served a third of the time. The ticket's "must hold" has no such exception. Should it?
- **With no growth percentage, even garbage with no cycle can leave a service refused for good.** Hold a buffer of 150 MiB, collect, and release it. Then 1,000 tries at another, each followed by `collect_if_due`, are all refused, since no collection is due. The ticket left such refusals as they were, and README.md says to call `collect_cycles`. Should any refusal make a collection due?
- **A client can guess another's root number.** Two roots held one after the other had numbers that differ by 1, and `find_root(mine + 1)` gave the other. README.md warns of it, but the ticket hands these numbers to clients. Should they be hard to guess?

### Tried with no fault
- 3,000 random programs of 20,000 calls, checking for panics, hangs, data, numbers and that paced traces give all memory back. They had capacities from 0 to 3 MB, nurseries from 0 to over 16 MiB, steps of 1 to 2^56, and lengths at each edge of the layout and at 2^32 - 1.
- Jobs that build cycles of 64-byte nodes, in three shapes, and need up to 99% of the spare room. Each that fits at all kept being served.
- The time and memory of making heaps of up to 16 GiB, and 2,000 heaps at once. Numbers differ from run to run.
- README.md's three examples, from a project that imports the package.

### What's called proved
One sentence said more than its claims: that a finished paced trace leaves none of the garbage that it began with. In a scratch copy, I had `collect` abandon a half-swept trace and count it as finished, and `stet prove --thorough` still passed. The committed code doesn't do that. README.md now says which part is proved.
