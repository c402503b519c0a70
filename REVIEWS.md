# Reviews

## 2027-01-08, of commit b933749
Three bugs, and no lost or changed object. Options are the defaults unless they're given.

### 1. Garbage leaves a service refused for good, in a heap with nothing live
Each job builds a doubly linked list of 3.2 MB out of 32-byte nodes, and then drops it.

```stet
import ulterior { Heap, Options, OutOfMemory, Root }

fn build(edit heap: Heap, last: Root) {
  for i in 1..100_000 {
    node = heap.allocate(links: 3, bytes: 4)
    heap.set_link(heap.get(last), 0, node)
    heap.set_link(node, 1, heap.get(last))
    heap.set(last, node)
    if i % 10_000 == 0 { heap.collect_if_due() }
  }
}

fn main() {
  var heap = Heap(Options { trace_growth_percent: 50 })
  var served = 0, last_served = 0
  for job in 1..=1_000_000 {
    {
      last = heap.hold(heap.allocate(links: 3, bytes: 4))
      var is_built = true
      build(edit heap, last) catch OutOfMemory(_) { is_built = false }
      heap.release(last)
      if is_built {
        served += 1
        last_served = job
      }
    } catch OutOfMemory(_) {}
    heap.collect_if_due()
  }
  Console.print("served {served}, last {last_served}, traces {heap.traces}, old_bytes {heap.old_bytes}")
  heap.collect_cycles()
  Console.print("{heap.old_objects}")
}
```

**Right:** jobs go on being served. Rule 11 and TICKET.md say that garbage never leaves such a service refused for good, and README.md says that "the room comes back". It isn't the exception in NOTES.md, since there's no large object, and a job needs 1.2% of the heap.

**Seen:** `served 290, last 290, traces 604, old_bytes 268152736`, and then `0`. So the last 999,710 jobs were all refused, while nearly 600 traces finished, and all 256 MiB was garbage. That run takes 6 minutes, but 20,000 jobs show it too. After `collect_cycles`, a job is served.

It also happens with a capacity of 1 GiB, with a growth of 1%, with nodes of 2 links and no data, and with nodes of 8 links and 8 bytes and a `collect_if_due` every 1,000 nodes. Nodes of 2 links and 8 or 40 bytes were never refused in 3,000 jobs.

### 2. README.md's spare capacity is far too little for cycles that are mostly links
Run 20,000 of those jobs, but call `collect_if_due` after every node.

**Right:** no refusal. At most 3.2 MB is live, and marking it takes 400,000 steps. So README.md's "16 bytes spare for each of those steps" comes to 6.4 MB, and there's 40 times that.

**Seen:** `old_bytes` reaches the capacity, and 9,884 of the 20,000 jobs are refused. With nodes of 16 links and 8 bytes, 18,036 are. README.md's own example of sessions, with 64 links and no data in each object, isn't refused, but peaks at 252 MiB for 2.7 MB that's live.

### 3. With `free_steps` of 1, one allocation takes minutes
1. Use a capacity of 4 GiB and `free_steps: 1`. Hold the heads of two lists, A and B.
2. Until it's refused: hold a buffer of 1,000,000 bytes, push 5,000 nodes of 1 link and 40 bytes, and collect. Every 100th of those nodes, and the last, goes on A, and the rest on B.
3. Drain, release every other buffer, and drain. Hold buffers of 1,010,000 bytes until one is refused.
4. Release B, collect, and allocate 1,010,000 bytes.

**Right:** under 2 s. Asking for 2,000,000 bytes instead does all of the pending freeing, and is refused in 1.5 s.

**Seen:** that one call took 210 s, and succeeded. It took 6.6 s in 1 GiB, and 0.3 s in 256 MiB. With `free_steps` of 64 or 4,096 it took 30 ms, so few users would meet this.

### For the owner to decide
These are known gaps, which I tried.
- **The open question in NOTES.md isn't limited to tight heaps.** Take the ticket's case 7 with the default 256 MiB, so that 127 MiB is spare, and ask for a brief buffer of 100 MiB after every 10,000 sessions. Two of the first 23 tries are served, and none of the other 3,977, through 164 traces. No session is refused. Buffers of 80 MiB are served a third of the time. The ticket's "must hold" has no such exception. Should it?
- **With no growth percentage, even garbage with no cycle can leave a service refused for good.** Hold a buffer of 150 MiB, collect, and release it. Then 1,000 tries at another, each followed by `collect_if_due`, are all refused, since no collection is due. The ticket left such refusals as they were, and README.md says to call `collect_cycles`. Should any refusal make a collection due?
- **A client can guess another's root number.** Two roots held one after the other had numbers that differ by 1, and `find_root(mine + 1)` gave the other. README.md warns of it, but the ticket hands these numbers to clients. Should they be hard to guess?

### Tried with no fault
- 3,000 random programs of 20,000 calls, checking for panics, hangs, data, numbers and that paced traces give all memory back. They had capacities from 0 to 3 MB, nurseries from 0 to over 16 MiB, steps of 1 to 2^56, and lengths at each edge of the layout and at 2^32 - 1.
- Jobs that build cycles of 64-byte nodes, in three shapes, and need up to 99% of the spare room. Each that fits at all kept being served.
- The time and memory of making heaps of up to 16 GiB, and 2,000 heaps at once. Numbers differ from run to run.
- README.md's three examples, from a project that imports the package.

### What's called proved
One sentence said more than its claims: that a finished paced trace leaves none of the garbage that it began with. In a scratch copy, I had `collect` abandon a half-swept trace and count it as finished, and `stet prove --thorough` still passed. The committed code doesn't do that. README.md now says which part is proved.

## 2027-01-08, a second review, of commit 28d00cb
Three more bugs, and again no lost or changed object. The code is as it was above, so those three are still open. Options are the defaults unless they're given.

### 1. A length of 4 GiB or more panics, where it should be refused
```stet
import ulterior { Heap, OutOfMemory }

fn main() {
  var heap = Heap()
  length = Env.args()[0].to_int() else return
  _ = heap.allocate(bytes: length) catch OutOfMemory(_) { return Console.print("refused") }
}
```

**Right:** 4294967296 is refused. README.md and NOTES.md say that an object that's charged more than the capacity is refused at once, and README.md calls that proved. The owner asked for it with "one bad length in a request" in mind (TICKET.md at 5b16d98). The type `Length` has a limit, but neither page mentions it, and it isn't in README.md's list of what panics.

**Seen:** 4294967295 is refused, but 4294967296 ends the program with exit code 101 and "The value doesn't meet its type's `where` clause". So does 5000000000 in a heap of 12 GiB, which has room for it.

### 2. Objects of up to 4 bytes are refused among 7 MB of holes that such objects left
1. Hold a table of 2,000,000 links. Until one is refused, put objects of 256 and of 4 bytes in it by turns, calling `collect_if_due` after each.
2. Empty the links to the small ones, and drain. Add objects of 256 bytes until one is refused, and call `collect_cycles`.
3. Serve 100,000 requests, each of which makes 40 brief objects of 4 bytes and calls `collect_if_due`.

**Right:** none is refused. There are 879,849 holes, each left by an object of just that shape, and 7,038,880 bytes of the capacity are uncharged. NOTES.md says that "holes of any size give a full nursery to objects that fit in them, once they add up to twice `nursery_bytes`", and README.md says that such objects stay cheap.

**Seen:** all 100,000 requests are refused, and each takes a collection. Only 12 of the evicted objects can be put back. Empty objects do the same. With 5 or 8 bytes in place of 4, none is refused, and there are 121 collections. Only 3% of the heap is lost here, so few users would meet this.

### 3. README.md's spare capacity is also too little beside buffers, or after many roots were released
This is the same paragraph as bug 2 above, but with README.md's own sessions. Use a growth of 50%, hold some buffers of 1 MiB, and then serve 5,000,000 of those sessions.

**Right:** no refusal in any row. Marking what's live takes about 25,000 steps, so the advice comes to 0.4 MB.

| Before the sessions | Spare | Refused |
|-|-:|-:|
| 245 buffers | 10 MiB | 4,494 |
| 200 buffers | 55 MiB | 0 |
| Hold 5,000,000 objects by a root each, release them all, `collect_cycles`, and then 200 buffers | 55 MiB | 5,418 |

The service recovers each time. A paced trace of an empty heap that once had 10 million roots takes 10 million steps, in 2,442 collections.

### For the owner to decide
- **One small survivor can halve the largest object for good.** With a growth of 50%, make a brief buffer of 130 MiB, hold an object of 8 bytes, and collect. Hold another, and collect. The next 999 such buffers are all refused, and so is one after `collect_cycles`, with only 24 KB live. If there's a collection between each buffer and its small object, all are served. README.md says to "leave some room for fragmentation", but nothing suggests half the heap, and the buffer that cost the room was garbage. Does rule 11 cover this?
- **One large survivor can undo a trace's pacing.** Hold a new buffer of 128 MiB during a paced trace, and collect. That pause took 0.1 ms beside 10,000 scattered records, 20 ms beside a million and 306 ms beside 10 million, where a full trace took 346 ms. A buffer of 16 MiB gave 45 ms. It's within the ticket's steps, but that ticket also says that no pause grows with what's kept. Should a collection's trace steps have a ceiling?
- **In a user's generated tests, two heaps can have the same id.** A test that has a parameter gets generated answers from `Random`, and there two new heaps both drew 4. One's Ref then changed the other's object, with no panic. README.md gives that one chance in 10^18. Tests without parameters were fine. Should it warn of this?
- **With no growth percentage, even young garbage can leave a service refused for good.** Hold a buffer of 650,000 bytes, and fill the heap with records of 4,000. Release the buffer and every other record, and call `collect_cycles`. Of 10,000 brief buffers of 100,000 bytes, each followed by `collect_if_due`, only the first 6 are served. With a growth of 50%, one in 7 is refused. This adds to the question above, of whether any refusal should make a collection due.
- **`hold` and `release` can stall among millions of roots.** The 4,194,305th `release` in a row took 19 and 21 ms in two heaps, and one `hold` took 15 ms, in a program that had dropped other heaps. In a new process neither took over 2.6 ms. Should README.md list them with the three long pauses?

### Tried with no fault
- A heap of the largest size, just under 16 GiB. Twelve random programs of 300,000 steps ran in it, behind about 4, 8 and 12 GiB of buffers, and in its last 1.5 MiB. They checked links, data, numbers and counts against a model, through both kinds of trace.
- A cycle through the last link of an object with 3.5 billion links, kept by both kinds of trace and then freed by a paced one.
- Holding and releasing one root over 2^32 times. No number was 0, and the first and the previous one always gave none.
- 500 tasks that open and close sessions by number in one shared heap, in a `stet release` of an importing program. README.md's sessions in JavaScript and WebAssembly builds.
- Keeping an object's `bytes` across a collection, which the compiler refuses. Making and dropping 10,000 heaps, which leaves no memory behind.
- bench/service.stet before and after the last ticket, three times each. It took 10.3 to 12.6 s before and 9.7 to 12.9 s after, so this machine can't tell them apart.
