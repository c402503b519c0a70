# Notes

## Rules that must always hold
1. Whatever I can reach from a root is still there, with the links and bytes that I gave it, whatever I do while a paced trace runs. That includes a young object held only by an old one, an old object held only by a live young one, and an object whose only link I move: increases are applied before decreases.
2. Once pending work is drained, every count exactly matches the links from other old objects.
3. A pause follows what I did since the last one, and not how much I keep or how much I just dropped, even a rare pause, and in any part of a paced trace. README.md gives the three rare exceptions, with their times.
4. I get all my garbage back: by counting, or by a full or paced trace if a cycle holds it. A paced trace always finishes, however fast I allocate or change links. Once pending freeing is done too, all that was garbage when it began is gone.
5. Running out of memory refuses one allocation, and leaves all that I can reach as it was. No length of 0 or more makes an allocation panic. A collection never runs out, whatever the holes are like and whatever survives.
6. A reference or a root that's out of date, or is another heap's, never reads or changes some other object.
7. A held root's number always gives me that root back, and I can use it like the original. Any other number gives none.
8. If I collect when it's due, garbage never leaves an allocation refused for good. That's about each allocation, and not about a whole job. Only old cycles need a growth percentage. There are two exceptions, both for a single large object: it needs the room of the cycles that are made during a trace, or live objects leave no hole that fits it.
9. With a growth percentage and the spare capacity that README.md advises, cycles never get me refused.

## Other rules
**Collections**
- An object becomes old by surviving one collection. A young object survives if any old object links to it, even one that has just become garbage. If nothing else holds it, it's then freed with that object.
- Only the links that changed are logged, each once between collections, and not the whole object.
- A collection is also due once the objects that started in the old space are charged three quarters of what's left in holes of over 2 KiB, since small holes may be no use to the next one.

**Allocation**
- An object of over 2 KiB, or one that finds the nursery full, starts in the old space. It's young and uncounted like any other, but isn't copied if it survives.
- Room for everything in the nursery is reserved in the old space, and the nursery is no larger than that room. So a heap that's nearly full has a smaller nursery or none, and any heap may refuse an allocation that would fit after a collection, if it needs the reserved room.
- That room is the greater of two amounts: all but the last 2 KiB of each hole, or half of all the holes that the nursery's largest object fits in, if those add up to 16 KiB. So holes of 16 bytes or more give a full nursery to objects that fit in them, once they add up to twice `nursery_bytes`.
- An object that's larger than the nursery's others may shrink it until the next collection. It starts in the old space instead if the nursery already holds more than would be left, or if such objects are rare and large holes can take them.
- When no other room is left, an object of 512 KiB or more is tried in each hole of about its size before it's refused. That search isn't repeated until a hole has been made that it fits in.

**Traces**
- A paced trace sweeps as far as the old space was in use when it began, holes included.
- It empties the links of the garbage that it finds, and frees what that leaves unheld with its own steps. Those count in `trace_steps`, and not in `free_steps`. What it has no steps left for is pending freeing like any other, and the sweep goes back to it first. So a trace doesn't finish before that's freed.
- The sweep counts in eighths of a step. It takes one for 32 bytes of memory, for cutting a link or letting one go, and for passing or freeing an object. Freeing takes three more for every 8 bytes that the object is charged, up to 24. A collection with any left may free one more object.
- For starting a trace by itself, a drain or a full trace is one collection, which ends when the call returns.
- The full trace takes no trace steps, so one trace finishes in it, even if a paced one was about to.

**Memory**
- The table of large counts is outside `capacity_bytes`. It has at most an entry for every 512 links and every 16 roots.
- Freed memory is reused, but only goes back to the system when the heap is dropped. That table and a paced trace's stack keep what they've used too.
