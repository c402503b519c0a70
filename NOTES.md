# Notes

## Open questions
- Does rule 11 cover a whole job that needs over half of the spare room? Each of its objects is given in the end, so it finishes if it keeps what it has and tries again. But one that drops its cycles at its first refusal, and starts over, may never finish: a trace that growth starts partway through a try leaves that try's cycles, so each trace frees only part of the room. It's rule 11's first exception, but for many small objects, and needs a heap with far less than the advised spare capacity. Mending it would take restarting a trace at a refusal, holding other allocations back, or changing when growth starts a trace, and the tickets rule out all three. So for now README.md gives it as a limit.

## Rules that must always hold
1. Whatever I can reach from a root is still there, with the links and bytes that I gave it. That includes a young object held only by an old one, and an old object held only by a live young one.
2. Moving the only link to an object never frees it: increases are applied before decreases.
3. Once pending work is drained, every count exactly matches the links from other old objects.
4. A pause follows what I did since the last one, and not how much I keep or how much I just dropped, even a rare pause, and in any part of a paced trace.
5. I get all my garbage back: by counting, or by a full or paced trace if a cycle holds it.
6. Running out of memory refuses one allocation, and leaves all that I can reach as it was. A collection never runs out, whatever the holes are like and whatever survives.
7. A reference or a root that's out of date, or is another heap's, never reads or changes some other object.
8. A paced trace never frees or changes what I can reach, whatever I do while it runs.
9. A paced trace always finishes, however fast I allocate or change links. Once pending freeing is done too, all that was garbage when it began is gone.
10. A held root's number always gives me that root back, and I can use it like the original. Any other number gives none.
11. If I collect when it's due, garbage never leaves me refused for good. Only old cycles need a growth percentage. There are two exceptions, both for a single large object: it needs the room of the cycles that are made during a trace, or live objects leave no hole that fits it.
12. No length of 0 or more makes an allocation panic.
13. With a growth percentage and the spare capacity that README.md advises, cycles never get me refused.

## Other rules
- Each heap draws a random id, by which it refuses another heap's Refs and Roots. So a program has to grant the package `may use Random`.
- A released root's number is never given to a later root of that heap.
- A root's number depends on its heap's id, so it differs from run to run, and another heap's number almost always gives none. 64 bits leave no room to make that certain.
- Only the program starts a collection. Allocating never moves an object.
- A count leaves out roots, and an object's links to itself.
- Only the links that changed are logged, each once between collections, and not the whole object.
- A header is charged 16 bytes, though it takes 4 or 12. So a heap can be full by its charges while it still has room.
- An object becomes old by surviving one collection.
- An object of over 2 KiB, or one that finds the nursery full, starts in the old space. It's young and uncounted like any other, but isn't copied if it survives.
- A young object survives if any old object links to it, even one that has just become garbage. If nothing else holds it, it's then freed with that object.
- Room for everything in the nursery is reserved in the old space, and the nursery is no larger than that room. It's the greater of two amounts: all but the last 2 KiB of each hole, or half of all the holes that the nursery's largest object fits in, if those add up to 16 KiB. So holes of 16 bytes or more give a full nursery to objects that fit in them, once they add up to twice `nursery_bytes`. A hole of 8 bytes, which an object with up to 4 bytes of links and data leaves, waits for a neighbor to be freed.
- A heap that's nearly full has a smaller nursery or none. Any heap may refuse an allocation that would fit after a collection, if it needs the reserved room.
- An object that's larger than the nursery's others may shrink it until the next collection. It starts in the old space instead if the nursery already holds more than would be left, or if such objects are rare and large holes can take them.
- A collection is also due once the objects that started in the old space are charged three quarters of what's left in holes of over 2 KiB, since small holes may be no use to the next one.
- An allocation that doesn't fit does pending freeing until it does, with no budget, before it's refused. But an object that's charged more than `capacity_bytes`, or has 2^32 or more links or bytes, is refused at once, and changes nothing.
- Any other refusal makes a collection due until the next one of any kind. With a growth percentage, it also asks for a paced trace. A refusal during a trace doesn't queue another.
- When no other room is left, an object of 512 KiB or more is tried in each hole of about its size before it's refused. That search isn't repeated until a hole has been made that it fits in.
- Three things are rare exceptions to rule 4, and README.md has their times. A pause may wait for a new huge page, or grow the list of objects that are waiting to be freed. One pause in a heap's life copies its nursery and its first 256 KiB into huge pages.
- The table of large counts is outside `capacity_bytes`. It has at most an entry for every 512 links and every 16 roots, and keeps the room that it has used.
- Freed memory is reused, but only goes back to the system when the heap is dropped.
- A paced trace empties the links of the garbage that it finds, and frees what that leaves unheld with its own steps. Those count in `trace_steps`, and not in `free_steps`. What it has no steps left for is pending freeing like any other, and the sweep goes back to it first. So a trace doesn't finish before that's freed.
- A paced trace sweeps as far as the old space was in use when it began, holes included.
- The sweep counts in eighths of a step. It takes one for 32 bytes of memory, for cutting a link or letting one go, and for passing or freeing an object. Freeing takes three more for every 8 bytes that the object is charged, up to 24. A collection with any left may free one more object.
- A paced trace's stack is outside `capacity_bytes`. Every heap reserves it when it's made, so that no pause has to, and it keeps the pages that it has used.
- For starting a trace by itself, a drain or a full trace is one collection, which ends when the call returns.
- The full trace takes no trace steps, so one trace finishes in it, even if a paced one was about to.
