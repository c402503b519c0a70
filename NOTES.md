# Notes

## Open questions
- **Is refusing another heap's Refs worth a grant?** Two new heaps are alike in every way, so only a random id can tell them apart. Here each draws one, and so a program that adds or upgrades the package has to grant it `may use Random`. The alternative is an id that the caller passes, which protects nobody who leaves it out.
- **Who starts a collection?** The spec doesn't say. Here the program does, at points that it chooses, such as between requests. Allocating never moves an object, so the program needn't root its temporaries.
- **Does a link from an object to itself count?** The spec says "links from other old objects", so it doesn't. Nor does a root.
- **How much of a changed old object is logged?** Only the links that changed, each once between collections. Logging all of it would make one write to a table of a million links cost a million steps of the next pause.
- **Should sizes follow the smaller header?** An old object's header now takes 4 or 12 bytes, but it's still charged the 16 that it used to take, so that `old_bytes`, `wanted_bytes` and when a collection is due mean what they did. A heap can therefore be full by its charges while it still has room.

## Rules that must always hold
1. Whatever I can reach from a root is still there, with the links and bytes that I gave it. That includes a young object held only by an old one, and an old object held only by a live young one.
2. Moving the only link to an object never frees it: increases are applied before decreases.
3. Once pending work is drained, every count exactly matches the links from other old objects.
4. A pause follows what I did since the last one, and not how much I keep or how much I just dropped.
5. I get all my garbage back: by counting, or by the full trace if a cycle holds it.
6. Running out of memory refuses one allocation and harms nothing. A collection never runs out.
7. A reference or a root that's out of date, or is another heap's, never reads or changes some other object.

## Other rules
- An object becomes old by surviving one collection.
- An object of over 2 KiB, or one that finds the nursery full, starts in the old space. It's young and uncounted like any other, but isn't copied if it survives.
- A young object survives if any old object links to it, even one that has just become garbage. If nothing else holds it, it's then freed with that object.
- Room for everything in the nursery is reserved in the old space, and the nursery is no larger than that room. It's the greater of two amounts: all but the last 2 KiB of each hole, or half of all the holes that the nursery's largest object fits in, if those add up to 16 KiB. So holes of any size give a full nursery to objects that fit in them, once they add up to twice `nursery_bytes`.
- A heap that's nearly full has a smaller nursery or none. Any heap may refuse an allocation that would fit after a collection, if it needs the reserved room.
- An object that's larger than the nursery's others may shrink it until the next collection. It starts in the old space instead if the nursery already holds more than would be left, or if such objects are rare and large holes can take them.
- A collection is also due once the objects that started in the old space are charged three quarters of what's left in holes of over 2 KiB, since small holes may be no use to the next one.
- An allocation that doesn't fit does pending freeing until it does, with no budget, before it's refused. But an object that's charged more than `capacity_bytes` is refused at once, and frees nothing.
- When no other room is left, an object of 512 KiB or more is tried in each hole of about its size before it's refused.
- Three things are rare exceptions to rule 4. A pause may wait for a new huge page, or grow the list of objects that are waiting to be freed. One pause in a heap's life copies its nursery and its first 256 KiB into huge pages.
- That list takes 8 bytes for each object in it, outside `capacity_bytes`. Dropping a long chain can put an object in it for each node.
- The table of large counts is outside `capacity_bytes` too. It has at most an entry for every 512 links and every 16 roots, and keeps the room that it has used.
- Freed memory is reused, but only goes back to the system when the heap is dropped.
