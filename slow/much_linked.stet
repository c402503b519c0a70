// The longest pauses among objects of every kind that have over 1,024 links to each. It's too slow
// for the gate, so build it and run it by hand.

import /test/support/items { compare_drawn_items }

fn main() { compare_drawn_items(least_links: 1024) }
