// The longest pause doesn't grow with the objects that have large counts, as they come or go.

import ./support/items { Item, come_and_go }
import ./support/longest { compare, huge_page_wait }

fn main() {
  (held, linked) = (Item { roots: 32 }, Item { links: 1024 })
  wait = huge_page_wait()
  compare("32 roots", 100_000, 2_200_000, wait, count => come_and_go(held, 1 << 30, count))
  compare("1,024 links", 5000, 300_000, wait, count => come_and_go(linked, 8 << 30, count))
}
