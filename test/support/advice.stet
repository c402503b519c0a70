// The spare capacity that README.md advises.

// The most that a service has had at once, of each.
pub data Holdings { live_bytes: Int, roots: Int, links: Int, objects_with_links: Int }

pub fn Holdings.advised_spare(self) -> Int { 16 * (@roots + @links + @objects_with_links) }

pub fn Holdings.advised_capacity(self) -> Int { @live_bytes + @advised_spare() }
