// The spare capacity that README.md advises. paced_trace.stet says why it's enough.

// The most that a service has had at once, of each.
pub data Holdings {
  live_bytes: Int,
  roots: Int,
  links: Int,
  objects_with_links: Int,
  bytes_between_collections: Int = 1 << 20,
}

pub fn Holdings.advised_spare(self) -> Int {
  steps = @roots + @links + @objects_with_links
  16 * steps + @live_bytes * 40 / 100 + 12 * @bytes_between_collections
}

pub fn Holdings.advised_capacity(self) -> Int { @live_bytes + @advised_spare() }
