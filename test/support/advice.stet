// The spare capacity that README.md advises, and why it's enough.
//
// Say that L bytes are live, F are spare, and a trace begins with L + G in use.
// - Marking, and passing the memory, let A = 3 * (steps + (L + F) / 256) bytes be promoted.
// - Sweeping lets 0.3 be promoted for each byte of garbage. So the next base is at most
//   L + A + 0.3 * G, and the next trace starts by halfway from there: G <= (F + A) / 1.7.
// - At worst every link is cut before anything is freed, which lets 3 / 32 be promoted for each
//   byte in use. So the heap never fills if G + A + (L + G) * 3 / 32 <= F.
//
// That comes to F >= 14.6 * steps + 0.34 * L. All of this only happens at collections, and being
// late for each by N bytes adds under 12 * N.

// The most that a service has had at once, of each.
pub data Holdings {
  live_bytes: Int,
  roots: Int,
  links: Int,
  objects_with_links: Int,
  bytes_between_collections: Int = 1 << 20,
}

pub fn Holdings.advised_spare(self) -> Int {
  steps = @roots + @links + @objects_with_links
  16 * steps + @live_bytes * 40 / 100 + 12 * @bytes_between_collections
}

pub fn Holdings.advised_capacity(self) -> Int { @live_bytes + @advised_spare() }
