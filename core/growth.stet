// The rule by which a paced trace starts by itself: the old objects have outgrown a base.

const least_margin_bytes = 1 << 20

pub type Percent = Int where it >= 1

// How far the old bytes may grow from a base. Half of what's left is kept for the trace to run in.
fn margin_of(base: Int, percent: Percent, capacity_bytes: Int) -> Int {
  share = max(i128(base) * percent / 100, least_margin_bytes)
  Int(min(share, (capacity_bytes - base) / 2))
}

pub type Growth { pub readonly percent: Percent?, capacity_bytes: Size, base: Int = 0 }

pub fn Growth.new(percent: Percent?, capacity_bytes: Size) -> Growth {
  Growth { percent, capacity_bytes }
}

// A trace has finished, so the base starts over from the end of this collection.
pub fn Growth.restart(edit self) { @base = @capacity_bytes }

// A collection has ended with this many old bytes.
pub fn Growth.observe(edit self, old_bytes: Int) { @base = min(@base, old_bytes) }

pub fn Growth.calls_for_trace(self, old_bytes: Int) -> Bool {
  // However large the percentage is, a heap that has grown to its capacity calls for one.
  claim if @percent is not none and 0 <= @base < @capacity_bytes and old_bytes >= @capacity_bytes {
    result
  }

  // A heap that hasn't grown is left in peace, however full it is.
  claim if @percent is none or 0 <= old_bytes <= @base <= @capacity_bytes { not result }

  percent = @percent else return false
  old_bytes > @base + margin_of(@base, percent, @capacity_bytes)
}
