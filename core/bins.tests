import random

test "the next filled bin is the one that a search of them all finds" (seed: u32) {
  var rng = random.new(seed)
  count = try rng.choice([1, 63, 64, 65, 5000])
  var bins = Bins.new(count), firsts = List.filled(count, null)

  // Only a few bins are used, so that groups are often emptied again.
  used = List.filled_by(8, _ => rng.below(count))
  for _ in 0..50 {
    bin = try rng.choice(used)
    firsts[bin] = u32(rng.below(2) * rng.below(1000))
    bins.set_first(bin, firsts[bin])

    for start in [0, bin, bin + 1, rng.below(count), count] {
      expect bins.first(start) == (firsts.get(start) else null)
      expected = firsts[start..].find_where(first => first != null).map(at => start + at)
      expect bins.filled_from(start) == expected
    }
  }
}

expect Bins.new(10).filled_from(1000) is none
