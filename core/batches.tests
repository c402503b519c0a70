import random

test "the table of batches agrees with one Map" (seed: u32) {
  var rng = random.new(seed), table = Batches.new(), plain = Map<Key, Int>()

  // These are on both sides of the edges of blocks and regions.
  objects: List<Address> = [1, 1023, 1024, 1025, (1 << 20) - 1, 1 << 20, 1 << 21, (1 << 31) - 1]
  keys: List<Key> = objects.flat_map(object => [(object, u16(1)), (object, u16(2))])
  for step in 0..100 {
    key = try rng.choice(keys)
    if rng.chance(0.5) {
      table.put(key, step)
      plain[key] = step
    } else {
      table.remove(key)
      plain.swap_remove(key)
    }

    expect table.count() == plain.size and keys.all(other => table.get(other) == plain.get(other))
  }
}
