import random
import ./layout { offset }

// An allocator, and the spans that it has handed out.
type Arena { memory: Memory, space: FreeSpace, whole: Span, used: List<Span> = [] }

fn Arena.new(words: u32) -> Arena {
  whole = Span { start: 1, end: 1 + words }
  Arena { memory: Memory.new(whole.start, whole.end), space: FreeSpace.new(whole), whole }
}

// Overwrites what it's given, as an object would.
fn Arena.carve(edit self, least: Int, most: Int) -> Span? {
  span = try @space.carve(edit @memory, least, most)
  @memory.bytes[offset(span.start)..offset(span.end)].fill(0xff)
  @used.push(span)
  span
}

fn Arena.give_back(edit self, index: Int) {
  span = @used.remove(index)
  @space.give_back(edit @memory, span)
}

// The sizes of the gaps around the used spans. An overlap makes one negative.
fn Arena.gaps(self) -> List<Int> {
  var gaps = List<Int>(), at = Int(@whole.start)
  for span in @used.sorted_by(each => each.start) {
    gaps.push(Int(span.start) - at)
    at = span.end
  }

  gaps + [Int(@whole.end) - at]
}

test "spans never overlap, and one is refused only if no gap fits it" (seed: u32) {
  var rng = random.new(seed), arena = Arena.new(3000)
  for _ in 0..200 {
    if not arena.used.is_empty() and rng.chance(0.4) {
      arena.give_back(rng.below(arena.used.size))
    } else {
      least = 2 + rng.below(if rng.chance(0.5) { 6 } else { 400 })
      most = least + rng.below(3)
      match arena.carve(least, most) {
        some(span) => expect least <= span.words() <= most
        none => expect arena.gaps().all(gap => gap < least)
      }
    }

    gaps = arena.gaps()
    expect gaps.all(gap => gap >= 0)
    in_large = gaps.sum(gap => max(0, gap - 255))
    expect arena.space.assured_in_large_chunks() == in_large

    if rng.chance(0.1) { arena.space.set_largest_assured(rng.between(2, 256)) }
    fitting = gaps.filter(gap => gap >= arena.space.largest_assured()).sum()
    expect arena.space.assured_words()
      == max(in_large, if fitting < 2048 { 0 } else { fitting / 2 })
  }

  while not arena.used.is_empty() { arena.give_back(rng.below(arena.used.size)) }
  expect arena.carve(3000, 3000) == arena.whole
}

test "small objects fit in the assured words of a scattered space" (seed: u32) {
  var rng = random.new(seed), arena = Arena.new(10_000)
  while arena.carve(2, 2 + rng.below(600)) is not none {}
  for _ in 0..arena.used.size / 2 { arena.give_back(rng.below(arena.used.size)) }

  var left = arena.space.assured_words()
  while left >= 2 {
    words = min(left, max_small_words - rng.below(100))
    expect arena.carve(words, words) is not none
    left -= words
  }
}

test "objects can be packed into the assured words of small chunks, in any order" (seed: u32) {
  var rng = random.new(seed), arena = Arena.new(12_000), run = no_span
  largest = rng.between(8, 256)
  spread = try rng.choice([1, largest, 1000])
  while arena.carve(2, largest + rng.below(spread)) is not none { _ = arena.carve(1, 1) }
  for index in reverse 0..arena.used.size {
    if index % 2 == 0 { arena.give_back(index) }
  }

  arena.space.set_largest_assured(largest)
  var left = arena.space.assured_words()
  expect left >= 5000
  while left > 0 {
    words = min(left, try rng.choice([1, largest / 2 + 1, largest]))
    expect arena.space.pack(edit arena.memory, edit run, words) is not none
    left -= words
  }
}

test "a chunk that fits is found, though a slightly smaller one was given back since" {
  small = each(100, least_shared_words - 3, least_shared_words - 1, least_shared_words, 200_000)
  large = small + 3
  var arena = Arena.new(u32(small + 2 + large + 2))
  for words in [small, 2, large, 2] { _ = arena.carve(words, words) }
  arena.give_back(2)
  arena.give_back(0)
  expect (bin_of(small) == bin_of(large)) == (small >= least_shared_words)
  expect arena.carve(large + 1, large + 1) is none
  expect arena.carve(large, large) == Span { start: u32(small + 3), end: u32(small + 3 + large) }
}

test "there's a bin for the largest chunk that a space can have" {
  words = each(3, 64, 65, least_shared_words, least_shared_words + 1, (1 << 17) + 1)
  var arena = Arena.new(u32(words))
  hole = arena.carve(words - 1, words - 1)
  _ = arena.carve(1, 1)
  arena.give_back(0)
  expect arena.carve(words, words) is none and arena.carve(words - 1, words - 1) == hole
}

test "a hole is reused before untouched memory" {
  var arena = Arena.new(10_000)
  words = each(2, 1001)
  hole = arena.carve(words, words)
  _ = arena.carve(2, 2)
  arena.give_back(0)
  expect arena.carve(words, words) == hole
}

test "a size beyond any heap is refused" {
  var arena = Arena.new(100)
  expect arena.carve(1 << 40, 1 << 40) is none
}
