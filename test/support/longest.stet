// Compares the longest pause of a large heap with that of a small one.
//
// A busy machine lengthens other pauses in each run, but the heap does the same work every time.
// So a run is repeated, and each of its pauses is judged by the least time that it ever took.

import ulterior { Heap, Options }
import ./timing { time_pause }

// A passing test stops early, usually after two or three.
const most_runs = 10

const most_ratio = 4

// A few pauses wait for small pages, in any heap.
pub const page_wait = 50us

pub data LongerPause { what: Text, at: Int, small: Duration, large: Duration }

// Repeats a run until none of its pauses is over the limit. Returns the longest, and its position.
fn longest_pause<E>(limit: Duration, run: fn() -> List<Duration> fails E) -> (Duration, Int) {
  var least = run()
  for _ in 1..most_runs {
    if least.all(time => time <= limit) { break }
    for at, time in run() { least[at] = min(least[at], time) }
  }

  at = least.find_max_by(time => time) else panic("a run has pauses")
  (least[at], at)
}

// `wait` is how long any of the pauses may have to wait for new memory.
pub fn compare<E>(
  what: Str,
  few: Int,
  many: Int,
  wait: Duration,
  run: fn(Int) -> List<Duration> fails E,
) {
  (small, _) = longest_pause(wait, () => run(few))
  limit = (small + wait) * most_ratio
  (large, at) = longest_pause(limit, () => run(many))
  Console.print("{what}: {small} with {few}, {large} with {many}, of {limit} allowed")
  if large > limit { fail LongerPause { what, at, small, large } }
}

// This heap already has its huge pages, since waiting for one is an exception to the rule.
pub fn grown_heap(capacity_bytes: Size, used_bytes: Int, free_steps: Size = 4096) -> Heap {
  var heap = Heap(Options { capacity_bytes, free_steps })
  _ = heap.allocate(bytes: used_bytes + (1 << 20))
  heap.collect()
  heap
}

// How long a pause may wait on this machine, if the heap's tables may get a huge page in it. Which
// pause waits can differ from run to run, so this goes by each run's longest.
pub fn huge_page_wait() -> Duration {
  var least = longest_while_growing()
  for _ in 1..most_runs { least = min(least, longest_while_growing()) }
  page_wait + least
}

// These pauses need two or three new huge pages.
fn longest_while_growing() -> Duration {
  var heap = grown_heap(1 << 30, 0), longest = 0s
  for _ in 0..3000 {
    _ = heap.hold(heap.allocate(bytes: 2000))
    longest = max(longest, time_pause(edit heap))
  }

  longest
}
