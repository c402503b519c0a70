// How the scripts and the benchmarks take times, and compare them.

import ulterior { Heap }

pub fn time_of<E>(work: fn() fails E) -> Duration {
  start = Clock.monotonic()
  work()
  Clock.monotonic() - start
}

pub fn time_pause(edit heap: Heap) -> Duration {
  time_of(() => { heap.collect() })
}

pub fn time_full_trace(edit heap: Heap) -> Duration {
  time_of(() => { heap.collect_cycles() })
}

// Collects if that's due, and adds its time to the pauses.
pub fn time_pause_if_due(edit heap: Heap, edit pauses: List<Duration>) {
  if heap.is_due() { pauses.push(time_pause(edit heap)) }
}

// Times in order. A rank that falls between two of them is rounded to one.
pub type Percentiles { sorted: List<Duration>, rounding: Round }

pub fn Percentiles.new(times: [Duration], rounding: Round = :down) -> Percentiles {
  Percentiles { sorted: times.sorted(), rounding }
}

fn Percentiles.per_mille(self, rank: Int) -> Duration {
  @sorted[(@sorted.size - 1).mul_div(rank, 1000, @rounding) else panic("a position is an Int")]
}

pub fn Percentiles.micros(self, rank: Int) -> Int { @per_mille(rank).micros() }

pub fn Percentiles.summary(self) -> Text {
  "median {@micros(500)} us, 99% {@micros(990)} us, longest {@micros(1000)} us"
}

fn median(times: [Duration]) -> Duration { Percentiles(times, :up).per_mille(500) }

// A time may be this many times the usual one, once the clock's tick is added to that.
pub data Limit { most_ratio: Int, tick: Duration = 0s }

pub data Slower { what: Text, usual: Duration, found: Duration }

pub fn Limit.allows(self, usual: Duration, found: Duration) -> Bool {
  found <= (usual + @tick) * @most_ratio
}

pub fn Limit.check(self, what: Str, usual: Duration, found: Duration) {
  Console.print("{what}: {found}, against {usual}")
  if not @allows(usual, found) { fail Slower { what, usual, found } }
}

// Two heaps take turns and their medians are compared, so a slow or busy machine affects both.
pub fn Limit.check_turns<E>(
  self,
  what: Str,
  turns: Int,
  usual_turn: fn() -> Duration fails E,
  other_turn: fn() -> Duration fails E,
) {
  var usual_times = List<Duration>(), times = List<Duration>()
  for _ in 0..turns {
    usual_times.push(usual_turn())
    times.push(other_turn())
  }

  @check(what, median(usual_times), median(times))
}
