import system { FakeStdout }

expect median([3ms, 1ms, 4ms, 2ms]) == 3ms
expect Percentiles([3ms, 1ms, 4ms, 2ms]).summary() == "median 2000 us, 99% 3000 us, longest 4000 us"
expect Percentiles([3ms, 1ms, 2ms], :up).summary() == "median 2000 us, 99% 3000 us, longest 3000 us"

test "turns fail if their median is over the limit, whatever their longest is" {
  limit = Limit { most_ratio: 4, tick: 1ms }
  with Console = FakeStdout.new() {
    var times: List<Duration> = [1h, 12ms, 12ms]
    expect limit.check_turns("within", 3, () => 2ms, () => times.remove(0)) succeeds
    expect limit.check_turns("over", 3, () => 2ms, () => 13ms) fails Slower { .. }
  }
}
