import system { FakeLog, FakeStdout }

test "the demo keeps what's posted, and frees each closed room with its 200 messages" {
  var stdout = FakeStdout.new()
  code = with Console = edit stdout, Log = FakeLog.new() { main() }
  expect code == 0
  expect stdout.out.utf8_lossy().lines() == [
    "200000 requests took 172 collections",
    "20101 objects are old, such as message 199000",
    "closing a room frees 74 objects at first",
    "  and then 75",
    "  and then 52",
    "closing two rooms that link to each other frees 0 by counting",
    "  and 402 by a full trace",
    "closing two more frees 402 by a paced trace, in 11 short pauses",
  ]
}
