import system { FakeLog, FakeStdout }

test "the demo's prices read continuously, its absurd split is refused, and it says what to rebuild" {
  var stdout = FakeStdout.new()
  code = with Console = edit stdout, Log = FakeLog.new() { main() }
  expect code == 0
  expect stdout.out.utf8_lossy().lines() == [
    "20260305: close 30100 x 10/3 = 100333",
    "20260306: close 9950 x 10/1 = 99500",
    "20260309: close 100100 x 1/1 = 100100",
    "live: bid 50001, ask 50003, trade 50002",
    "refused the split of 1 for 1000000000000000 at time 20260501: an adjusted price of bar 0 would overflow 64 bits",
    "postponed: rebuild from 20260401 to 20260407",
    "canceled: rebuild from the start to 20260407",
    "reloaded: nothing to rebuild",
    "trimmed 1: close 99500",
  ]
}
