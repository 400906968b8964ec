import system { FakeLog, FakeStdout }

test "the demo gets the same answers with less work" {
  var stdout = FakeStdout.new()
  code = with Console = edit stdout, Log = FakeLog.new() { main() }
  expect code == 0
  expect stdout.out.utf8_lossy().lines() == [
    "matrices: ((0 (1 (2 3))) 4) costs 35550 (exact)",
    "  35550 multiplications, against 499200 from the left",
    "  same product: true, results held at once: 2",
    "sorted lists: (0 (((1 4) 3) 2)) costs 1820 (exact)",
    "  1820 items moved, against 4885 from the left",
    "  same list: true, results held at once: 2",
  ]
}
