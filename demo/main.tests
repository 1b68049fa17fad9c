import system { FakeLog, FakeStdout }

test "the demo prints its three answers" {
  var stdout = FakeStdout.new()
  code = with Console = edit stdout, Log = FakeLog.new() { main() }
  expect code == 0
  expect stdout.out.utf8_lossy().lines() == [
    "10 - 2 * 7 = -4",
    "300001 nodes took 36 rounds",
    "the line ends at minute 320000",
    "<body><h1></h1><ul><li><a></a></li></ul><p></p></body>",
  ]
}
