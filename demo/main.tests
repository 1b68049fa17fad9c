import system { FakeLog, FakeStdout }

test "the demo prints its answers" {
  var stdout = FakeStdout.new()
  code = with Console = edit stdout, Log = FakeLog.new() { main() }
  expect code == 0
  expect stdout.out.utf8_lossy().lines() == [
    "10 - 2 * 7 = -4",
    "300001 nodes took 36 rounds",
    "the line ends at minute 320000",
    "as it is, stages end: 59999 at 180000, 60000 at 200003, 99999 at 320000",
    "with the late part on time, stages end: 59999 at 180000, 60000 at 180003, 99999 at 300000",
    "and with a slow first stage, stages end: 59999 at 180007, 60000 at 180010, 99999 at 300007",
    "<body><h1></h1><ul><li><a></a></li></ul><p></p></body>",
    "<body><h1></h1><ol><li><a></a></li></ol><hr></hr></body>",
  ]
}
