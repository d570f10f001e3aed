import system { FakeLog, FakeStdout }

test "only Ann slips" {
  var stdout = FakeStdout.new()
  code = with Console = edit stdout, Log = FakeLog.new() { main() }
  expect code == 0
  printed = stdout.out.utf8_lossy()
  expect printed.contains("2.7s  Ann  GET /kettles/7        late by 1.5s (0.0s after slipping)")
  expect printed.ends_with("Ann sent 3 and slipped 1.4s\nBob sent 3 and slipped 0.0s\n")
}
