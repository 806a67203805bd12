import system { FakeLog, FakeStdout }

test "the demo reports latency, and cuts the keys without regard to case" {
  var stdout = FakeStdout.new()
  code = with Console = edit stdout, Log = FakeLog.new() { main() }
  expect code == 0

  output = stdout.out.utf8_lossy()
  expect output.contains("p50: 11ms\n") and output.contains("p90: 19ms\n")
  expect output.count("after Birch/") == 2 and output.count("after cobalt/") == 1
}
