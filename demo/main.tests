import system { FakeLog, FakeStdout }

test "the frame waits for the crane's service, and the house is done as soon as it can be" {
  var stdout = FakeStdout.new()
  code = with Console = edit stdout, Log = FakeLog.new() { main() }
  lines = stdout.out.utf8_lossy().lines().map(line => Text(line))
  expect code == 0
  expect lines[5] == "frame    |             ######         |"
  expect lines[9] == "Done at hour 28. No plan is done before hour 28."
}
