import system { FakeLog, FakeStdout }

fn printed() -> List<Text> {
  var stdout = FakeStdout.new()
  code = with Console = edit stdout, Log = FakeLog.new() { main() }
  expect code == 0
  stdout.out.utf8_lossy().lines().map(line => Text(line))
}

test "the frame waits for the crane's service, and the house is done as soon as it can be" {
  lines = printed()
  expect lines[5] == "frame    |             ######         |"
  expect lines[9] == "Done at hour 28. No plan is done before hour 28."
}

test "the chart tells the footings' curing from the work on them" {
  expect printed()[3] == "footings |    #####~~~~               |"
}
