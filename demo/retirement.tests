import system { FakeLog, FakeStdout }

test "the worker exits once its drop has been answered" {
  var stdout = FakeStdout.new()
  code = with Console = edit stdout, Log = FakeLog.new() { main() }
  expect code == 0
  expect stdout.out.utf8_lossy().lines()
    == ["waiting for [1]", "release object 1 of process 1", "process 2 has retired"]
}
