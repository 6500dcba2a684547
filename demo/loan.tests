import system { FakeLog, FakeStdout }

test "the object is released after its last holder's drop" {
  var stdout = FakeStdout.new()
  code = with Console = edit stdout, Log = FakeLog.new() { main() }
  expect code == 0
  expect stdout.out.utf8_lossy().lines()
    == ["held by [2]", "held by [3]", "release object 1 of process 1"]
}
