import system { FakeLog, FakeStdout }

test "the file is closed once, after the worker's drop gets through" {
  var stdout = FakeStdout.new()
  code = with Console = edit stdout, Log = FakeLog.new() { main() }
  expect code == 0
  expect stdout.out.utf8_lossy().lines() == [
    "The server (1) opens report.pdf. Holders: [1]",
    "It goes by way of the client (2) to the worker (3). Holders: [1]",
    "The control messages catch up. Holders: [3]",
    "The worker drops it, but that message is lost. Holders: [3]",
    "The server closes report.pdf.",
    "The worker's retry got through. Holders: []",
  ]
}
