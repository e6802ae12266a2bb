import system { FakeLog, FakeStdout }

test "Ada and Bo are warned as they meet at the seam of the circuit" {
  var stdout = FakeStdout.new()
  code = with Console = edit stdout, Log = FakeLog.new() { main() }
  expect code == 0
  expect stdout.out.utf8_lossy()
    == "3 s: Bo is (800, 600) from Ada\n4 s: Bo is (-600, 600) from Ada\n"
}
