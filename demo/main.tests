import system { FakeLog, FakeStdout }

test "the demo finds the shop's two-week delay" {
  var stdout = FakeStdout.new()
  code = with Console = edit stdout, Log = FakeLog.new() { main() }
  expect code == 0
  report = stdout.out.utf8_lossy()
  expect report.starts_with("Lag 2 is the best of 0 to 8, compared on 252 weeks.")
  expect report.contains("The system settles down.")
}
