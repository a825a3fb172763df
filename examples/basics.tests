import system { FakeLog, FakeStdout }
import ./shown { expect_shown }

const source: [u8] = embed "basics.stet"

test "README.md shows this example, and what it prints" {
  var stdout = FakeStdout.new()
  code = with Console = edit stdout, Log = FakeLog.new() { main() }
  expect code == 0
  expect_shown(source, stdout.out)
}
