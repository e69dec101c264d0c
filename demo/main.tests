import system { FakeLog, FakeStdout }

test "the gauge stands on its end, and its charge grows upward" {
  var stdout = FakeStdout.new()
  code = with Console = edit stdout, Log = FakeLog.new() { main() }
  expect code == 0
  text = stdout.out.utf8_lossy()
  lines = text.lines()
  expect lines[2] == " . . .###### . . ."
  expect lines[6] == " .## . . . . .## ."
  expect lines[15] == "After updating 3 x 3 at (3, 5):"
  expect lines[21] == " .## .###### .## ."
}
