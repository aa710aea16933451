import system { FakeLog, FakeStdout }

test "the demo splits, simplifies and resumes" {
  var stdout = FakeStdout.new()
  code = with Console = edit stdout, Log = FakeLog.new() { main() }
  expect code == 0

  lines = stdout.out.utf8_lossy().lines().map(line => copy line)
  expect lines.count(line => line.contains("x = ")) == 4
  expect lines.has("= r")
  expect lines.last_items(2) == ["  With a budget of 1: can't tell yet", "  With 100 more: no"]
}
