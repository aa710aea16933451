import system { FakeLog, FakeStdout }

test "the demo splits, simplifies and resumes" {
  var stdout = FakeStdout.new()
  code = with Console = edit stdout, Log = FakeLog.new() { main() }
  expect code == 0

  lines = stdout.out.utf8_lossy().lines().map(line => copy line)
  expect lines.count(line => line.starts_with(`  {x = `)) == 4
  expect lines.has(`    rule 0, with {x = b}: plus(neg(b), b) is 0`) and lines.has("= r")
  expect lines.has("x + 1 + 2 + … + 100 is plus(x, 5050)")
  expect lines.has("  With a budget of 60: plus(3, y, 3, 4) so far")
  expect lines.has("  With 1000 more: finished at plus(10, y)")
  expect lines.last_items(2) == ["  With a budget of 1: can't tell yet", "  With 100 more: no"]
}
