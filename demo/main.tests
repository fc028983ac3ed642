import system { FakeLog, FakeStdout }

// The parameter makes this run with many seeds.
test "the demo ends with the right file, and only ever distrusts the liar" (_run: u8) {
  var stdout = FakeStdout.new()
  code = with Console = edit stdout, Log = FakeLog.new() { main() }
  printed = stdout.out.utf8_lossy()
  expect code == 0 and printed.ends_with(" {original}\n")
  expect printed.count("is distrusted") == printed.count("the liar is distrusted")
}
