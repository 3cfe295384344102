import system { FakeLog, FakeStdout }

test "the tuned walk measures all heads, which the plain one never sees" {
  var stdout = FakeStdout.new()
  code = with Console = edit stdout, Log = FakeLog.new() { main() }
  expect code == 0

  printed = stdout.out.utf8_lossy()
  expect printed.starts_with("Tuning settled")
  last_row = printed.lines().last() else panic("nothing was printed")
  expect last_row.words().list() == ["60", "0", "27491", "8.14e-19", "8.67e-19"]
}
