import system { FakeLog, FakeStdout }

test "the demo counts failures exactly, and doubts the rare route" {
  set_time_limit(120s)
  var stdout = FakeStdout.new()
  code = with Console = edit stdout, Log = FakeLog.new() { main() }
  expect code == 0
  printed = stdout.out.utf8_lossy()
  expect printed.contains("failed          630       exactly 630\n")
  expect printed.contains("/export         1566      2005 (7 to 4775) [unreliable: too few draws")
}
