import system { FakeLog, FakeStdout }

test "the late run passes, and the others show why they don't" {
  var stdout = FakeStdout.new()
  code = with Console = edit stdout, Log = FakeLog.new() { main() }
  printed = stdout.out.utf8_lossy()
  expect code == 0
  expect printed.starts_with("20 ms late: passes\n")
  expect printed.contains("fails\n  above the tube from 1.149 s to 1.402 s, by up to 1.98 mm\n")
  expect printed.contains("this run:  rise 0.116 s, overshoot 30.8%, settling 0.915 s\n")
  expect printed.contains("Cut off: fails\n  missing from 2.000 s to 3.000 s\n")
  expect printed.contains("Dropout: fails\n  missing from 1.900 s to 2.900 s\n")
  expect printed.ends_with("this run:  not fully recorded\n")
}
