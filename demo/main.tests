import system { FakeLog, FakeStdout }

test "the demo uses up its silver, and lists a row of knitting" {
  var stdout = FakeStdout.new()
  code = with Console = edit stdout, Log = FakeLog.new() { main() }
  expect code == 0
  expect stdout.out.contains("silver: 100 of 100\n")
  expect stdout.out.ends_with("Row 20: 11 navy, 8 cream, 3 navy, 3 cream, 15 navy\n")
}
