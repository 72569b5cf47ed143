import system { FakeLog, FakeStdout }

test "the demo uses up its silver, letters both charts, and lists a row of knitting" {
  var stdout = FakeStdout.new()
  code = with Console = edit stdout, Log = FakeLog.new() { main() }
  expect code == 0
  expect stdout.out.contains("silver: 100 of 100\n")
  for row in caption[1..6] {
    expect stdout.out.utf8_lossy().count(row.replace("#", "██").replace(" ", "..")) == 2
  }

  expect stdout.out.ends_with("Row 20: 11 navy, 8 cream, 3 navy, 3 cream, 15 navy\n")
}
