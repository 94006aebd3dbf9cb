import system { FakeLog, FakeStdout }

test "the balances only change at the commit, and then match the trial" {
  var stdout = FakeStdout.new()
  code = with Console = edit stdout, Log = FakeLog.new() { main() }
  expect code == 0
  expect stdout.out.utf8_lossy().lines() == [
    "A batch is rolled back, since it would overdraw Di",
    `On trial:      [("Ann", 50), ("Cy", 20), ("Di", 5)]`,
    `Before commit: [("2025/fees", 3), ("2025/rent", 9), ("Ann", 50), ("Bo", 20), ("Di", 5)]`,
    `After commit:  [("Ann", 50), ("Cy", 20), ("Di", 5)]`,
  ]
}
