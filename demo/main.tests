import system { FakeLog, FakeStdout }

test "a budget of 800 only looks safe if the costs are independent" {
  var stdout = FakeStdout.new()
  code = with Console = edit stdout, Log = FakeLog.new() { main() }
  expect code == 0
  expect stdout.out.utf8_lossy().lines()[4..8].join("\n") == """
    Chance of spending over 800, against a limit of 5%:
      independent  0% to 4.096%     acceptable
      perfect      0% to 10%        undecided
      unknown      0% to 13%        undecided
    """
}
