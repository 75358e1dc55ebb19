import system { FakeLog, FakeStdout }

test "the potion is freed, and both sessions are as they ended" {
  var stdout = FakeStdout.new()
  code = with Console = edit stdout, Log = FakeLog.new() { main() }
  expect code == 0
  expect stdout.out.utf8_lossy() == """
    Before collecting: 4 objects and 8 log entries
    After collecting: 3 objects and 2 log entries
    Session 1: Mira has 14 hit points, and carries: torch
    Session 2: Mira has 12 hit points, and carries: silver sword

    """
}
