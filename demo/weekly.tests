import system { FakeDisk, FakeLog, FakeStdout }

with Fs, Disk, FileInfo, FileControl = FakeDisk.new()

fn run() -> Text {
  var stdout = FakeStdout.new()
  code = with Console = edit stdout, Log = FakeLog.new() { main() }
  expect code == 0
  stdout.out.utf8_lossy()
}

test "a later run has the earlier run's session" {
  expect run() == "text(\"treasure 1\")\n"
  expect run() == "text(\"treasure 1\")\ntext(\"treasure 2\")\n"
}
