import system { FakeDisk, FakeLog, FakeStdout }
import server/scenarios {
  CommandResult, check_all_or_nothing, check_concurrent, read_file_bytes, run_command,
  start_command, write_file,
}

// Runs the scene on a machine whose folder starts empty.
fn in_empty_folder(scene: fn()) { scenarios.run(main, autostart: false, scene) }

// What a run shows once there are this many sessions.
fn treasures(count: Size) -> CommandResult {
  CommandResult { stdout: List.filled_by(count, at => "text(\"treasure {at + 1}\")\n").join("") }
}

// Plays the first sessions, and returns the file that they leave.
fn play_sessions(count: Size) -> List<u8> {
  for session in 1..=count { expect run_command("") == treasures(session) }
  read_file_bytes("campaign.save") else panic("a run saves its session")
}

fn expect_refused(file: [u8]) {
  write_file("campaign.save", file)
  result = run_command("")
  expect result.exit_code == 1 and result.stdout == "" and result.stderr != ""
  expect read_file_bytes("campaign.save") == copy file
}

test "a later run has the earlier run's session" with scenarios {
  in_empty_folder(() => _ = play_sessions(2))
}

test "a file with a changed byte at offset 6 is refused, and left alone" with scenarios {
  in_empty_folder(() => {
    var file = play_sessions(3)
    file[6] ^= 1
    expect_refused(file)
  })
}

// Each beginning of the file, the file with a byte added, and each change of one of its bytes.
fn each_damaged(file: [u8], visit: fn([u8])) {
  for size in 0..file.size { visit(file[..size]) }
  for byte in 0..=u8(255) { visit(file + [byte]) }
  for at in 0..file.size {
    var changed = copy file
    for flipped in 1..=u8(255) {
      changed[at] = file[at] ^ flipped
      visit(changed)
    }
  }
}

// Calls main directly, since a simulated machine would take minutes for so many runs.
fn run_here() -> CommandResult {
  var stdout = FakeStdout.new()
  code = with Console = edit stdout, Log = FakeLog.new() { main() }
  CommandResult { exit_code: code, stdout: stdout.out.utf8_lossy() }
}

test "a file that's cut short, added to or changed anywhere is refused"
    with Fs, Disk, FileInfo, FileControl = FakeDisk.new() {
  set_time_limit(120s)
  for session in 1..=3 { expect run_here() == treasures(session) }
  file = io.read("campaign.save")
  each_damaged(file, damaged => {
    Fs.files["campaign.save"] = damaged
    expect run_here() == CommandResult { exit_code: 1 }
    expect io.read("campaign.save") == damaged
  })

  io.save("campaign.save", file)
  expect run_here() == treasures(4)
}

// With only some of the bookmarks stored, a damaged one could pass for any of the others.
test "whatever is stored beside the history comes back as it was, or the file is refused" (
  are_stored: [Bool; 8],
  flipped: u8,
) {
  var history = History<Field>.new([:nothing]), stored = List<Bookmark>()
  for is_stored in are_stored {
    bookmark = history.mark()
    if is_stored { stored.push(bookmark) }
  }

  file = encode(history, stored)
  for at in 0..file.size {
    var changed = copy file
    changed[at] ^= flipped
    if flipped == 0 { expect decode(changed).1 == stored } else { expect decode(changed) fails _ }
  }
}

test "two runs that start at once both keep their sessions" with scenarios {
  in_empty_folder(() => {
    (first, second) = (start_command(""), start_command(""))
    expect first.wait_for_exit(1m) == 0 and second.wait_for_exit(1m) == 0
    expect run_command("") == treasures(3)
  })
}

test "wherever two runs meet, it's as if one had waited for the other" with scenarios {
  earlier_count = each(0, 1)
  in_empty_folder(() => {
    if earlier_count > 0 { _ = play_sessions(earlier_count) }
    check_concurrent("", "")
  })
}

test "a run that's killed or fails saves all or nothing, and blocks no other" with scenarios {
  earlier_count = each(0, 1)
  in_empty_folder(() => {
    if earlier_count > 0 { _ = play_sessions(earlier_count) }
    check_all_or_nothing("")
  })
}
