import server/scenarios { CommandResult, read_file_bytes, run_command, write_file }

// Runs the scene on a machine whose folder starts empty.
fn in_empty_folder(scene: fn()) { scenarios.run(main, autostart: false, scene) }

// What a run shows once there are this many sessions.
fn treasures(count: Size) -> CommandResult {
  CommandResult { stdout: List.filled_by(count, at => "text(\"treasure {at + 1}\")\n").join("") }
}

// Plays the first sessions, and returns the file that they leave.
fn play_sessions(count: Size) -> List<u8> {
  for session in 1..=count { expect run_command("") == treasures(session) }
  read_file_bytes("campaign.save") else panic("a run saves its session")
}

fn expect_refused(file: [u8]) {
  write_file("campaign.save", file)
  result = run_command("")
  expect result.exit_code == 1 and result.stdout == "" and result.stderr != ""
  expect read_file_bytes("campaign.save") == copy file
}

test "a later run has the earlier run's session" with scenarios {
  in_empty_folder(() => _ = play_sessions(2))
}

test "a file with a changed byte at offset 6 is refused, and left alone" with scenarios {
  in_empty_folder(() => {
    var file = play_sessions(3)
    file[6] ^= 1
    expect_refused(file)
  })
}
