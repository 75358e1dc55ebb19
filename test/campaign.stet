// Plays the benchmark's whole campaign, and checks that it ends as it did before the package was
// tuned. Then it does so again, going on twice from a save.
import ../bench/campaign { Outcome, Plan, play, play_with_breaks }
import ./timing { timed_reload }

const expected = Outcome {
  object_count: 375_792,
  log_size: 1_601_478,
  checksum: 657_754_550_167_991_073,
}

fn main() {
  outcome = play(Plan {})
  Console.print("{outcome}")
  if outcome != expected { panic("the campaign ended differently") }

  resumed = play_with_breaks(Plan {}, (session, edit history) => if session is 260 | 265 | 520 {
    history = timed_reload("session {session}", history)
  })

  if resumed != expected { panic("the campaign ended differently after loading") }
}
