// Plays the ticket's whole campaign, and checks that it ends as it did before the package was
// tuned.
import ../bench/campaign { Outcome, Plan, play }

const expected = Outcome {
  object_count: 375_792,
  log_size: 1_601_478,
  checksum: 657_754_550_167_991_073,
}

fn main() {
  outcome = play(Plan {})
  Console.print("{outcome}")
  if outcome != expected { panic("the campaign ended differently") }
}
