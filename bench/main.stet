// Times the long campaign. Its argument is how many times to play it, which is once by default.
import ./campaign { Plan, play }

data InvalidCount {}

fn main() {
  var count = 1
  if Env.args().first() is some(argument) { count = argument.to_int() else fail InvalidCount {} }
  for _ in 0..count {
    start = Clock.monotonic()
    outcome = play(Plan {})
    Log.line("played in {Clock.monotonic() - start}")
    Console.print("{outcome}")
  }
}
