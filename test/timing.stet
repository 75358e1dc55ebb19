// What the scripts that check times share.
import ../tests/values { Value, load, save }
import ../undoheap { History }

// Prints how long the work takes, which has to be less than the limit.
pub fn check_time<E>(name: Str, limit: Duration, work: fn() fails E) fails E {
  start = Clock.monotonic()
  work()
  time = Clock.monotonic() - start
  Console.print("{name}: {time}")
  if time >= limit { panic("that's too slow") }
}

// Saves and loads a history, and prints the save's size and how long each call took.
pub fn timed_reload(name: Str, history: History<Value>) -> History<Value> {
  start = Clock.monotonic()
  saved = save(history)
  middle = Clock.monotonic()
  loaded = load(saved)
  times = "saved in {middle - start}, loaded in {Clock.monotonic() - middle}"
  Console.print("{name}: {saved.size.with_commas()} bytes, {times}")
  loaded
}
