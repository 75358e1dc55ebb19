// What the scripts that check times share.
import bytes { Bytes }
import ../undoheap { Linked, ObjectId }

pub type Value = nothing | number(Int) | link(ObjectId) | links(List<ObjectId>)

pub Value is Bytes

pub Value is Linked {
  fn each_link(self, visit: fn(ObjectId)) {
    match self {
      :nothing | :number(_) => {}
      :link(target) => visit(target)
      :links(targets) => for target in targets { visit(target) }
    }
  }
}

// Prints how long the work takes, which has to be less than the limit.
pub fn check_time<E>(name: Str, limit: Duration, work: fn() fails E) fails E {
  start = Clock.monotonic()
  work()
  time = Clock.monotonic() - start
  Console.print("{name}: {time}")
  if time >= limit { panic("that's too slow") }
}
