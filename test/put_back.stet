// Times putting back in large histories, and checks what they then show. Each part has a second,
// which is dozens of times what it needs, and far less than reading the log at each step would.
import ../undoheap { History, Linked, ObjectId }

type Value = number(Int) | links(List<ObjectId>)

Value is Linked {
  fn each_link(self, visit: fn(ObjectId)) {
    if self is :links(targets) {
      for target in targets { visit(target) }
    }
  }
}

const step_count = 10_000

fn check_time(name: Str, start: MonotonicTime) {
  time = Clock.monotonic() - start
  Console.print("{name}: {step_count} steps in {time}")
  if time >= 1s { panic("putting back is too slow") }
}

// Half a million objects have each changed once since the bookmark.
fn crowd() {
  var history = History<Value>.new([:number(0)])
  objects = List.filled_by(500_000, _ => history.create([:number(0)]))
  history.set(history.root(), 0, :links(objects))
  a = history.mark()
  for hundred in objects.chunks(100) {
    for object in hundred { history.set(object, 0, :number(1)) }
    _ = history.mark()
  }

  (spacing, start) = (objects.size / step_count, Clock.monotonic())
  for step in 0..step_count {
    history.put_back(objects[step * spacing], a)
    _ = history.mark()
  }

  check_time("crowd", start)
  for at, object in objects {
    expected = if at % spacing == 0 { 0 } else { 1 }
    if history.get(object, 0) != :number(expected) { panic("an object has the wrong number") }
  }
}

// The object itself has changed at each of a million moves.
fn busy_hero() {
  var history = History<Value>.new([:number(0)])
  hero = history.root()
  marks = List.filled_by(1_000_000, move => {
    history.set(hero, 0, :number(move))
    history.mark()
  })

  start = Clock.monotonic()
  for step in 0..step_count {
    move = step * (marks.size / step_count)
    history.put_back(hero, marks[move])
    _ = history.mark()
    if history.get(hero, 0) != :number(move) { panic("the hero has the wrong number") }
  }

  check_time("busy hero", start)
}

fn main() {
  crowd()
  busy_hero()
}
