// Times putting back in large histories, and checks what they then show. Each part has a second,
// which is dozens of times what it needs, and far less than reading the log at each step would.
import ../tests/values { Value }
import ../undoheap { History }
import ./timing { check_time }

const step_count = 10_000

// Half a million objects have each changed once since the bookmark.
fn crowd() {
  var history = History<Value>.new([:number(0)])
  objects = List.filled_by(500_000, _ => history.create([:number(0)]))
  history.set(history.root(), 0, :links(objects))
  a = history.mark()
  for hundred in objects.chunks(100) {
    for object in hundred { history.set(object, 0, :number(1)) }
    _ = history.mark()
  }

  spacing = objects.size / step_count
  check_time(
    "crowd, {step_count} steps",
    1s,
    () => for step in 0..step_count {
      history.put_back(objects[step * spacing], a)
      _ = history.mark()
    },
  )

  for at, object in objects {
    expected = if at % spacing == 0 { 0 } else { 1 }
    if history.get(object, 0) != :number(expected) { panic("an object has the wrong number") }
  }
}

// The object itself has changed at each of a million moves.
fn busy_hero() {
  var history = History<Value>.new([:number(0)])
  hero = history.root()
  marks = List.filled_by(1_000_000, move => {
    history.set(hero, 0, :number(move))
    history.mark()
  })

  check_time(
    "busy hero, {step_count} steps",
    1s,
    () => for step in 0..step_count {
      move = step * (marks.size / step_count)
      history.put_back(hero, marks[move])
      _ = history.mark()
      if history.get(hero, 0) != :number(move) { panic("the hero has the wrong number") }
    },
  )
}

fn main() {
  crowd()
  busy_hero()
}
