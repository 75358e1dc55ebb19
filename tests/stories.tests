// Short games that mix marking, going back and collecting, with exact counts along the way.
import ../undoheap { History, ObjectId }
import ./values { Value, held, hold, load, save }

// The numbers of objects and of log entries.
fn counts(history: History<Value>) -> (Int, Int) { (history.object_count, history.log_size()) }

test "a visit to the past counts in the log until the next mark" {
  var history = History<Value>.new([:nothing])
  hold(edit history, :number(1))
  a = history.mark()
  hold(edit history, :number(2))
  b = history.mark()
  expect history.log_size() == 1
  history.return_to(a)
  expect history.log_size() == 2
  history.return_to(b)
  expect history.log_size() == 2
  _ = history.mark()
  expect history.log_size() == 1
}

test "an object whose creation was undone is stored until a collection, and its id stays refused" {
  var history = History<Value>.new([:number(1)])
  a = history.mark()
  rope = history.create([:text("rope")])
  expect "{rope}" == "#1.0"
  hold(edit history, :link(rope))
  history.return_to(a)
  expect held(history) == :number(1) and history.object_count == 2
  expect history.get(rope, 0) fails :no_such_object

  history.collect([a])
  expect counts(history) == (1, 0)
  lamp = history.create([:text("lamp")])
  expect "{lamp}" == "#1.1"
  expect history.get(rope, 0) fails :no_such_object
}

test "collecting in the past keeps the present, even if its bookmark is forgotten" {
  var history = History<Value>.new([:nothing])
  torch = history.create([:text("torch")])
  hold(edit history, :link(torch))
  a = history.mark()
  sword = history.create([:text("sword")])
  hold(edit history, :link(sword))
  b = history.mark()

  history.return_to(a)
  history.collect([b])
  expect counts(history) == (3, 1)
  expect held(history) == :link(torch) and not history.has(sword)
  expect history.return_to(a) fails :no_such_bookmark

  history.return_to(b)
  history.collect([b])
  expect counts(history) == (2, 0)
}

test "rooms that link to each other are freed with the last moment that reaches them" {
  var history = History<Value>.new([:nothing])
  (x, y, z) = (history.create([:nothing]), history.create([:nothing]), history.create([:nothing]))
  for (room, next) in [(x, y), (y, z), (z, y)] { history.set(room, 0, :link(next)) }
  hold(edit history, :link(x))
  a = history.mark()
  hold(edit history, :link(z))
  b = history.mark()
  hold(edit history, :nothing)
  c = history.mark()

  history.collect([a, b, c])
  expect counts(history) == (4, 2)
  history.return_to(b)
  expect [x, y, z].filter(room => history.has(room)) == [y, z]

  history.return_to(c)
  history.collect([b, c])
  expect counts(history) == (3, 1)
  history.collect([c])
  expect counts(history) == (1, 0)
}

test "a list that's added to and then cut keeps its tail only at the moments before the cut" {
  var history = History<Value>.new([:nothing])
  var entries: List<ObjectId> = [history.root()]  // So the head is entry 1.
  for holder in 0..1000 {
    entries.push(history.create([:nothing]))
    history.set(entries[holder], 0, :link(entries[holder + 1]))
  }

  a = history.mark()
  history.collect([a])
  front = history.create([held(history)])
  hold(edit history, :link(front))
  b = history.mark()
  history.set(entries[500], 0, :nothing)
  c = history.mark()

  history.collect([a, b, c])
  expect counts(history) == (1002, 2)
  history.return_to(b)
  expect history.has(entries[501])
  history.return_to(c)
  expect not history.has(entries[501])
  history.collect([c])
  expect counts(history) == (502, 0)
}

test "far returns log just the fields that differ, before and after loading" {
  var history = History<Value>.new([:nothing])
  objects = List.filled_by(1000, _ => history.create([:number(0)]))
  hold(edit history, :links(objects))
  a = history.mark()

  // Round k and object k are at position k - 1.
  rounds = List.filled_by(1000, at => {
    history.set(objects[at], 0, :number(at + 1))
    history.mark()
  })

  history.return_to(a)
  _ = history.mark()
  expect history.log_size() == 2000
  history.return_to(rounds[499])
  b = history.mark()
  expect history.log_size() == 2500
  expect history.get(objects[499], 0) == :number(500) and history.get(objects[500], 0) == :number(0)

  history = load(save(history))
  history.return_to(rounds[999])
  _ = history.mark()
  expect history.log_size() == 3000
  history.collect([a, b])
  expect counts(history) == (1001, 1000)
}
