// What a collection costs, and what it gives back. Bytes are counted since time would be noisy.
import sim
import ../undoheap { History }
import ./values { Value }

const item_count = 4000

// No cell or log entry can be smaller, since it holds a value and a position in the log.
const least_item_size = 16

fn history_of_width(width: Size) -> History<Value> {
  History<Value>.new(List.filled(width, :number(0)))
}

fn set_all(edit history: History<Value>, number: Int) {
  root = history.root()
  for field in 0..history.field_count(root) { history.set(root, field, :number(number)) }
}

// A list doesn't tell its capacity, but one that gave its room back has to ask for it again.
test "a collection gives back the room of the entries that it drops" {
  var history = history_of_width(item_count)
  _ = history.mark()
  set_all(edit history, 1)
  history.collect([])

  _ = history.mark()
  expect sim.bytes_allocated(() => set_all(edit history, 2)) >= item_count * least_item_size
}

test "it also gives back the room of entries that a bookmark has dropped already" {
  var history = history_of_width(item_count)
  _ = history.mark()
  for number in [1, 0] { set_all(edit history, number) }
  _ = history.mark()
  expect history.log_size() == 0
  history.collect([])

  _ = history.mark()
  expect sim.bytes_allocated(() => set_all(edit history, 2)) >= item_count * least_item_size
}

test "it gives back the room of a long past of a few fields" {
  var history = history_of_width(item_count)
  for move in 0..item_count {
    _ = history.mark()
    history.set(history.root(), 0, :number(move + 1))
  }

  history.collect([])
  _ = history.mark()
  expect sim.bytes_allocated(() => set_all(edit history, -1)) >= item_count * least_item_size
}

test "it gives back the room of freed fields, unless that's at most a quarter of those left" {
  freed_count = each(item_count / 4, item_count / 4 + 1)
  var history = history_of_width(item_count)
  _ = history.create(List.filled(freed_count, :number(0)))
  history.collect([])

  bytes = sim.bytes_allocated(() => _ = history.create([:number(0)]))
  expect (bytes >= item_count * least_item_size) == (freed_count > item_count / 4)
}

// The bytes that it takes to collect one more session, after 20 of this many changes each.
fn cost_of_last_session(changes_per_session: Size) -> Int {
  var history = history_of_width(changes_per_session)
  var endings = List.filled_by(20, session => {
    set_all(edit history, session)
    history.mark()
  })

  history.collect(endings)
  history.set(history.root(), 0, :number(-1))
  endings.push(history.mark())
  sim.bytes_allocated(() => history.collect(endings))
}

test "a collection does no work for the changes between old moments that it keeps again" {
  expect cost_of_last_session(1000) == cost_of_last_session(1)
}

// Reading the log once for each return would take far longer than a test may run.
test "undoing a long game a move at a time doesn't hold up the next move" {
  var history = history_of_width(1)
  marks = List.filled_by(200_000, move => {
    set_all(edit history, move)
    history.mark()
  })

  for bookmark in reverse marks { history.return_to(bookmark) }
  _ = history.mark()
  expect history.get(history.root(), 0) == :number(0) and history.log_size() == marks.size
}
