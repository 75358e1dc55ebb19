// Makes small changes to a list of a million, and checks that collecting after each is quick.
import ../undoheap { Bookmark, History }
import ./timing { Value, check_time }

const list_size = 1_000_000
const round_count = 500

fn length_of(history: History<Value>, head: Value) -> Int {
  var length = 0, rest = head
  while rest is :link(entry) { (length, rest) = (length + 1, copy history.get(entry, 0)) }
  length
}

fn add_at_front() {
  var history = History<Value>.new([:nothing]), head = Value.nothing
  root = history.root()
  for _ in 0..list_size { head = :link(history.create([head])) }
  history.set(root, 0, head)
  var marks: List<Bookmark> = [history.mark()]
  history.collect(marks)
  check_time(
    "adding at the front",
    2s,
    () => for _ in 0..round_count {
      history.set(root, 0, :link(history.create([copy history.get(root, 0)])))
      marks.push(history.mark())
      history.collect(marks)
    },
  )

  counts = (history.object_count, history.log_size(), history.bookmarks().size)
  if counts != (1_000_501, 500, 501) { panic("a count is wrong") }
  history.return_to(marks[0])
  if length_of(history, history.get(root, 0)) != list_size { panic("the first moment changed") }
}

fn main() { add_at_front() }
