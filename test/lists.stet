// Makes small changes to a list of a million, and checks that collecting after each is quick.
import ../tests/values { Value }
import ../undoheap { Bookmark, History, ObjectId }
import ./timing { check_time }

const list_size = 1_000_000

// The root's field holds the list, and each entry's holds the rest.
fn add_after(edit history: History<Value>, holder: ObjectId) {
  history.set(holder, 0, :link(history.create([copy history.get(holder, 0)])))
}

fn long_list() -> History<Value> {
  var history = History<Value>.new([:nothing])
  for _ in 0..list_size { add_after(edit history, history.root()) }
  history
}

// The root, and then the entries.
fn holders_in(history: History<Value>) -> List<ObjectId> {
  var holders: List<ObjectId> = [history.root()]
  while history.get(holders[holders.size - 1], 0) is :link(entry) { holders.push(entry) }
  holders
}

fn keep_every_moment() {
  var history = long_list()
  var marks: List<Bookmark> = [history.mark()]
  history.collect(marks)
  check_time(
    "500 at the front",
    2s,
    () => for _ in 0..500 {
      add_after(edit history, history.root())
      marks.push(history.mark())
      history.collect(marks)
    },
  )

  counts = (history.object_count, history.log_size(), history.bookmarks().size)
  if counts != (1_000_501, 500, 501) { panic("a count is wrong") }
  history.return_to(marks[0])
  if holders_in(history).size != 1 + list_size { panic("the first moment changed") }
}

// So many additions at one place use up the room between its ranks, over and over.
fn keep_adding(place: Size) {
  var history = long_list()
  history.collect([history.mark()])
  holder = holders_in(history)[place]
  check_time(
    "30,000 at place {place}",
    10s,
    () => for _ in 0..30_000 {
      add_after(edit history, holder)
      history.collect([history.mark()])
    },
  )

  if holders_in(history).size != 1 + list_size + 30_000 { panic("an entry was lost") }
}

fn main() {
  keep_every_moment()
  for place in [0, list_size / 2, list_size] { keep_adding(place) }
}
