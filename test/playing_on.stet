// Goes back and plays on, over and over with no collection, and checks that it stays quick.
import ../undoheap { Bookmark, History }
import ./timing { Value, check_time }

fn check_field(history: History<Value>, number: Int) {
  if history.get(history.root(), 0) != :number(number) { panic("the field has the wrong number") }
}

fn retry_one_move() {
  var history = History<Value>.new([:number(0)])
  var marks: List<Bookmark> = [history.mark()]
  check_time(
    "retrying one move",
    2s,
    () => for k in 1..=300_000 {
      history.return_to(marks[0])
      history.set(history.root(), 0, :number(k))
      marks.push(history.mark())
    },
  )

  if history.log_size() != 300_000 { panic("the log has the wrong size") }
  for k, bookmark in marks {
    history.return_to(bookmark)
    check_field(history, k)
  }

  history.collect([marks[0], marks[300_000]])
  if (history.object_count, history.log_size()) != (1, 1) { panic("too much is left") }
}

fn undo_every_move() {
  var history = History<Value>.new([:number(0)])
  marks = List.filled_by(100_001, k => {
    history.set(history.root(), 0, :number(k))
    history.mark()
  })

  check_time(
    "undoing every move",
    2s,
    () => for k in reverse 0..100_000 {
      history.return_to(marks[k])
      _ = history.mark()
    },
  )

  check_field(history, 0)
  if history.log_size() != 200_000 { panic("the log has the wrong size") }
}

fn main() {
  retry_one_move()
  undo_every_move()
}
