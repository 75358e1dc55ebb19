// Goes back and plays on, over and over with no collection, and checks that it stays quick.
import random
import ../tests/values { Value, load, save }
import ../undoheap { Bookmark, History, ObjectId }
import ./timing { check_time }

fn check_field(history: History<Value>, number: Int) {
  if history.get(history.root(), 0) != :number(number) { panic("the field has the wrong number") }
}

fn retry_one_move() {
  var history = History<Value>.new([:number(0)])
  var marks: List<Bookmark> = [history.mark()]
  check_time(
    "retrying one move",
    2s,
    () => for k in 1..=300_000 {
      history.return_to(marks[0])
      history.set(history.root(), 0, :number(k))
      marks.push(history.mark())
    },
  )

  if history.log_size() != 300_000 { panic("the log has the wrong size") }
  for k, bookmark in marks {
    history.return_to(bookmark)
    check_field(history, k)
  }

  history.collect([marks[0], marks[300_000]])
  if (history.object_count, history.log_size()) != (1, 1) { panic("too much is left") }
}

fn undo_every_move() {
  var history = History<Value>.new([:number(0)])
  marks = List.filled_by(100_001, k => {
    history.set(history.root(), 0, :number(k))
    history.mark()
  })

  check_time(
    "undoing every move",
    2s,
    () => for k in reverse 0..100_000 {
      history.return_to(marks[k])
      _ = history.mark()
    },
  )

  check_field(history, 0)
  if history.log_size() != 200_000 { panic("the log has the wrong size") }
}

const move_count = 100_000

// What each move changes, besides the root's count of the moves.
type Change = nothing_else | another_object | a_new_object

// A move writes its number. A new object is changed again by the next move.
fn play(edit history: History<Value>, change: Change, crowd: [ObjectId], move: Int) -> Bookmark {
  root = history.root()
  history.set(root, 0, :number(move))
  match change {
    :nothing_else => {}
    :another_object => history.set(crowd[move], 0, :number(move))
    :a_new_object => {
      last = copy history.get(root, 1)
      if last is :link(object) { history.set(object, 0, :number(move)) }
      history.set(root, 1, :link(history.create([:nothing, last])))
    }
  }

  history.mark()
}

// Where each round goes back to. In all of them, a round changes only a few fields.
type Habit = retry | two_in_turn | retry_with_undo | undo | undo_five | redo | anywhere

fn Habit.move_of(self, round: Int, edit rng: random.Rng) -> Int {
  match self {
    :retry | :retry_with_undo => 7
    :two_in_turn => 7 + round % 2 * 3
    :undo | :undo_five => move_count - 1 - round
    :redo => round
    :anywhere => rng.below(move_count)
  }
}

type Past = fresh | collected | loaded

fn go_back_and_play(habit: Habit, change: Change, past: Past) {
  var history = History<Value>.new([:nothing, :nothing, :nothing]), rng = random.new(1)
  crowd = List.filled_by(move_count, _ => history.create([:nothing]))
  history.set(history.root(), 2, :links(crowd))
  marks = List.filled_by(move_count, move => play(edit history, change, crowd, move))
  if past is not :fresh { history.collect(marks) }
  if past is :loaded { history = load(save(history)) }

  check_time(
    "{habit}, {change}, {past}",
    2s,
    () => for round in 0..move_count {
      move = habit.move_of(round, edit rng)
      history.return_to(marks[move])
      check_field(history, move)
      if habit is :undo_five and round % 5 < 4 { continue }
      _ = history.log_size()
      _ = history.mark()
      check_field(history, move)

      // With `anywhere`, a new move's object is the only one that differs from all the old moments.
      next =
        play(edit history, if habit is :anywhere { :another_object } else { change }, crowd, round)
      if habit is :retry_with_undo {
        _ = play(edit history, change, crowd, 0)
        history.return_to(next)
        _ = history.mark()
      }
    },
  )
}

fn main() {
  retry_one_move()
  undo_every_move()
  for habit in Habit.all {
    for change in Change.all {
      if habit is :anywhere and change is not :nothing_else { continue }
      for past in Past.all { go_back_and_play(habit, change, past) }
    }
  }
}
