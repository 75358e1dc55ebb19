// Reorders the levels of a large dungeon at every kept moment, and times the collection.
import random
import ../tests/values { Value }
import ../undoheap { History, ObjectId }
import ./timing { check_time }

const level_count = 3000
const room_count = 100
const move_count = 15_000

type Level = List<ObjectId>

// A room's first field links to the next room, and `second_field` is given its level and place.
fn add_level(edit history: History<Value>, second_field: fn(Level, Int) -> Value) -> Level {
  rooms = List.filled_by(room_count, _ => history.create([:nothing, :nothing]))
  for place, room in rooms {
    history.set(room, 0, link_to(rooms, place + 1))
    history.set(room, 1, second_field(rooms, place))
  }

  rooms
}

fn link_to(rooms: Level, place: Int) -> Value {
  if rooms.get(place) is some(room) { :link(room) } else { :nothing }
}

// Links to the level that's at this place in the order, from the one before it or from the root.
fn join(edit history: History<Value>, order: [Level], place: Int) {
  holder = if place == 0 { history.root() } else { order[place - 1][room_count - 1] }
  history.set(holder, 0, if order.get(place) is some(level) { :link(level[0]) } else { :nothing })
}

// The numbers of the first three levels.
fn first_levels(history: History<Value>, levels: [Level]) -> List<Int> {
  var holder = history.root()
  List.filled_by(3, _ => {
    entrance = history.get(holder, 0)
    number = levels.find_where(level => entrance == :link(level[0])) else panic("a level is lost")
    holder = levels[number][room_count - 1]
    number
  })
}

fn reorder(name: Str, second_field: fn(Level, Int) -> Value) {
  var history = History<Value>.new([:nothing])
  levels = List.filled_by(level_count, _ => add_level(edit history, second_field))
  var order = copy levels
  for place in 0..level_count { join(edit history, order, place) }
  first = history.mark()
  moved = List.filled_by(move_count, move => {
    k = move + 1
    (from, to) = (1237 * k % level_count, k * k % level_count)
    level = order.remove(from)
    join(edit history, order, from)
    order.insert(to, level)
    for place in [to, to + 1] { join(edit history, order, place) }
    history.mark()
  })

  check_time(name, 5s, () => history.collect(moved + [first]))
  if (history.object_count, history.log_size()) != (300_001, 44_880) { panic("a count is wrong") }
  history.return_to(moved[move_count - 1])
  if first_levels(history, levels) != [1437, 1461, 2548] { panic("the last order is wrong") }
  history.return_to(first)
  if first_levels(history, levels) != [0, 1, 2] { panic("the first order is wrong") }
}

fn main() {
  reorder("corridors", (rooms, place) => link_to(rooms, place + 2))
  reorder("grids", (rooms, place) => link_to(rooms, place + 10))
  var rng = random.new(1)
  reorder("mazes", (rooms, _) => :links(List.filled_by(2, _ => rooms[rng.below(room_count)])))
}
