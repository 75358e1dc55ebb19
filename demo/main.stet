// A small campaign tracker. It bookmarks every move, keeps only the session endings, and then looks
// back at them.
import ../undoheap { History, Linked, ObjectId }

type Field = number(Int) | text(Text) | objects(List<ObjectId>)

Field is Linked {
  fn each_link(self, visit: fn(ObjectId)) {
    match self {
      :number(_) | :text(_) => {}
      :objects(ids) => for id in ids { visit(id) }
    }
  }
}

// The root is the hero, who has these three fields. An item has only the first.
const name = 0
const hit_points = 1
const pack = 2

fn packed_items(history: History<Field>) -> List<ObjectId> {
  :objects(items) = history.get(history.root(), pack) else panic("a pack holds objects")
  items
}

fn pick_up(edit history: History<Field>, item_name: Str) -> ObjectId {
  item = history.create([:text(item_name)])
  history.set(history.root(), pack, :objects(packed_items(history) + [item]))
  _ = history.mark()
  item
}

fn use_up(edit history: History<Field>, item: ObjectId) {
  history.set(history.root(), pack, :objects(packed_items(history).filter(other => other != item)))
  _ = history.mark()
}

fn change_hit_points(edit history: History<Field>, points: Int) {
  history.set(history.root(), hit_points, :number(points))
  _ = history.mark()
}

fn name_of(history: History<Field>, id: ObjectId) -> Text {
  :text(text) = history.get(id, name) else panic("a name is text")
  text
}

fn describe(history: History<Field>) -> Text {
  hero = history.root()
  :number(points) = history.get(hero, hit_points) else panic("hit points are a number")
  items = packed_items(history).map(item => name_of(history, item))
  "{name_of(history, hero)} has {points} hit points, and carries: {items.join(", ")}"
}

fn size_of(history: History<Field>) -> Text {
  "{history.object_count} objects and {history.log_size()} log entries"
}

fn main() {
  var history = History<Field>.new([:text("Mira"), :number(20), :objects([])])

  torch = pick_up(edit history, "torch")
  change_hit_points(edit history, 14)
  first_session = history.mark()

  // No session ends with the potion in the pack, so the collection frees it.
  potion = pick_up(edit history, "potion")
  for points in [9, 3] { change_hit_points(edit history, points) }
  use_up(edit history, potion)
  change_hit_points(edit history, 12)
  use_up(edit history, torch)
  _ = pick_up(edit history, "silver sword")
  second_session = history.mark()

  Console.print("Before collecting: {size_of(history)}")
  history.collect([first_session, second_session])
  Console.print("After collecting: {size_of(history)}")

  for index, ending in history.bookmarks() {
    history.return_to(ending)
    Console.print("Session {index + 1}: {describe(history)}")
  }
}
