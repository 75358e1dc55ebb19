// Ids and bookmarks as bytes, apart from any save.
import bytes
import ../undoheap { Bookmark, History, ObjectId }
import ./values { Value }

test "an id and a list of bookmarks read back as themselves" (id: ObjectId, marks: List<Bookmark>) {
  expect bytes.try_decode<ObjectId>(bytes.encode(id)) == id
  expect bytes.try_decode<List<Bookmark>>(bytes.encode(marks)) == marks
  expect bytes.encode(id).size <= 9
}

// Its only object is the root, beside a freed slot, and its only bookmark is the second.
fn collected_history() -> History<Value> {
  var history = History<Value>.new([:number(0)])
  _ = history.create([:number(1)])
  _ = history.mark()
  history.collect([history.mark()])
  history
}

test "a made-up id is refused as missing, even the next one of a freed slot" {
  (slot, generation) = (each(u64(0), 1, 2, 0xffff_ffff), each(u64(0), 1, 0xffff_ffff))
  id = ObjectId.from_stand_in((generation << 32) | slot) else panic("any number is an id")
  var history = collected_history()
  if id == history.root() { return }

  expect not history.has(id)
  expect history.get(id, 0) fails :no_such_object
  expect history.set(id, 0, :number(2)) fails :no_such_object
  expect history.put_back(id, history.bookmarks()[0]) fails :no_such_object
  expect history.create([:link(id)]) fails :dangling_link
}

test "a made-up bookmark is refused as missing" {
  serial = each(Int.min_value(), -1, 0, 2, (1 << 32) + 1, Int.max_value())
  bookmark = Bookmark.from_stand_in(serial) else panic("any number is a bookmark")
  var history = collected_history()
  expect history.return_to(bookmark) fails :no_such_bookmark
  expect history.put_back(history.root(), bookmark) fails :no_such_bookmark
  expect history.collect([bookmark]) fails :no_such_bookmark
}
