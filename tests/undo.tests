import ../undoheap { History, ObjectId }
import ./values { Value, fields_of }

test "going back restores the values, and later bookmarks still work" {
  var history = History<Value>.new([:text("inn"), :number(10)])
  root = history.root()
  at_inn = history.mark()
  history.set(root, 0, :text("crypt"))
  history.set(root, 1, :number(3))
  in_crypt = history.mark()

  history.return_to(at_inn)
  expect history.get(root, 0) == :text("inn") and history.get(root, 1) == :number(10)
  history.set(root, 0, :text("forest"))
  in_forest = history.mark()

  history.return_to(in_crypt)
  expect history.get(root, 0) == :text("crypt") and history.get(root, 1) == :number(3)
  history.return_to(in_forest)
  expect history.get(root, 0) == :text("forest") and history.get(root, 1) == :number(10)
  expect history.bookmarks() == [at_inn, in_crypt, in_forest]
}

test "an object doesn't exist at a moment from before it was created" {
  var history = History<Value>.new([:number(0)])
  before = history.mark()
  sword = history.create([:text("sword")])
  after = history.mark()

  history.return_to(before)
  expect not history.has(sword)
  expect history.get(sword, 0) fails :no_such_object
  expect history.set(sword, 0, :number(1)) fails :no_such_object
  expect history.set(history.root(), 0, :link(sword)) fails :dangling_link
  expect history.create([:links([history.root(), sword])]) fails :dangling_link
  expect history.get(history.root(), 0) == :number(0) and history.object_count == 2

  history.return_to(after)
  expect history.get(sword, 0) == :text("sword")
}

test "a field number can't reach into a neighboring object" {
  var history = History<Value>.new([:number(0)])
  middle = history.create([:number(1)])
  _ = history.create([:number(2)])
  field = each(-1, 1, 1 << 32, Int.min_value(), Int.max_value())
  expect history.get(middle, field) fails :no_such_field
  expect history.set(middle, field, :number(9)) fails :no_such_field
}

test "an object may have no fields" {
  var history = History<Value>.new([])
  expect history.field_count(history.create([])) == 0
  expect history.get(history.root(), 0) fails :no_such_field
}

test "a value can be printed, even if it has a link" {
  history = History<Value>.new([])
  expect "{Value.link(history.root())}" == "link(#0.0)"
}

test "a missing object is reported first, then a missing field, then a dangling link" {
  var history = History<Value>.new([:number(0)])
  before = history.mark()
  absent = history.create([:number(0)])
  history.return_to(before)
  if each(false, true) { history.collect([]) }

  bad_field = each(-1, 1, Int.min_value(), Int.max_value())
  expect history.get(absent, bad_field) fails :no_such_object
  expect history.set(absent, bad_field, :link(absent)) fails :no_such_object
  expect history.set(absent, 0, :link(absent)) fails :no_such_object
  expect history.set(history.root(), bad_field, :link(absent)) fails :no_such_field
  expect history.set(history.root(), 0, :link(absent)) fails :dangling_link
}

// The widths are on both sides of what the directory can hold, and of 8 and 16 bits.
test "each field of a wide object has its own value, before and after its cells move" {
  width = each(31, 32, 33, 257, 1025, 65_537)
  first = List.filled_by(width, field => Value.number(field))
  second = List.filled_by(width, field => Value.number(-1 - field))
  var history = History<Value>.new([:number(0)])
  (older, wide, newer) = (history.create(first), history.create(first), history.create([first[7]]))
  history.set(history.root(), 0, :links([older, wide, newer]))
  history.collect([])

  history.set(history.root(), 0, :links([wide, newer]))
  before = history.mark()
  for field, value in second { history.set(wide, field, value) }
  after = history.mark()
  for _ in 0..2 {
    for (bookmark, expected) in [(before, first), (after, second)] {
      history.return_to(bookmark)
      expect fields_of(history, wide) == expected and fields_of(history, newer) == [first[7]]
      expect history.get(wide, width) fails :no_such_field
    }

    history.collect([before, after])
    expect history.object_count == 3 and history.log_size() == width
  }
}
