// Putting one object back as it was.
import ../undoheap { Bookmark, History, ObjectId }
import ./values { Value, fields_of, load, save }

data Game { history: History<Value>, hero: ObjectId, goblin: ObjectId, a: Bookmark }

fn sheet(health: Int, state: Str) -> List<Value> { [:number(health), :text(state)] }

// The root holds a hero and a goblin, and that's marked as A.
fn Game.new() -> Game {
  var history = History<Value>.new([:number(0), :number(0)])
  (hero, goblin) = (history.create(sheet(10, "rested")), history.create(sheet(7, "angry")))
  history.set(history.root(), 0, :link(hero))
  history.set(history.root(), 1, :link(goblin))
  a = history.mark()
  Game { history, hero, goblin, a }
}

// Both are hurt at B, which it returns. Then the goblin flees, and the hero is put back to A.
fn Game.fight_and_put_back(edit self, reloads: Bool = false) -> Bookmark {
  for field, value in sheet(3, "poisoned") { @history.set(@hero, field, value) }
  @history.set(@goblin, 0, :number(2))
  b = @history.mark()
  @history.set(@goblin, 1, :text("fleeing"))
  expect @history.log_size() == 4

  if reloads { @history = load(save(@history)) }
  @history.put_back(@hero, @a)
  if reloads { @history = load(save(@history)) }
  b
}

test "putting back changes just that object, and makes no bookmark" (reloads: Bool) {
  var game = Game.new()
  b = game.fight_and_put_back(reloads)
  expect fields_of(game.history, game.hero) == sheet(10, "rested")
  expect fields_of(game.history, game.goblin) == sheet(2, "fleeing")
  expect game.history.object_count == 3 and game.history.log_size() == 6
  expect game.history.bookmarks() == [game.a, b]
}

test "marking keeps it, and earlier bookmarks show what they did" (reloads: Bool) {
  var game = Game.new()
  b = game.fight_and_put_back(reloads)
  c = game.history.mark()
  game.history.return_to(b)
  expect fields_of(game.history, game.hero) == sheet(3, "poisoned")
  game.history.return_to(c)
  expect fields_of(game.history, game.hero) == sheet(10, "rested")
  game.history.collect([game.a, c])
  expect game.history.object_count == 3 and game.history.log_size() == 2
}

test "a return loses it, and a visit to the past can take an object from a later bookmark" {
  var game = Game.new()
  b = game.fight_and_put_back()
  game.history.return_to(b)
  expect fields_of(game.history, game.hero) == sheet(3, "poisoned")

  game.history.return_to(game.a)
  game.history.put_back(game.goblin, b)
  expect fields_of(game.history, game.goblin) == sheet(2, "angry")
  expect fields_of(game.history, game.hero) == sheet(10, "rested")
}

test "only the fields that differ are logged" {
  var game = Game.new()
  game.history.set(game.hero, 0, :number(3))
  _ = game.history.mark()
  expect game.history.log_size() == 1
  for id in [game.hero, game.hero, game.goblin] {
    game.history.put_back(id, game.a)
    expect game.history.log_size() == 2
  }
}

test "a link comes back, and its target stays as it is" {
  var game = Game.new()
  game.history.set(game.hero, 1, :link(game.goblin))
  b = game.history.mark()
  game.history.set(game.hero, 1, :text("alone"))
  game.history.set(game.goblin, 0, :number(0))
  game.history.put_back(game.hero, b)
  expect fields_of(game.history, game.hero) == [:number(10), :link(game.goblin)]
  expect fields_of(game.history, game.goblin) == sheet(0, "angry")
}

test "a missing bookmark is reported first, then an object that's missing then or now" {
  var game = Game.new()
  edit history = game.history
  b = history.mark()
  rope = history.create([:text("rope")])
  history.set(game.hero, 1, :link(rope))
  c = history.mark()
  expect history.put_back(rope, game.a) fails :no_such_object

  history.collect([game.a, c])
  expect history.put_back(rope, game.a) fails :no_such_object
  expect history.put_back(rope, b) fails :no_such_bookmark
  history.return_to(game.a)
  expect history.put_back(rope, c) fails :no_such_object
  expect history.put_back(rope, b) fails :no_such_bookmark
}

// The hero is hurt and has a rope at the bookmark that this returns, and then drops the rope.
fn Game.find_and_drop_rope(edit self) -> (ObjectId, Bookmark) {
  rope = @history.create([:text("rope")])
  @history.set(@hero, 0, :number(3))
  @history.set(@hero, 1, :link(rope))
  b = @history.mark()
  for field, value in sheet(5, "empty-handed") { @history.set(@hero, field, value) }
  (rope, b)
}

test "a link to an object that the present lacks is refused, and nothing changes" {
  var game = Game.new()
  (_, b) = game.find_and_drop_rope()
  if each(false, true) { game.history.collect([b]) } else { game.history.return_to(game.a) }

  before = save(game.history)
  expect game.history.put_back(game.hero, b) fails :dangling_link
  expect save(game.history) == before
}

test "until a collection, it can link again to an object that was dropped" {
  var game = Game.new()
  (rope, b) = game.find_and_drop_rope()
  game.history.put_back(game.hero, b)
  game.history.collect([])
  expect fields_of(game.history, game.hero) == [:number(3), :link(rope)]
  expect fields_of(game.history, rope) == [:text("rope")]
}
