// Saving and loading, as a tracker would do it.
import bytes
import codec
import ../undoheap { Bookmark, History, ObjectId }
import ./values { Value, held, hold, load, save }

// The save in `first_format` has this in its empty fields.
const blank = Value.number(0)

data Game { history: History<Value>, torch: ObjectId, potion: ObjectId, a: Bookmark, b: Bookmark }

// The root holds a torch at A, a potion at B, and nothing now.
fn Game.new() -> Game {
  var history = History<Value>.new([blank])
  torch = history.create([:text("torch")])
  hold(edit history, :link(torch))
  a = history.mark()
  potion = history.create([:text("potion")])
  hold(edit history, :link(potion))
  b = history.mark()
  hold(edit history, blank)
  Game { history, torch, potion, a, b }
}

test "a history, its ids and its bookmarks all come back from bytes" {
  game = Game.new()
  written = bytes.encode((game.torch, game.potion, game.a, game.b))
  (torch, potion, a, b) = bytes.try_decode<(ObjectId, ObjectId, Bookmark, Bookmark)>(written)
    else panic("they were just written")

  var loaded = load(save(game.history))
  expect loaded.object_count == 3 and loaded.bookmarks() == [a, b] and held(loaded) == blank
  loaded.return_to(b)
  expect held(loaded) == :link(potion) and loaded.get(potion, 0) == :text("potion")
  loaded.return_to(a)
  expect held(loaded) == :link(torch) and not loaded.has(potion)
}

test "what a collection dropped isn't in the save, and stays refused" {
  var game = Game.new()
  expect save(game.history).contains("potion")
  game.history.collect([game.a])
  saved = save(game.history)
  expect not saved.contains("potion")

  var loaded = load(saved)
  expect loaded.object_count == 2 and loaded.log_size() == 1
  for _ in 0..2 {
    expect loaded.return_to(game.b) fails :no_such_bookmark
    expect loaded.get(game.potion, 0) fails :no_such_object
    expect loaded.create([blank]) == game.history.create([blank])
    expect loaded.mark() == game.history.mark()
  }
}

test "a history can be saved during a visit to the past" {
  var original = History<Value>.new([blank])
  marks = List.filled_by(3, moment => {
    hold(edit original, :number(moment + 1))
    original.mark()
  })

  original.return_to(marks[0])
  log_size = original.log_size()
  saved = save(original)
  expect save(original) == saved

  var history = if each(false, true) { load(saved) } else { original }
  expect held(history) == :number(1) and history.log_size() == log_size
  history.return_to(marks[2])
  expect held(history) == :number(3)
}

// With no field to write, `create` leaves the return postponed.
test "an object with no fields that was created during a visit is saved too" {
  var game = Game.new()
  game.history.return_to(game.a)
  token = game.history.create([])
  loaded = load(save(game.history))
  expect loaded.has(token) and held(loaded) == :link(game.torch) and not loaded.has(game.potion)
}

test "an unlinked object is saved, and two loads go their own ways" {
  var original = History<Value>.new([blank])
  rope = original.create([:text("rope")])
  saved = save(original)
  var first = load(saved), second = load(saved)

  hold(edit first, :link(rope))
  first.collect([])
  second.collect([])
  expect first.object_count == 2 and second.object_count == 1
  expect second.get(rope, 0) fails :no_such_object
  expect first.get(rope, 0) == :text("rope")
}

test "an object that went away and came back still does after loading" {
  var original = History<Value>.new([blank])
  torch = original.create([:text("torch")])
  marks = [Value.link(torch), blank, :link(torch)].map(value => {
    hold(edit original, value)
    original.mark()
  })

  original.collect(marks)
  var loaded = load(save(original))
  expect loaded.object_count == 2 and loaded.log_size() == 2
  for moment in [0, 2, 1] {
    loaded.return_to(marks[moment])
    expect loaded.has(torch) == (moment != 1)
  }

  loaded.collect([marks[1]])
  expect loaded.object_count == 1 and loaded.log_size() == 0
}

test "a save that's cut short, added to or has a changed byte is refused" {
  saved = save(Game.new().history)
  for at in 0..saved.size {
    expect load(saved[..at]) fails _
    for difference in 1..=u8(255) {
      var changed = copy saved
      changed[at] ^= difference
      expect load(changed) fails _
    }
  }

  expect load(saved[..saved.size - 1]) fails :damaged
  expect load(saved + [0]) fails :damaged
}

test "other bytes aren't a save" {
  expect load(each("", "These are my notes, and not a saved history.")) fails :not_a_save
}

fn load_without_potions(saved: [u8]) -> History<Value> {
  History<Value>.load(saved, written => {
    value = try bytes.try_decode<Value>(written)
    if value == :text("potion") { none } else { value }
  })
}

test "the first reason that applies is the one that's reported" {
  var saved = save(Game.new().history)
  expect load_without_potions(saved) fails :rejected_value
  saved[saved.size - 1] ^= 1
  expect load_without_potions(saved) fails :damaged
  saved["UNDOHEAP".size] += 1
  expect load_without_potions(saved) fails :later_format
  saved[0] ^= 1
  expect load_without_potions(saved) fails :not_a_save
}

test "a save's size follows what's stored, and not objects times moments" {
  var history = History<Value>.new([blank])
  items = List.filled_by(10_000, _ => history.create([:number(Int.min_value())]))
  hold(edit history, :links(items))
  for item in items {
    history.set(item, 0, :number(Int.max_value()))
    _ = history.mark()
  }

  history.collect(history.bookmarks())
  padded = history.save(value => {
    List.filled(16 * if value is :links(targets) { targets.size } else { 1 }, u8(0))
  })

  expect padded.size < 2_000_000
  expect load(save(history)).log_size() == history.log_size()
}

// It has a vacant slot, a shared set of moments, young objects, and both kinds of waiting return.
fn history_with_every_part() -> History<Value> {
  var game = Game.new()
  edit history = game.history
  bag = history.create([:link(game.torch)])
  marks = [Value.link(bag), blank, :link(bag)].map(value => {
    hold(edit history, value)
    _ = history.create([])
    history.mark()
  })

  history.collect(marks)
  hold(edit history, :link(history.create([:text("rope")])))
  _ = history.mark()
  for bookmark in marks[..2] { history.return_to(bookmark) }
  history
}

// People keep their saves for years, so these bytes have to go on loading.
const first_format = """
  554e444f4845415001a2000000000000000302030405010001030101000007000001010100ffffffff0f00010101
  0201fdffffffffffffffffffff1fffffffffffffffff80808020ffffffffffffff7f010000010000020102010100
  0001000100000100010301000003020405040301000004c1b20b0301000104c1766b0001000204c1b20b03000309
  c1b20b1c06000000010009c1d8f345746f7263680004c1b20b010308c1d8f344726f70650101010000c7a77dfb
  """

test "a save in the first format still loads" {
  saved = codec.from_hex(first_format.replace("\n", "")) else panic("it's in hex")
  expect save(load(saved)) == save(history_with_every_part())
}
