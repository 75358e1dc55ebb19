import random
import ../undoheap { Bookmark, History }
import ./values { Value }

test "changes between kept moments merge into one entry" {
  var history = History<Value>.new([:number(0)])
  root = history.root()
  marks = List.filled_by(100, move => {
    history.set(root, 0, :number(move))
    history.mark()
  })

  history.collect([marks[50], marks[10], marks[50]])
  expect history.bookmarks() == [marks[10], marks[50]] and history.log_size() == 2
  expect history.get(root, 0) == :number(99)
  for move in [10, 50, 10] {
    history.return_to(marks[move])
    expect history.get(root, 0) == :number(move)
  }

  expect history.return_to(marks[each(0, 11, 99)]) fails :no_such_bookmark
}

test "a change that was taken back before the next kept moment leaves no entry" {
  var history = History<Value>.new([:number(20)])
  rested = history.mark()
  for hit_points in [5, 20] {
    history.set(history.root(), 0, :number(hit_points))
    _ = history.mark()
  }

  history.collect([rested])
  expect history.log_size() == 0
}

test "a gem that only went into a chest after the chest was lost is freed" {
  var history = History<Value>.new([:number(0)])
  chest = history.create([:text("empty")])
  history.set(history.root(), 0, :link(chest))
  with_chest = history.mark()
  history.set(history.root(), 0, :number(0))
  gem = history.create([:text("ruby")])
  history.set(chest, 0, :link(gem))
  without_chest = history.mark()

  history.collect([with_chest, without_chest])
  expect history.object_count == 2 and history.log_size() == 1

  // Only the earlier moment has the chest now, so it can't be brought into this one.
  expect not history.has(chest) and not history.has(gem)
  expect history.set(history.root(), 0, :link(chest)) fails :dangling_link
  history.return_to(with_chest)
  expect history.get(chest, 0) == :text("empty") and not history.has(gem)
}

test "a cycle is freed with the last moment that reached it" {
  var history = History<Value>.new([:number(0)])
  hero = history.create([:number(0)])
  history.set(hero, 0, :link(history.create([:link(hero)])))
  history.set(history.root(), 0, :link(hero))
  alive = history.mark()
  history.set(history.root(), 0, :number(0))

  history.collect([alive])
  expect history.object_count == 3
  history.collect([])
  expect history.object_count == 1 and history.log_size() == 0
}

test "a freed object's id doesn't find the one that takes its place" {
  var history = History<Value>.new([])
  before = history.mark()
  goblin = history.create([:text("goblin")])
  history.collect([before])
  dragon = history.create([:text("dragon")])
  expect history.get(goblin, 0) fails :no_such_object
  expect history.get(dragon, 0) == :text("dragon")
  history.return_to(before)
  expect not history.has(dragon) and not history.has(goblin)
}

test "a list with a forgotten bookmark is refused, and nothing is collected" {
  var history = History<Value>.new([])
  forgotten = history.mark()
  history.collect([])
  marks = [history.mark(), history.mark()]
  unlinked = history.create([])
  expect history.collect([marks[0], forgotten]) fails :no_such_bookmark
  expect history.bookmarks() == marks.list() and history.has(unlinked)
}

test "a change to a long-lost object, made on a visit to the past, leaves no entry" {
  var history = History<Value>.new([:number(0)])
  torch = history.create([:text("lit")])
  history.set(history.root(), 0, :link(torch))
  with_torch = history.mark()
  history.set(history.root(), 0, :number(0))
  without_torch = history.mark()
  for _ in 0..2 { history.collect([with_torch, without_torch]) }

  history.return_to(with_torch)
  history.set(torch, 0, :text("out"))
  history.set(history.root(), 0, :number(0))
  history.collect([with_torch, without_torch])
  expect history.log_size() == 1
}

test "an object that comes back and is given its old value again needs no entry" {
  var history = History<Value>.new([:number(0)])
  torch = history.create([:text("lit")])
  history.set(history.root(), 0, :link(torch))
  var marks: List<Bookmark> = [history.mark()]
  history.set(history.root(), 0, :number(0))
  history.set(torch, 0, :text("dropped"))
  marks.push(history.mark())
  history.set(history.root(), 0, :link(torch))
  history.set(torch, 0, :text("out"))
  history.collect(marks)

  history.set(torch, 0, :text("lit"))
  marks.push(history.mark())
  history.collect(marks)
  expect history.log_size() == 2
}

test "a field with a long past is still read correctly after an older object is freed" {
  var history = History<Value>.new([:number(0), :number(0)])
  root = history.root()
  (older, busy) = (history.create([:number(0)]), history.create([:number(0), :number(0)]))
  history.set(root, 0, :link(busy))
  marks = List.filled_by(500, move => {
    for field in 0..2 { history.set(busy, field, :number(2 * move + field)) }
    history.mark()
  })

  history.set(root, 1, :link(older))
  history.collect(marks)
  history.return_to(marks[499])
  history.collect(marks)
  expect history.object_count == 2
  for move, bookmark in marks {
    history.return_to(bookmark)
    for field in 0..2 { expect history.get(busy, field) == :number(2 * move + field) }
  }
}

// The torch has no value at the second moment, so going there can't cancel an earlier return, and
// the returns pile up until their list is cut down.
test "long browsing with no writes shows each moment, though an object is absent from one" (
  seed: u32,
) {
  var history = History<Value>.new([:number(0)]), rng = random.new(seed)
  root = history.root()
  torch = history.create([:text("lit")])
  history.set(root, 0, :link(torch))
  lit = history.mark()
  history.set(torch, 0, :text("dropped"))
  history.set(root, 0, :number(0))
  dropped = history.mark()
  history.return_to(lit)
  history.set(torch, 0, :text("out"))
  out = history.mark()
  history.collect([lit, dropped, out])

  for _ in 0..40 {
    bookmark = [lit, dropped, out][rng.below(3)]
    history.return_to(bookmark)
    if bookmark == dropped {
      expect history.get(root, 0) == :number(0) and not history.has(torch)
    } else {
      expect history.get(root, 0) == :link(torch)
      expect history.get(torch, 0) == :text(if bookmark == lit { "lit" } else { "out" })
    }
  }
}
