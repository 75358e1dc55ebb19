// A heap that's too large for the model in model.tests, so that a collection works in many batches,
// and sorts the objects that it traces. Its model is a plain list of each object's two links.
import random
import ../undoheap { Bookmark, History, ObjectId }
import ./values { Value }

// Object 0 is the root, so a link to it holds nothing alive.
type Links = List<[Int; 2]>

fn reachable_in(links: Links) -> List<Bool> {
  var is_reached = List.filled(links.size, false), waiting: List<Int> = [0]
  while waiting.pop() is some(object) {
    if not replace(edit is_reached[object], true) { waiting.extend(links[object]) }
  }

  is_reached
}

type World { history: History<Value>, ids: List<ObjectId>, links: Links }

fn World.link(edit self, source: Int, side: Int, target: Int) {
  @history.set(@ids[source], side, :link(@ids[target]))
  @links[source][side] = target
}

// A tree, whose leaves link back to the root. The root's links change, so that all of it is traced.
fn World.new(size: Size) -> World {
  var history = History<Value>.new([:number(0), :number(0)])
  ids = List.filled_by(size, object => {
    if object == 0 { history.root() } else { history.create([:number(0), :number(0)]) }
  })

  var world = World { history, ids, links: List.filled(size, [0, 0]) }
  for object in 0..size {
    for side in 0..2 {
      child = 2 * object + side + 1
      world.link(object, side, if child < size { child } else { 0 })
    }
  }

  world
}

// Swaps the root's links, and changes many of those near the leaves.
fn World.play(edit self, edit rng: random.Rng) {
  [left, right] = @links[0]
  @link(0, 0, right)
  @link(0, 1, left)
  for _ in 0..1500 {
    (source, target) = (rng.between(@ids.size / 8, @ids.size - 1), rng.below(@ids.size))
    if @history.has(@ids[source]) and @history.has(@ids[target]) {
      @link(source, rng.below(2), target)
    }
  }
}

fn World.expect_moments(self, moments: [(Bookmark, Links)]) {
  var history = copy @history, survives = List.filled(@ids.size, false)
  for (bookmark, links) in moments {
    history.return_to(bookmark)
    for object, is_reached in reachable_in(links) {
      expect history.has(@ids[object]) == is_reached
      if not is_reached { continue }
      survives[object] = true
      for side, target in links[object] {
        expect history.get(@ids[object], side) == :link(@ids[target])
      }
    }
  }

  expect history.object_count == survives.count(is_kept => is_kept)
}

test "each kept moment of a large heap has exactly the objects that it reaches" {
  var world = World.new(40_000), rng = random.new(1), moments = List<(Bookmark, Links)>()
  for session in 0..3 {
    for _ in 0..2 {
      world.play(edit rng)
      moments.push((world.history.mark(), copy world.links))
    }

    if session == 2 { moments.remove(0) }
    world.history.collect(moments.map(((bookmark, _)) => bookmark))
    world.expect_moments(moments)
  }
}
