// Saves that were made to pass the check for damage.
import bytes
import random
import sim
import ../internals/envelope
import ../undoheap { Bookmark, History, Linked, ObjectId, Problem }
import ./values { Value, fields_of, load, save }

data Game { history: History<Value>, ids: List<ObjectId> }

const number_count = 6

fn Game.random(edit rng: random.Rng, max_steps: Int) -> Game {
  history = History<Value>.new([:number(0), :number(0)])
  var game = Game { ids: [history.root()], history }
  for round in 0..rng.between(1, 3) {
    if round > 0 {
      game.history.collect(game.history.bookmarks().filter(_ => rng.chance(0.8)))
    }

    for _ in 0..rng.below(max_steps) { game.take_step(edit rng) }
  }

  game
}

fn Game.take_step(edit self, edit rng: random.Rng) {
  present = @ids.filter(id => @history.has(id))
  (source, target) = (present[rng.below(present.size)], present[rng.below(present.size)])
  var value: Value = if rng.chance(0.5) { :link(target) } else { :number(rng.below(number_count)) }
  match rng.below(9) {
    0 => {
      id = @history.create(List.filled(rng.below(3), value))
      @ids.push_unique(id)
      value = :link(id)
    }
    1 => return @history.return_to(rng.choice(@history.bookmarks()) else return)
    2..=4 => {
      _ = @history.mark()
      return
    }
    5 => return @put_back(source, rng.choice(@history.bookmarks()) else return)
    else => {}
  }

  width = @history.field_count(source)
  if width > 0 { @history.set(source, rng.below(width), value) }
}

// Even a forged history has to agree with a visit to the bookmark.
fn Game.put_back(edit self, id: ObjectId, bookmark: Bookmark) {
  var visitor = copy @history
  visitor.return_to(bookmark)
  if not visitor.has(id) {
    expect @history.put_back(id, bookmark) fails :no_such_object
    return
  }

  fields = fields_of(visitor, id)
  if fields.any(value => value is :link(target) and not @history.has(target)) {
    expect @history.put_back(id, bookmark) fails :dangling_link
  } else {
    @history.put_back(id, bookmark)
    expect fields_of(@history, id) == fields
  }
}

type Snapshot = Map<ObjectId, List<Value>>

// Reads all that these objects lead to. It fails if a link leads nowhere.
fn read_from(history: History<Value>, ids: [ObjectId]) -> Snapshot {
  var snapshot = Snapshot(), waiting = ids.filter(id => id == history.root() or history.has(id))
  while waiting.pop() is some(id) {
    if snapshot.has(id) { continue }
    fields = fields_of(history, id)
    for value in fields { value.each_link(target => waiting.push(target)) }
    snapshot[id] = fields
  }

  snapshot
}

// The present has no bookmark.
fn read_moments(history: History<Value>, ids: [ObjectId]) -> Map<Bookmark?, Snapshot> {
  var moments = Map<Bookmark?, Snapshot>(), visitor = copy history
  moments[none] = read_from(history, ids)
  for bookmark in history.bookmarks() {
    visitor.return_to(bookmark)
    moments[bookmark] = read_from(visitor, ids)
  }

  moments
}

// Reading a number as a link puts that link in any object, for any span of moments.
test "a forged link is refused exactly when it leads nowhere at some moment" (seed: u64) {
  var rng = random.new(seed)
  game = Game.random(edit rng, 80)
  (saved, moments) = (save(game.history), read_moments(game.history, game.ids).values())
  for target in game.ids.filter(id => moments.any(moment => moment.has(id))) {
    replaced = Value.number(rng.below(number_count))
    dangles = moments.any(moment => {
      not moment.has(target) and moment.any((_, fields) => fields.has(replaced))
    })

    if dangles {
      expect load_with_link(saved, replaced, target) fails :damaged
    } else {
      expect load_with_link(saved, replaced, target) succeeds
    }
  }
}

fn load_with_link(saved: [u8], replaced: Value, target: ObjectId) {
  _ = History<Value>.load(saved, written => {
    value = try bytes.try_decode<Value>(written)
    if value == replaced { :link(target) } else { value }
  })
}

test "a value that no moment shows still can't link to an object that isn't stored" {
  var history = History<Value>.new([:number(0)])
  freed = [history.create([]), history.create([])]
  start = history.mark()
  history.collect([start])
  _ = history.create([:number(1)])
  history.return_to(start)

  made_up = ObjectId.from_stand_in(each(u64(99), (1 << 32) + 1)) else panic("any number is an id")
  for target in [freed[0], freed[1], made_up] {
    expect load_with_link(save(history), :number(1), target) fails :damaged
  }
}

// Most of a small save's bytes are small numbers.
fn tamper(edit body: List<u8>, edit rng: random.Rng) {
  (at, other) = (rng.below(body.size), rng.below(body.size))
  match rng.below(10) {
    0 => _ = body.remove(at)
    1 => body.insert(at, u8(rng.below(4)))
    2 => body[at] = u8(rng.below(256))
    3 => body.swap(at, other)
    4..=6 => body[at] = u8(rng.below(6))
    else => body[at] = u8.wrap(body[at] + rng.between(-2, 2))
  }
}

// It builds on each forgery that's accepted, and so drifts far from any real history.
fn forge(saved: [u8], edit rng: random.Rng) -> List<u8> {
  var accepted = copy saved
  for _ in 0..300 {
    var body = copy envelope.unwrap(accepted)
    for _ in 0..rng.between(1, 2) { tamper(edit body, edit rng) }
    forged = envelope.wrap(body)
    _ = load(forged) catch problem {
      expect problem is :damaged | :rejected_value
      continue
    }

    accepted = forged
  }

  accepted
}

// It checks that no link dangles, that kept moments keep all that their roots reach, and that
// nothing else survives.
fn Game.play_and_collect(edit self, edit rng: random.Rng) {
  roots = [@history.root()]
  _ = read_moments(@history, @ids)
  at_start = read_moments(@history, roots)
  for _ in 0..rng.below(12) { @take_step(edit rng) }
  expect load(save(@history)).log_size() == @history.log_size()

  var expected = read_moments(@history, roots)
  expect at_start.all((bookmark, moment) => bookmark is none or expected[bookmark] == moment)
  keep = @history.bookmarks().filter(_ => rng.chance(0.9))
  expected.retain((bookmark, _) => bookmark.map(kept => keep.has(kept)) else true)
  @history.collect(keep)
  expect read_moments(@history, @ids) == expected
  expect @history.object_count == Set.of(expected.values().flat_map(moment => moment.keys())).size
}

test "a forged save is refused, or else gives a working history" (seed: u64) {
  var rng = random.new(seed)
  var game = Game.random(edit rng, 30)
  game.history = load(forge(save(game.history), edit rng))
  for _ in 0..4 { game.play_and_collect(edit rng) }
}

test "a huge number anywhere in a small save takes little memory" (seed: u64) {
  var rng = random.new(seed)
  game = Game.random(edit rng, 10)
  saved = save(game.history)
  body = envelope.unwrap(saved)

  // These are about 2^28, 2^32, 2^56, 2^63 and 2^64.
  (byte_count, last_byte) = [(3, 127), (4, 15), (7, 127), (8, 127), (9, 1)][rng.below(5)]
  huge = List.filled(byte_count, u8(255)) + [u8(last_byte)]
  for at in 0..body.size {
    forged = envelope.wrap(concat([body[..at], huge, body[at + 1..]]))
    var loaded: History<Value>? = none
    expect sim.bytes_allocated(() => {
      loaded = load(forged) catch _ { return }
    }) < 100_000

    var accepted = Game { ..game, history: loaded else continue }
    accepted.play_and_collect(edit rng) catch Problem(problem) {
      // Only the largest Int can use up the bookmarks.
      expect problem == :full and byte_count == 8
    }
  }
}
