// What a collection costs, and what it gives back. Bytes are counted since time would be noisy.
import random
import sim
import ../undoheap { History, ObjectId }
import ./values { Value, load, save }

const item_count = 4000

// No cell or log entry can be smaller, since it holds a value and a position in the log.
const least_item_size = 16

fn history_of_width(width: Size) -> History<Value> {
  History<Value>.new(List.filled(width, :number(0)))
}

fn set_all(edit history: History<Value>, number: Int) {
  root = history.root()
  for field in 0..history.field_count(root) { history.set(root, field, :number(number)) }
}

// A list doesn't tell its capacity, but one that gave its room back has to ask for it again.
test "a collection gives back the room of the entries that it drops" {
  var history = history_of_width(item_count)
  _ = history.mark()
  set_all(edit history, 1)
  history.collect([])

  _ = history.mark()
  expect sim.bytes_allocated(() => set_all(edit history, 2)) >= item_count * least_item_size
}

test "it also gives back the room of entries that a bookmark has dropped already" {
  var history = history_of_width(item_count)
  _ = history.mark()
  for number in [1, 0] { set_all(edit history, number) }
  _ = history.mark()
  expect history.log_size() == 0
  history.collect([])

  _ = history.mark()
  expect sim.bytes_allocated(() => set_all(edit history, 2)) >= item_count * least_item_size
}

test "it gives back the room of a long past of a few fields" {
  var history = history_of_width(item_count)
  for move in 0..item_count {
    _ = history.mark()
    history.set(history.root(), 0, :number(move + 1))
  }

  history.collect([])
  _ = history.mark()
  expect sim.bytes_allocated(() => set_all(edit history, -1)) >= item_count * least_item_size
}

test "it gives back the room of freed fields, unless that's at most a quarter of those left" {
  freed_count = each(item_count / 4, item_count / 4 + 1)
  var history = history_of_width(item_count)
  _ = history.create(List.filled(freed_count, :number(0)))
  history.collect([])

  bytes = sim.bytes_allocated(() => _ = history.create([:number(0)]))
  expect (bytes >= item_count * least_item_size) == (freed_count > item_count / 4)
}

// The bytes that it takes to collect one more session, after 20 of this many changes each.
fn cost_of_last_session(changes_per_session: Size) -> Int {
  var history = history_of_width(changes_per_session)
  var endings = List.filled_by(20, session => {
    set_all(edit history, session)
    history.mark()
  })

  history.collect(endings)
  history.set(history.root(), 0, :number(-1))
  endings.push(history.mark())
  sim.bytes_allocated(() => history.collect(endings))
}

test "a collection does no work for the changes between old moments that it keeps again" {
  expect cost_of_last_session(1000) == cost_of_last_session(1)
}

// Reading the log once for each return would take far longer than a test may run.
test "undoing a long game a move at a time doesn't hold up the next move" {
  var history = history_of_width(1)
  marks = List.filled_by(200_000, move => {
    set_all(edit history, move)
    history.mark()
  })

  for bookmark in reverse marks { history.return_to(bookmark) }
  _ = history.mark()
  expect history.get(history.root(), 0) == :number(0) and history.log_size() == marks.size
}

// Each move changes one of the root's notes. Writing a note back copies it, which takes bytes.
fn history_of_notes(count: Size) -> History<Value> {
  var history = History<Value>.new(List.filled(count, :text("before".repeat(10))))
  for field in 0..count {
    history.set(history.root(), field, :text("after".repeat(10)))
    _ = history.mark()
  }

  history
}

// An object is lost for a moment, and comes back changed. A return to a moment before that can't
// cancel another.
fn add_gap(edit history: History<Value>) {
  torch = history.create([:number(0)])
  for moment in 0..3 {
    history.set(torch, 0, :number(moment))
    history.set(history.root(), 0, if moment == 1 { :number(0) } else { :link(torch) })
    _ = history.mark()
  }

  history.collect(history.bookmarks())
}

type NextCall = set | create | mark | collect

test "any browsing, and the call after it, cost only so much for each return and entry" (
  seed: u64,
  next_call: NextCall,
) {
  (move_count, return_count) = (200, 600)
  var history = history_of_notes(move_count), rng = random.new(seed)
  if rng.chance(0.7) { add_gap(edit history) }
  (marks, longest_jump) = (history.bookmarks(), rng.between(1, move_count))
  var moment = rng.below(move_count)
  bytes = sim.bytes_allocated(() => {
    for _ in 0..return_count {
      moment = (moment + rng.between(-longest_jump, longest_jump)).floor_mod(move_count)
      history.return_to(marks[moment])
    }

    match next_call {
      :set => history.set(history.root(), 0, :number(0))
      :create => _ = history.create([:number(0)])
      :mark => _ = history.mark()
      :collect => history.collect(marks)
    }
  })

  expect bytes <= 400 * (move_count + return_count)
}

// Chains whose objects are created in a random order. Returns their heads.
fn add_chains(
  edit history: History<Value>,
  edit rng: random.Rng,
  object_count: Size,
) -> List<Value> {
  var heads = List.filled(history.field_count(history.root()), Value.number(0))
  for _ in 0..object_count {
    edit head = heads[rng.below(heads.size)]
    head = :link(history.create([copy head]))
  }

  heads
}

// At each new moment, the root has about half of the chains. The present has them all.
fn flicker(edit history: History<Value>, edit rng: random.Rng, heads: [Value], moment_count: Size) {
  for _ in 0..moment_count {
    for field, head in heads {
      history.set(history.root(), field, if rng.chance(0.5) { head } else { :number(0) })
    }

    _ = history.mark()
  }

  for field, head in heads { history.set(history.root(), field, head) }
}

test "collecting again doesn't give each object that comes and goes its own set of moments" {
  var history = history_of_width(2), rng = random.new(1)
  flicker(edit history, edit rng, add_chains(edit history, edit rng, 20_000), 8000)
  history.collect(history.bookmarks())
  expect sim.bytes_allocated(() => history.collect(history.bookmarks())) <= 400 * 20_000
}

test "no collection does, however the objects are mixed and whichever moments it drops" (
  seed: u64,
) {
  var rng = random.new(seed), history = history_of_width(rng.between(1, 3))
  heads = add_chains(edit history, edit rng, 15_000)
  for _ in 0..3 {
    flicker(edit history, edit rng, heads, rng.below(4000))
    var keep = history.bookmarks()
    if rng.chance(0.5) and not keep.is_empty() { keep.remove(rng.below(keep.size)) }
    size = history.object_count + history.log_size()
    expect sim.bytes_allocated(() => history.collect(keep)) <= 600 * size
  }
}

test "objects that come and go together share their moments in a save, and after loading" {
  var history = history_of_width(3), rng = random.new(1)
  flicker(edit history, edit rng, add_chains(edit history, edit rng, 20_000), 8000)
  history.collect(history.bookmarks())
  (saved, size) = (save(history), history.object_count + history.log_size())
  expect saved.size <= 20 * size
  expect sim.bytes_allocated(() => _ = load(saved)) <= 250 * size
}

// A singly or doubly linked list that one of the root's fields holds. An entry has the next one,
// the one before and an item.
type Chain { field: Int, entries: List<ObjectId>, is_doubly_linked: Bool }

// Links the entry at this place to what's before it.
fn Chain.join(self, edit history: History<Value>, place: Int) {
  later: Value = if @entries.get(place) is some(entry) { :link(entry) } else { :number(0) }
  (holder, field) = if place == 0 { (history.root(), @field) } else { (@entries[place - 1], 0) }
  history.set(holder, field, later)
  if @is_doubly_linked and later is :link(entry) { history.set(entry, 1, :link(holder)) }
}

fn Chain.add(edit self, edit history: History<Value>, place: Int) {
  item = history.create([:number(0)])
  @entries.insert(place, history.create([:number(0), :number(0), :link(item)]))
  for joined in [place, place + 1] { @join(edit history, joined) }
}

fn Chain.change(edit self, edit history: History<Value>, edit rng: random.Rng) {
  place = if rng.chance(0.5) { 0 } else { rng.below(@entries.size) }
  if rng.chance(0.7) {
    @add(edit history, place)
  } else {
    @entries.remove(place)
    @join(edit history, place)
  }
}

// Tracing one of the lists would take several times the bytes that are allowed here.
test "collecting after adding or removing entries anywhere in long lists stays cheap" (seed: u64) {
  var rng = random.new(seed), history = history_of_width(2), chains = List<Chain>()
  for field in 0..2 {
    chains.push(Chain { field, entries: [], is_doubly_linked: rng.chance(0.5) })
    for place in 0..10_000 { chains[field].add(edit history, place) }
    _ = history.mark()
    history.collect(history.bookmarks())
  }

  var bytes = 0
  for _ in 0..20 {
    for _ in 0..rng.between(1, 3) {
      chains[rng.below(2)].change(edit history, edit rng)
      _ = history.mark()
    }

    keep = history.bookmarks()
    bytes += sim.bytes_allocated(() => history.collect(keep))
  }

  expect bytes <= 20 * 400_000
}
