// Collects histories of the size that years of play would make, and of shapes that are hard for a
// tracer. It saves and loads each before and after, checks what's left, and prints how long each
// part took.
import random
import ../tests/values { Value }
import ../undoheap { Bookmark, History, ObjectId }
import ./timing { timed_reload }

// All that a moment shows, found by an ordinary trace.
data View { object_count: Int, checksum: Int }

fn view_of(history: History<Value>) -> View {
  var numbers = Map.of_pairs([(history.root(), 0)]), waiting: List<ObjectId> = [history.root()]
  var checksum = 0
  while waiting.pop() is some(id) {
    for field in 0..history.field_count(id) {
      shown = match history.get(id, field) {
        :number(number) => number
        :link(target) => {
          count = numbers.size
          number = numbers.get_or_insert(target, count)
          if number == count { waiting.push(target) }
          ~number
        }
        :nothing | :text(_) | :links(_) => panic("these histories hold only numbers and links")
      }

      checksum = checksum *% 1_000_003 +% shown
    }
  }

  View { object_count: numbers.size, checksum }
}

// Collects, and checks that the first, middle and last of the kept moments are as they were.
fn collect_and_check(name: Str, edit history: History<Value>, keep: [Bookmark]) {
  var before = copy history
  start = Clock.monotonic()
  history.collect(keep)
  Console.print("{name}: kept {keep.size} moments in {Clock.monotonic() - start}")
  Console.print("  objects: {before.object_count} -> {history.object_count}")
  Console.print("  log entries: {before.log_size()} -> {history.log_size()}")

  var others = [copy history, timed_reload("  before", before), timed_reload("  after", history)]
  for bookmark in [keep[0], keep[keep.size / 2], keep[keep.size - 1]] {
    before.return_to(bookmark)
    expected = view_of(before)
    for edit other in others {
      other.return_to(bookmark)
      if view_of(other) != expected { panic("a kept moment changed") }
    }
  }
}

// Returns the head of a new list.
fn make_chain(edit history: History<Value>, size: Size) -> Value {
  var head = Value.number(0)
  for index in 0..size { head = :link(history.create([head, :number(index)])) }
  head
}

// Ten years of weekly sessions, with a bookmark after every move. Each holder is a character or a
// place, with a number that keeps changing and a few items, and each item links back to its holder.
fn weekly_sessions() {
  (session_count, moves_per_session, recent_moves, holder_count) = (520, 2000, 1000, 50_000)
  start = Clock.monotonic()
  var rng = random.new(1), history = History<Value>.new(List.filled(holder_count, :number(0)))
  holders = List.filled_by(holder_count, index => {
    holder = history.create(List.filled(5, :number(0)))
    history.set(history.root(), index, :link(holder))
    holder
  })

  var keep = List<Bookmark>()
  move_count = session_count * moves_per_session
  for move in 1..=move_count {
    // A session stays in one part of the world.
    region = (move / moves_per_session * 97) % (holder_count - 200)
    (giver, taker) = (holders[region + rng.below(200)], holders[region + rng.below(200)])
    (source, destination) = (1 + rng.below(4), 1 + rng.below(4))
    history.set(giver, 0, :number(rng.below(100)))
    if history.get(giver, source) is :link(item) {
      history.set(item, 0, :link(taker))
      history.set(taker, destination, :link(item))
    }

    history.set(giver, source, :link(history.create([:link(giver), :number(move)])))
    bookmark = history.mark()
    if move % moves_per_session == 0 or move > move_count - recent_moves { keep.push(bookmark) }
  }

  Console.print("weekly sessions: played {move_count} moves in {Clock.monotonic() - start}")
  collect_and_check("weekly sessions", edit history, keep)
  collect_and_check("weekly sessions again", edit history, keep)
  return_start = Clock.monotonic()
  history.return_to(keep[0])
  _ = history.mark()  // This is what carries the return out.
  Console.print("weekly sessions: went back ten years in {Clock.monotonic() - return_start}")
}

// Every moment reaches the same old entries, each by a path of a different length.
fn diary() {
  var history = History<Value>.new([:number(0)]), head = Value.number(0)
  keep = List.filled_by(1_000_000, day => {
    head = :link(history.create([copy head, :number(day)]))
    history.set(history.root(), 0, head)
    history.mark()
  })

  collect_and_check("diary", edit history, keep)
  if history.object_count != keep.size + 1 { panic("a diary entry was lost") }
}

// A large map is linked at every other moment, so each of its objects has 500 runs of versions.
fn flickering_map() {
  var history = History<Value>.new([:number(0)])
  map = make_chain(edit history, 1_000_000)
  keep = List.filled_by(1001, moment => {
    history.set(history.root(), 0, if moment % 2 == 0 { map } else { :number(0) })
    history.mark()
  })

  collect_and_check("flickering map", edit history, keep)
  if history.log_size() != 1000 { panic("only the root changed") }
}

// One large object graph changes hands at every moment, in no order.
fn hot_potato() {
  holder_count = 200_000
  var history = History<Value>.new(List.filled(holder_count, :number(0)))
  potato = make_chain(edit history, 200_000)
  var holders = List.filled_by(holder_count, index => {
    holder = history.create([:number(0)])
    history.set(history.root(), index, :link(holder))
    holder
  })

  var rng = random.new(2)
  rng.shuffle(edit holders)
  keep = holders.map(holder => {
    history.set(holder, 0, potato)
    bookmark = history.mark()
    history.set(holder, 0, :number(0))
    bookmark
  })

  collect_and_check("hot potato", edit history, keep)
}

// Each tile links to its four neighbors unless a door is shut. The root links only to the tile that
// the party is on, so every moment enters this one large cycle at a different place.
fn tile_map() {
  width = 500
  tile_count = width * width
  offsets = [1, width, tile_count - 1, tile_count - width]
  var history = History<Value>.new([:number(0)]), rng = random.new(3)
  tiles = List.filled_by(tile_count, _ => history.create(List.filled(4, :number(0))))
  for index, tile in tiles {
    for side, offset in offsets {
      history.set(tile, side, :link(tiles[(index + offset) % tile_count]))
    }
  }

  keep = List.filled_by(1000, _ => {
    history.set(history.root(), 0, :link(tiles[rng.below(tile_count)]))
    for _ in 0..50 {
      (index, side) = (rng.below(tile_count), rng.below(4))
      neighbor = tiles[(index + offsets[side]) % tile_count]
      history.set(tiles[index], side, if rng.chance(0.5) { :number(0) } else { :link(neighbor) })
    }

    history.mark()
  })

  collect_and_check("tile map", edit history, keep)
}

// A doubly linked ring, in which every link changes sooner or later. The root links to its first
// entry, or else to a different one at each moment.
fn reshuffled_ring(
  size: Size,
  moves_per_moment: Int,
  moment_count: Size,
  is_entered_anywhere: Bool = false,
) {
  var history = History<Value>.new([:number(0)]), rng = random.new(4)
  entries = List.filled_by(size, _ => history.create([:number(0), :number(0)]))
  for index, entry in entries {
    join(edit history, entry, entries[(index + 1) % entries.size])
  }

  history.set(history.root(), 0, :link(entries[0]))
  keep = List.filled_by(moment_count, _ => {
    for _ in 0..moves_per_moment {
      (moved, anchor) = (entries[rng.below(entries.size)], entries[rng.below(entries.size)])
      if moved == anchor { continue }
      join(edit history, neighbor(history, moved, 0), neighbor(history, moved, 1))
      join(edit history, moved, neighbor(history, anchor, 1))
      join(edit history, anchor, moved)
    }

    if is_entered_anywhere {
      history.set(history.root(), 0, :link(entries[rng.below(size)]))
    }

    history.mark()
  })

  collect_and_check("reshuffled ring of {size}", edit history, keep)
  if history.object_count != size + 1 { panic("an entry was lost") }
}

fn join(edit history: History<Value>, first: ObjectId, second: ObjectId) {
  history.set(first, 1, :link(second))
  history.set(second, 0, :link(first))
}

fn neighbor(history: History<Value>, entry: ObjectId, side: Int) -> ObjectId {
  :link(target) = history.get(entry, side) else panic("an entry has two neighbors")
  target
}

// A few fields change all the time, and nearly all of their values are dropped.
fn busy_fields() {
  var history = History<Value>.new(List.filled(200, :number(0))), rng = random.new(5)
  keep = List.filled_by(500, session => {
    for move in 0..2000 {
      for _ in 0..3 {
        history.set(history.root(), rng.below(200), :number(session * 2000 + move))
      }

      _ = history.mark()
    }

    history.mark()
  })

  collect_and_check("busy fields", edit history, keep)
}

// Two regions come and go at random, and each room of one links to a room of the other. After the
// collection each gets a new item, and play then goes on from many of the kept moments.
fn linked_regions() {
  var history = History<Value>.new([:number(0)]), rng = random.new(6)
  var cellar = Value.number(0), tower = Value.number(0)
  rooms = List.filled_by(100_000, _ => {
    cellar = :link(history.create([copy cellar]))
    room = history.create([copy tower, copy cellar, :number(0)])
    tower = :link(room)
    room
  })

  keep = List.filled_by(50_000, _ => {
    history.set(history.root(), 0, [copy tower, copy cellar, :number(0)][rng.below(3)])
    history.mark()
  })

  history.set(history.root(), 0, tower)
  collect_and_check("linked regions", edit history, keep)
  for room in rooms {
    history.set(room, 2, :link(history.create([:link(room)])))
    _ = history.mark()
  }

  for _ in 0..5000 {
    history.return_to(keep[rng.below(keep.size)])
    if not history.has(rooms[0]) { _ = history.mark() }
  }

  loaded = timed_reload("  after playing on", history)
  if loaded.log_size() != history.log_size() { panic("the log changed") }
}

fn main() {
  weekly_sessions()
  diary()
  flickering_map()
  hot_potato()
  tile_map()
  reshuffled_ring(20_000, moves_per_moment: 20, moment_count: 1000)
  reshuffled_ring(20_000, moves_per_moment: 20, moment_count: 1000, is_entered_anywhere: true)
  reshuffled_ring(5000, moves_per_moment: 20, moment_count: 1500)
  reshuffled_ring(2000, moves_per_moment: 1, moment_count: 20_000)
  busy_fields()
  linked_regions()
}
