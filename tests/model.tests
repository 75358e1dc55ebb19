// Compares a History with the plain version: a full copy of the heap for each moment, and an
// ordinary trace of each copy.
import random
import ../undoheap { Bookmark, History, ObjectId, Problem }
import ./values { Value }

type Snapshot = Map<ObjectId, List<Value>>

fn targets_of(value: Value) -> List<ObjectId> {
  match value {
    :number(_) | :text(_) => []
    :link(target) => [target]
    :links(targets) => targets
  }
}

fn reachable_part(snapshot: Snapshot, root: ObjectId) -> Snapshot {
  var part = Snapshot(), waiting: List<ObjectId> = [root]
  while waiting.pop() is some(id) {
    if part.has(id) { continue }
    fields = snapshot.get(id) else panic("a link leads nowhere")
    part[id] = fields
    for value in fields { waiting.append(targets_of(value)) }
  }

  part
}

// The fewest log entries that can tell these moments apart: one for each time that a field differs
// from how it was when its object was last seen.
fn change_count(snapshots: [Snapshot]) -> Int {
  var last_seen = Snapshot(), count = 0
  for snapshot in snapshots {
    for id, fields in snapshot {
      if last_seen.get(id) is some(before) {
        for at, value in fields { count += Int(value != before[at]) }
      }

      last_seen[id] = fields
    }
  }

  count
}

// A History beside its model. `ids` and `marks` have all that were ever handed out, so that steps
// try stale ones too.
type Pair {
  history: History<Value>,
  present: Snapshot,
  moments: Map<Bookmark, Snapshot>,
  ids: List<ObjectId>,
  marks: List<Bookmark>,
}

fn Pair.new() -> Pair {
  fields = List.filled(3, Value.number(0))
  history = History<Value>.new(fields)
  root = history.root()
  Pair { history, present: Map.of_pairs([(root, fields)]), moments: Map(), ids: [root], marks: [] }
}

fn Pair.is_dangling(self, value: Value) -> Bool {
  targets_of(value).any(target => not @present.has(target))
}

fn Pair.create(edit self, values: List<Value>) {
  if values.any(value => @is_dangling(value)) {
    expect @history.create(values) fails :dangling_link
    return
  }

  id = @history.create(values)
  expect not @ids.has(id)
  @ids.push(id)
  @present[id] = values
}

fn Pair.set(edit self, id: ObjectId, field: Int, value: Value) {
  is_dangling = @is_dangling(value)
  edit fields = @present.get(id) else {
    expect @history.set(id, field, value) fails :no_such_object
    return
  }

  if field >= fields.size {
    expect @history.set(id, field, value) fails :no_such_field
  } else if is_dangling {
    expect @history.set(id, field, value) fails :dangling_link
  } else {
    @history.set(id, field, value)
    fields[field] = value
  }
}

fn Pair.mark(edit self) {
  bookmark = @history.mark()
  expect @marks.all(earlier => earlier < bookmark)
  @marks.push(bookmark)
  @moments[bookmark] = @present
}

fn Pair.return_to(edit self, bookmark: Bookmark) {
  if @moments.get(bookmark) is some(snapshot) {
    @history.return_to(bookmark)
    @present = snapshot
  } else {
    expect @history.return_to(bookmark) fails :no_such_bookmark
  }
}

fn Pair.collect(edit self, keep: [Bookmark]) {
  if keep.any(bookmark => not @moments.has(bookmark)) {
    expect @history.collect(keep) fails :no_such_bookmark
    return
  }

  @history.collect(keep)
  root = @ids[0]
  @moments.retain((bookmark, _) => keep.has(bookmark))
  for _, edit snapshot in @moments { snapshot = reachable_part(snapshot, root) }
  @present = reachable_part(@present, root)

  snapshots = @moments.values() + [copy @present]
  survivors = @ids.count(id => snapshots.any(snapshot => snapshot.has(id)))
  expect @history.object_count == survivors
  expect @history.log_size() == change_count(snapshots)
  @expect_every_moment()
}

fn Pair.expect_every_moment(self) {
  var history = copy @history
  expect history.bookmarks() == @moments.keys()
  for bookmark, snapshot in @moments {
    history.return_to(bookmark)
    expect shown_by(history, @ids) == snapshot
  }
}

fn shown_by(history: History<Value>, ids: [ObjectId]) -> Snapshot {
  var shown = Snapshot()
  for id in ids {
    if not history.has(id) { continue }
    shown[id] = List.filled_by(history.field_count(id), field => copy history.get(id, field))
  }

  shown
}

// Mostly picks from what's in use, since a step that's refused builds nothing up.
fn pick<T: Copy>(edit rng: random.Rng, in_use: [T], all: [T]) -> T? {
  rng.choice(if rng.chance(0.9) { in_use } else { all })
}

fn Pair.pick_id(self, edit rng: random.Rng) -> ObjectId {
  in_use = if rng.chance(0.6) { reachable_part(@present, @ids[0]).keys() } else { @present.keys() }
  pick(edit rng, in_use, @ids) else panic("there's always a root")
}

// There are few values, so that a field often goes back to one that it had.
fn Pair.pick_value(self, edit rng: random.Rng) -> Value {
  match rng.below(8) {
    0 => :number(rng.below(2))
    1 => :text("note {rng.below(2)}")
    2 => :links(List.filled_by(rng.below(4), _ => @pick_id(edit rng)))
    3 | 4 => :link(@ids[@ids.size - 1])
    else => :link(@pick_id(edit rng))
  }
}

fn Pair.take_step(edit self, edit rng: random.Rng, collect_chance: F64) {
  if rng.chance(collect_chance) {
    share = rng.float()
    var keep = @moments.keys().filter(_ => rng.chance(share))
    if rng.chance(0.2) and rng.choice(@marks) is some(extra) { keep.push(extra) }
    rng.shuffle(edit keep)
    @collect(keep)
    return
  }

  match rng.below(16) {
    0..=2 => @create(List.filled_by(rng.below(4), _ => @pick_value(edit rng)))
    3..=6 => @mark()
    7 => if pick(edit rng, @moments.keys(), @marks) is some(bookmark) { @return_to(bookmark) }
    else => @set(@pick_id(edit rng), rng.below(3), @pick_value(edit rng))
  }
}

test "a History agrees with a full copy of each moment" (seed: u64) {
  var rng = random.new(seed), pair = Pair.new()
  collect_chance = [0.01, 0.05, 0.2][rng.below(3)]
  for _ in 0..200 {
    pair.take_step(edit rng, collect_chance)
    expect shown_by(pair.history, pair.ids) == pair.present
  }

  pair.expect_every_moment()
  pair.collect(pair.moments.keys())
}
