// Compares a History with the plain version: a full copy of the heap for each moment, and an
// ordinary trace of each copy.
import random
import ../undoheap { Bookmark, History, ObjectId, Problem }
import ./plain_log { PlainLog }
import ./values { Value, fields_of, load, save }

type Snapshot = Map<ObjectId, List<Value>>

fn targets_of(value: Value) -> List<ObjectId> {
  match value {
    :nothing | :number(_) | :text(_) => []
    :link(target) => [target]
    :links(targets) => targets
  }
}

fn reachable_part(snapshot: Snapshot, root: ObjectId) -> Snapshot {
  var part = Snapshot(), waiting: List<ObjectId> = [root]
  while waiting.pop() is some(id) {
    if part.has(id) { continue }
    fields = snapshot.get(id) else panic("a link leads nowhere")
    part[id] = fields
    for value in fields { waiting.append(targets_of(value)) }
  }

  part
}

// The fewest log entries that can tell these moments apart: one for each time that a field differs
// from how it was when its object was last seen.
fn change_count(snapshots: [Snapshot]) -> Int {
  var last_seen = Snapshot(), count = 0
  for snapshot in snapshots {
    for id, fields in snapshot {
      if last_seen.get(id) is some(before) {
        for at, value in fields { count += Int(value != before[at]) }
      }

      last_seen[id] = fields
    }
  }

  count
}

// A History beside its model. `ids` and `marks` have all that were ever handed out, so that steps
// try stale ones too. `slots` has the latest id of each slot, with its generation.
type Pair {
  history: History<Value>,
  present: Snapshot,
  moments: Map<Bookmark, Snapshot>,
  ids: List<ObjectId>,
  marks: List<Bookmark>,
  log: PlainLog,
  slots: List<(ObjectId, Int)>,
  vacant_slots: List<Int>,
  // If it's there, it chooses when to save the history and go on with the loaded one.
  reloads: random.Rng?,
}

fn Pair.new(reloads: random.Rng?) -> Pair {
  fields = List.filled(3, Value.number(0))
  history = History<Value>.new(fields)
  root = history.root()
  var log = PlainLog.new()
  log.create(root, fields)
  Pair {
    history,
    present: Map.of_pairs([(root, fields)]),
    moments: Map(),
    ids: [root],
    marks: [],
    log,
    slots: [(root, 0)],
    vacant_slots: [],
    reloads,
  }
}

fn Pair.is_dangling(self, value: Value) -> Bool {
  targets_of(value).any(target => not @present.has(target))
}

fn Pair.create(edit self, values: List<Value>) {
  if values.any(value => @is_dangling(value)) {
    expect @history.create(values) fails :dangling_link
    return
  }

  id = @history.create(values)
  expect not @ids.has(id)
  @ids.push(id)
  @present[id] = values
  @log.create(id, values)

  slot = @vacant_slots.pop() else @slots.size
  if slot == @slots.size { @slots.push((id, 0)) } else { @slots[slot] = (id, @slots[slot].1 + 1) }
  expect "{id}" == "#{slot}.{@slots[slot].1}"
}

fn Pair.set(edit self, id: ObjectId, field: Int, value: Value) {
  is_dangling = @is_dangling(value)
  edit fields = @present.get(id) else {
    expect @history.set(id, field, value) fails :no_such_object
    return
  }

  if not 0 <= field < fields.size {
    expect @history.set(id, field, value) fails :no_such_field
  } else if is_dangling {
    expect @history.set(id, field, value) fails :dangling_link
  } else {
    @history.set(id, field, value)
    fields[field] = value
    @log.set(id, field, value)
  }
}

fn Pair.mark(edit self) {
  bookmark = @history.mark()
  expect @marks.all(earlier => earlier < bookmark)
  @marks.push(bookmark)
  @moments[bookmark] = @present
  @log.seal()
}

fn Pair.return_to(edit self, bookmark: Bookmark) {
  if @moments.get(bookmark) is some(snapshot) {
    @history.return_to(bookmark)
    @present = snapshot
    @log.restore(@version_of(bookmark))
  } else {
    expect @history.return_to(bookmark) fails :no_such_bookmark
  }
}

fn Pair.put_back(edit self, id: ObjectId, bookmark: Bookmark) {
  snapshot = @moments.get(bookmark) else {
    expect @history.put_back(id, bookmark) fails :no_such_bookmark
    return
  }

  if not @present.has(id) or not snapshot.has(id) {
    expect @history.put_back(id, bookmark) fails :no_such_object
  } else if snapshot[id].any(value => @is_dangling(value)) {
    expect @history.put_back(id, bookmark) fails :dangling_link
  } else {
    @history.put_back(id, bookmark)
    for field, value in snapshot[id] {
      if value != @present[id][field] { @log.set(id, field, value) }
    }

    @present[id] = snapshot[id]
  }
}

fn Pair.version_of(self, bookmark: Bookmark) -> Int {
  @moments.count((other, _) => other < bookmark)
}

fn Pair.collect(edit self, keep: [Bookmark]) {
  if keep.any(bookmark => not @moments.has(bookmark)) {
    expect @history.collect(keep) fails :no_such_bookmark
    return
  }

  @history.collect(keep)
  root = @ids[0]
  kept =
    @moments.keys().filter(bookmark => keep.has(bookmark)).map(bookmark => @version_of(bookmark))
  @moments.retain((bookmark, _) => keep.has(bookmark))
  for _, edit snapshot in @moments { snapshot = reachable_part(snapshot, root) }
  @present = reachable_part(@present, root)

  snapshots = @moments.values() + [copy @present]
  survivors = @ids.count(id => snapshots.any(snapshot => snapshot.has(id)))
  expect @history.object_count == survivors
  expect @history.log_size() == change_count(snapshots)
  @expect_every_moment()

  @log.collect(kept, (id, version) => snapshots[version].has(id))
  expect count_saved_values(@history) == @log.count_values()  // No dropped value would be saved.
  for slot, (id, _) in @slots {
    if not snapshots.any(snapshot => snapshot.has(id)) { @vacant_slots.push_unique(slot) }
  }
}

fn Pair.reload(edit self) {
  saved = save(@history)
  var original = replace(edit @history, load(saved)), loaded = copy @history
  expect save(loaded) == saved and loaded.object_count == original.object_count
  expect loaded.mark() == original.mark()
}

fn count_saved_values(history: History<Value>) -> Map<Value, Int> {
  var counts = Map<Value, Int>()
  _ = history.save(value => {
    counts.increment(value)
    []
  })

  counts
}

fn Pair.expect_present(edit self) {
  if edit @reloads is some(rng) and rng.chance(0.05) { @reload() }
  expect shown_by(@history, @ids) == @present
  expect @history.log_size() == @log.entry_count()
}

fn Pair.expect_every_moment(self) {
  var history = copy @history
  expect history.bookmarks() == @moments.keys()
  for bookmark, snapshot in @moments {
    history.return_to(bookmark)
    expect shown_by(history, @ids) == snapshot
  }
}

fn shown_by(history: History<Value>, ids: [ObjectId]) -> Snapshot {
  var shown = Snapshot()
  for id in ids {
    if history.has(id) { shown[id] = fields_of(history, id) }
  }

  shown
}

// Mostly picks from what's in use, since a step that's refused builds nothing up.
fn pick<T: Copy>(edit rng: random.Rng, in_use: [T], all: [T]) -> T? {
  rng.choice(if rng.chance(0.9) { in_use } else { all })
}

fn Pair.pick_id(self, edit rng: random.Rng) -> ObjectId {
  in_use = if rng.chance(0.6) { reachable_part(@present, @ids[0]).keys() } else { @present.keys() }
  pick(edit rng, in_use, @ids) else panic("there's always a root")
}

// There are few values, so that a field often goes back to one that it had.
fn Pair.pick_value(self, edit rng: random.Rng) -> Value {
  match rng.below(8) {
    0 => :number(rng.below(2))
    1 => :text("note {rng.below(2)}")
    2 => :links(List.filled_by(rng.below(4), _ => @pick_id(edit rng)))
    3 | 4 => :link(@ids[@ids.size - 1])
    else => :link(@pick_id(edit rng))
  }
}

// Some objects are too wide for the directory.
fn pick_width(edit rng: random.Rng) -> Int {
  if rng.chance(0.04) { rng.between(30, 40) } else { rng.below(4) }
}

// Mostly picks a field that the object has, and otherwise one just outside it.
fn Pair.pick_field(self, edit rng: random.Rng, id: ObjectId) -> Int {
  width = @present.get(id)?.size else 0
  if width > 0 and rng.chance(0.8) { rng.below(width) } else { rng.between(-1, width + 1) }
}

// A wide object has few links, or one of them would nearly always dangle.
fn Pair.pick_values(self, edit rng: random.Rng) -> List<Value> {
  width = pick_width(edit rng)
  List.filled_by(width, field => if field < width - 3 {
    :number(field)
  } else {
    @pick_value(edit rng)
  })
}

fn Pair.put_back_to_any(edit self, edit rng: random.Rng, id: ObjectId) {
  if pick(edit rng, @moments.keys(), @marks) is some(bookmark) { @put_back(id, bookmark) }
}

fn Pair.take_step(edit self, edit rng: random.Rng, collect_chance: F64) {
  if rng.chance(collect_chance) {
    share = rng.float()
    var keep = @moments.keys().filter(_ => rng.chance(share))
    if rng.chance(0.2) and rng.choice(@marks) is some(extra) { keep.push(extra) }
    rng.shuffle(edit keep)
    @collect(keep)
    return
  }

  match rng.below(18) {
    0..=2 => @create(@pick_values(edit rng))
    3..=6 => @mark()
    7 => if pick(edit rng, @moments.keys(), @marks) is some(bookmark) { @return_to(bookmark) }
    8 | 9 => @put_back_to_any(edit rng, @pick_id(edit rng))
    else => {
      id = @pick_id(edit rng)
      @set(id, @pick_field(edit rng, id), @pick_value(edit rng))
    }
  }
}

test "a History agrees with a full copy of each moment" (seed: u64) { compare_any_steps(seed) }

fn compare_any_steps(seed: u64, reloads: random.Rng? = none) {
  var rng = random.new(seed), pair = Pair.new(reloads)
  collect_chance = [0.01, 0.05, 0.2][rng.below(3)]
  for _ in 0..200 {
    pair.take_step(edit rng, collect_chance)
    pair.expect_present()
  }

  pair.expect_every_moment()
  pair.collect(pair.moments.keys())
}

// A tracker's step. Unlike `take_step`, it keeps most objects reachable, and often goes back
// several times in a row.
fn Pair.play(edit self, edit rng: random.Rng) {
  match rng.below(11) {
    0 => {
      holder = @pick_id(edit rng)
      @create([:link(holder), @pick_value(edit rng), :links([])])
      @set(holder, rng.between(1, 2), :link(@ids[@ids.size - 1]))
    }
    1 | 2 => @edit_list(edit rng)
    3 | 4 => @set(@pick_id(edit rng), rng.below(2), @pick_value(edit rng))
    5 => for _ in 0..rng.between(1, 3) {
      moments = @moments.keys()
      choices = if rng.chance(0.7) { moments.last_items(3) } else { moments[..] }
      if rng.choice(choices) is some(bookmark) { @return_to(bookmark) }
    }
    6 => @put_back_to_any(edit rng, @pick_id(edit rng))
    else => @mark()
  }
}

fn Pair.edit_list(edit self, edit rng: random.Rng) {
  id = @pick_id(edit rng)
  fields = @present.get(id) else return
  var targets = targets_of(fields[2])
  if not targets.is_empty() and rng.chance(0.4) { targets.remove(rng.below(targets.size)) }
  if rng.chance(0.7) {
    targets.insert(rng.between(0, targets.size), @pick_id(edit rng))
  }

  @set(id, 2, :links(targets))
}

test "it also agrees when each collection keeps most of what the last one kept" (seed: u64) {
  compare_sessions(seed)
}

fn compare_sessions(seed: u64, reloads: random.Rng? = none) {
  var rng = random.new(seed), pair = Pair.new(reloads), endings = List<Bookmark>()
  for _ in 0..25 {
    for _ in 0..rng.below(16) {
      pair.play(edit rng)
      pair.expect_present()
    }

    moments = pair.moments.keys()
    if rng.chance(0.6) { endings.extend(moments.last_items(1)) }
    if rng.chance(0.1) and not endings.is_empty() { endings.remove(rng.below(endings.size)) }
    if rng.chance(0.7) { pair.collect(endings + moments.last_items(rng.below(5))) }
    pair.expect_present()
  }
}

// Goes among the moments often enough that the list of postponed returns has to be cut down.
fn Pair.browse(edit self, edit rng: random.Rng) {
  moments = @moments.keys()
  for _ in 0..6 * moments.size {
    @return_to(moments[rng.below(moments.size)])
    @expect_present()
  }
}

test "it also agrees during long browsing, and in whatever follows" (seed: u64) {
  compare_browsing(seed)
}

fn compare_browsing(seed: u64, reloads: random.Rng? = none) {
  var rng = random.new(seed), pair = Pair.new(reloads)
  for _ in 0..5 {
    for _ in 0..rng.below(25) { pair.play(edit rng) }
    if rng.chance(0.8) {
      pair.collect(pair.moments.keys().filter(_ => rng.chance(0.7)))
    }

    for _ in 0..rng.below(3) { pair.play(edit rng) }
    pair.browse(edit rng)
  }

  pair.collect(pair.moments.keys())
}

// With only two objects to link and unlink, they often have gaps in their past, and returns often
// cross those.
fn Pair.flicker(edit self, edit rng: random.Rng) {
  (holder, moments) = (rng.below(2), @moments.keys())
  held = @ids[rng.between(max(@ids.size - 2, 0), @ids.size - 1)]
  match rng.below(14) {
    0 => if not @present.has(held) or @ids.size < 3 { @create([:number(0)]) }
    1 | 2 => @set(@ids[0], holder, :link(held))
    3 => @set(@ids[0], holder, :number(0))
    4 | 5 => @set(held, 0, :number(rng.below(3)))
    6..=8 => @mark()
    9 => @put_back_to_any(edit rng, held)
    10 => @put_back_to_any(edit rng, @ids[0])
    else => for _ in 0..rng.between(1, 4) {
      if rng.choice(moments) is some(bookmark) { @return_to(bookmark) }
    }
  }
}

test "it also agrees when a few objects come and go" (seed: u64) { compare_flickering(seed) }

fn compare_flickering(seed: u64, reloads: random.Rng? = none) {
  var rng = random.new(seed), pair = Pair.new(reloads)
  for _ in 0..30 {
    for _ in 0..rng.below(20) {
      pair.flicker(edit rng)
      pair.expect_present()
    }

    share = [0.6, 0.9, 1.0][rng.below(3)]
    pair.collect(pair.moments.keys().filter(_ => rng.chance(share)))
  }
}

test "it also agrees when it's saved and loaded at any time" (seed: u64) {
  reloads = random.new(~seed)
  match each(0..4) {
    0 => compare_any_steps(seed, reloads)
    1 => compare_sessions(seed, reloads)
    2 => compare_browsing(seed, reloads)
    else => compare_flickering(seed, reloads)
  }
}

// A test with parameters has too few steps to check the claim on `trace` at its larger collections.
test "each trace in some whole runs finds what the proofs of the later steps rely on" {
  set_max_claim_steps(2_000_000_000)
  for seed in 0..u64(40) {
    compare_any_steps(seed)
    compare_sessions(seed)
    compare_browsing(seed)
    compare_flickering(seed)
  }
}
