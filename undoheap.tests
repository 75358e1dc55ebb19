// These tests look inside a History. The ones in tests/ use it as a caller would.
import random
import ./tests/values { Value, load, save }

test "a steady turnover of objects needs no more memory" {
  var history = History<Value>.new([:number(0)])
  for _ in 0..100 {
    history.set(history.root(), 0, :link(history.create([:number(1), :number(2)])))
    history.collect([history.mark()])
  }

  expect history.slots.count() == 3 and history.fields.cell_count() == 3
  expect history.log_size() == 0 and history.slots.recent.is_empty()
}

test "a collection's window starts at the last of the old moments that it keeps in a row" {
  var history = History<Value>.new([:number(0)])
  var marks = List.filled_by(6, move => {
    history.set(history.root(), 0, :link(history.create([:number(move)])))
    history.mark()
  })

  history.collect(marks)
  expect history.slots.last_start == 0

  (dropped, start) = each((0, 0), (1, 0), (3, 2), (5, 4), (6, 5))
  marks.extend([history.mark(), history.mark()])
  marks.remove(dropped)
  history.collect(marks)
  expect history.slots.last_start == start
}

fn take_step(edit history: History<Value>, edit rng: random.Rng, edit ids: List<ObjectId>) {
  present = ids.filter(id => history.has(id))
  (source, target) = (present[rng.below(present.size)], present[rng.below(present.size)])
  match rng.below(8) {
    0 => {
      ids.push(history.create([:link(source), :link(target)]))
      history.set(source, rng.below(2), :link(ids[ids.size - 1]))
    }
    1 => if rng.choice(history.bookmarks()) is some(bookmark) { history.return_to(bookmark) }
    2..=4 => _ = history.mark()
    else => history.set(source, rng.below(2), :link(target))
  }
}

// Collects the history, and also a copy with no ranks, which has to trace the whole heap. They have
// to agree. Returns the copy.
fn collect_beside_whole_trace(
  edit history: History<Value>,
  keep: [Bookmark],
  ids: [ObjectId],
) -> History<Value> {
  var whole = History { ..copy history, support: Support.new() }
  history.collect(keep)
  whole.collect(keep)
  expect whole.slots.last_start == 0
  expect whole.object_count == history.object_count and whole.log_size() == history.log_size()
  for id in ids {
    expect whole.slots.versions_of(id.slot) == history.slots.versions_of(id.slot)
  }

  whole
}

// Ranks run out after four billion links have been traced in all, which a long-lived history can
// reach.
test "a collection has the same result if the ranks ran out in the one before" (seed: u64) {
  var rng = random.new(seed), history = History<Value>.new([:number(0), :number(0)])
  var ids: List<ObjectId> = [history.root()]
  for _ in 0..10 {
    for _ in 0..rng.below(20) { take_step(edit history, edit rng, edit ids) }
    share = [0.3, 0.9][rng.below(2)]
    keep = history.bookmarks().filter(_ => rng.chance(share))
    unranked = collect_beside_whole_trace(edit history, keep, ids)
    if rng.chance(0.5) { history = unranked }
  }
}

// Only a forged save gets this far. What's played on from it still has to be worth saving.
test "a history that runs out of bookmarks refuses to mark, and can still be saved and loaded" {
  var history = History<Value>.new([:number(0)])
  history.next_serial = Int.max_value() - 1
  history = load(save(history))
  last = history.mark()
  expect history.mark() fails :full
  expect load(save(history)).bookmarks() == [last]
  history.collect([last])
  expect load(save(history)).bookmarks() == [last]
}

// Changes a heap that's mostly one long chain through the first fields. The new link may skip some
// objects, close a cycle or hang the chain from its own tail, and it may be there for just a
// moment.
fn splice(edit history: History<Value>, edit rng: random.Rng, edit ids: List<ObjectId>) {
  present = ids.filter(id => history.has(id))
  (holder, other) = (present[rng.below(present.size)], present[rng.below(present.size)])
  rest = copy history.get(holder, 0)
  match rng.below(10) {
    0..=3 => {
      ids.push(history.create([rest, if rng.chance(0.2) { :link(other) } else { :number(0) }]))
      history.set(holder, 0, :link(ids[ids.size - 1]))
    }
    4 => if rest is :link(next) { history.set(holder, 0, copy history.get(next, 0)) }
    5 => history.set(holder, 1, if rng.chance(0.5) { :link(other) } else { :number(0) })
    6 => if rng.choice(history.bookmarks()) is some(bookmark) { history.return_to(bookmark) }
    else => {
      history.set(holder, 0, :number(0))
      if rng.chance(0.5) { history.set(other, 1, rest) }
      if rng.chance(0.7) { _ = history.mark() }
      if rng.chance(0.9) { history.set(holder, 0, rest) }
    }
  }
}

// The model's heaps are too small for a trace to stop partway along a chain.
test "a trace that stops early has the same result as one of the whole heap" (seed: u64) {
  var rng = random.new(seed), history = History<Value>.new([:number(0), :number(0)])
  var ids: List<ObjectId> = [history.root()]
  for _ in 0..600 {
    ids.push(history.create([copy history.get(ids[0], 0), :number(0)]))
    history.set(ids[0], 0, :link(ids[ids.size - 1]))
  }

  for _ in 0..20 {
    for _ in 0..rng.between(1, 3) { splice(edit history, edit rng, edit ids) }
    last = history.mark()
    share = [0.0, 0.8, 1.0][rng.below(3)]
    keep = history.bookmarks().filter(_ => rng.chance(share)) + [last]
    _ = collect_beside_whole_trace(edit history, keep, ids)
  }
}
