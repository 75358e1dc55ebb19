import random

fn journal_of(values: [Int]) -> Journal<Int> {
  var journal = Journal<Int>.new()
  for owner, value in values { journal.add_cell(value, u32(owner)) }
  journal
}

fn Journal.values(self) -> List<T> { List.filled_by(@cell_count(), cell => copy @get(u32(cell))) }

test "a cell is logged once, however often it's written between two seals" {
  var journal = journal_of([0])
  journal.set(0, 1)
  expect journal.log_size() == 0
  version = journal.seal()
  for value in 2..100 { journal.set(0, value) }
  expect journal.log_size() == 1
  journal.restore(version)
  expect journal.get(0) == 1
}

test "looking at an old version and coming back leaves nothing in the log" {
  var journal = journal_of([1, 2])
  earlier = journal.seal()
  journal.set(0, 3)
  later = journal.seal()
  journal.restore(earlier)
  expect journal.values() == [1, 2]
  journal.restore(later)
  _ = journal.seal()
  expect journal.values() == [3, 2] and journal.log_size() == 1
}

test "a cell with a long past is read correctly at every version, with nothing written" {
  var journal = journal_of([0, 0])
  for value in 0..1000 {
    journal.set(u32(value % 2), value)
    _ = journal.seal()
  }

  stored = journal.log.size
  for step in 0..5000 {
    version = 1 + step * 7 % 999
    journal.restore(Version(version))
    expect journal.get(u32(version % 2)) == version
    expect journal.get(u32(1 - version % 2)) == version - 1
  }

  expect journal.log.size == stored
    and journal.postponed.size <= 2000
    and journal.canceled.size <= 2000
}

test "putting back finds each value of a long past, and samples the log only for a busy cell" {
  var journal = journal_of([0, 0])
  for value in 0..1000 {
    journal.set(0, value)
    journal.set(1, value / 500)
    _ = journal.seal()
  }

  journal.put_back(1, 0)
  expect journal.values() == [999, 0] and journal.indexes.landmarks.first_from(0, 0) is none
  for step in 0..1000 {
    version = step * 7 % 1000
    journal.put_back(0, Version(version))
    expect journal.values() == [version, 0]
      and journal.indexes.landmarks.first_from(0, 0) is not none
    if step % 3 == 0 { _ = journal.seal() }
  }
}

type Few = u8 where it < 3
type Step = set(Few, Few) | seal | restore(u8)

test "it agrees with a list of snapshots" (steps: List<Step>) {
  var journal = journal_of([0, 0, 0]), snapshots = List<List<Int>>()
  var present: List<Int> = [0, 0, 0]
  for step in steps {
    match step {
      :set(cell, value) => {
        journal.set(cell, value)
        present[cell] = value
      }
      :seal => {
        expect journal.seal() == snapshots.size
        snapshots.push(present)
      }
      :restore(pick) => if not snapshots.is_empty() {
        version = Int(pick) % snapshots.size
        journal.restore(Version(version))
        present = snapshots[version]
      }
    }

    expect journal.values() == present
  }

  for version, snapshot in snapshots {
    journal.restore(Version(version))
    expect journal.values() == snapshot
  }
}

// Seals each row but the last as a version, and leaves the last as the present.
fn journal_with_rows(rows: [List<Int>]) -> Journal<Int> {
  var journal = journal_of(rows[0])
  for row in rows[1..] {
    _ = journal.seal()
    for cell, value in row { journal.set(u32(cell), value) }
  }

  journal
}

test "keeping some versions leaves each with the values it had, and no entry that none of them held" (
  past: List<([Few; 2], Bool)>,
  present: [Few; 2],
) {
  var rows = List<List<Int>>(), kept = List<Version>()
  for version, (row, is_kept) in past {
    rows.push([row[0], row[1]])
    if is_kept { kept.push(Version(version)) }
  }

  rows.push([present[0], present[1]])
  var journal = journal_with_rows(rows)
  journal.finish_merge(journal.begin_merge(Window.new(0, kept, journal.present())))
  kept_rows = kept.map(version => copy rows[version]) + [rows[past.size]]

  var change_count = 0
  for version in 1..kept_rows.size {
    for cell in 0..2 {
      change_count += Int(kept_rows[version][cell] != kept_rows[version - 1][cell])
    }
  }

  expect journal.log_size() == change_count
  _ = journal.seal()
  for version, row in kept_rows {
    journal.restore(Version(version))
    expect journal.values() == row
  }
}

test "coming back to a version that a collection kept writes nothing either" {
  var journal = journal_with_rows([[1], [2], [2]])
  journal.finish_merge(journal.begin_merge(Window.new(0, [0, 1], journal.present())))
  journal.restore(0)
  journal.restore(1)
  journal.catch_up()
  expect journal.log.size == 1 and journal.get(0) == 2
}

// Each row is a version, and says of each cell what it holds and whether that's wanted.
type Rows = List<[(Few, Bool); 3]> where not it.is_empty()

test "merging keeps the wanted values, with exactly one entry for each change among them" (
  rows: Rows,
) {
  var journal = journal_with_rows(rows.map(row => row.map(((value, _)) => Int(value))))
  kept = List.filled_by(rows.size - 1, version => Version(version))
  var merge = journal.begin_merge(Window.new(0, kept, journal.present()))
  var staying = List<u32>()
  for cell in 0..u32(3) {
    var wanted = VersionSet.empty
    for start in 0..Version(rows.size) {
      if rows[start][cell].1 {
        wanted = wanted.union(VersionSet.of(Span { start, end: start + 1 }))
      }
    }

    journal.merge_cell(edit merge, cell, wanted)
    if wanted is not :empty { staying.push(cell) }
  }

  journal.finish_merge(merge)
  var renumbered: List<u32> = [0, 1, 2]
  for place, cell in staying {
    if place < cell { journal.move_cell(cell, u32(place)) }
    renumbered[cell] = u32(place)
  }

  journal.truncate_cells(staying.size)

  var change_count = 0, cell_count = 0
  for cell in 0..3 {
    var wanted = rows.filter(row => row[cell].1).map(row => row[cell].0)
    wanted.dedup()
    if wanted.is_empty() { continue }
    expect journal.owner_of(u32(cell_count)) == cell
    cell_count += 1
    change_count += wanted.size - 1
  }

  expect journal.log_size() == change_count
  expect journal.cell_count() == cell_count
  _ = journal.seal()
  for version, row in rows {
    journal.restore(Version(version))
    for cell, (value, is_wanted) in row {
      if is_wanted { expect journal.get(renumbered[cell]) == value }
    }
  }
}

// Each cell is wanted in only some versions, so a restore often leaves it as an earlier one did.
fn journal_with_gaps(edit rng: random.Rng, version_count: Version) -> Journal<Int> {
  rows = List.filled_by(version_count + 1, _ => List.filled_by(8, _ => rng.below(3)))
  var journal = journal_with_rows(rows)
  kept = List.filled_by(version_count, version => Version(version))
  var merge = journal.begin_merge(Window.new(0, kept, version_count))
  for cell in 0..u32(8) {
    var wanted = VersionSet.empty
    for start in kept {
      if rng.chance(0.5) {
        wanted = wanted.union(VersionSet.of(Span { start, end: start + 1 }))
      }
    }

    journal.merge_cell(edit merge, cell, wanted)
  }

  journal.finish_merge(merge)
  journal
}

test "restoring versions together has the effect of restoring each in turn" (seed: u64) {
  var rng = random.new(seed), together = journal_with_gaps(edit rng, 10)
  if rng.chance(0.5) { together.set(0, rng.below(3)) }
  var in_turn = copy together
  versions = List.filled_by(rng.below(12), _ => Version(rng.below(10)))
  together.restore_together(versions)
  for version in versions {
    in_turn.restore(version)
    in_turn.catch_up()
  }

  expect together.values() == in_turn.values() and together.log_size() == in_turn.log_size()
  expect together.earliest_restored == in_turn.earliest_restored
}

// A step of a long game, in which the first and the newest cells are the busiest.
fn take_step(edit journal: Journal<Int>, edit rng: random.Rng) {
  count = journal.cell_count()
  cell = u32(match rng.below(10) {
    0 => rng.below(count)
    1 => rng.between(count - 3, count - 1)
    else => rng.below(3)
  })

  match rng.below(20) {
    0 => journal.add_cell(0, owner: 0)
    1..=12 => journal.set(cell, rng.below(4))
    else => _ = journal.seal()
  }
}

// Keeps most versions, and wants a few cells in only two spans of them.
fn merge_with_gaps(edit journal: Journal<Int>, edit rng: random.Rng) {
  start = if rng.chance(0.5) { 0 } else { rng.below(journal.present()) }
  kept = List
    .filled_by(journal.present(), at => Version(at))
    .filter(at => at <= start or rng.chance(0.9))
  var merge = journal.begin_merge(Window.new(Version(start), kept, journal.present()))
  for cell in 0..u32(journal.cell_count()) {
    var wanted = all_versions
    if rng.chance(0.2) {
      gap = Version(rng.between(start + 1, kept.size + 1))
      wanted = wanted.without(VersionSet.of(Span { start: gap, end: gap + u32(rng.below(100)) }))
    }

    journal.merge_cell(edit merge, cell, wanted)
  }

  journal.finish_merge(merge)
}

test "the outline skips no entry that's its cell's first in a part of the log" (seed: u64) {
  var rng = random.new(seed), journal = journal_of([0, 0, 0])
  for _ in 0..3 {
    for _ in 0..1500 { take_step(edit journal, edit rng) }
    journal.restore(0)
    for _ in 0..20 {
      start = rng.below(journal.log.size)
      end = rng.between(start, journal.log.size)
      expect journal.first_entries(start, end)
        == List
          .filled_by(end - start, at => start + at)
          .filter(at => journal.log[at].previous < start)
    }

    merge_with_gaps(edit journal, edit rng)
  }
}

// The plain way to restore a version, which reads every entry since.
fn restore_plainly(edit journal: Journal<Int>, version: Version) {
  for at in journal.segment_starts[version]..journal.log.size {
    entry = copy journal.log[at]
    if entry.since <= version and entry.value != journal.cells[entry.cell].value {
      journal.write(entry.cell, entry.value)
    }
  }
}

// Returns wander among old versions, with some far jumps, so that most can take the shortcut.
test "any far returns write just what reading the whole log would" (seed: u64) {
  _ = compare_far_returns(seed)
}

test "many of those returns take the shortcut" { expect compare_far_returns(1) >= 30 }

// Returns how many took the shortcut.
fn compare_far_returns(seed: u64) -> Int {
  var rng = random.new(seed), journal = journal_of(List.filled(600, 0))
  var version = 0, shortcut_count = 0
  for _ in 0..2 {
    for _ in 0..3000 { take_step(edit journal, edit rng) }
    if rng.chance(0.7) { merge_with_gaps(edit journal, edit rng) }
    var plain = copy journal
    (stride, last_old) = (rng.between(1, 40), Int(journal.present()) - 1)
    for _ in 0..60 {
      for _ in 0..if rng.chance(0.9) { 1 } else { rng.between(2, 9) } {
        version = (version + rng.between(-stride, stride)).clamp(0, last_old)
        if rng.chance(0.05) { version = rng.below(journal.present()) }
        journal.restore(Version(version))
        restore_plainly(edit plain, Version(version))
      }

      expect journal.log_size() == plain.log_size()
      shortcut_count += Int(journal.route_to(Version(version)).is_shortcut)
      journal.catch_up()
      expect journal.values() == plain.values()
      for _ in 0..rng.below(6) {
        var twin = copy rng
        take_step(edit journal, edit rng)
        take_step(edit plain, edit twin)
      }
    }

    expect journal.seal() == plain.seal() and journal.log_size() == plain.log_size()
  }

  shortcut_count
}
