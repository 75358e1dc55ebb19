fn journal_of(values: [Int]) -> Journal<Int> {
  var journal = Journal<Int>.new()
  for value in values { journal.add_cell(value, 0) }
  journal
}

fn Journal.values(self) -> List<T> { @cells.map(cell => cell.value) }

test "a cell is logged once, however often it's written between two seals" {
  var journal = journal_of([0])
  journal.set(0, 1)
  expect journal.log_size() == 0
  version = journal.seal()
  for value in 2..100 { journal.set(0, value) }
  expect journal.log_size() == 1
  journal.restore(version)
  expect journal.get(0) == 1
}

test "looking at an old version and coming back leaves nothing in the log" {
  var journal = journal_of([1, 2])
  earlier = journal.seal()
  journal.set(0, 3)
  later = journal.seal()
  journal.restore(earlier)
  expect journal.values() == [1, 2]
  journal.restore(later)
  _ = journal.seal()
  expect journal.values() == [3, 2] and journal.log_size() == 1
}

type Few = u8 where it < 3
type Step = set(Few, Few) | seal | restore(u8)

test "it agrees with a list of snapshots" (steps: List<Step>) {
  var journal = journal_of([0, 0, 0]), snapshots = List<List<Int>>()
  var present: List<Int> = [0, 0, 0]
  for step in steps {
    match step {
      :set(cell, value) => {
        journal.set(cell, value)
        present[cell] = value
      }
      :seal => {
        expect journal.seal() == snapshots.size
        snapshots.push(present)
      }
      :restore(pick) => if not snapshots.is_empty() {
        version = Int(pick) % snapshots.size
        journal.restore(Version(version))
        present = snapshots[version]
      }
    }

    expect journal.values() == present
  }

  for version, snapshot in snapshots {
    journal.restore(Version(version))
    expect journal.values() == snapshot
  }
}

// Seals each row but the last as a version, and leaves the last as the present.
fn journal_with_rows(rows: [List<Int>]) -> Journal<Int> {
  var journal = journal_of(rows[0])
  for row in rows[1..] {
    _ = journal.seal()
    for cell, value in row { journal.set(u32(cell), value) }
  }

  journal
}

test "keeping some versions leaves them as they were, with one entry at most for each change" (
  past: List<([Few; 2], Bool)>,
  present: [Few; 2],
) {
  var rows = List<List<Int>>(), kept = List<Version>()
  for version, (row, is_kept) in past {
    rows.push([row[0], row[1]])
    if is_kept { kept.push(Version(version)) }
  }

  rows.push([present[0], present[1]])
  var journal = journal_with_rows(rows)
  journal.keep_versions(kept)
  kept_rows = kept.map(version => copy rows[version]) + [rows[past.size]]

  var told = List.filled(kept_rows.size, List.filled(2, List<Int>()))
  journal.each_value((cell, versions, value) => {
    expect not versions.is_empty()
    for version in versions.start..versions.end { told[version][cell].push(value) }
  })

  expect told == kept_rows.map(row => row.map(value => [value].list()))
  _ = journal.seal()
  for version, row in kept_rows {
    journal.restore(Version(version))
    expect journal.values() == row
  }
}
