fn journal_of(values: [Int]) -> Journal<Int> {
  var journal = Journal<Int>.new()
  for value in values { journal.add_cell(value, 0) }
  journal
}

fn Journal.values(self) -> List<T> { @cells.map(cell => cell.value) }

test "a cell is logged once, however often it's written between two seals" {
  var journal = journal_of([0])
  journal.set(0, 1)
  expect journal.log_size() == 0
  version = journal.seal()
  for value in 2..100 { journal.set(0, value) }
  expect journal.log_size() == 1
  journal.restore(version)
  expect journal.get(0) == 1
}

test "looking at an old version and coming back leaves nothing in the log" {
  var journal = journal_of([1, 2])
  earlier = journal.seal()
  journal.set(0, 3)
  later = journal.seal()
  journal.restore(earlier)
  expect journal.values() == [1, 2]
  journal.restore(later)
  _ = journal.seal()
  expect journal.values() == [3, 2] and journal.log_size() == 1
}

type Few = u8 where it < 3
type Step = set(Few, Few) | seal | restore(u8)

test "it agrees with a list of snapshots" (steps: List<Step>) {
  var journal = journal_of([0, 0, 0]), snapshots = List<List<Int>>()
  var present: List<Int> = [0, 0, 0]
  for step in steps {
    match step {
      :set(cell, value) => {
        journal.set(cell, value)
        present[cell] = value
      }
      :seal => {
        expect journal.seal() == snapshots.size
        snapshots.push(present)
      }
      :restore(pick) => if not snapshots.is_empty() {
        version = Int(pick) % snapshots.size
        journal.restore(Version(version))
        present = snapshots[version]
      }
    }

    expect journal.values() == present
  }

  for version, snapshot in snapshots {
    journal.restore(Version(version))
    expect journal.values() == snapshot
  }
}
