// These tests look inside a History. The ones in tests/ use it as a caller would.
import ./tests/values { Value }

test "a steady turnover of objects needs no more memory" {
  var history = History<Value>.new([:number(0)])
  for _ in 0..100 {
    history.set(history.root(), 0, :link(history.create([:number(1), :number(2)])))
    history.collect([history.mark()])
  }

  expect history.slots.count() == 3 and history.fields.cell_count() == 3
  expect history.log_size() == 0 and history.slots.recent.is_empty()
}

test "a collection's window starts at the last of the old moments that it keeps in a row" {
  var history = History<Value>.new([:number(0)])
  var marks = List.filled_by(6, move => {
    history.set(history.root(), 0, :link(history.create([:number(move)])))
    history.mark()
  })

  history.collect(marks)
  expect history.slots.last_start == 0

  (dropped, start) = each((0, 0), (1, 0), (3, 2), (5, 4), (6, 5))
  marks.extend([history.mark(), history.mark()])
  marks.remove(dropped)
  history.collect(marks)
  expect history.slots.last_start == start
}
