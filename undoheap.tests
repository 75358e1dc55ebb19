// These tests look inside a History. The ones in tests/ use it as a caller would.
import ./tests/values { Value }

test "a steady turnover of objects needs no more memory" {
  var history = History<Value>.new([:number(0)])
  for _ in 0..100 {
    history.set(history.root(), 0, :link(history.create([:number(1), :number(2)])))
    history.collect([history.mark()])
  }

  expect history.slots.count() == 3 and history.fields.cell_count() == 3
  expect history.log_size() == 0 and history.slots.recent.is_empty()
}
