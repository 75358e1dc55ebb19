// These tests look inside a History. The ones in tests/ use it as a caller would.
import ./tests/values { Value }

test "a steady turnover of objects needs no more memory" {
  var history = History<Value>.new([:number(0)])
  for _ in 0..100 {
    history.set(history.root(), 0, :link(history.create([:number(1), :number(2)])))
    history.collect([history.mark()])
  }

  expect history.slots.size == 3 and history.fields.cell_count() == 3
  expect history.log_size() == 0 and history.is_created.log_size() == 0
}

// No generated test would get this far, so it starts just short of the limit.
test "a slot is retired before its generation can wrap around" {
  var history = History<Value>.new([])
  _ = history.create([])
  history.slots[1].generation = last_generation - 1
  history.collect([])
  history.collect([])
  expect history.create([]).slot == 2 and history.object_count == 2
}
