// No generated test would get this far, so it starts just short of the limit.
test "a slot is retired before its generation can wrap around" {
  var slots = Slots.new()
  slots.add(CellRange { start: 0, end: 0 })
  slots.slots[0].generation = last_generation - 1
  for freed_count in [1, 0] {
    _ = slots.begin_collection([], has_base: false)
    objects = copy slots.recent
    freed = slots.finish_collection(objects, objects.map(_ => VersionSet.empty), 0)
    for index in freed { _ = slots.free(index) }
    expect freed.size == freed_count and slots.lineage.tip == 0
  }

  expect slots.next_index() == 1
}
