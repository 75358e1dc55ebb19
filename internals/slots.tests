// No generated test would get this far, so it starts just short of the limit.
test "a slot is retired before its generation can wrap around" {
  var slots = Slots.new()
  slots.add(CellRange { start: 0, end: 0 })
  slots.slots[0].generation = last_generation - 1
  for freed_count in [1, 0] {
    _ = slots.begin_collection([], has_base: false)
    objects = copy slots.recent
    freed = slots.finish_collection(objects, objects.map(_ => VersionSet.empty), 0)
    for index in freed { _ = slots.free(index) }
    expect freed.size == freed_count and slots.lineage.tip == 0
  }

  expect slots.next_index() == 1
}

fn run(start: Version, end: Version) -> VersionSet { VersionSet.of(Span { start, end }) }

// Slots 0 and 1 come and go together, 2 is vacant, and 3 and 4 are young, on separate branches.
fn sample() -> Slots {
  var slots = Slots.new()
  for cell in 0..u32(5) { slots.add(CellRange { start: cell, end: cell + 1 }) }
  _ = slots.begin_collection([], has_base: false)
  flickering = run(0, 1).union(run(2, open_end))
  lifetimes: List<VersionSet> = [flickering, flickering, :empty, :empty, :empty]
  for index in slots.finish_collection([0, 1, 2, 3, 4], lifetimes, 3) { _ = slots.free(index) }
  slots.add(CellRange { start: 2, end: 3 })
  slots.seal()
  slots.restore(1)
  slots.add(CellRange { start: 3, end: 5 })
  slots
}

test "a version has the objects that restoring it would find" {
  var slots = sample()
  slots.seal()
  (version, index) = (Version(each(0..5)), u32(each(0..5)))
  var restored = copy slots
  restored.restore(version)
  found = restored.find(index, slots.generation_of(index))
  expect slots.has_at(index, version) == (found is not none)
}

fn reload(slots: Slots) -> (Slots, List<u32>) {
  var out = Writer.new()
  slots.save(edit out)
  var input = Reader.new(out.written)
  Slots.load(edit input, slots.first_fresh)
}

test "a table loads as it was saved, and knows which slots share a lifetime" {
  original = sample()
  (loaded, twins) = reload(original)
  expect loaded.slots == original.slots and loaded.vacant == original.vacant
  expect loaded.lineage == original.lineage and loaded.fresh_rosters == original.fresh_rosters
  expect loaded.present_origin == 1 and twins == [0, 0, 2, 3, 4]
}

test "a table that contradicts itself is damaged" {
  var slots = sample()
  match each(0..10) {
    0 => slots.vacant.push(2)
    1 => slots.vacant.push(1)
    2 => slots.vacant.clear()
    3 => slots.slots[each(1, 2)].generation = last_generation
    4 => slots.slots[2].cells.end = 1
    5 => slots.slots[3].lifetime = :young(2)
    6 => slots.slots[1].lifetime = :young(0)
    7 => slots.slots[1].lifetime = :traced(run(0, 4))
    8 => slots.fresh_rosters[0].tip = 3
    else => slots.present_origin = 4
  }

  expect reload(slots) fails :damaged
}

test "a retired slot stays retired" {
  var slots = sample()
  slots.slots[2].generation = last_generation
  slots.vacant.clear()
  expect reload(slots).0.next_index() == 5
}

test "each cell has to have exactly one owner" {
  var slots = sample()
  expect slots.owners_of_cells(5) is some(owners) and owners == [0, 1, 4, 3, 3]
  expect slots.owners_of_cells(each(4, 6)) is none
  slots.slots[0].cells.end = 2
  expect slots.owners_of_cells(5) is none
}
