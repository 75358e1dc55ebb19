// Saving and loading the table of objects. The directory and `recent` are worked out again.

part of slots

// A saved lifetime begins with its form's position here. A repeat names an earlier slot that has
// the same one.
type Form = young | traced | repeat

// It leaves out `first_fresh`, which the caller has to give to `load`.
pub fn Slots.save(self, edit out: Writer) {
  out.put_list(@lineage.parent_tips())
  out.put(@fresh_rosters.size)
  for fresh in @fresh_rosters { fresh.save(edit out) }
  @present_roster().save(edit out)
  out.put(@last_start)

  out.put(@slots.size)
  var holders = FirstHolders.new()
  for index, slot in @slots {
    slot.save(edit out)
    twin = holders.find_or_add(slot.lifetime.versions(), u32(index))
    if twin == index {
      slot.lifetime.save(edit out)
    } else {
      out.put(Int(Form.repeat))
      out.put(twin)
    }
  }

  out.put_list(@vacant)
}

// Also returns each slot's twin, which is itself or an earlier one that it shares a lifetime with.
pub fn Slots.load(edit input: Reader, first_fresh: Version) -> (Slots, List<u32>)
    fails LoadProblem {
  claim if succeeds {
    result.0.is_sound()
      and result.0.first_fresh == first_fresh
      and result.0.sealed_count() < open_end
      and every slot in result.0.slots { slot.cells.start <= slot.cells.end }
  }

  var lineage = load_lineage(edit input), fresh_rosters = List<Roster>()
  for _ in 0..input.count() {
    fresh_rosters.push(Roster.load(edit input, first_fresh, lineage.count))
  }

  if fresh_rosters.size + first_fresh >= open_end { fail :damaged }
  present = Roster.load(edit input, first_fresh, lineage.count)
  lineage.return_to(present.tip)
  last_start = input.below(Int(first_fresh) + 1)

  (slots, twins) = load_slots(edit input, first_fresh, lineage.count)
  vacant = load_vacant(edit input, slots)
  var loaded = Slots {
    slots,
    vacant,
    lineage,
    present_origin: present.origin,
    fresh_rosters,
    first_fresh,
    last_start,
  }

  loaded.list_recent(last_start)
  for index in 0..u32(loaded.count()) { loaded.update_directory(index) }
  (loaded, twins)
}

fn load_lineage(edit input: Reader) -> Lineage fails LoadProblem {
  var lineage = Lineage.new()
  for _ in 0..input.count() {
    lineage.return_to(input.below(Int(lineage.count) + 1))
    _ = lineage.add()
  }

  lineage
}

fn Roster.save(self, edit out: Writer) {
  out.put(@origin)
  out.put(@tip)
}

fn Roster.load(edit input: Reader, first_fresh: Version, young_count: u32) -> Roster
    fails LoadProblem {
  Roster { origin: input.below(Int(first_fresh) + 1), tip: input.below(Int(young_count) + 1) }
}

// It leaves out the lifetime.
fn Slot.save(self, edit out: Writer) {
  out.put(@generation)
  out.put(@cells.start)
  out.put(@cells.end - @cells.start)
}

fn Lifetime.save(self, edit out: Writer) {
  match self {
    :young(number) => {
      out.put(Int(Form.young))
      out.put(number)
    }
    :traced(versions) => {
      out.put(Int(Form.traced))
      versions.save(edit out)
    }
  }
}

fn load_slots(edit input: Reader, first_fresh: Version, young_count: u32) -> (List<Slot>, List<u32>)
    fails LoadProblem {
  claim if succeeds {
    result.0.size < u32_end and every slot in result.0 { slot.is_within(young_count) }
  }

  count = input.count()
  var slots = List<Slot>(), twins = List.filled_by(count, index => u32(index))
  slots.reserve_exact(count)
  for index in 0..count {
    (generation, start) = (input.below(u32_end), input.below(u32_end))
    cells = CellRange { start, end: start + input.below(u32_end - Int(start)) }
    lifetime: Lifetime = match Form.all[input.below(Form.all.size)] {
      :young => :young(input.below(young_count))
      :traced => :traced(load_traced(edit input, first_fresh))
      :repeat => {
        twin = input.below(index)
        twins[index] = twins[twin]
        slots[twin].lifetime
      }
    }

    slot = Slot { cells, generation, lifetime }
    is_valid = if slot.is_in_use() { generation < last_generation } else { cells.end == start }
    if not is_valid { fail :damaged }
    slots.push(slot)
  }

  if slots.count(slot => slot.lifetime is :young(_)) != young_count { fail :damaged }
  (slots, twins)
}

// A trace treats all the versions from its present on alike.
fn load_traced(edit input: Reader, first_fresh: Version) -> VersionSet fails LoadProblem {
  versions = VersionSet.load(edit input)
  if versions.changes_after(first_fresh) { fail :damaged }
  versions
}

pub fn Slot.is_in_use(self) -> Bool { @lifetime is not :traced(:empty) }

// The list has to have each slot that can be used again, just once.
fn load_vacant(edit input: Reader, slots: [Slot]) -> List<u32> fails LoadProblem {
  claim if succeeds {
    are_distinct(result)
      and every index in result { index < slots.size and not slots[index].is_in_use() }
  }

  vacant = input.list_below(slots.size)
  var is_unlisted = slots.map(slot => not slot.is_in_use() and slot.generation < last_generation)
  for at, index in vacant {
    invariant is_unlisted.size == slots.size
      and every other, slot in slots { not (is_unlisted[other] and slot.is_in_use()) }

    invariant are_distinct(vacant[..at])
      and every done in vacant[..at] { not is_unlisted[done] and not slots[done].is_in_use() }

    if not replace(edit is_unlisted[index], false) { fail :damaged }
  }

  if is_unlisted.has(true) { fail :damaged }
  vacant
}

// The object that each cell is a field of. It's none unless each belongs to exactly one.
pub fn Slots.owners_of_cells(self, cell_count: Size) -> List<u32>? {
  claim if result is some(owners) { @are_owners(owners, @slots.size) }

  nobody = u32(@slots.size)
  var owners = List.filled(cell_count, nobody)
  for index, slot in @slots {
    invariant @are_owners(owners, index)

    for cell in slot.cells.start..slot.cells.end {
      if owners.get(cell) != nobody { return none }
      owners[cell] = u32(index)
    }
  }

  if owners.has(nobody) { none } else { owners }
}
