// What keeps the table sound, and what holds of it during a collection.

part of slots

pub spec fn Slots.is_sound(self) -> Bool { @is_sound_but_for([]) and @lists_the_young() }

spec fn Slots.lists_the_young(self) -> Bool {
  every index, slot in @slots {
    if slot.lifetime is :young(_) {
      any listed in @recent { listed == index }
    }
  }
}

// The directory may be out of date for these objects.
spec fn Slots.is_sound_but_for(self, stale: [u32]) -> Bool {
  @present_origin <= @first_fresh < open_end
    and @slots.size <= 1 << 32
    and (every fresh in @fresh_rosters {
      fresh.origin <= @first_fresh and fresh.tip <= @lineage.count
    })
    and (every slot in @slots {
      if slot.lifetime is :young(number) { number < @lineage.count }
    })
    and @has_true_vacancies()
    and every index: u32 {
      if @directory.lists(index) { stale.has(index) or @is_listed_rightly(index) }
    }
}

spec fn Slots.has_true_vacancies(self) -> Bool {
  every at, index in @vacant {
    index < @slots.size
      and @slots[index].lifetime is :traced(:empty)
      and every earlier in 0..at { @vacant[earlier] != index }
  }
}

spec fn Slots.is_listed_rightly(self, index: Int) -> Bool {
  @slots.get(index) is some(slot)
    and slot.generation == 0
    and slot.lifetime is :traced(:run(span))
    and span.start <= @last_start
    and span.end == open_end
    and @directory.says(index, slot.cells, span.start == 0)
}

pub spec fn Slots.is_collecting(self) -> Bool { @is_sound_but_for(@recent) and @lists_the_young() }

// Of the first slots, `recent` lists each that's young, or whose object came after the start.
spec fn Slots.lists_all_since(self, start: Version, count: Int) -> Bool {
  every index, slot in @slots {
    if index < count
        and (slot.lifetime is :young(_)
          or (slot.lifetime is :traced(:run(span)) and span.start > start)) {
      any listed in @recent { listed == index }
    }
  }
}

pub spec fn are_distinct(indexes: [u32]) -> Bool {
  every at, index in indexes {
    every earlier in 0..at { indexes[earlier] != index }
  }
}

// The objects include the recent ones, and none is a vacant slot or comes twice.
pub spec fn Slots.can_take(self, objects: [u32], reachable_in: [VersionSet]) -> Bool {
  objects.size == reachable_in.size
    and are_distinct(objects)
    and (every index in objects { index < @slots.size and not @vacant.has(index) })
    and every index in @recent { objects.has(index) }
}

pub spec fn Slots.was_traced_in(self, index: Int, version: Version) -> Bool {
  @slots.get(index) is some(slot) and slot.lifetime is :traced(versions) and versions.holds(version)
}

// Whether an object will exist in a version, by its new number, once the collection has finished.
pub spec fn Slots.will_have(
  self,
  objects: [u32],
  reachable_in: [VersionSet],
  index: Int,
  version: Version,
) -> Bool {
  at = objects.find_where(object => object == index) else return @was_traced_in(index, version)
  (version < @last_start and @was_traced_in(index, version))
    or (at < reachable_in.size and reachable_in[at].holds(version))
}

// The slots have the same cells and generations, and the same ones are vacant.
pub spec fn Slots.has_objects_of(self, earlier: Slots) -> Bool {
  @slots.size == earlier.slots.size and @vacant == earlier.vacant and every index, slot in @slots {
    slot.cells == earlier.slots[index].cells and slot.generation == earlier.slots[index].generation
  }
}

// Partway through `finish_collection`, which has dealt with this many of the objects.
spec fn Slots.has_taken(
  self,
  before: Slots,
  objects: [u32],
  reachable_in: [VersionSet],
  count: Int,
) -> Bool {
  0 <= count <= objects.size and @has_objects_of(before) and every index, slot in @slots {
    if objects[..count].has(u32.wrap(index)) {
      slot.lifetime is :traced(versions) and every version: Version {
        versions.holds(version) == before.will_have(objects, reachable_in, index, version)
      }
    } else {
      identical(slot, before.slots[index])
    }
  }
}

// These objects are in no version, and have yet to be freed.
pub spec fn Slots.are_lost(self, indexes: [u32]) -> Bool {
  are_distinct(indexes) and every index in indexes {
    index < @slots.size and @slots[index].lifetime is :traced(:empty) and not @vacant.has(index)
  }
}

// No object has come or gone, no id can be issued again, and no other slot has changed.
pub spec fn Slots.changes_only(self, earlier: Slots, index: u32) -> Bool {
  @slots.size == earlier.slots.size
    and @first_fresh == earlier.first_fresh
    and @sealed_count() == earlier.sealed_count()
    and (every other, slot in @slots { other == index or identical(slot, earlier.slots[other]) })
    and every other: u32 {
      (other == index or @vacant.has(other) == earlier.vacant.has(other))
        and (every version in 0..=@sealed_count() {
          @exists_at(other, version) == earlier.exists_at(other, version)
        })
        and every generation: u32 {
          if earlier.has_issued(other, generation) { @has_issued(other, generation) }
        }
    }
}

spec fn Slot.is_within(self, young_count: Int) -> Bool {
  @cells.start <= @cells.end and if @lifetime is :young(number) { number < young_count }
}

// Each of the first slots is listed as the owner of all its cells.
pub spec fn Slots.are_owners(self, owners: [u32], count: Int) -> Bool {
  every index, slot in @slots {
    index >= count or every cell in slot.cells.start..slot.cells.end {
      cell < owners.size and owners[cell] == index
    }
  }
}
