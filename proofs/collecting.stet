// What holds between the steps of a collection.

part of undoheap

spec fn History.is_collecting(self, merge: Merge<V>) -> Bool {
  @fields.is_merging(merge)
    and identical(merge.original, @fields)
    and (every wanted in merge.wanted { wanted is none })
    and @slots.is_collecting()
    and @slots.sealed_count() == @present() < max_count
    and @owns_its_cells()
    and every number in 0..=merge.window.kept_count() {
      @has_values_at(merge.window.old_number(number))
    }
}

// All that the other steps need from a trace. It keeps no object at a moment that didn't have it,
// and it reports on each object that's recent, or that has a cell which a merge wouldn't come to.
spec fn History.can_rely_on(self, findings: Findings, window: Window) -> Bool {
  @slots.can_take(findings.objects, findings.reachable_in)
    and (every index in 0..@slots.slots.size {
      every number in 0..=window.kept_count() {
        if @will_have(findings, index, number) {
          @slots.exists_at(index, window.old_number(number))
        }
      }
    })
    and every cell in 0..@fields.cell_count() {
      if @fields.is_hidden_from(window, cell) {
        @is_cell_of(findings.objects, cell, @fields.owner(cell))
      }
    }
}

spec fn History.will_have(self, findings: Findings, index: Int, number: Int) -> Bool {
  0 <= number <= max_count
    and @slots.will_have(findings.objects, findings.reachable_in, index, Version(number))
}

spec fn History.is_cell_of(self, objects: [u32], cell: Int, owner: Int) -> Bool {
  (any object in objects { object == owner })
    and @slots.slots.get(owner) is some(slot)
    and slot.cells.start <= cell < slot.cells.end
}

// These objects' cells have been merged for their lifetimes, and no others have been.
spec fn History.has_merged(self, merge: Merge<V>, objects: [u32]) -> Bool {
  @fields.is_merging(merge) and every cell, wanted in merge.wanted {
    owner = merge.original.owner(cell)
    (wanted is not none) == @is_cell_of(objects, cell, owner)
      and if wanted is some(versions) {
        every version: Version {
          versions.holds(version) == @slots.was_traced_in(owner, version)
        }
      }
  }
}

// The same has been done for one more object's cells, up to `end`.
spec fn History.has_merged_more(
  self,
  merge: Merge<V>,
  before: Merge<V>,
  index: u32,
  end: Int,
) -> Bool {
  @fields.is_merging(merge)
    and merge.goes_on_from(before)
    and merge.wanted.size == before.wanted.size
    and index < @slots.slots.size
    and every cell, wanted in merge.wanted {
      if @slots.slots[index].cells.start <= cell < end {
        wanted is some(versions) and every version: Version {
          versions.holds(version) == @slots.was_traced_in(index, version)
        }
      } else {
        identical(wanted, before.wanted[cell])
      }
    }
}

spec fn History.can_merge(self, merge: Merge<V>, objects: [u32]) -> Bool {
  @has_merged(merge, []) and are_distinct(objects) and @owns_cells_of(merge.original)
}

// Its parts are sound, and every moment shows what it did.
spec fn History.looks_like(self, earlier: History<V>) -> Bool {
  @has_sound_parts()
    and @present() == earlier.present()
    and @slots.first_fresh == earlier.slots.first_fresh
    and @has_issued_all_of(earlier)
    and every moment in 0..=@present() { @shows_all_alike(moment, earlier, moment) }
}

// No object has any of the cells from `start` up to `end`, or has cells on both sides of them.
spec fn History.has_gap(self, start: Int, end: Int) -> Bool {
  start <= end <= @fields.cell_count() and every slot in @slots.slots {
    slot.cells.start == slot.cells.end or slot.cells.end <= start or end <= slot.cells.start
  }
}

// Partway through `move_object`, which has moved this many cells from one place to another.
spec fn History.has_moved(self, before: History<V>, from: Int, to: Int, count: Int) -> Bool {
  @fields.is_sound()
    and @fields.cell_count() == before.fields.cell_count()
    and @present() == before.present()
    and every cell in 0..@fields.cell_count() {
      if to <= cell < to + count {
        @fields.has_cell_of(before.fields, cell, cell - to + from)
      } else if not to <= cell < from + count {
        @fields.has_cell_of(before.fields, cell, cell)
      }
    }
}
