// The terms that the claims in undoheap.stet are written in. None of this is compiled.
//
// The moments that have bookmarks are numbered from 0, oldest first, and the present comes last.

part of undoheap

pub spec fn History.present(self) -> Int { @fields.sealed_count() }

pub spec fn History.is_marked(self, moment: Int, bookmark: Bookmark) -> Bool {
  0 <= moment < @present() and @serial_of(moment) == bookmark.serial
}

pub spec fn History.has_bookmark(self, bookmark: Bookmark) -> Bool {
  any moment in 0..@present() { @is_marked(moment, bookmark) }
}

spec fn History.serial_of(self, moment: Int) -> Int {
  @kept_marks.get(moment)?.serial else (@next_serial - @present() + moment)
}

pub spec fn History.has_at(self, moment: Int, id: ObjectId) -> Bool {
  id.slot < @slots.slots.size
    and @slots.slots[id.slot].generation == id.generation
    and @slots.exists_at(id.slot, moment)
}

// What a field holds at a moment. It's none if there's no such object or field.
pub spec fn History.field_at(self, moment: Int, id: ObjectId, field: Int) -> V? {
  if not @has_at(moment, id) { return none }
  cells = @slots.slots[id.slot].cells
  if 0 <= field < cells.end - cells.start {
    @fields.seen_at(cells.start + field, moment)
  } else {
    none
  }
}

// Whether an object is, at one moment, just as it is at a moment of another history.
pub spec fn History.shows_alike(
  self,
  moment: Int,
  id: ObjectId,
  other: History<V>,
  other_moment: Int,
) -> Bool {
  @has_at(moment, id) == other.has_at(other_moment, id) and every field: Int {
    identical(@field_at(moment, id, field), other.field_at(other_moment, id, field))
  }
}

pub spec fn History.shows_all_alike(
  self,
  moment: Int,
  other: History<V>,
  other_moment: Int,
) -> Bool {
  every id: ObjectId { @shows_alike(moment, id, other, other_moment) }
}

// Whether this id is one that `create` is done with, and so will never return again.
pub spec fn History.has_issued(self, id: ObjectId) -> Bool {
  @slots.has_issued(id.slot, id.generation)
}

// It's sound, and it has the earlier history's bookmarks, which show just what they did.
pub spec fn History.carries_on(self, earlier: History<V>) -> Bool {
  @is_sound()
    and @present() >= earlier.present()
    and (every id: ObjectId {
      if earlier.has_issued(id) { @has_issued(id) }
    })
    and every moment in 0..earlier.present() {
      @serial_of(moment) == earlier.serial_of(moment) and @shows_all_alike(moment, earlier, moment)
    }
}

// Its parts agree with each other.
pub spec fn History.is_sound(self) -> Bool {
  @fields.is_sound()
    and @slots.is_sound()
    and @slots.present() == @present() < max_count
    and @slots.first_fresh == @kept_marks.size
    and @has_ordered_bookmarks()
    and @owns_its_cells()
    and @has_every_value()
}

spec fn History.has_ordered_bookmarks(self) -> Bool {
  every at, bookmark in @kept_marks {
    bookmark.serial < @serial_of(@kept_marks.size)
      and every earlier in 0..at { @kept_marks[earlier].serial < bookmark.serial }
  }
}

spec fn History.owns_its_cells(self) -> Bool {
  every index, slot in @slots.slots {
    slot.cells.start <= slot.cells.end <= @fields.cell_count()
      and every cell in slot.cells.start..slot.cells.end { @fields.owner(cell) == index }
  }
}

// An object has a value in each field, at each moment at which it exists.
spec fn History.has_every_value(self) -> Bool {
  every index, slot in @slots.slots {
    every moment in 0..=@present() {
      if @slots.exists_at(index, moment) {
        every cell in slot.cells.start..slot.cells.end { @fields.seen_at(cell, moment) is not none }
      }
    }
  }
}
