// The terms that the claims in undoheap.stet are written in. None of this is compiled.
//
// The moments that have bookmarks are numbered from 0, oldest first, and the present comes last.

part of undoheap

pub spec fn History.present(self) -> Int { @fields.sealed_count() }

pub spec fn History.is_marked(self, moment: Int, bookmark: Bookmark) -> Bool {
  0 <= moment < @present() and @serial_of(moment) == bookmark.serial
}

pub spec fn History.has_bookmark(self, bookmark: Bookmark) -> Bool {
  any moment in 0..@present() { @is_marked(moment, bookmark) }
}

spec fn History.serial_of(self, moment: Int) -> Int {
  @kept_marks.get(moment)?.serial else (@next_serial - @present() + moment)
}

pub spec fn History.has_at(self, moment: Int, id: ObjectId) -> Bool {
  id.slot < @slots.slots.size
    and @slots.slots[id.slot].generation == id.generation
    and @slots.exists_at(id.slot, moment)
}

// What a field holds at a moment. It's none if there's no such object or field.
pub spec fn History.field_at(self, moment: Int, id: ObjectId, field: Int) -> V? {
  if not @has_at(moment, id) { return none }
  cells = @slots.slots[id.slot].cells
  if 0 <= field < cells.end - cells.start {
    @fields.seen_at(cells.start + field, moment)
  } else {
    none
  }
}

// Whether what a field holds at a moment would be refused at present for its links.
pub spec fn History.would_dangle(self, moment: Int, id: ObjectId, field: Int) -> Bool {
  @field_at(moment, id, field) is some(value)
    and @is_dangling(value) returns _
    and @is_dangling(value)
}

// Whether an object is, at one moment, just as it is at a moment of another history.
pub spec fn History.shows_alike(
  self,
  moment: Int,
  id: ObjectId,
  other: History<V>,
  other_moment: Int,
) -> Bool {
  @has_at(moment, id) == other.has_at(other_moment, id) and every field: Int {
    identical(@field_at(moment, id, field), other.field_at(other_moment, id, field))
  }
}

pub spec fn History.shows_all_alike(
  self,
  moment: Int,
  other: History<V>,
  other_moment: Int,
) -> Bool {
  every id: ObjectId { @shows_alike(moment, id, other, other_moment) }
}

// Whether this id is one that `create` is done with, and so will never return again.
pub spec fn History.has_issued(self, id: ObjectId) -> Bool {
  @slots.has_issued(id.slot, id.generation)
}

// The same for a bookmark, and `mark`.
pub spec fn History.has_issued_bookmark(self, bookmark: Bookmark) -> Bool {
  bookmark.serial < @next_serial
}

// Only a history from a forged save can run out.
pub spec fn History.has_serials_left(self) -> Bool { @next_serial < Int.max_value() }

// It has issued every id and bookmark that the earlier history had.
pub spec fn History.has_issued_all_of(self, earlier: History<V>) -> Bool {
  @next_serial >= earlier.next_serial and every id: ObjectId {
    if earlier.has_issued(id) { @has_issued(id) }
  }
}

// Whether each object that it has at a moment is just as it is at a moment of another history.
pub spec fn History.shows_part_of(self, moment: Int, other: History<V>, other_moment: Int) -> Bool {
  every id: ObjectId {
    if @has_at(moment, id) { @shows_alike(moment, id, other, other_moment) }
  }
}

// It's sound, and it has the earlier history's bookmarks, which show just what they did.
pub spec fn History.carries_on(self, earlier: History<V>) -> Bool {
  @is_sound()
    and @present() >= earlier.present()
    and @has_issued_all_of(earlier)
    and every moment in 0..earlier.present() {
      @serial_of(moment) == earlier.serial_of(moment) and @shows_all_alike(moment, earlier, moment)
    }
}

// Its parts agree with each other.
pub spec fn History.is_sound(self) -> Bool { @has_sound_parts() and @has_ordered_bookmarks() }

spec fn History.has_sound_parts(self) -> Bool {
  @fields.is_sound()
    and @slots.is_sound()
    and @slots.sealed_count() == @present() < max_count
    and @owns_its_cells()
    and @has_all_values()
}

spec fn History.has_ordered_bookmarks(self) -> Bool {
  @slots.first_fresh == @kept_marks.size and every at, bookmark in @kept_marks {
    bookmark.serial < @serial_of(@kept_marks.size)
      and every earlier in 0..at { @kept_marks[earlier].serial < bookmark.serial }
  }
}

spec fn History.owns_its_cells(self) -> Bool { @owns_cells_of(@fields) }

spec fn History.owns_cells_of(self, fields: Journal<V>) -> Bool {
  every index, slot in @slots.slots {
    slot.cells.start <= slot.cells.end
      and every cell in slot.cells.start..slot.cells.end { fields.owner(cell) == index }
  }
}

pub spec fn History.has_all_values(self) -> Bool {
  every moment in 0..=@present() { @has_values_at(moment) }
}

// Each object that exists at the moment has a value in each field.
spec fn History.has_values_at(self, moment: Int) -> Bool {
  every index, slot in @slots.slots {
    if @slots.exists_at(index, moment) {
      every cell in slot.cells.start..slot.cells.end { @fields.seen_at(cell, moment) is not none }
    }
  }
}
