// A heap of linked objects with undo, and a collector for its history.
//
// Each object has a fixed number of fields, whose values are of a type that you choose. `mark`
// gives the present moment a bookmark, and `return_to` brings such a moment back, as `put_back`
// does for one object. `collect` forgets all but the moments that you list, and frees whatever none
// of those can show. `save` and `load`, in saving.stet, turn a history into bytes and back.
//
// The claims' terms are defined in meaning.stet. In internals/, a moment is a version, marking is
// sealing and returning is restoring. internals/README.md has the rest of those words.

pub module

part checking, collecting, meaning, saving, proofs/collecting

import bytes { Bytes }
import ./internals/coding { Reader, Writer }
import ./internals/envelope
import ./internals/journal { CellRange, Journal, Merge, entries_are_apart }
import ./internals/links { LinkJoiner }
import ./internals/prefetching { batch_size, lookahead }
import ./internals/slots { Presence, Slots, are_distinct }
import ./internals/support { Findings, Support }
import ./internals/tracing { Link }
import ./internals/versions { Span, Version }
import ./internals/window { Window }

// Objects, fields and versions are all numbered in 32 bits, which keeps the log small.
const max_count = 0xffff_ffff

// Refers to an object. Use it only with the History that it came from. It stays the same through
// collections, and once its object is freed it never refers to another.
pub type ObjectId { slot: u32, generation: u32 }
ObjectId is Equal

ObjectId is Shown {
  fn text(self) -> Text { "#{@slot}.{@generation}" }
}

// Refers to a moment. Use it only with the History that it came from. Earlier ones sort first.
pub type Bookmark { serial: Int }
Bookmark is Ordered

// What a field can hold. It has to be a Key so that equal values are interchangeable, which lets
// the log merge them. That rules out floats and Maps, so store a float's bits and a Map's entries.
pub trait Linked: Owned + Copy + Key {
  // Calls visit with every ObjectId in the value. One that's left out doesn't keep its object
  // alive.
  each_link(self, visit: fn(ObjectId)) uses nothing
}

pub type Problem = no_such_object | no_such_field | dangling_link | no_such_bookmark | full

Problem is Shown {
  fn text(self) -> Text {
    match self {
      :no_such_object => "the object doesn't exist at this moment"
      :no_such_field => "the object has no field with that number"
      :dangling_link => "the value links to an object that doesn't exist at this moment"
      :no_such_bookmark => "the bookmark isn't one that this history has kept"
      :full => "a history can't hold more than {max_count} objects, fields or bookmarks"
    }
  }
}

pub type History<V: Linked> {
  slots: Slots,
  // The number of objects that are stored, for the present or for any other moment.
  pub readonly object_count: Size,
  fields: Journal<V>,
  support: Support,
  // The bookmarks of the versions that the last collection kept. Those of later versions have
  // consecutive serials, up to the next one.
  kept_marks: List<Bookmark>,
  next_serial: Int,
  // For proofs: whether the last collection's trace found all that the later steps rely on.
  pub readonly was_traced_well: ProofOnly<Bool>,
}

// Starts a history whose only object is the root, with these fields.
pub fn History.new(take root_fields: List<V>) -> History<V> fails Problem {
  claim if fails {
    fails :dangling_link or (fails :full and old root_fields.size > max_count)
  }

  claim if succeeds {
    result.is_sound() and result.present() == 0 and result.has_issued(result.root())
  }

  claim if succeeds {
    every id: ObjectId { result.has_at(0, id) == (id == result.root()) } and every field: Int {
      identical(result.field_at(0, result.root(), field), (old root_fields).get(field))
    }
  }

  var history = History<V> {
    slots: Slots.new(),
    object_count: 0,
    fields: Journal.new(),
    support: Support.new(),
    kept_marks: [],
    next_serial: 0,
    was_traced_well: proof_only(true),
  }

  _ = history.create(root_fields)
  history
}

// The object that exists at every moment. A collection keeps what can be reached from it.
pub fn History.root(self) -> ObjectId { ObjectId { slot: 0, generation: 0 } }

// Whether the object exists at present.
pub fn History.has(self, id: ObjectId) -> Bool {
  claim if @is_sound() { result == @has_at(@present(), id) }

  @slots.find(id.slot, id.generation) is not none
}

// Makes an object with one field for each value. Link to it before the next collection, or that
// will free it.
pub fn History.create(edit self, take values: List<V>) -> ObjectId fails Problem {
  spec before = old self
  spec now = before.present()

  claim if fails { identical(self, old self) }
  claim if fails and before.is_sound() {
    fails :dangling_link
      or (fails :full
        and (before.fields.cell_count() + old values.size > max_count
          or before.slots.count() >= max_count))
  }

  // The id is new, and so is the object, which has these values. Nothing else changes.
  claim if succeeds and before.is_sound() {
    @carries_on(before)
      and @present() == now
      and @has_issued(result)
      and not before.has_issued(result)
      and @has_at(now, result)
      and (every field: Int {
        identical(@field_at(now, result, field), (old values).get(field))
      })
      and every other: ObjectId { other == result or @shows_alike(now, other, before, now) }
  }

  if values.any(value => @is_dangling(value)) { fail :dangling_link }
  if values.size > max_count - @fields.cell_count() { fail :full }

  slot = @slots.next_index()
  if slot >= max_count { fail :full }

  start = u32(@fields.cell_count())
  @slots.add(CellRange { start, end: start + u32(values.size) })
  @object_count += 1
  @fields.add_cells(values, owner: slot)

  ObjectId { slot, generation: @slots.generation_of(slot) }
}

pub fn History.field_count(self, id: ObjectId) -> Size fails Problem {
  claim if @is_sound() {
    if @has_at(@present(), id) {
      succeeds and every field: Int {
        (@field_at(@present(), id, field) is not none) == (0 <= field < result)
      }
    } else {
      fails :no_such_object
    }
  }

  cells = @slots.find(id.slot, id.generation) else fail :no_such_object
  cells.end - cells.start
}

pub fn History.get(self, id: ObjectId, field: Int) -> read V fails Problem {
  claim if @is_sound() {
    if not @has_at(@present(), id) {
      fails :no_such_object
    } else if @field_at(@present(), id, field) is some(value) {
      succeeds and identical(result, value)
    } else {
      fails :no_such_field
    }
  }

  cell = @cell_of(id, field)
  @fields.prefetch(cell)  // A `set` often follows, and needs all of the cell.
  @fields.get(cell)
}

pub fn History.set(edit self, id: ObjectId, field: Int, take value: V) fails Problem {
  spec before = old self
  spec now = before.present()

  claim if fails { identical(self, old self) }
  claim if succeeds { identical(@get(id, field), old value) }
  claim if before.is_sound() {
    if not before.has_at(now, id) {
      fails :no_such_object
    } else if before.field_at(now, id, field) is none {
      fails :no_such_field
    } else {
      succeeds or fails :dangling_link
    }
  }

  // That field has the value, and nothing else changes.
  claim if succeeds and before.is_sound() {
    @carries_on(before)
      and @present() == now
      and identical(@field_at(now, id, field), some(old value))
      and every other: ObjectId {
        @has_at(now, other) == before.has_at(now, other) and every other_field: Int {
          (other == id and other_field == field)
            or identical(
              @field_at(now, other, other_field),
              before.field_at(now, other, other_field),
            )
        }
      }
  }

  cell = @cell_of(id, field)
  if @is_dangling(value) { fail :dangling_link }
  @fields.set(cell, value)
}

inline fn History.cell_of(self, id: ObjectId, field: Int) -> u32 fails Problem {
  cells = @slots.find(id.slot, id.generation) else fail :no_such_object
  if not 0 <= field < cells.end - cells.start { fail :no_such_field }
  cells.start + u32(field)
}

// Because every stored value passes this check, an object that exists links only to ones that do.
internal inline fn History.is_dangling(self, value: V) -> Bool {
  var is_dangling = false
  value.each_link(target => if not @has(target) { is_dangling = true })
  is_dangling
}

// Gives the present moment a bookmark.
pub fn History.mark(edit self) -> Bookmark fails Problem {
  spec before = old self
  spec now = before.present()

  claim if fails { identical(self, old self) }
  claim if now < max_count - 1 and before.has_serials_left() { succeeds } else { fails :full }

  // The bookmark is new, so one that was forgotten never comes to show some other moment.
  claim if succeeds {
    @has_issued_bookmark(result) and not before.has_issued_bookmark(result)
  }

  // The bookmark shows what the present did, and still does.
  claim if succeeds and before.is_sound() {
    @carries_on(before)
      and @present() == now + 1
      and @is_marked(now, result)
      and @shows_all_alike(now, before, now)
      and @shows_all_alike(now + 1, before, now)
  }

  if @fields.present() >= max_count - 1 { fail :full }  // The present needs a number too.
  if @next_serial == Int.max_value() { fail :full }     // A forged save can start this high.

  bookmark = Bookmark { serial: @next_serial }
  @next_serial += 1
  _ = @fields.seal()
  @slots.seal()
  bookmark
}

// Makes the present what it was at the bookmark. Later bookmarks stay valid, so this is both undo
// and redo, but changes that were made since the last call of `mark` are lost.
pub fn History.return_to(edit self, bookmark: Bookmark) fails Problem {
  spec before = old self
  spec now = before.present()

  claim if fails { identical(self, old self) }
  claim if before.is_sound() {
    if before.has_bookmark(bookmark) { succeeds } else { fails :no_such_bookmark }
  }

  // The present shows exactly what that moment does.
  claim if succeeds and before.is_sound() {
    @carries_on(before) and @present() == now and every moment in 0..now {
      if before.is_marked(moment, bookmark) { @shows_all_alike(now, before, moment) }
    }
  }

  version = @version_of(bookmark)
  @fields.restore(version)
  @slots.restore(version)
}

// Gives each of the object's fields the value that it has at the bookmark, as if you had set those
// that differ. The object has to exist both then and now, and so does all that it linked to then.
pub fn History.put_back(edit self, id: ObjectId, bookmark: Bookmark) fails Problem {
  spec before = old self
  spec now = before.present()

  claim if fails { identical(self, old self) }
  claim if before.is_sound() and not before.has_bookmark(bookmark) { fails :no_such_bookmark }
  claim if before.is_sound() {
    every moment in 0..now {
      if before.is_marked(moment, bookmark) {
        if not before.has_at(now, id) or not before.has_at(moment, id) {
          fails :no_such_object
        } else if any field: Int { before.would_dangle(moment, id, field) } {
          fails :dangling_link
        } else {
          succeeds
        }
      }
    }
  }

  // The object reads as it does at that moment. No other object changes, and no bookmark does.
  claim if succeeds and before.is_sound() {
    @carries_on(before)
      and @present() == now
      and (every other: ObjectId { other == id or @shows_alike(now, other, before, now) })
      and every moment in 0..now {
        if before.is_marked(moment, bookmark) { @shows_alike(now, id, before, moment) }
      }
  }

  version = @version_of(bookmark)
  cells = @slots.find(id.slot, id.generation) else fail :no_such_object
  if not @slots.has_at(id.slot, version) { fail :no_such_object }

  for cell in cells.start..cells.end {
    invariant if @is_sound() {
      every field in 0..cell - cells.start { not @would_dangle(version, id, field) }
    }

    value = @fields.get_at(cell, version)
    prove if @is_sound() {
      identical(@field_at(version, id, cell - cells.start), some(value))
    }

    if @is_dangling(value) { fail :dangling_link }
  }

  for cell in cells.start..cells.end {
    invariant if before.is_sound() {
      @fields.has_put_back(before.fields, cells.start, cell, version)
    }

    @fields.put_back(cell, version)
  }
}

fn History.version_of(self, bookmark: Bookmark) -> Version fails Problem {
  claim if fails { fails :no_such_bookmark } else if @is_sound() { @is_marked(result, bookmark) }
  claim if @is_sound() {
    every moment in 0..@present() {
      if @is_marked(moment, bookmark) { succeeds and result == moment }
    }
  }

  // A bookmark that was read from bytes can have any serial.
  fresh = i128(bookmark.serial) - @next_serial + @fields.present()
  if @kept_marks.size <= fresh < @fields.present() { return Version(fresh) }

  kept = @kept_marks.partition_point(mark => mark < bookmark)
  if @kept_marks.get(kept) != bookmark { fail :no_such_bookmark }
  Version(kept)
}

fn History.bookmark_of(self, version: Int) -> Bookmark {
  @kept_marks.get(version) else Bookmark { serial: @next_serial - @fields.present() + version }
}

// The bookmarks that can be returned to, oldest first.
pub fn History.bookmarks(self) -> List<Bookmark> {
  claim result.size == @present()
    and every moment, bookmark in result { @is_marked(moment, bookmark) }

  List.filled_by(@fields.present(), version => @bookmark_of(version))
}

// The number of overwritten values in the log.
pub fn History.log_size(self) -> Size { @fields.log_size() }

// Keeps the present and the listed moments, and forgets every other bookmark. The list may be in
// any order, and may have repeats. Each kept moment is left with just the objects that its root
// reaches.
pub fn History.collect(edit self, keep: [Bookmark]) fails Problem {
  spec before = old self

  claim if fails { identical(self, old self) }
  claim if before.is_sound() {
    if every bookmark in keep { before.has_bookmark(bookmark) } {
      succeeds
    } else {
      fails :no_such_bookmark
    }
  }

  // Just the listed bookmarks are left. Whatever they or the present still have is as it was.
  claim if succeeds and before.is_sound() and @was_traced_well {
    @is_sound()
      and @has_issued_all_of(before)
      and (every bookmark: Bookmark { @has_bookmark(bookmark) == keep.has(bookmark) })
      and @shows_part_of(@present(), before, before.present())
      and every moment in 0..@present() {
        every old_moment in 0..before.present() {
          if @serial_of(moment) == before.serial_of(old_moment) {
            @shows_part_of(moment, before, old_moment)
          }
        }
      }
  }

  // Between neighboring kept moments, at most one log entry is left for each field.
  claim if succeeds and before.is_sound() and @was_traced_well { @fields.has_one_entry_per_step() }

  kept = @versions_of(keep)
  @kept_marks = kept.map(version => @bookmark_of(version))
  @was_traced_well = @keep_versions(kept)

  // No sound journal has two entries for a cell between neighboring versions.
  proof if @fields.is_sound() { entries_are_apart(@fields) }
  prove if before.is_sound() and @was_traced_well {
    every moment, version in kept { @serial_of(moment) == before.serial_of(version) }
  }
}

// Returns them in order, with no repeats.
fn History.versions_of(self, bookmarks: [Bookmark]) -> List<Version> fails Problem {
  claim if @is_sound() {
    if every bookmark in bookmarks { @has_bookmark(bookmark) } {
      succeeds
    } else {
      fails :no_such_bookmark
    }
  }

  claim if succeeds and @is_sound() {
    (every at, version in result {
      version < @present() and every earlier in 0..at { result[earlier] < version }
    })
      and (every version in result {
        any bookmark in bookmarks { @is_marked(version, bookmark) }
      })
      and every bookmark in bookmarks {
        any version in result { @is_marked(version, bookmark) }
      }
  }

  var versions = bookmarks.map(bookmark => @version_of(bookmark))
  versions.sort()
  versions.dedup()
  versions
}
