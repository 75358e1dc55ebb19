// A heap of linked objects with undo, and a collector for its history.
//
// Each object has a fixed number of fields, whose values are of a type that you choose. `mark`
// gives the present moment a bookmark, and `return_to` brings such a moment back. `collect` forgets
// all but the moments that you list, and frees whatever none of those can show.

pub module

part collecting

import ./internals/journal { CellRange, Journal, Merge, batch_size, lookahead }
import ./internals/links { LinkJoiner }
import ./internals/slots { Slots }
import ./internals/support { Findings, Support, lasts_throughout }
import ./internals/tracing { Link }
import ./internals/versions { Version }
import ./internals/window { Window }

// Objects, fields and versions are all numbered in 32 bits, which keeps the log small.
const max_count = 0xffff_ffff

// Refers to an object. Use it only with the History that it came from. It stays the same through
// collections, and once its object is freed it never refers to another.
pub type ObjectId { slot: u32, generation: u32 }
ObjectId is Equal

ObjectId is Shown {
  fn text(self) -> Text { "#{@slot}.{@generation}" }
}

// Refers to a moment. Use it only with the History that it came from. Earlier ones sort first.
pub type Bookmark { serial: Int }
Bookmark is Ordered

// What a field can hold. It has to be a Key so that equal values are interchangeable, which lets
// the log merge them. That rules out floats and Maps, so store a float's bits and a Map's entries.
pub trait Linked: Owned + Copy + Key {
  // Calls visit with every ObjectId in the value. One that's left out doesn't keep its object
  // alive.
  each_link(self, visit: fn(ObjectId)) uses nothing
}

pub type Problem = no_such_object | no_such_field | dangling_link | no_such_bookmark | full

Problem is Shown {
  fn text(self) -> Text {
    match self {
      :no_such_object => "the object doesn't exist at this moment"
      :no_such_field => "the object has no field with that number"
      :dangling_link => "the value links to an object that doesn't exist at this moment"
      :no_such_bookmark => "the bookmark isn't one that this history has kept"
      :full => "a history can't hold more than {max_count} objects, fields or bookmarks"
    }
  }
}

pub type History<V: Linked> {
  slots: Slots,
  // The number of objects that are stored, for the present or for any other moment.
  pub readonly object_count: Size,
  fields: Journal<V>,
  support: Support,
  // The bookmarks of the versions that the last collection kept. Those of later versions have
  // consecutive serials, up to the next one.
  kept_marks: List<Bookmark>,
  next_serial: Int,
}

// Starts a history whose only object is the root, with these fields.
pub fn History.new(take root_fields: List<V>) -> History<V> fails Problem {
  var history = History<V> {
    slots: Slots.new(),
    object_count: 0,
    fields: Journal.new(),
    support: Support.new(),
    kept_marks: [],
    next_serial: 0,
  }

  _ = history.create(root_fields)
  history
}

// The object that exists at every moment. A collection keeps what can be reached from it.
pub fn History.root(self) -> ObjectId { ObjectId { slot: 0, generation: 0 } }

// Whether the object exists at present.
pub fn History.has(self, id: ObjectId) -> Bool { @slots.find(id.slot, id.generation) is not none }

// Makes an object with one field for each value. Link to it before the next collection, or that
// will free it.
pub fn History.create(edit self, take values: List<V>) -> ObjectId fails Problem {
  claim if fails { identical(self, old self) }

  for value in values { @check_links(value) }
  if values.size > max_count - @fields.cell_count() { fail :full }

  slot = @slots.next_index()
  if slot >= max_count { fail :full }

  start = u32(@fields.cell_count())
  @slots.add(CellRange { start, end: start + u32(values.size) })
  @object_count += 1
  for value in take values { @fields.add_cell(value, owner: slot) }

  ObjectId { slot, generation: @slots.generation_of(slot) }
}

pub fn History.field_count(self, id: ObjectId) -> Size fails Problem {
  cells = @slots.find(id.slot, id.generation) else fail :no_such_object
  cells.end - cells.start
}

pub fn History.get(self, id: ObjectId, field: Int) -> read V fails Problem {
  cell = @cell_of(id, field)
  @fields.prefetch(cell)  // A `set` often follows, and needs all of the cell.
  @fields.get(cell)
}

pub fn History.set(edit self, id: ObjectId, field: Int, take value: V) fails Problem {
  claim if fails { identical(self, old self) }
  claim if succeeds { identical(@get(id, field), old value) }

  cell = @cell_of(id, field)
  @check_links(value)
  @fields.set(cell, value)
}

inline fn History.cell_of(self, id: ObjectId, field: Int) -> u32 fails Problem {
  cells = @slots.find(id.slot, id.generation) else fail :no_such_object
  if not 0 <= field < cells.end - cells.start { fail :no_such_field }
  cells.start + u32(field)
}

// Because every stored value passes this check, an object that exists links only to ones that do.
inline fn History.check_links(self, value: V) fails Problem {
  var is_dangling = false
  value.each_link(target => if not @has(target) { is_dangling = true })
  if is_dangling { fail :dangling_link }
}

// Gives the present moment a bookmark.
pub fn History.mark(edit self) -> Bookmark fails Problem {
  claim if fails { identical(self, old self) }

  if @fields.present() >= max_count - 1 { fail :full }  // The present needs a number too.

  bookmark = Bookmark { serial: @next_serial }
  @next_serial += 1
  _ = @fields.seal()
  @slots.seal()
  bookmark
}

// Makes the present what it was at the bookmark. Later bookmarks stay valid, so this is both undo
// and redo, but changes that were made since the last call of `mark` are lost.
pub fn History.return_to(edit self, bookmark: Bookmark) fails Problem {
  claim if fails { identical(self, old self) }

  version = @version_of(bookmark)
  @fields.restore(version)
  @slots.restore(version)
}

fn History.version_of(self, bookmark: Bookmark) -> Version fails Problem {
  fresh = bookmark.serial - @next_serial + @fields.present()
  if @kept_marks.size <= fresh < @fields.present() { return Version(fresh) }

  kept = @kept_marks.partition_point(mark => mark < bookmark)
  if @kept_marks.get(kept) != bookmark { fail :no_such_bookmark }
  Version(kept)
}

fn History.bookmark_of(self, version: Int) -> Bookmark {
  @kept_marks.get(version) else Bookmark { serial: @next_serial - @fields.present() + version }
}

// The bookmarks that can be returned to, oldest first.
pub fn History.bookmarks(self) -> List<Bookmark> {
  List.filled_by(@fields.present(), version => @bookmark_of(version))
}

// The number of overwritten values in the log.
pub fn History.log_size(self) -> Size { @fields.log_size() }

// Keeps the present and the listed moments, and forgets every other bookmark. The list may be in
// any order, and may have repeats. Each kept moment is left with just the objects that its root
// reaches.
pub fn History.collect(edit self, keep: [Bookmark]) fails Problem {
  claim if fails { identical(self, old self) }

  var kept = keep.map(bookmark => @version_of(bookmark))
  kept.sort()
  kept.dedup()

  @kept_marks = kept.map(version => @bookmark_of(version))
  @keep_versions(kept)
}
