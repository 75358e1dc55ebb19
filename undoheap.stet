// A heap of linked objects with undo, and a collector for its history.
//
// Each object has a fixed number of fields, whose values are of a type that you choose. `mark`
// gives the present moment a bookmark, and `return_to` brings such a moment back.

pub module

import ./internals/journal { Journal }

// Objects, fields and versions are all numbered in 32 bits, which keeps the log small.
const max_count = 0xffff_ffff

// Refers to an object. Use it only with the History that it came from.
pub type ObjectId { slot: u32 }
ObjectId is Equal

// Refers to a moment. Use it only with the History that it came from. Earlier ones sort first.
pub type Bookmark { serial: Int }
Bookmark is Ordered

// What a field can hold. It has to be a Key so that equal values are interchangeable, which lets
// the log merge them. That rules out floats and Maps, so store a float's bits and a Map's entries.
pub trait Linked: Owned + Copy + Key {
  // Calls visit with every ObjectId in the value. One that's left out doesn't keep its object
  // alive.
  each_link(self, visit: fn(ObjectId)) uses nothing
}

pub type Problem = no_such_object | no_such_field | dangling_link | no_such_bookmark | full

Problem is Shown {
  fn text(self) -> Text {
    match self {
      :no_such_object => "the object doesn't exist at this moment"
      :no_such_field => "the object has no field with that number"
      :dangling_link => "the value links to an object that doesn't exist at this moment"
      :no_such_bookmark => "the bookmark isn't one that this history has kept"
      :full => "a history can't hold more than {max_count} objects, fields or bookmarks"
    }
  }
}

// An object's fields are consecutive cells of `History.fields`.
type Slot { first_cell: u32, field_count: u32 }

pub type History<V: Linked> {
  slots: List<Slot>,
  fields: Journal<V>,
  // For each slot, whether its object has been created. Going back undoes that like any change.
  is_created: Journal<Bool>,
  // The bookmark of each sealed version.
  marks: List<Bookmark>,
  next_serial: Int,
}

// Starts a history whose only object is the root, with these fields.
pub fn History.new(take root_fields: List<V>) -> History<V> fails Problem {
  var history = History<V> {
    slots: [],
    fields: Journal.new(),
    is_created: Journal.new(),
    marks: [],
    next_serial: 0,
  }

  _ = history.create(root_fields)
  history
}

// The object that exists at every moment.
pub fn History.root(self) -> ObjectId { ObjectId { slot: 0 } }

// Whether the object exists at present.
pub fn History.has(self, id: ObjectId) -> Bool {
  id.slot < @slots.size and @is_created.get(id.slot)
}

// Makes an object with one field for each value.
pub fn History.create(edit self, take values: List<V>) -> ObjectId fails Problem {
  for value in values { @check_links(value) }
  if @slots.size >= max_count or values.size > max_count - @fields.cell_count() { fail :full }

  slot = u32(@slots.size)
  @slots.push(Slot { first_cell: u32(@fields.cell_count()), field_count: u32(values.size) })
  @is_created.add_cell(false, since: 0)
  @is_created.set(slot, true)
  for value in take values { @fields.add_cell(value, since: @fields.present()) }
  ObjectId { slot }
}

pub fn History.field_count(self, id: ObjectId) -> Size fails Problem {
  if not @has(id) { fail :no_such_object }
  @slots[id.slot].field_count
}

pub fn History.get(self, id: ObjectId, field: Int) -> read V fails Problem {
  @fields.get(@cell_of(id, field))
}

pub fn History.set(edit self, id: ObjectId, field: Int, take value: V) fails Problem {
  cell = @cell_of(id, field)
  @check_links(value)
  @fields.set(cell, value)
}

fn History.cell_of(self, id: ObjectId, field: Int) -> u32 fails Problem {
  if not 0 <= field < @field_count(id) { fail :no_such_field }
  @slots[id.slot].first_cell + u32(field)
}

// Because every stored value passes this check, an object that exists links only to ones that do.
fn History.check_links(self, value: V) fails Problem {
  var is_dangling = false
  value.each_link(target => if not @has(target) { is_dangling = true })
  if is_dangling { fail :dangling_link }
}

// Gives the present moment a bookmark.
pub fn History.mark(edit self) -> Bookmark fails Problem {
  if @marks.size >= max_count - 1 { fail :full }  // The present needs a number too.

  bookmark = Bookmark { serial: @next_serial }
  @next_serial += 1
  @marks.push(bookmark)
  _ = @fields.seal()
  _ = @is_created.seal()
  bookmark
}

// Makes the present what it was at the bookmark. Later bookmarks stay valid, so this is both undo
// and redo, but changes that were made since the last call of `mark` are lost.
pub fn History.return_to(edit self, bookmark: Bookmark) fails Problem {
  version = @version_of(bookmark)
  @fields.restore(version)
  @is_created.restore(version)
}

fn History.version_of(self, bookmark: Bookmark) -> u32 fails Problem {
  version = @marks.partition_point(mark => mark < bookmark)
  if version == @marks.size or @marks[version] != bookmark { fail :no_such_bookmark }
  u32(version)
}

// The bookmarks that can be returned to, oldest first.
pub fn History.bookmarks(self) -> List<Bookmark> { copy @marks }

// The number of objects that are stored, for the present or for any other moment.
pub fn History.object_count(self) -> Size { @slots.size }

// The number of overwritten values in the log.
pub fn History.log_size(self) -> Size { @fields.log_size() }
