// A heap of linked objects with undo, and a collector for its history.
//
// Each object has a fixed number of fields, whose values are of a type that you choose. `mark`
// gives the present moment a bookmark, and `return_to` brings such a moment back. `collect` forgets
// all but the moments that you list, and frees whatever none of those can show.

pub module

import ./internals/journal { Journal }
import ./internals/tracing { Link, trace_versions }
import ./internals/versions { Span, Version, VersionSet }

// Objects, fields and versions are all numbered in 32 bits, which keeps the log small.
const max_count = 0xffff_ffff

// A slot that reaches this generation is never used again, since starting over would revive its
// old ids.
const last_generation: u32 = 0xffff_ffff

// Refers to an object. Use it only with the History that it came from. It stays the same through
// collections, and once its object is freed it never refers to another.
pub type ObjectId { slot: u32, generation: u32 }
ObjectId is Equal

ObjectId is Shown {
  fn text(self) -> Text { "#{@slot}.{@generation}" }
}

// Refers to a moment. Use it only with the History that it came from. Earlier ones sort first.
pub type Bookmark { serial: Int }
Bookmark is Ordered

// What a field can hold. It has to be a Key so that equal values are interchangeable, which lets
// the log merge them. That rules out floats and Maps, so store a float's bits and a Map's entries.
pub trait Linked: Owned + Copy + Key {
  // Calls visit with every ObjectId in the value. One that's left out doesn't keep its object
  // alive.
  each_link(self, visit: fn(ObjectId)) uses nothing
}

pub type Problem = no_such_object | no_such_field | dangling_link | no_such_bookmark | full

Problem is Shown {
  fn text(self) -> Text {
    match self {
      :no_such_object => "the object doesn't exist at this moment"
      :no_such_field => "the object has no field with that number"
      :dangling_link => "the value links to an object that doesn't exist at this moment"
      :no_such_bookmark => "the bookmark isn't one that this history has kept"
      :full => "a history can't hold more than {max_count} objects, fields or bookmarks"
    }
  }
}

// An object's fields are consecutive cells of `History.fields`.
type Slot {
  first_cell: u32,
  field_count: u32,
  // The number of objects that have been freed from this slot.
  generation: u32,
  // The versions in which the last collection found the object reachable. That's all of them for an
  // object that was created since, and none for a vacant slot.
  reachable_in: VersionSet,
}

// A collection drops an object's values from the versions that can't reach it, so the object has to
// be absent from those, and from every later moment that's built on one of them. A moment's
// `origin` is the version of the last collection that it's built on.
type Mark { bookmark: Bookmark, origin: Version }

pub type History<V: Linked> {
  slots: List<Slot>,
  vacant_slots: List<u32>,
  // The number of objects that are stored, for the present or for any other moment.
  pub readonly object_count: Size,
  fields: Journal<V>,
  // For each slot, whether its object has been created. Going back undoes that like any change.
  is_created: Journal<Bool>,
  // One for each sealed version.
  marks: List<Mark>,
  present_origin: Version,
  next_serial: Int,
}

// Starts a history whose only object is the root, with these fields.
pub fn History.new(take root_fields: List<V>) -> History<V> fails Problem {
  var history = History<V> {
    slots: [],
    vacant_slots: [],
    object_count: 0,
    fields: Journal.new(),
    is_created: Journal.new(),
    marks: [],
    present_origin: 0,
    next_serial: 0,
  }

  _ = history.create(root_fields)
  history
}

// The object that exists at every moment. A collection keeps what can be reached from it.
pub fn History.root(self) -> ObjectId { ObjectId { slot: 0, generation: 0 } }

// Whether the object exists at present.
pub fn History.has(self, id: ObjectId) -> Bool {
  slot = @slots.get(id.slot) else return false
  slot.generation == id.generation
    and @is_created.get(id.slot)
    and slot.reachable_in.has(@present_origin)
}

// Makes an object with one field for each value. Link to it before the next collection, or that
// will free it.
pub fn History.create(edit self, take values: List<V>) -> ObjectId fails Problem {
  tested claim if fails { identical(self, old self) }

  for value in values { @check_links(value) }
  if values.size > max_count - @fields.cell_count() { fail :full }

  index = @vacant_slots.pop() else @add_slot()
  generation = @slots[index].generation
  @slots[index] = Slot {
    first_cell: u32(@fields.cell_count()),
    field_count: u32(values.size),
    generation,
    reachable_in: VersionSet.of(Span { start: 0, end: max_count }),
  }

  @is_created.set(index, true)
  @object_count += 1
  for value in take values { @fields.add_cell(value, since: @fields.present()) }
  ObjectId { slot: index, generation }
}

fn History.add_slot(edit self) -> u32 fails Problem {
  if @slots.size >= max_count { fail :full }
  @slots.push(Slot { first_cell: 0, field_count: 0, generation: 0, reachable_in: :empty })
  @is_created.add_cell(false, since: 0)
  u32(@slots.size - 1)
}

pub fn History.field_count(self, id: ObjectId) -> Size fails Problem {
  if not @has(id) { fail :no_such_object }
  @slots[id.slot].field_count
}

pub fn History.get(self, id: ObjectId, field: Int) -> read V fails Problem {
  @fields.get(@cell_of(id, field))
}

pub fn History.set(edit self, id: ObjectId, field: Int, take value: V) fails Problem {
  tested claim if fails { identical(self, old self) }
  tested claim if succeeds { identical(@get(id, field), old value) }

  cell = @cell_of(id, field)
  @check_links(value)
  @fields.set(cell, value)
}

fn History.cell_of(self, id: ObjectId, field: Int) -> u32 fails Problem {
  if not 0 <= field < @field_count(id) { fail :no_such_field }
  @slots[id.slot].first_cell + u32(field)
}

// Because every stored value passes this check, an object that exists links only to ones that do.
fn History.check_links(self, value: V) fails Problem {
  var is_dangling = false
  value.each_link(target => if not @has(target) { is_dangling = true })
  if is_dangling { fail :dangling_link }
}

// Gives the present moment a bookmark.
pub fn History.mark(edit self) -> Bookmark fails Problem {
  tested claim if fails { identical(self, old self) }

  if @marks.size >= max_count - 1 { fail :full }  // The present needs a number too.

  bookmark = Bookmark { serial: @next_serial }
  @next_serial += 1
  @marks.push(Mark { bookmark, origin: @present_origin })
  _ = @fields.seal()
  _ = @is_created.seal()
  bookmark
}

// Makes the present what it was at the bookmark. Later bookmarks stay valid, so this is both undo
// and redo, but changes that were made since the last call of `mark` are lost.
pub fn History.return_to(edit self, bookmark: Bookmark) fails Problem {
  tested claim if fails { identical(self, old self) }

  version = @version_of(bookmark)
  @fields.restore(version)
  @is_created.restore(version)
  @present_origin = @marks[version].origin
}

fn History.version_of(self, bookmark: Bookmark) -> Version fails Problem {
  version = @marks.partition_point(mark => mark.bookmark < bookmark)
  if version == @marks.size or @marks[version].bookmark != bookmark { fail :no_such_bookmark }
  Version(version)
}

// The bookmarks that can be returned to, oldest first.
pub fn History.bookmarks(self) -> List<Bookmark> { @marks.map(mark => mark.bookmark) }

// The number of overwritten values in the log.
pub fn History.log_size(self) -> Size { @fields.log_size() }

// Keeps the present and the listed moments, and forgets every other bookmark. The list may be in
// any order, and may have repeats. Each kept moment is left with just the objects that its root
// reaches.
pub fn History.collect(edit self, keep: [Bookmark]) fails Problem {
  tested claim if fails { identical(self, old self) }

  var kept = keep.map(bookmark => @version_of(bookmark))
  kept.sort()
  kept.dedup()

  // Merging first means that links which no kept moment had never reach the trace.
  @fields.keep_versions(kept)
  @marks = List.filled_by(kept.size, version => {
    Mark { bookmark: @marks[kept[version]].bookmark, origin: Version(version) }
  })

  @present_origin = @fields.present()

  owners = @cell_owners()
  all_versions = Span { start: 0, end: @fields.present() + 1 }
  traced = trace_versions(@slots.size, @links(owners), all_versions)
  new_cells = @fields.retain((cell, versions) => traced.reachable_in[owners[cell]].meets(versions))
  @sweep(take traced.reachable_in, new_cells)
}

// For each cell, the slot of the object that it's a field of.
fn History.cell_owners(self) -> List<u32> {
  var owners = List.filled(@fields.cell_count(), u32(0))
  for index, slot in @slots {
    owners[slot.first_cell..slot.first_cell + slot.field_count].fill(u32(index))
  }

  owners
}

// Every link in a present or logged value.
fn History.links(self, owners: [u32]) -> List<Link> {
  var links = List<Link>()
  @fields.each_value((cell, versions, value) => {
    value.each_link(target => {
      links.push(Link { source: owners[cell], target: target.slot, versions })
    })
  })

  links
}

// Frees the objects that no version reaches, and tells the others where their cells have moved.
fn History.sweep(edit self, take reachable_in: List<VersionSet>, new_cells: [u32]) {
  // From here on it's `reachable_in` that says at which kept moments a survivor exists.
  @is_created = Journal.new()
  for _ in @marks { _ = @is_created.seal() }

  for index, versions in take reachable_in {
    edit slot = @slots[index]
    survives = versions is not :empty
    if survives {
      slot.first_cell = new_cells[slot.first_cell]
    } else if slot.reachable_in is not :empty {
      (slot.first_cell, slot.field_count) = (0, 0)
      slot.generation += 1
      if slot.generation < last_generation { @vacant_slots.push(u32(index)) }
      @object_count -= 1
    }

    slot.reachable_in = versions
    @is_created.add_cell(survives, since: 0)
  }
}
