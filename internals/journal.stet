// An array of cells, with a log of the values that were overwritten in them.
//
// Writes go to the present version. Sealing it fixes its values, and starts the next version.

import ./versions { Span, Version }

// `since` is the first version that held the value.
type Cell<T: Owned> { value: T, since: Version }
type Entry<T: Owned> { value: T, since: Version, cell: u32 }

// The log has one segment for each sealed version, which holds the values that this version was
// the last to have. So an entry's place in the log says where its span of versions ends.
pub type Journal<T: Owned + Copy + Key> {
  cells: List<Cell<T>>,
  log: List<Entry<T>>,
  segment_starts: List<Size>,
}

pub fn Journal.new() -> Journal<T> { Journal { cells: [], log: [], segment_starts: [] } }

pub fn Journal.present(self) -> Version { Version(@segment_starts.size) }
pub fn Journal.cell_count(self) -> Size { @cells.size }
pub fn Journal.log_size(self) -> Size { @log.size }
pub fn Journal.get(self, cell: u32) -> read T { @cells[cell].value }

// Adds a cell at the end, as if it had held the value from the given version on.
pub fn Journal.add_cell(edit self, take value: T, since: Version) {
  @cells.push(Cell { value, since })
}

// Only a value that a sealed version held is logged, so a segment has each cell at most once.
pub fn Journal.set(edit self, cell: u32, take value: T) {
  present = @present()
  Cell { value: overwritten, since } = replace(edit @cells[cell], Cell { value, since: present })
  if since < present { @log.push(Entry { value: overwritten, since, cell }) }
}

// Fixes the present values as a version that can be restored, and returns its number.
pub fn Journal.seal(edit self) -> Version {
  @drop_reverted_entries()
  version = @present()
  @segment_starts.push(@log.size)
  version
}

// A cell that's back at its last sealed value needs no entry. Without this, looking at an old
// version and coming back would log everything that differs between the two.
fn Journal.drop_reverted_entries(edit self) {
  var end = @segment_starts.last() else return
  for at in end..@log.size {
    edit cell = @cells[@log[at].cell]
    if cell.value == @log[at].value {
      cell.since = @log[at].since
    } else {
      @log.swap(end, at)
      end += 1
    }
  }

  @log.truncate(end)
}

// Writes a sealed version's values into the present. They're logged like any other writes, so the
// versions in between can still be restored.
pub fn Journal.restore(edit self, version: Version) {
  for at in @segment_starts[version]..@log.size {
    entry = @log[at]
    if entry.since <= version and entry.value != @cells[entry.cell].value {
      cell = entry.cell
      value = copy entry.value
      @set(cell, value)
    }
  }
}

// Forgets every sealed version that isn't listed, and the values that only those held. The list has
// to be increasing. Afterward each kept version's number is its position in the list.
pub fn Journal.keep_versions(edit self, kept: [Version]) {
  require every i in 1..kept.size { kept[i - 1] < kept[i] }

  // An old number maps to the first kept version at or after it, or else to the present.
  var renumbered = List<Version>()
  for position, version in kept { renumbered.grow_to(Int(version) + 1, Version(position)) }
  renumbered.grow_to(@segment_starts.size + 1, Version(kept.size))

  // The segments from one kept version up to the next become one. An entry there either covers
  // that version, as at most one for each cell can, or covers no kept version at all.
  var segment_starts = List<Size>(), end = 0
  for position, version in kept {
    segment_starts.push(end)
    next = kept.get(position + 1) else @present()
    for at in @segment_starts[version]..@segment_start(next) {
      if @log[at].since > version { continue }
      @log[at].since = renumbered[@log[at].since]
      @log.swap(end, at)
      end += 1
    }
  }

  @log.truncate(end)
  @segment_starts = segment_starts
  for edit cell in @cells { cell.since = renumbered[cell.since] }
}

// The present has no entries, so its segment is an empty one at the end of the log.
fn Journal.segment_start(self, version: Version) -> Size {
  if version == @present() { @log.size } else { @segment_starts[version] }
}

// Visits every value, present or overwritten, with its cell and the versions that held it.
pub fn Journal.each_value(self, visit: fn(u32, Span, T)) {
  for version in 0..@present() {
    for entry in @log[@segment_starts[version]..@segment_start(version + 1)] {
      visit(entry.cell, Span { start: entry.since, end: version + 1 }, entry.value)
    }
  }

  end = @present() + 1
  for at, cell in @cells { visit(u32(at), Span { start: cell.since, end }, cell.value) }
}

// While the log is read backward, each cell tracks where its next wanted value is. That's a
// position in the log, or one of these.
const nowhere = -1
const in_cell = -2

// Drops each value that isn't wanted in any of the versions that held it, and joins equal values
// that then follow one another. Where a cell isn't wanted, restoring a version leaves it with one
// of its other values. Cells that are left with no value are removed.
//
// Returns the new number of each cell that's left, followed by the new count of cells.
pub fn Journal.retain(edit self, is_wanted: fn(u32, Span) -> Bool) -> List<u32> {
  present = @present()
  var successors = List.filled_by(@cells.size, cell => {
    versions = Span { start: @cells[cell].since, end: present + 1 }
    if is_wanted(u32(cell), versions) { in_cell } else { nowhere }
  })

  // The entries that stay gather at the end of the log, from `first_kept` on.
  var first_kept = @log.size, segment_end = @log.size
  for version in reverse 0..present {
    for at in reverse @segment_starts[version]..segment_end {
      cell = @log[at].cell
      if not is_wanted(cell, Span { start: @log[at].since, end: version + 1 }) { continue }
      if @absorb_entry(at, edit successors[cell]) { continue }
      first_kept -= 1
      @log.swap(first_kept, at)
      successors[cell] = first_kept
    }

    segment_end = replace(edit @segment_starts[version], first_kept)
  }

  @log.remove_range(0, first_kept)
  @log.shrink_to_fit()
  for edit start in @segment_starts { start -= first_kept }
  @retain_cells(cell => successors[cell] != nowhere)
}

// Lets the successor stand in for a log entry if it can, and returns whether it did.
fn Journal.absorb_entry(edit self, at: Size, edit successor: Int) -> Bool {
  since = @log[at].since
  edit cell = @cells[@log[at].cell]
  if successor == nowhere {
    // The present value isn't wanted, so the last one that is can live in the cell.
    swap(edit cell.value, edit @log[at].value)
    cell.since = since
    successor = in_cell
  } else if successor == in_cell {
    if cell.value != @log[at].value { return false }
    cell.since = since
  } else {
    if @log[successor].value != @log[at].value { return false }
    @log[successor].since = since
  }

  true
}

// Closes the gaps that removed cells leave. No log entry may refer to one of those.
fn Journal.retain_cells(edit self, is_kept: fn(Size) -> Bool) -> List<u32> {
  var renumbered = List<u32>(), end: u32 = 0
  renumbered.reserve_exact(@cells.size + 1)
  for cell in 0..@cells.size {
    renumbered.push(end)
    if is_kept(cell) {
      @cells.swap(end, cell)
      end += 1
    }
  }

  renumbered.push(end)
  @cells.truncate(end)
  @cells.shrink_to_fit()
  for edit entry in @log { entry.cell = renumbered[entry.cell] }
  renumbered
}
