// An array of cells, with a log of the values that were overwritten in them.
//
// Writes go to the present version. Sealing it fixes its values, and starts the next version.
//
// Restoring a version counts as writing its values, but that work waits for the next write or seal.
// Until then, reads look in the log. So a visit to the past costs only what's read there.

import ./landmarks { Landmarks }
import ./versions { Span, Version }

const no_entry = -1

// `since` is the first version that held the value, and `previous` is where in the log the same
// cell's value before it is.
type Cell<T: Owned> { value: T, since: Version, previous: Int }
type Entry<T: Owned> { value: T, since: Version, previous: Int, cell: u32 }

// The log has one segment for each sealed version, which holds the values that this version was
// the last to have. So an entry's place in the log says where its span of versions ends.
pub type Journal<T: Owned + Copy + Key> {
  cells: List<Cell<T>> = [],
  log: List<Entry<T>> = [],
  segment_starts: List<Size> = [],
  landmarks: Landmarks = Landmarks.new(),
  // A collection can leave a cell with no value in some versions, but only ones before this.
  first_fresh: Version = 0,
  // The restores that are still to be carried out, in order. The present shows the last of them.
  postponed: List<Version> = [],
  // Restores since the last seal that never will be, because a later one undid all their writes.
  canceled: List<Version> = [],
}

pub fn Journal.new() -> Journal<T> { Journal {} }

pub fn Journal.present(self) -> Version { Version(@segment_starts.size) }
pub fn Journal.cell_count(self) -> Size { @cells.size }

// The cell has to have a value in the version that was restored.
pub fn Journal.get(self, cell: u32) -> read T {
  if @postponed.last() is some(version) and version < @cells[cell].since {
    return @log[@entry_for(cell, version)].value
  }

  @cells[cell].value
}

// Most cells have only a few entries, and following this many is quicker than finding a landmark.
const short_walk = 12

fn Journal.entry_for(self, cell: u32, version: Version) -> Size {
  var at = @cells[cell].previous, step_count = 0
  while @log[at].since > version {
    at = @log[at].previous
    step_count += 1
    if step_count == short_walk
        and @landmarks.first_from(cell, @segment_starts[version]) is some(landmark) {
      at = min(at, landmark)
    }
  }

  at
}

// Adds a cell at the end, as if it had held the value from the given version on.
pub fn Journal.add_cell(edit self, take value: T, since: Version) {
  if not @postponed.is_empty() { @catch_up() }
  @cells.push(Cell { value, since, previous: no_entry })
}

pub fn Journal.set(edit self, cell: u32, take value: T) {
  if not @postponed.is_empty() { @catch_up() }
  @write(cell, value)
}

// Only a value that a sealed version held is logged, so a segment has each cell at most once.
fn Journal.write(edit self, cell: u32, take value: T) {
  present = @present()
  edit written = @cells[cell]
  if written.since == present {
    written.value = value
    return
  }

  Cell { value: overwritten, since, previous } =
    replace(edit written, Cell { value, since: present, previous: @log.size })
  @log.push(Entry { value: overwritten, since, previous, cell })
}

// Fixes the present values as a version that can be restored, and returns its number.
pub fn Journal.seal(edit self) -> Version {
  if not @postponed.is_empty() { @catch_up() }
  @canceled.clear()
  @drop_reverted_entries()
  version = @present()
  @segment_starts.push(@log.size)
  version
}

// A cell that's back at its last sealed value needs no entry. Without this, looking at an old
// version and coming back would log everything that differs between the two.
fn Journal.drop_reverted_entries(edit self) {
  var end = @segment_starts.last() else return
  for at in end..@log.size {
    edit cell = @cells[@log[at].cell]
    if cell.value == @log[at].value {
      (cell.since, cell.previous) = (@log[at].since, @log[at].previous)
    } else {
      if end < at {
        cell.previous = end
        @log.swap(end, at)
      }

      end += 1
    }
  }

  @log.truncate(end)
}

// Gives the present a sealed version's values. They're logged like any other writes, so the
// versions in between can still be restored.
pub fn Journal.restore(edit self, version: Version) {
  // A fresh version has a value for every cell that an earlier one has.
  if version >= @first_fresh {
    while @postponed.last() is some(earlier) and earlier <= version {
      add_version(edit @canceled, earlier, @present())
      @postponed.pop()
    }
  }

  add_version(edit @postponed, version, @present())

  // Sealing can still move the entries of the last segment.
  @landmarks.extend_to(@segment_starts[@present() - 1], at => @log[at].cell)
}

// Only a version's last place in the list matters, so endless browsing needn't fill the memory.
fn add_version(edit versions: List<Version>, version: Version, version_count: Size) {
  versions.push(version)
  if versions.size > 2 * version_count {
    versions = Set.of(versions.reversed()).keys()
    versions.reverse()
  }
}

// Carries out the postponed restores.
fn Journal.catch_up(edit self) {
  for turn in 0..@postponed.size {
    version = @postponed[turn]
    for at in @segment_starts[version]..@log.size {
      entry = @log[at]
      if entry.since <= version and entry.value != @cells[entry.cell].value {
        cell = entry.cell
        value = copy entry.value
        @write(cell, value)
      }
    }
  }

  @postponed.clear()
}

// The number of entries that there would be if each restore had been carried out at once.
pub fn Journal.log_size(self) -> Size {
  versions = (@postponed + @canceled).sorted()
  earliest = versions.first() else return @log.size
  var size = @log.size
  for at in @segment_starts[earliest]..@log.size {
    cell = @log[at].cell
    if @cells[cell].previous == at and @would_log(cell, versions) { size += 1 }
  }

  size
}

// Whether restoring these versions, which have to be sorted, would add an entry for the cell.
fn Journal.would_log(self, cell: u32, versions: [Version]) -> Bool {
  if @cells[cell].since == @present() { return false }
  var at = @cells[cell].previous
  while at >= @segment_starts[versions[0]] {
    entry = @log[at]
    if versions.get(versions.partition_point(version => version < entry.since)) is some(version)
        and @segment_starts[version] <= at
        and entry.value != @cells[cell].value {
      return true
    }

    at = entry.previous
  }

  false
}

// Forgets every sealed version that isn't listed, and the values that only those held. The list has
// to be increasing. Afterward each kept version's number is its position in the list.
pub fn Journal.keep_versions(edit self, kept: [Version]) {
  require every i in 1..kept.size { kept[i - 1] < kept[i] }

  @catch_up()
  canceled = @canceled.take().sorted()
  if not canceled.is_empty() {
    for cell in 0..u32(@cells.size) {
      if @would_log(cell, canceled) { @write(cell, copy @cells[cell].value) }
    }
  }

  @landmarks = Landmarks.new()
  @first_fresh = Version(kept.size)

  // An old number maps to the first kept version at or after it, or else to the present.
  var renumbered = List<Version>()
  for position, version in kept { renumbered.grow_to(Int(version) + 1, Version(position)) }
  renumbered.grow_to(@segment_starts.size + 1, Version(kept.size))

  // The segments from one kept version up to the next become one. An entry there either covers
  // that version, as at most one for each cell can, or covers no kept version at all.
  var segment_starts = List<Size>(), end = 0
  for position, version in kept {
    segment_starts.push(end)
    next = kept.get(position + 1) else @present()
    for at in @segment_starts[version]..@segment_start(next) {
      if @log[at].since > version { continue }
      @log[at].since = renumbered[@log[at].since]
      @log.swap(end, at)
      end += 1
    }
  }

  @log.truncate(end)
  @segment_starts = segment_starts
  for edit cell in @cells { cell.since = renumbered[cell.since] }
  @relink()
}

fn Journal.relink(edit self) {
  for edit cell in @cells { cell.previous = no_entry }
  for at, edit entry in @log {
    entry.previous = replace(edit @cells[entry.cell].previous, at)
  }
}

// The present has no entries, so its segment is an empty one at the end of the log.
fn Journal.segment_start(self, version: Version) -> Size {
  if version == @present() { @log.size } else { @segment_starts[version] }
}

// Visits every value, present or overwritten, with its cell and the versions that held it.
pub fn Journal.each_value(self, visit: fn(u32, Span, T)) {
  for version in 0..@present() {
    for entry in @log[@segment_starts[version]..@segment_start(version + 1)] {
      visit(entry.cell, Span { start: entry.since, end: version + 1 }, entry.value)
    }
  }

  end = @present() + 1
  for at, cell in @cells { visit(u32(at), Span { start: cell.since, end }, cell.value) }
}

// While the log is read backward, each cell tracks where its next wanted value is. That's a
// position in the log, or one of these.
const nowhere = -1
const in_cell = -2

// Drops each value that isn't wanted in any of the versions that held it, and joins equal values
// that then follow one another. Where a cell isn't wanted, restoring a version leaves it with one
// of its other values. Cells that are left with no value are removed.
//
// Returns the new number of each cell that's left, followed by the new count of cells.
pub fn Journal.retain(edit self, is_wanted: fn(u32, Span) -> Bool) -> List<u32> {
  present = @present()
  var successors = List.filled_by(@cells.size, cell => {
    versions = Span { start: @cells[cell].since, end: present + 1 }
    if is_wanted(u32(cell), versions) { in_cell } else { nowhere }
  })

  // The entries that stay gather at the end of the log, from `first_kept` on.
  var first_kept = @log.size, segment_end = @log.size
  for version in reverse 0..present {
    for at in reverse @segment_starts[version]..segment_end {
      cell = @log[at].cell
      if not is_wanted(cell, Span { start: @log[at].since, end: version + 1 }) { continue }
      if @absorb_entry(at, edit successors[cell]) { continue }
      first_kept -= 1
      @log.swap(first_kept, at)
      successors[cell] = first_kept
    }

    segment_end = replace(edit @segment_starts[version], first_kept)
  }

  @log.remove_range(0, first_kept)
  @log.shrink_to_fit()
  for edit start in @segment_starts { start -= first_kept }
  @retain_cells(cell => successors[cell] != nowhere)
}

// Lets the successor stand in for a log entry if it can, and returns whether it did.
fn Journal.absorb_entry(edit self, at: Size, edit successor: Int) -> Bool {
  since = @log[at].since
  edit cell = @cells[@log[at].cell]
  if successor == nowhere {
    // The present value isn't wanted, so the last one that is can live in the cell.
    swap(edit cell.value, edit @log[at].value)
    cell.since = since
    successor = in_cell
  } else if successor == in_cell {
    if cell.value != @log[at].value { return false }
    cell.since = since
  } else {
    if @log[successor].value != @log[at].value { return false }
    @log[successor].since = since
  }

  true
}

// Closes the gaps that removed cells leave. No log entry may refer to one of those.
fn Journal.retain_cells(edit self, is_kept: fn(Size) -> Bool) -> List<u32> {
  var renumbered = List<u32>(), end: u32 = 0
  renumbered.reserve_exact(@cells.size + 1)
  for cell in 0..@cells.size {
    renumbered.push(end)
    if is_kept(cell) {
      @cells.swap(end, cell)
      end += 1
    }
  }

  renumbered.push(end)
  @cells.truncate(end)
  @cells.shrink_to_fit()
  for edit entry in @log { entry.cell = renumbered[entry.cell] }
  @relink()
  renumbered
}
