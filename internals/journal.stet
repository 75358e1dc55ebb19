// An array of cells, with a log of the values that were overwritten in them.
//
// Writes go to the present version. Sealing it fixes its values, and starts the next version.

import ./versions { Version }

// `since` is the first version that held the value.
type Cell<T: Owned> { value: T, since: Version }
type Entry<T: Owned> { value: T, since: Version, cell: u32 }

// The log has one segment for each sealed version, which holds the values that this version was
// the last to have. So an entry's place in the log says where its span of versions ends.
pub type Journal<T: Owned + Copy + Key> {
  cells: List<Cell<T>>,
  log: List<Entry<T>>,
  segment_starts: List<Size>,
}

pub fn Journal.new() -> Journal<T> { Journal { cells: [], log: [], segment_starts: [] } }

pub fn Journal.present(self) -> Version { Version(@segment_starts.size) }
pub fn Journal.cell_count(self) -> Size { @cells.size }
pub fn Journal.log_size(self) -> Size { @log.size }
pub fn Journal.get(self, cell: u32) -> read T { @cells[cell].value }

// Adds a cell at the end, as if it had held the value from the given version on.
pub fn Journal.add_cell(edit self, take value: T, since: Version) {
  @cells.push(Cell { value, since })
}

// Only a value that a sealed version held is logged, so a segment has each cell at most once.
pub fn Journal.set(edit self, cell: u32, take value: T) {
  present = @present()
  Cell { value: overwritten, since } = replace(edit @cells[cell], Cell { value, since: present })
  if since < present { @log.push(Entry { value: overwritten, since, cell }) }
}

// Fixes the present values as a version that can be restored, and returns its number.
pub fn Journal.seal(edit self) -> Version {
  @drop_reverted_entries()
  version = @present()
  @segment_starts.push(@log.size)
  version
}

// A cell that's back at its last sealed value needs no entry. Without this, looking at an old
// version and coming back would log everything that differs between the two.
fn Journal.drop_reverted_entries(edit self) {
  var end = @segment_starts.last() else return
  for at in end..@log.size {
    edit cell = @cells[@log[at].cell]
    if cell.value == @log[at].value {
      cell.since = @log[at].since
    } else {
      @log.swap(end, at)
      end += 1
    }
  }

  @log.truncate(end)
}

// Writes a sealed version's values into the present. They're logged like any other writes, so the
// versions in between can still be restored.
pub fn Journal.restore(edit self, version: Version) {
  for at in @segment_starts[version]..@log.size {
    entry = @log[at]
    if entry.since <= version and entry.value != @cells[entry.cell].value {
      cell = entry.cell
      value = copy entry.value
      @set(cell, value)
    }
  }
}
