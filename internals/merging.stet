// The journal's share of a collection. It reads only the window's part of the log, and the cells
// that have entries there.

part of journal

// A merge that's under way. The journal can't be used for anything else until `finish_merge`.
pub type Merge {
  pub readonly window: Window,
  // The cells that have entries in the window.
  pub readonly changed_cells: List<u32>,
  // Where those entries start.
  first_entry: Size,
  // For each of them, the new number of the version at which it ends, or `dropped`.
  ends: List<Version>,
}

const dropped: Version = 0

pub fn Journal.begin_merge(edit self, take window: Window) -> Merge {
  @catch_up()
  @canceled.sort()
  first_entry = @segment_start(window.start)
  @landmarks.truncate(first_entry, at => @log[at].cell)

  // The segments from one kept version up to the next become one. An entry there either covers
  // that version, as at most one for each cell can, or covers no kept version at all.
  var ends = List<Version>()
  ends.reserve_exact(@log.size - first_entry)
  for offset, version in window.kept {
    ends.grow_to(@segment_starts[version] - first_entry, Version(offset + window.start))
  }

  ends.grow_to(@log.size - first_entry, window.new_present())

  var changed_cells = List<u32>()
  for entry in @log[first_entry..] {
    if entry.previous < first_entry { changed_cells.push(entry.cell) }
  }

  Merge { window, changed_cells, first_entry, ends }
}

// The present has no entries, so its segment is an empty one at the end of the log.
fn Journal.segment_start(self, version: Version) -> Size {
  if version == @present() { @log.size } else { @segment_starts[version] }
}

// Visits the values that a cell has in the window's kept versions, or in the last version that the
// previous collection kept. They come newest first, each with the old number of its first version.
// The cell mustn't have been merged yet.
pub fn Journal.each_value(self, merge: Merge, cell: u32, visit: fn(T, Version)) {
  visit(@cells[cell].value, @cells[cell].since)
  var at = @cells[cell].previous
  while at >= merge.first_entry {
    entry = @log[at]
    is_kept = merge.window.renumber(entry.since) < merge.ends[at - merge.first_entry]
    if is_kept or (entry.since < @first_fresh and at >= @segment_starts[@first_fresh - 1]) {
      visit(entry.value, entry.since)
    }

    at = entry.previous
  }
}

// Drops each of the cell's values that no wanted version held, and joins equal values that then
// follow one another. Where a cell isn't wanted, restoring a version leaves it with one of its
// other values. If it has entries before the window, the value after those has to be wanted.
pub fn Journal.merge_cell(edit self, edit merge: Merge, cell: u32, wanted: VersionSet) {
  var start = merge.window.renumber(@cells[cell].since)

  // A canceled restore would have split the value at the present, and its older part may be
  // unwanted.
  present = merge.window.new_present()
  if not @canceled.is_empty()
      and not wanted.meets(Span { start, end: present })
      and @would_log(cell, @canceled) {
    start = present
  }

  @merge_values(edit merge, cell, start, versions => wanted.meets(versions))
}

// This leaves the cell linked to its last entry before the window, and `finish_merge` links the
// rest.
fn Journal.merge_values(
  edit self,
  edit merge: Merge,
  cell: u32,
  start: Version,
  is_wanted: fn(Span) -> Bool,
) {
  edit newest = @cells[cell]
  newest.since = start

  // The successor is the wanted value after the entry at hand. It's in the cell if it has no entry.
  var has_successor = is_wanted(Span { start, end: forever }), successor = no_entry
  while newest.previous >= merge.first_entry {
    at = newest.previous
    newest.previous = @log[at].previous
    since = merge.window.renumber(@log[at].since)
    edit end = merge.ends[at - merge.first_entry]
    if not is_wanted(Span { start: since, end }) {
      end = dropped
    } else if not has_successor {
      // The present value isn't wanted, so the last one that is can live in the cell.
      swap(edit newest.value, edit @log[at].value)
      (newest.since, end, has_successor) = (since, dropped, true)
    } else if successor == no_entry and newest.value == @log[at].value {
      (newest.since, end) = (since, dropped)
    } else if successor != no_entry and @log[successor].value == @log[at].value {
      (@log[successor].since, end) = (since, dropped)
    } else {
      (@log[at].since, successor) = (since, at)
    }
  }
}

// Merges the cells that haven't been, as wanted in every version, and closes the gaps in the log.
// Afterward the kept versions have their new numbers.
pub fn Journal.finish_merge(edit self, take merge: Merge) {
  for cell in merge.changed_cells.take() {
    if @cells[cell].previous < merge.first_entry { continue }
    start = merge.window.renumber(@cells[cell].since)
    @merge_values(edit merge, cell, start, versions => not versions.is_empty())
  }

  var size = merge.first_entry
  @segment_starts.truncate(merge.window.start)
  for offset, end in merge.ends {
    if end == dropped { continue }
    if end > @segment_starts.size { @segment_starts.grow_to(end, size) }
    at = merge.first_entry + offset
    @log[at].previous = replace(edit @cells[@log[at].cell].previous, size)
    @log.swap(size, at)
    size += 1
  }

  @log.truncate(size)
  @log.shrink_to_fit()
  @segment_starts.grow_to(merge.window.new_present(), size)
  @first_fresh = @present()
  @canceled.clear()
}

// The cells from start up to, but not including, end.
pub data CellRange { start: u32, end: u32 }

// Removes cells that have no entries, and closes the gaps. The ranges have to be in order. Each
// owner whose cells move is told the new number of its first one.
pub fn Journal.remove_cells(edit self, ranges: [CellRange], moved: fn(u32, u32)) {
  var size = ranges.first()?.start else return
  for index, range in ranges {
    next = ranges.get(index + 1)?.start else u32(@cells.size)
    for cell in range.end..next {
      owner = @cells[cell].owner
      if size == 0 or owner != @cells[size - 1].owner { moved(owner, size) }
      @move_cell(cell, size)
      size += 1
    }
  }

  @cells.truncate(size)
  @cells.shrink_to_fit()
}

fn Journal.move_cell(edit self, from: u32, to: u32) {
  var at = @cells[from].previous
  @cells.swap(from, to)
  if at != no_entry { @landmarks.move_cell(from, to) }
  while at != no_entry {
    @log[at].cell = to
    at = @log[at].previous
  }
}
