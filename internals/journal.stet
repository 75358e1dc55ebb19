// An array of cells, with a log of the values that were overwritten in them.
//
// Writes go to the present version. Sealing it fixes its values, and starts the next version.
// restoring.stet brings a sealed version back, and merging.stet drops those that aren't kept. Users
// know these three as marking, returning and collecting.

part indexes, merging, outline, proofs/journal, proofs/merging, proofs/shortcut
part restoring, saving/journal, shortcut

import ./coding { Reader, Writer }
import ./envelope { LoadProblem }
import ./landmarks { Landmarks }
import ./prefetching { batch_size, lookahead }
import ./versions { Span, Version, VersionSet, open_end }
import ./window { Window }

const no_entry = -1

// `since` is the first version that held the value, and `previous` is where in the log the same
// cell's value before it is. `owner` is the object that the cell is a field of.
type Cell<T: Owned> { value: T, since: Version, previous: Int, owner: u32 }
type Entry<T: Owned> { value: T, since: Version, previous: Int, cell: u32 }

// The cells from start up to, but not including, end.
pub data CellRange { start: u32, end: u32 }

// The log has one segment for each sealed version, which holds the values that this version was
// the last to have. So an entry's place in the log says where its span of versions ends.
pub type Journal<T: Owned + Copy + Key> {
  cells: List<Cell<T>> = [],
  log: List<Entry<T>> = [],
  segment_starts: List<Size> = [],
  indexes: Indexes = Indexes {},
  // A collection can leave a cell with no value in some versions, but only ones before this.
  gaps_end: Version = 0,
  // The version that was the present at the last collection.
  first_fresh: Version = 0,
  // The restores that are still to be carried out, in order. The present shows the last of them.
  postponed: List<Version> = [],
  // Restores since the last seal that never will be, because a later one undid all their writes.
  canceled: List<Version> = [],
  // The oldest version whose restore has been carried out since the last collection, if any has.
  // That may have written to objects which no later version has, so the next one has to check.
  earliest_restored: Version = open_end,
  // The largest sizes that the two lists have had since they last gave memory back.
  cells_peak: Size = 0,
  log_peak: Size = 0,
}

// What a cell holds in a sealed version. That's none before it was added, and in a gap.
pub spec fn Journal.value_at(self, cell: Int, version: Int) -> T? {
  if not 0 <= cell < @cells.size { return none }
  if @cells[cell].since <= version { return @cells[cell].value }
  at = @entry_of(cell, version)
  if at == no_entry { none } else { @log[at].value }
}

// What it holds at present.
pub spec fn Journal.shown(self, cell: Int) -> T? {
  @value_at(cell, @postponed.last() else @segment_starts.size)
}

pub spec fn Journal.sealed_count(self) -> Int { @segment_starts.size }
pub spec fn Journal.owner(self, cell: Int) -> Int { @cells.get(cell)?.owner else -1 }

// The present counts as the version after the last sealed one.
pub spec fn Journal.seen_at(self, cell: Int, version: Int) -> T? {
  if version < @sealed_count() { @value_at(cell, version) } else { @shown(cell) }
}

// The earlier journal's sealed versions are all as they were.
pub spec fn Journal.has_past_of(self, earlier: Journal<T>) -> Bool {
  every cell in 0..earlier.cells.size {
    @owner(cell) == earlier.owner(cell) and every version in 0..earlier.segment_starts.size {
      identical(@value_at(cell, version), earlier.value_at(cell, version))
    }
  }
}

// Whether a cell that had a value in the earlier journal's present still has that one.
pub spec fn Journal.still_shows(self, earlier: Journal<T>, cell: Int) -> Bool {
  earlier.shown(cell) is none or identical(@shown(cell), earlier.shown(cell))
}

// The cells from `start` up to `end` show a sealed version's values, and nothing else has changed.
pub spec fn Journal.has_put_back(
  self,
  earlier: Journal<T>,
  start: Int,
  end: Int,
  version: Int,
) -> Bool {
  @is_sound()
    and @cells.size == earlier.cells.size
    and @sealed_count() == earlier.sealed_count()
    and @has_past_of(earlier)
    and every cell in 0..@cells.size {
      if start <= cell < end {
        identical(@shown(cell), earlier.value_at(cell, version))
      } else {
        @still_shows(earlier, cell)
      }
    }
}

// Between one version and the next, the log has at most one entry for each cell.
pub spec fn Journal.has_one_entry_per_step(self) -> Bool {
  every at, entry in @log {
    every earlier in 0..at {
      if @log[earlier].cell == entry.cell {
        any start in @segment_starts { earlier < start <= at }
      }
    }
  }
}

pub fn Journal.new() -> Journal<T> {
  claim result.is_sound() and result.cell_count() == 0 and result.present() == 0

  Journal {}
}

pub fn Journal.present(self) -> Version { Version(@segment_starts.size) }
pub fn Journal.cell_count(self) -> Size { @cells.size }
pub fn Journal.owner_of(self, cell: u32) -> u32 { @cells[cell].owner }
pub fn Journal.prefetch(self, cell: u32) { @cells.prefetch(cell) }

// The present has no entries, so its segment is an empty one at the end of the log.
fn Journal.segment_start(self, version: Version) -> Size {
  if version == @present() { @log.size } else { @segment_starts[version] }
}

// The cell has to have a value in the version that was restored.
pub inline fn Journal.get(self, cell: u32) -> read T {
  claim if @is_sound() and @shown(cell) is some(value) { identical(result, value) }

  if @postponed.last() is some(version) { return @get_at(cell, version) }
  @cells[cell].value
}

// The cell has to have a value in this sealed version.
pub inline fn Journal.get_at(self, cell: u32, version: Version) -> read T {
  claim if @is_sound() and @value_at(cell, version) is some(value) { identical(result, value) }

  if version < @cells[cell].since { return @log[@entry_for(cell, version)].value }
  @cells[cell].value
}

// Most cells have only a few entries, and following this many is quicker than finding a landmark.
const short_walk = 12

// The cell's first entry since the version, which has its value there if it has one at all.
fn Journal.entry_for(self, cell: u32, version: Version) -> Size {
  spec wanted = @entry_of(cell, version)

  claim if @is_sound() and wanted != no_entry { result == wanted }
  claim if @is_sound() and @cells[cell].previous >= @start_of(version) {
    @is_first(result, @start_of(version)) and @log[result].cell == cell
  }

  start = @segment_starts[version]
  var at = @cells[cell].previous, step_count = 0
  while @log[at].previous >= start {
    invariant if @is_sound() and @cells[cell].previous >= start {
      start <= at < @log.size and @log[at].cell == cell
    }

    at = @log[at].previous
    step_count += 1
    if step_count == short_walk and @indexes.landmarks.first_from(cell, start) is some(landmark) {
      at = min(at, landmark)
    }
  }

  at
}

pub fn Journal.add_cells(edit self, take values: List<T>, owner: u32) {
  claim @has_added(old self, old values, owner)

  for value in take values { @add_cell(value, owner) }
}

spec fn Journal.has_added(self, earlier: Journal<T>, values: [T], owner: u32) -> Bool {
  first = earlier.cells.size
  @cells.size == first + values.size
    and @sealed_count() == earlier.sealed_count()
    and if earlier.is_sound() {
      @is_sound()
        and @has_past_of(earlier)
        and (every cell in 0..first { @still_shows(earlier, cell) })
        and every cell in first..@cells.size {
          @owner(cell) == owner and identical(@shown(cell), some(values[cell - first]))
        }
    }
}

pub fn Journal.add_cell(edit self, take value: T, owner: u32) {
  claim @owner(old @cells.size) == owner
  claim @cells.size == old @cells.size + 1 and @segment_starts.size == old @segment_starts.size
  claim if (old self).is_sound() {
    @is_sound()
      and @has_past_of(old self)
      and identical(@shown(old @cells.size), some(old value))
      and every cell in 0..old @cells.size { @still_shows(old self, cell) }
  }

  if not @postponed.is_empty() { @catch_up() }
  @cells.push(Cell { value, since: @present(), previous: no_entry, owner })
}

pub inline fn Journal.set(edit self, cell: u32, take value: T) {
  claim @cells.size == old @cells.size and @segment_starts.size == old @segment_starts.size
  claim if (old self).is_sound() {
    @is_sound()
      and @has_past_of(old self)
      and identical(@shown(cell), some(old value))
      and every other in 0..@cells.size { other == cell or @still_shows(old self, other) }
  }

  if not @postponed.is_empty() { @catch_up() }
  @write(cell, value)
}

// Gives the cell the value that it has in a sealed version, unless it shows that already.
pub fn Journal.put_back(edit self, cell: u32, version: Version) {
  claim @cells.size == old @cells.size and @segment_starts.size == old @segment_starts.size
  claim if (old self).is_sound() {
    @is_sound()
      and @has_past_of(old self)
      and (every other in 0..@cells.size { other == cell or @still_shows(old self, other) })
      and if (old self).shown(cell) is not none
          and (old self).value_at(cell, version) is some(value) {
            identical(@shown(cell), some(value))
          }
  }

  // Sampling takes time for all the other cells' entries too, so only a busy cell asks for it.
  if @is_busy_since(cell, version) { @index_for_reading() }
  value = @get_at(cell, version)
  if value != @get(cell) { @set(cell, copy value) }
}

// A cell's landmarks are about this many of its entries apart, so a shorter walk needs none.
const long_walk = 64

fn Journal.is_busy_since(self, cell: u32, version: Version) -> Bool {
  var at = @cells[cell].previous
  for _ in 0..long_walk {
    if at < @segment_starts[version] { return false }
    at = @log[at].previous
  }

  true
}

// Only a value that a sealed version held is logged, so a segment has each cell at most once.
fn Journal.write(edit self, cell: u32, take value: T) {
  claim if (old self).is_sound() { @is_sound() and @has_past_of(old self) }

  present = @present()
  edit written = @cells[cell]
  if written.since == present {
    written.value = value
    return
  }

  @log.push(Entry {
    value: replace(edit written.value, value),
    since: written.since,
    previous: written.previous,
    cell,
  })

  (written.since, written.previous) = (present, @log.size - 1)
}

// Fixes the present values as a version that can be restored, and returns its number.
pub fn Journal.seal(edit self) -> Version {
  claim result == old @segment_starts.size
    and @segment_starts.size == result + 1
    and @cells.size == old @cells.size
  claim if (old self).is_sound() {
    @is_sound() and @has_past_of(old self) and every cell in 0..@cells.size {
      @still_shows(old self, cell) and identical(@value_at(cell, result), @shown(cell))
    }
  }

  if not @postponed.is_empty() { @catch_up() }
  @canceled.clear()
  @drop_reverted_entries()
  version = @present()
  @segment_starts.push(@log.size)
  version
}

// A cell that's back at its last sealed value needs no entry. Without this, looking at an old
// version and coming back would log everything that differs between the two.
fn Journal.drop_reverted_entries(edit self) {
  claim @cells.size == old @cells.size and every cell in 0..@cells.size {
    identical(@cells[cell].value, old @cells[cell].value) and @owner(cell) == (old self).owner(cell)
  }

  claim if (old self).is_sound() { @is_sound() and @has_past_of(old self) }

  var end = @segment_starts.last() else return
  for at in end..@log.size {
    invariant if (old self).is_sound() { @is_closing_up(old self, end, at) }

    edit cell = @cells[@log[at].cell]
    if cell.value == @log[at].value {
      (cell.since, cell.previous) = (@log[at].since, @log[at].previous)
    } else {
      if end < at {
        cell.previous = end
        @log.swap(end, at)
      }

      end += 1
    }
  }

  @log_peak = max(@log_peak, @log.size)
  @log.truncate(end)
}
