// What holds during a merge, and lemmas about it.

part of journal

spec fn Journal.is_ready_for(self, window: Window) -> Bool {
  @is_sound()
    and @postponed.is_empty()
    and window.old_present() == @sealed_count()
    and @has_landmarks_before(@start_of(window.start))
    and @has_outline_before(@start_of(window.start))
    and @indexes.shortcut is none
}

spec fn Journal.has_indexes_of(self, other: Journal<T>) -> Bool {
  identical(@indexes.landmarks, other.indexes.landmarks)
    and @indexes.outline == other.indexes.outline
    and @indexes.shortcut is none
}

spec fn Merge.is_sound(self) -> Bool {
  @original.is_ready_for(@window)
    and @window.old_present() < open_end
    and @first_entry == @original.start_of(@window.start)
    and @ends.size == @original.log.size - @first_entry
}

// The kept versions, the present and the versions before the window have lost no value.
spec fn Journal.has_kept_values_of(self, earlier: Journal<T>, window: Window) -> Bool {
  @cells.size == earlier.cells.size and every cell in 0..@cells.size {
    @owner(cell) == earlier.owner(cell) and every number in 0..=window.kept_count() {
      was = earlier.seen_at(cell, window.old_number(number))
      was is none or identical(@seen_at(cell, window.old_number(number)), was)
    }
  }
}

// Whether this is the new number of the first kept version after the entry's segment.
spec fn Journal.is_new_end(self, window: Window, at: Int, end: Int) -> Bool {
  0 <= end <= window.kept_count() and every number in 0..=window.kept_count() {
    (number < end) == (@start_of(window.old_number(number)) <= at)
  }
}

spec fn Journal.is_between(self, window: Window, at: Int, end: Int) -> Bool {
  window.start <= end <= window.kept_count()
    and at < @start_of(window.old_number(end))
    and (end == window.start or @start_of(window.old_number(end - 1)) <= at)
}

// Some entries before `at` are being moved down to before `size`, in their order. `sources` says
// where each was. Those from `at` on, and those before `first`, are still in place.
spec fn is_closed_up<T: Owned>(
  log: [Entry<T>],
  before: [Entry<T>],
  sources: [Int],
  first: Int,
  at: Int,
) -> Bool {
  0 <= first <= sources.size <= at <= log.size == before.size
    and (every other in at..log.size { identical(log[other], before[other]) })
    and are_taken_from(log, before, sources, first, at)
}

spec fn are_taken_from<T: Owned>(
  log: [Entry<T>],
  before: [Entry<T>],
  sources: [Int],
  first: Int,
  at: Int,
) -> Bool {
  0 <= first <= sources.size <= log.size and at <= before.size and every place, source in sources {
    place <= source < at
      and (place >= first or (source == place and log[place].previous == before[place].previous))
      and identical(log[place].value, before[source].value)
      and log[place].since == before[source].since
      and log[place].cell == before[source].cell
      and every earlier in 0..place { sources[earlier] < source }
  }
}

// The entries before `size` are linked again, and so is each cell whose oldest entry has come up.
spec fn Journal.is_relinked(self, before: Journal<T>, first: Int, size: Int, at: Int) -> Bool {
  @cells.size == before.cells.size
    and 0 <= first <= at <= before.log.size
    and are_linked(@log, size)
    and every number, cell in @cells {
      if cell.previous < at {
        is_last(@log, size, number, cell.previous)
      } else {
        cell.previous == before.cells[number].previous
          and every passed in first..at { before.log[passed].cell != number }
      }
    }
}

// Partway through `thin`, which has given the first `version_count` segments their new starts.
spec fn Journal.is_thinning(
  self,
  before: Journal<T>,
  window: Window,
  sources: [Int],
  version_count: Int,
  at: Int,
) -> Bool {
  first = before.start_of(window.start)
  is_closed_up(@log, before.log, sources, first, at)
    and @is_relinked(before, first, sources.size, at)
    and (every number, cell in @cells {
      was = before.cells[number]
      identical(cell.value, was.value)
        and cell.since == was.since
        and cell.owner == was.owner
        and if cell.previous < at {
          cell.previous >= first or every passed in first..at { before.log[passed].cell != number }
        }
    })
    and @segment_starts.size == before.segment_starts.size
    and (every version, start in @segment_starts {
      if version <= window.start or version >= version_count {
        start == before.segment_starts[version]
      }
    })
    and (every version, start in @segment_starts {
      if version < version_count {
        start <= sources.size and every place, source in sources {
          (start <= place) == (before.segment_starts[version] <= source)
        }
      }
    })
    and every passed in 0..at {
      if before.is_needed(window, passed) { sources.has(passed) }
    }
}

spec fn Journal.is_needed(self, window: Window, at: Int) -> Bool {
  at < @start_of(window.start)
    or (at < @log.size and any version in window.kept { @covers(at, @log[at].cell, version) })
}

// At most one entry covers a version.
proof fn entry_gives_value<T: Owned + Copy + Key>(
  journal: Journal<T>,
  at: Int,
  cell: Int,
  version: Int,
) {
  require journal.has_ordered_segments()
    and journal.has_whole_chains()
    and journal.has_separate_spans()
  require journal.covers(at, cell, version)
  claim identical(journal.value_at(cell, version), some(journal.log[at].value))
}

proof fn thinning_is_sound<T: Owned + Copy + Key>(
  after: Journal<T>,
  before: Journal<T>,
  window: Window,
  sources: [Int],
) {
  require before.is_ready_for(window)
    and after.is_thinning(before, window, sources, before.sealed_count(), before.log.size)
  require after.postponed.is_empty() and after.has_indexes_of(before)

  spec thinned = Journal { ..after, log: after.log[..sources.size] }
  claim thinned.is_ready_for(window) and thinned.has_kept_values_of(before, window)

  prove thinned.has_ordered_segments() by {
    prove every later, start in thinned.segment_starts {
      every earlier in 0..later { thinned.segment_starts[earlier] <= start }
    } by {
      if start < sources.size { prove before.segment_starts[later] <= sources[start] }
    }
  }

  prove thinned.has_separate_spans()
  prove every cell in 0..before.cells.size {
    every number in 0..=window.kept_count() {
      was = before.value_at(cell, window.old_number(number))
      was is none or identical(thinned.value_at(cell, window.old_number(number)), was)
    }
  } by {
    // The entry that had the value is still there, in its new place.
    version = window.old_number(number)
    at = before.entry_of(cell, version)
    if at != no_entry {
      entry_gives_value(thinned, sources.find(at) else 0, cell, version)
    }
  }
}

spec fn Merge.is_own(self, at: Int, cell: Int) -> Bool {
  @first_entry <= at < @original.log.size and @original.log[at].cell == cell
}

spec fn Merge.end_of(self, at: Int) -> Int { @ends.get(at - @first_entry) else dropped }

spec fn Merge.is_live(self, at: Int, cell: Int) -> Bool {
  @is_own(at, cell) and @end_of(at) != dropped
}

// Where a kept version's segment started, given its new number.
spec fn Merge.old_start(self, number: Int) -> Int { @original.start_of(@window.old_number(number)) }

// What a cell held in a kept version, given its new number.
pub spec fn Merge.old_value(self, cell: Int, number: Int) -> T? {
  @original.value_at(cell, @window.old_number(number))
}

// The cell's entries in the window are as they were, up to the last one given.
spec fn Merge.is_untouched(self, log: [Entry<T>], cell: Int, last: Int) -> Bool {
  log.size == @original.log.size and every at, entry in log {
    if at <= last and @is_own(at, cell) {
      identical(entry, @original.log[at]) and @original.is_new_end(@window, at, @end_of(at))
    }
  }
}

// The cell's values after the entry that it's linked to have been merged. Those that are left have
// new numbers, and don't overlap.
spec fn Merge.is_renumbered(self, log: [Entry<T>], cell: Int, newest: Cell<T>) -> Bool {
  log.size == @original.log.size
    and newest.since <= @window.kept_count()
    and newest.previous < @old_start(newest.since)
    and every at, entry in log {
      if at > newest.previous and @is_live(at, cell) {
        entry.cell == cell
          and entry.since < @end_of(at) <= newest.since
          and newest.previous < @old_start(entry.since)
          and @original.is_new_end(@window, at, @end_of(at))
          and every earlier in newest.previous + 1..at {
            if @is_live(earlier, cell) { @end_of(earlier) <= entry.since }
          }
      }
    }
}

// Whether the cell or one of its merged entries has this value for a version.
spec fn Merge.gives(
  self,
  log: [Entry<T>],
  cell: Int,
  newest: Cell<T>,
  number: Int,
  value: T,
) -> Bool {
  (newest.since <= number and identical(newest.value, value)) or any at, entry in log {
    at > newest.previous
      and @is_live(at, cell)
      and entry.since <= number < @end_of(at)
      and identical(entry.value, value)
  }
}

// Every wanted value after the entry that the cell is linked to is still there.
spec fn Merge.gives_all(
  self,
  log: [Entry<T>],
  cell: Int,
  newest: Cell<T>,
  wanted: VersionSet,
) -> Bool {
  every number: Version {
    if @is_due(cell, newest.previous, wanted, number) and @old_value(cell, number) is some(value) {
      @gives(log, cell, newest, number, value)
    }
  }
}

spec fn Merge.is_due(self, cell: Int, last: Int, wanted: VersionSet, number: Version) -> Bool {
  number <= @window.kept_count()
    and wanted.holds(number)
    and last < @old_start(number)
    and @old_value(cell, number) is not none
}

spec fn Merge.is_unmerged(self, log: [Entry<T>], cell: Int, newest: Cell<T>) -> Bool {
  0 <= cell < @original.cells.size
    and identical(newest, @original.cells[cell])
    and @is_untouched(log, cell, log.size)
}

spec fn Merge.is_merged(
  self,
  log: [Entry<T>],
  cell: Int,
  newest: Cell<T>,
  wanted: VersionSet,
) -> Bool {
  is_last(@original.log, @first_entry, cell, newest.previous)
    and newest.owner == @original.owner(cell)
    and @is_renumbered(log, cell, newest)
    and @gives_all(log, cell, newest, wanted)
}

// Nothing has changed in the log but this cell's entries in the window.
spec fn Merge.differs_only_in(
  self,
  log: [Entry<T>],
  before: Merge<T>,
  log_before: [Entry<T>],
  cell: Int,
) -> Bool {
  identical(self, Merge { ..before, ends: @ends })
    and @ends.size == before.ends.size
    and log.size == log_before.size
    and every at, entry in log {
      if @is_own(at, cell) {
        entry.cell == cell
      } else {
        identical(entry, log_before[at]) and @end_of(at) == before.end_of(at)
      }
    }
}

spec fn nothing_merged(cell_count: Int) -> [VersionSet?] {
  claim result.size == max(cell_count, 0) and every wanted in result { wanted is none }

  if cell_count <= 0 { [] } else { nothing_merged(cell_count - 1) + [none] }
}

// No wanted version needs the cell's newest value before this one.
spec fn Merge.may_start_at(self, cell: Int, start: Version, wanted: VersionSet) -> Bool {
  0 <= cell < @original.cells.size
    and start <= @window.kept_count()
    and @original.cells[cell].since <= @window.old_number(start)
    and every number in 0..start {
      not wanted.holds(number) or @window.old_number(number) < @original.cells[cell].since
    }
}

// It's one of the cell's entries, and the last before the window if it isn't in it.
spec fn Merge.is_on_chain(self, cell: Int, at: Int) -> Bool {
  @is_own(at, cell) or is_last(@original.log, @first_entry, cell, at)
}

spec fn OldestKept.entry(self) -> Int {
  if self is :in_log(at) { at } else { no_entry }
}

spec fn Merge.is_next_live(self, cell: Int, last: Int, next: Int) -> Bool {
  (next == no_entry or (next > last and @is_live(next, cell)))
    and every at in last + 1..@original.log.size {
      if @is_live(at, cell) { no_entry < next <= at }
    }
}

// Going back by one entry brings in just the versions that it covers.
proof fn entry_is_all_that_is_due<T: Owned + Copy + Key>(
  merge: Merge<T>,
  cell: Int,
  at: Int,
  since: Int,
) {
  require merge.is_sound()
    and merge.is_own(at, cell)
    and merge.window.is_new_number(merge.original.log[at].since, since)

  spec entry = merge.original.log[at]
  claim entry.previous < merge.old_start(since) and merge.is_on_chain(cell, entry.previous)
  claim every number in 0..=merge.window.kept_count() {
    if entry.previous < merge.old_start(number) <= at
        and merge.old_value(cell, number) is some(value) {
      since <= number and identical(value, entry.value)
    }
  }
}

// Each cell is either merged or as it was.
spec fn Merge.describes(self, log: [Entry<T>], cells: [Cell<T>]) -> Bool {
  @is_sound()
    and @wanted.size == cells.size == @original.cells.size
    and log.size == @original.log.size
    and (every at, entry in log {
      entry.cell == @original.log[at].cell
        and (at >= @first_entry or identical(entry, @original.log[at]))
    })
    and every cell, newest in cells { @describes_cell(log, cell, newest) }
}

spec fn Merge.describes_cell(self, log: [Entry<T>], cell: Int, newest: Cell<T>) -> Bool {
  opaque
  0 <= cell < @wanted.size
    and if @wanted[cell] is some(wanted) {
      @is_merged(log, cell, newest, wanted)
    } else {
      @is_unmerged(log, cell, newest)
    }
}

pub spec fn Journal.is_merging(self, merge: Merge<T>) -> Bool {
  merge.describes(@log, @cells)
    and @segment_starts == merge.original.segment_starts
    and @postponed.is_empty()
    and @has_indexes_of(merge.original)
}

pub spec fn Merge.goes_on_from(self, earlier: Merge<T>) -> Bool {
  identical(self, Merge { ..earlier, ends: @ends, wanted: @wanted })
    and @ends.size == earlier.ends.size
}

// What's said of a cell depends only on its own entries.
proof fn own_entries_decide<T: Owned + Copy + Key>(
  a: Merge<T>,
  a_log: [Entry<T>],
  b: Merge<T>,
  b_log: [Entry<T>],
  cell: Int,
  newest: Cell<T>,
) {
  require b.goes_on_from(a) and a_log.size == b_log.size and a.describes_cell(a_log, cell, newest)
  require cell < b.wanted.size and identical(a.wanted[cell], b.wanted[cell])
  require every at, entry in a_log {
    if a.is_own(at, cell) { identical(entry, b_log[at]) and a.end_of(at) == b.end_of(at) }
  }

  claim b.describes_cell(b_log, cell, newest)
}

// `finish_merge` comes to a cell only if it has an entry in the window, so any other that has
// changed there has to have been merged.
pub spec fn Merge.can_finish(self) -> Bool {
  every cell, wanted in @wanted {
    wanted is not none or not @original.is_hidden_from(@window, cell)
  }
}

// Whether the cell got its value in the window, but has no entry there.
pub spec fn Journal.is_hidden_from(self, window: Window, cell: Int) -> Bool {
  @cells.get(cell) is some(newest)
    and newest.since > window.start
    and newest.previous < @start_of(window.start)
}

// Each kept version has the values that it had, wherever those are wanted.
pub spec fn Journal.is_result_of(self, merge: Merge<T>) -> Bool {
  @is_sound()
    and @postponed.is_empty()
    and @sealed_count() == merge.window.kept_count()
    and @cells.size == merge.original.cells.size == merge.wanted.size
    and every cell, wanted in merge.wanted {
      @owner(cell) == merge.original.owner(cell) and every number: Version {
        if number <= @sealed_count()
            and (wanted?.holds(number) else true)
            and merge.old_value(cell, number) is some(value) {
          identical(@value_at(cell, number), some(value))
        }
      }
    }
}

// The log and the cells as they'd be if `finish_merge` only merged, and where the entries that it
// has moved would be.
spec data Staged<T: Owned> { log: List<Entry<T>>, cells: List<Cell<T>>, sources: List<Int> }

spec fn Staged.with_merged(
  self,
  log: [Entry<T>],
  at: Int,
  cell: Int,
  newest: Cell<T>,
) -> Staged<T> {
  if not (0 <= at <= min(log.size, @log.size) and 0 <= cell < @cells.size) { return self }
  Staged { ..self, log: @log[..at] + log[at..], cells: @cells.with_item_at(cell, newest) }
}

// Any cells that have been merged since were wanted in every version.
spec fn Merge.adds_to(self, earlier: Merge<T>) -> Bool {
  @goes_on_from(earlier)
    and @wanted.size == earlier.wanted.size
    and every cell, wanted in earlier.wanted {
      identical(@wanted[cell], wanted)
        or (wanted is none and identical(@wanted[cell], some(all_versions)))
    }
}

// Partway through `finish_merge`, which has dealt with the entries before `at`.
spec fn Journal.is_finishing(self, merge: Merge<T>, staged: Staged<T>, at: Int) -> Bool {
  merge.describes(staged.log, staged.cells)
    and is_closed_up(@log, staged.log, staged.sources, merge.first_entry, at)
    and @is_relinked(merge.original, merge.first_entry, staged.sources.size, at)
    and @has_staged_cells(merge, staged, at)
    and merge.are_sources(staged.sources, at)
    and @has_new_segments(merge, staged.sources, at)
}

spec fn Journal.has_staged_cells(self, merge: Merge<T>, staged: Staged<T>, at: Int) -> Bool {
  @cells.size == staged.cells.size == merge.wanted.size and every number, cell in @cells {
    identical(Cell { ..cell, previous: staged.cells[number].previous }, staged.cells[number])
      and if merge.wanted[number] is none {
        cell.previous == staged.cells[number].previous
          and every passed in 0..at { not merge.is_own(passed, number) }
      } else {
        cell.previous < at
      }
  }
}

spec fn Merge.stays(self, at: Int) -> Bool { at < @first_entry or @end_of(at) != dropped }

spec fn Merge.are_sources(self, sources: [Int], at: Int) -> Bool {
  (every source in sources { @stays(source) }) and every passed in 0..at {
    if @stays(passed) { sources.has(passed) }
  }
}

spec fn Journal.has_new_segments(self, merge: Merge<T>, sources: [Int], at: Int) -> Bool {
  merge.window.start <= @sealed_count() <= merge.window.kept_count()
    and (every source in sources { source < merge.old_start(@sealed_count()) })
    and every number, start in @segment_starts {
      start <= sources.size and merge.old_start(number) <= at and every place, source in sources {
        (start <= place) == (merge.old_start(number) <= source)
      }
    }
}

// One more cell has been merged, in a log that agrees with the staged one from `at` on.
proof fn cell_is_merged<T: Owned + Copy + Key>(
  before: Merge<T>,
  after: Merge<T>,
  staged: Staged<T>,
  log_before: [Entry<T>],
  log: [Entry<T>],
  at: Int,
  cell: Int,
  newest: Cell<T>,
  wanted: VersionSet,
) {
  require before.describes(staged.log, staged.cells) and 0 <= cell < staged.cells.size
  require after.differs_only_in(log, before, log_before, cell)
    and after.is_merged(log, cell, newest, wanted)
  require before.first_entry <= at <= log.size and every other in 0..log.size {
    if other < at {
      not before.is_own(other, cell)
    } else {
      identical(log_before[other], staged.log[other])
    }
  }

  spec noted = Merge { ..after, wanted: proof_only(before.wanted.with_item_at(cell, some(wanted))) }
  spec new_log = staged.log[..at] + log[at..]
  claim noted.describes(new_log, staged.cells.with_item_at(cell, newest))

  own_entries_decide(noted, log, noted, new_log, cell, newest)
  prove every other, unchanged in staged.cells {
    if other != cell { noted.describes_cell(new_log, other, unchanged) }
  } by {
    own_entries_decide(before, staged.log, noted, new_log, other, unchanged)
  }
}

proof fn finishing_is_sound<T: Owned + Copy + Key>(
  journal: Journal<T>,
  merge: Merge<T>,
  staged: Staged<T>,
) {
  spec sources = staged.sources
  spec end = staged.log.size

  require merge.describes(staged.log, staged.cells) and merge.can_finish()
  require journal.log.size == sources.size
    and are_taken_from(journal.log, staged.log, sources, merge.first_entry, end)
  require journal.has_whole_chains()
    and journal.has_staged_cells(merge, staged, end)
    and merge.are_sources(sources, end)
  require journal.has_new_segments(merge, sources, end)
    and journal.sealed_count() == merge.window.kept_count()
  require journal.postponed.is_empty() and journal.has_indexes_of(merge.original)

  claim journal.is_result_of(merge)

  prove journal.has_ordered_segments() by {
    prove every later, start in journal.segment_starts {
      every earlier in 0..later { journal.segment_starts[earlier] <= start }
    } by {
      if start < sources.size { prove merge.old_start(later) <= sources[start] }
    }
  }

  prove every place, source in sources {
    every number in 0..=journal.sealed_count() {
      (journal.start_of(number) <= place) == (merge.old_start(number) <= source)
    }
  }

  prove every cell, newest in staged.cells {
    merge.is_merged(staged.log, cell, newest, merge.wanted[cell] else all_versions)
  } by {
    unfold merge.describes_cell(staged.log, cell, newest)
  }

  prove every cell, newest in journal.cells {
    newest.since <= journal.sealed_count() and newest.previous < journal.start_of(newest.since)
  } by {
    prove merge.is_renumbered(staged.log, cell, staged.cells[cell])
    if newest.previous != no_entry {
      prove sources[newest.previous] < merge.old_start(newest.since)
    }
  }

  prove every place, entry in journal.log {
    entry.cell < journal.cells.size and entry.previous < journal.start_of(entry.since) <= place
  } by {
    prove entry.cell == merge.original.log[sources[place]].cell and entry.cell < journal.cells.size
    prove merge.is_renumbered(staged.log, entry.cell, staged.cells[entry.cell])
    prove entry.since < journal.sealed_count() and merge.old_start(entry.since) <= sources[place]
    if entry.previous != no_entry { prove sources[entry.previous] < merge.old_start(entry.since) }
  }

  prove journal.has_separate_spans()
  prove journal.has_landmarks_before(journal.segment_starts.last() else 0)
  prove every cell, wanted in merge.wanted {
    every number: Version {
      if number <= journal.sealed_count()
          and (wanted?.holds(number) else true)
          and merge.old_value(cell, number) is some(value) {
        identical(journal.value_at(cell, number), some(value))
      }
    }
  } by {
    newest = staged.cells[cell]
    prove merge.is_merged(staged.log, cell, newest, wanted else all_versions)
    if newest.previous >= merge.old_start(number) {
      at = merge.original.entry_of(cell, number)
      prove number < merge.window.start and 0 <= at < merge.first_entry and sources[at] == at
      entry_gives_value(journal, at, cell, number)
    } else {
      prove merge.old_value(cell, number) is some(value)
        and merge.gives(staged.log, cell, newest, number, value)
      prove every at, entry in staged.log {
        if at > newest.previous
            and merge.is_live(at, cell)
            and entry.since <= number < merge.end_of(at) {
          identical(journal.value_at(cell, number), some(entry.value))
        }
      } by {
        entry_gives_value(journal, sources.find(at) else 0, cell, number)
      }
    }
  }
}

// Whether a cell has the owner and the values that one of an earlier journal's had.
pub spec fn Journal.has_cell_of(self, earlier: Journal<T>, cell: Int, earlier_cell: Int) -> Bool {
  @owner(cell) == earlier.owner(earlier_cell) and every version in 0..=@sealed_count() {
    identical(@seen_at(cell, version), earlier.seen_at(earlier_cell, version))
  }
}

// Partway through `move_cell`, which has relabeled the entries after `last`.
spec fn Journal.is_relabeling(self, before: Journal<T>, from: u32, to: u32, last: Int) -> Bool {
  no_entry <= last < @log.size == before.log.size
    and (last == no_entry or before.log[last].cell == from)
    and every at, entry in before.log {
      identical(
        @log[at],
        if entry.cell == from and at > last { Entry { ..entry, cell: to } } else { entry },
      )
    }
}
