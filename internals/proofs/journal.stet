// What keeps a journal sound, and lemmas about it.

part of journal

pub spec fn Journal.is_sound(self) -> Bool {
  @has_ordered_segments()
    and @has_whole_chains()
    and @has_separate_spans()
    and @has_landmarks_before(@segment_starts.last() else 0)
    and @has_outline_before(@segment_starts.last() else 0)
    and @has_true_shortcut()
    and every version in @postponed { version < @segment_starts.size }
}

spec fn Journal.start_of(self, version: Int) -> Int {
  if 0 <= version < @segment_starts.size { @segment_starts[version] } else { @log.size }
}

spec fn Journal.has_ordered_segments(self) -> Bool {
  every later, start in @segment_starts {
    start <= @log.size and every earlier in 0..later { @segment_starts[earlier] <= start }
  }
}

// Each cell leads back through all of its entries.
spec fn Journal.has_whole_chains(self) -> Bool {
  are_linked(@log, @log.size)
    and every number, cell in @cells { is_last(@log, @log.size, number, cell.previous) }
}

spec fn are_linked<T: Owned>(log: [Entry<T>], size: Int) -> Bool {
  size <= log.size and every at in 0..size { is_last(log, at, log[at].cell, log[at].previous) }
}

// Whether this is the cell's last entry before `end`, or else it has none.
spec fn is_last<T: Owned>(log: [Entry<T>], end: Int, cell: Int, at: Int) -> Bool {
  no_entry <= at < end <= log.size
    and (at == no_entry or log[at].cell == cell)
    and every other in 0..end {
      if log[other].cell == cell { other <= at }
    }
}

// Each of a cell's values lasts for at least one version, and ends before the next begins.
spec fn Journal.has_separate_spans(self) -> Bool {
  (every cell in @cells {
    cell.since <= @sealed_count() and cell.previous < @start_of(cell.since)
  })
    and every at, entry in @log {
      entry.cell < @cells.size and entry.previous < @start_of(entry.since) <= at
    }
}

spec fn Journal.has_landmarks_before(self, end: Int) -> Bool {
  every cell: u32 {
    every at: Size {
      if @indexes.landmarks.has(cell, at) { at < min(end, @log.size) and @log[at].cell == cell }
    }
  }
}

spec fn Journal.covers(self, at: Int, cell: Int, version: Int) -> Bool {
  is_entry_for(@log, @start_of(version), at, cell, version)
}

spec fn is_entry_for<T: Owned>(
  log: [Entry<T>],
  start: Int,
  at: Int,
  cell: Int,
  version: Int,
) -> Bool {
  max(start, 0) <= at < log.size and log[at].cell == cell and log[at].since <= version
}

// The entry that has the cell's value in a version.
spec fn Journal.entry_of(self, cell: Int, version: Int) -> Int {
  find_entry(@log, @start_of(version), cell, version)
}

spec fn find_entry<T: Owned>(log: [Entry<T>], start: Int, cell: Int, version: Int) -> Int {
  opaque

  claim if result == no_entry {
    every at in 0..log.size { not is_entry_for(log, start, at, cell, version) }
  } else {
    is_entry_for(log, start, result, cell, version)
  }

  range_list(0, log.size).find_where(at => is_entry_for(log, start, at, cell, version))
    else no_entry
}

// If the cell has a value in the version, it holds that one now.
spec fn Journal.is_back(self, cell: Int, version: Int) -> Bool {
  0 <= cell < @cells.size
    and if @value_at(cell, version) is some(value) { identical(@cells[cell].value, value) }
}

spec fn Journal.has_written(self, at: Int, version: Int) -> Bool {
  0 <= at < @log.size and if @log[at].since <= version { @is_back(@log[at].cell, version) }
}

// It has only added to the earlier journal's log, and no cell has lost the version's value.
spec fn Journal.is_restoring(self, earlier: Journal<T>, version: Int) -> Bool {
  @is_sound()
    and @has_past_of(earlier)
    and @segment_starts == earlier.segment_starts
    and @log.size >= earlier.log.size
    and (every at, entry in earlier.log { identical(@log[at], entry) })
    and every cell in 0..earlier.cells.size {
      if earlier.is_back(cell, version) { @is_back(cell, version) }
    }
}

// Partway through `drop_reverted_entries`: of the last segment's entries before `at`, those that
// stay have been moved to before `end`.
spec fn Journal.is_closing_up(self, before: Journal<T>, end: Int, at: Int) -> Bool {
  first = before.segment_starts.last() else 0
  first <= end <= at <= @log.size == before.log.size
    and @cells.size == before.cells.size
    and (every other, entry in @log {
      if other < first or other >= at {
        identical(entry, before.log[other])
      } else if other < end {
        entry.cell < @cells.size and @cells[entry.cell].previous == other
      }
    })
    and every number, cell in @cells {
      was = before.cells[number]
      if not first <= was.previous < at {
        identical(cell, was)
      } else if was.value == before.log[was.previous].value {
        cell.since == before.log[was.previous].since
          and cell.previous == before.log[was.previous].previous
      } else {
        cell.since == was.since
          and first <= cell.previous < end
          and identical(@log[cell.previous], before.log[was.previous])
      }
    }
}

// Partway through `load`, where `newest` stands in for the cells.
spec fn Journal.has_loaded_log(self, newest: [Int]) -> Bool {
  @has_ordered_segments()
    and are_linked(@log, @log.size)
    and (every cell, at in newest { is_last(@log, @log.size, cell, at) })
    and every at, entry in @log {
      entry.cell < newest.size
        and entry.since < @sealed_count()
        and entry.previous < @start_of(entry.since) <= at
    }
}

pub proof fn entries_are_apart<T: Owned + Copy + Key>(journal: Journal<T>) {
  require journal.is_sound()
  claim journal.has_one_entry_per_step()
}
