// What keeps a journal sound, and lemmas about it.

part of journal

pub spec fn Journal.is_sound(self) -> Bool {
  @has_ordered_segments()
    and @has_whole_chains()
    and @has_true_landmarks()
    and every version in @postponed { version < @segment_starts.size }
}

spec fn Journal.start_of(self, version: Int) -> Int {
  if 0 <= version < @segment_starts.size { @segment_starts[version] } else { @log.size }
}

spec fn Journal.has_ordered_segments(self) -> Bool {
  every later, start in @segment_starts {
    start <= @log.size and every earlier in 0..later { @segment_starts[earlier] <= start }
  }
}

// Each cell leads back through all of its entries, and each of those ends before the next begins.
spec fn Journal.has_whole_chains(self) -> Bool {
  (every number, cell in @cells {
    cell.since <= @segment_starts.size and @may_precede(cell.previous, number, cell.since)
  })
    and every at, entry in @log {
      entry.cell < @cells.size
        and at <= @cells[entry.cell].previous
        and @start_of(entry.since) <= at
        and @may_precede(entry.previous, entry.cell, entry.since)
        and every earlier in 0..at {
          if @log[earlier].cell == entry.cell { earlier <= entry.previous }
        }
    }
}

spec fn Journal.may_precede(self, at: Int, cell: Int, since: Int) -> Bool {
  at == no_entry or (0 <= at < min(@start_of(since), @log.size) and @log[at].cell == cell)
}

spec fn Journal.has_true_landmarks(self) -> Bool {
  every cell, positions in @landmarks.by_cell {
    every at in positions {
      at < min(@segment_starts.last() else 0, @log.size) and @log[at].cell == cell
    }
  }
}

spec fn Journal.covers(self, at: Int, cell: Int, version: Int) -> Bool {
  0 <= at < @log.size
    and @log[at].cell == cell
    and @log[at].since <= version
    and @start_of(version) <= at
}

// The entry that has the cell's value in a version.
spec fn Journal.entry_of(self, cell: Int, version: Int) -> Int {
  opaque

  claim if result == no_entry {
    every at in 0..@log.size { not @covers(at, cell, version) }
  } else {
    @covers(result, cell, version)
  }

  range_list(0, @log.size).find_where(at => @covers(at, cell, version)) else no_entry
}

// The version's values that are in the log before this position are back in their cells.
spec fn Journal.has_written(self, version: Int, end: Int) -> Bool {
  every at, entry in @log {
    if at < end and @covers(at, entry.cell, version) {
      entry.cell < @cells.size and identical(@cells[entry.cell].value, entry.value)
    }
  }
}

// Partway through `drop_reverted_entries`: of the last segment's entries before `at`, those that
// stay have been moved to before `end`.
spec fn Journal.is_closing_up(self, before: Journal<T>, end: Int, at: Int) -> Bool {
  first = before.segment_starts.last() else 0
  first <= end <= at <= @log.size == before.log.size
    and @cells.size == before.cells.size
    and (every other, entry in @log {
      if other < first or other >= at {
        identical(entry, before.log[other])
      } else if other < end {
        entry.cell < @cells.size and @cells[entry.cell].previous == other
      }
    })
    and every number, cell in @cells {
      was = before.cells[number]
      if not first <= was.previous < at {
        identical(cell, was)
      } else if was.value == before.log[was.previous].value {
        cell.since == before.log[was.previous].since
          and cell.previous == before.log[was.previous].previous
      } else {
        cell.since == was.since
          and first <= cell.previous < end
          and identical(@log[cell.previous], before.log[was.previous])
      }
    }
}
