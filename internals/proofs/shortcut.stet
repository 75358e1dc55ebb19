// Why a return misses nothing when it goes by the outline or the shortcut.

part of journal

// Whether this is its cell's first entry from `start` on.
spec fn Journal.is_first(self, at: Int, start: Int) -> Bool {
  max(start, 0) <= at < @log.size and @log[at].previous < start
}

spec fn Journal.has_outline_before(self, end: Int) -> Bool {
  @indexes.outline.size * block_size <= end
    and every block, section in @indexes.outline { is_section(@log, section, block) }
}

spec fn is_section<T: Owned>(log: [Entry<T>], section: Section, last_block: Int) -> Bool {
  end = (last_block + 1) * block_size
  section.first_block <= last_block
    and end <= log.size
    and every at in section.first_block * block_size..end {
      log[at].previous >= section.least_previous
    }
}

spec fn is_in(parts: [Part], at: Int) -> Bool {
  any part in parts { part.start <= at < part.end }
}

spec fn are_within(parts: [Part], start: Int, end: Int) -> Bool {
  every part in parts { start <= part.start and part.end <= end }
}

// Of the first entries since `start`, the parts have those from `from` up to `end`.
spec fn Journal.has_firsts(self, parts: [Part], start: Int, from: Int, end: Int) -> Bool {
  every at in from..end {
    if @is_first(at, start) { is_in(parts, at) }
  }
}

spec fn Journal.are_firsts_of(self, entries: [Size], cells: [u32], version: Int) -> Bool {
  (every at in entries { @start_of(version) <= at < @log.size }) and every at, entry in @log {
    if @is_first(at, @start_of(version)) and cells.has(entry.cell) { entries.has(at) }
  }
}

spec fn are_ordered(absent: [Absence]) -> Bool {
  every at, absence in absent {
    every earlier in 0..at { absent[earlier].until >= absence.until }
  }
}

// The cell will be looked at again by this version.
spec fn is_listed(absent: [Absence], cell: Int, version: Int) -> Bool {
  any absence in absent { absence.cell == cell and absence.until <= version }
}

// Each cell's first value since the shortcut's version is also its value in the sealed one, unless
// the shortcut lists the cell.
spec fn Journal.has_true_shortcut(self) -> Bool {
  if @indexes.shortcut is some(shortcut) {
    shortcut.version <= shortcut.sealed < @sealed_count()
      and are_ordered(shortcut.absent)
      and every at, entry in @log {
        if at < @start_of(shortcut.sealed) and @is_first(at, @start_of(shortcut.version)) {
          shortcut.changed.has(entry.cell)
            or is_listed(shortcut.absent, entry.cell, entry.since)
            or identical(@value_at(entry.cell, shortcut.sealed), some(entry.value))
        }
      }
  }
}

// The cell has the entry's value, and has had it since before the last seal.
spec fn Journal.is_settled(self, at: Int) -> Bool {
  0 <= at < @log.size
    and @cells.get(@log[at].cell) is some(cell)
    and cell.since < @sealed_count()
    and identical(cell.value, @log[at].value)
}

// Restoring the version needn't write this entry, and the next shortcut needn't add it.
spec fn Journal.can_pass_over(self, at: Int, version: Int) -> Bool {
  @is_settled(at)
    or (0 <= at < @log.size
      and @indexes.shortcut is some(shortcut)
      and any absence in shortcut.absent {
        absence.cell == @log[at].cell and version < absence.until <= @log[at].since
      })
}

spec fn Journal.is_route(self, route: Route, version: Int) -> Bool {
  0 <= version < @sealed_count()
    and are_within(route.parts, @start_of(version), @log.size)
    and every at in 0..@log.size {
      if @is_first(at, @start_of(version)) {
        is_in(route.parts, at) or (route.is_shortcut and @can_pass_over(at, version))
      }
    }
}

spec fn Journal.is_noted(self, at: Int, changed: [u32], gone: [Absence]) -> Bool {
  @is_settled(at)
    or (0 <= at < @log.size
      and (changed.has(@log[at].cell) or is_listed(gone, @log[at].cell, @log[at].since)))
}

// Whether the list has each cell that has an entry from `start` up to `end`.
spec fn Journal.has_cells_of(self, cells: [u32], start: Int, end: Int) -> Bool {
  every at, entry in @log {
    if start <= at < end { cells.has(entry.cell) }
  }
}
