// Lets a far return start from where the last one went, and not from the end of the log. Many cells
// may have changed and changed back since then, and the outline can't skip those.

part of journal

// Compares the version that was restored with `sealed`, which was the last sealed one at the time.
// A cell has the same value in both, unless it's in one of the lists.
type Shortcut {
  version: Version,
  sealed: Version,
  changed: List<u32>,
  // The cells that have no value in the restored version, with those that get one soonest last.
  absent: List<Absence>,
}

// The cell has no value again before this version.
type Absence { until: Version, cell: u32 }

// Without a shortcut, a return reads at most its distance, and the outline skips a cell's repeats.
fn Journal.is_worth_looking_up(self, cell_count: Int, version: Version) -> Bool {
  lookup_cost * cell_count <= min(@distance_to(version), near_distance + @cells.size)
}

// Lists the first entries since the version of the cells that may differ from it. Returns none if
// that would be no quicker, or if repeats have made the list of absent cells long.
fn Journal.take_shortcut(self, version: Version) -> List<Size>? {
  claim if @is_sound() and result is some(entries) {
    (every at in entries { @start_of(version) <= at < @log.size }) and every at in 0..@log.size {
      if @is_first(at, @start_of(version)) { entries.has(at) or @can_pass_over(at, version) }
    }
  }

  shortcut = try @indexes.shortcut
  if shortcut.absent.size > @log.size { return none }
  (from, to) = (@segment_starts[shortcut.version], @segment_starts[version])
  arrived = shortcut.absent[shortcut.count_absent_in(version)..].map(absence => absence.cell)
  newer = @cells_written(@segment_starts[shortcut.sealed], @log.size)
  cells = @cells_written(from, to) + newer + shortcut.changed + arrived
  if not @is_worth_looking_up(cells.size, version) { return none }

  // Any other cell has the same first entry since both versions, and none since the sealed one.
  prove every at, entry in @log {
    if @is_sound() and @is_first(at, to) and at >= from and not cells.has(entry.cell) {
      @can_pass_over(at, version)
    }
  }

  var entries = @first_entries(to, from) + @look_up(cells, version)
  entries.sort()
  entries.dedup()
  entries
}

// Lists the cells that have entries from `start` up to `end`.
fn Journal.cells_written(self, start: Size, end: Size) -> List<u32> {
  claim if @is_sound() { @has_cells_of(result, start, end) }

  @first_entries(start, end).map(at => @log[at].cell)
}

// In a list of up to this many cells, finding the repeats is quicker than looking them up again.
const few_cells = 32

// A busy cell is usually listed several times, and is the slowest kind to look up.
fn Journal.look_up(self, cells: [u32], version: Version) -> List<Size> {
  claim if @is_sound() { @are_firsts_of(result, cells, version) }

  var entries = List<Size>()
  for done, cell in cells {
    if cells.size <= few_cells and cells[..done].has(cell) { continue }
    if @cells[cell].previous >= @segment_starts[version] { entries.push(@entry_for(cell, version)) }
  }

  entries
}

fn Shortcut.count_absent_in(self, version: Version) -> Size {
  @absent.partition_point(absence => absence.until > version)
}

// The version is about to be restored by this route.
fn Journal.leave_shortcut(edit self, version: Version, route: Route) {
  claim if (old self).is_sound() and (old self).is_route(route, version) { @is_sound() }

  var last = @indexes.shortcut.take()
  var (changed, gone) = @differences(version, route.parts) else return
  var absent = List<Absence>()
  if route.is_shortcut and edit last is some(taken) {
    count = taken.count_absent_in(version)
    absent = taken.absent.take()
    absent.truncate(count)
  }

  add_absences(edit absent, gone)
  @indexes.shortcut = Shortcut { version, sealed: @present() - 1, changed, absent }
}

// Of the cells with a first entry in these parts, lists those that may not have that value in the
// last sealed version, and those that the version lacks. Returns none if a shortcut with them would
// never be worth taking.
fn Journal.differences(self, version: Version, parts: [Part]) -> (List<u32>, List<Absence>)? {
  claim if @is_sound() and result is some((changed, gone)) {
    every at in 0..@log.size {
      if @is_first(at, @start_of(version)) and is_in(parts, at) { @is_noted(at, changed, gone) }
    }
  }

  var changed = List<u32>(), gone = List<Absence>()
  for done, part in parts {
    invariant every at in 0..@log.size {
      if @is_first(at, @start_of(version)) and is_in(parts[..done], at) {
        @is_noted(at, changed, gone)
      }
    }

    for at in part.start..part.end {
      entry = @log[at]
      if entry.previous >= @segment_starts[version] { continue }
      if entry.since > version {
        gone.push(Absence { until: entry.since, cell: entry.cell })
      } else if @cells[entry.cell].since >= @present() or @cells[entry.cell].value != entry.value {
        changed.push(entry.cell)
        if not @is_worth_looking_up(changed.size, version) { return none }
      }
    }
  }

  (changed, gone)
}

// One that would be out of order gets an earlier end, which only means that it's looked at sooner.
fn add_absences(edit absent: List<Absence>, take added: List<Absence>) {
  claim if are_ordered(old absent) { are_ordered(absent) }
  claim every absence in old absent + old added { is_listed(absent, absence.cell, absence.until) }

  added.sort_by_int(absence => -Int(absence.until))
  for done, absence in added {
    invariant every other in old absent + added[..done] {
      is_listed(absent, other.cell, other.until)
    }

    absent.push(Absence {
      ..absence,
      until: min(absence.until, absent.last()?.until else open_end),
    })
  }
}
