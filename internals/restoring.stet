// Restoring a version, which is the journal's share of a return.
//
// A restore counts as writing the version's values, but that work waits for the next write, seal or
// merge. So a visit to the past costs only what's read there.
//
// 1. `restore` postpones it, and cancels any earlier ones whose writes it would undo. Until it's
//    carried out, `get` looks in the log, and `log_size` counts the entries that it would add.
// 2. `catch_up` carries out the postponed ones in turn, by `restore_now`. If that's taking longer
//    than reading the log would, `restore_together` does the rest, apart from the last.
// 3. `route_to` chooses which entries to read for one restore, and `log_size` asks it too.
//
// indexes.stet says which index of the log serves each of these.

part of journal

// Gives the present a sealed version's values. They're logged like any other writes, so the
// versions in between can still be restored.
pub fn Journal.restore(edit self, version: Version) {
  claim @has_past_of(old self)
    and every cell in 0..@cells.size { identical(@shown(cell), @value_at(cell, version)) }
  claim if (old self).is_sound() and version < @segment_starts.size { @is_sound() }

  // A version that's in no gap has a value for every cell that an earlier one has.
  if version >= @gaps_end {
    while @postponed.last() is some(earlier) and earlier <= version {
      invariant @postponed.is_prefix_of(old @postponed)

      add_version(edit @canceled, earlier, @present())
      @postponed.pop()
    }
  }

  add_version(edit @postponed, version, @present())
  @index_for_restoring()
}

// Only a version's last place in the list matters, so endless browsing needn't fill the memory.
fn add_version(edit versions: List<Version>, version: Version, version_count: Size) {
  claim versions.last() == version
  claim every kept in versions { kept == version or (old versions).has(kept) }

  versions.push(version)
  if versions.size > 2 * version_count {
    versions = Set.of(versions.reversed()).keys()
    versions.reverse()
  }
}

// The version whose values the present shows.
pub fn Journal.shown_version(self) -> Version { @postponed.last() else @present() }

// For up to this many, it's always quicker to take them one at a time.
const few_restores = 4

// Carries out the postponed restores.
fn Journal.catch_up(edit self) {
  claim @postponed.is_empty() and @cells.size == old @cells.size
  claim if (old self).is_sound() {
    @is_sound()
      and @has_past_of(old self)
      and every cell in 0..@cells.size { @still_shows(old self, cell) }
  }

  last = @postponed.last() else return
  earlier_count = @postponed.size - 1

  // They're taken one at a time, until that has cost as much as reading the log would.
  var allowance: Int = @distance_to(@postponed.min() else last)
  for turn in 0..earlier_count {
    invariant if (old self).is_sound() { @is_sound() and @has_past_of(old self) }

    if allowance <= 0 and @postponed.size - turn > few_restores {
      @restore_together(copy @postponed[turn..earlier_count])
      break
    }

    allowance -= @restore_now(@postponed[turn])
  }

  _ = @restore_now(last)
  @postponed.clear()
}

// Returns about how much work it took, as a number of entries read in a row.
fn Journal.restore_now(edit self, version: Version) -> Int {
  claim @cells.size == old @cells.size
  claim if (old self).is_sound() {
    @is_sound()
      and @has_past_of(old self)
      and every cell in 0..@cells.size { @is_back(cell, version) }
  }

  @earliest_restored = min(@earliest_restored, version)
  route = @route_to(version)
  if @distance_to(version) > near_distance { @leave_shortcut(version, route) }
  for done, part in route.parts {
    invariant if (old self).is_sound() {
      @is_restoring(old self, version) and every at in 0..old @log.size {
        if is_in(route.parts[..done], at) { @has_written(at, version) }
      }
    }

    @restore_part(version, part)
  }

  route.parts.sum(part => lookup_cost + part.end - part.start)
}

// A return over this few entries just reads them, and leaves the shortcut for the next far one.
const near_distance = 256

// Finding one cell's entry takes about as long as reading this many in a row.
const lookup_cost = 16

fn Journal.distance_to(self, version: Version) -> Size { @log.size - @segment_starts[version] }

// The parts of the log that have all that restoring a version writes.
type Route { parts: List<Part>, is_shortcut: Bool }

fn Journal.route_to(self, version: Version) -> Route {
  claim if @is_sound() { @is_route(result, version) }

  if @distance_to(version) > near_distance and @take_shortcut(version) is some(entries) {
    return Route { parts: entries.map(at => Part { start: at, end: at + 1 }), is_shortcut: true }
  }

  Route { parts: @parts_to_read(@segment_starts[version], @log.size), is_shortcut: false }
}

fn Journal.restore_part(edit self, version: Version, part: Part) {
  spec is_ready = (old self).is_sound()
    and version < (old self).sealed_count()
    and (old self).start_of(version) <= part.start

  claim @cells.size == old @cells.size
  claim if is_ready {
    @is_restoring(old self, version)
      and every at in part.start..part.end { @has_written(at, version) }
  }

  var rest = copy part
  while @first_to_write(version, rest, _ => true) is some(at) {
    invariant rest.end == part.end and part.start <= rest.start
    invariant if is_ready {
      @is_restoring(old self, version)
        and every done in part.start..rest.start { @has_written(done, version) }
    }

    (cell, value) = (@log[at].cell, copy @log[at].value)
    @write(cell, value)
    rest.start = at + 1
  }
}

// The part's first entry that restoring the version would write back to its cell. Comparing values
// can be slow, so it first passes over the cells that don't matter to the caller.
inline fn Journal.first_to_write(
  self,
  version: Version,
  part: Part,
  matters: fn(Cell<T>) -> Bool,
) -> Size? {
  for at in part.start..part.end {
    if @log.get(at + lookahead) is some(coming) and coming.since <= version {
      @cells.prefetch(coming.cell)
    }

    entry = @log[at]
    if entry.since > version { continue }
    cell = @cells[entry.cell]
    if matters(cell) and entry.value != cell.value { return at }
  }

  none
}

// Has the effect of restoring these versions in turn, but reads the log only twice. The first round
// logs the values that get overwritten, so that the second can bring those back too.
fn Journal.restore_together(edit self, versions: [Version]) {
  claim @cells.size == old @cells.size
  claim if (old self).is_sound() { @is_sound() and @has_past_of(old self) }

  @earliest_restored = min(@earliest_restored, versions.min() else return)
  for _ in 0..2 {
    for (_, at) in @entries_by_turn(versions) {
      entry = @log[at]
      if entry.value != @cells[entry.cell].value { @write(entry.cell, copy entry.value) }
    }
  }
}

type Restore { version: Version, turn: Int }

// Lists each entry that covers any of the versions, by the turn of the last one that it covers.
fn Journal.entries_by_turn(self, versions: [Version]) -> List<(Int, Size)> {
  var restores = List.filled_by(versions.size, turn => Restore { version: versions[turn], turn })
  restores.sort_by_int(restore => restore.version)

  // Of the restores so far, `latest` has each one whose turn is after those of all newer versions.
  var latest = List<Restore>(), entries = List<(Int, Size)>()
  for position, restore in restores {
    while latest.last() is some(older) and older.turn < restore.turn { latest.pop() }
    latest.push(restore)
    next = restores.get(position + 1)?.version else @present()
    for at in @segment_starts[restore.version]..@segment_start(next) {
      first = latest.partition_point(other => other.version < @log[at].since)
      if latest.get(first) is some(covered) { entries.push((covered.turn, at)) }
    }
  }

  entries.sort_by_int(((turn, _)) => turn)
  entries
}

// The number of entries that there would be if each restore had been carried out at once.
pub fn Journal.log_size(self) -> Size {
  versions = (@postponed + @canceled).sorted()
  if versions.is_empty() { return @log.size }

  // An entry that covers any of the versions covers the last one that isn't after its segment.
  var unwritten = List<u32>()
  for turn, version in versions {
    parts = if versions.get(turn + 1) is some(next) {
      @parts_to_read(@segment_starts[version], @segment_starts[next])
    } else {
      @route_to(version).parts
    }

    for part in parts {
      // A cell that the present has written already has its entry.
      var rest = copy part
      while @first_to_write(version, rest, cell => cell.since != @present()) is some(at) {
        unwritten.push(@log[at].cell)
        rest.start = at + 1
      }
    }
  }

  unwritten.sort_by_int(cell => cell)
  unwritten.dedup()
  @log.size + unwritten.size
}

// Whether restoring these versions, which have to be sorted, would add an entry for the cell.
fn Journal.would_log(self, cell: u32, versions: [Version]) -> Bool {
  if @cells[cell].since == @present() { return false }
  var at = @cells[cell].previous
  while at >= @segment_starts[versions[0]] {
    entry = @log[at]
    if versions.get(versions.partition_point(version => version < entry.since)) is some(version)
        and @segment_starts[version] <= at
        and entry.value != @cells[cell].value {
      return true
    }

    at = entry.previous
  }

  false
}

// Whether a restore of a version before this one has been carried out since the last collection.
pub fn Journal.has_rewritten_before(self, version: Version) -> Bool { @earliest_restored < version }
