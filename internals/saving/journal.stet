// Saving and loading a journal. The links between a cell's entries are worked out again.
//
// Postponed restores stay postponed, since carrying them out could make the log much longer.
// `earliest_restored` is left out, because the first merge after loading starts at version 0.

part of journal

// It leaves out the number of versions and the cells' owners, which the caller gives to `load`.
pub fn Journal.save(self, edit out: Writer, write_value: fn(T) -> List<u8>) {
  out.put(@log.size)
  for version in 0..@present() {
    segment = @log[@segment_starts[version]..@segment_start(version + 1)]
    out.put(segment.size)
    for entry in segment {
      out.put(entry.cell)
      out.put(entry.since)
      out.put_bytes(write_value(entry.value))
    }
  }

  for cell in @cells {
    out.put(cell.since)
    out.put_bytes(write_value(cell.value))
  }

  out.put_list(@postponed)
  out.put_list(@canceled)
  out.put(@gaps_end)
}

pub fn Journal.load(
  edit input: Reader,
  owners: [u32],
  first_fresh: Version,
  present: Version,
  read_value: fn([u8]) -> T?,
) -> Journal<T> fails LoadProblem {
  claim if succeeds {
    result.is_sound()
      and result.sealed_count() == present
      and every cell, owner in owners { result.owner(cell) == owner }
  }

  var journal = Journal<T> { first_fresh }, newest = List.filled(owners.size, no_entry)
  journal.load_log(edit input, present, edit newest, read_value)
  journal.cells.reserve_exact(owners.size)
  for cell, owner in owners {
    invariant journal.cells.size == cell and every number, done in journal.cells {
      done.owner == owners[number]
        and done.since <= present
        and done.previous == newest[number] < journal.start_of(done.since)
    }

    since = journal.load_since(edit input, newest[cell], present)
    value = read_value(input.bytes()) else fail :rejected_value
    journal.cells.push(Cell { value, since, previous: newest[cell], owner })
  }

  journal.postponed = input.list_below(present)
  journal.canceled = input.list_below(present)
  journal.gaps_end = input.below(Int(present) + 1)
  if not journal.postponed.is_empty() { journal.index_for_reading() }
  journal
}

// `newest` has the position of each cell's last entry so far.
fn Journal.load_log(
  edit self,
  edit input: Reader,
  present: Version,
  edit newest: [Int],
  read_value: fn([u8]) -> T?,
) fails LoadProblem {
  proved require @log.is_empty() and @segment_starts.is_empty()
  proved require every at in newest { at == no_entry }
  claim if succeeds { @has_loaded_log(newest) and @sealed_count() == present }

  entry_count = input.count()
  @log.reserve_exact(entry_count)
  @segment_starts.reserve_exact(present)
  for version in 0..present {
    invariant @has_loaded_log(newest) and @sealed_count() == version

    @segment_starts.push(@log.size)
    for _ in 0..input.count() {
      invariant @has_loaded_log(newest)

      cell = input.below(newest.size)
      since = @load_since(edit input, newest[cell], version)
      value = read_value(input.bytes()) else fail :rejected_value
      previous = replace(edit newest[cell], @log.size)
      @log.push(Entry { value, since, previous, cell })
    }
  }

  if @log.size != entry_count { fail :damaged }
}

// A value can't begin until the cell's previous entry has ended.
fn Journal.load_since(self, edit input: Reader, previous: Int, latest: Version) -> Version
    fails LoadProblem {
  since = input.below(Int(latest) + 1)
  if previous >= @segment_start(since) { fail :damaged }
  since
}

// Visits all of a cell's values, in the way that `each_value` visits some.
pub fn Journal.each_stored_value(self, cell: u32, visit: fn(T, Version)) {
  var at = @cells[cell].previous
  visit(@cells[cell].value, if at == no_entry { 0 } else { @cells[cell].since })
  while at != no_entry {
    entry = @log[at]
    at = entry.previous
    visit(entry.value, if at == no_entry { 0 } else { entry.since })
  }
}

// Visits each span of versions in which a cell has no value.
pub fn Journal.each_gap(self, cell: u32, visit: fn(Span)) {
  var at = @cells[cell].previous, end = @cells[cell].since
  while at != no_entry {
    if at < @segment_starts[end - 1] {
      visit(Span { start: Version(@segment_starts.partition_point(first => first <= at)), end })
    }

    (at, end) = (@log[at].previous, @log[at].since)
  }

  if end > 0 { visit(Span { start: 0, end }) }
}
