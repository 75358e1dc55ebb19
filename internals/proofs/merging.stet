// What holds during a merge, and lemmas about it.

part of journal

spec fn Journal.is_ready_for(self, window: Window) -> Bool {
  @is_sound()
    and @postponed.is_empty()
    and window.old_present() == @sealed_count()
    and @has_landmarks_before(@start_of(window.start))
}

spec fn Merge.is_sound(self) -> Bool {
  @original.is_ready_for(@window)
    and @first_entry == @original.start_of(@window.start)
    and @ends.size == @original.log.size - @first_entry
}

spec fn Merge.has_true_ends(self) -> Bool {
  every at, end in @ends { @original.is_new_end(@window, @first_entry + at, end) }
}

// The kept versions, the present and the versions before the window have lost no value.
spec fn Journal.has_kept_values_of(self, earlier: Journal<T>, window: Window) -> Bool {
  @cells.size == earlier.cells.size and every cell in 0..@cells.size {
    @owner(cell) == earlier.owner(cell) and every number in 0..=window.kept_count() {
      was = earlier.seen_at(cell, window.old_number(number))
      was is none or identical(@seen_at(cell, window.old_number(number)), was)
    }
  }
}

// Whether this is the new number of the first kept version after the entry's segment.
spec fn Journal.is_new_end(self, window: Window, at: Int, end: Int) -> Bool {
  0 <= end <= window.kept_count() and every number in 0..=window.kept_count() {
    (number < end) == (@start_of(window.old_number(number)) <= at)
  }
}

spec fn Journal.is_between(self, window: Window, at: Int, end: Int) -> Bool {
  window.start <= end <= window.kept_count()
    and at < @start_of(window.old_number(end))
    and (end == window.start or @start_of(window.old_number(end - 1)) <= at)
}

// Some entries before `at` are being moved down to before `size`, in their order. `sources` says
// where each was. Those from `at` on, and those before `first`, are still in place.
spec fn is_closed_up<T: Owned>(
  log: [Entry<T>],
  before: [Entry<T>],
  sources: [Int],
  first: Int,
  at: Int,
) -> Bool {
  0 <= first <= sources.size <= at <= log.size == before.size
    and (every other in at..log.size { identical(log[other], before[other]) })
    and every place, source in sources {
      place <= source < at
        and (place >= first or (source == place and log[place].previous == before[place].previous))
        and identical(log[place].value, before[source].value)
        and log[place].since == before[source].since
        and log[place].cell == before[source].cell
        and every earlier in 0..place { sources[earlier] < source }
    }
}

// The entries before `size` are linked again, and so is each cell whose oldest entry has come up.
spec fn Journal.is_relinked(self, before: Journal<T>, first: Int, size: Int, at: Int) -> Bool {
  @cells.size == before.cells.size
    and 0 <= first <= at <= before.log.size
    and are_linked(@log, size)
    and every number, cell in @cells {
      if cell.previous < at {
        is_last(@log, size, number, cell.previous)
      } else {
        cell.previous == before.cells[number].previous
          and every passed in first..at { before.log[passed].cell != number }
      }
    }
}

// Partway through `thin`, which has given the first `version_count` segments their new starts.
spec fn Journal.is_thinning(
  self,
  before: Journal<T>,
  window: Window,
  sources: [Int],
  version_count: Int,
  at: Int,
) -> Bool {
  first = before.start_of(window.start)
  is_closed_up(@log, before.log, sources, first, at)
    and @is_relinked(before, first, sources.size, at)
    and (every number, cell in @cells {
      was = before.cells[number]
      identical(cell.value, was.value)
        and cell.since == was.since
        and cell.owner == was.owner
        and if cell.previous < at {
          cell.previous >= first or every passed in first..at { before.log[passed].cell != number }
        }
    })
    and @segment_starts.size == before.segment_starts.size
    and (every version, start in @segment_starts {
      if version <= window.start or version >= version_count {
        start == before.segment_starts[version]
      }
    })
    and (every version, start in @segment_starts {
      if version < version_count {
        start <= sources.size and every place, source in sources {
          (start <= place) == (before.segment_starts[version] <= source)
        }
      }
    })
    and every passed in 0..at {
      if before.is_needed(window, passed) { sources.has(passed) }
    }
}

spec fn Journal.is_needed(self, window: Window, at: Int) -> Bool {
  at < @start_of(window.start)
    or (at < @log.size and any version in window.kept { @covers(at, @log[at].cell, version) })
}

// At most one entry covers a version.
proof fn entry_gives_value<T: Owned + Copy + Key>(
  journal: Journal<T>,
  at: Int,
  cell: Int,
  version: Int,
) {
  require journal.has_ordered_segments()
    and journal.has_whole_chains()
    and journal.has_separate_spans()
  require journal.covers(at, cell, version)
  claim identical(journal.value_at(cell, version), some(journal.log[at].value))
}

proof fn thinning_is_sound<T: Owned + Copy + Key>(
  after: Journal<T>,
  before: Journal<T>,
  window: Window,
  sources: [Int],
) {
  require before.is_ready_for(window)
    and after.is_thinning(before, window, sources, before.sealed_count(), before.log.size)
  require after.postponed.is_empty() and identical(after.landmarks, before.landmarks)

  spec thinned = Journal { ..after, log: after.log[..sources.size] }
  claim thinned.is_ready_for(window) and thinned.has_kept_values_of(before, window)

  prove thinned.has_ordered_segments() by {
    prove every later, start in thinned.segment_starts {
      every earlier in 0..later { thinned.segment_starts[earlier] <= start }
    } by {
      if start < sources.size { prove before.segment_starts[later] <= sources[start] }
    }
  }

  prove thinned.has_whole_chains()
  prove every place, source in sources {
    every version in 0..=before.sealed_count() {
      (thinned.start_of(version) <= place) == (before.start_of(version) <= source)
    }
  }

  prove thinned.has_separate_spans()
  prove thinned.has_landmarks_before(thinned.start_of(window.start))
  prove every cell in 0..before.cells.size {
    every number in 0..=window.kept_count() {
      was = before.value_at(cell, window.old_number(number))
      was is none or identical(thinned.value_at(cell, window.old_number(number)), was)
    }
  } by {
    version = window.old_number(number)
    at = before.entry_of(cell, version)
    if at != no_entry {
      if window.start > 0 { prove window.kept[0] == window.start }
      prove before.is_needed(window, at)
      entry_gives_value(thinned, sources.find(at) else 0, cell, version)
      entry_gives_value(before, at, cell, version)
    }
  }
}
