// The journal's share of a collection. It reads only the window's part of the log, and the cells
// that have entries there.

part of journal

// A merge that's under way. The journal can't be used for anything else until `finish_merge`.
pub unique type Merge<T: Owned + Copy + Key> {
  pub readonly window: Window,
  // The cells that have entries in the window.
  pub readonly changed_cells: List<u32>,
  // Where those entries start.
  first_entry: Size,
  // For each of them, the new number of the version at which it ends, or `dropped`.
  ends: List<Version>,
  // Whether `thin` has dropped entries, which may have left equal values next to each other.
  was_thinned: Bool,
  // Whether the cells have enough entries for `prefetch_chains` to pay.
  is_worth_prefetching: Bool,
  first_fresh: Version,
  old_present: Version,
  // For proofs: the journal as it was when merging began, and the versions that each cell has been
  // merged for, if it has.
  pub readonly original: ProofOnly<Journal<T>>,
  pub readonly wanted: ProofOnly<List<VersionSet?>>,
} must finish

// Takes the old version at which a value began, and the entry before it. Returns that entry if a
// seal or a collection has already found that the two differ, since comparing them can be slow.
fn Merge.known_to_differ(self, since: Version, previous: Int) -> Int {
  if @was_thinned or since == @first_fresh or since == @old_present { no_entry } else { previous }
}

const dropped: Version = 0
const all_versions = VersionSet.of(Span { start: 0, end: open_end })

pub fn Journal.begin_merge(edit self, take window: Window) -> Merge<T> {
  spec is_ready =
    (old self).is_sound() and (old window).old_present() == (old self).sealed_count() < open_end

  claim identical(result.window, old window) and identical(result.original, self)
  claim every wanted in result.wanted { wanted is none }
  claim if is_ready {
    @is_merging(result) and @has_kept_values_of(old self, result.window)
  }

  @catch_up()
  @canceled.sort()
  @gaps_end = min(@gaps_end, window.start)  // The merge finds the later ones again.
  first_entry = @segment_start(window.start)
  @indexes.forget_from(first_entry)
  changed_cells = @cells_changed_from(first_entry)
  has_long_chains = @log.size - first_entry > 2 * changed_cells.size
  prove if is_ready {
    @is_ready_for(window) and @has_kept_values_of(old self, window)
  }

  if has_long_chains { @thin(window) }

  ends = @new_ends(window)
  Merge {
    window,
    changed_cells,
    first_entry,
    ends,
    was_thinned: has_long_chains,
    is_worth_prefetching: has_long_chains,
    first_fresh: @first_fresh,
    old_present: @present(),
    original: proof_only(self),
    wanted: proof_only(nothing_merged(@cells.size)),
  }
}

// The segments from one kept version up to the next become one. An entry there either covers that
// version, as at most one for each cell can, or covers no kept version at all.
fn Journal.new_ends(self, window: Window) -> List<Version> {
  spec is_ready = @has_ordered_segments() and window.old_present() == @sealed_count()

  claim if is_ready {
    result.size == @log.size - @start_of(window.start)
      and every at, end in result { @is_new_end(window, @start_of(window.start) + at, end) }
  }

  first_entry = @segment_start(window.start)
  var ends = List<Version>()
  ends.reserve_exact(@log.size - first_entry)
  for offset, version in window.kept {
    invariant if is_ready {
      ends.size == (if offset == 0 { 0 } else { @start_of(window.kept[offset - 1]) - first_entry })
        and every at, end in ends { @is_between(window, first_entry + at, end) }
    }

    ends.grow_to(@segment_starts[version] - first_entry, Version(offset + window.start))
  }

  ends.grow_to(@log.size - first_entry, window.new_present())
  ends
}

// Lists the cells in the order of their oldest entries from this position on.
fn Journal.cells_changed_from(self, first_entry: Size) -> List<u32> {
  var cells = List.filled(min(@log.size - first_entry, @cells.size + 1), u32(0)), count = 0
  for entry in @log[first_entry..] {
    // An `if` here would be hard to predict.
    cells[count] = entry.cell
    count += Int(entry.previous < first_entry)
  }

  cells.truncate(count)
  cells
}

// Drops the entries that the merge has no use for, in one pass along the log, which is much faster
// than following each cell's. A cell's oldest entry stays, since `finish_merge` goes by those.
fn Journal.thin(edit self, window: Window) {
  spec before = old self
  spec is_ready = before.is_ready_for(window)

  claim if is_ready {
    @is_ready_for(window) and @has_kept_values_of(before, window)
  }

  claim if is_ready { @start_of(window.start) == before.start_of(window.start) }

  var needed = window.kept + @canceled
  if @first_fresh > 0 { needed.push(@first_fresh - 1) }
  needed.sort()

  // An entry covers a needed version if it began before `needed_end`.
  first_entry = @segment_start(window.start)
  var size = first_entry, passed_count = 0, needed_end: Version = 0
  spec var sources = range_list(0, first_entry)
  for version in window.start..@present() {
    invariant size == sources.size
      and 0 <= passed_count <= needed.size
      and @segment_starts.size == before.segment_starts.size
    invariant if is_ready {
      @is_thinning(before, window, sources, version, before.start_of(version))
    }

    while needed.get(passed_count) is some(passed) and passed <= version {
      invariant every earlier in needed[..passed_count] { earlier < needed_end }

      (passed_count, needed_end) = (passed_count + 1, passed + 1)
    }

    for at in replace(edit @segment_starts[version], size)..@segment_start(version + 1) {
      invariant size == sources.size and @segment_starts.size == before.segment_starts.size
      invariant if is_ready { @is_thinning(before, window, sources, version + 1, at) }

      if @log.get(at + lookahead) is some(coming) { @cells.prefetch(coming.cell) }
      edit entry = @log[at]
      is_oldest = entry.previous < first_entry
      if entry.since >= needed_end and not is_oldest { continue }
      previous = replace(edit @cells[entry.cell].previous, size)
      if not is_oldest { entry.previous = previous }
      @log.swap(size, at)
      size += 1
      spec sources = sources + [at]
    }
  }

  proof if is_ready { thinning_is_sound(self, before, window, sources) }
  @log_peak = max(@log_peak, @log.size)
  @log.truncate(size)
}

pub fn Journal.prefetch_entry(self, merge: Merge<T>, cell: u32) {
  @log.prefetch(max(@cells[cell].previous, merge.first_entry))
}

// Following one cell's entries means waiting for each in turn, so this follows many side by side.
pub fn Journal.prefetch_chains(self, merge: Merge<T>, cells: [u32]) {
  if not merge.is_worth_prefetching { return }
  var cursors = cells.map(cell => @cells[cell].previous)
  for _ in 0..max_prefetch_depth {
    cursors.retain(at => at >= merge.first_entry)
    for edit at in cursors {
      merge.ends.prefetch(at - merge.first_entry)
      @log.prefetch(at)
      at = @log[at].previous
    }
  }
}

// Much more than this for each cell of a batch would push the first entries out of the cache again.
const max_prefetch_depth = 64

// Fetches the changed cells' chains a batch at a time, for a pass along the window's entries. That
// meets their oldest entries in the order of `changed_cells`.
type ChainPrefetcher { met_count: Int = 0 }

inline fn ChainPrefetcher.pass<T: Owned + Copy + Key>(
  edit self,
  journal: Journal<T>,
  merge: Merge<T>,
  at: Size,
) {
  if not merge.is_worth_prefetching or journal.log[at].previous >= merge.first_entry { return }
  if @met_count % batch_size == 0 {
    journal.prefetch_chains(merge, merge.changed_cells[@met_count..].first_items(batch_size))
  }

  @met_count += 1
}

// Visits the values that a cell has in the window's kept versions, or in the last version that the
// previous collection kept. They come newest first, each with the old number of its first version.
// The oldest is given as if it had always been there. The cell mustn't have been merged yet.
pub inline fn Journal.each_value(self, merge: Merge<T>, cell: u32, visit: fn(T, Version)) {
  newest = @cells[cell]
  var at = @traced_entry_from(merge, newest.previous)
  visit(newest.value, if at == no_entry { 0 } else { newest.since })
  while at != no_entry {
    entry = @log[at]
    at = @traced_entry_from(merge, entry.previous)
    visit(entry.value, if at == no_entry { 0 } else { entry.since })
  }
}

// Follows a cell's entries back from this one, to the first that `each_value` visits.
inline fn Journal.traced_entry_from(self, merge: Merge<T>, newest: Int) -> Int {
  var at = newest
  while at >= merge.first_entry {
    since = @log[at].since
    if since < @first_fresh and at >= @segment_starts[@first_fresh - 1] { return at }
    if merge.window.renumber(since) < merge.ends[at - merge.first_entry] { return at }
    at = @log[at].previous
  }

  no_entry
}

// Drops each of the cell's values that no wanted version held, and joins equal values that then
// follow one another. Where a cell isn't wanted, restoring a version leaves it with one of its
// other values. If it has entries before the window, the value after those has to be wanted.
pub fn Journal.merge_cell(edit self, edit merge: Merge<T>, cell: u32, wanted: VersionSet) {
  spec is_ready =
    (old self).is_merging(old merge) and cell < old @cells.size and (old merge).wanted[cell] is none

  claim if is_ready {
    @is_merging(merge)
      and merge.goes_on_from(old merge)
      and identical(merge.wanted, (old merge).wanted.with_item_at(cell, some(wanted)))
  }

  var start = merge.window.renumber(@cells[cell].since)

  // A canceled restore would have split the value at the present, and its older part may be
  // unwanted.
  present = merge.window.new_present()
  if not @canceled.is_empty()
      and not wanted.meets(Span { start, end: present })
      and @would_log(cell, @canceled) {
    start = present
  }

  @merge_values(edit merge, cell, start, wanted)
  proof if is_ready {
    staged = Staged { log: old @log, cells: old @cells, sources: [] }
    cell_is_merged(
      old merge,
      merge,
      staged,
      old @log,
      @log,
      merge.first_entry,
      cell,
      @cells[cell],
      wanted,
    )
  }

  merge.note(cell, wanted)
}

fn Merge.note(edit self, cell: u32, wanted: VersionSet) {
  @wanted =
    proof_only(if cell < @wanted.size { @wanted.with_item_at(cell, some(wanted)) } else { @wanted })
}

// Where the oldest of a cell's values that have been kept so far is.
type OldestKept = none_yet | in_cell | in_log(Size)

// Goes back through the cell's values in the window. Each is dropped, joined to the oldest one
// that's been kept, or kept itself. This leaves the cell linked to its last entry before the
// window, and `finish_merge` links the rest.
inline fn Journal.merge_values(
  edit self,
  edit merge: Merge<T>,
  cell: u32,
  start: Version,
  wanted: VersionSet,
) {
  spec before = old merge
  spec is_ready = before.is_sound()
    and cell < old @cells.size
    and before.is_unmerged(old @log, cell, old @cells[cell])
    and before.may_start_at(cell, start, wanted)

  claim @cells.size == old @cells.size and every other in 0..@cells.size {
    other == cell or identical(@cells[other], old @cells[other])
  }

  claim if is_ready {
    merge.differs_only_in(@log, before, old @log, cell)
      and merge.is_merged(@log, cell, @cells[cell], wanted)
  }

  edit newest = @cells[cell]
  var differing_entry = merge.known_to_differ(newest.since, newest.previous)
  newest.since = start

  var kept: OldestKept = if wanted.meets(Span { start, end: open_end }) {
    :in_cell
  } else {
    :none_yet
  }

  while newest.previous >= merge.first_entry {
    invariant if is_ready {
      merge.differs_only_in(@log, before, old @log, cell)
        and newest.owner == merge.original.owner(cell)
        and merge.is_on_chain(cell, newest.previous)
        and merge.is_untouched(@log, cell, newest.previous)
    }

    invariant if is_ready { merge.is_renumbered(@log, cell, newest) }
    invariant if is_ready { merge.is_next_live(cell, newest.previous, kept.entry()) }
    invariant if is_ready and kept is :none_yet {
      every number: Version { not merge.is_due(cell, newest.previous, wanted, number) }
    }

    invariant if is_ready { merge.gives_all(@log, cell, newest, wanted) }

    at = newest.previous
    newest.previous = @log[at].previous
    old_since = @log[at].since
    since = merge.window.renumber(old_since)
    proof if is_ready { entry_is_all_that_is_due(merge, cell, at, since) }
    edit end = merge.ends[at - merge.first_entry]
    if not wanted.meets(Span { start: since, end }) {
      end = dropped
      continue
    }

    match kept {
      :none_yet => {
        // The present value isn't wanted, so the last one that is can live in the cell.
        swap(edit newest.value, edit @log[at].value)
        (newest.since, end, kept) = (since, dropped, :in_cell)
      }
      :in_cell if at != differing_entry and newest.value == @log[at].value =>
        (newest.since, end) = (since, dropped)
      :in_log(next) if at != differing_entry and @log[next].value == @log[at].value =>
        (@log[next].since, end) = (since, dropped)
      :in_cell | :in_log(_) => {
        next_start = if kept is :in_log(next) { @log[next].since } else { newest.since }
        if end < next_start { @gaps_end = max(@gaps_end, next_start) }
        (@log[at].since, kept) = (since, :in_log(at))
      }
    }

    differing_entry = merge.known_to_differ(old_since, newest.previous)
  }
}

// Merges the cells that haven't been, as wanted in every version, and closes the gaps in the log.
// Afterward the kept versions have their new numbers.
pub fn Journal.finish_merge(edit self, take merge: Merge<T>) {
  spec is_ready = (old self).is_merging(old merge) and (old merge).can_finish()

  claim if is_ready { @is_result_of(old merge) }

  var size = merge.first_entry, prefetcher = ChainPrefetcher {}
  @segment_starts.truncate(merge.window.start)
  spec var staged = Staged { log: @log, cells: @cells, sources: range_list(0, size) }
  for at in merge.first_entry..@log.size {
    invariant size == staged.sources.size and @log.size == old @log.size
    invariant if is_ready {
      merge.adds_to(old merge) and @is_finishing(merge, staged, at)
    }

    if @log.get(at + lookahead) is some(coming) { @cells.prefetch(coming.cell) }
    prefetcher.pass(self, merge, at)

    // A cell is merged when its oldest entry comes up, since that needs all of them in place.
    cell = @log[at].cell
    if @cells[cell].previous >= at {
      start = merge.window.renumber(@cells[cell].since)
      spec (before, log_before) = (merge, @log)
      @merge_values(edit merge, cell, start, all_versions)
      proof if is_ready {
        cell_is_merged(
          before,
          merge,
          staged,
          log_before,
          @log,
          at,
          cell,
          @cells[cell],
          all_versions,
        )
      }

      merge.note(cell, all_versions)
      spec staged = staged.with_merged(@log, at, cell, @cells[cell])
      prove if is_ready {
        merge.adds_to(old merge) and @is_finishing(merge, staged, at)
      }
    }

    end = merge.ends[at - merge.first_entry]
    if end == dropped { continue }
    if end > @segment_starts.size { @segment_starts.grow_to(end, size) }
    @log[at].previous = replace(edit @cells[cell].previous, size)
    @log.swap(size, at)
    size += 1
    spec staged = Staged { ..staged, sources: staged.sources + [at] }
  }

  cut_down(edit @log, size, edit @log_peak)
  @segment_starts.grow_to(merge.window.new_present(), size)
  @first_fresh = @present()
  @earliest_restored = open_end
  @canceled.clear()
  proof if is_ready { finishing_is_sound(self, merge, staged) }
  Merge { .. } = take merge
}

// Removes the cells from this one on, which mustn't have any entries.
pub fn Journal.truncate_cells(edit self, size: Size) {
  require every cell in size..@cells.size { @cells[cell].previous == no_entry }
  require size <= @cells.size
  claim @cells.size == size and every cell in 0..size { @has_cell_of(old self, cell, cell) }
  claim if (old self).is_sound() { @is_sound() }

  prove if @is_sound() {
    every at, entry in @log {
      entry.cell < @cells.size and at <= @cells[entry.cell].previous and entry.cell < size
    }
  }

  cut_down(edit @cells, size, edit @cells_peak)
}

// Giving memory back means copying the whole list, so a little is left for the next items to use.
fn cut_down<T: Owned>(edit items: List<T>, size: Size, edit peak: Size) {
  peak = max(peak, items.size)
  items.truncate(size)
  if peak - size > size / 4 {
    items.shrink_to_fit()
    peak = size
  }
}

// Moves a cell, with all its past, to one that has no entries.
pub fn Journal.move_cell(edit self, from: u32, to: u32) {
  require @cells[to].previous == no_entry
  claim @cells.size == old @cells.size
  claim if (old self).is_sound() {
    @is_sound() and @has_cell_of(old self, to, from) and every cell in 0..@cells.size {
      cell == from or cell == to or @has_cell_of(old self, cell, cell)
    }
  }

  var at = @cells[from].previous
  @cells.swap(from, to)
  @indexes.move_cell(from, to, has_entries: at != no_entry)
  while at != no_entry {
    invariant if (old self).is_sound() { @is_relabeling(old self, from, to, at) }

    @log[at].cell = to
    at = @log[at].previous
  }
}
