// The steps of a collection. This is the only one of its modules that looks inside a value.

part of undoheap

// `kept` has to be increasing.
fn History.keep_versions(edit self, kept: [Version]) {
  start = @slots.begin_collection(kept, @support.has_base())
  var merge = @fields.begin_merge(Window.new(start, kept, @fields.present()))
  findings = @trace(merge)
  lost = @slots.finish_collection(findings.objects, findings.reachable_in, Version(kept.size))
  @merge_fields(findings.objects, edit merge)
  @fields.finish_merge(merge)
  @free(lost)
}

// Leaves these objects with only the values that they show in some kept version.
fn History.merge_fields(edit self, objects: [u32], edit merge: Merge<V>) {
  var batch_cells = List<u32>()
  for batch in objects.chunks(batch_size) {
    @list_cells(batch, edit batch_cells)
    for cell in batch_cells { @fields.prefetch(cell) }
    @fields.prefetch_chains(merge, batch_cells)
    for slot in batch {
      (cells, lifetime) = (@slots.cells_of(slot), @slots.versions_of(slot))
      for cell in cells.start..cells.end { @fields.merge_cell(edit merge, cell, lifetime) }
    }
  }
}

fn History.free(edit self, lost: [u32]) {
  @object_count -= lost.size
  var first_gap = u32(@fields.cell_count())
  for slot in lost {
    cells = @slots.free(slot)
    if cells.start < cells.end { first_gap = min(first_gap, cells.start) }
  }

  @close_gaps(first_gap)
}

// Moves the cells of the objects that are left down over those of the freed ones.
fn History.close_gaps(edit self, first_gap: u32) {
  var size = first_gap, cell = first_gap
  while cell < @fields.cell_count() {
    owner = @fields.owner_of(cell)
    cells = @slots.cells_of(owner)
    if cell < cells.end {
      @move_object(owner, size)
      (size, cell) = (size + (cells.end - cells.start), cells.end)
    } else {
      cell += 1
    }
  }

  // allow(slow-guard): it looks only at as many cells as were freed.
  @fields.truncate_cells(size)
}

fn History.move_object(edit self, slot: u32, start: u32) {
  cells = @slots.cells_of(slot)
  for offset in 0..cells.end - cells.start {
    @fields.move_cell(cells.start + offset, start + offset)
  }

  @slots.move_cells(slot, start)
}

// The lists are for one batch, and are kept to save allocating them.
type Scanner {
  scanned_count: Size = 0,
  cells: List<u32> = [],
  joiner: LinkJoiner = LinkJoiner.new(),
  links: List<Link> = [],
}

// Finds the versions that reach each object that may have come or gone in the window.
fn History.trace(edit self, merge: Merge<V>) -> Findings {
  var scanner = Scanner {}
  @support.begin_trace(@slots.count())
  if @support.has_base() {
    for batch in merge.changed_cells.chunks(batch_size) {
      @read_values(merge, batch, edit scanner.joiner)
      @list_links(edit scanner, link => not lasts_throughout(link.versions))
      @support.add_changed_links(scanner.links, merge.window)
    }
  } else {
    var changed = List<Link>()
    while @scan_objects(merge, edit scanner) {
      @support.rank_by_lasting_links(scanner.links, edit changed)
    }

    @support.add_changed_links(changed, merge.window)
  }

  while @scan_objects(merge, edit scanner) {
    @support.add_suspects_links(scanner.links, merge.window)
  }

  // Even an object that's been gone for a long time can be written to, by going back to it.
  var asked = copy @slots.recent
  if @fields.has_rewritten_before(merge.window.start) {
    for cell in merge.changed_cells {
      owner = @fields.owner_of(cell)
      if not @support.is_ranked(owner) { asked.push(owner) }
    }

    asked.sort_by_int(slot => slot)
    asked.dedup()
  }

  @support.finish_trace(merge.window, asked)
}

// Lists the links of the next objects that are to be scanned. Returns false if there are none.
fn History.scan_objects(self, merge: Merge<V>, edit scanner: Scanner) -> Bool {
  batch = @support.to_scan[scanner.scanned_count..].first_items(batch_size)
  scanner.scanned_count += batch.size
  @list_cells(batch, edit scanner.cells)
  @read_values(merge, scanner.cells, edit scanner.joiner)
  @list_links(edit scanner, _ => true)
  not batch.is_empty()
}

fn History.list_cells(self, objects: [u32], edit cells: List<u32>) {
  cells.clear()
  for slot in objects { @slots.prefetch(slot) }
  for slot in objects {
    own = @slots.cells_of(slot)
    for cell in own.start..own.end { cells.push(cell) }
  }
}

fn History.read_values(self, merge: Merge<V>, cells: [u32], edit joiner: LinkJoiner) {
  @fields.prefetch_chains(merge, cells)
  for cell in cells.first_items(lookahead) { @fields.prefetch(cell) }
  for at, cell in cells {
    if cells.get(at + lookahead) is some(coming) { @fields.prefetch(coming) }
    if cells.get(at + lookahead / 2) is some(coming) { @fields.prefetch_entry(merge, coming) }
    source = @fields.owner_of(cell)
    @fields.each_value(merge, cell, (value, since) => {
      value.each_link(target => joiner.add_link(target.slot))
      joiner.end_value(source, since)
    })
  }
}

fn History.list_links(self, edit scanner: Scanner, is_wanted: fn(Link) -> Bool) {
  scanner.links.clear()
  scanner.joiner.drain(link => if is_wanted(link) {
    @support.prefetch(link)
    scanner.links.push(link)
  })
}
