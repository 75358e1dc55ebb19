// The steps of a collection. This is the only one of its modules that looks inside a value.

part of undoheap

// `kept` has to be increasing. For proofs, it returns whether the trace kept its claim.
fn History.keep_versions(edit self, kept: [Version]) -> ProofOnly<Bool> {
  spec before = old self

  claim if before.has_sound_parts() and result {
    @has_sound_parts()
      and @has_issued_all_of(before)
      and @present() == @slots.first_fresh == kept.size
      and every moment in 0..=kept.size {
        @shows_part_of(moment, before, kept.get(moment) else before.present())
      }
  }

  start = @slots.begin_collection(kept, @support.has_base())
  merge = @fields.begin_merge(Window.new(start, kept, @fields.present()))
  prove if before.has_sound_parts() {
    every index: u32 {
      every moment in 0..=@present() {
        @slots.exists_at(index, moment) == before.slots.exists_at(index, moment)
      }
    }
  }

  prove if before.has_sound_parts() {
    @is_collecting(merge) and every number in 0..=kept.size {
      @shows_all_alike(merge.window.old_number(number), before, merge.window.old_number(number))
    }
  }

  findings = @trace(merge)
  spec was_traced_well = @can_rely_on(findings, merge.window)
  @free(@apply_findings(findings, merge))
  proof_only(was_traced_well)
}

// Leaves each kept moment with the objects that were found for it. Returns those that none has.
fn History.apply_findings(edit self, findings: Findings, take merge: Merge<V>) -> List<u32> {
  spec before = old self
  spec window = (old merge).window
  spec is_ready = before.is_collecting(old merge) and before.can_rely_on(findings, window)

  claim if is_ready {
    @has_sound_parts()
      and @has_issued_all_of(before)
      and @slots.are_lost(result)
      and @present() == @slots.first_fresh == window.kept_count()
      and every number in 0..=@present() {
        @shows_part_of(number, before, window.old_number(number))
          and every index in 0..@slots.slots.size {
            @slots.exists_at(index, number) == before.will_have(findings, index, number)
          }
      }
  }

  lost =
    @slots.finish_collection(findings.objects, findings.reachable_in, merge.window.new_present())
  @merge_fields(findings.objects, edit merge)
  spec merged = merge
  prove if is_ready { merge.can_finish() }
  @fields.finish_merge(merge)
  prove if is_ready {
    every index, slot in @slots.slots {
      every number in 0..=@present() {
        if @slots.exists_at(index, number) {
          every cell in slot.cells.start..slot.cells.end {
            before.fields.seen_at(cell, window.old_number(number)) is some(value)
              and identical(@fields.seen_at(cell, number), some(value))
          }
        }
      }
    }
  }

  lost
}

// Leaves these objects with only the values that they show in some kept version.
fn History.merge_fields(edit self, objects: [u32], edit merge: Merge<V>) {
  spec is_ready = (old self).can_merge(old merge, objects)

  claim if is_ready {
    merge.goes_on_from(old merge) and @has_merged(merge, objects)
  }

  var batch_cells = List<u32>()
  for first in 0..objects.size by batch_size {
    batch = objects[first..].first_items(batch_size)
    @slots.list_cells(batch, edit batch_cells)
    for cell in batch_cells { @fields.prefetch(cell) }
    @fields.prefetch_chains(merge, batch_cells)
    for at in first..first + batch.size {
      invariant if is_ready {
        merge.goes_on_from(old merge) and @has_merged(merge, objects[..at])
      }

      @merge_object(objects[at], edit merge)
    }
  }
}

inline fn History.merge_object(edit self, slot: u32, edit merge: Merge<V>) {
  spec cells = (old self).slots.cells_of(slot)
  spec is_ready = (old self).fields.is_merging(old merge) and every cell in cells.start..cells.end {
    cell < (old merge).wanted.size and (old merge).wanted[cell] is none
  }

  claim if is_ready { @has_merged_more(merge, old merge, slot, cells.end) }

  (own, lifetime) = (@slots.cells_of(slot), @slots.versions_of(slot))
  for cell in own.start..own.end { @fields.merge_cell(edit merge, cell, lifetime) }
}

fn History.free(edit self, lost: [u32]) {
  spec is_ready = (old self).has_sound_parts() and (old self).slots.are_lost(lost)

  claim if is_ready { @looks_like(old self) }

  @object_count -= lost.size
  var first_gap = u32(@fields.cell_count())
  for at, slot in lost {
    invariant if is_ready { @looks_like(old self) and @slots.are_lost(lost[at..]) }
    invariant if is_ready {
      @has_gap(first_gap, min(first_gap + 1, @fields.cell_count()))
    }

    cells = @slots.free(slot)
    if cells.start < cells.end { first_gap = min(first_gap, cells.start) }
  }

  @close_gaps(first_gap)
}

// Moves the cells of the objects that are left down over those of the freed ones.
fn History.close_gaps(edit self, first_gap: u32) {
  spec is_ready = (old self).has_sound_parts()
    and (old self).has_gap(first_gap, min(first_gap + 1, (old self).fields.cell_count()))

  claim if is_ready { @looks_like(old self) }

  var size = first_gap, cell = first_gap
  while cell < @fields.cell_count() {
    invariant if is_ready { @looks_like(old self) and @has_gap(size, cell) }
    invariant if is_ready and size == cell { @has_gap(cell, min(cell + 1, @fields.cell_count())) }

    owner = @fields.owner_of(cell)
    cells = @slots.cells_of(owner)
    if cells.start == cell < cells.end {
      @move_object(owner, size)
      (size, cell) = (size + (cells.end - cells.start), cells.end)
    } else {
      cell += 1
    }
  }

  // allow(slow-guard): it looks only at as many cells as were freed.
  @fields.truncate_cells(size)
}

fn History.move_object(edit self, slot: u32, start: u32) {
  spec before = old self
  spec from = before.slots.cells_of(slot)
  spec is_ready =
    before.has_sound_parts() and start < from.start < from.end and before.has_gap(start, from.start)

  claim if is_ready {
    @looks_like(before) and @has_gap(start + from.end - from.start, from.end)
  }

  cells = @slots.cells_of(slot)
  for offset in 0..cells.end - cells.start {
    invariant if is_ready { @has_moved(before, cells.start, start, offset) }

    @fields.move_cell(cells.start + offset, start + offset)
  }

  // No other object's cells overlap these, since a cell has only one owner.
  prove every index, other in before.slots.slots {
    if is_ready and index != slot and other.cells.start < other.cells.end {
      other.cells.end <= from.start or from.end <= other.cells.start
    }
  } by {
    prove not (other.cells.start < from.end and from.start < other.cells.end)
      or before.fields.owner(max(other.cells.start, from.start)) == slot
  }

  @slots.move_cells(slot, start)
}

// Finds the versions that reach each object that may have come or gone in the window.
fn History.trace(edit self, merge: Merge<V>) -> Findings {
  tested claim @can_rely_on(result, merge.window)

  asked = @objects_to_review(merge)
  var cells = List<u32>(), joiner = LinkJoiner.new()  // Every batch reuses their memory.
  @support.trace(
    merge.window,
    @slots.count(),
    asked,
    visit => each_changed_link(@fields, merge, visit),
    (objects, visit) => {
      @slots.list_cells(objects, edit cells)
      each_link_in(@fields, merge, cells, edit joiner, visit)
    },
  )
}

// The objects that the later steps have to work on, whatever the trace finds.
fn History.objects_to_review(self, merge: Merge<V>) -> List<u32> {
  var objects = copy @slots.recent

  // Even an object that's been gone for a long time can be written to, by going back to it.
  if @fields.has_rewritten_before(merge.window.start) {
    for cell in merge.changed_cells {
      owner = @fields.owner_of(cell)
      if not @support.is_ranked(owner) { objects.push(owner) }
    }

    objects.sort_by_int(slot => slot)
    objects.dedup()
  }

  objects
}

fn each_changed_link<V: Linked>(fields: Journal<V>, merge: Merge<V>, visit: fn(Link)) {
  var joiner = LinkJoiner.new()
  for cells in merge.changed_cells.chunks(batch_size) {
    each_link_in(fields, merge, cells, edit joiner, visit)
  }
}

// Visits the links that a batch of cells have had in the window.
fn each_link_in<V: Linked>(
  fields: Journal<V>,
  merge: Merge<V>,
  cells: [u32],
  edit joiner: LinkJoiner,
  visit: fn(Link),
) {
  fields.prefetch_chains(merge, cells)
  for cell in cells.first_items(lookahead) { fields.prefetch(cell) }
  for at, cell in cells {
    if cells.get(at + lookahead) is some(coming) { fields.prefetch(coming) }
    if cells.get(at + lookahead / 2) is some(coming) { fields.prefetch_entry(merge, coming) }
    source = fields.owner_of(cell)
    fields.each_value(merge, cell, (value, since) => {
      value.each_link(target => joiner.add_link(target.slot))
      joiner.end_value(source, since)
    })
  }

  joiner.drain(visit)
}
