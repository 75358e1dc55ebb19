// The three indexes that spare a return from reading all of the log since its version.
//
// - The landmarks find one cell's value in a version. They serve reads of the past, putting back
//   and the shortcut's lookups, whenever the cell has more than a few newer entries.
// - The outline finds every cell's first entry in a part of the log. It serves each restore that
//   doesn't take the shortcut, and tells the shortcut which cells have been written.
// - The shortcut lists the cells that differed at the last far restore. It serves the next far one,
//   if looking those up is quicker than going by the outline.
//
// None changes an answer, so each may be missing or cover only the start of the log, and none is
// saved. The first two are extended here, when a visit to the past needs them. Each far restore
// leaves a new shortcut.
//
// Writing and sealing make none of them stale. Only a collection does, when it merges entries or
// moves cells, and `Indexes` has a method for each of those.

part of journal

type Indexes {
  landmarks: Landmarks = Landmarks.new(),
  outline: List<Section> = [],
  shortcut: Shortcut? = none,
}

// It leaves out the last segment, since sealing can still move those entries.
fn Journal.indexable_size(self) -> Size { @segment_starts[@present() - 1] }

inline fn Journal.index_for_reading(edit self) {
  @indexes.landmarks.extend_to(@indexable_size(), at => @log[at].cell)
}

inline fn Journal.index_for_restoring(edit self) {
  @index_for_reading()
  @extend_outline()
}

// The entries from this one on are about to be merged, and their versions to get new numbers.
fn Indexes.forget_from(edit self, first_entry: Size) {
  @landmarks.truncate(first_entry)
  @outline.truncate(first_entry / block_size)
  @shortcut = none
}

// The outline names no cells, so it stays true.
inline fn Indexes.move_cell(edit self, from: u32, to: u32, has_entries: Bool) {
  if has_entries { @landmarks.move_cell(from, to) }
  @shortcut = none
}
