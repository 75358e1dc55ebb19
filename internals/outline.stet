// Finds each cell's first entry in a part of the log, without reading its later ones. So a return
// past a million changes to one field reads little more than one of them.

part of journal

const block_size = 32

// The outline has a run for each block of the log, which ends with that block. No entry in it
// follows one before `least_previous`. Runs are 1, 2, 1, 4, 1, 2, 1, 8 … blocks long, as in a
// Fenwick tree, so a few of them make up any part of the log.
type Run { start: Size, least_previous: Int }

// It leaves out the last segment, since sealing can still move those entries.
fn Journal.extend_outline(edit self) {
  while @outline.size < @segment_starts[@present() - 1] / block_size {
    end = (@outline.size + 1) * block_size
    var run = Run { start: end - block_size, least_previous: Int.max_value() }
    for entry in @log[run.start..end] {
      run.least_previous = min(run.least_previous, entry.previous)
    }

    while run.start > 0 {
      earlier = @outline[run.start / block_size - 1]
      if run.start - earlier.start != end - run.start { break }
      run = Run { ..earlier, least_previous: min(earlier.least_previous, run.least_previous) }
    }

    @outline.push(run)
  }
}

// Lists each cell's first entry from `start` up to `end`, in order.
fn Journal.first_entries(self, start: Size, end: Size) -> List<Size> {
  var entries = List<Size>(), at = end
  while at > start {
    if at % block_size == 0
        and @outline.get(at / block_size - 1) is some(run)
        and run.least_previous >= start {
      at = run.start
    } else {
      at -= 1
      if @log[at].previous < start { entries.push(at) }
    }
  }

  entries.reverse()
  entries
}
