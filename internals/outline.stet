// Finds each cell's first entry in a part of the log, without reading its later ones. So a return
// past a million changes to one field reads only a few hundred of them.

part of journal

const block_size = 32

// For each block of the log, the outline has a section that ends with that block. Sections are
// 1, 2, 1, 4, 1, 2, 1, 8 … blocks long, as in a Fenwick tree, so a few of them span any part of the
// log. One that only has entries whose `previous` is in the part can be skipped.
type Section { first_block: Size, least_previous: Int }

fn Journal.extend_outline(edit self) {
  claim if (old self).is_sound() { @is_sound() }

  while @indexes.outline.size < @indexable_size() / block_size {
    @indexes.outline.push(@next_section())
  }
}

fn Journal.next_section(self) -> Section {
  claim if @is_sound() { is_section(@log, result, @indexes.outline.size) }

  (block, start) = (@indexes.outline.size, @indexes.outline.size * block_size)
  var section = Section {
    first_block: block,
    least_previous: @log[start + block_size - 1].previous,
  }

  for at in start..start + block_size {
    section.least_previous = min(section.least_previous, @log[at].previous)
  }

  while section.first_block > 0 {
    earlier = @indexes.outline[section.first_block - 1]
    if section.first_block - earlier.first_block != block + 1 - section.first_block { break }
    section = Section {
      ..earlier,
      least_previous: min(earlier.least_previous, section.least_previous),
    }
  }

  section
}

// The entries from start up to, but not including, end.
data Part { start: Size, end: Size }

// Lists parts that have each cell's first entry from `start` up to `end`, in order.
fn Journal.parts_to_read(self, start: Size, end: Size) -> List<Part> {
  claim if @is_sound() {
    are_within(result, start, end) and @has_firsts(result, start, start, end)
  }

  var parts = List<Part>(), at = end, part_end = end
  while at > start {
    invariant if @is_sound() {
      at <= part_end <= end
        and are_within(parts, start, end)
        and @has_firsts(parts, start, part_end, end)
    }

    block = (at - 1) / block_size
    if @indexes.outline.get(block) is some(section) and section.least_previous >= start {
      if at < part_end { parts.push(Part { start: at, end: part_end }) }
      at = section.first_block * block_size
      part_end = at
    } else {
      at = block * block_size
    }
  }

  if start < part_end { parts.push(Part { start, end: part_end }) }
  parts.reverse()
  parts
}

// Lists each cell's first entry from `start` up to `end`, in order.
fn Journal.first_entries(self, start: Size, end: Size) -> List<Size> {
  claim if @is_sound() {
    (every at in result { start <= at < @log.size }) and every at in start..end {
      if @is_first(at, start) { result.has(at) }
    }
  }

  var entries = List<Size>()
  parts = @parts_to_read(start, end)
  for done, part in parts {
    invariant if @is_sound() {
      (every at in entries { start <= at < @log.size }) and every at in start..end {
        if @is_first(at, start) and is_in(parts[..done], at) { entries.has(at) }
      }
    }

    for at in part.start..part.end {
      if @log[at].previous < start { entries.push(at) }
    }
  }

  entries
}
