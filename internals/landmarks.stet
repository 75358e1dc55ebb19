// A sample of the log's positions, listed by cell. A search through the entries of a cell that has
// changed thousands of times can start from one of these, as in a skip list.

// Each block of this many entries has one landmark.
const block_size = 64

// `cells` has the cell of each block's landmark.
pub type Landmarks { by_cell: Map<u32, List<Size>>, cells: List<u32> }
  claim every cell, positions in @by_cell {
    every at, position in positions {
      @cells.get(position / block_size) == cell
        and every earlier in 0..at { positions[earlier] / block_size < position / block_size }
    }
  }

pub spec fn Landmarks.has(self, cell: u32, position: Int) -> Bool {
  @by_cell.get(cell) is some(positions) and any own in positions { own == position }
}

pub fn Landmarks.new() -> Landmarks {
  claim every cell: u32 {
    every position: Size { not result.has(cell, position) }
  }

  Landmarks { by_cell: Map(), cells: [] }
}

// The place in the block is a hash, so that cells that are written in turn all get their share.
fn position_in(block: Size) -> Size {
  claim result / block_size == block

  mixed = u64(block) *% 0x9e37_79b9_7f4a_7c15
  block * block_size + Int(((mixed ^ (mixed >> 32)) *% 0xd6e8_feb8_6659_fd93) >> 32) % block_size
}

// Samples the log's first entries, whose cells mustn't change until `truncate` forgets them.
pub fn Landmarks.extend_to(edit self, entry_count: Size, cell_at: fn(Size) -> u32) {
  claim @adds_only_to(old self, entry_count, cell_at)

  while @cells.size < entry_count / block_size {
    invariant @adds_only_to(old self, entry_count, cell_at)

    position = position_in(@cells.size)
    cell = cell_at(position)
    @by_cell.get_or_insert(cell, []).push(position)
    @cells.push(cell)
  }
}

spec fn Landmarks.adds_only_to(
  self,
  before: Landmarks,
  entry_count: Size,
  cell_at: fn(Size) -> u32,
) -> Bool {
  every cell: u32 {
    every position: Size {
      if @has(cell, position) {
        before.has(cell, position) or (position < entry_count and cell_at(position) == cell)
      }
    }
  }
}

// Forgets the entries from this position on.
pub fn Landmarks.truncate(edit self, entry_count: Size) {
  claim every cell: u32 {
    every position: Size {
      if @has(cell, position) { (old self).has(cell, position) and position < entry_count }
    }
  }

  while @cells.size > entry_count / block_size {
    invariant every cell: u32 {
      every position: Size {
        if @has(cell, position) { (old self).has(cell, position) }
      }
    }

    cell = @cells.remove(@cells.size - 1)
    @by_cell[cell].pop()
    if @by_cell[cell].is_empty() { @by_cell.swap_remove(cell) }
  }
}

pub fn Landmarks.move_cell(edit self, from: u32, to: u32) {
  claim every cell: u32 {
    every position: Size {
      if @has(cell, position) {
        (cell != from and (old self).has(cell, position))
          or (cell == to and (old self).has(from, position))
      }
    }
  }

  positions = @by_cell.swap_remove(from) else return
  for at, position in positions {
    invariant @cells.size == old @cells.size and every block, cell in @cells {
      if old @cells[block] != from { cell == old @cells[block] }
    }

    invariant every done in positions[..at] { @cells[done / block_size] == to }

    @cells[position / block_size] = to
  }

  @by_cell[to] = positions
}

// The cell's first landmark at or after a position.
pub fn Landmarks.first_from(self, cell: u32, start: Size) -> Size? {
  claim if result is some(position) { @has(cell, position) and position >= start }

  positions = try @by_cell.get(cell)
  positions.get(positions.partition_point(position => position < start))
}
