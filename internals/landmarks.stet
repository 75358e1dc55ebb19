// A sample of the log's positions, listed by cell. A search through the entries of a cell that has
// changed thousands of times can start from one of these, as in a skip list.

// Each block of this many entries has one landmark.
const block_size = 64

pub type Landmarks { pub readonly by_cell: Map<u32, List<Size>>, block_count: Size }

pub fn Landmarks.new() -> Landmarks { Landmarks { by_cell: Map(), block_count: 0 } }

// The place in the block is a hash, so that cells that are written in turn all get their share.
fn position_in(block: Size) -> Size {
  mixed = u64(block) *% 0x9e37_79b9_7f4a_7c15
  block * block_size + Int(((mixed ^ (mixed >> 32)) *% 0xd6e8_feb8_6659_fd93) >> 32) % block_size
}

// Samples the log's first entries, whose cells mustn't change until `truncate` forgets them.
pub fn Landmarks.extend_to(edit self, entry_count: Size, cell_at: fn(Size) -> u32) {
  claim @adds_only_to(old self, entry_count, cell_at)

  while @block_count < entry_count / block_size {
    invariant @adds_only_to(old self, entry_count, cell_at)

    position = position_in(@block_count)
    @by_cell.get_or_insert(cell_at(position), []).push(position)
    @block_count += 1
  }
}

pub spec fn Landmarks.has(self, cell: u32, position: Int) -> Bool {
  @by_cell.get(cell) is some(positions) and any own in positions { own == position }
}

spec fn Landmarks.adds_only_to(
  self,
  before: Landmarks,
  entry_count: Size,
  cell_at: fn(Size) -> u32,
) -> Bool {
  every cell, positions in @by_cell {
    every position in positions {
      before.has(cell, position) or (position < entry_count and cell_at(position) == cell)
    }
  }
}

// Forgets the entries from this position on.
pub fn Landmarks.truncate(edit self, entry_count: Size, cell_at: fn(Size) -> u32) {
  while @block_count > entry_count / block_size {
    @block_count -= 1
    cell = cell_at(position_in(@block_count))
    @by_cell[cell].pop()
    if @by_cell[cell].is_empty() { @by_cell.swap_remove(cell) }
  }
}

pub fn Landmarks.move_cell(edit self, from: u32, to: u32) {
  if @by_cell.swap_remove(from) is some(positions) { @by_cell[to] = positions }
}

// The cell's first landmark at or after a position.
pub fn Landmarks.first_from(self, cell: u32, start: Size) -> Size? {
  positions = try @by_cell.get(cell)
  positions.get(positions.partition_point(position => position < start))
}
