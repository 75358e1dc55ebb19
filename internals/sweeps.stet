// A queue of ranks that's served the way an elevator serves floors: upward while there's a rank
// ahead, then downward, and so on.

// `ahead` holds each rank as its distance from where this sweep began, and `behind` as its distance
// from where the next one will, so both are served smallest first.
pub type SweepQueue {
  rank_count: Size,
  ahead: BitTree,
  behind: BitTree,
  is_upward: Bool,
  position: Int,
}

pub fn SweepQueue.new(rank_count: Size) -> SweepQueue {
  SweepQueue {
    rank_count,
    ahead: BitTree.new(rank_count),
    behind: BitTree.new(rank_count),
    is_upward: true,
    position: -1,
  }
}

// Turns a rank into a distance along this sweep, or such a distance back into a rank.
fn SweepQueue.orient(self, number: Int) -> Int {
  if @is_upward { number } else { @rank_count - 1 - number }
}

pub fn SweepQueue.add(edit self, rank: Size) {
  distance = @orient(rank)
  if distance > @position { @ahead.add(distance) } else { @behind.add(@rank_count - 1 - distance) }
}

pub fn SweepQueue.pop(edit self) -> Size? {
  if @ahead.is_empty() {
    if @behind.is_empty() { return none }
    swap(edit @ahead, edit @behind)
    @is_upward = not @is_upward
  }

  @position = @ahead.pop_smallest()
  @orient(@position)
}

// A bit set with summaries, so that finding the next bit doesn't take a scan. The first level has
// a bit for each number, each later one has a bit for each nonzero word of the level before, and
// the last is a single word.
type BitTree { levels: List<List<u64>> }

fn BitTree.new(size: Size) -> BitTree {
  var levels = List<List<u64>>(), bit_count = size
  while bit_count > 64 {
    bit_count = bit_count.ceil_div(64)
    levels.push(List.filled(bit_count, u64(0)))
  }

  levels.push([0])
  BitTree { levels }
}

fn BitTree.is_empty(self) -> Bool { @levels[@levels.size - 1][0] == 0 }

fn BitTree.add(edit self, number: Size) {
  var bit = number
  for edit level in @levels {
    level[bit / 64] |= u64(1) << (bit % 64)
    bit /= 64
  }
}

// The set mustn't be empty.
fn BitTree.pop_smallest(edit self) -> Size {
  var smallest = 0
  for level in reverse @levels { smallest = smallest * 64 + level[smallest].trailing_zeros() }

  var bit = smallest
  for edit level in @levels {
    level[bit / 64] &= ~(u64(1) << (bit % 64))
    if level[bit / 64] != 0 { break }
    bit /= 64
  }

  smallest
}
