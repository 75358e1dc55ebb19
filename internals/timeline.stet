// A list with a number for each moment, that can test all of a span's numbers without going through
// them. It has the set of the numbers in each block of moments, in each two blocks, and so on.

import ./versions { Span, VersionSet }

const block_size = 8

pub type Timeline { numbers: List<u32>, levels: List<List<VersionSet>> }

// No number may be `open_end`.
pub fn Timeline.new(take numbers: List<u32>) -> Timeline {
  var levels = List<List<VersionSet>>()
  var sets = List.filled_by(numbers.size / block_size, block => {
    set_of(numbers[block * block_size..][..block_size])
  })

  while not sets.is_empty() {
    pairs = List.filled_by(sets.size / 2, at => sets[2 * at].union(sets[2 * at + 1]))
    levels.push(replace(edit sets, pairs))
  }

  Timeline { numbers, levels }
}

fn set_of(numbers: [u32]) -> VersionSet {
  var set = VersionSet.empty
  for number in numbers {
    set = set.union(VersionSet.of(Span { start: number, end: number + 1 }))
  }

  set
}

// Whether each of these moments' numbers that's in `given` is in `needed` too.
pub fn Timeline.implies(self, moments: Span, given: VersionSet, needed: VersionSet) -> Bool {
  var start = Int(moments.start), end = Int(moments.end)
  while start < end and start % block_size != 0 {
    if given.has(@numbers[start]) and not needed.has(@numbers[start]) { return false }
    start += 1
  }

  while start < end and end % block_size != 0 {
    end -= 1
    if given.has(@numbers[end]) and not needed.has(@numbers[end]) { return false }
  }

  (start, end) = (start / block_size, end / block_size)
  for sets in @levels {
    if start >= end { break }
    if start % 2 == 1 and not needed.has_all_in_both(given, sets[start]) { return false }
    if end % 2 == 1 and not needed.has_all_in_both(given, sets[end - 1]) { return false }
    (start, end) = (start.ceil_div(2), end / 2)
  }

  true
}
