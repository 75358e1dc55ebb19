// The model of a set is a number with one bit for each version.

fn has_bit(bits: u64, version: Int) -> Bool { ((bits >> version) & 1) == 1 }

fn set_of(bits: u64) -> VersionSet {
  var spans = List<Span>(), version = 0
  while version < 64 {
    start = version
    while version < 64 and has_bit(bits, version) { version += 1 }
    if start < version {
      spans.push(Span { start: Version(start), end: Version(version) })
    }

    version += 1
  }

  VersionSet.of_separate(spans)
}

test "union, without and has_all agree with bits, for every two sets of six versions" {
  sets = List.filled_by(64, bits => set_of(u64(bits)))
  for a in 0..64 {
    for b in 0..64 {
      expect sets[a].union(sets[b]) == sets[a | b]
      expect sets[a].without(sets[b]) == sets[a & ~b]
      expect sets[a].has_all(sets[b]) == ((a & b) == b)
    }
  }
}

test "has, meets and within agree with bits, for every set and span of seven versions" {
  for bits in u64(0)..128 {
    set = set_of(bits)
    for start in Version(0)..=7 {
      expect set.has(start) == has_bit(bits, start)
      for end in Version(0)..=7 {
        window: u64 = if start < end { (u64(1) << end) - (u64(1) << start) } else { 0 }
        expect set.within(Span { start, end }) == set_of(bits & window)
        expect set.meets(Span { start, end }) == ((bits & window) != 0)
      }
    }
  }
}

test "an accumulator gives the union of what was added" (parts: List<(u64, u64)>) {
  var accumulator = Accumulator.new(), all: u64 = 0
  for (bits, mask) in parts {
    accumulator.add(set_of(bits & mask))
    all |= bits & mask
    expect accumulator.is_empty() == (all == 0)
  }

  expect accumulator.drain() == set_of(all)
  expect accumulator.is_empty() and accumulator.drain() is :empty
}

test "versions that arrive one at a time, out of order, end up as one span" {
  var accumulator = Accumulator.new()
  for step in 0..10_000 {
    start = Version(step * 7919 % 10_000)
    accumulator.add(VersionSet.of(Span { start, end: start + 1 }))
  }

  expect accumulator.drain() == VersionSet.of(Span { start: 0, end: 10_000 })
}
