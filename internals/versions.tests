import random

// Cuts divide the versions into pieces, and the model of a set is a number with a bit for each
// piece. These put the cuts within one word, at the edges of words, far apart, and at the very end.
type Cuts = [Version; 7]

const layouts: [Cuts; 5] = [
  [0, 1, 2, 3, 4, 5, 6],
  [0, 63, 64, 65, 127, 128, 129],
  [64, 128, 192, 320, 384, 640, 704],
  [5, 200, 201, 1000, 70_000, 70_001, 9_000_000],
  [1, 0xffff_ff00, 0xffff_ff7f, 0xffff_ffc0, 0xffff_ffc1, 0xffff_fffe, 0xffff_ffff],
]

fn has_bit(bits: Int, piece: Int) -> Bool { ((bits >> piece) & 1) == 1 }

fn set_of(cuts: Cuts, bits: Int) -> VersionSet {
  var set = VersionSet.empty
  for piece in 0..6 {
    if has_bit(bits, piece) {
      set = set.union(VersionSet.of(Span { start: cuts[piece], end: cuts[piece + 1] }))
    }
  }

  set
}

test "a set has the versions that it was built from, and no others" {
  cuts = each(layouts)
  for bits in 0..64 {
    set = set_of(cuts, bits)
    for piece in 0..6 {
      (start, last) = (cuts[piece], cuts[piece + 1] - 1)
      for version in [start, start + (last - start) / 2, last] {
        expect set.has(version) == has_bit(bits, piece)
      }
    }

    expect not set.has(cuts[6]) and (cuts[0] == 0 or not set.has(cuts[0] - 1))
  }
}

test "union, without and has_all agree with bits, for every two sets of six pieces" {
  cuts = each(layouts)
  sets = List.filled_by(64, bits => set_of(cuts, bits))
  for a in 0..64 {
    for b in 0..64 {
      expect sets[a].union(sets[b]) == sets[a | b]
      expect sets[a].without(sets[b]) == sets[a & ~b]
      expect sets[a].has_all(sets[b]) == ((a & b) == b)
    }
  }
}

test "has_all_in_both agrees with bits, for every three sets of five pieces" {
  cuts = each(layouts)
  sets = List.filled_by(32, bits => set_of(cuts, bits << 1))
  for own, set in sets {
    for a in 0..32 {
      for b in 0..32 {
        expect set.has_all_in_both(sets[a], sets[b]) == ((a & b & ~own) == 0)
      }
    }
  }
}

test "meets and within agree with bits, for every set and span of six pieces" {
  cuts = each(layouts)
  for bits in 0..64 {
    set = set_of(cuts, bits)
    for from in 0..=6 {
      for to in 0..=6 {
        window = Span { start: cuts[from], end: cuts[to] }
        shared = if from < to { bits & ((1 << to) - (1 << from)) } else { 0 }
        expect set.within(window) == set_of(cuts, shared)
        expect set.meets(window) == (shared != 0)
      }
    }
  }
}

test "has_all finds a small set in a much larger one" {
  var even = VersionSet.empty
  for step in 0..u32(100) { even = even.union(only(step * 200)) }
  expect even.has_all(only(400).union(only(19_800)))
  expect not even.has_all(only(400).union(only(each(u32(399), 19_801, 30_000))))
}

fn only(version: Version) -> VersionSet { VersionSet.of(Span { start: version, end: version + 1 }) }

test "an accumulator gives the union of what was added" (seed: u32) {
  var rng = random.new(seed), accumulator = Accumulator.new(), model = List.filled(10_000, false)
  for _ in 0..rng.below(60) {
    var part = VersionSet.empty
    for _ in 0..rng.below(6) {
      start = rng.below(9900)
      end = start + rng.below(100)
      part = part.union(VersionSet.of(Span { start: Version(start), end: Version(end) }))
      model[start..end].fill(true)
    }

    accumulator.add(part)
    expect accumulator.is_empty() == not model.has(true)
  }

  all = accumulator.drain()
  expect List.filled_by(model.size, version => all.has(Version(version))) == model
  expect accumulator.is_empty() and accumulator.drain() is :empty
}

test "versions that arrive one at a time, out of order, end up as one span" {
  var accumulator = Accumulator.new()
  for step in 0..10_000 {
    start = Version(step * 7919 % 10_000)
    accumulator.add(VersionSet.of(Span { start, end: start + 1 }))
  }

  expect accumulator.drain() == VersionSet.of(Span { start: 0, end: 10_000 })
}

test "every set of six pieces loads as it was saved" {
  cuts = each(layouts)
  var out = Writer.new()
  for bits in 0..64 { set_of(cuts, bits).save(edit out) }
  var input = Reader.new(out.written)
  for bits in 0..64 { expect VersionSet.load(edit input) == set_of(cuts, bits) }
}

test "stretches that go back, stop short, go too far or have `open_end` are damaged" {
  end = each(1, 2, word_count + 1, word_count)
  var out = Writer.new()
  out.put(Int(Form.scattered))
  for stretch in [Stretch { end: 1, bits: 5 }, Stretch { end, bits: all_bits }] {
    out.put(stretch.end)
    out.put_word(stretch.bits)
  }

  var input = Reader.new(out.written)
  expect VersionSet.load(edit input) fails :damaged
}

test "each set's first holder is found, even among sets with the same sketch" {
  var base = VersionSet.empty, holders = FirstHolders.new()
  for step in 0..u32(100) { base = base.union(only(step * 200)) }
  sets = List.filled_by(50, step => base.union(only(Version(step * 200 + 2))))
  for holder in 0..u32(200) {
    expect holders.find_or_add(sets[holder % 50], holder) == holder % 50
  }
}
