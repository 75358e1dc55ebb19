// Sets of versions. Versions of the heap are numbered from 0, oldest first.
//
// An object is nearly always reachable in one unbroken run of versions, which is stored as its two
// ends. Any other set is a bit set in which equal neighboring words are stored once. So a set of a
// few long runs is small, and one of many short runs is still handled 64 versions at a time.

pub type Version = u32

// The end of a span that includes the present, and so whatever versions come next.
pub const open_end: Version = 0xffff_ffff

// The versions from start up to, but not including, end.
pub data Span { start: Version, end: Version }

pub fn Span.is_empty(self) -> Bool { @start >= @end }
pub fn Span.has(self, version: Version) -> Bool { @start <= version < @end }

pub fn Span.within(self, window: Span) -> Span {
  Span { start: max(@start, window.start), end: min(@end, window.end) }
}

// Bit b of word w stands for version w * 64 + b. This many words cover every Version.
const word_count: u32 = 1 << 26
const all_bits: u64 = 0xffff_ffff_ffff_ffff

// Consecutive words that all have these bits, from where the previous stretch ends up to `end`.
type Stretch { end: u32, bits: u64 }

// Equal sets are stored alike: a run is never empty, and a scattered set has at least two runs. Its
// stretches cover all the words, and each differs from the next. They're shared rather than copied,
// because all the objects behind a link that comes and goes get the same set.
pub type VersionSet = empty | run(Span) | scattered(Frozen<List<Stretch>>)

pub fn VersionSet.of(span: Span) -> VersionSet {
  if span.is_empty() { :empty } else { :run(span) }
}

// The stretches have to cover all the words, and each has to differ from the next.
fn VersionSet.of_stretches(take stretches: List<Stretch>) -> VersionSet {
  var hull = Span { start: 0, end: 0 }, version_count = 0, word: u32 = 0
  for stretch in stretches {
    if stretch.bits != 0 {
      if version_count == 0 { hull.start = word * 64 + u32(stretch.bits.trailing_zeros()) }
      hull.end = (stretch.end - 1) * 64 + u32(stretch.bits.bit_width())
      version_count += Int(stretch.end - word) * stretch.bits.count_ones()
    }

    word = stretch.end
  }

  has_gaps = version_count < hull.end - hull.start
  if has_gaps { :scattered(Frozen.of(stretches)) } else { VersionSet.of(hull) }
}

// The span's bits in one word, and how far they stay the same. The span mustn't be empty.
fn Span.stretch_at(self, word: u32) -> Stretch {
  (first, last) = (@start / 64, (@end - 1) / 64)
  if word < first { return Stretch { end: first, bits: 0 } }
  if word > last { return Stretch { end: word_count, bits: 0 } }
  if first < word < last { return Stretch { end: last, bits: all_bits } }

  var bits = all_bits
  if word == first { bits &= all_bits <<% (@start % 64) }
  if word == last { bits &= all_bits >> (63 - (@end - 1) % 64) }
  Stretch { end: word + 1, bits }
}

// The same for a set. `cursor` starts at 0, and saves a search when words are asked for in order.
inline fn VersionSet.stretch_at(self, word: u32, edit cursor: Size) -> Stretch {
  match self {
    :empty => Stretch { end: word_count, bits: 0 }
    :run(span) => span.stretch_at(word)
    :scattered(stretches) => {
      if stretches[cursor].end <= word { cursor += 1 }
      if stretches[cursor].end <= word {
        cursor = stretches.partition_point(stretch => stretch.end <= word)
      }

      stretches[cursor]
    }
  }
}

// Returns the set whose words are `mix` of those of a and b. Where a's word is `decisive`, the
// result mustn't depend on b, whose stretches there are skipped.
fn combine(a: VersionSet, b: VersionSet, decisive: u64, mix: fn(u64, u64) -> u64) -> VersionSet {
  var stretches = List<Stretch>(), word: u32 = 0, a_cursor: Size = 0, b_cursor: Size = 0
  stretches.reserve(a.weight() + 4)
  while word < word_count {
    left = a.stretch_at(word, edit a_cursor)
    right = b.stretch_at(word, edit b_cursor)
    word = if left.bits == decisive { left.end } else { min(left.end, right.end) }
    bits = mix(left.bits, right.bits)
    if stretches.last() is some(last) and last.bits == bits { stretches.pop() }
    stretches.push(Stretch { end: word, bits })
  }

  VersionSet.of_stretches(stretches)
}

// Roughly what it costs to read the whole set.
fn VersionSet.weight(self) -> Size {
  if self is :scattered(stretches) { stretches.size } else { 1 }
}

pub fn VersionSet.has(self, version: Version) -> Bool {
  if self is :run(span) { return span.has(version) }
  var cursor: Size = 0
  ((@stretch_at(version / 64, edit cursor).bits >> (version % 64)) & 1) == 1
}

pub fn VersionSet.has_all(self, other: VersionSet) -> Bool {
  match other {
    :empty => true
    :run(wanted) => match self {
      :empty => false
      :run(held) => held.start <= wanted.start and wanted.end <= held.end
      :scattered(held) => not any_bit_in(held.value, wanted, flip: all_bits)
    }
    :scattered(wanted) => match self {
      :empty => false
      :run(held) => is_inside(wanted.value, held)
      :scattered(held) => is_subset(wanted.value, held.value)
    }
  }
}

fn is_subset(wanted: [Stretch], held: [Stretch]) -> Bool {
  var wanted_at = 0, held_at = 0
  while wanted_at < wanted.size {
    (left, right) = (wanted[wanted_at], held[held_at])
    if (left.bits & ~right.bits) != 0 { return false }

    // A small set mustn't pay for reading all of a large one.
    if held.size > 8 * wanted.size and left.bits == 0 {
      held_at = held.partition_point(stretch => stretch.end <= left.end)
      wanted_at += 1
    } else {
      wanted_at += Int(left.end <= right.end)
      held_at += Int(right.end <= left.end)
    }
  }

  true
}

// Whether any bit in the window is set, once those in `flip` have been flipped in every word.
fn any_bit_in(stretches: [Stretch], window: Span, flip: u64) -> Bool {
  if window.is_empty() { return false }
  var word = window.start / 64
  var at = stretches.partition_point(stretch => stretch.end <= word)
  while word <= (window.end - 1) / 64 {
    part = window.stretch_at(word)
    if (part.bits & (stretches[at].bits ^ flip)) != 0 { return true }
    word = min(part.end, stretches[at].end)
    at += Int(word == stretches[at].end)
  }

  false
}

// Whether any version is in both the set and the window.
pub fn VersionSet.meets(self, window: Span) -> Bool {
  match self {
    :empty => false
    :run(span) => max(span.start, window.start) < min(span.end, window.end)
    :scattered(stretches) => any_bit_in(stretches.value, window, flip: 0)
  }
}

// Whether the set has any later version but not this one, or this one but not every later one.
pub fn VersionSet.changes_after(self, version: Version) -> Bool {
  rest = Span { start: version, end: open_end }
  @meets(rest) and not @has_all(VersionSet.of(rest))
}

// The versions that are in both the set and the window.
pub fn VersionSet.within(self, window: Span) -> VersionSet {
  match self {
    :empty => :empty
    :run(span) => VersionSet.of(span.within(window))
    :scattered(stretches) => {
      if is_inside(stretches.value, window) { return self }
      if not @meets(window) { return :empty }
      combine(VersionSet.of(window), self, 0, (a, b) => a & b)
    }
  }
}

// Whether all of a scattered set is in the window. Only its two ends need a look, since neighboring
// stretches can't both be 0.
fn is_inside(stretches: [Stretch], window: Span) -> Bool {
  (first_word, first) = if stretches[0].bits == 0 { (stretches[0].end, 1) } else { (u32(0), 0) }
  last = stretches[stretches.size - if stretches[stretches.size - 1].bits == 0 { 2 } else { 1 }]
  window.start <= first_word * 64 + u32(stretches[first].bits.trailing_zeros())
    and (last.end - 1) * 64 + u32(last.bits.bit_width()) <= window.end
}

// The versions that aren't in the other set.
pub fn VersionSet.without(self, other: VersionSet) -> VersionSet {
  if other is :empty { return self }
  if self is :run(a) and other is :run(b) {
    if b.start <= a.start {
      return VersionSet.of(Span { start: max(a.start, b.end), end: a.end })
    }

    if b.end >= a.end {
      return VersionSet.of(Span { start: a.start, end: min(a.end, b.start) })
    }
  }

  combine(self, other, 0, (a, b) => a & ~b)
}

pub fn VersionSet.union(self, other: VersionSet) -> VersionSet {
  @simple_union(other) else combine(self, other, all_bits, (a, b) => a | b)
}

// Returns the union if it needs no new list.
fn VersionSet.simple_union(self, other: VersionSet) -> VersionSet? {
  if self is :empty { return other }
  if self is :run(a) and other is :run(b) and a.start <= b.end and b.start <= a.end {
    return :run(Span { start: min(a.start, b.start), end: max(a.end, b.end) })
  }

  if @has_all(other) { self } else { none }
}

// The union of many sets that arrive in any order. An item that changed hands in every version
// gets one set from each holder, and adding each to one large set would take quadratic time. So
// sets are merged with others of about their weight, and `heavier` has those that are waiting for
// one, heaviest first.
pub type Accumulator { lightest: VersionSet = :empty, heavier: List<VersionSet> = [] }

// A set of this weight is cheap enough to merge with any other.
const small_weight = 32

fn is_worth_merging(heavy: VersionSet, light: VersionSet) -> Bool {
  heavy.weight() <= max(small_weight, 2 * light.weight())
}

pub fn Accumulator.new() -> Accumulator { Accumulator {} }

pub fn Accumulator.is_empty(self) -> Bool { @lightest is :empty }

pub fn Accumulator.add(edit self, versions: VersionSet) {
  if versions is :empty { return }
  if not is_worth_merging(@lightest, versions) { @heavier.push(replace(edit @lightest, :empty)) }
  @lightest = @lightest.union(versions)
  while @heavier.last() is some(heavy) and is_worth_merging(heavy, @lightest) {
    @lightest = heavy.union(@lightest)
    @heavier.pop()
  }
}

// Returns the union, and leaves the accumulator empty.
pub fn Accumulator.drain(edit self) -> VersionSet {
  var all = replace(edit @lightest, :empty)
  while @heavier.pop() is some(heavy) { all = heavy.union(all) }
  all
}
