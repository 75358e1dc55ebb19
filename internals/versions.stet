// Sets of versions. A version is what users call a moment, by its number from 0, oldest first.
//
// An object is nearly always reachable in one unbroken run of versions, which is stored as its two
// ends. Any other set is a bit set in which equal neighboring words are stored once. So a set of a
// few long runs is small, and one of many short runs is still handled 64 versions at a time.

part proofs/versions, saving/versions

import ./coding { Reader, Writer, u32_end }
import ./envelope { LoadProblem }

pub type Version = u32

// The end of a span that includes the present, and so whatever versions come next.
pub const open_end: Version = 0xffff_ffff

// The versions from start up to, but not including, end.
pub data Span { start: Version, end: Version }

pub fn Span.is_empty(self) -> Bool { @start >= @end }
pub fn Span.has(self, version: Version) -> Bool { @start <= version < @end }

pub fn Span.within(self, window: Span) -> Span {
  Span { start: max(@start, window.start), end: min(@end, window.end) }
}

// Bit b of word w stands for version w * 64 + b. This many words cover every Version.
const word_count: u32 = 1 << 26
const all_bits: u64 = 0xffff_ffff_ffff_ffff

// Consecutive words that all have these bits, from where the previous stretch ends up to `end`.
type Stretch { end: u32, bits: u64 }

type Run = Span where it.start < it.end

type Scattered { stretches: List<Stretch> }
  claim cover_all_words(@stretches) and not are_blank(@stretches)

// Equal sets are stored alike, so a scattered set has at least two runs. Its stretches are shared
// rather than copied, because all the objects behind a link that comes and goes get the same set.
pub type VersionSet = empty | run(Run) | scattered(Frozen<Scattered>)

// What a set means. Each operation's claim is in terms of this.
pub spec fn VersionSet.holds(self, version: Version) -> Bool {
  match self {
    :empty => false
    :run(span) => span.has(version)
    :scattered(set) => is_in(set.stretches, version)
  }
}

pub fn VersionSet.of(span: Span) -> VersionSet {
  claim every version: Version { result.holds(version) == span.has(version) }

  if span.is_empty() { :empty } else { :run(span) }
}

fn VersionSet.of_stretches(take stretches: List<Stretch>) -> VersionSet {
  proved require cover_all_words(stretches)
  claim every version: Version { result.holds(version) == is_in(old stretches, version) }

  if stretches.size == 1 and stretches[0].bits == 0 { return :empty }
  hull = hull_of(stretches)
  has_gaps = any_bit_in(stretches, hull, is_flipped: true)
  if has_gaps { :scattered(Frozen.of(Scattered { stretches })) } else { :run(hull) }
}

// The least span that has all of a set. Only its two ends need a look, since neighboring stretches
// can't both be 0.
fn hull_of(stretches: [Stretch]) -> Span {
  proved require cover_all_words(stretches) and not are_blank(stretches)
  claim result.start < result.end
    and is_in(stretches, result.start)
    and is_in(stretches, result.end - 1)
  claim every version: Version {
    if is_in(stretches, version) { result.has(version) }
  }

  (first_word, first) = if stretches[0].bits == 0 { (stretches[0].end, 1) } else { (u32(0), 0) }
  last = stretches.size - if stretches[stretches.size - 1].bits == 0 { 2 } else { 1 }
  hull = Span {
    start: first_word * 64 + u32(stretches[first].bits.trailing_zeros()),
    end: (stretches[last].end - 1) * 64 + u32(stretches[last].bits.bit_width()),
  }

  // Each end of the hull is a bit that's set, with none beyond it.
  proof {
    bits_lie_between(stretches[first].bits)
    bits_lie_between(stretches[last].bits)
  }

  hull
}

// The span's bits in one word, and how far they stay the same.
fn Span.stretch_at(self, word: u32) -> Stretch {
  proved require @start < @end and word < word_count
  claim word < result.end <= word_count
  claim every version: Version {
    if word <= version / 64 < result.end { result.holds(version) == @has(version) }
  }

  (first, last) = (@start / 64, (@end - 1) / 64)
  if word < first { return Stretch { end: first, bits: 0 } }
  if word > last { return Stretch { end: word_count, bits: 0 } }
  if first < word < last { return Stretch { end: last, bits: all_bits } }

  var bits = all_bits
  if word == first { bits &= all_bits <<% (@start % 64) }
  if word == last { bits &= all_bits >> (63 - (@end - 1) % 64) }
  Stretch { end: word + 1, bits }
}

// The same for a set. `cursor` starts at 0, and saves a search when words are asked for in order.
inline fn VersionSet.stretch_at(self, word: u32, edit cursor: Size) -> Stretch {
  proved require word < word_count and @is_cursor(cursor, word)
  claim word < result.end <= word_count and @is_cursor(cursor, word)
  claim every version: Version {
    if word <= version / 64 < result.end { result.holds(version) == @holds(version) }
  }

  match self {
    :empty => Stretch { end: word_count, bits: 0 }
    :run(span) => span.stretch_at(word)
    :scattered(set) => {
      if set.stretches[cursor].end <= word { cursor += 1 }
      if set.stretches[cursor].end <= word {
        cursor = set.stretches.partition_point(stretch => stretch.end <= word)
      }

      set.stretches[cursor]
    }
  }
}

type Operation = both | either | only_first

spec fn Operation.gives(self, a: Bool, b: Bool) -> Bool {
  match self {
    :both => a and b
    :either => a or b
    :only_first => a and not b
  }
}

// Returns the stretch that begins where these two do. If the first decides it, the second's end
// doesn't matter, so a small set needn't read all of a large one.
inline fn Operation.apply(self, a: Stretch, b: Stretch) -> Stretch {
  claim result.end == a.end or result.end == min(a.end, b.end)
  claim every version: Version {
    result.holds(version) == @gives(a.holds(version), b.holds(version))
  }

  claim if result.end > b.end {
    every version: Version {
      @gives(a.holds(version), false) == @gives(a.holds(version), true)
    }
  }

  (bits, decisive) = match self {
    :both => (a.bits & b.bits, u64(0))
    :either => (a.bits | b.bits, all_bits)
    :only_first => (a.bits & ~b.bits, u64(0))
  }

  Stretch { end: if a.bits == decisive { a.end } else { min(a.end, b.end) }, bits }
}

fn combine(a: VersionSet, b: VersionSet, operation: Operation) -> VersionSet {
  claim every version: Version {
    result.holds(version) == operation.gives(a.holds(version), b.holds(version))
  }

  var stretches = List<Stretch>(), word: u32 = 0, a_cursor: Size = 0, b_cursor: Size = 0
  stretches.reserve(a.weight() + 4)
  while word < word_count {
    invariant are_in_order(stretches) and start_of(stretches, stretches.size) == word <= word_count
    invariant every version: Version {
      if version / 64 < word {
        is_in(stretches, version) == operation.gives(a.holds(version), b.holds(version))
      }
    }

    next = operation.apply(a.stretch_at(word, edit a_cursor), b.stretch_at(word, edit b_cursor))
    add_stretch(edit stretches, next)
    word = next.end
  }

  VersionSet.of_stretches(stretches)
}

inline fn add_stretch(edit stretches: List<Stretch>, next: Stretch) {
  spec start = start_of(old stretches, old stretches.size)

  proved require are_in_order(stretches) and start < next.end
  claim are_in_order(stretches) and start_of(stretches, stretches.size) == next.end
  claim every version: Version {
    if version / 64 < start {
      is_in(stretches, version) == is_in(old stretches, version)
    } else if version / 64 < next.end {
      is_in(stretches, version) == next.holds(version)
    }
  }

  if stretches.last() is some(last) and last.bits == next.bits { stretches.pop() }
  stretches.push(next)
}

// Roughly what it costs to read the whole set.
pub fn VersionSet.weight(self) -> Size {
  if self is :scattered(set) { set.stretches.size } else { 1 }
}

pub fn VersionSet.has(self, version: Version) -> Bool {
  claim result == @holds(version)

  if self is :run(span) { return span.has(version) }
  var cursor: Size = 0
  ((@stretch_at(version / 64, edit cursor).bits >> (version % 64)) & 1) == 1
}

pub fn VersionSet.has_all(self, other: VersionSet) -> Bool {
  claim result == every version: Version {
    if other.holds(version) { @holds(version) }
  }

  proof only_empty_is_empty(other)
  match other {
    :empty => true
    :run(wanted) => match self {
      :empty => false
      :run(held) => {
        prove other.holds(wanted.start) and other.holds(wanted.end - 1)
        held.has_all(wanted)
      }
      :scattered(held) => not any_bit_in(held.stretches, wanted, is_flipped: true)
    }
    :scattered(wanted) => match self {
      :empty => false
      :run(held) => held.has_all(hull_of(wanted.stretches))
      :scattered(held) => is_subset(wanted.stretches, held.stretches)
    }
  }
}

fn Span.has_all(self, other: Run) -> Bool {
  claim result == (@has(other.start) and @has(other.end - 1))

  @start <= other.start and other.end <= @end
}

fn is_subset(wanted: [Stretch], held: [Stretch]) -> Bool {
  proved require cover_all_words(wanted) and cover_all_words(held)
  claim result == every version: Version {
    if is_in(wanted, version) { is_in(held, version) }
  }

  var wanted_at = 0, held_at = 0
  while wanted_at < wanted.size {
    spec word = max(start_of(wanted, wanted_at), start_of(held, held_at))

    invariant if wanted_at < wanted.size {
      held_at < held.size and word < min(wanted[wanted_at].end, held[held_at].end)
    }

    invariant every version: Version {
      if version / 64 < word and is_in(wanted, version) { is_in(held, version) }
    }

    proof look_up(held, held_at)
    (left, right) = (wanted[wanted_at], held[held_at])
    if (left.bits & ~right.bits) != 0 {
      spec missing = version_in(word, left.bits & ~right.bits)
      prove is_in(wanted, missing) and not is_in(held, missing)
      return false
    }

    // A small set mustn't pay for reading all of a large one.
    if held.size > 8 * wanted.size and left.bits == 0 {
      held_at = held.partition_point(stretch => stretch.end <= left.end)
      wanted_at += 1
    } else {
      wanted_at += Int(left.end <= right.end)
      held_at += Int(right.end <= left.end)
    }
  }

  true
}

// Whether it has each version that's in both of the others. It builds no set, and skips whatever
// one of the three decides alone.
pub fn VersionSet.has_all_in_both(self, a: VersionSet, b: VersionSet) -> Bool {
  claim result == every version: Version {
    if a.holds(version) and b.holds(version) { @holds(version) }
  }

  var word: u32 = 0, own_cursor: Size = 0, a_cursor: Size = 0, b_cursor: Size = 0
  while word < word_count {
    invariant every version: Version {
      if version / 64 < word and a.holds(version) and b.holds(version) { @holds(version) }
    }

    own = @stretch_at(word, edit own_cursor)
    (left, right) = (a.stretch_at(word, edit a_cursor), b.stretch_at(word, edit b_cursor))
    missing = left.bits & right.bits & ~own.bits
    if missing != 0 {
      spec version = version_in(word, missing)
      prove a.holds(version) and b.holds(version) and not @holds(version)
      return false
    }

    word = min(own.end, min(left.end, right.end))
    if own.bits == all_bits { word = max(word, own.end) }
    if left.bits == 0 { word = max(word, left.end) }
    if right.bits == 0 { word = max(word, right.end) }
  }

  true
}

// Whether the window has a version that's in the set, or if it's flipped, one that isn't.
fn any_bit_in(stretches: [Stretch], window: Span, is_flipped: Bool) -> Bool {
  proved require cover_all_words(stretches)
  claim result == any version: Version {
    window.has(version) and is_in(stretches, version) != is_flipped
  }

  if window.is_empty() { return false }
  var word = window.start / 64
  var at = stretches.partition_point(stretch => stretch.end <= word)
  while word <= (window.end - 1) / 64 {
    invariant 0 <= at <= stretches.size and start_of(stretches, at) <= word <= word_count
    invariant if word < word_count { at < stretches.size and word < stretches[at].end }
    invariant every version: Version {
      if version / 64 < word and window.has(version) { is_in(stretches, version) == is_flipped }
    }

    proof look_up(stretches, at)
    part = window.stretch_at(word)
    found = part.bits & if is_flipped { ~stretches[at].bits } else { stretches[at].bits }
    prove every version: Version {
      has_bit(found, version % 64)
        == (part.holds(version) and stretches[at].holds(version) != is_flipped)
    }

    if found != 0 {
      spec version = version_in(word, found)
      prove window.has(version) and is_in(stretches, version) != is_flipped
      return true
    }

    word = min(part.end, stretches[at].end)
    at += Int(word == stretches[at].end)
  }

  false
}

// Whether any version is in both the set and the window.
pub fn VersionSet.meets(self, window: Span) -> Bool {
  claim result == any version: Version { window.has(version) and @holds(version) }

  match self {
    :empty => false
    :run(span) => {
      shared = span.within(window)
      prove shared.is_empty() or (window.has(shared.start) and @holds(shared.start))
      not shared.is_empty()
    }
    :scattered(set) => any_bit_in(set.stretches, window, is_flipped: false)
  }
}

// Whether the set has any later version but not this one, or this one but not every later one.
pub fn VersionSet.changes_after(self, version: Version) -> Bool {
  claim result == any later in version..open_end { @holds(later) != @holds(version) }

  rest = Span { start: version, end: open_end }
  @meets(rest) and not @has_all(VersionSet.of(rest))
}

// The versions that are in both the set and the window.
pub fn VersionSet.within(self, window: Span) -> VersionSet {
  claim every version: Version {
    result.holds(version) == (@holds(version) and window.has(version))
  }

  match self {
    :empty => :empty
    :run(span) => VersionSet.of(span.within(window))
    :scattered(set) => {
      if window.has_all(hull_of(set.stretches)) { return self }
      if not @meets(window) { return :empty }
      combine(VersionSet.of(window), self, :both)
    }
  }
}

// The versions that aren't in the other set.
pub fn VersionSet.without(self, other: VersionSet) -> VersionSet {
  claim every version: Version {
    result.holds(version) == (@holds(version) and not other.holds(version))
  }

  if other is :empty { return self }
  if self is :run(a) and other is :run(b) {
    if b.start <= a.start {
      return VersionSet.of(Span { start: max(a.start, b.end), end: a.end })
    }

    if b.end >= a.end {
      return VersionSet.of(Span { start: a.start, end: min(a.end, b.start) })
    }
  }

  combine(self, other, :only_first)
}

pub fn VersionSet.union(self, other: VersionSet) -> VersionSet {
  claim every version: Version {
    result.holds(version) == (@holds(version) or other.holds(version))
  }

  @simple_union(other) else combine(self, other, :either)
}

// Returns the union if it needs no new list.
fn VersionSet.simple_union(self, other: VersionSet) -> VersionSet? {
  if self is :empty { return other }
  if self is :run(a) and other is :run(b) and a.start <= b.end and b.start <= a.end {
    return :run(Span { start: min(a.start, b.start), end: max(a.end, b.end) })
  }

  if @has_all(other) { self } else { none }
}

// The union of many sets that arrive in any order. An item that changed hands in every version
// gets one set from each holder, and adding each to one large set would take quadratic time. So
// sets are merged with others of about their weight, and `heavier` has those that are waiting for
// one, heaviest first.
pub type Accumulator { lightest: VersionSet = :empty, heavier: List<VersionSet> = [] }
  claim @lightest is not :empty or @heavier.is_empty()

// A set of this weight is cheap enough to merge with any other.
const small_weight = 32

fn is_worth_merging(heavy: VersionSet, light: VersionSet) -> Bool {
  heavy.weight() <= max(small_weight, 2 * light.weight())
}

pub spec fn Accumulator.holds(self, version: Version) -> Bool {
  @lightest.holds(version) or any heavy in @heavier { heavy.holds(version) }
}

pub fn Accumulator.new() -> Accumulator { Accumulator {} }

pub fn Accumulator.is_empty(self) -> Bool {
  claim if result {
    every version: Version { not @holds(version) }
  }

  @lightest is :empty
}

pub fn Accumulator.add(edit self, versions: VersionSet) {
  claim every version: Version {
    @holds(version) == ((old self).holds(version) or versions.holds(version))
  }

  if versions is :empty { return }
  if not is_worth_merging(@lightest, versions) { @heavier.push(replace(edit @lightest, :empty)) }
  @lightest = @lightest.union(versions)
  while @heavier.last() is some(heavy) and is_worth_merging(heavy, @lightest) {
    @lightest = heavy.union(@lightest)
    @heavier.pop()
  }
}

// Returns the union, and leaves the accumulator empty.
pub fn Accumulator.drain(edit self) -> VersionSet {
  claim every version: Version {
    result.holds(version) == (old self).holds(version) and not @holds(version)
  }

  var all = replace(edit @lightest, :empty)
  while @heavier.pop() is some(heavy) {
    invariant every version: Version {
      (all.holds(version) or @holds(version)) == (old self).holds(version)
    }

    all = heavy.union(all)
  }

  all
}

// Replaces the part of each set that's from one version on. Equal sets that get equal new parts go
// on sharing their stretches, in whatever order they come.
pub type Splicer { pub readonly start: Version, results: Map<(VersionSet, VersionSet), VersionSet> }
  claim every (earlier, later), spliced in @results { is_splice(spliced, @start, earlier, later) }

pub spec fn is_splice(
  spliced: VersionSet,
  start: Version,
  earlier: VersionSet,
  later: VersionSet,
) -> Bool {
  every version: Version {
    spliced.holds(version) == ((version < start and earlier.holds(version)) or later.holds(version))
  }
}

pub fn Splicer.new(start: Version) -> Splicer { Splicer { start, results: Map() } }

// Returns the versions of `earlier` that are before the start, and all those of `later`.
pub fn Splicer.splice(edit self, earlier: VersionSet, later: VersionSet) -> VersionSet {
  claim is_splice(result, @start, earlier, later)

  before = Span { start: 0, end: @start }
  if not earlier.meets(before) { return later }
  if earlier is :run(_) and earlier.within(before).simple_union(later) is some(run) { return run }

  pair = (earlier, later)
  if @results.get(pair) is some(spliced) { return spliced }
  spliced = earlier.within(before).union(later)
  @results[pair] = spliced
  spliced
}
