// Sets of versions. Versions of the heap are numbered from 0, oldest first.
//
// An object is nearly always reachable in one unbroken run of versions. So a set is stored as its
// runs, and its size and speed don't depend on how many versions there are.

pub type Version = u32

// The versions from start up to, but not including, end.
pub data Span { start: Version, end: Version }

pub fn Span.is_empty(self) -> Bool { @start >= @end }

fn Span.overlap(self, other: Span) -> Span {
  Span { start: max(@start, other.start), end: min(@end, other.end) }
}

// The spans are in order, none is empty, and there's a gap between each and the next, so equal
// sets are stored alike. Several spans are shared rather than copied, because all the objects
// behind a link that comes and goes get the same set.
pub type VersionSet = empty | one([Span; 1]) | several(Frozen<List<Span>>)

pub fn VersionSet.of(span: Span) -> VersionSet {
  if span.is_empty() { :empty } else { :one([span]) }
}

// The spans may be in any order, and may overlap, but none may be empty.
fn VersionSet.of_any(take spans: List<Span>) -> VersionSet {
  spans.sort_by(span => span.start)
  var merged = List<Span>()
  for span in spans {
    if not merged.is_empty() and span.start <= merged[merged.size - 1].end {
      edit last = merged[merged.size - 1]
      last.end = max(last.end, span.end)
    } else {
      merged.push(span)
    }
  }

  VersionSet.of_separate(merged)
}

// The spans have to be as a set stores them.
fn VersionSet.of_separate(take spans: List<Span>) -> VersionSet {
  match spans.size {
    0 => :empty
    1 => :one([spans[0]])
    else => :several(Frozen.of(spans))
  }
}

fn VersionSet.spans(self) -> [Span] {
  match self {
    :empty => []
    :one(spans) => spans[..]
    :several(spans) => spans.value[..]
  }
}

// The spans that have a version in common with the window, which mustn't be empty.
fn spans_meeting(spans: [Span], window: Span) -> [Span] {
  from spans

  rest = spans[spans.partition_point(span => span.end <= window.start)..]
  rest[..rest.partition_point(span => span.start < window.end)]
}

pub fn VersionSet.has(self, version: Version) -> Bool {
  spans = @spans()
  at = spans.partition_point(span => span.end <= version)
  at < spans.size and spans[at].start <= version
}

pub fn VersionSet.has_all(self, other: VersionSet) -> Bool {
  if self == other { return true }
  spans = @spans()
  other.spans().all(wanted => {
    at = spans.partition_point(span => span.end < wanted.end)
    at < spans.size and spans[at].start <= wanted.start
  })
}

// Whether any version is in both the set and the window.
pub fn VersionSet.meets(self, window: Span) -> Bool {
  spans = @spans()
  at = spans.partition_point(span => span.end <= window.start)
  at < spans.size and not spans[at].overlap(window).is_empty()
}

// The versions that are in both the set and the window.
pub fn VersionSet.within(self, window: Span) -> VersionSet {
  match self {
    :empty => :empty
    :one([span]) => VersionSet.of(span.overlap(window))
    :several(spans) => {
      if window.is_empty() { return :empty }
      if window.start <= spans[0].start and spans[spans.size - 1].end <= window.end { return self }
      VersionSet.of_separate(spans_meeting(spans.value, window).map(span => span.overlap(window)))
    }
  }
}

// The versions that aren't in the other set.
pub fn VersionSet.without(self, other: VersionSet) -> VersionSet {
  if other is :empty { return self }
  if self == other { return :empty }

  var left = List<Span>()
  for span in @spans() {
    var start = span.start
    for hole in spans_meeting(other.spans(), span) {
      if start < hole.start { left.push(Span { start, end: hole.start }) }
      start = hole.end
    }

    if start < span.end { left.push(Span { start, end: span.end }) }
  }

  VersionSet.of_separate(left)
}

pub fn VersionSet.union(self, other: VersionSet) -> VersionSet {
  @simple_union(other) else VersionSet.of_any(copy @spans() + other.spans())
}

// Returns the union if it needs no new list.
fn VersionSet.simple_union(self, other: VersionSet) -> VersionSet? {
  if self is :empty { return other }
  if self is :one([a]) and other is :one([b]) and a.start <= b.end and b.start <= a.end {
    return :one([Span { start: min(a.start, b.start), end: max(a.end, b.end) }])
  }

  if other is :empty or self == other { self } else { none }
}

// The union of many sets that arrive in any order. An item that changed hands in every version
// gets one set from each holder, and calling `union` for each would take quadratic time.
pub type Accumulator { merged: VersionSet = :empty, loose: List<Span> = [] }

// Loose spans wait until they outnumber the merged ones by this much, which pays for the merge.
const merge_margin = 16

pub fn Accumulator.new() -> Accumulator { Accumulator {} }

pub fn Accumulator.is_empty(self) -> Bool { @merged is :empty }

pub fn Accumulator.add(edit self, versions: VersionSet) {
  if @merged.simple_union(versions) is some(union) {
    @merged = union
    return
  }

  @loose.extend(versions.spans())
  if @loose.size >= @merged.spans().size + merge_margin { @merge() }
}

// Returns the union, and leaves the accumulator empty.
pub fn Accumulator.drain(edit self) -> VersionSet {
  if not @loose.is_empty() { @merge() }
  replace(edit @merged, :empty)
}

fn Accumulator.merge(edit self) {
  @loose.extend(@merged.spans())
  @merged = VersionSet.of_any(@loose.take())
}
