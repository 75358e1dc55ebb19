// Finds the versions in which each object is reachable, for all versions in one trace.
//
// An ordinary tracer marks an object with a bit. This one marks it with a set of versions, and a
// link passes on only those versions in which it existed.
//
// Any order of visits gives the same answer, but a careless one sends each version through the heap
// by itself. So objects are ranked with every link pointing upward, apart from those that close a
// cycle, and are visited in sweeps. Without cycles, each object is then visited once. With them, a
// sweep back down lets the versions that came through such links travel together too.
//
// When an entry of a linked list is moved, some versions take a detour through it, far from its
// rank. A sweep would leave them behind for the rest of the list, so detours are followed at once.
//
// Once a list has had about as many moves as it has entries, no ranking suits all its versions. So
// if the sweeps drag on, they start over with a period of versions at a time. A period is only cut
// short if its links change more often than it has objects and lasting links, so the work of going
// over those again is in proportion to the changes.
//
// Each visit gives an object at least one new version, so at worst it's visited once for each.

import ./sweeps { SweepQueue }
import ./versions { Accumulator, Span, Version, VersionSet }

// Objects are numbered from 0, which is the root.
pub data Link { source: u32, target: u32, versions: Span }

// `visit_count` measures the work that was done.
pub data Trace { reachable_in: List<VersionSet>, visit_count: Int }

// Sweeps that are going well take no more than this for each object, on average.
const fair_visit_count = 4

pub fn Graph.trace(self, all_versions: Span) -> Trace {
  if @busy_middle(all_versions) is none { return @sweep_fully(all_versions) }

  max_visits = fair_visit_count * @object_count()
  if @sweep(all_versions, max_visits) is some(trace) { return trace }
  trace = @trace_by_periods(all_versions)
  Trace { ..trace, visit_count: max_visits + trace.visit_count }
}

// allow(may-not-terminate): each cut halves the range of the changes, so it's at most 33 deep.
fn Graph.trace_by_periods(self, period: Span) -> Trace {
  middle = @busy_middle(period) else return @sweep_fully(period)
  (first, second) = (Span { ..period, end: middle }, Span { ..period, start: middle })
  earlier = @within(first).trace_by_periods(first)
  later = @within(second).trace_by_periods(second)
  Trace {
    reachable_in: unions(earlier.reachable_in, later.reachable_in),
    visit_count: earlier.visit_count + later.visit_count,
  }
}

// Where to cut the period, if its links change more often than it has objects and lasting links.
fn Graph.busy_middle(self, period: Span) -> Version? {
  var lasting_count = 0, change_count = 0, first = period.end, last = period.start
  for edge in @edges {
    lasting_count += Int(edge.versions == period)
    for change in [edge.versions.start, edge.versions.end] {
      if period.start < change < period.end {
        (change_count, first, last) = (change_count + 1, min(first, change), max(last, change))
      }
    }
  }

  if change_count > @object_count() + lasting_count { first + (last - first) / 2 } else { none }
}

// The objects behind one link have equal sets in a row, and should go on sharing a single one.
fn unions(a: [VersionSet], b: [VersionSet]) -> List<VersionSet> {
  var sets = List<VersionSet>()
  for at in 0..a.size {
    is_repeat = at > 0 and a[at] == a[at - 1] and b[at] == b[at - 1]
    sets.push(if is_repeat { copy sets[at - 1] } else { a[at].union(b[at]) })
  }

  sets
}

fn Graph.sweep_fully(self, all_versions: Span) -> Trace {
  @sweep(all_versions, Int.max_value()) else panic("the queue has lost an object")
}

// Returns none if there are versions left to pass on after this many visits.
fn Graph.sweep(self, all_versions: Span, max_visits: Int) -> Trace? {
  object_count = @object_count()
  order = @reverse_postorder()
  var ranks = List.filled(object_count, u32(0))
  for rank, object in order { ranks[object] = u32(rank) }

  var reachable_in = List.filled(object_count, VersionSet.empty), visit_count = 0
  var arrivals = List.filled(object_count, Accumulator.new()), queue = SweepQueue.new(order.size)
  arrivals[0].add(VersionSet.of(all_versions))
  queue.add(ranks[0])
  var detours = Deque<u32>()
  is_on_detour = @detour_ends(order, ranks, all_versions)
  while visit_count < max_visits {
    object = detours.pop_front() else order[queue.pop() else break]
    fresh = arrivals[object].drain().without(reachable_in[object])
    reachable_in[object] = reachable_in[object].union(fresh)
    visit_count += 1

    for edge in @edges_from(object) {
      passed = fresh.within(edge.versions)
      if passed is :empty or reachable_in[edge.target].has_all(passed) { continue }
      if arrivals[edge.target].is_empty() {
        if is_on_detour[edge.target] and edge.versions != all_versions {
          detours.push_back(edge.target)
        } else {
          queue.add(ranks[edge.target])
        }
      }

      arrivals[edge.target].add(passed)
    }
  }

  if arrivals.all(waiting => waiting.is_empty()) {
    Trace { reachable_in, visit_count }
  } else {
    none
  }
}

// Marks both ends of each link that closes a cycle, and that only some versions have.
fn Graph.detour_ends(self, order: [u32], ranks: [u32], all_versions: Span) -> List<Bool> {
  var is_end = List.filled(ranks.size, false)
  for rank, object in order {
    for edge in @edges_from(object) {
      if edge.versions != all_versions and ranks[edge.target] < rank {
        (is_end[object], is_end[edge.target]) = (true, true)
      }
    }
  }

  is_end
}

// The links of every version together. An object's edges run from its start to the next object's.
pub type Graph { edge_starts: List<Size>, edges: List<Edge> }
type Edge { target: u32, versions: Span }

// This is a counting sort of the links by their source.
pub fn Graph.new(object_count: Size, each_link: fn(fn(Link))) -> Graph {
  var edge_starts = List<Size>.filled(object_count + 2, 0)
  each_link(link => { edge_starts[Int(link.source) + 2] += 1 })
  for at in 2..edge_starts.size { edge_starts[at] += edge_starts[at - 1] }

  // Each object's start is now one place late. Placing its edges makes it the next object's start.
  edge_count = edge_starts.remove(object_count + 1)
  var edges = List.filled(edge_count, Edge { target: 0, versions: Span { start: 0, end: 0 } })
  each_link(link => {
    edit at = edge_starts[Int(link.source) + 1]
    edges[at] = Edge { target: link.target, versions: link.versions }
    at += 1
  })

  for object in 0..object_count {
    put_longest_first(edit edges[edge_starts[object]..edge_starts[object + 1]])
  }

  Graph { edge_starts, edges }
}

// Ranks follow an object's first edges, so those should be the ones that most versions can take.
// On a tile map with doors, this saves nine visits in ten.
fn put_longest_first(edit edges: [Edge]) {
  if edges.size > 1 {
    edges.sort_by(edge => Int(edge.versions.start) - edge.versions.end)
  }
}

// The same objects, with only the part of each link that's in the period.
fn Graph.within(self, period: Span) -> Graph {
  var edge_starts: List<Size> = [0], edges = List<Edge>()
  for object in 0..u32(@object_count()) {
    start = edges.size
    for edge in @edges_from(object) {
      versions = edge.versions.within(period)
      if not versions.is_empty() { edges.push(Edge { ..edge, versions }) }
    }

    put_longest_first(edit edges[start..])
    edge_starts.push(edges.size)
  }

  Graph { edge_starts, edges }
}

fn Graph.object_count(self) -> Size { @edge_starts.size - 1 }

fn Graph.edges_from(self, object: u32) -> [Edge] {
  @edges[@edge_starts[object]..@edge_starts[Int(object) + 1]]
}

// The objects that the root leads to in one version, nearest first.
pub fn Graph.breadth_first(self, version: Version) -> List<u32> {
  var is_found = List.filled(@object_count(), false), order: List<u32> = [0], next = 0
  is_found[0] = true
  while next < order.size {
    for edge in @edges_from(order[next]) {
      if edge.versions.has(version) and not is_found[edge.target] {
        is_found[edge.target] = true
        order.push(edge.target)
      }
    }

    next += 1
  }

  order
}

type Frame { object: u32, next_edge: Size }

// Lists the objects that the root leads to, ignoring versions. It keeps a stack of its own, since a
// chain of links can be as long as the heap.
fn Graph.reverse_postorder(self) -> List<u32> {
  var is_entered = List.filled(@object_count(), false), order = List<u32>()
  var path: List<Frame> = [Frame { object: 0, next_edge: 0 }]
  is_entered[0] = true
  while path.pop() is some(frame) {
    rest = @edges_from(frame.object)[frame.next_edge..]
    if rest.find_where(edge => not is_entered[edge.target]) is some(skipped) {
      target = rest[skipped].target
      is_entered[target] = true
      path.push(Frame { object: frame.object, next_edge: frame.next_edge + skipped + 1 })
      path.push(Frame { object: target, next_edge: 0 })
    } else {
      order.push(frame.object)
    }
  }

  order.reverse()
  order
}
