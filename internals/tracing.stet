// Finds the versions in which each object is reachable, for all versions in one trace.
//
// An ordinary tracer marks an object with a bit. This one marks it with a set of versions, and a
// link passes on only those versions in which it existed.
//
// Any order of visits gives the same answer, but a careless one sends each version through the heap
// by itself. So objects are ranked with every link pointing upward, apart from those that close a
// cycle, and are visited in sweeps. Without cycles, each object is then visited once. With them, a
// sweep back down lets the versions that came through such links travel together too.
//
// When an entry of a linked list is moved, some versions take a detour through it, far from its
// rank. A sweep would leave them behind for the rest of the list, so detours are followed at once.
//
// If a list keeps changing, or is entered at ever new places, no ranking suits all its versions. So
// if the sweeps drag on, the graph is folded, and they start over with half the versions at a time.
// A period is only cut in two if its links change often for the number of its objects and lasting
// links, so the work of going over those again is in proportion to the changes.
//
// Each visit gives an object at least one new version, so at worst it's visited once for each.

part entrances, folding, proofs/folding, proofs/tracing

import graph as graphs
import ./sweeps { SweepQueue }
import ./versions { Accumulator, Span, Version, VersionSet, open_end }

// Objects are numbered from 0, which is the root.
pub data Link { source: u32, target: u32, versions: Span }

// `visit_count` measures the cost. Sweeps that were given up count as all that they were allowed.
pub data Trace { reachable_in: List<VersionSet>, visit_count: Int }

// Each object has just the versions in which a path of that version's links leads to it.
pub spec fn Graph.is_traced_as(self, all_versions: Span, reachable_in: [VersionSet]) -> Bool {
  reachable_in.size == @edge_starts.size - 1 and every object, versions in reachable_in {
    every version: Version {
      versions.holds(version) == (all_versions.has(version) and @reaches(version, object))
    }
  }
}

spec data LinkPath { length: Int }

spec fn Graph.reaches(self, version: Version, object: Int) -> Bool {
  opaque
  any path: LinkPath { @reaches_within(version, object, path.length) }
}

spec fn Graph.reaches_within(self, version: Version, object: Int, length: Int) -> Bool {
  decreases length

  object == 0
    or (length > 0 and any source in 0..@edge_starts.size - 1 {
      @has_link(version, source, object) and @reaches_within(version, source, length - 1)
    })
}

spec fn Graph.has_link(self, version: Version, source: Int, target: Int) -> Bool {
  0 <= source < @edge_starts.size - 1
    and @edge_starts[source] <= @edge_starts[source + 1] <= @edges.size
    and leads_to(@edges[@edge_starts[source]..@edge_starts[source + 1]], version, target)
}

spec fn leads_to(edges: [Edge], version: Version, target: Int) -> Bool {
  any edge in edges { edge.target == target and edge.versions.has(version) }
}

// Sweeps that are going well take no more than this for each object, on average.
const fair_visit_count = 4

// A plain visit is one unit of work. So is following this many links, or adding this much to a set.
const links_per_unit = 8
const weight_per_unit = 32

pub fn Graph.trace(self, all_versions: Span) -> Trace {
  claim @is_traced_as(all_versions, result.reachable_in)

  max_work = fair_visit_count * @work_of_one_sweep()
  if @sweep(all_versions, max_work) is some(trace) { return trace }

  grouping = @group(all_versions)
  folded = @fold(grouping)
  trace = folded.trace_by_periods(all_versions)
  proof folding_keeps_reach(self, folded, grouping, all_versions)
  Trace {
    reachable_in: grouping.unfold(trace.reachable_in),
    visit_count: max_work + @object_count() + trace.visit_count,
  }
}

fn Graph.work_of_one_sweep(self) -> Int {
  var work = 0
  for object in 0..u32(@object_count()) { work += @work_of_visit(object) }
  work
}

fn Graph.work_of_visit(self, object: u32) -> Int { 1 + @edges_from(object).size / links_per_unit }

// allow(may-not-terminate): each cut halves the range of the changes, so it's at most 33 deep.
fn Graph.trace_by_periods(self, period: Span) -> Trace {
  claim @is_traced_as(period, result.reachable_in)

  middle = @busy_middle(period, worth_of_change: 4) else return @sweep_fully(period)
  (first, second) = (Span { ..period, end: middle }, Span { ..period, start: middle })
  earlier = @within(first).trace_half(first)
  later = @within(second).trace_half(second)

  // A version's paths use only its own links, so the first half is right for the whole graph.
  proof same_links_same_trace(@within(first), self, first, earlier.reachable_in)

  // So is the second.
  proof same_links_same_trace(@within(second), self, second, later.reachable_in)
  Trace {
    reachable_in: unions(earlier.reachable_in, later.reachable_in),
    visit_count: earlier.visit_count + later.visit_count,
  }
}

// If the changes still outnumber all that lasts, it isn't worth trying to sweep or fold.
fn Graph.trace_half(self, period: Span) -> Trace {
  claim @is_traced_as(period, result.reachable_in)

  is_busy = @busy_middle(period, worth_of_change: 1) is not none
  if is_busy { @trace_by_periods(period) } else { @trace(period) }
}

// Where to cut the period, if the changes to its links outweigh its objects and lasting links.
fn Graph.busy_middle(self, period: Span, worth_of_change: Size) -> Version? {
  claim if result is some(middle) { period.start < middle < period.end }

  var lasting_count = 0, change_count = 0, first = open_end, last: Version = 0
  for edge in @edges {
    invariant (first, last, change_count) == (open_end, 0, 0)
      or period.start < first <= last < period.end

    lasting_count += Int(edge.versions == period)
    for change in [edge.versions.start, edge.versions.end] {
      if period.start < change < period.end {
        (change_count, first, last) = (change_count + 1, min(first, change), max(last, change))
      }
    }
  }

  is_busy = worth_of_change * change_count > @object_count() + lasting_count
  if is_busy { first + (last - first) / 2 } else { none }
}

// The objects behind one link have equal sets in a row, and should go on sharing a single one.
fn unions(a: [VersionSet], b: [VersionSet]) -> List<VersionSet> {
  require a.size == b.size
  claim result.size == a.size and are_unions(result, a, b)

  var sets = List<VersionSet>()
  for at in 0..a.size {
    is_repeat = at > 0 and a[at] == a[at - 1] and b[at] == b[at - 1]
    sets.push(if is_repeat { copy sets[at - 1] } else { a[at].union(b[at]) })
  }

  sets
}

fn Graph.sweep_fully(self, all_versions: Span) -> Trace {
  @sweep(all_versions, Int.max_value()) else panic("the queue has lost an object")
}

// Returns none if there are versions left to pass on after this much work.
fn Graph.sweep(self, all_versions: Span, max_work: Int) -> Trace? {
  claim if result is some(trace) { @is_traced_as(all_versions, trace.reachable_in) }

  object_count = @object_count()
  order = @reverse_postorder()
  var ranks = List.filled(object_count, u32(0))
  for rank, object in order { ranks[object] = u32(rank) }

  var reachable_in = List.filled(object_count, VersionSet.empty), visit_count = 0, work = 0
  var arrivals = List.filled(object_count, Accumulator.new()), queue = SweepQueue.new(order.size)
  arrivals[0].add(VersionSet.of(all_versions))
  queue.add(ranks[0])
  var detours = Deque<u32>()
  is_on_detour = @detour_ends(order, ranks, all_versions)
  proof root_is_reached(self)
  while work < max_work {
    invariant @has_only_reached(all_versions, reachable_in, arrivals)
    invariant has_come(all_versions, 0, reachable_in, arrivals)
    invariant @has_passed_on(reachable_in, reachable_in, arrivals)

    spec passed_on = reachable_in
    object = detours.pop_front() else order[queue.pop() else break]
    fresh = arrivals[object].drain().without(reachable_in[object])
    reachable_in[object] = reachable_in[object].union(fresh)
    visit_count += 1
    work += @work_of_visit(object) + fresh.weight() / weight_per_unit

    edges = @edges_from(object)
    for at, edge in edges {
      invariant @has_only_reached(all_versions, reachable_in, arrivals)
      invariant has_come(all_versions, 0, reachable_in, arrivals)
      invariant @has_passed_on(passed_on, reachable_in, arrivals)
      invariant every done in edges[..at] {
        every version: Version {
          if fresh.holds(version) and done.versions.has(version) {
            is_marked(done.target, version, reachable_in, arrivals)
          }
        }
      }

      prove every version: Version {
        if fresh.holds(version) and edge.versions.has(version) { @reaches(version, edge.target) }
      } by {
        link_extends_path(self, version, object, edge.target)
      }

      passed = fresh.within(edge.versions)
      if passed is :empty or reachable_in[edge.target].has_all(passed) { continue }
      if arrivals[edge.target].is_empty() {
        if is_on_detour[edge.target] and edge.versions != all_versions {
          detours.push_back(edge.target)
        } else {
          queue.add(ranks[edge.target])
        }
      }

      arrivals[edge.target].add(passed)
    }
  }

  if not arrivals.all(waiting => waiting.is_empty()) { return none }
  proof settled_sets_are_whole(self, all_versions, reachable_in)
  Trace { reachable_in, visit_count }
}

// Marks both ends of each link that closes a cycle, and that only some versions have.
fn Graph.detour_ends(self, order: [u32], ranks: [u32], all_versions: Span) -> List<Bool> {
  var is_end = List.filled(ranks.size, false)
  for rank, object in order {
    for edge in @edges_from(object) {
      if edge.versions != all_versions and ranks[edge.target] < rank {
        (is_end[object], is_end[edge.target]) = (true, true)
      }
    }
  }

  is_end
}

// The links of every version together. An object's edges run from its start to the next object's.
pub type Graph { edge_starts: List<Size>, edges: List<Edge> }
type Edge { target: u32, versions: Span }

// This is a counting sort of the links by their source.
pub fn Graph.new(object_count: Size, each_link: fn(fn(Link))) -> Graph {
  var edge_starts = List<Size>.filled(object_count + 2, 0)
  each_link(link => { edge_starts[Int(link.source) + 2] += 1 })
  for at in 2..edge_starts.size { edge_starts[at] += edge_starts[at - 1] }

  // Each object's start is now one place late. Placing its edges makes it the next object's start.
  edge_count = edge_starts.remove(object_count + 1)
  var edges = List.filled(edge_count, Edge { target: 0, versions: Span { start: 0, end: 0 } })
  each_link(link => {
    edit at = edge_starts[Int(link.source) + 1]
    edges[at] = Edge { target: link.target, versions: link.versions }
    at += 1
  })

  for object in 0..object_count {
    put_longest_first(edit edges[edge_starts[object]..edge_starts[object + 1]])
  }

  Graph { edge_starts, edges }
}

// Ranks follow an object's first edges, so those should be the ones that most versions can take.
// On a tile map with doors, this saves nine visits in ten.
fn put_longest_first(edit edges: [Edge]) {
  claim edges.size == old edges.size
  claim every version: Version {
    every target: u32 {
      leads_to(edges, version, target) == leads_to(old edges, version, target)
    }
  }

  if edges.size > 1 {
    edges.sort_by(edge => Int(edge.versions.start) - edge.versions.end)
  }
}

// The same objects, with only the part of each link that's in the period.
fn Graph.within(self, period: Span) -> Graph {
  claim result.edge_starts.size == @edge_starts.size and result.agrees_with(self, period)

  var graph = Graph { edge_starts: [0], edges: [] }
  for object in 0..u32(@object_count()) {
    invariant graph.edge_starts.size == object + 1 and graph.edge_starts[object] == graph.edges.size
    invariant every start in graph.edge_starts { start <= graph.edges.size }

    add_edges_within(edit graph.edges, @edges_from(object), period)
    graph.edge_starts.push(graph.edges.size)
  }

  graph
}

fn add_edges_within(edit edges: List<Edge>, added: [Edge], period: Span) {
  claim edges.size >= old edges.size and edges[..old edges.size] == old edges
  claim every version in period.start..period.end {
    every target: u32 {
      leads_to(edges[old edges.size..], version, target) == leads_to(added, version, target)
    }
  }

  start = edges.size
  for at, edge in added {
    invariant every version in period.start..period.end {
      every target: u32 {
        leads_to(edges[start..], version, target) == leads_to(added[..at], version, target)
      }
    }

    versions = edge.versions.within(period)
    if not versions.is_empty() { edges.push(Edge { ..edge, versions }) }
  }

  put_longest_first(edit edges[start..])
}

fn Graph.object_count(self) -> Size { @edge_starts.size - 1 }

fn Graph.edges_from(self, object: u32) -> [Edge] {
  @edges[@edge_starts[object]..@edge_starts[Int(object) + 1]]
}

// The objects that the root leads to in one version, nearest first.
pub fn Graph.breadth_first(self, version: Version) -> List<u32> {
  var is_found = List.filled(@object_count(), false), order: List<u32> = [0], next = 0
  is_found[0] = true
  while next < order.size {
    for edge in @edges_from(order[next]) {
      if edge.versions.has(version) and not is_found[edge.target] {
        is_found[edge.target] = true
        order.push(edge.target)
      }
    }

    next += 1
  }

  order
}

type Frame { object: u32, next_edge: Size }

// Lists the objects that the root leads to, ignoring versions. It keeps a stack of its own, since a
// chain of links can be as long as the heap.
fn Graph.reverse_postorder(self) -> List<u32> {
  var is_entered = List.filled(@object_count(), false), order = List<u32>()
  var path: List<Frame> = [Frame { object: 0, next_edge: 0 }]
  is_entered[0] = true
  while path.pop() is some(frame) {
    rest = @edges_from(frame.object)[frame.next_edge..]
    if rest.find_where(edge => not is_entered[edge.target]) is some(skipped) {
      target = rest[skipped].target
      is_entered[target] = true
      path.push(Frame { object: frame.object, next_edge: frame.next_edge + skipped + 1 })
      path.push(Frame { object: target, next_edge: 0 })
    } else {
      order.push(frame.object)
    }
  }

  order.reverse()
  order
}
