// Makes a period's graph smaller, by folding together objects that come and go together.
//
// In a short period most links last throughout, so a whole stretch of a list, a region of a map or
// a level is reachable in just the same versions. One object can be traced in place of that group.

part of tracing

// Each object's group, or none if no links lead there from the root. The root's group is 0.
type Grouping { groups: List<u32?>, count: Size }

// Searches from the root. An object joins the group of the one that finds it if that link lasts
// throughout, and the object can't be reached without the finder's being reachable too.
fn Graph.group(self, period: Span) -> Grouping {
  claim @is_grouped_by(result, period)

  entrances = @entrances(period)
  var grouping = Grouping { groups: List.filled(@object_count(), none), count: 1 }
  var waiting: List<u32> = [0]
  grouping.groups[0] = 0
  while waiting.pop() is some(source) {
    group = grouping.groups[source] else panic("an object gets its group when it's found")
    for edge in @edges_from(source) {
      invariant @is_grouped_by(grouping, period) and grouping.groups[source] == group

      if grouping.groups[edge.target] is not none { continue }
      waiting.push(edge.target)
      if edge.versions == period
          and (group == 0
            or (entrances[edge.target] is some(entrance) and grouping.groups[entrance] == group)
            or @edges_from(edge.target).has(Edge { target: source, versions: period })) {
        prove every version in period.start..period.end {
          @reaches(version, source) == @reaches(version, edge.target)
        } by {
          root_is_reached(self)
          entrance_is_reached(self, entrances, version, edge.target)
          link_ties_objects(self, version, source, edge.target)
        }

        grouping.groups[edge.target] = group
      } else {
        grouping.groups[edge.target] = u32(grouping.count)
        grouping.count += 1
      }
    }
  }

  grouping
}

// A graph with one object for each group, and the links that go from one group to another.
fn Graph.fold(self, grouping: Grouping) -> Graph {
  claim result.is_folded_from(self, grouping)

  var lists = List.filled(grouping.count, List<Edge>())
  for source in 0..u32(@object_count()) {
    group = grouping.groups[source] else continue
    edges = @edges_from(source)
    for at, edge in edges {
      invariant @has_listed(grouping, lists, source)
      invariant every done in edges[..at] {
        every version in done.versions.start..done.versions.end {
          is_listed(grouping, lists, version, group, done.target)
        }
      }

      target = grouping.groups[edge.target] else panic("the search followed every link")
      if target != group { lists[group].push(Edge { ..edge, target }) }
    }
  }

  Graph.of_lists(lists)
}

// Takes each object's edges. Many members of a group may link to the same place, so it drops
// repeats.
fn Graph.of_lists(lists: [List<Edge>]) -> Graph {
  claim result.has_links_of(lists)

  var graph = Graph { edge_starts: [0], edges: [] }
  for object, edges in lists {
    invariant graph.has_links_of(lists[..object]) and graph.edge_starts[object] == graph.edges.size
    invariant every start in graph.edge_starts { start <= graph.edges.size }

    graph.edges.append(without_repeats(edges))
    graph.edge_starts.push(graph.edges.size)
  }

  graph
}

fn without_repeats(edges: [Edge]) -> List<Edge> {
  claim every version: Version {
    every target: u32 {
      leads_to(result, version, target) == leads_to(edges, version, target)
    }
  }

  var distinct = edges.sorted_by(edge => (edge.target, edge.versions.start, edge.versions.end))
  distinct.dedup()
  put_longest_first(edit distinct)
  distinct
}

// Gives each object its group's versions.
fn Grouping.unfold(self, sets: [VersionSet]) -> List<VersionSet> {
  claim @unfolds(sets, result)

  @groups.map(group => if group is some(at) { copy sets[at] } else { VersionSet.empty })
}
