// Finds the regions of a graph that can only be entered at one object, such as a dungeon's levels.

part of tracing

// For each object, one that every path from the root to it passes through, which may be itself.
// It's none only if there's no such path.
fn Graph.entrances(self, period: Span) -> List<u32?> {
  claim @are_entrances(result)

  // The library's algorithm isn't proved, so its answer is checked.
  entrances = @propose_entrances(period)
  if entrances.size != @object_count() or entrances[0] != 0 { panic("the root is an entrance") }
  for source in 0..u32(@object_count()) {
    invariant @are_entered_only_at(entrances, source)

    entrance = entrances[source] else continue
    for edge in @edges_from(source) {
      if entrances[edge.target] != entrance and entrances[edge.target] != edge.target {
        panic("a region has a second way in")
      }
    }
  }

  entrances
}

// The most nodes or edges that the library takes.
const max_graph_size = 1 << 30

// A region is an entrance and all that it dominates. Each link that changes is taken to come
// straight from the root, so a region ends where those links lead.
fn Graph.propose_entrances(self, period: Span) -> List<u32?> {
  count = @object_count()
  if max(count, @edges.size) > max_graph_size { return List.filled_by(count, at => some(u32(at))) }

  var pairs = List<(Int, Int)>(), last_holders = List<u32?>.filled(count, none)
  for source in 0..u32(count) {
    // An object's lasting links come first, and a changing one to the same place adds nothing.
    for edge in @edges_from(source) {
      if edge.versions == period { last_holders[edge.target] = source }
      pairs.push((if last_holders[edge.target] == source { source } else { 0 }, edge.target))
    }
  }

  redirected = graphs.Graph.from_edges(count, pairs) else panic("each link leads to an object")
  dominators = redirected.dominators(0)
  var entrances = List<u32?>.filled(count, none)
  for object in reverse dominators.tree.postorder([0]) {
    above = dominators.immediate_dominator(object) else 0
    entrances[object] = if above == 0 { object } else { entrances[above] }
  }

  entrances
}
