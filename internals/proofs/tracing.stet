// Why a trace is exact: a version only spreads along its own links, and when there's nothing left
// to pass on, it has spread along all of them.

part of tracing

spec fn is_marked(
  object: Int,
  version: Version,
  reachable_in: [VersionSet],
  arrivals: [Accumulator],
) -> Bool {
  0 <= object < min(reachable_in.size, arrivals.size)
    and (reachable_in[object].holds(version) or arrivals[object].holds(version))
}

spec fn has_come(
  versions: Span,
  object: Int,
  reachable_in: [VersionSet],
  arrivals: [Accumulator],
) -> Bool {
  every version: Version {
    if versions.has(version) { is_marked(object, version, reachable_in, arrivals) }
  }
}

spec fn Graph.has_only_reached(
  self,
  all_versions: Span,
  reachable_in: [VersionSet],
  arrivals: [Accumulator],
) -> Bool {
  reachable_in.size == arrivals.size == @edge_starts.size - 1
    and every object in 0..reachable_in.size {
      every version: Version {
        if is_marked(object, version, reachable_in, arrivals) {
          all_versions.has(version) and @reaches(version, object)
        }
      }
    }
}

// Each object's versions in `sets` have been sent along all of its links.
spec fn Graph.has_passed_on(
  self,
  sets: [VersionSet],
  reachable_in: [VersionSet],
  arrivals: [Accumulator],
) -> Bool {
  every source, versions in sets {
    every version: Version {
      every target: u32 {
        if versions.holds(version) and @has_link(version, source, target) {
          is_marked(target, version, reachable_in, arrivals)
        }
      }
    }
  }
}

spec fn are_unions(sets: [VersionSet], a: [VersionSet], b: [VersionSet]) -> Bool {
  sets.size <= min(a.size, b.size) and every at, versions in sets {
    every version: Version {
      versions.holds(version) == (a[at].holds(version) or b[at].holds(version))
    }
  }
}

proof fn root_is_reached(graph: Graph) {
  claim every version: Version { graph.reaches(version, 0) }
}

proof fn link_extends_path(graph: Graph, version: Version, source: Int, target: Int) {
  require graph.reaches(version, source) and graph.has_link(version, source, target)
  claim graph.reaches(version, target)

  prove every path: LinkPath {
    if graph.reaches_within(version, source, path.length) { graph.reaches(version, target) }
  } by {
    longer = LinkPath { length: max(path.length, 0) + 1 }
    prove graph.reaches_within(version, source, max(path.length, 0))
    prove graph.reaches_within(version, target, longer.length)
  }
}

// The root has the version, and so does whatever an object that has it links to.
spec fn Graph.is_settled(self, version: Version, sets: [VersionSet]) -> Bool {
  sets.size > 0
    and sets.size == @edge_starts.size - 1
    and sets[0].holds(version)
    and every source, versions in sets {
      every target: u32 {
        if versions.holds(version) and @has_link(version, source, target) {
          target < sets.size and sets[target].holds(version)
        }
      }
    }
}

proof fn settled_sets_are_whole(graph: Graph, all_versions: Span, sets: [VersionSet]) {
  require every version: Version {
    if all_versions.has(version) { graph.is_settled(version, sets) }
  }

  claim every object, versions in sets {
    every version: Version {
      if all_versions.has(version) and graph.reaches(version, object) { versions.holds(version) }
    }
  }

  prove every object in 0..sets.size {
    every version: Version {
      every path: LinkPath {
        if all_versions.has(version) and graph.reaches_within(version, object, path.length) {
          sets[object].holds(version)
        }
      }
    }
  } by {
    path_stays_in(graph, version, sets, object, path.length)
  }
}

proof fn path_stays_in(
  graph: Graph,
  version: Version,
  sets: [VersionSet],
  object: Int,
  length: Int,
) {
  require graph.is_settled(version, sets) and 0 <= object < sets.size
  decreases length
  claim if graph.reaches_within(version, object, length) { sets[object].holds(version) }

  if length > 0 {
    prove every source in 0..sets.size {
      if graph.reaches_within(version, source, length - 1) { sets[source].holds(version) }
    } by {
      path_stays_in(graph, version, sets, source, length - 1)
    }
  }
}

// Its objects have the same links in the period as they do in the other graph.
spec fn Graph.agrees_with(self, other: Graph, period: Span) -> Bool {
  every source in 0..@edge_starts.size - 1 {
    every version in period.start..period.end {
      every target: u32 {
        @has_link(version, source, target) == other.has_link(version, source, target)
      }
    }
  }
}

proof fn same_links_same_trace(part: Graph, whole: Graph, period: Span, sets: [VersionSet]) {
  require part.edge_starts.size == whole.edge_starts.size and part.agrees_with(whole, period)
  require part.is_traced_as(period, sets)
  claim whole.is_traced_as(period, sets)

  prove every object in 0..sets.size {
    every version in period.start..period.end {
      every path: LinkPath {
        part.reaches_within(version, object, path.length)
          == whole.reaches_within(version, object, path.length)
      }
    }
  } by {
    same_paths(part, whole, period, version, object, path.length)
  }
}

proof fn same_paths(
  part: Graph,
  whole: Graph,
  period: Span,
  version: Version,
  object: Int,
  length: Int,
) {
  require part.edge_starts.size == whole.edge_starts.size and part.agrees_with(whole, period)
  require period.has(version)
  decreases length
  claim part.reaches_within(version, object, length)
    == whole.reaches_within(version, object, length)

  if length > 0 {
    prove every source in 0..part.edge_starts.size - 1 {
      part.reaches_within(version, source, length - 1)
        == whole.reaches_within(version, source, length - 1)
    } by {
      same_paths(part, whole, period, version, source, length - 1)
    }
  }
}
