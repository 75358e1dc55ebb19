// Why a folded graph has the same trace: each path through objects gives one through groups, and
// whatever reaches one member of a group reaches them all.

part of tracing

spec fn Graph.is_grouped_by(self, grouping: Grouping, period: Span) -> Bool {
  grouping.groups.size == @edge_starts.size - 1
    and grouping.groups.size > 0
    and grouping.groups[0] == 0
    and every object, group in grouping.groups {
      if group is some(number) {
        number < grouping.count and every other, other_group in grouping.groups {
          if other_group == group {
            every version in period.start..period.end {
              @reaches(version, object) == @reaches(version, other)
            }
          }
        }
      }
    }
}

spec fn Graph.are_entrances(self, entrances: [u32?]) -> Bool {
  entrances.size == @edge_starts.size - 1
    and entrances.size > 0
    and entrances[0] == 0
    and @are_entered_only_at(entrances, entrances.size)
}

// Each link of the first objects stays in its region, or leads to an entrance.
spec fn Graph.are_entered_only_at(self, entrances: [u32?], count: Int) -> Bool {
  every source, entrance in entrances {
    every version: Version {
      every target: u32 {
        if source < count and entrance is not none and @has_link(version, source, target) {
          target < entrances.size and (entrances[target] == entrance or entrances[target] == target)
        }
      }
    }
  }
}

proof fn entrance_is_reached(graph: Graph, entrances: [u32?], version: Version, object: u32) {
  require graph.are_entrances(entrances) and object < entrances.size
  claim if graph.reaches(version, object) {
    entrances[object] is some(entrance) and graph.reaches(version, entrance)
  }

  prove every path: LinkPath {
    if graph.reaches_within(version, object, path.length) {
      entrances[object] is some(entrance) and graph.reaches(version, entrance)
    }
  } by {
    path_passes_entrance(graph, entrances, version, object, path.length)
  }
}

proof fn path_passes_entrance(
  graph: Graph,
  entrances: [u32?],
  version: Version,
  object: Int,
  length: Int,
) {
  require graph.are_entrances(entrances) and 0 <= object < entrances.size
  decreases length
  claim if graph.reaches_within(version, object, length) {
    entrances[object] is some(entrance) and graph.reaches(version, entrance)
  }

  if length > 0 {
    prove every source in 0..entrances.size {
      if graph.reaches_within(version, source, length - 1) {
        entrances[source] is some(entrance) and graph.reaches(version, entrance)
      }
    } by {
      path_passes_entrance(graph, entrances, version, source, length - 1)
    }
  }
}

proof fn link_ties_objects(graph: Graph, version: Version, source: Int, target: Int) {
  require graph.has_link(version, source, target)
  require graph.has_link(version, target, source)
    or if graph.reaches(version, target) { graph.reaches(version, source) }

  claim graph.reaches(version, source) == graph.reaches(version, target)

  if graph.reaches(version, source) { link_extends_path(graph, version, source, target) }
}

// Whether a member of one group links to a member of the other.
spec fn Graph.joins(self, grouping: Grouping, version: Version, from: Int, to: Int) -> Bool {
  any source, group in grouping.groups {
    group == from and any target, other in grouping.groups {
      other == to and @has_link(version, source, target)
    }
  }
}

spec fn is_listed(
  grouping: Grouping,
  lists: [List<Edge>],
  version: Version,
  from: Int,
  target: Int,
) -> Bool {
  0 <= target < grouping.groups.size
    and grouping.groups[target] is some(to)
    and (to == from or (0 <= from < lists.size and leads_to(lists[from], version, to)))
}

// Each group's list has only links of its members, and has all those of the first objects.
spec fn Graph.has_listed(self, grouping: Grouping, lists: [List<Edge>], count: Int) -> Bool {
  lists.size == grouping.count and every version: Version {
    every target: u32 {
      (every group, edges in lists {
        if leads_to(edges, version, target) { @joins(grouping, version, group, target) }
      })
        and every source, group in grouping.groups {
          if source < count and group is some(from) and @has_link(version, source, target) {
            is_listed(grouping, lists, version, from, target)
          }
        }
    }
  }
}

spec fn Graph.has_links_of(self, lists: [List<Edge>]) -> Bool {
  @edge_starts.size == lists.size + 1 and every source, edges in lists {
    every version: Version {
      every target: u32 {
        @has_link(version, source, target) == leads_to(edges, version, target)
      }
    }
  }
}

spec fn Graph.is_folded_from(self, whole: Graph, grouping: Grouping) -> Bool {
  @edge_starts.size == grouping.count + 1 and every version: Version {
    every target: u32 {
      (every group in 0..grouping.count {
        if @has_link(version, group, target) { whole.joins(grouping, version, group, target) }
      })
        and every source, group in grouping.groups {
          if group is some(from) and whole.has_link(version, source, target) {
            target < grouping.groups.size
              and grouping.groups[target] is some(to)
              and (to == from or @has_link(version, from, to))
          }
        }
    }
  }
}

spec fn Grouping.unfolds(self, by_group: [VersionSet], by_object: [VersionSet]) -> Bool {
  by_object.size == @groups.size and every object, versions in by_object {
    every version: Version {
      versions.holds(version)
        == (@groups[object] is some(group)
          and group < by_group.size
          and by_group[group].holds(version))
    }
  }
}

proof fn folding_keeps_reach(whole: Graph, folded: Graph, grouping: Grouping, period: Span) {
  require whole.is_grouped_by(grouping, period) and folded.is_folded_from(whole, grouping)
  claim every object, group in grouping.groups {
    every version in period.start..period.end {
      whole.reaches(version, object) == (group is some(number) and folded.reaches(version, number))
    }
  }

  prove every object, group in grouping.groups {
    every version in period.start..period.end {
      every path: LinkPath {
        (if whole.reaches_within(version, object, path.length) {
          group is some(number) and folded.reaches(version, number)
        })
          and if group is some(number) and folded.reaches_within(version, number, path.length) {
            whole.reaches(version, object)
          }
      }
    }
  } by {
    path_folds(whole, folded, grouping, version, object, path.length)
    path_unfolds(whole, folded, grouping, period, version, object, path.length)
  }
}

proof fn path_folds(
  whole: Graph,
  folded: Graph,
  grouping: Grouping,
  version: Version,
  object: Int,
  length: Int,
) {
  require folded.is_folded_from(whole, grouping)
  require 0 <= object < grouping.groups.size == whole.edge_starts.size - 1
    and grouping.groups[0] == 0
  decreases length
  claim if whole.reaches_within(version, object, length) {
    grouping.groups[object] is some(group) and folded.reaches(version, group)
  }

  if length > 0 {
    prove every source in 0..grouping.groups.size {
      if whole.has_link(version, source, object)
          and whole.reaches_within(version, source, length - 1) {
        grouping.groups[object] is some(group) and folded.reaches(version, group)
      }
    } by {
      path_folds(whole, folded, grouping, version, source, length - 1)
      if grouping.groups[source] is some(from)
          and grouping.groups[object] is some(to)
          and from != to {
        link_extends_path(folded, version, from, to)
      }
    }
  }
}

proof fn path_unfolds(
  whole: Graph,
  folded: Graph,
  grouping: Grouping,
  period: Span,
  version: Version,
  object: Int,
  length: Int,
) {
  require whole.is_grouped_by(grouping, period) and folded.is_folded_from(whole, grouping)
  require period.has(version) and 0 <= object < grouping.groups.size
  decreases length
  claim if grouping.groups[object] is some(group)
      and folded.reaches_within(version, group, length) {
    whole.reaches(version, object)
  }

  if length > 0 {
    prove every source, group in grouping.groups {
      every target in 0..grouping.groups.size {
        if group is some(from)
            and folded.reaches_within(version, from, length - 1)
            and whole.has_link(version, source, target) {
          whole.reaches(version, target)
        }
      }
    } by {
      path_unfolds(whole, folded, grouping, period, version, source, length - 1)
      link_extends_path(whole, version, source, target)
    }
  }
}
