// Narrows a trace down to the objects whose reachability is in doubt.
//
// The base is the last version that the previous collection kept. Each object that it reaches has a
// rank, and is supported by at least one link from an object of lower rank. So supports can't form
// a cycle, and always lead back to the root.
//
// A collection takes back each link that doesn't last through its whole window. An object that's
// left with no support is a suspect, and its own links are taken back too. Every other ranked
// object still has a path from the root in all the window's versions, and is never looked at. The
// suspects, and the unranked objects that are linked to, are traced and then ranked again.
// clearing.stet keeps that from going on through objects that the root still reaches throughout.
//
// With no base, whatever the root reaches by links that last throughout is ranked as it's found.

part clearing

import graph as graphs
import ./prefetching { lookahead }
import ./tracing { Graph, Link }
import ./versions { Span, Version, VersionSet, open_end }
import ./window { Window }

type Rank = Int

const unranked: Rank = 0

// Ranks are handed out as multiples of the gap, which leaves room to put objects in between.
const rank_gap = 1 << 30
const max_rank = 0xffff_ffff

// In the graph that's traced, this one node stands for all the objects that aren't suspects.
const steady: u32 = 0

// The counts are of links to the object, at the base and from ranked objects. If it was ranked in a
// gap, some links that support it may be among the others.
type Standing { rank: Rank = unranked, supports: u32 = 0, other_links: u32 = 0, node: u32 = steady }

pub type Support {
  standings: List<Standing> = [],
  base: Version? = none,
  // In gaps. It goes up for each link that's counted too, so no count can overflow before it does.
  last_rank: Int = 0,
  // During a collection, the objects whose links are needed, in the order that they were found.
  pub readonly to_scan: List<u32> = [],
  // The suspects among those, in the order of their nodes, and the links that may reach them.
  suspects: List<u32> = [],
  links: List<Link> = [],
  // How many links there have to be to try clearing, and the ranks that were found if that worked.
  next_try: Int = 0,
  low_ranks: List<NewRank> = [],
}

pub fn Support.new() -> Support { Support {} }

pub fn Support.has_base(self) -> Bool { @base is not none }
pub fn Support.is_ranked(self, object: u32) -> Bool { @standings[object].rank != unranked }

pub fn lasts_throughout(versions: Span) -> Bool { versions.start == 0 and versions.end == open_end }

// If there's no base, next call `rank_by_lasting_links` until it has had every object in `to_scan`.
// Then call `add_changed_links`, and then `add_suspects_links` for the rest of `to_scan`.
pub fn Support.begin_trace(edit self, object_count: Size) {
  @standings.grow_to(object_count, Standing {})
  if not @has_base() { @count_lasting_link(unranked, 0) }  // The root is held from outside.
}

// Takes all the links of some objects, and sets aside those that are for `add_changed_links`.
pub fn Support.rank_by_lasting_links(edit self, links: [Link], edit others: List<Link>) {
  for link in links {
    if lasts_throughout(link.versions) and @last_rank < max_rank {
      @count_lasting_link(@standings[link.source].rank, link.target)
    } else {
      others.push(link)
    }
  }
}

fn Support.count_lasting_link(edit self, source_rank: Rank, object: u32) {
  @last_rank += 1
  edit target = @standings[object]
  if target.rank == unranked {
    target.rank = @last_rank * rank_gap
    @to_scan.push(object)
  }

  target.count_link(source_rank)
}

fn Standing.count_link(edit self, source_rank: Rank) {
  @supports += u32(source_rank < @rank)
  @other_links += u32(source_rank >= @rank)
}

fn Support.add_suspect(edit self, object: u32) {
  @to_scan.push(object)
  @suspects.push(object)
  @standings[object].node = u32(@suspects.size)
}

// Takes links that don't last throughout. Their versions have the old numbers.
pub fn Support.add_changed_links(edit self, links: [Link], window: Window) {
  for link in links {
    if @is_ranked(link.source) { @add_link(link, window) }
  }

  @next_try = first_try_factor * @links.size + few_links
}

// Takes all the links of some suspects, and passes over those that it has had already.
pub fn Support.add_suspects_links(edit self, links: [Link], window: Window) {
  for link in links {
    if lasts_throughout(link.versions) or not @is_ranked(link.source) { @add_link(link, window) }
  }
}

pub fn Support.prefetch(self, link: Link) {
  @standings.prefetch(link.source)
  @standings.prefetch(link.target)
}

inline fn Support.add_link(edit self, link: Link, window: Window) {
  source_rank = @standings[link.source].rank
  edit target = @standings[link.target]
  if source_rank != unranked and @base is some(base) and link.versions.has(base) {
    is_support = source_rank < target.rank and target.supports > 0
    if is_support { target.supports -= 1 } else { target.other_links -= 1 }
  }

  versions = window.kept_part(link.versions)
  if not versions.is_empty() { @links.push(Link { ..link, versions }) }
  if target.supports == 0 and target.node == steady { @add_suspect(link.target) }
}

// Objects, each listed once, and the versions of the window in which each is reachable.
pub data Findings { objects: List<u32>, reachable_in: List<VersionSet> }

// Reports on the objects that are asked about, which mustn't repeat, and on any suspect that isn't
// reachable throughout. The last kept version becomes the base.
pub fn Support.finish_trace(edit self, window: Window, asked: [u32]) -> Findings {
  if @suspects.size > cached_node_count { @sort_suspects() }
  graph = @graph_of_suspects(window.span())
  traced = graph.trace(window.span()).reachable_in
  throughout = VersionSet.of(window.span())
  var objects = copy asked
  var reachable_in = List.filled_by(asked.size, at => {
    if asked.get(at + lookahead) is some(coming) { @standings.prefetch(coming) }
    node = replace(edit @standings[asked[at]].node, steady)
    if node != steady or @is_ranked(asked[at]) { copy traced[node] } else { :empty }
  })

  @to_scan = []
  suspects = @suspects.take()
  for suspect in suspects {
    node = replace(edit @standings[suspect].node, steady)
    if traced[node] != throughout {
      objects.push(suspect)
      reachable_in.push(traced[node])
    }
  }

  // With no kept version, or no ranks left, the next collection traces everything.
  if window.new_present() == 0 or @last_rank + suspects.size + @links.size > max_rank {
    self = Support.new()
  } else {
    @move_base(window.new_present() - 1, graph, suspects)
  }

  Findings { objects, reachable_in }
}

// A graph of about this size fits in the processor's cache, whatever its order.
const cached_node_count = 30_000

// Objects that were created together tend to be traced together, so their nodes should be close.
fn Support.sort_suspects(edit self) {
  @suspects.sort_by_int(suspect => suspect)
  for at, suspect in @suspects { @standings[suspect].node = u32(at + 1) }
}

fn Support.graph_of_suspects(self, all_versions: Span) -> Graph {
  Graph.new(@suspects.size + 1, visit => {
    // A link that's still counted is from a steady object, and lasts throughout.
    for suspect in @suspects {
      standing = @standings[suspect]
      if standing.other_links > 0 {
        visit(Link { source: steady, target: standing.node, versions: all_versions })
      }
    }

    for link in @links {
      target = @standings[link.target].node
      if target != steady {
        visit(Link { ..link, source: @standings[link.source].node, target })
      }
    }
  })
}

// Ranking breadth first gives most objects several supports, so that losing one changes nothing.
fn Support.move_base(edit self, base: Version, graph: Graph, suspects: [u32]) {
  @base = base
  for suspect in suspects { @standings[suspect].rank = unranked }
  for node in graph.breadth_first(base)[1..] {
    @last_rank += 1
    edit standing = @standings[suspects[node - 1]]
    standing = Standing { rank: @last_rank * rank_gap, supports: standing.other_links }
  }

  // A steady object may be ranked above one of these, so its link can't be counted as a support.
  for low in @low_ranks.take() {
    edit standing = @standings[low.object]
    standing = Standing { rank: low.rank, other_links: standing.supports }
  }

  @last_rank += @links.size
  for link in @links.take() {
    source_rank = @standings[link.source].rank
    if source_rank == unranked or not link.versions.has(base) { continue }
    @standings[link.target].count_link(source_rank)
  }
}
