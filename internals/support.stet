// Narrows a trace down to the objects whose reachability is in doubt.
//
// The base is the last version that the previous collection kept. Each object that it reaches has a
// rank, and is supported by at least one link from an object of lower rank. So supports can't form
// a cycle, and always lead back to the root.
//
// A collection takes back each link that doesn't last through its whole window. An object that's
// left with no support is a suspect, and its own links are taken back too. Every other ranked
// object still has a path from the root in all the window's versions, and is never looked at. The
// suspects, and the unranked objects that are linked to, are traced and then ranked again.
// clearing.stet keeps that from going on through objects that the root still reaches throughout.
//
// With no base, whatever the root reaches by links that last throughout is ranked as it's found.

part clearing

import graph as graphs
import ./prefetching { batch_size, lookahead }
import ./tracing { Graph, Link }
import ./versions { Span, Version, VersionSet, open_end }
import ./window { Window }

type Rank = Int

const unranked: Rank = 0

// Ranks are handed out as multiples of the gap, which leaves room to put objects in between.
const rank_gap = 1 << 30

// In the graph that's traced, this one node stands for all the objects that aren't suspects.
const steady: u32 = 0

// The counts are of links to the object, at the base and from ranked objects. If it was ranked in a
// gap, some links that support it may be among the others.
type Standing { rank: Rank = unranked, supports: u32 = 0, other_links: u32 = 0, node: u32 = steady }

// What's remembered from one collection to the next.
pub type Support {
  standings: List<Standing> = [],
  base: Version? = none,
  // Counts both the gaps and the links that have been used. A new rank is this many gaps, so while
  // it's within `max_tally`, neither a rank nor a count of links can overflow.
  tally: Int = 0,
}

const max_tally = 0xffff_ffff

// Objects whose links are needed, in the order that they were found. The first ones have been
// scanned, and the rest are waiting.
type ScanQueue { objects: List<u32> = [], scanned_count: Size = 0 }

fn ScanQueue.waiting(self) -> [u32] { @objects[@scanned_count..] }

// One trace's suspects, in the order of their nodes, and the links that may reach them.
type Suspects { queue: ScanQueue = ScanQueue {}, links: List<Link> = [] }

fn Suspects.count(self) -> Size { @queue.objects.size }
fn Suspects.object_of(self, node: Int) -> u32 { @queue.objects[node - 1] }

// Objects, each listed once, and the versions of the window in which each is reachable.
pub data Findings { objects: List<u32>, reachable_in: List<VersionSet> }

pub fn Support.new() -> Support { Support {} }

pub fn Support.has_base(self) -> Bool { @base is not none }

// An object that's newer than the last trace may have no standing yet.
pub fn Support.is_ranked(self, object: u32) -> Bool {
  object < @standings.size and @standings[object].rank != unranked
}

fn lasts_throughout(versions: Span) -> Bool { versions.start == 0 and versions.end == open_end }

// Reports on the objects that are asked about, which mustn't repeat, and on any suspect that isn't
// reachable throughout. The last kept version becomes the base.
//
// `each_changed_link` visits the links of every field that changed in the window, and
// `each_link_from` visits all the links of some objects. Their versions have the old numbers.
pub fn Support.trace(
  edit self,
  window: Window,
  object_count: Size,
  asked: [u32],
  each_changed_link: fn(fn(Link)),
  each_link_from: fn([u32], fn(Link)),
) -> Findings {
  @standings.grow_to(object_count, Standing {})
  var suspects = if @has_base() {
    @suspects_since_base(window, each_changed_link)
  } else {
    @rank_from_root(window, each_link_from)
  }

  gap_ranks = @scan_suspects(edit suspects, window, each_link_from)
  if suspects.count() > cached_node_count { @sort_suspects(edit suspects) }
  graph = @graph_of(suspects, window.span())
  findings = @report(suspects, graph, window, asked)

  // With no kept version, or no ranks left, the next collection traces everything.
  if window.new_present() == 0 or @tally + suspects.count() + suspects.links.size > max_tally {
    self = Support.new()
  } else {
    @move_base(window.new_present() - 1, suspects, graph, gap_ranks)
  }

  findings
}

// Takes back the links that have changed, a batch at a time.
fn Support.suspects_since_base(
  edit self,
  window: Window,
  each_changed_link: fn(fn(Link)),
) -> Suspects {
  var suspects = Suspects {}, batch = List<Link>()
  each_changed_link(link => if not lasts_throughout(link.versions) {
    @add_to_batch(link, edit batch)
    if batch.size == batch_size {
      @take_back_changed(batch, window, edit suspects)
      batch.clear()
    }
  })

  @take_back_changed(batch, window, edit suspects)
  suspects
}

// Ranks all that the root reaches by links that last throughout, and then takes back their others.
fn Support.rank_from_root(
  edit self,
  window: Window,
  each_link_from: fn([u32], fn(Link)),
) -> Suspects {
  var ranked = ScanQueue {}, batch = List<Link>(), others = List<Link>()
  @count_lasting_link(unranked, 0, edit ranked)  // The root is held from outside.
  while @scan_batch(edit ranked, edit batch, each_link_from) {
    for link in batch {
      if lasts_throughout(link.versions) and @tally < max_tally {
        @count_lasting_link(@standings[link.source].rank, link.target, edit ranked)
      } else {
        others.push(link)
      }
    }
  }

  var suspects = Suspects {}
  @take_back_changed(others, window, edit suspects)
  suspects
}

fn Support.count_lasting_link(edit self, source_rank: Rank, object: u32, edit ranked: ScanQueue) {
  @tally += 1
  edit target = @standings[object]
  if target.rank == unranked {
    target.rank = @tally * rank_gap
    ranked.objects.push(object)
  }

  target.count_link(source_rank)
}

fn Standing.count_link(edit self, source_rank: Rank) {
  @supports += u32(source_rank < @rank)
  @other_links += u32(source_rank >= @rank)
}

// Takes back the suspects' own links, until that makes no more suspects or those that are waiting
// are cleared. Returns the ranks that clearing them calls for.
fn Support.scan_suspects(
  edit self,
  edit suspects: Suspects,
  window: Window,
  each_link_from: fn([u32], fn(Link)),
) -> List<GapRank> {
  var batch = List<Link>(), schedule = TrySchedule.new(suspects.links.size)
  while @scan_batch(edit suspects.queue, edit batch, each_link_from) {
    for link in batch {
      // A ranked object's changed links have been taken back already.
      if lasts_throughout(link.versions) or not @is_ranked(link.source) {
        @take_back(link, window, edit suspects)
      }
    }

    if schedule.take_turn(suspects.links.size)
        and @clear_waiting(edit suspects, window) is some(gap_ranks) {
      return gap_ranks
    }
  }

  []
}

// Lists the links of the next objects that are waiting. Returns false if there are none.
fn Support.scan_batch(
  self,
  edit queue: ScanQueue,
  edit batch: List<Link>,
  each_link_from: fn([u32], fn(Link)),
) -> Bool {
  objects = queue.waiting().first_items(batch_size)
  if objects.is_empty() { return false }
  batch.clear()
  each_link_from(objects, link => @add_to_batch(link, edit batch))
  queue.scanned_count += objects.size
  true
}

inline fn Support.add_to_batch(self, link: Link, edit batch: List<Link>) {
  @standings.prefetch(link.source)
  @standings.prefetch(link.target)
  batch.push(link)
}

// An unranked object's links only matter if it becomes a suspect, and they're scanned then.
fn Support.take_back_changed(edit self, links: [Link], window: Window, edit suspects: Suspects) {
  for link in links {
    if @is_ranked(link.source) { @take_back(link, window, edit suspects) }
  }
}

// Stops counting the link, and leaves it to be traced.
inline fn Support.take_back(edit self, link: Link, window: Window, edit suspects: Suspects) {
  source_rank = @standings[link.source].rank
  edit target = @standings[link.target]
  if source_rank != unranked and @base is some(base) and link.versions.has(base) {
    is_support = source_rank < target.rank and target.supports > 0
    if is_support { target.supports -= 1 } else { target.other_links -= 1 }
  }

  versions = window.kept_part(link.versions)
  if not versions.is_empty() { suspects.links.push(Link { ..link, versions }) }
  if target.supports == 0 and target.node == steady {
    suspects.queue.objects.push(link.target)
    target.node = u32(suspects.count())
  }
}

// A graph of about this size fits in the processor's cache, whatever its order.
const cached_node_count = 30_000

// Objects that were created together tend to be traced together, so their nodes should be close.
fn Support.sort_suspects(edit self, edit suspects: Suspects) {
  suspects.queue.objects.sort_by_int(suspect => suspect)
  for at, suspect in suspects.queue.objects { @standings[suspect].node = u32(at + 1) }
}

fn Support.graph_of(self, suspects: Suspects, all_versions: Span) -> Graph {
  Graph.new(suspects.count() + 1, visit => {
    // A link that's still counted is from a steady object, and lasts throughout.
    for suspect in suspects.queue.objects {
      standing = @standings[suspect]
      if standing.other_links > 0 {
        visit(Link { source: steady, target: standing.node, versions: all_versions })
      }
    }

    for link in suspects.links {
      target = @standings[link.target].node
      if target != steady {
        visit(Link { ..link, source: @standings[link.source].node, target })
      }
    }
  })
}

// Traces the graph. Each suspect gives up its node as it's reported, so none is reported twice.
fn Support.report(
  edit self,
  suspects: Suspects,
  graph: Graph,
  window: Window,
  asked: [u32],
) -> Findings {
  traced = graph.trace(window.span()).reachable_in
  throughout = VersionSet.of(window.span())
  var objects = copy asked
  var reachable_in = List.filled_by(asked.size, at => {
    if asked.get(at + lookahead) is some(coming) { @standings.prefetch(coming) }
    node = replace(edit @standings[asked[at]].node, steady)
    if node != steady or @is_ranked(asked[at]) { copy traced[node] } else { :empty }
  })

  for suspect in suspects.queue.objects {
    node = replace(edit @standings[suspect].node, steady)
    if traced[node] != throughout {
      objects.push(suspect)
      reachable_in.push(traced[node])
    }
  }

  Findings { objects, reachable_in }
}

// Ranks the suspects that the new base reaches, and counts its links that were taken back. Ranking
// breadth first gives most objects several supports, so that losing one changes nothing.
fn Support.move_base(
  edit self,
  base: Version,
  suspects: Suspects,
  graph: Graph,
  gap_ranks: [GapRank],
) {
  @base = base
  for suspect in suspects.queue.objects { @standings[suspect].rank = unranked }
  for node in graph.breadth_first(base)[1..] {
    @tally += 1
    edit standing = @standings[suspects.object_of(node)]
    standing = Standing { rank: @tally * rank_gap, supports: standing.other_links }
  }

  @rank_in_gaps(gap_ranks)
  @tally += suspects.links.size
  for link in suspects.links {
    source_rank = @standings[link.source].rank
    if source_rank == unranked or not link.versions.has(base) { continue }
    @standings[link.target].count_link(source_rank)
  }
}
