// Stops suspicion from spreading through all that's behind a link that has only been replaced.
//
// A new entry at the front of a list makes the old head a suspect, and then each entry in turn. So
// now and then, the suspects that are still waiting to be scanned are tried. One is cleared if each
// version has a path to it that starts at a steady object of lower rank, which can't depend on it.
// If all are cleared, they keep their ranks and links, and the objects on the base's paths to them
// are ranked in the gaps below.

part of support

// Trying costs about as much as tracing the suspects so far, so the tries are far apart. The first
// comes when there are this many times as many links as changed, plus a few.
const first_try_factor = 4
const few_links = 64
const try_factor = 8

// The next try comes when the suspects have this many links.
type TrySchedule { due_at: Int }

fn TrySchedule.new(changed_count: Size) -> TrySchedule {
  TrySchedule { due_at: first_try_factor * changed_count + few_links }
}

// Whether a try is due. If it is, this schedules the next.
fn TrySchedule.take_turn(edit self, link_count: Size) -> Bool {
  if link_count < @due_at { return false }
  @due_at = try_factor * link_count
  true
}

// A link to a suspect, between nodes. If its source hasn't been scanned, that's the steady node.
type Approach { link: Link, source_rank: Rank }

// The rank that an object on a path to a cleared suspect has to get.
data GapRank { object: u32, rank: Rank }

// Clears all the waiting suspects, which leaves none to scan. Returns none if it can't.
fn Support.clear_waiting(edit self, edit suspects: Suspects, window: Window) -> List<GapRank>? {
  if not @has_base() or window.new_present() == 0 { return none }
  scanned_count = suspects.queue.scanned_count
  if scanned_count > @standings.size / 4 { return none }  // It could no longer save much.

  waiting = suspects.queue.waiting()
  if waiting.is_empty() or not waiting.all(object => @is_ranked(object)) { return none }
  gap_ranks = try @ranks_that_clear_waiting(suspects, window)
  for object in waiting { @standings[object].node = steady }
  suspects.queue.objects.truncate(scanned_count)
  gap_ranks
}

// A steady object may be ranked above one of these, so its link can't be counted as a support.
fn Support.rank_in_gaps(edit self, gap_ranks: [GapRank]) {
  for gap_rank in gap_ranks {
    edit standing = @standings[gap_rank.object]
    standing = Standing { rank: gap_rank.rank, other_links: standing.supports }
  }
}

fn Support.ranks_that_clear_waiting(self, suspects: Suspects, window: Window) -> List<GapRank>? {
  scanned_count = suspects.queue.scanned_count
  var approaches = @approaches(suspects)
  ceilings = try @ceilings(suspects, approaches)
  approaches.retain(
    approach => approach.link.source != steady
      or approach.source_rank < ceilings[approach.link.target]
  )

  graph = Graph.new(ceilings.size, visit => for approach in approaches { visit(approach.link) })
  base = window.new_present() - 1
  order = graph.breadth_first(base)
  if order.count(node => node > scanned_count) < suspects.count() - scanned_count { return none }
  approaches.retain(approach => approach.link.versions.has(base))
  ranks = try suspects.spread_ranks(order, approaches, ceilings)

  throughout = VersionSet.of(window.span())
  traced = graph.trace(window.span()).reachable_in
  if traced[scanned_count + 1..].all(versions => versions == throughout) { ranks } else { none }
}

fn Support.approaches(self, suspects: Suspects) -> List<Approach> {
  suspects.links.filter_map(link => {
    (source, target) = (@standings[link.source], @standings[link.target])
    if target.node == steady { return none }
    node = if source.node <= suspects.queue.scanned_count { source.node } else { steady }
    Approach { link: Link { ..link, source: node, target: target.node }, source_rank: source.rank }
  })
}

// For each node, the lowest rank of a waiting suspect that it leads to. That's `unranked` if it
// leads to none, since a path through it is then of no use.
fn Support.ceilings(self, suspects: Suspects, approaches: [Approach]) -> List<Rank>? {
  scanned_count = suspects.queue.scanned_count
  pairs = approaches.map(approach => (Int(approach.link.source), Int(approach.link.target)))
  graph = try graphs.Graph.from_edges(suspects.count() + 1, pairs)
  var waiting = List.filled_by(suspects.count() - scanned_count, at => scanned_count + 1 + at)
  waiting.sort_by_int(node => @rank_of_node(suspects, node))

  // allow(slow-guard): it looks once at each waiting suspect, as the sort has.
  graph.first_goal(waiting).map(goal => {
    if goal is some(at) { @rank_of_node(suspects, waiting[at]) } else { unranked }
  })
}

fn Support.rank_of_node(self, suspects: Suspects, node: Int) -> Rank {
  @standings[suspects.object_of(node)].rank
}

// Ranks the objects on a shortest path to each waiting suspect, evenly between its two ends. It
// takes the base's links, and the nodes that those lead to, nearest first.
//
// Returns none unless the gaps are at least as wide as the path is long. Suspicion then spreads to
// where there's more room, so that many additions at one place seldom need a long path.
fn Suspects.spread_ranks(
  self,
  order: [u32],
  approaches: [Approach],
  ceilings: [Rank],
) -> List<GapRank>? {
  holders = nearest_holders(order, approaches, ceilings.size)

  // The most links from each node to a waiting suspect, if it's on a path to any.
  var heights = List<Int?>.filled(ceilings.size, none)
  for node in reverse order[1..] {
    if node > @queue.scanned_count { heights[node] = 0 }
    height = heights[node] else continue
    holder = holders[node].link.source
    heights[holder] = max(heights[holder] else 0, height + 1)
  }

  var ranks = List.filled(ceilings.size, unranked), gap_ranks = List<GapRank>()
  for node in order[1..] {
    if node > @queue.scanned_count { continue }
    height = heights[node] else continue
    holder = holders[node]
    floor = if holder.link.source == steady {
      holder.source_rank
    } else {
      ranks[holder.link.source]
    }

    gap = (ceilings[node] - floor) / (height + 1)
    if gap < height { return none }
    ranks[node] = floor + gap
    gap_ranks.push(GapRank { object: @object_of(node), rank: ranks[node] })
  }

  gap_ranks
}

// For each node in the order, its link from the earliest one.
fn nearest_holders(order: [u32], approaches: [Approach], node_count: Size) -> Map<u32, Approach> {
  var places = List.filled(node_count, order.size), holders = Map<u32, Approach>()
  for place, node in order { places[node] = place }
  for approach in approaches.sorted_by(other => (places[other.link.source], other.source_rank)) {
    _ = holders.get_or_insert(approach.link.target, approach)
  }

  holders
}
