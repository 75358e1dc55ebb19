// Stops suspicion from spreading through all that's behind a link that has only been replaced.
//
// A new entry at the front of a list makes the old head a suspect, and then each entry in turn. So
// now and then, the suspects that are still waiting to be scanned are tried. One is cleared if each
// version has a path to it that starts at a steady object of lower rank, which can't depend on it.
// If all are cleared, they keep their ranks and links, and the objects on the base's paths to them
// are ranked in the gaps below.

part of support

// Trying costs about as much as tracing the suspects so far, so the tries are far apart. The first
// comes when there are this many times as many links as changed, plus a few.
const first_try_factor = 4
const few_links = 64
const try_factor = 8

// A link to a suspect, between nodes. If its source hasn't been scanned, that's the steady node.
type Approach { link: Link, source_rank: Rank }

data NewRank { object: u32, rank: Rank }

// Call it after each `add_suspects_links`. It may shorten `to_scan` to those that have been
// scanned.
pub fn Support.try_to_clear_waiting(edit self, scanned_count: Size, window: Window) {
  if not @has_base() or window.new_present() == 0 or @links.size < @next_try { return }
  @next_try = try_factor * @links.size
  if scanned_count > @standings.size / 4 { return }  // It could no longer save much.

  // With a base, the objects to scan are just the suspects, so the first ones have the first nodes.
  waiting = @suspects[scanned_count..]
  if waiting.is_empty() or not waiting.all(object => @is_ranked(object)) { return }
  @low_ranks = @ranks_that_clear_waiting(scanned_count, window) else return
  for object in @suspects.split_off(scanned_count) { @standings[object].node = steady }
  @to_scan.truncate(scanned_count)
}

fn Support.ranks_that_clear_waiting(self, scanned_count: Size, window: Window) -> List<NewRank>? {
  var approaches = @approaches(scanned_count)
  ceilings = try @ceilings(approaches, scanned_count)
  approaches.retain(
    approach => approach.link.source != steady
      or approach.source_rank < ceilings[approach.link.target]
  )

  graph = Graph.new(ceilings.size, visit => for approach in approaches { visit(approach.link) })
  base = window.new_present() - 1
  order = graph.breadth_first(base)
  if order.count(node => node > scanned_count) < @suspects.size - scanned_count { return none }
  approaches.retain(approach => approach.link.versions.has(base))
  ranks = try @spread_ranks(order, approaches, ceilings, scanned_count)

  throughout = VersionSet.of(window.span())
  traced = graph.trace(window.span()).reachable_in
  if traced[scanned_count + 1..].all(versions => versions == throughout) { ranks } else { none }
}

fn Support.approaches(self, scanned_count: Size) -> List<Approach> {
  @links.filter_map(link => {
    (source, target) = (@standings[link.source], @standings[link.target])
    if target.node == steady { return none }
    node = if source.node <= scanned_count { source.node } else { steady }
    Approach { link: Link { ..link, source: node, target: target.node }, source_rank: source.rank }
  })
}

// For each node, the lowest rank of a waiting suspect that it leads to. That's `unranked` if it
// leads to none, since a path through it is then of no use.
fn Support.ceilings(self, approaches: [Approach], scanned_count: Size) -> List<Rank>? {
  pairs = approaches.map(approach => (Int(approach.link.source), Int(approach.link.target)))
  graph = try graphs.Graph.from_edges(@suspects.size + 1, pairs)
  var waiting = List.filled_by(@suspects.size - scanned_count, at => scanned_count + 1 + at)
  waiting.sort_by_int(node => @rank_of_node(node))

  // allow(slow-guard): it looks once at each waiting suspect, as the sort has.
  graph.first_goal(waiting).map(goal => {
    if goal is some(at) { @rank_of_node(waiting[at]) } else { unranked }
  })
}

fn Support.rank_of_node(self, node: Int) -> Rank { @standings[@suspects[node - 1]].rank }

// Ranks the objects on a shortest path to each waiting suspect, evenly between its two ends. It
// takes the base's links, and the nodes that those lead to, nearest first.
//
// Returns none unless the gaps are at least as wide as the path is long. Suspicion then spreads to
// where there's more room, so that many additions at one place seldom need a long path.
fn Support.spread_ranks(
  self,
  order: [u32],
  approaches: [Approach],
  ceilings: [Rank],
  scanned_count: Size,
) -> List<NewRank>? {
  holders = nearest_holders(order, approaches, ceilings.size)

  // The most links from each node to a waiting suspect, if it's on a path to any.
  var heights = List<Int?>.filled(ceilings.size, none)
  for node in reverse order[1..] {
    if node > scanned_count { heights[node] = 0 }
    height = heights[node] else continue
    holder = holders[node].link.source
    heights[holder] = max(heights[holder] else 0, height + 1)
  }

  var ranks = List.filled(ceilings.size, unranked), new_ranks = List<NewRank>()
  for node in order[1..] {
    if node > scanned_count { continue }
    height = heights[node] else continue
    holder = holders[node]
    floor = if holder.link.source == steady {
      holder.source_rank
    } else {
      ranks[holder.link.source]
    }

    gap = (ceilings[node] - floor) / (height + 1)
    if gap < height { return none }
    ranks[node] = floor + gap
    new_ranks.push(NewRank { object: @suspects[node - 1], rank: ranks[node] })
  }

  new_ranks
}

// For each node in the order, its link from the earliest one.
fn nearest_holders(order: [u32], approaches: [Approach], node_count: Size) -> Map<u32, Approach> {
  var places = List.filled(node_count, order.size), holders = Map<u32, Approach>()
  for place, node in order { places[node] = place }
  for approach in approaches.sorted_by(other => (places[other.link.source], other.source_rank)) {
    _ = holders.get_or_insert(approach.link.target, approach)
  }

  holders
}
