import random
import sim

fn span(start: Int, end: Int) -> Span { Span { start: u32(start), end: u32(end) } }

fn link(source: Int, target: Int, start: Int, end: Int) -> Link {
  Link { source: u32(source), target: u32(target), versions: span(start, end) }
}

fn graph_of(object_count: Size, links: [Link]) -> Graph {
  Graph.new(object_count, visit => for each_link in links { visit(each_link) })
}

fn trace_versions(object_count: Size, links: [Link], all_versions: Span) -> Trace {
  graph_of(object_count, links).trace(all_versions)
}

test "links that never existed together don't make a path" {
  traced = trace_versions(3, [link(0, 1, 0, 1), link(1, 2, 1, 2)], span(0, 2))
  expect traced.reachable_in == [VersionSet.of(span(0, 2)), VersionSet.of(span(0, 1)), :empty]
}

// The plain way: an ordinary search of one version.
fn reachable_at(links: [Link], version: u32) -> Set<u32> {
  var found = Set.of([u32(0)]), count = 0
  while found.size > count {
    count = found.size
    for link in links {
      if found.has(link.source) and link.versions.start <= version < link.versions.end {
        found.add(link.target)
      }
    }
  }

  found
}

fn expect_same_as_searches(reachable_in: [VersionSet], links: [Link], version_count: Size) {
  for version in 0..u32(version_count) {
    expected = reachable_at(links, version)
    for object, versions in reachable_in {
      expect versions.has(version) == expected.has(u32(object))
    }
  }
}

test "it agrees with a separate search of each version" (seed: u32) {
  var rng = random.new(seed)
  object_count = rng.between(1, 20)
  version_count = rng.between(1, 200)
  longest = rng.between(1, version_count)
  links = List.filled_by(rng.below(150), _ => {
    start = rng.below(version_count)
    end = min(start + rng.between(1, longest), version_count)
    link(rng.below(object_count), rng.below(object_count), start, end)
  })

  traced = trace_versions(object_count, links, span(0, version_count))
  expect_same_as_searches(traced.reachable_in, links, version_count)
}

// Each version enters a chain of objects at a different one. With a plain stack or queue as the
// worklist, the versions would go along it one by one.
const chain_size = 2000

fn entries_to_chain() -> List<Link> {
  List.filled_by(chain_size, version => link(0, 1 + version * 7 % chain_size, version, version + 1))
}

test "without cycles, each object is visited once" {
  var links = entries_to_chain()
  for object in 1..chain_size { links.push(link(object + 1, object, 0, chain_size)) }
  traced = trace_versions(chain_size + 1, links, span(0, chain_size))
  expect traced.visit_count == chain_size + 1
  expect traced.reachable_in[1] == VersionSet.of(span(0, chain_size))
}

test "a doubly linked list or a ring is gone over twice, and not once for each version" {
  is_ring = each(false, true)
  var links = entries_to_chain()
  for object in 1..chain_size {
    links.push(link(object, object + 1, 0, chain_size))
    if not is_ring { links.push(link(object + 1, object, 0, chain_size)) }
  }

  if is_ring { links.push(link(chain_size, 1, 0, chain_size)) }
  traced = trace_versions(chain_size + 1, links, span(0, chain_size))
  expect traced.visit_count <= 2 * chain_size + 1
  expect traced.reachable_in.all(versions => versions == VersionSet.of(span(0, chain_size)))
}

test "a tile map with doors takes a few visits for each tile" {
  (width, version_count) = (80, 500)
  tile_count = width * width
  var rng = random.new(1), links = List<Link>(), doors = List<Link>()
  for tile in 0..tile_count {
    for offset in [1, width, tile_count - 1, tile_count - width] {
      (source, target) = (1 + tile, 1 + (tile + offset) % tile_count)
      if rng.chance(0.03) {
        doors.push(link(source, target, 0, rng.between(1, version_count)))
      } else {
        links.push(link(source, target, 0, version_count))
      }
    }
  }

  for version in 0..version_count {
    links.push(link(0, 1 + rng.below(tile_count), version, version + 1))
  }

  // The doors come first, as links from the log do.
  traced = trace_versions(tile_count + 1, doors + links, span(0, version_count))
  expect traced.visit_count <= 4 * tile_count
}

test "the versions of a reordered list are traced together" {
  var rng = random.new(1), order = List.filled_by(chain_size, entry => entry + 1)
  var links = List<Link>(), since = Map<(Int, Int), Int>()
  for version in 0..=50 {
    var pairs = Set<(Int, Int)>()
    if version < 50 {
      moved = order.remove(rng.below(chain_size))
      order.insert(rng.below(chain_size), moved)
      pairs.add((0, order[0]))
      for at in 1..chain_size {
        pairs.extend([(order[at - 1], order[at]), (order[at], order[at - 1])])
      }
    }

    for pair, start in since {
      if not pairs.has(pair) { links.push(link(pair.0, pair.1, start, version)) }
    }

    since.retain((pair, _) => pairs.has(pair))
    for pair in pairs { _ = since.get_or_insert(pair, version) }
  }

  traced = trace_versions(chain_size + 1, links, span(0, 50))
  expect traced.visit_count <= 2 * chain_size
  expect traced.reachable_in.all(versions => versions == VersionSet.of(span(0, 50)))
}

// The links of a list that has some entries moved before each version. Its ends stay in place.
fn reordered_list(
  size: Size,
  moves_per_version: Int,
  version_count: Int,
  is_doubly_linked: Bool,
) -> List<Link> {
  var rng = random.new(1), links = List<Link>()
  var after = List.filled_by(size + 1, entry => entry + 1), since = List.filled(size + 1, 0)
  var before = List.filled_by(size + 1, entry => entry - 1)
  for version in 0..version_count {
    for _ in 0..moves_per_version {
      (moved, anchor) = (rng.between(1, size - 1), rng.below(size))
      if anchor == moved or anchor == before[moved] { continue }
      joins = [(before[moved], after[moved]), (moved, after[anchor]), (anchor, moved)]
      for (first, second) in joins {
        if since[first] < version { links.push(link(first, after[first], since[first], version)) }
        (after[first], before[second], since[first]) = (second, first, version)
      }
    }
  }

  for entry in 0..size {
    links.push(link(entry, after[entry], since[entry], version_count))
  }

  if not is_doubly_linked { return links }
  links + links.map(forward => Link { ..forward, source: forward.target, target: forward.source })
}

// Rebuilding each version of the doubly linked lists would take 17 and 65 visits for each link.
test "a list that's reordered over and over takes a few visits for each link that it ever had" {
  (size, moves_per_version, version_count) = each((400, 4, 600), (400, 1, 4000))
  is_doubly_linked = each(false, true)
  links = reordered_list(size, moves_per_version, version_count, is_doubly_linked)
  traced = trace_versions(size + 1, links, span(0, version_count))
  expect traced.visit_count <= (if is_doubly_linked { 2 } else { 6 }) * links.size
  expect traced.reachable_in.all(versions => versions == VersionSet.of(span(0, version_count)))
}

test "a tangled list that's cut here and there agrees with a search of each version" (seed: u32) {
  var rng = random.new(seed)
  (size, version_count) = (rng.between(5, 25), rng.between(30, 100))
  links = reordered_list(size, 1, version_count, rng.chance(0.5)).filter(_ => rng.chance(0.95))
  graph = graph_of(size + 1, links)
  by_periods = graph.trace_by_periods(span(0, version_count)).reachable_in
  expect graph.trace(span(0, version_count)).reachable_in == by_periods
  expect_same_as_searches(by_periods, links, version_count)
}

test "objects that have equal sets in each period share a single set for both" {
  var flickering = VersionSet.empty
  for step in 0..100 {
    flickering = flickering.union(VersionSet.of(span(step * 99, step * 99 + 1)))
  }

  (a, b) = (List.filled(1000, flickering), List.filled(1000, VersionSet.of(span(20_000, 20_001))))
  expect sim.bytes_allocated(() => _ = unions(a, b)) < 100 * a.size
}

// Gives a shape a new root, which links to a different one of its objects in each version.
fn entered_anywhere(
  edit rng: random.Rng,
  shape: [Link],
  size: Size,
  version_count: Size,
) -> List<Link> {
  shape.map(old_link => Link {
    ..old_link,
    source: old_link.source + 1,
    target: old_link.target + 1,
  }) + List.filled_by(version_count, version => link(0, rng.between(1, size), version, version + 1))
}

test "a reordered list that's entered at a new place each time isn't traced a version at a time" {
  (size, version_count) = (16_000, 1000)
  var rng = random.new(1)
  list = reordered_list(size, 4, version_count, is_doubly_linked: true)
  links = entered_anywhere(edit rng, list, size + 1, version_count)
  traced = trace_versions(size + 2, links, span(0, version_count))
  expect traced.visit_count <= 20 * links.size
  expect traced.reachable_in.all(versions => versions == VersionSet.of(span(0, version_count)))
}

// A map whose tiles are added over time, each linked both ways to its neighbors. One that's a
// single tile wide is a doubly linked list. A tile's first links count as if it had always had
// them.
fn growing_map(size: Size, width: Size, version_count: Size) -> List<Link> {
  var links = List<Link>()
  for tile in 1..size {
    for neighbor in [if tile % width > 0 { tile - 1 } else { -1 }, tile - width] {
      if neighbor < 0 { continue }
      links.push(link(tile, neighbor, 0, version_count))
      links.push(link(neighbor, tile, tile * version_count / size / 2, version_count))
    }
  }

  links
}

fn any_shape(edit rng: random.Rng, size: Size, version_count: Size) -> List<Link> {
  if rng.chance(0.4) {
    return growing_map(size, [1, 1, 3, 50][rng.below(4)], version_count)
  }

  reordered_list(size - 1, rng.below(5), version_count, is_doubly_linked: rng.chance(0.5))
}

test "any list or map takes only so many visits for each link, wherever it's entered" (seed: u64) {
  var rng = random.new(seed)
  (size, version_count) = (rng.between(3000, 6000), rng.between(400, 800))
  var links = any_shape(edit rng, size, version_count)
  if rng.chance(0.7) {
    links = entered_anywhere(edit rng, links, size, version_count)
  }

  rng.shuffle(edit links)
  expect trace_versions(size + 1, links, span(0, version_count)).visit_count <= 30 * links.size
}

test "a lasting link folds two objects together if it's from the root, the only way in, or mutual" {
  lasting = [(0, 1), (2, 1), (2, 3), (2, 4), (4, 2), (3, 5), (4, 5), (6, 0)]
  links = lasting.map(((source, target)) => link(source, target, 0, 2))
    + [link(1, 2, 0, 1), link(5, 4, 1, 2)]
  graph = graph_of(7, links)
  grouping = graph.group(span(0, 2))
  expect grouping.groups == [0, 0, 1, 1, 1, 2, none]
  expect graph.fold(grouping).edges.size == 4
}

const max_bytes_per_link = 20_000

// Each set with gaps that's made takes bytes, so this measures work without trusting `visit_count`.
fn bytes_per_link(object_count: Size, links: [Link], version_count: Size) -> Int {
  sim.bytes_allocated(() => _ = trace_versions(object_count, links, span(0, version_count)))
    / links.size
}

// Links from one object to many new ones, which are numbered from `first`.
fn crowd(holder: Int, first: Int, size: Size, version_count: Size) -> List<Link> {
  List.filled_by(size, member => link(holder, first + member, 0, version_count))
}

test "an entry with many links doesn't pass the versions along each of them one by one" {
  var rng = random.new(1)
  ring = reordered_list(99, 1, 2000, is_doubly_linked: false) + [link(99, 0, 0, 2000)]
  links = entered_anywhere(edit rng, ring, 100, 2000) + crowd(50, 101, 20_000, 2000)
  expect bytes_per_link(20_101, links, 2000) <= max_bytes_per_link
}

test "a list that's entered anywhere in very many versions needs no large set for each entry" {
  (size, version_count) = (70_000, 70_000)
  var rng = random.new(1)
  list = reordered_list(size - 1, 0, version_count, is_doubly_linked: true)
  links = entered_anywhere(edit rng, list, size, version_count)
  expect bytes_per_link(size + 1, links, version_count) <= max_bytes_per_link
}

test "no list or map takes many bytes for each link, with any crowd or number of versions" (
  seed: u64,
) {
  var rng = random.new(seed)
  (size, crowd_size, version_count) = (100 << rng.below(7), rng.below(20_000), 200 << rng.below(4))
  links = entered_anywhere(edit rng, any_shape(edit rng, size, version_count), size, version_count)
    + crowd(rng.between(1, size), size + 1, crowd_size, version_count)
  expect bytes_per_link(size + 1 + crowd_size, links, version_count) <= max_bytes_per_link
}

// The lasting links of a level whose rooms are numbered from `first`, which leads to all the rest.
fn any_level(edit rng: random.Rng, first: Int, size: Size, version_count: Size) -> List<Link> {
  reach = rng.between(1, size)
  var pairs = List.filled_by(size - 1, room => (max(room - rng.below(reach), 0), room + 1))
  for _ in 0..rng.below(3 * size) {
    room = rng.below(size)
    pairs.push((room, (room + rng.between(-reach, reach)).floor_mod(size)))
  }

  pairs.map(((source, target)) => link(first + source, first + target, 0, version_count))
}

// Puts a level in place of each entry of a list, apart from the root. Any room may be its exit.
fn with_levels(
  edit rng: random.Rng,
  list: [Link],
  level_count: Size,
  room_count: Size,
  version_count: Size,
) -> List<Link> {
  var links = List<Link>(), entrances: List<Int> = [0], exits: List<Int> = [0]
  for first in 1..=level_count * room_count by room_count {
    links.append(any_level(edit rng, first, room_count, version_count))
    entrances.push(first)
    exits.push(first + rng.below(room_count))
  }

  links + list.map(between => Link {
    ..between,
    source: u32(exits[between.source]),
    target: u32(entrances[between.target]),
  })
}

test "a level with one entrance costs a few visits for each room, whatever its layout" (seed: u64) {
  var rng = random.new(seed)
  (level_count, room_count, version_count) = (rng.between(50, 150), rng.between(20, 60), 600)
  list = reordered_list(level_count, 1, version_count, is_doubly_linked: rng.chance(0.3))
  var links = with_levels(edit rng, list, level_count, room_count, version_count)
  rng.shuffle(edit links)
  object_count = 1 + level_count * room_count
  traced = trace_versions(object_count, links, span(0, version_count))
  expect traced.visit_count <= 8 * object_count + 30 * list.size
  expect traced.reachable_in.all(versions => versions == VersionSet.of(span(0, version_count)))
}

test "folding levels changes no version's objects, even with cuts and other ways in" (seed: u64) {
  var rng = random.new(seed)
  (level_count, room_count, version_count) = (rng.between(2, 6), rng.between(1, 8), 12)
  (object_count, period) = (1 + level_count * room_count, span(0, version_count))
  list = reordered_list(level_count, 1, version_count, is_doubly_linked: false)
  var links = with_levels(edit rng, list, level_count, room_count, version_count)
  links.retain(_ => rng.chance(0.93))
  for _ in 0..rng.below(4) {
    end = if rng.chance(0.5) { version_count } else { rng.between(1, version_count) }
    links.push(link(rng.below(object_count), rng.below(object_count), 0, end))
  }

  graph = graph_of(object_count, links)
  grouping = graph.group(period)
  unfolded = grouping.unfold(graph.fold(grouping).trace(period).reachable_in)
  expect_same_as_searches(unfolded, links, version_count)
}
