fn link(source: Int, target: Int, end: Version = open_end) -> Link {
  Link { source: u32(source), target: u32(target), versions: Span { start: 0, end } }
}

// Keeps every version before the present. It also returns how many objects had to be scanned.
fn Support.trace(edit self, links: [Link], present: Version) -> (Findings, Int) {
  window = Window.new(0, List.filled_by(present, version => Version(version)), present)
  @begin_trace(5)
  var changed = List<Link>(), number = 0
  if @has_base() {
    changed = links.filter(other => not lasts_throughout(other.versions))
  }

  while @to_scan.get(number) is some(source) {
    @rank_by_lasting_links(links.filter(own => own.source == source), edit changed)
    number += 1
  }

  @add_changed_links(changed, window)
  while @to_scan.get(number) is some(source) {
    @add_suspects_links(links.filter(own => own.source == source), window)
    number += 1
  }

  (@finish_trace(window, []), number)
}

// Objects 3 and 4 link to each other, and the root leads to 3 through both 1 and 2.
fn diamond(first_end: Version, second_end: Version) -> List<Link> {
  [link(0, 1), link(0, 2), link(1, 3, first_end), link(2, 3, second_end), link(3, 4), link(4, 3)]
}

test "an object that keeps one of its supports isn't traced again" {
  var support = Support.new()
  expect support.trace(diamond(open_end, open_end), 1).1 == 5
  expect support.trace(diamond(1, open_end), 3).1 == 0
}

test "a cycle doesn't support itself" {
  var support = Support.new()
  _ = support.trace(diamond(open_end, open_end), 1)
  (findings, _) = support.trace(diamond(1, 2), 3)
  expect findings.objects == [3, 4]
  expect findings.reachable_in.all(versions => versions == VersionSet.of(Span { start: 0, end: 2 }))
}

// No generated test would get this far, so it starts just short of the limit.
test "when the ranks run out, the next trace starts over" {
  var support = Support.new()
  _ = support.trace(diamond(open_end, open_end), 1)
  support.last_rank = 0xffff_ffff
  _ = support.trace(diamond(1, open_end), 2)
  expect support.trace(diamond(1, open_end), 3).1 == 5
  expect support.trace(diamond(1, open_end), 4).1 == 0
}
