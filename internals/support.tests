fn link(source: Int, target: Int, end: Version = open_end) -> Link {
  Link { source: u32(source), target: u32(target), versions: Span { start: 0, end } }
}

// Keeps every version before the present. It also returns how many objects had to be scanned.
fn Support.keep_all(edit self, links: [Link], present: Version) -> (Findings, Int) {
  window = Window.new(0, List.filled_by(present, version => Version(version)), present)
  var object_count = 1, scanned_count = 0
  for own in links {
    object_count = max(object_count, Int(max(own.source, own.target)) + 1)
  }

  findings = @trace(
    window,
    object_count,
    [],
    visit => for own in links { visit(own) },
    (objects, visit) => {
      scanned_count += objects.size
      for own in links.filter(other => objects.has(other.source)) { visit(own) }
    },
  )

  (findings, scanned_count)
}

// Objects 3 and 4 link to each other, and the root leads to 3 through both 1 and 2.
fn diamond(first_end: Version, second_end: Version) -> List<Link> {
  [link(0, 1), link(0, 2), link(1, 3, first_end), link(2, 3, second_end), link(3, 4), link(4, 3)]
}

test "an object that keeps one of its supports isn't traced again" {
  var support = Support.new()
  expect support.keep_all(diamond(open_end, open_end), 1).1 == 5
  expect support.keep_all(diamond(1, open_end), 3).1 == 0
}

test "a cycle doesn't support itself" {
  var support = Support.new()
  _ = support.keep_all(diamond(open_end, open_end), 1)
  (findings, _) = support.keep_all(diamond(1, 2), 3)
  expect findings.objects == [3, 4]
  expect findings.reachable_in.all(versions => versions == VersionSet.of(Span { start: 0, end: 2 }))
}

test "a new entry at the front of a chain clears the rest, which is still lost if it's cut off" {
  var support = Support.new()
  chain = List.filled_by(999, at => link(at + 1, at + 2))
  _ = support.keep_all(chain + [link(0, 1)], 1)

  to_front = Link { ..link(0, 1001), versions: Span { start: 1, end: open_end } }
  (added, scanned_count) = support.keep_all(chain + [link(0, 1, 1), to_front, link(1001, 1)], 2)
  expect added.objects == [1001] and scanned_count < 100

  until_cut = Link { ..to_front, versions: Span { start: 1, end: 2 } }
  (cut, _) = support.keep_all(chain + [link(0, 1, 1), until_cut, link(1001, 1)], 3)
  expect cut.objects.size == 1001
  expect cut.reachable_in.all(versions => versions.has(1) and not versions.has(2))
}

// No generated test would get this far, so it starts just short of the limit.
test "when the ranks run out, the next trace starts over" {
  var support = Support.new()
  _ = support.keep_all(diamond(open_end, open_end), 1)
  support.tally = max_tally
  _ = support.keep_all(diamond(1, open_end), 2)
  expect support.keep_all(diamond(1, open_end), 3).1 == 5
  expect support.keep_all(diamond(1, open_end), 4).1 == 0
}
