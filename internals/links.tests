type Few = u8 where it < 4

// The targets of each value that a field has had. Each value lasts for one version.
type Values = List<List<Few>>

// Each field belongs to its own source.
fn links_of(fields: [Values]) -> List<Link> {
  var joiner = LinkJoiner.new(), links = List<Link>()
  for source, values in fields {
    for version, targets in reverse values {
      for target in targets { joiner.add_link(target) }
      joiner.end_value(u32(source), Version(version))
    }
  }

  joiner.drain(link => links.push(link))
  links
}

test "each version gets exactly the links that its values have" (fields: [Values; 3]) {
  links = links_of(fields)
  for source, values in fields {
    for version, targets in values {
      found = links.filter(link => link.source == source and link.versions.has(Version(version)))
      expect found.map(link => link.target).sorted() == targets.map(target => u32(target)).sorted()
    }
  }
}

test "items that stay in a list keep one link each" {
  links = links_of([[[0, 1, 2], [0, 2], [0, 2, 3]]])
  expect links.size == 4
  expect links.has(Link { source: 0, target: 2, versions: Span { start: 0, end: open_end } })
}

test "a link that moves to another field is two links" {
  expect links_of([[[], [3]], [[3], []]]).size == 2
}
