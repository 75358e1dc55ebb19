type Few = u8 where it < 4

// Each value lasts for one version.
fn links_of(values: [List<Few>]) -> List<(u32, Span)> {
  var joiner = LinkJoiner.new(), links = List<(u32, Span)>()
  for version, targets in reverse values {
    for target in targets { joiner.add_link(target) }
    joiner.end_value(Version(version), (target, versions) => links.push((target, versions)))
  }

  joiner.finish((target, versions) => links.push((target, versions)))
  links
}

test "each version gets exactly the links that its value has" (values: List<List<Few>>) {
  links = links_of(values)
  for version, targets in values {
    found = links.filter(((_, versions)) => versions.start <= version < versions.end)
    expect found.map(link => link.0).sorted() == targets.map(target => u32(target)).sorted()
  }
}

test "items that stay in a list keep one link each" {
  links = links_of([[0, 1, 2], [0, 2], [0, 2, 3]])
  expect links.size == 4 and links.has((2, Span { start: 0, end: forever }))
}
