// Turns the values that fields have had into links that each last for a span of versions.
//
// A list of links usually changes by an item or two. The links that two neighboring values share at
// their starts and at their ends are reported once, with one longer span.

import ./tracing { Link }
import ./versions { Span, Version, open_end }

// A link of one value. It lasts until `end`, and may turn out to be in the older values too.
type OpenLink { target: u32, end: Version }

// A value's links follow those of the one before it, up to `links_end`. Values without links are
// left out, so `is_adjacent` says whether the one before it in the list is the one that replaced
// it.
type Value { source: u32, since: Version, links_end: Size, is_adjacent: Bool }

// Takes the values of many fields before it compares any. Reading them may have to wait for memory,
// and those waits only overlap if no branch depends on what's read.
pub type LinkJoiner {
  links: List<OpenLink> = [],
  values: List<Value> = [],
  // Where the value that's being added ends, and where its links start.
  end: Version = open_end,
  first_link: Size = 0,
  is_adjacent: Bool = false,
}

pub fn LinkJoiner.new() -> LinkJoiner { LinkJoiner {} }

pub fn LinkJoiner.add_link(edit self, target: u32) { @links.push(OpenLink { target, end: @end }) }

// Ends the value whose links have just been added. A field's values come newest first, and the
// oldest one is since version 0.
pub fn LinkJoiner.end_value(edit self, source: u32, since: Version) {
  has_links = @links.size > @first_link
  if has_links {
    @first_link = @links.size
    @values.push(Value { source, since, links_end: @links.size, is_adjacent: @is_adjacent })
  }

  @is_adjacent = has_links and since > 0
  @end = if since == 0 { open_end } else { since }
}

// Visits the links, and leaves the joiner empty.
pub fn LinkJoiner.drain(edit self, visit: fn(Link)) {
  var start: Size = 0
  for at, value in @values {
    var end = value.links_end
    if @values.get(at + 1) is some(older) and older.is_adjacent {
      (start, end) = pass_on_shared(edit @links, start, end, older.links_end)
    }

    for link in @links[start..end] {
      visit(Link {
        source: value.source,
        target: link.target,
        versions: Span { start: value.since, end: link.end },
      })
    }

    start = value.links_end
  }

  @links.clear()
  @values.clear()
  @first_link = 0
}

// A value's links run from start to middle, and those of the value that it replaced from there to
// end. This extends the older links that both have, and returns the range of the other newer ones.
fn pass_on_shared(edit links: [OpenLink], start: Size, middle: Size, end: Size) -> (Size, Size) {
  var newer = start, newer_end = middle, older = middle, older_end = end
  while newer < newer_end and older < older_end and links[newer].target == links[older].target {
    links[older].end = links[newer].end
    (newer, older) = (newer + 1, older + 1)
  }

  while newer < newer_end
      and older < older_end
      and links[newer_end - 1].target == links[older_end - 1].target {
    (newer_end, older_end) = (newer_end - 1, older_end - 1)
    links[older_end].end = links[newer_end].end
  }

  (newer, newer_end)
}
