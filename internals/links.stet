// Turns the values that one field has had into links that each last for a span of versions.
//
// A list of links usually changes by an item or two. The links that two neighboring values share at
// their starts and at their ends are reported once, with one longer span.

import ./versions { Span, Version, forever }

// A link that the oldest value so far has, and that lasts until `end`.
type OpenLink { target: u32, end: Version }

// Give it a field's values, newest first, and then call `finish`. It can then take another field.
pub type LinkJoiner {
  open: List<OpenLink> = [],
  // The first version of the oldest value so far.
  since: Version = forever,
  incoming: List<OpenLink> = [],
}

pub fn LinkJoiner.new() -> LinkJoiner { LinkJoiner {} }

pub fn LinkJoiner.add_link(edit self, target: u32) {
  @incoming.push(OpenLink { target, end: @since })
}

// Ends the value whose links have just been added, and visits the links that began after it.
pub fn LinkJoiner.end_value(edit self, since: Version, visit: fn(u32, Span)) {
  var start = 0, open_end = @open.size, incoming_end = @incoming.size
  while start < min(open_end, incoming_end) and @open[start].target == @incoming[start].target {
    @incoming[start].end = @open[start].end
    start += 1
  }

  while start < min(open_end, incoming_end)
      and @open[open_end - 1].target == @incoming[incoming_end - 1].target {
    (open_end, incoming_end) = (open_end - 1, incoming_end - 1)
    @incoming[incoming_end].end = @open[open_end].end
  }

  for link in @open[start..open_end] { visit(link.target, Span { start: @since, end: link.end }) }
  swap(edit @open, edit @incoming)
  @incoming.clear()
  @since = since
}

// Visits the links of the oldest value, as if it had always been there.
pub fn LinkJoiner.finish(edit self, visit: fn(u32, Span)) {
  for link in @open { visit(link.target, Span { start: 0, end: link.end }) }
  @open.clear()
  @since = forever
}
