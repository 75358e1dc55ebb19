// The versions that one collection works on, and how it renumbers them.
//
// A collection usually keeps all that the last one kept, up to some recent version. Nothing about
// the versions before that can change, so they're left alone.

import ./versions { Span, Version, open_end }

pub type Window {
  // This is 0 or a kept version. It and the versions before it keep their numbers.
  pub readonly start: Version,
  // The old numbers of the versions that are kept, from the start on.
  pub readonly kept: List<Version>,
  // The new number for each old one, from the start to the present.
  new_numbers: List<Version>,
}

// `kept` has to be increasing, and to have every version before the start.
pub fn Window.new(start: Version, kept: [Version], present: Version) -> Window {
  require every i in 1..kept.size { kept[i - 1] < kept[i] }

  var new_numbers = List<Version>()
  new_numbers.reserve_exact(Int(present - start) + 1)
  for position in Int(start)..kept.size {
    new_numbers.grow_to(Int(kept[position] - start) + 1, Version(position))
  }

  new_numbers.grow_to(Int(present - start) + 1, Version(kept.size))
  Window { start, kept: copy kept[start..], new_numbers }
}

pub fn Window.new_present(self) -> Version { Version(@kept.size + @start) }

// All its versions, by their new numbers.
pub fn Window.span(self) -> Span { Span { start: @start, end: open_end } }

// An old number maps to the first kept version at or after it, or else to the present.
pub fn Window.renumber(self, version: Version) -> Version {
  min(version, @new_numbers[max(version, @start) - @start])
}

// The kept versions of an old span that are in the window, by their new numbers.
pub fn Window.kept_part(self, span: Span) -> Span {
  end = if span.end == open_end { open_end } else { @renumber(span.end) }
  Span { start: max(@renumber(span.start), @start), end }
}
