// The versions that one collection works on, and how it renumbers them.
//
// A collection usually keeps all that the last one kept, up to some recent version. Nothing about
// the versions before that can change, so they're left alone.

import ./versions { Span, Version, open_end }

pub type Window {
  // This is 0 or a kept version. It and the versions before it keep their numbers.
  pub readonly start: Version,
  // The old numbers of the versions that are kept, from the start on.
  pub readonly kept: List<Version>,
  // The new number for each old one, from the start to the present.
  new_numbers: List<Version>,
}
  claim @new_numbers.size > 0 and (@start == 0 or @kept.first() == @start)
  claim every at, version in @kept {
    @start + at <= version < @old_present() and every earlier in 0..at { @kept[earlier] < version }
  }
  claim every offset, number in @new_numbers { @is_new_number(@start + offset, number) }

pub spec fn Window.old_present(self) -> Int { @start + @new_numbers.size - 1 }
pub spec fn Window.kept_count(self) -> Int { @start + @kept.size }

// The old number of a kept version, or of the present.
pub spec fn Window.old_number(self, number: Int) -> Int {
  if number < @start { number } else { @kept.get(number - @start) else @old_present() }
}

// Whether this is the new number of the first kept version at or after an old one.
pub spec fn Window.is_new_number(self, version: Int, number: Int) -> Bool {
  min(version, @start) <= number <= min(version, @kept_count())
    and every other in 0..=@kept_count() { (number <= other) == (version <= @old_number(other)) }
}

pub fn Window.new(start: Version, kept: [Version], present: Version) -> Window {
  require every i in 1..kept.size { kept[i - 1] < kept[i] }
  require kept.last() is none or kept[kept.size - 1] < present
  require start == 0 or kept.get(start) == start
  claim result.start == start
    and result.old_present() == present
    and result.kept_count() == kept.size
  claim every number, version in kept { result.old_number(number) == version }

  var new_numbers = List<Version>()
  new_numbers.reserve_exact(Int(present - start) + 1)
  for position in Int(start)..kept.size {
    invariant new_numbers.size == if position == start { 0 } else { kept[position - 1] - start + 1 }
    invariant every offset, number in new_numbers {
      start <= number < position
        and start + offset <= kept[number]
        and (number == start or kept[number - 1] < start + offset)
    }

    new_numbers.grow_to(Int(kept[position] - start) + 1, Version(position))
  }

  new_numbers.grow_to(Int(present - start) + 1, Version(kept.size))
  Window { start, kept: copy kept[start..], new_numbers }
}

pub fn Window.new_present(self) -> Version { Version(@kept.size + @start) }

// All its versions, by their new numbers.
pub fn Window.span(self) -> Span { Span { start: @start, end: open_end } }

// An old number maps to the first kept version at or after it, or else to the present.
pub fn Window.renumber(self, version: Version) -> Version {
  claim @is_new_number(version, result)

  min(version, @new_numbers[max(version, @start) - @start])
}

// The kept versions of an old span that are in the window, by their new numbers.
pub fn Window.kept_part(self, span: Span) -> Span {
  end = if span.end == open_end { open_end } else { @renumber(span.end) }
  Span { start: max(@renumber(span.start), @start), end }
}
