// The outside of a save: a signature, the number of its format, the body's size, the body, and a
// checksum of all that. It catches accidents, but anyone can put one around a forged body.

must not panic

import crc { crc32, crc32_of, crc32_shows_change }

pub type LoadProblem = not_a_save | later_format | damaged | rejected_value

pub LoadProblem is Shown {
  fn text(self) -> Text {
    match self {
      :not_a_save => "the bytes aren't a saved history"
      :later_format => "the history was saved in a later format than this program knows"
      :damaged => "the saved history is damaged"
      :rejected_value => "the saved history has a value that this program can't read"
    }
  }
}

// Every later format has to begin with these eight bytes, and then a higher number.
const signature: [u8] = "UNDOHEAP".bytes
const format: u8 = 1

const format_at = 8
const size_at = 9
const body_at = 17
const checksum_size = 4

pub spec fn is_intact(saved: [u8]) -> Bool {
  end = saved.size - checksum_size
  end >= body_at
    and saved[..format_at] == signature
    and saved[format_at] == format
    and saved.le64(size_at) is some(size)
    and size == end - body_at
    and saved.le32(end) == crc32_of(0, saved[..end])
}

// The first reason to refuse the bytes that the envelope alone can give.
pub spec fn problem_with(saved: [u8]) -> LoadProblem? {
  if not saved.starts_with(signature) { return :not_a_save }
  if saved.size > format_at and saved[format_at] > format { return :later_format }
  if is_intact(saved) { none } else { :damaged }
}

pub fn wrap(body: [u8]) -> List<u8> {
  claim is_intact(result) and result[body_at..result.size - checksum_size] == body

  var saved = List<u8>()
  saved.reserve_exact(body_at + body.size + checksum_size)
  saved.extend(signature)
  saved.push(format)
  saved.put_le64(u64(body.size))
  saved.extend(body)
  saved.put_le32(crc32(0, saved))
  saved
}

// Returns the body.
pub fn unwrap(saved: [u8]) -> [u8] fails LoadProblem {
  claim if problem_with(saved) is some(problem) {
    fails own and own == problem
  } else {
    succeeds and result == saved[body_at..saved.size - checksum_size]
  }

  if not saved.starts_with(signature) { fail :not_a_save }
  own_format = saved.get(format_at) else fail :damaged
  if own_format > format { fail :later_format }

  end = saved.size - checksum_size
  if own_format < format or end < body_at { fail :damaged }
  if saved.le64(size_at) != u64(end - body_at) { fail :damaged }
  if saved.le32(end) != crc32(0, saved[..end]) { fail :damaged }
  saved[body_at..end]
}

pub proof fn a_changed_byte_is_seen(saved: [u8], changed: [u8], at: Size) {
  require is_intact(saved) and at < saved.size == changed.size
  require changed[at] != saved[at] and changed == saved.with_item_at(at, changed[at])
  claim not is_intact(changed)

  end = saved.size - checksum_size
  if at < end { crc32_shows_change(0, saved[..end], at, changed[at]) }
}
