// What a list of stretches means, and lemmas about it.

part of versions

spec fn is_in(stretches: [Stretch], version: Version) -> Bool {
  opaque
  any at in 0..stretches.size {
    covers(stretches, at, version) and stretches[at].holds(version)
  }
}

spec fn Stretch.holds(self, version: Version) -> Bool { has_bit(@bits, version % 64) }

spec fn covers(stretches: [Stretch], at: Int, version: Version) -> Bool {
  0 <= at < stretches.size and start_of(stretches, at) <= version / 64 < stretches[at].end
}

spec fn start_of(stretches: [Stretch], at: Int) -> Int {
  if 0 < at <= stretches.size { stretches[at - 1].end } else { 0 }
}

// None is empty, and each differs from the next.
spec fn are_in_order(stretches: [Stretch]) -> Bool {
  (every j in 0..stretches.size {
    stretches[j].end > 0 and every i in 0..j { stretches[i].end < stretches[j].end }
  }) and every at in 1..stretches.size { stretches[at - 1].bits != stretches[at].bits }
}

spec fn cover_all_words(stretches: [Stretch]) -> Bool {
  are_in_order(stretches) and start_of(stretches, stretches.size) == word_count
}

spec fn are_blank(stretches: [Stretch]) -> Bool { stretches.size == 1 and stretches[0].bits == 0 }

spec fn VersionSet.is_cursor(self, cursor: Int, word: Int) -> Bool {
  if self is :scattered(set) {
    0 <= cursor < set.stretches.size and start_of(set.stretches, cursor) <= word
  }
}

// Only one stretch covers a version, so that one says whether the set has it.
proof fn look_up(stretches: [Stretch], at: Int) {
  require are_in_order(stretches)
  claim every version: Version {
    if covers(stretches, at, version) { is_in(stretches, version) == stretches[at].holds(version) }
  }
}

proof fn bits_lie_between(bits: u64) {
  require bits != 0
  claim has_bit(bits, bits.trailing_zeros()) and has_bit(bits, bits.bit_width() - 1)
  claim every bit in 0..64 {
    if has_bit(bits, bit) { bits.trailing_zeros() <= bit < bits.bit_width() }
  }
}

// A version in this word that has one of these bits.
spec fn version_in(word: Int, bits: u64) -> Version {
  require 0 <= word < word_count and bits != 0
  claim result / 64 == word and has_bit(bits, result % 64)

  Version(word * 64 + bits.trailing_zeros())
}

// So an object that no version reaches is always seen to be lost.
pub proof fn only_empty_is_empty(set: VersionSet) {
  claim set is :empty or any version: Version { set.holds(version) }

  if set is :scattered(scattered) {
    stretches = scattered.stretches
    at = Int(stretches[0].bits == 0)
    prove set.holds(version_in(start_of(stretches, at), stretches[at].bits))
  }
}
