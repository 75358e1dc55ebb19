// Lemmas about sets of versions.

part of versions

// Only one stretch covers a version, so that one says whether the set has it.
proof fn look_up(stretches: [Stretch], at: Int) {
  require are_in_order(stretches)
  claim every version: Version {
    if covers(stretches, at, version) { is_in(stretches, version) == stretches[at].holds(version) }
  }
}

proof fn bits_lie_between(bits: u64) {
  require bits != 0
  claim has_bit(bits, bits.trailing_zeros()) and has_bit(bits, bits.bit_width() - 1)
  claim every bit in 0..64 {
    if has_bit(bits, bit) { bits.trailing_zeros() <= bit < bits.bit_width() }
  }
}

// A version in this word that has one of these bits.
spec fn version_in(word: Int, bits: u64) -> Version {
  require 0 <= word < word_count and bits != 0
  claim result / 64 == word and has_bit(bits, result % 64)

  Version(word * 64 + bits.trailing_zeros())
}

// So an object that no version reaches is always seen to be lost.
pub proof fn only_empty_is_empty(set: VersionSet) {
  claim set is :empty or any version: Version { set.holds(version) }

  if set is :scattered(scattered) {
    stretches = scattered.stretches
    at = Int(stretches[0].bits == 0)
    prove set.holds(version_in(start_of(stretches, at), stretches[at].bits))
  }
}
