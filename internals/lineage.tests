import random

test "it agrees with a list of the objects that each tip has" (seed: u32) {
  var rng = random.new(seed), lineage = Lineage.new(), by_tip: List<List<u32>> = [[]]
  for _ in 0..100 {
    if rng.chance(0.3) {
      earliest = if rng.chance(0.9) { max(Int(lineage.tip) - 2, 0) } else { 0 }
      lineage.return_to(u32(rng.between(earliest, by_tip.size - 1)))
    } else {
      before = copy by_tip[lineage.tip]
      by_tip.push(before + [lineage.add()])
    }

    other_tip = u32(rng.below(by_tip.size))
    for number in 0..lineage.count {
      expect lineage.has(number) == by_tip[lineage.tip].has(number)
      expect lineage.has_at(other_tip, number) == by_tip[other_tip].has(number)
    }
  }
}
