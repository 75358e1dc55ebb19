import random

test "a timeline agrees with testing each moment" (seed: u64) {
  var rng = random.new(seed)
  limit = rng.between(1, 400)
  numbers = List.filled_by(rng.below(150), _ => u32(rng.below(limit)))
  given = List.filled_by(limit, _ => u32(rng.below(limit)))
  needed = given.filter(_ => rng.chance(0.95))
  (timeline, given_set, needed_set) = (Timeline.new(numbers), set_of(given), set_of(needed))
  is_fine = numbers.map(number => needed.has(number) or not given.has(number))
  for _ in 0..200 {
    (start, end) = (rng.between(0, numbers.size), rng.between(0, numbers.size))
    expect timeline.implies(Span { start: u32(start), end: u32(end) }, given_set, needed_set)
      == (start >= end or not is_fine[start..end].has(false))
  }
}
