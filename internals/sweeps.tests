test "a rank that was passed waits for the way back" {
  var queue = SweepQueue.new(10)
  for rank in [7, 4] { queue.add(rank) }
  expect queue.pop() == 4
  for rank in [1, 3, 9] { queue.add(rank) }
  expect List.filled_by(5, _ => queue.pop()) == [some(7), some(9), some(3), some(1), none]
}

type Step = add(u32) | pop

test "it agrees with a search of a plain list" (steps: List<Step>) {
  // Each pair of sizes is where the tree gains a level.
  rank_count = each(1, 64, 65, 4096, 4097)
  var queue = SweepQueue.new(rank_count), waiting = List<Int>(), last = -1, direction = 1
  for step in steps {
    match step {
      :add(pick) => {
        queue.add(Int(pick) % rank_count)
        waiting.push_unique(Int(pick) % rank_count)
      }
      :pop => if waiting.is_empty() {
        expect queue.pop() is none
      } else {
        var ahead = waiting.filter(rank => (rank - last) * direction > 0)
        if ahead.is_empty() { (ahead, direction) = (waiting, -direction) }
        last = try ahead.min_by(rank => rank * direction)
        waiting.retain(rank => rank != last)
        expect queue.pop() == last
      }
    }
  }
}
