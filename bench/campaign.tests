// The numbers are those that the package gave before it was tuned.
test "a small campaign ends as it always has" {
  plan = Plan {
    session_count: 53,
    moves_per_session: 60,
    recent_moves: 30,
    holder_count: 40,
    map_width: 6,
    map_height: 5,
    quest_count: 10,
  }

  expect play(plan)
    == Outcome { object_count: 464, log_size: 3982, checksum: -7_164_659_003_193_204_675 }
}
