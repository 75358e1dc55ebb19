test "cells that are written in turn each have a landmark within a few hundred of their entries" {
  cell_count = each(1, 2, 3, 64)
  entry_count = 2000 * cell_count
  var landmarks = Landmarks.new()
  landmarks.extend_to(entry_count, position => u32(position % cell_count))
  for cell in 0..cell_count {
    found = try landmarks.first_from(u32(cell), entry_count / 2)
    expect found % cell_count == cell and 0 <= found - entry_count / 2 < 500 * cell_count
  }
}

test "truncating leaves what sampling the shorter log would" (kept: u16, dropped: u16) {
  var longer = Landmarks.new(), shorter = Landmarks.new()
  longer.extend_to(Int(kept) + dropped, position => u32(position % 100))
  longer.truncate(kept)
  shorter.extend_to(kept, position => u32(position % 100))
  expect longer == shorter
}
