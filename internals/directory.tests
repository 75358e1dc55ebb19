type Step = put(u8, u16, u8, Bool) | remove(u8)

test "whatever it finds is what was last put there" (steps: List<Step>) {
  var directory = Directory.new(), model = Map<u32, (CellRange, Bool)>()
  for step in steps {
    match step {
      :put(slot, start, count, is_ageless) => {
        cells = CellRange { start, end: u32(start) + count }
        directory.put(slot % 40, cells, is_ageless)
        model[slot % 40] = (cells, is_ageless)
      }
      :remove(slot) => {
        directory.remove(slot % 40)
        model.swap_remove(slot % 40)
      }
    }
  }

  for slot in 0..u32(50) {
    if directory.find(slot, false) is some(cells) { expect model[slot].0 == cells }
    if directory.find(slot, true) is some(cells) { expect model[slot] == (cells, true) }
  }
}

test "objects that lie side by side are all found" {
  count = u32(each(1, max_cell_count))
  ranges =
    List.filled_by(100, slot => CellRange { start: u32(slot) * count, end: u32(slot + 1) * count })
  var directory = Directory.new()
  for step in 0..u32(100) { directory.put(step * 7 % 100, ranges[step * 7 % 100], true) }
  for slot, cells in ranges { expect directory.find(u32(slot), true) == cells }
}
