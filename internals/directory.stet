// A shortcut from a slot to its object's cells. It takes about two bytes for each slot, so it stays
// in the processor's cache when the slots themselves don't. An object that doesn't fit in that is
// left out, and has to be looked up in its slot.

import ./journal { CellRange }

// The slots of a group share a base, and each object's first cell is an offset from that.
const group_size = 16

// A place has the offset in its top 10 bits, then 5 for the number of cells, and then one that says
// whether the object is ageless, which means that it exists in every version.
const max_offset = 1023
const max_cell_count = 31
const unlisted: u16 = 0

pub type Directory { bases: List<u32> = [], places: List<u16> = [] }
  claim @places.size == @bases.size * group_size

pub spec fn Directory.lists(self, slot: Int) -> Bool {
  0 <= slot < @places.size and @places[slot] != unlisted
}

// Whether this is what it says about a slot that it lists.
pub spec fn Directory.says(self, slot: Int, cells: CellRange, is_ageless: Bool) -> Bool {
  @lists(slot)
    and cells.start == @bases[slot / group_size] + @places[slot] / 64
    and cells.end == cells.start + @places[slot] / 2 % 32
    and is_ageless == (@places[slot] % 2 == 1)
}

pub fn Directory.new() -> Directory {
  claim every slot: u32 { not result.lists(slot) }

  Directory {}
}

pub inline fn Directory.find(self, slot: u32, must_be_ageless: Bool) -> CellRange? {
  claim if result is some(cells) {
    @says(slot, cells, true) or (@says(slot, cells, false) and not must_be_ageless)
  }

  place = try @places.get(slot)
  if place == unlisted or (must_be_ageless and (place & 1) == 0) { return none }
  start = @bases[slot / group_size] + (place >> 6)
  CellRange { start, end: start + ((place >> 1) & max_cell_count) }
}

// This may drop the others in the slot's group, if their cells are far from these.
pub fn Directory.put(edit self, slot: u32, cells: CellRange, is_ageless: Bool) {
  claim not @lists(slot) or @says(slot, cells, is_ageless)
  claim @adds_nothing_to(old self, slot)

  count = cells.end - cells.start
  if not 0 < count <= max_cell_count { return @remove(slot) }

  group = Int(slot) / group_size
  if group >= @bases.size {
    @bases.grow_to(group + 1, 0)
    @places.grow_to(@bases.size * group_size, unlisted)
  }

  edit base = @bases[group]
  if not 0 <= Int(cells.start) - base <= max_offset {
    base = u32(max(Int(cells.start) - max_offset / 2, 0))
    @places.chunk(group, group_size).fill(unlisted)
  }

  @places[slot] = u16(((cells.start - base) << 6) | (count << 1) | u32(is_ageless))
}

pub fn Directory.remove(edit self, slot: u32) {
  claim not @lists(slot) and @adds_nothing_to(old self, slot)

  if slot < @places.size { @places[slot] = unlisted }
}

// Whatever it says about the other slots, it said before.
pub spec fn Directory.adds_nothing_to(self, before: Directory, slot: Int) -> Bool {
  every other in 0..@places.size {
    if other != slot and @lists(other) {
      before.lists(other)
        and @places[other] == before.places[other]
        and @bases[other / group_size] == before.bases[other / group_size]
    }
  }
}
